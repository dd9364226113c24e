// Watches a run's accesses as they happen, and reports each one that closes a cycle of conflicts.

import ./conflict { Access, Edge, Kind, Order, Thread, Violation, shares_data, stands_for }
import ./graph {
  Graph, ThreadCount, absent, agrees_with_next, covered_comes_after, parts_are_whole, edge_is_real,
  edge_spreads, is_real_until,
}
import ./history { History, Rivals }
import ./recording { Recording, is_ordered_until_flagged, stays_unordered, stays_valid }

part proofs/agreement, proofs/forgetting, proofs/order

// The fewest accesses between compactions. This many still fit in a core's cache.
const batch_size = 2048

type Watched {
  depth: Size = 0,       // How many of the thread's sections have begun and not ended.
  section: Int? = none,  // The first access in the outermost of those, once there is one.
}

// What a checker is holding on to.
pub data Footprint { nodes: Size, edges: Size, accesses: Size }

// `Note` is any plain value that you want to keep with each access, such as a program counter.
pub type Checker<Note: Plain> {
  threads: List<Watched>,
  graph: Graph<Note>,
  history: History<Note>,
  next_compaction: Size = batch_size,  // The size of the history at which it's compacted.
  pub readonly access_count: Size = 0,
  pub readonly run: ProofOnly<Recording<Note>> = proof_only(Recording<Note> {}),
}
  // There are no false alarms, and nothing is missed. This holds after every call, so the first
  // report comes at the very access that leaves the run with no serial order.
  claim @run.is_flagged() == not @run.has_serial_order()

  // Nor is anything missed after that. Cutting each section at its reports leaves a serial order.
  claim @run.are_parts_kept_by(@run.order)

  // Discarding nodes and forgetting accesses loses nothing that an open section leads to.
  claim follows_conflicts(@graph, @run), remembers(@history, @graph, @run)

  // The history never outgrows the limit that the last compaction set.
  claim @history.size() <= @next_compaction

  claim @access_count == @run.accesses.size, @graph.agrees_with(@run)
  claim are_nodes_open(@threads, @graph, @run)
  claim every past: Access<Note> {
    if @history.has(past) { @run.has(past) }
  }

// Whether a call has added just this access to the run. If it answers with a violation, this access
// closes it, each of its edges names two accesses of the run, exactly as they were made, and it's
// not just an earlier break that's being reported again.
pub spec fn Checker.has_recorded(
  self,
  before: Checker<Note>,
  thread: Thread,
  kind: Kind,
  address: u64,
  note: Note,
  answer: Violation<Note>?,
) -> Bool {
  was = before.threads.get(thread) else return false
  number = before.access_count + 1
  access = Access { number, section: was.section else number, address, thread, kind, note }
  identical(@run.accesses, before.run.accesses + [access])
    and @run.are_flagged == before.run.are_flagged + [answer is not none]
    and @threads == before.threads.with_item_at(
      thread,
      if was.depth == 0 { was } else { Watched { ..was, section: access.section } },
    )
    and if answer is some(violation) {
      @run.has_all(violation.edges)
        and identical(violation.closing_access(), access)
        and before.run.is_broken_by(access)
    }
}

// Returns a checker for threads that are numbered from 0 up to `threads - 1`.
pub fn Checker.new(threads: ThreadCount) -> Checker<Note> {
  claim result.run.accesses.size == 0, result.threads.size == threads
  claim every watched in result.threads { watched == Watched {} }

  Checker {
    threads: List.filled(threads, Watched {}),
    graph: Graph.new(threads),
    history: History.new(),
  }
}

pub fn Checker.thread_count(self) -> Size { @threads.size }

pub fn Checker.is_in_section(self, thread: Thread) -> Bool {
  require thread < @thread_count()

  @threads[thread].depth > 0
}

// Begins a section that should act as one step. Inside another, it's just part of that one.
pub fn Checker.begin(edit self, thread: Thread) {
  require thread < @thread_count()

  spec was = (old @threads)[thread]
  claim @threads == (old @threads).with_item_at(thread, Watched { ..was, depth: was.depth + 1 })
  claim identical(@run, old @run), @next_compaction == old @next_compaction

  @threads[thread].depth += 1
}

pub fn Checker.end(edit self, thread: Thread) {
  require thread < @thread_count(), @is_in_section(thread)

  spec was = (old @threads)[thread]
  claim @threads == (old @threads).with_item_at(
    thread,
    if was.depth == 1 { Watched {} } else { Watched { ..was, depth: was.depth - 1 } },
  )
  claim identical(@run, old @run), @next_compaction == old @next_compaction
  claim never panics

  edit watched = @threads[thread]
  watched.depth -= 1
  if watched.depth == 0 and watched.section.take() is not none { @graph.discard_node(thread) }
}

// Records a read, and returns the cycle that it closes, if any.
pub fn Checker.read(edit self, thread: Thread, address: u64, note: Note) -> Violation<Note>? {
  require thread < @thread_count()
  claim @has_recorded(old self, thread, :read, address, note, result)
  claim never panics except [next_number]
  claim terminates

  @record(thread, :read, address, note)
}

// Records a write, and returns the cycle that it closes, if any.
pub fn Checker.write(edit self, thread: Thread, address: u64, note: Note) -> Violation<Note>? {
  require thread < @thread_count()
  claim @has_recorded(old self, thread, :write, address, note, result)
  claim never panics except [next_number]
  claim terminates

  @record(thread, :write, address, note)
}

pub fn Checker.footprint(self) -> Footprint {
  Footprint { nodes: @graph.node_count, edges: @graph.edge_count, accesses: @history.size() }
}

// Forgets the accesses that can no longer be part of a cycle. The checker does this by itself from
// time to time, and it makes no difference to any report.
pub fn Checker.compact(edit self) {
  claim @threads == old @threads, identical(@run, old @run)

  // What's left is only what an open section leads to, and at each address that's at most a write
  // and one read for each thread. The next limit depends on that, and not on the run's length.
  claim @history.is_minimal()
  claim every past: Access<Note> {
    if @history.has(past) {
      any thread: Thread { @graph.covers(thread, past) }
    }
  }

  claim @history.size()
    < @next_compaction
    <= 2 * @history.size() + @graph.edge_count + @threads.size + 2048

  horizons = @graph.horizons()
  @history.compact(horizons)
  proof compacting_hides_nothing(old @history, @history, @graph, @run, horizons)

  // Waiting for as many accesses as there are things to look at keeps the cost of each constant.
  work = @history.size() + @graph.edge_count + @threads.size
  @next_compaction = @history.size() + max(work, batch_size)
}

fn Checker.record(
  edit self,
  thread: Thread,
  kind: Kind,
  address: u64,
  note: Note,
) -> Violation<Note>? {
  proved require thread < @threads.size
  claim @has_recorded(old self, thread, kind, address, note, result)
  claim @next_compaction == old @next_compaction or Checker.compact called

  if @history.size() >= @next_compaction { @compact() }

  number = next_number(@access_count)
  @access_count = number
  edit watched = @threads[thread]
  is_first = watched.depth > 0 and watched.section is none
  if is_first { watched.section = number }

  access = Access { number, section: watched.section else number, address, thread, kind, note }
  spec remembered = @history
  rivals = @history.add(access)
  spec listed = @history.listed(rivals)
  proof rivals_are_enough(remembered, @graph, @run, access, listed)
  violation = find_cycle(@graph, @history, access, rivals, @run)

  // The section is cut in two here. That lets the graph take this access's edges without getting a
  // cycle, so no conflict is lost, and a later report is always about a new break.
  spec uncut = @graph
  if violation is not none { @graph.discard_node(thread) }
  if violation is not none or is_first { @graph.add_node(thread, number) }

  prove follows_conflicts(@graph, @run),
    remembers(remembered, @graph, @run),
    has_every_rival(@graph, @run, access, listed)
  spec (graph, run) = (@graph, @run)
  spec part = min(@graph.start(thread), number)
  spec order = moved_to_end(run, graph, thread)
  spec next = @run.followed_by(access, violation is not none, part, order)
  proof stays_valid(@run, access, violation is not none, part, order)
  proof stays_unordered(@run, next, violation)
  proof agrees_with_next(uncut, graph, run, next, access)
  proof stays_ordered(graph, run, next, access, listed)
  proof is_ordered_until_flagged(next)
  @run = proof_only(next)
  add_edges(edit @graph, @history, access, rivals, @run)
  proof edges_hide_nothing(graph, @graph, run, @run, access, listed)
  proof heirs_remain(graph, @graph, run, @run, access, remembered, @history)
  violation
}

// This panics after 2^56 accesses, which would take about a century.
fn next_number(count: Size) -> Size { count + 1 }

fn find_cycle<Note: Plain>(
  graph: Graph<Note>,
  history: History<Note>,
  access: Access<Note>,
  rivals: Rivals,
  run: ProofOnly<Recording<Note>>,
) -> Violation<Note>? {
  spec listed = history.listed(rivals)
  proved require graph.agrees_with(run), graph.is_next(run, access), are_rivals(run, access, listed)
  proved require run.are_parts_kept_by(run.order), history.can_list(rivals)
  claim (result is none) == is_clear(graph, access, listed)
  claim if result is some(violation) {
    is_real_until(run, violation.edges, access) and run.is_broken_by(access)
  }

  for earlier in history.list(rivals) {
    if graph.reaches(access.thread, earlier) {
      edges = graph.cycle_closed_by(Edge { earlier, later: access }, run)
      proof is_new_break(graph, run, Edge { earlier, later: access })
      return Violation.of(edges) else panic("the graph's links always lead back to their node")
    }
  }

  none
}

fn add_edges<Note: Plain>(
  edit graph: Graph<Note>,
  history: History<Note>,
  access: Access<Note>,
  rivals: Rivals,
  run: ProofOnly<Recording<Note>>,
) {
  spec listed = history.listed(rivals)
  proved require graph.agrees_with(run), graph.is_newest(run, access), history.can_list(rivals)
  proved require are_rivals(run, access, listed), is_clear(graph, access, listed)
  claim graph.agrees_with(run), graph.has_same_nodes(old graph)
  claim has_spread(old graph, graph, access), leads_on(old graph, graph, access, listed)

  spec var count = 0
  for earlier in history.list(rivals) {
    invariant 0 <= count <= listed.size and identical(_rest.remaining(), listed[count..])
    invariant has_spread(old graph, graph, access),
      leads_on(old graph, graph, access, listed[..count])

    prove count < listed.size and identical(earlier, listed[count])
    spec count += 1
    if earlier.thread == access.thread { continue }
    spec before = graph
    graph.add_edge(Edge { earlier, later: access })
    proof edge_spreads(before, graph, Edge { earlier, later: access })
    proof edge_is_real(before, graph, run, Edge { earlier, later: access })
  }
}
