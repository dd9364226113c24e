// Watches a run's accesses as they happen, and reports each one that closes a cycle of conflicts.

import ./conflict { Access, Edge, Kind, Thread, Violation }
import ./graph { Graph, ThreadCount, absent, edge_spreads }
import ./history { History, Rivals }

// The fewest accesses between compactions. This many still fit in a core's cache.
const batch_size = 2048

type Watched {
  depth: Size = 0,       // How many of the thread's sections have begun and not ended.
  section: Int? = none,  // The first access in the outermost of those, once there is one.
}

// What a checker is holding on to.
pub data Footprint { nodes: Size, edges: Size, accesses: Size }

// `Note` is any plain value that you want to keep with each access, such as a program counter.
pub type Checker<Note: Plain> {
  threads: List<Watched>,
  graph: Graph<Note>,
  history: History<Note>,
  next_compaction: Size = batch_size,  // The size of the history at which it's compacted.
  pub readonly access_count: Size = 0,
}
  claim @graph.thread_count() == @threads.size, @graph.is_transitive(@access_count)
  claim every past: Access<Note> {
    if @history.has(past) { past.number <= @access_count and past.thread < @threads.size }
  }

// Returns a checker for threads that are numbered from 0 up to `threads - 1`.
pub fn Checker.new(threads: ThreadCount) -> Checker<Note> {
  Checker {
    threads: List.filled(threads, Watched {}),
    graph: Graph.new(threads),
    history: History.new(),
  }
}

pub fn Checker.thread_count(self) -> Size { @threads.size }

pub fn Checker.is_in_section(self, thread: Thread) -> Bool {
  require thread < @thread_count()

  @threads[thread].depth > 0
}

// Begins a section that should act as one step. Inside another, it's just part of that one.
pub fn Checker.begin(edit self, thread: Thread) {
  require thread < @thread_count()

  @threads[thread].depth += 1
}

pub fn Checker.end(edit self, thread: Thread) {
  require thread < @thread_count(), @is_in_section(thread)

  edit watched = @threads[thread]
  watched.depth -= 1
  if watched.depth == 0 and watched.section.take() is not none { @graph.discard_node(thread) }
}

// Records a read, and returns the cycle that it closes, if any.
pub fn Checker.read(edit self, thread: Thread, address: u64, note: Note) -> Violation<Note>? {
  require thread < @thread_count()

  @record(thread, :read, address, note)
}

// Records a write, and returns the cycle that it closes, if any.
pub fn Checker.write(edit self, thread: Thread, address: u64, note: Note) -> Violation<Note>? {
  require thread < @thread_count()

  @record(thread, :write, address, note)
}

pub fn Checker.footprint(self) -> Footprint {
  Footprint { nodes: @graph.node_count, edges: @graph.edge_count, accesses: @history.size() }
}

// Forgets the accesses that can no longer be part of a cycle. The checker does this by itself from
// time to time, and it makes no difference to any report.
pub fn Checker.compact(edit self) {
  @history.compact(@graph.horizons())

  // Waiting for as many accesses as there are things to look at keeps the cost of each constant.
  work = @history.size() + @graph.edge_count + @threads.size
  @next_compaction = @history.size() + max(work, batch_size)
}

fn Checker.record(
  edit self,
  thread: Thread,
  kind: Kind,
  address: u64,
  note: Note,
) -> Violation<Note>? {
  if @history.size() >= @next_compaction { @compact() }

  @access_count += 1
  number = @access_count
  edit watched = @threads[thread]
  is_first = watched.depth > 0 and watched.section is none
  if is_first { watched.section = number }

  access = Access { number, section: watched.section else number, address, thread, kind, note }
  rivals = @history.add(access)
  violation = find_cycle(@graph, @history, access, rivals)

  // The section is cut in two here. That lets the graph take this access's edges without getting a
  // cycle, so no conflict is lost, and a later report is always about a new break.
  if violation is not none { @graph.discard_node(thread) }
  if violation is not none or is_first { @graph.add_node(thread, number) }

  add_edges(edit @graph, @history, access, rivals)
  violation
}

fn find_cycle<Note: Plain>(
  graph: Graph<Note>,
  history: History<Note>,
  access: Access<Note>,
  rivals: Rivals,
) -> Violation<Note>? {
  proved require access.thread < graph.thread_count()
  proved require every rival in history.listed(rivals) {
    rival.thread < graph.thread_count() and rival.number < absent
  }

  claim (result is none) == is_clear(graph, access, history.listed(rivals))

  for earlier in history.list(rivals) {
    if graph.reaches(access.thread, earlier) {
      edges = graph.cycle_closed_by(Edge { earlier, later: access })
      return Violation.of(edges) else panic("the graph's links always lead back to their node")
    }
  }

  none
}

fn add_edges<Note: Plain>(
  edit graph: Graph<Note>,
  history: History<Note>,
  access: Access<Note>,
  rivals: Rivals,
) {
  spec listed = history.listed(rivals)
  proved require access.thread < graph.thread_count(), graph.is_transitive(access.number)
  proved require every rival in listed {
    rival.thread < graph.thread_count() and rival.number < access.number
  }

  proved require is_clear(graph, access, listed)
  claim graph.thread_count() == (old graph).thread_count(), graph.is_transitive(access.number)

  spec var count = 0
  for earlier in history.list(rivals) {
    invariant 0 <= count <= listed.size and identical(_rest.remaining(), listed[count..])
    invariant graph.thread_count() == (old graph).thread_count(), graph.is_transitive(access.number)
    invariant is_clear(graph, access, listed)

    prove count < listed.size and identical(earlier, listed[count])
    spec count += 1
    if earlier.thread == access.thread { continue }
    spec before = graph
    graph.add_edge(Edge { earlier, later: access })
    proof edge_spreads(before, graph, Edge { earlier, later: access })
  }
}

// Whether an access can follow its rivals without closing a cycle.
spec fn is_clear<Note: Plain>(
  graph: Graph<Note>,
  access: Access<Note>,
  rivals: [Access<Note>],
) -> Bool {
  every rival in rivals {
    rival.thread == access.thread or not graph.covers(access.thread, rival)
  }
}
