// The graph of conflicts between sections, which never has a cycle.
//
// A new edge always ends in the section that's making an access, so only a section that's still
// open can close a cycle. Those are the only nodes that are kept, and a node is discarded the
// moment that its section finishes.
//
// That loses no path, because each node has its own copy of the edges that it can reach. A thread's
// sections follow one another, so a node that reaches one of them reaches all the later ones too.
// It therefore needs only one edge for each thread: the one into the earliest section there.

import ./conflict { Access, Edge, Order, Thread, is_cycle, leads_to, must_precede, shares_data }
import ./recording { Recording }

part proofs/bits, proofs/links, proofs/paths

pub type ThreadCount = Int where 0 <= it <= 1 << 16

// The start of a node that isn't there. It's later than any access.
pub const absent = Int.max_value()

// How a node reaches another thread. `start` is the first access of the section where `edge` ends.
// The edge begins in the node itself, or in a section that another of the node's links reaches.
type Link<Note: Plain> { start: Int, edge: Edge<Note> }

type Node<Note: Plain> { start: Int = absent, links: Map<Thread, Link<Note>> = Map() }

pub type Graph<Note: Plain> {
  nodes: List<Node<Note>>,  // Each thread has at most one open section.
  // A row of bits for each thread, which says whose nodes have a link to it.
  linked_from: List<u64>,
  row_size: Size,
  pub readonly node_count: Size = 0,
  pub readonly edge_count: Size = 0,
}
  claim @node_count == @nodes.count(node => node.start != absent)
  claim @edge_count == @nodes.sum(node => node.links.size)
  claim @nodes.size <= 1 << 16, @nodes.size <= 64 * @row_size <= 1 << 16
  claim @bits_match_links(), @are_links_in_place()

pub spec fn Graph.thread_count(self) -> Int { @nodes.size }

// The number from which a thread's node takes in or reaches the accesses of `target`, or `absent`.
pub spec fn Graph.reach(self, thread: Thread, target: Thread) -> Int {
  if thread == target { @start(thread) } else { @link(thread, target)?.start else absent }
}

pub spec fn Graph.covers(self, thread: Thread, access: Access<Note>) -> Bool {
  @reach(thread, access.thread) <= access.number
}

// A node reaches all that the nodes it leads to do, and nothing that starts after access `count`.
pub spec fn Graph.is_transitive(self, count: Int) -> Bool {
  count < absent and every thread: Thread, target: Thread {
    if @reach(thread, target) != absent {
      @reach(thread, target) <= count
        and @start(thread) != absent
        and every beyond: Thread { @reach(thread, beyond) <= @reach(target, beyond) }
    }
  }
}

pub fn Graph.new(threads: ThreadCount) -> Graph<Note> {
  claim result.thread_count() == threads
  claim every thread: Thread, target: Thread { result.reach(thread, target) == absent }

  row_size = threads.ceil_div(64)
  Graph {
    nodes: List.filled_by(threads, _ => Node<Note> {}),
    linked_from: List.filled(threads * row_size, u64(0)),
    row_size,
  }
}

// Adds a node for a thread's open section, which takes in its accesses from number `start` on.
pub fn Graph.add_node(edit self, thread: Thread, start: Int) {
  require @nodes[thread].start == absent
  proved require start < absent
  claim @has_new_start(old self, thread, start)

  @nodes[thread].start = start
  @node_count += 1
}

pub fn Graph.discard_node(edit self, thread: Thread) {
  require @nodes[thread].start != absent
  claim @lacks_node(old self, thread)

  edit node = @nodes[thread]
  node.start = absent
  @node_count -= 1
  if node.links.is_empty() { return }

  for target, _ in node.links {
    invariant @linked_from.size == old @linked_from.size
    invariant every other: Thread, to: Thread {
      if to < @nodes.size and other < 64 * @row_size {
        is_marked(@linked_from, @row_size, to, other)
          == if other == thread { _rest.has(to) } else { (old self).link(other, to) is not none }
      }
    }

    set_bit(edit @linked_from, @row_size, target, thread, false)
  }

  @edge_count -= node.links.size
  node.links = Map()  // `clear` would keep the memory.
}

// Whether a path leads from a thread's node to the section of another thread's access.
pub fn Graph.reaches(self, thread: Thread, access: Access<Note>) -> Bool {
  proved require thread < @thread_count(), access.thread < @thread_count(), access.number < absent
  claim result == (thread != access.thread and @covers(thread, access))

  @has_link(thread, access.thread) and @nodes[thread].links[access.thread].start <= access.number
}

// Adds an edge between two threads, which ends at the newest access of the run. It mustn't close a
// cycle, so ask `reaches` first.
pub fn Graph.add_edge(edit self, edge: Edge<Note>) {
  proved require @can_take(edge)
  claim @has_taken(old self, edge)
  claim never panics

  source = edge.earlier.thread
  target = edge.later.thread

  // A node that has a link to the target already reaches its newest section, and all beyond that.
  proof linked_nodes_gain_nothing(self, edge)
  if @nodes[source].start <= edge.earlier.number and not @has_link(source, target) {
    @extend(source, edge)
  }

  proof source_goes_first(old self, self, edge)
  for word in 0..@row_size {
    var candidates = @linked_to_only(source, target, word)
    proof others_are_done(old self, self, edge, word, candidates)
    while candidates != 0 {
      // The nodes of the bits that are left are as they were, and the earlier ones are done.
      invariant @is_partly_changed(old self, edge, word, candidates)

      spec (was, left) = (self, candidates)
      thread = Thread(word * 64 + candidates.trailing_zeros())
      proof lowest_is_next(old self, self, edge, word, candidates, thread)
      candidates &= candidates - 1
      if @nodes[thread].links[source].start <= edge.earlier.number { @extend(thread, edge) }
      proof node_is_done(old self, was, self, edge, word, left, thread)
    }

    proof word_is_done(old self, self, edge, word)
  }
}

// Returns the cycle that an edge would close, which begins in the section where that edge ends.
pub fn Graph.cycle_closed_by(
  self,
  closing: Edge<Note>,
  run: ProofOnly<Recording<Note>>,
) -> List<Edge<Note>> {
  proved require @agrees_with(run), @can_close(run, closing), run.are_parts_kept_by(run.order)
  claim terminates
  claim is_cycle(result), is_real_until(run, result, closing.later)

  thread = closing.later.thread
  var edges: List<Edge<Note>> = [closing], departure = closing.earlier
  while departure.thread != thread {
    // The edges so far are a path from `departure`, which the node covers, back to the node.
    invariant leads_back(run, edges, closing, departure)
    invariant run.has(departure) and @covers(thread, departure)
    decreases run.order.position(run.part(departure))

    proof link_leads_to(self, run, thread, departure)
    proof link_goes_forward(self, run, run.order, thread, departure)
    arrival = @nodes[thread].links[departure.thread].edge

    // A path can enter a thread in one section, and leave it from a later one.
    if arrival.later.section != departure.section {
      edges.push(Edge { earlier: arrival.later, later: departure })
    }

    edges.push(arrival)
    departure = arrival.earlier
  }

  proof closes_cycle(self, run, edges, closing, departure)
  edges.reverse()
  edges
}

// Returns, for each thread, the number from which its accesses are in a node or can be reached from
// one. An earlier access is in a finished section, and only finished ones lead to it. None of those
// can get a new edge, so it will never be part of a cycle.
pub fn Graph.horizons(self) -> List<Int> {
  claim @are_horizons(result)

  var horizons = @nodes.map(node => node.start)
  for at, node in @nodes {
    invariant @are_reaches(horizons), @is_below_nodes(horizons, at)

    for target, link in node.links {
      invariant every to: Thread {
        _rest.has(to) or @link(Thread(at), to) is not some(it) or horizons[to] <= it.start
      }

      prove identical(@link(Thread(at), target), link) and @reach(Thread(at), target) == link.start
      horizons[target] = min(horizons[target], link.start)
    }
  }

  horizons
}

// Links a node to the section where a new edge ends, and to all that this section reaches.
fn Graph.extend(edit self, thread: Thread, edge: Edge<Note>) {
  proved require thread < @nodes.size, edge.later.thread < @nodes.size, edge.later.number < absent
  proved require @reach(edge.later.thread, thread) == absent, thread != edge.later.thread
  claim @differs_only_in_links_of(old self, thread)
  claim every to: Thread {
    identical(@link(thread, to), (old self).extended_link(thread, edge, to))
  }

  target = edge.later.thread
  spec links = @nodes[target].links

  // An access that's outside any section has no node, and is a section by itself.
  @offer(thread, Link { start: min(@nodes[target].start, edge.later.number), edge })
  for at in 0..@nodes[target].links.size {
    invariant @differs_only_in_links_of(old self, thread)
    invariant identical(@link(thread, target), (old self).extended_link(thread, edge, target))
    invariant every done in 0..at {
      identical(
        @link(thread, links.key_at(done)),
        (old self).extended_link(thread, edge, links.key_at(done)),
      )
    }

    invariant every to: Thread {
      to == target
        or (any done in 0..at { links.key_at(done) == to })
        or identical(@link(thread, to), (old self).link(thread, to))
    }

    prove identical(@nodes[target].links, links)
    prove identical((old self).link(target, links.key_at(at)), links.value_at(at))
    prove links.value_at(at).edge.later.thread == links.key_at(at), links.key_at(at) != target
    @offer(thread, @nodes[target].links.value_at(at))
  }
}

// Gives a node a link, unless it already has one that arrives in that thread as early.
fn Graph.offer(edit self, thread: Thread, link: Link<Note>) {
  proved require thread < @nodes.size, @is_in_place(link, thread, link.edge.later.thread)
  claim @differs_only_in_links_of(old self, thread)
  claim every to: Thread {
    known = (old self).link(thread, to)
    identical(
      @link(thread, to),
      if to == link.edge.later.thread { earliest(known, link) } else { known },
    )
  }

  target = link.edge.later.thread
  if @has_link(thread, target) {
    edit known = @nodes[thread].links[target]
    if link.start < known.start { known = link }
  } else {
    @nodes[thread].links[target] = link
    set_bit(edit @linked_from, @row_size, target, thread, true)
    @edge_count += 1
  }
}

fn Graph.has_link(self, thread: Thread, target: Thread) -> Bool {
  proved require thread < @nodes.size, target < @nodes.size
  claim result == (@link(thread, target) is not none)
  claim never panics

  (@linked_from[word_of(target, thread, @row_size)] & bit_of(thread)) != 0
}

// Returns one word of the bits for the nodes that have a link to `source` and none to `target`.
inline fn Graph.linked_to_only(self, source: Thread, target: Thread, word: Int) -> u64 {
  proved require source < @nodes.size, target < @nodes.size, 0 <= word < @row_size
  claim every thread: Thread {
    if thread / 64 == word {
      has_bit(result, thread % 64)
        == (@link(thread, source) is not none and @link(thread, target) is none)
    }
  }

  @linked_from[Int(source) * @row_size + word] & ~@linked_from[Int(target) * @row_size + word]
}

inline fn set_bit(edit bits: List<u64>, row_size: Size, row: Thread, column: Thread, is_set: Bool) {
  proved require column < 64 * row_size <= 1 << 16, (row + 1) * row_size <= bits.size
  claim bits.size == old bits.size
  claim every y: Thread, x: Thread {
    if x < 64 * row_size {
      is_marked(bits, row_size, y, x)
        == if y == row and x == column { is_set } else { is_marked(old bits, row_size, y, x) }
    }
  }

  edit word = bits[word_of(row, column, row_size)]
  if is_set { word |= bit_of(column) } else { word &= ~bit_of(column) }
}

fn word_of(row: Thread, column: Thread, row_size: Size) -> Int {
  Int(row) * row_size + Int(column) / 64
}

fn bit_of(column: Thread) -> u64 { u64(1) << (Int(column) % 64) }
