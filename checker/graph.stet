// The graph of conflicts between sections, which never has a cycle.
//
// A new edge always ends in the section that's making an access, so only a section that's still
// open can close a cycle. Those are the only nodes that are kept, and a node is discarded the
// moment that its section finishes.
//
// That loses no path, because each node has its own copy of the edges that it can reach. A thread's
// sections follow one another, so a node that reaches one of them reaches all the later ones too.
// It therefore needs only one edge for each thread: the one into the earliest section there.

import ./conflict { Access, Edge, Thread }

pub type ThreadCount = Int where 0 <= it <= 1 << 16

// The start of a node that isn't there. It's later than any access.
const absent = Int.max_value()

// How a node reaches another thread. `start` is the first access of the section where `edge` ends.
// The edge begins in the node itself, or in a section that another of the node's links reaches.
type Link<Note: Plain> { start: Int, edge: Edge<Note> }

type Node<Note: Plain> { start: Int = absent, links: Map<Thread, Link<Note>> = Map() }

pub type Graph<Note: Plain> {
  nodes: List<Node<Note>>,  // Each thread has at most one open section.
  // A row of bits for each thread, which says whose nodes have a link to it.
  linked_from: List<u64>,
  row_size: Size,
  pub readonly node_count: Size = 0,
  pub readonly edge_count: Size = 0,
}

pub fn Graph.new(threads: ThreadCount) -> Graph<Note> {
  row_size = threads.ceil_div(64)
  Graph {
    nodes: List.filled_by(threads, _ => Node<Note> {}),
    linked_from: List.filled(threads * row_size, u64(0)),
    row_size,
  }
}

// Adds a node for a thread's open section, which takes in its accesses from number `start` on.
pub fn Graph.add_node(edit self, thread: Thread, start: Int) {
  require @nodes[thread].start == absent

  @nodes[thread].start = start
  @node_count += 1
}

pub fn Graph.discard_node(edit self, thread: Thread) {
  require @nodes[thread].start != absent

  edit node = @nodes[thread]
  node.start = absent
  @node_count -= 1
  if node.links.is_empty() { return }

  for target, _ in node.links {
    @linked_from[word_of(target, thread, @row_size)] &= ~bit_of(thread)
  }

  @edge_count -= node.links.size
  node.links.clear()
}

// Whether a path leads from a thread's node to the section of another thread's access.
pub fn Graph.reaches(self, thread: Thread, access: Access<Note>) -> Bool {
  @has_link(thread, access.thread) and @nodes[thread].links[access.thread].start <= access.number
}

// Adds an edge between two threads, which ends at the newest access of the run. It mustn't close a
// cycle, so ask `reaches` first.
pub fn Graph.add_edge(edit self, edge: Edge<Note>) {
  source = edge.earlier.thread
  target = edge.later.thread

  // A node that has a link to the target already reaches its newest section, and all beyond that.
  if @nodes[source].start <= edge.earlier.number and not @has_link(source, target) {
    @extend(source, edge)
  }

  for word in 0..@row_size {
    var candidates =
      @linked_from[Int(source) * @row_size + word] & ~@linked_from[Int(target) * @row_size + word]

    while candidates != 0 {
      thread = Thread(word * 64 + candidates.trailing_zeros())
      candidates &= candidates - 1
      if @nodes[thread].links[source].start <= edge.earlier.number { @extend(thread, edge) }
    }
  }
}

// Returns the cycle that an edge would close, which begins in the section where that edge ends.
pub fn Graph.cycle_closed_by(self, closing: Edge<Note>) -> List<Edge<Note>> {
  require @reaches(closing.later.thread, closing.earlier)

  thread = closing.later.thread
  var edges: List<Edge<Note>> = [closing], departure = closing.earlier
  while departure.thread != thread {
    arrival = @nodes[thread].links[departure.thread].edge

    // A path can enter a thread in one section, and leave it from a later one.
    if arrival.later.section != departure.section {
      edges.push(Edge { earlier: arrival.later, later: departure })
    }

    edges.push(arrival)
    departure = arrival.earlier
  }

  edges.reverse()
  edges
}

// Returns, for each thread, the number from which its accesses are in a node or can be reached from
// one. An earlier access is in a finished section, and only finished ones lead to it. None of those
// can get a new edge, so it will never be part of a cycle.
pub fn Graph.horizons(self) -> List<Int> {
  var horizons = @nodes.map(node => node.start)
  for node in @nodes {
    for target, link in node.links { horizons[target] = min(horizons[target], link.start) }
  }

  horizons
}

// Links a node to the section where a new edge ends, and to all that this section reaches.
fn Graph.extend(edit self, thread: Thread, edge: Edge<Note>) {
  target = edge.later.thread

  // An access that's outside any section has no node, and is a section by itself.
  @offer(thread, Link { start: min(@nodes[target].start, edge.later.number), edge })
  for at in 0..@nodes[target].links.size { @offer(thread, @nodes[target].links.value_at(at)) }
}

// Gives a node a link, unless it already has one that arrives in that thread as early.
fn Graph.offer(edit self, thread: Thread, link: Link<Note>) {
  target = link.edge.later.thread
  if @has_link(thread, target) {
    edit known = @nodes[thread].links[target]
    if link.start < known.start { known = link }
  } else {
    @nodes[thread].links[target] = link
    @linked_from[word_of(target, thread, @row_size)] |= bit_of(thread)
    @edge_count += 1
  }
}

fn Graph.has_link(self, thread: Thread, target: Thread) -> Bool {
  (@linked_from[word_of(target, thread, @row_size)] & bit_of(thread)) != 0
}

fn word_of(row: Thread, column: Thread, row_size: Size) -> Int {
  Int(row) * row_size + Int(column) / 64
}

fn bit_of(column: Thread) -> u64 { u64(1) << (Int(column) % 64) }
