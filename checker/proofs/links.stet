// Exactly what each change to the graph does to its nodes and links.

part of graph

pub spec fn Graph.start(self, thread: Thread) -> Int {
  if thread < @nodes.size { @nodes[thread].start } else { absent }
}

spec fn Graph.link(self, thread: Thread, target: Thread) -> Link<Note>? {
  if thread < @nodes.size { @nodes[thread].links.get(target) } else { none }
}

spec fn Graph.is_in_place(self, link: Link<Note>, thread: Thread, target: Thread) -> Bool {
  link.edge.later.thread == target
    and target != thread
    and target < @nodes.size
    and link.start < absent
}

spec fn Graph.are_links_in_place(self) -> Bool {
  every thread: Thread, target: Thread {
    if @link(thread, target) is some(link) { @is_in_place(link, thread, target) }
  }
}

pub spec fn Graph.has_new_start(self, before: Graph<Note>, thread: Thread, start: Int) -> Bool {
  @nodes.size == before.nodes.size
    and (every other: Thread {
      @start(other) == if other == thread { start } else { before.start(other) }
    })
    and every other: Thread, to: Thread { identical(@link(other, to), before.link(other, to)) }
}

pub spec fn Graph.lacks_node(self, before: Graph<Note>, thread: Thread) -> Bool {
  @nodes.size == before.nodes.size
    and (every other: Thread {
      @start(other) == if other == thread { absent } else { before.start(other) }
    })
    and every other: Thread, to: Thread {
      identical(@link(other, to), if other == thread { none } else { before.link(other, to) })
    }
}

pub spec fn Graph.has_same_nodes(self, before: Graph<Note>) -> Bool {
  @nodes.size == before.nodes.size
    and every thread: Thread { @start(thread) == before.start(thread) }
}

spec fn Graph.differs_only_in_links_of(self, before: Graph<Note>, thread: Thread) -> Bool {
  @has_same_nodes(before)
    and @row_size == before.row_size
    and (every other in 0..@nodes.size {
      other == thread or identical(@nodes[other], before.nodes[other])
    })
    and every other: Thread, to: Thread {
      other == thread or identical(@link(other, to), before.link(other, to))
    }
}

spec fn earliest<Note: Plain>(known: Link<Note>?, link: Link<Note>) -> Link<Note> {
  if known is some(it) and it.start <= link.start { it } else { link }
}

// How the section where an edge ends, or what it reaches, arrives in a thread.
spec fn Graph.link_beyond(self, edge: Edge<Note>, to: Thread) -> Link<Note>? {
  target = edge.later.thread
  if to != target { return @link(target, to) }
  Link { start: min(@start(target), edge.later.number), edge }
}

spec fn Graph.extended_link(self, thread: Thread, edge: Edge<Note>, to: Thread) -> Link<Note>? {
  link = @link_beyond(edge, to) else return @link(thread, to)
  earliest(@link(thread, to), link)
}

// Every node that covers the start of an edge is extended by it, and no other is.
spec fn Graph.link_after(self, edge: Edge<Note>, thread: Thread, to: Thread) -> Link<Note>? {
  opaque

  if @covers(thread, edge.earlier) { @extended_link(thread, edge, to) } else { @link(thread, to) }
}

pub spec fn Graph.can_take(self, edge: Edge<Note>) -> Bool {
  Edge { earlier, later } = edge
  @is_transitive(later.number)
    and earlier.number < later.number
    and earlier.thread < @nodes.size
    and later.thread < @nodes.size
    and earlier.thread != later.thread
    and not @covers(later.thread, earlier)
}

pub spec fn Graph.has_taken(self, before: Graph<Note>, edge: Edge<Note>) -> Bool {
  @has_same_nodes(before) and every thread: Thread, to: Thread {
    identical(@link(thread, to), before.link_after(edge, thread, to))
  }
}

// What `add_edge` has left to do is the nodes of the bits that are `left` in a word, and later
// words.
spec fn Graph.is_partly_changed(
  self,
  before: Graph<Note>,
  edge: Edge<Note>,
  word: Int,
  left: u64,
) -> Bool {
  @has_same_nodes(before) and @row_size == before.row_size and every thread: Thread, to: Thread {
    is_left = thread / 64 > word or (thread / 64 == word and has_bit(left, thread % 64))
    if is_left and thread != edge.earlier.thread {
      identical(@link(thread, to), before.link(thread, to))
    } else {
      identical(@link(thread, to), before.link_after(edge, thread, to))
    }
  }
}

proof fn source_goes_first<Note: Plain>(before: Graph<Note>, after: Graph<Note>, edge: Edge<Note>) {
  spec source = edge.earlier.thread

  require after.differs_only_in_links_of(before, source)
  require every to: Thread {
    identical(after.link(source, to), before.link_after(edge, source, to))
  }

  claim after.is_partly_changed(before, edge, 0, 0xffff_ffff_ffff_ffff)
}

spec fn Graph.are_candidates(self, edge: Edge<Note>, word: Int, left: u64) -> Bool {
  every thread: Thread {
    if thread / 64 == word and has_bit(left, thread % 64) {
      @link(thread, edge.earlier.thread) is not none and @link(thread, edge.later.thread) is none
    }
  }
}

proof fn others_are_done<Note: Plain>(
  before: Graph<Note>,
  after: Graph<Note>,
  edge: Edge<Note>,
  word: Int,
  left: u64,
) {
  require before.can_take(edge), after.is_partly_changed(before, edge, word, 0xffff_ffff_ffff_ffff)
  require every thread: Thread {
    if thread / 64 == word {
      has_bit(left, thread % 64)
        == (after.link(thread, edge.earlier.thread) is not none
          and after.link(thread, edge.later.thread) is none)
    }
  }

  claim after.is_partly_changed(before, edge, word, left), before.are_candidates(edge, word, left)

  linked_nodes_gain_nothing(before, edge)
}

proof fn lowest_is_next<Note: Plain>(
  before: Graph<Note>,
  now: Graph<Note>,
  edge: Edge<Note>,
  word: Int,
  left: u64,
  thread: Thread,
) {
  require before.can_take(edge),
    now.is_partly_changed(before, edge, word, left),
    before.are_candidates(edge, word, left)
  require left != 0, thread == word * 64 + left.trailing_zeros()
  claim now.link(thread, edge.earlier.thread) is not none
  claim every to: Thread {
    identical(now.link(thread, to), before.link(thread, to))
      and identical(now.link(edge.later.thread, to), before.link(edge.later.thread, to))
  }

  linked_nodes_gain_nothing(before, edge)
  prove thread / 64 == word and has_bit(left, thread % 64)
}

proof fn node_is_done<Note: Plain>(
  before: Graph<Note>,
  was: Graph<Note>,
  now: Graph<Note>,
  edge: Edge<Note>,
  word: Int,
  left: u64,
  thread: Thread,
) {
  require was.is_partly_changed(before, edge, word, left), before.are_candidates(edge, word, left)
  require left != 0,
    thread == word * 64 + left.trailing_zeros(),
    now.differs_only_in_links_of(was, thread)
  require every to: Thread {
    identical(now.link(thread, to), before.link_after(edge, thread, to))
  }

  claim now.is_partly_changed(before, edge, word, left & (left - 1)),
    before.are_candidates(edge, word, left & (left - 1))

  lowest_bit_is_cleared(left)
}

proof fn word_is_done<Note: Plain>(
  before: Graph<Note>,
  after: Graph<Note>,
  edge: Edge<Note>,
  word: Int,
) {
  require after.is_partly_changed(before, edge, word, 0)
  claim after.is_partly_changed(before, edge, word + 1, 0xffff_ffff_ffff_ffff)
}

proof fn linked_nodes_gain_nothing<Note: Plain>(graph: Graph<Note>, edge: Edge<Note>) {
  require graph.can_take(edge)
  claim every thread: Thread, to: Thread {
    if graph.link(thread, edge.later.thread) is not none or not graph.covers(thread, edge.earlier) {
      identical(graph.link_after(edge, thread, to), graph.link(thread, to))
    }
  }

  claim every thread: Thread {
    if graph.covers(thread, edge.earlier) { graph.reach(edge.later.thread, thread) == absent }
  }
}

pub proof fn edge_spreads<Note: Plain>(before: Graph<Note>, after: Graph<Note>, edge: Edge<Note>) {
  require before.can_take(edge), after.has_taken(before, edge)

  spec target = edge.later.thread
  claim every thread: Thread, to: Thread {
    beyond = if to == target {
      min(before.start(target), edge.later.number)
    } else {
      before.reach(target, to)
    }

    after.reach(thread, to)
      == if before.covers(thread, edge.earlier) {
        min(before.reach(thread, to), beyond)
      } else {
        before.reach(thread, to)
      }
  }

  claim after.is_transitive(edge.later.number)

  linked_nodes_gain_nothing(before, edge)
}

// Each horizon is the earliest that any node reaches in its thread.
pub spec fn Graph.are_horizons(self, horizons: [Int]) -> Bool {
  @are_reaches(horizons) and @is_below_nodes(horizons, @nodes.size)
}

spec fn Graph.are_reaches(self, horizons: [Int]) -> Bool {
  horizons.size == @nodes.size and every target: Thread {
    target >= horizons.size or any thread: Thread { horizons[target] == @reach(thread, target) }
  }
}

// Whether the horizons allow for every node's start, and for the links of the first `count` nodes.
spec fn Graph.is_below_nodes(self, horizons: [Int], count: Int) -> Bool {
  every thread: Thread, target: Thread {
    if target < horizons.size and (thread < count or thread == target) {
      horizons[target] <= @reach(thread, target)
    }
  }
}
