// Why the graph's links are real conflicts, and why following them back gives a cycle.

part of graph

pub spec fn Graph.agrees_with(self, run: Recording<Note>) -> Bool {
  run.is_valid()
    and @is_transitive(run.accesses.size)
    and (every access: Access<Note> {
      if run.has(access) { access.thread < @nodes.size }
    })
    and every thread: Thread, target: Thread {
      if @link(thread, target) is some(link) {
        is_real(run, link) and @covers(thread, link.edge.earlier)
      }
    }
}

spec fn is_real<Note: Plain>(run: Recording<Note>, link: Link<Note>) -> Bool {
  Edge { earlier, later } = link.edge
  run.has(earlier)
    and run.has(later)
    and must_precede(earlier, later)
    and link.start == run.part(later)
}

// Whether an access that isn't in the run yet belongs to its thread's node, if that has one.
pub spec fn Graph.is_next(self, run: Recording<Note>, access: Access<Note>) -> Bool {
  access.number == run.accesses.size + 1
    and access.thread < @nodes.size
    and (@start(access.thread) == absent
      or run.is_last_part(access.thread, @start(access.thread), access.section))
}

// The same, for the run's last access.
pub spec fn Graph.is_newest(self, run: Recording<Note>, access: Access<Note>) -> Bool {
  run.has(access)
    and access.number == run.accesses.size
    and run.part(access) == min(@start(access.thread), access.number)
}

// Whether a thread's node is new and has no links, and the other nodes are as they were.
pub spec fn Graph.starts_over(self, before: Graph<Note>, access: Access<Note>) -> Bool {
  @nodes.size == before.nodes.size and every thread: Thread, to: Thread {
    if thread == access.thread {
      @start(thread) == access.number and @link(thread, to) is none
    } else {
      @start(thread) == before.start(thread)
        and identical(@link(thread, to), before.link(thread, to))
    }
  }
}

pub proof fn agrees_with_next<Note: Plain>(
  before: Graph<Note>,
  after: Graph<Note>,
  run: Recording<Note>,
  next: Recording<Note>,
  access: Access<Note>,
) {
  require before.agrees_with(run), before.is_next(run, access), access.number < absent
  require next.is_valid(),
    next.adds(access, run),
    identical(after, before) or after.starts_over(before, access)
  claim after.agrees_with(next)
}

pub proof fn edge_is_real<Note: Plain>(
  before: Graph<Note>,
  after: Graph<Note>,
  run: Recording<Note>,
  edge: Edge<Note>,
) {
  require before.agrees_with(run), before.can_take(edge), after.has_taken(before, edge)
  require before.is_newest(run, edge.later),
    run.has(edge.earlier),
    shares_data(edge.earlier, edge.later)
  claim after.agrees_with(run)

  edge_spreads(before, after, edge)
  prove every thread: Thread, to: Thread {
    if before.covers(thread, edge.earlier) and before.link_beyond(edge, to) is some(link) {
      is_real(run, link) and after.covers(thread, link.edge.earlier)
    }
  }

  prove every thread: Thread, to: Thread {
    if before.link(thread, to) is some(link) { after.covers(thread, link.edge.earlier) }
  }
}

pub spec fn Graph.can_close(self, run: Recording<Note>, closing: Edge<Note>) -> Bool {
  @is_next(run, closing.later)
    and run.has(closing.earlier)
    and shares_data(closing.earlier, closing.later)
    and closing.earlier.thread != closing.later.thread
    and @covers(closing.later.thread, closing.earlier)
}

// Whether edges name only accesses of the run, until the last one ends at `next`.
pub spec fn is_real_until<Note: Plain>(
  run: Recording<Note>,
  edges: [Edge<Note>],
  next: Access<Note>,
) -> Bool {
  every at, edge in edges {
    run.has(edge.earlier)
      and if at == edges.size - 1 { identical(edge.later, next) } else { run.has(edge.later) }
  }
}

// Whether edges make a path from `departure` through `closing`, which they list last to first.
spec fn leads_back<Note: Plain>(
  run: Recording<Note>,
  edges: [Edge<Note>],
  closing: Edge<Note>,
  departure: Access<Note>,
) -> Bool {
  edges.size > 0
    and identical(edges[0], closing)
    and edges[edges.size - 1].earlier.section == departure.section
    and every at in 1..edges.size {
      leads_to(edges[at], edges[at - 1]) and run.has(edges[at].earlier) and run.has(edges[at].later)
    }
}

proof fn link_leads_to<Note: Plain>(
  graph: Graph<Note>,
  run: Recording<Note>,
  thread: Thread,
  departure: Access<Note>,
) {
  require graph.agrees_with(run),
    run.has(departure),
    graph.covers(thread, departure),
    departure.thread != thread
  claim graph.link(thread, departure.thread) is some(link)
    and is_real(run, link)
    and graph.covers(thread, link.edge.earlier)
    and (link.edge.later.section == departure.section or must_precede(link.edge.later, departure))
}

proof fn closes_cycle<Note: Plain>(
  graph: Graph<Note>,
  run: Recording<Note>,
  edges: [Edge<Note>],
  closing: Edge<Note>,
  departure: Access<Note>,
) {
  require graph.agrees_with(run),
    graph.can_close(run, closing),
    leads_back(run, edges, closing, departure)
  require run.has(departure),
    departure.thread == closing.later.thread,
    graph.covers(departure.thread, departure)
  claim is_cycle(edges.reversed()), is_real_until(run, edges.reversed(), closing.later)
}

// In any order of the parts, a node comes before all that it reaches.
pub proof fn covered_comes_after<Note: Plain>(
  graph: Graph<Note>,
  run: Recording<Note>,
  order: Order,
  thread: Thread,
  section: Int,
  access: Access<Note>,
) {
  require graph.agrees_with(run),
    run.are_parts_kept_by(order),
    run.is_last_part(thread, graph.start(thread), section)
  require run.has(access), graph.covers(thread, access)
  decreases order.position(run.part(access))

  claim order.position(graph.start(thread)) <= order.position(run.part(access))

  if access.thread != thread and graph.link(thread, access.thread) is some(link) {
    covered_comes_after(graph, run, order, thread, section, link.edge.earlier)
  }
}

proof fn link_goes_forward<Note: Plain>(
  graph: Graph<Note>,
  run: Recording<Note>,
  order: Order,
  thread: Thread,
  departure: Access<Note>,
) {
  require graph.agrees_with(run), run.are_parts_kept_by(order)
  require run.has(departure), graph.covers(thread, departure), departure.thread != thread
  claim graph.link(thread, departure.thread) is some(link)
    and 0 <= order.position(run.part(link.edge.earlier)) < order.position(run.part(departure))
}

// A node covers all of a part or none of it.
pub proof fn parts_are_whole<Note: Plain>(
  graph: Graph<Note>,
  run: Recording<Note>,
  thread: Thread,
  section: Int,
) {
  require graph.agrees_with(run), run.is_last_part(thread, graph.start(thread), section)
  claim every access: Access<Note> {
    if run.has(access) {
      graph.covers(thread, access) == (graph.reach(thread, access.thread) <= run.part(access))
    }
  }
}
