// Why a run that hasn't been flagged has a serial order. The proof keeps one, and mends it at each
// access by moving that access's part, and all that the part leads to, to the end.

part of checker

spec fn end_of(positions: [Int]) -> Int {
  claim result > 0, every position in positions { position < result }

  last = positions.last() else return 1
  max(end_of(positions[..positions.size - 1]), last + 1)
}

// The last position is for the new access, in case it starts a part.
spec fn moved_to_end<Note: Plain>(
  run: Recording<Note>,
  graph: Graph<Note>,
  thread: Thread,
) -> Order {
  end = end_of(run.order.positions)
  moved = run.accesses.map(
    access => run.order.position(access.number) + if graph.covers(thread, access) { end } else { 0 }
  )
  Order { positions: moved + [end] }
}

proof fn stays_ordered<Note: Plain>(
  graph: Graph<Note>,
  run: Recording<Note>,
  next: Recording<Note>,
  access: Access<Note>,
  rivals: [Access<Note>],
) {
  spec thread = access.thread

  require run.is_valid(), run.are_parts_kept_by(run.order), next.adds(access, run)
  require next.order == moved_to_end(run, graph, thread),
    next.part(access) == min(graph.start(thread), access.number)
  require is_new_or_goes_on(graph, run, access)
  require follows_conflicts(graph, run), has_every_rival(graph, run, access, rivals)
  require are_rivals(run, access, rivals), is_clear(graph, access, rivals)

  claim next.are_parts_kept_by(next.order)

  spec end = end_of(run.order.positions)
  if graph.start(thread) < access.number {
    parts_are_whole(graph, run, thread, access.section)
    prove every past: Access<Note> {
      if run.has(past) and shares_data(past, access) and graph.covers(thread, past) {
        past.thread == thread
      }
    } by {
      covered_comes_after(graph, run, run.order, thread, access.section, past)
    }
  }

  // What moves goes past all the rest, and keeps its own order.
  prove every past: Access<Note> {
    if run.has(past) {
      next.order.position(run.part(past))
        == run.order.position(run.part(past)) + if graph.covers(thread, past) { end } else { 0 }
    }
  }
}

// An access either starts a part, which leads nowhere yet, or goes on with its thread's node.
spec fn is_new_or_goes_on<Note: Plain>(
  graph: Graph<Note>,
  run: Recording<Note>,
  access: Access<Note>,
) -> Bool {
  if graph.start(access.thread) < access.number {
    graph.agrees_with(run)
      and run.is_last_part(access.thread, graph.start(access.thread), access.section)
  } else {
    every past: Access<Note> { not (run.has(past) and graph.covers(access.thread, past)) }
  }
}

proof fn is_new_break<Note: Plain>(graph: Graph<Note>, run: Recording<Note>, closing: Edge<Note>) {
  require graph.agrees_with(run), graph.can_close(run, closing)
  claim run.is_broken_by(closing.later)

  Edge { earlier, later } = closing
  prove every order: Order {
    if run.are_parts_kept_by(order) {
      order.position(graph.start(later.thread)) <= order.position(run.part(earlier))
    }
  } by {
    covered_comes_after(graph, run, order, later.thread, later.section, earlier)
  }
}
