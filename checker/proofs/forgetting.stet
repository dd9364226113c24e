// Why nothing that the checker discards or forgets can hide a conflict from an open section.

part of checker

// A node that covers an access covers every later one that it conflicts with, through whatever
// sections have finished since.
spec fn follows_conflicts<Note: Plain>(graph: Graph<Note>, run: Recording<Note>) -> Bool {
  every thread: Thread, a: Access<Note>, b: Access<Note> {
    if run.has(a)
        and run.has(b)
        and a.number < b.number
        and shares_data(a, b)
        and graph.covers(thread, a) {
      graph.covers(thread, b)
    }
  }
}

// The history has an heir for each access that some node covers.
spec fn remembers<Note: Plain>(
  history: History<Note>,
  graph: Graph<Note>,
  run: Recording<Note>,
) -> Bool {
  every thread: Thread, past: Access<Note> {
    if run.has(past) and graph.covers(thread, past) {
      any heir: Access<Note> { history.has(heir) and stands_for(heir, past) }
    }
  }
}

proof fn compacting_hides_nothing<Note: Plain>(
  before: History<Note>,
  after: History<Note>,
  graph: Graph<Note>,
  run: Recording<Note>,
  horizons: [Int],
) {
  require follows_conflicts(graph, run), remembers(before, graph, run), graph.are_horizons(horizons)
  require every past: Access<Note> {
    if before.has(past) { run.has(past) }
  }

  require after.keeps_heirs(before, horizons)
  claim remembers(after, graph, run)
}

// A node that covers anything that conflicts with a new access covers one of its rivals too.
spec fn has_every_rival<Note: Plain>(
  graph: Graph<Note>,
  run: Recording<Note>,
  access: Access<Note>,
  rivals: [Access<Note>],
) -> Bool {
  every thread: Thread, past: Access<Note> {
    if run.has(past) and graph.covers(thread, past) and shares_data(past, access) {
      any rival in rivals { stands_for(rival, past) and graph.covers(thread, rival) }
    }
  }
}

proof fn rivals_are_enough<Note: Plain>(
  history: History<Note>,
  graph: Graph<Note>,
  run: Recording<Note>,
  access: Access<Note>,
  rivals: [Access<Note>],
) {
  require follows_conflicts(graph, run),
    remembers(history, graph, run),
    are_rivals(run, access, rivals)
  require history.has_heirs_in(rivals, access)
  claim has_every_rival(graph, run, access, rivals)
}

// A node that comes to cover a new access gains what that access's own node covers, and no more.
spec fn has_spread<Note: Plain>(
  before: Graph<Note>,
  after: Graph<Note>,
  access: Access<Note>,
) -> Bool {
  every thread: Thread, past: Access<Note> {
    if past.number < access.number {
      after.covers(thread, past)
        == (before.covers(thread, past)
          or (after.covers(thread, access) and before.covers(access.thread, past)))
    }
  }
}

spec fn leads_on<Note: Plain>(
  before: Graph<Note>,
  after: Graph<Note>,
  access: Access<Note>,
  rivals: [Access<Note>],
) -> Bool {
  every rival in rivals {
    every thread: Thread {
      if before.covers(thread, rival) { after.covers(thread, access) }
    }
  }
}

proof fn edges_hide_nothing<Note: Plain>(
  before: Graph<Note>,
  after: Graph<Note>,
  run: Recording<Note>,
  next: Recording<Note>,
  access: Access<Note>,
  rivals: [Access<Note>],
) {
  require follows_conflicts(before, run),
    has_every_rival(before, run, access, rivals),
    next.adds(access, run)
  require has_spread(before, after, access), leads_on(before, after, access, rivals)
  claim follows_conflicts(after, next)
}

proof fn heirs_remain<Note: Plain>(
  before: Graph<Note>,
  after: Graph<Note>,
  run: Recording<Note>,
  next: Recording<Note>,
  access: Access<Note>,
  history: History<Note>,
  longer: History<Note>,
) {
  require remembers(history, before, run), next.adds(access, run), has_spread(before, after, access)
  require every past: Access<Note> {
    longer.has(past) == (history.has(past) or identical(past, access))
  }

  claim remembers(longer, after, next)
}
