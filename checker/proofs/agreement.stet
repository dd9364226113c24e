// How a checker's threads, graph and history agree with the run that it has been given.

part of checker

// A thread has a node just while it's in a section that has made an access.
spec fn are_nodes_open<Note: Plain>(
  threads: [Watched],
  graph: Graph<Note>,
  run: Recording<Note>,
) -> Bool {
  threads.size == graph.thread_count() and every thread: Thread {
    if threads.get(thread) is some(watched) and watched.section is some(section) {
      watched.depth > 0 and run.is_last_part(thread, graph.start(thread), section)
    } else {
      graph.start(thread) == absent
    }
  }
}

spec fn are_rivals<Note: Plain>(
  run: Recording<Note>,
  access: Access<Note>,
  rivals: [Access<Note>],
) -> Bool {
  every rival in rivals {
    run.has(rival) and rival.number < access.number and shares_data(rival, access)
  }
}

// Whether an access can follow its rivals without closing a cycle.
spec fn is_clear<Note: Plain>(
  graph: Graph<Note>,
  access: Access<Note>,
  rivals: [Access<Note>],
) -> Bool {
  every rival in rivals {
    rival.thread == access.thread or not graph.covers(access.thread, rival)
  }
}
