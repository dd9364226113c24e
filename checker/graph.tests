import ./conflict { Violation }

fn write(thread: Thread, number: Int, section: Int) -> Access<Int> {
  Access { number, section, address: 0, thread, kind: :write, note: 0 }
}

fn cycle_in(graph: Graph<Int>, closing: Edge<Int>) -> List<Edge<Int>> {
  graph.cycle_closed_by(closing, proof_only(Recording<Int> {}))
}

fn numbers(edges: [Edge<Int>]) -> List<(Int, Int)> {
  edges.map(edge => (edge.earlier.number, edge.later.number))
}

test "a node reaches a thread's sections from the one where its edge ends" {
  var graph = Graph<Int>.new(2)
  graph.add_node(0, 1)
  graph.add_node(1, 3)
  graph.add_edge(Edge { earlier: write(0, 1, 1), later: write(1, 4, 3) })

  expect not graph.reaches(0, write(1, 2, 2))
  expect graph.reaches(0, write(1, 3, 3)) and graph.reaches(0, write(1, 9, 9))
  expect not graph.reaches(1, write(0, 1, 1))
}

test "a path through a discarded node is still found, whichever edge came first" {
  (a, b, c) = each((Thread(0), Thread(1), Thread(2)), (Thread(199), Thread(63), Thread(64)))
  var graph = Graph<Int>.new(200)
  graph.add_node(a, 1)
  graph.add_node(b, 2)

  var edges: List<Edge<Int>> = []
  if each(true, false) {
    edges.push(Edge { earlier: write(a, 1, 1), later: write(b, 3, 2) })
    edges.push(Edge { earlier: write(b, 2, 2), later: write(c, 4, 4) })
  } else {
    edges.push(Edge { earlier: write(b, 2, 2), later: write(c, 3, 3) })
    edges.push(Edge { earlier: write(a, 1, 1), later: write(b, 4, 2) })
  }

  for edge in edges { graph.add_edge(edge) }
  graph.discard_node(b)
  expect graph.node_count == 1 and graph.edge_count == 2

  cycle = cycle_in(graph, Edge { earlier: write(c, 5, 5), later: write(a, 6, 1) })
  expect cycle.map(edge => edge.later.thread) == [b, c, c, a]
  expect Violation.of(cycle) is not none
}

test "a link is replaced by one that arrives earlier" {
  var graph = Graph<Int>.new(3)
  graph.add_node(0, 1)
  graph.add_node(1, 2)
  graph.add_edge(Edge { earlier: write(1, 2, 2), later: write(2, 3, 3) })
  graph.add_edge(Edge { earlier: write(0, 1, 1), later: write(2, 4, 4) })
  expect not graph.reaches(0, write(2, 3, 3))

  graph.add_edge(Edge { earlier: write(0, 1, 1), later: write(1, 5, 2) })
  cycle = cycle_in(graph, Edge { earlier: write(2, 3, 3), later: write(0, 6, 1) })
  expect numbers(cycle) == [(1, 5), (2, 3), (3, 6)]
}

test "a thread's next node doesn't inherit the paths of its last" {
  var graph = Graph<Int>.new(2)
  graph.add_node(0, 1)
  graph.add_edge(Edge { earlier: write(0, 1, 1), later: write(1, 2, 2) })
  graph.discard_node(0)
  graph.add_node(0, 3)
  expect not graph.reaches(0, write(1, 2, 2))
  expect graph.node_count == 1 and graph.edge_count == 0
}
