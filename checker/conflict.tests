fn access(number: Int, section: Int, thread: Thread, kind: Kind, address: u64) -> Access<Int> {
  Access { number, section, address, thread, kind, note: 0 }
}

// Thread 0 reads an address and then writes it. The given access comes in between.
fn around(middle: Access<Int>) -> List<Edge<Int>> {
  [
    Edge { earlier: access(1, 1, 0, :read, 7), later: middle },
    Edge { earlier: middle, later: access(3, 1, 0, :write, 7) },
  ]
}

test "a write between a section's read and its write makes a cycle" {
  violation = Violation.of(around(access(2, 2, 1, :write, 7))) else panic("it's a cycle")
  expect violation.closing_access() == access(3, 1, 0, :write, 7)
}

test "an edge needs two accesses that conflict, in order and in different sections" {
  middle = each(
    access(2, 2, 1, :read, 7),
    access(2, 2, 1, :write, 8),
    access(4, 4, 1, :write, 7),
    access(2, 1, 0, :write, 7),
  )

  expect Violation.of(around(middle)) is none
}

test "edges that don't lead back to their start aren't a cycle" {
  edges = around(access(2, 2, 1, :write, 7))
  expect Violation<Int>.of([]) is none
  expect Violation.of([edges[0]]) is none
  expect Violation.of([edges[0], Edge { ..edges[1], later: access(3, 3, 0, :write, 7) }]) is none
}
