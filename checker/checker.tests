import ./traces { events_of, feed, violations_of }

// Shows each cycle by the numbers of its accesses.
fn cycles(trace: Str) -> Text {
  violations_of(trace)
    .map(found => found.edges.map(edge => "{edge.earlier.number}>{edge.later.number}").join(" "))
    .join("; ")
}

test "an update between a check and its update is flagged" {
  expect cycles("0( 0rx 1( 1rx 1wx 1) 0wx 0)") == "1>3 3>4"
}

test "an access outside any section can break one" {
  expect cycles("0( 0rx 1wx 0rx 0)") == "1>2 2>3"
  expect cycles("0( 0wx 1rx 0wx 0)") == "1>2 2>3"
}

test "sections that each change what the other one checked are flagged" {
  expect cycles("0( 1( 0rx 1ry 0wy 0) 1wx 1)") == "2>3 1>4"
}

test "harmless interleavings aren't flagged" {
  trace = each(
    "",
    "0( 0) 1( 1)",
    "0rx 1wx 0wx",
    "0( 0rx 1rx 0rx 0)",
    "0( 0rx 1wy 0wx 0)",
    "0( 0wx 1( 1wx 0wy 1wy 0) 1)",
    "0( 0rx 0) 1wx 0( 0wx 0)",
    "0( 1wx 0rx 0wx 1rx 0)",
  )

  expect cycles(trace) == ""
}

test "a cycle can run through sections that finished before it formed" {
  expect cycles("0( 0wx 1( 1rx 1wy 1) 2( 2ry 2wz 2) 0rz") == "1>2 3>4 5>6"
}

test "a thread's sections keep their order" {
  expect cycles("0( 0rx 1wx 1wy 0ry 0)") == "1>2 2>3 3>4"
}

test "a section inside another is part of it" {
  expect cycles("0( 0( 0rx 0) 1wx 0( 0wx 0) 0)") == "1>2 2>3"
}

test "a write conflicts with every read since the last write" {
  expect cycles("0( 0wy 1ry 1rx 2rx 3rx 0wx") == "1>2 2>3 3>6"
}

test "one break is reported once, and another in the same section is reported too" {
  expect cycles("0( 0rx 1wx 0rx 0rx 0wx 0)") == "1>2 2>3"
  expect cycles("0( 0rx 1wx 0rx 1wx 0rx 0)") == "1>2 2>3; 3>4 4>5"
}

test "the conflict that closed one cycle can be part of the next" {
  expect cycles("0( 0rx 1( 1wx 0wx 0) 2rx 2wy 1ry") == "1>2 2>3; 2>3 3>4 4>5 5>6"
}

test "nothing is kept once every section has finished" {
  var checker = Checker<Int>.new(2)
  for event in events_of("0( 0wx 1( 1rx 1wy 1) 0)") { _ = feed(edit checker, 0, event) }
  checker.compact()
  expect checker.footprint() == Footprint { nodes: 0, edges: 0, accesses: 0 }
}

test "a section that stays open holds little, and its violation is still found" {
  var checker = Checker<Int>.new(4)
  for event in events_of("0( 0rx 1wx 1wy") { _ = feed(edit checker, 0, event) }

  // Every one of these sections can be reached from the open one.
  busy = events_of("1( 1rx 1rz 1wz 1) 2( 2rx 2rz 2wz 2)")
  for _ in 0..10_000 {
    for event in busy { expect feed(edit checker, 0, event) is none }
    held = checker.footprint()
    expect held.nodes == 1 and held.edges == 2 and held.accesses < 2 * batch_size
  }

  violation = checker.read(0, 'y', 0) else panic("the violation was lost")
  expect violation.edges.map(edge => edge.earlier.number) == [1, 2, 3]
}

test "addresses that no open section leads to are forgotten" {
  var checker = Checker<Int>.new(2)
  checker.begin(0)
  expect checker.read(0, 0, 0) is none
  for address in 1..50_000 {
    expect checker.write(1, u64(address), 0) is none
    expect checker.footprint().accesses < 2 * batch_size
  }

  expect checker.write(1, 0, 0) is none and checker.write(0, 0, 0) is not none
}
