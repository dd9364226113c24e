import ./traces { violations_of }

test "a report has each access once, in the order that they happened" {
  violation = violations_of("0( 1( 0rx 1ry 2rz 0wy 0) 1wx 1)")[0]
  expect explain(violation, access => Label.of(access)) == """
    thread 1's section 2 did not act as one step:
      #1  thread 0  section 1  reads 0x78
      #2  thread 1  section 2  reads 0x79
      #4  thread 0  section 1  writes 0x79
      #5  thread 1  section 2  writes 0x78
    No serial order keeps all of these conflicts:
      thread 1's section 2 precedes thread 0's section 1, as #2 reads 0x79 before #4 writes it
      thread 0's section 1 precedes thread 1's section 2, as #1 reads 0x78 before #5 writes it
    """
}

test "a report uses the caller's names, and explains an edge within a thread" {
  violation = violations_of("0( 0rx 1wx 1wy 0ry 0)")[0]
  text = explain(violation, access => Label {
    thread: if access.thread == 0 { "ann" } else { "bob" },
    section: if access.thread == 0 { "sum" } else { "set" },
    place: if access.address == 'x' { "x" } else { "y" },
    detail: "event {access.note}",
  })

  expect text == """
    ann's sum did not act as one step:
      #1  ann  sum  reads x   event 1
      #2  bob  set  writes x  event 2
      #3  bob  set  writes y  event 3
      #4  ann  sum  reads y   event 4
    No serial order keeps all of these conflicts:
      ann's sum precedes bob's set, as #1 reads x before #2 writes it
      bob's set precedes bob's set, as that thread ran #2 before #3
      bob's set precedes ann's sum, as #3 writes y before #4 reads it
    """
}
