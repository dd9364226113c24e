// A Checker that's fed by its caller, with no machine.

import atomicity { Checker, Label, Thread, explain }

test "a caller's own accesses can be checked and explained" {
  var watcher = Checker<Int>.new(2)
  watcher.begin(0)
  expect watcher.read(0, 0x10, 0) is none and watcher.write(1, 0x10, 0) is none
  violation = watcher.write(0, 0x10, 0) else panic("the update was lost")
  expect explain(violation, access => Label.of(access)).starts_with("thread 0's section 1 did not")
}

test "a Checker that's copied in the middle of a section goes its own way" {
  (last, highest) = (Thread(999), u64.max_value())
  var original = Checker<Int>.new(1000)
  original.begin(last)
  expect original.read(last, highest, 0) is none and original.write(0, highest, 0) is none

  var copied = copy original
  original.end(last)
  expect original.write(last, highest, 0) is none

  violation = copied.write(last, highest, 0) else panic("its section is still open")
  report = explain(violation, access => Label.of(access))
  expect report.starts_with("thread 999's section 1 did not act as one step:")
  expect report.contains("0xffffffffffffffff")
}
