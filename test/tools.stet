// What the scripts measure with, and how they fail.
//
// A process's peak never falls, so one check's memory would hide growth in any that came after it.
// That's why each rule has a script of its own, and why a script's small checks come first.

import unix { Process }

data Unmet { title: Text, expected: Text }

Unmet is Shown {
  fn text(self) -> Text { "{@title}: expected {@expected}" }
}

pub fn expect_that(title: Str, is_met: Bool, expected: Str = "another answer") {
  if not is_met { fail Unmet { title, expected } }
}

// `time` is the processor's time, which other work on the machine hardly changes.
data Usage { time: Duration, peak: Int }

fn usage() -> Usage {
  :ok(user, system, peak) =
    Process.resource_usage() else panic("a process can see what it has used")
  Usage { time: 1us * (user + system), peak }
}

// The most bytes that the process has used so far.
pub fn peak() -> Int { usage().peak }

// What some work took. `growth` is how many bytes it added to the process's peak.
pub data Cost { title: Text, time: Duration, peak: Int, growth: Int }

// Does some work and prints its cost. Fails unless `is_right` says that it got the right answer.
pub fn measure<E>(title: Str, is_right: fn() -> Bool fails E) -> Cost {
  before = usage()
  expect_that(title, is_right())

  after = usage()
  (time, growth) = (after.time - before.time, after.peak - before.peak)
  Console.print("{title}: {time.ms()} ms, and the peak grew by {growth} to {after.peak} bytes")
  Cost { title, time, peak: after.peak, growth }
}

pub fn Cost.expect_time_under(self, limit: Duration) {
  expect_that(@title, @time < limit, "it to take under {limit}")
}

pub fn Cost.expect_peak_under(self, bytes: Int) {
  expect_that(@title, @peak < bytes, "a peak under {bytes} bytes")
}

pub fn Cost.expect_growth_within(self, bytes: Int) {
  expect_that(@title, @growth <= bytes, "the peak to grow by at most {bytes} bytes")
}
