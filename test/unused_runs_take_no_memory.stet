// Checks that the runs which a search is allowed, and never makes, take no memory.

import atomicity { Limits, LineCount, Program, Switch }

import ./programs { compile_lines, rounds, thread_names }
import ./tools { expect_that, measure, peak }

const max_peak = 10_000_000

const late_race = """
  shared x = 0
  thread a, b, c, d, e, f, g, h
    local i = 0
    while i < 150
      i = i + 1
    end
    atomic add
      x = x + 1
    end
  end
  """

fn check_late_race(max_runs: Size) {
  cost = measure("a late race, allowed {max_runs} runs", () => {
    atomicity.compile(late_race).search(Limits { max_runs }) is :flagged(run)
      and run.schedule == :switches([Switch { step: 1202, thread: 1 }])
      and run.steps == 1216
      and run.line_counts == [LineCount { line: 8, count: 1 }]
  })

  cost.expect_peak_under(max_peak)
}

// Two threads go around a loop `delay` times and then race, among bystanders that never stop. So
// nearly every step of every run could be given to any thread.
fn race(delay: Int, bystanders: Int) -> Program {
  compile_lines(
    "shared x = 0;thread a, b;{rounds(delay)};atomic add;x = x + 1;end;end;"
      + "thread {thread_names(bystanders)};while 1;end;end"
  )
}

// Finds a limit that's just enough. No higher one may then change the answer, or raise the peak.
fn check_race(delay: Int, bystanders: Int, max_steps: Size) {
  program = race(delay, bystanders)
  var limits = Limits { max_runs: 1, max_steps }
  while program.search(limits) is not :flagged(_) { limits.max_runs *= 2 }

  title = "a race after {delay} rounds, with {bystanders} bystanders and {max_steps} steps"
  (expected, before) = (program.search(limits), peak())
  expect_that(title, before < max_peak, "a peak under {max_peak} bytes")
  for max_runs in [1_000_000, Size.largest()] {
    cost = measure("{title}, allowed {max_runs} runs", () => {
      program.search(Limits { max_runs, max_steps }) == expected
    })

    cost.expect_peak_under(before + 1_000_000)
  }
}

fn main() {
  for max_steps in [3000, 10_000] {
    for (delay, bystanders) in [(0, 1), (50, 1), (1, 20), (0, 2000)] {
      check_race(delay, bystanders, max_steps)
    }
  }

  for max_runs in [10_000, 10_000_000, 100_000_000, Size.largest()] { check_late_race(max_runs) }
}
