// Which run a search or a sweep shows when some crash, deadlock or run out of steps.

import atomicity { Crash, Limits, Run, Switch, Wait, compile }

import ../test/programs { compile_lines }
import ./samples { flagged_by_search, violation_lines }

// It never ends, and divides by zero if server reads x between admin's two writes.
const server = """
  shared x = 1
  thread server
    while 1
      local v = 10 / x
    end
  end
  thread admin
    x = 0
    x = 2
  end
  """

const audit = """
  thread audit
    atomic look
      local n = x + x
    end
  end
  """

const locks = """
  mutex m
  mutex n
  thread a
    while 1
      lock m
      lock n
      unlock n
      unlock m
    end
  end
  thread b
    while 1
      lock n
      lock m
      unlock m
      unlock n
    end
  end
  """

const brief = Limits { max_runs: 300, max_steps: 100 }

fn unfinished_run(source: Str, limits: Limits, known_lines: [Int] = []) -> Run {
  :unfinished(run) = compile(source).search(limits, known_lines) else panic("it never ends")
  run
}

test "a search shows a crash ahead of an earlier run that only ran out of steps" {
  run = unfinished_run(server, Limits { ..brief, max_runs: each(300, 5) })
  expect run.schedule == :switches([Switch { step: 4, thread: 0 }])
  expect (run.ending, run.steps) == (:crashed, 5)
  expect run.crashes == [Crash { thread: 0, line: 4, cause: :division_by_zero }]
}

test "a search that stops short of the crash shows its first run" {
  run = unfinished_run(server, Limits { ..brief, max_runs: 4 })
  expect run.schedule == :switches([]) and run.crashes.is_empty()
  expect (run.ending, run.steps) == (:out_of_steps, 100)
}

test "a search shows a deadlock ahead of an earlier run that only ran out of steps" {
  run = unfinished_run(locks, brief)
  expect run.schedule == :switches([Switch { step: 2, thread: 1 }])
  expect (run.ending, run.steps) == (:deadlocked, 2)
  expect run.waits == [
    Wait { thread: 0, line: 6, awaited: :mutex("n", 1) },
    Wait { thread: 1, line: 14, awaited: :mutex("m", 0) },
  ]
}

test "a sweep stops at a run that's out of steps, though another would crash or deadlock" {
  expect compile(each(server, locks)).sweep(brief) is :unfinished(run, false)
    and run.ending == :out_of_steps
}

test "a new violation comes ahead of an earlier crash, and a known one doesn't" {
  audited = "{server}\n{audit}"
  flagged = flagged_by_search(audited, limits: brief)
  expect flagged.schedule
    == :switches([Switch { step: 1, thread: 2 }, Switch { step: 2, thread: 0 }])
  expect violation_lines(flagged) == [13]

  crashed = unfinished_run(audited, brief, [13])
  expect crashed.schedule == :switches([Switch { step: 4, thread: 0 }])
  expect (crashed.ending, crashed.steps) == (:crashed, 7)
}

// The run that a search and a sweep both show, when the sweep has tried every family.
fn run_shown_by_both(lines: Str, limits: Limits = Limits {}) -> Run {
  program = compile_lines(lines)
  :unfinished(run) = program.search(limits) else panic("a run doesn't finish")
  expect program.sweep(limits) == :unfinished(run, true)
  run
}

test "of a deadlock and a crash, a search and a sweep show whichever comes first" {
  (a, b) = ("thread a;x = 1;end", "thread b;local v = x;local w = 1 / v;await x == 2;end")

  deadlocked = run_shown_by_both("shared x = 0;{a};{b}")
  expect (deadlocked.ending, deadlocked.steps) == (:deadlocked, 2)
  expect deadlocked.schedule == :switches([])
  expect deadlocked.wait_reports() == ["b, on line 8, awaits x"]

  crashed = run_shown_by_both("shared x = 0;{b};{a}")
  expect (crashed.ending, crashed.steps) == (:crashed, 2)
  expect crashed.schedule == :switches([]) and crashed.waits.is_empty()
  expect crashed.crashes == [Crash { thread: 0, line: 4, cause: :division_by_zero }]
}

test "a crash before the first step is shown by one run of no steps, but not by no runs" {
  lines = "thread a;local v = 1 / 0;end"
  run = run_shown_by_both(lines, Limits { max_runs: 1, max_steps: 0 })
  expect (run.ending, run.steps) == (:crashed, 0) and run.trace() == ""
  expect run.crashes == [Crash { thread: 0, line: 2, cause: :division_by_zero }]

  expect compile_lines(lines).search(Limits { max_runs: 0 }) == :gave_up
  expect compile_lines(lines).sweep(Limits { max_runs: 0 }) == :gave_up
}
