// Tries a program's schedules, starting with those that have the fewest switches.

import ./code { Code }
import ./frontier { Frontier }
import ./runner { Ending, Run, Runner, has_unlisted_violation }

pub data Limits { max_runs: Size = 100_000, max_steps: Size = 10_000 }

// The search ends with the first of these that applies. Only `serializable` clears the program, so
// if it would get that far with known violations, it's flagged with the first run that has one.
pub type Verdict =
  | flagged(Run)        // A run has a new violation, and none with fewer switches does.
  | unfinished(Run)     // A run deadlocked, crashed or reached `max_steps`.
  | gave_up             // There are more schedules than `max_runs`.
  | serializable(Size)  // The program has this many schedules, and they all passed.

pub fn search(code: Frozen<Code>, limits: Limits, known_lines: [Int] = []) -> Verdict {
  // A run with a new violation is never passed over. The search stops there, and shows it.
  claim every try_schedule returned run {
    if has_unlisted_violation(run, known_lines) {
      result is :flagged(shown) and identical(shown, run)
    }
  }

  claim before try_schedule {
    every try_schedule returned run { not has_unlisted_violation(run, known_lines) }
  }

  // Only a new violation can keep a crash or a deadlock from being shown.
  claim every try_schedule returned run {
    if run.ending is :crashed | :deadlocked {
      match result {
        :flagged(shown) => has_unlisted_violation(shown, known_lines)
        :unfinished(shown) => shown.ending is :crashed | :deadlocked
        :gave_up | :serializable(_) => false
      }
    }
  }

  // Known violations only flag the program once nothing else stands in the way of clearing it.
  claim if result is :flagged(shown) and not has_unlisted_violation(shown, known_lines) {
    (last Frontier.advance returned false)
      and every try_schedule returned run { run.ending == :finished }
  }

  // With no known lines, the program is flagged if any run that was tried has a violation.
  claim if known_lines.is_empty() {
    (result is :flagged(_)) == any try_schedule returned run { not run.violations.is_empty() }
  }

  // It's only cleared if none was left, and they all finished with no violation. That every
  // schedule gets found is only tested.
  claim if result is :serializable(_) {
    (last Frontier.advance returned false)
      and every try_schedule returned run { run.violations.is_empty() }
  }

  claim if result is :serializable(_) | :gave_up {
    every try_schedule returned run { run.ending == :finished and run.crashes.is_empty() }
  }

  // It keeps to its limit, only gives up there, and its count is of the runs that it made.
  claim try_schedule.calls.size <= limits.max_runs
  claim if result is :gave_up { try_schedule.calls.size == limits.max_runs }
  claim if result is :serializable(count) { 0 < count == try_schedule.calls.size }

  // A run that's shown has what it's shown for.
  claim if result is :flagged(run) { not run.violations.is_empty() }
  claim if result is :unfinished(run) { run.ending != :finished }

  known = Set.of(known_lines)
  var frontier = Frontier.new(code, limits.max_steps), tried: Size = 0, has_more = true
  var unfinished: Run? = none, passed_over: Run? = none
  while has_more and tried < limits.max_runs {
    invariant if unfinished is none {
      every try_schedule returned run { run.ending == :finished and run.crashes.is_empty() }
    }

    run = try_schedule(code, limits.max_steps, edit frontier) catch _ {
      panic("a switch is only made to a thread that could take that step")
    }

    tried += 1
    if has_new_violation(run, known) { return :flagged(run) }
    if not run.violations.is_empty() and passed_over is none { passed_over = run }
    if severity(run.ending) > severity(unfinished?.ending else :finished) { unfinished = run }
    has_more = frontier.advance()
  }

  if unfinished is some(run) { return :unfinished(run) }
  if has_more { return :gave_up }
  if passed_over is some(run) { return :flagged(run) }
  :serializable(tried)
}

// An unfinished search shows the first of its runs with the worst ending. Running out of steps says
// the least, since a sound server does that too.
table severity(ending: Ending) -> Int {
  :finished               => 0
  :out_of_steps           => 1
  :crashed or :deadlocked => 2
}

pub fn has_new_violation(run: Run, known_lines: Set<Int>) -> Bool {
  run.line_counts.any(it => not known_lines.has(it.line))
}

fn try_schedule(code: Frozen<Code>, max_steps: Size, edit frontier: Frontier) -> Run {
  schedule = frontier.schedule()
  var runner = Runner.new(code, schedule, max_steps)
  frontier.note_children(edit runner)
  runner.finish()
}
