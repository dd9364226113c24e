// Tries a program's schedules, starting with those that have the fewest switches.

import ./code { Code }
import ./findings { Findings, Limits, Verdict, has_new_violation, has_unlisted_violation }
import ./frontier { Frontier }
import ./runner { Run, Runner }

pub fn search(code: Frozen<Code>, limits: Limits, known_lines: [Int] = []) -> Verdict {
  // A run with a new violation is never passed over. The search stops there, and shows it.
  claim every try_schedule returned run {
    if has_unlisted_violation(run, known_lines) {
      result is :flagged(shown) and identical(shown, run)
    }
  }

  claim before try_schedule {
    every try_schedule returned run { not has_unlisted_violation(run, known_lines) }
  }

  // Only a new violation can keep a crash or a deadlock from being shown.
  claim every try_schedule returned run {
    if run.ending is :crashed | :deadlocked {
      match result {
        :flagged(shown) => has_unlisted_violation(shown, known_lines)
        :unfinished(shown) => shown.ending is :crashed | :deadlocked
        :gave_up | :serializable(_) => false
      }
    }
  }

  // Known violations only flag the program once nothing else stands in the way of clearing it.
  claim if result is :flagged(shown) and not has_unlisted_violation(shown, known_lines) {
    (last Frontier.advance returned false)
      and every try_schedule returned run { run.ending == :finished }
  }

  // With no known lines, the program is flagged if any run that was tried has a violation.
  claim if known_lines.is_empty() {
    (result is :flagged(_)) == any try_schedule returned run { not run.violations.is_empty() }
  }

  // It's only cleared if none was left, and they all finished with no violation. That every
  // schedule gets found is only tested.
  claim if result is :serializable(_) {
    (last Frontier.advance returned false)
      and every try_schedule returned run { run.violations.is_empty() }
  }

  claim if result is :serializable(_) | :gave_up {
    every try_schedule returned run { run.ending == :finished and run.crashes.is_empty() }
  }

  // It keeps to its limit, only gives up there, and its count is of the runs that it made.
  claim try_schedule.calls.size <= limits.max_runs
  claim if result is :gave_up { try_schedule.calls.size == limits.max_runs }
  claim if result is :serializable(count) { 0 < count == try_schedule.calls.size }

  // A run that's shown has what it's shown for.
  claim if result is :flagged(run) { not run.violations.is_empty() }
  claim if result is :unfinished(run) { run.ending != :finished }

  known = Set.of(known_lines)
  var frontier = Frontier.new(code, limits.max_steps), findings = Findings.new(), has_more = true
  while has_more and findings.tried < limits.max_runs {
    invariant if findings.unfinished is none {
      every try_schedule returned run { run.ending == :finished and run.crashes.is_empty() }
    }

    invariant (findings.passed_over is none)
      == every try_schedule returned run { run.violations.is_empty() }

    run = try_schedule(code, limits.max_steps, edit frontier) catch _ {
      panic("a switch is only made to a thread that could take that step")
    }

    if has_new_violation(run, known) { return :flagged(run) }
    findings.add(run)
    has_more = frontier.advance()
  }

  findings.verdict(has_more)
}

fn try_schedule(code: Frozen<Code>, max_steps: Size, edit frontier: Frontier) -> Run {
  schedule = frontier.schedule()
  var runner = Runner.new(code, schedule, max_steps)
  frontier.note_children(edit runner)
  runner.finish()
}
