// Tries one schedule from each of a program's families, since they all have the same conflicts.

import ./code { Code }
import ./families { Families }
import ./findings { Findings, Limits, has_new_violation, has_unlisted_violation }
import ./runner { Run, Runner, Schedule }
import ./timeline { Timeline }

// The sweep ends with the first of these that applies. Only `serializable` clears the program, so
// if it would get that far with known violations, it's flagged with the first run that has one.
pub type SweepVerdict =
  | flagged(Run)  // A run has a new violation.
  // A run deadlocked, crashed or reached `max_steps`. `has_tried_all` says that every family was
  // tried to its end and had no violation, known or new. Otherwise one may still be hiding.
  | unfinished(run: Run, has_tried_all: Bool)
  | gave_up             // There are more families than `max_runs`.
  | serializable(Size)  // The program has this many families, and they all passed.

data Trial { run: Run, timeline: Timeline }

pub fn sweep(code: Frozen<Code>, limits: Limits, known_lines: [Int] = []) -> SweepVerdict {
  // A run with a new violation is never passed over. The sweep stops there, and shows it.
  claim every try_family returned trial {
    if has_unlisted_violation(trial.run, known_lines) {
      result is :flagged(shown) and identical(shown, trial.run)
    }
  }

  claim before try_family {
    every try_family returned trial { not has_unlisted_violation(trial.run, known_lines) }
  }

  // Known violations only flag the program once nothing else stands in the way of clearing it.
  claim if result is :flagged(shown) and not has_unlisted_violation(shown, known_lines) {
    (last Families.advance returned false)
      and every try_family returned trial { trial.run.ending == :finished }
  }

  // With no known lines, the program is flagged if any run that was tried has a violation.
  claim if known_lines.is_empty() {
    (result is :flagged(_)) == any try_family returned trial { not trial.run.violations.is_empty() }
  }

  // It's only cleared if they all finished. That every family gets tried is only tested.
  claim if result is :serializable(_) | :gave_up {
    every try_family returned trial {
      trial.run.ending == :finished and trial.run.crashes.is_empty()
    }
  }

  // It only says that it tried every family if none was left, and no run was cut short or had a
  // violation.
  claim if result is :serializable(_) | :unfinished(_, true) {
    (last Families.advance returned false) and every try_family returned trial {
      not trial.run.is_cut_short and trial.run.violations.is_empty()
    }
  }

  // It keeps to its limit, only gives up there, and its count is of the runs that it made.
  claim try_family.calls.size <= limits.max_runs
  claim if result is :gave_up { try_family.calls.size == limits.max_runs }
  claim if result is :serializable(count) { 0 < count == try_family.calls.size }

  // A run that's shown has what it's shown for.
  claim if result is :flagged(run) { not run.violations.is_empty() }
  claim if result is :unfinished(run, _) { run.ending != :finished }

  known = Set.of(known_lines)
  var families = Families.new(code), findings = Findings.new(), has_more = true
  while has_more and findings.tried < limits.max_runs {
    invariant if findings.unfinished is none {
      every try_family returned trial {
        trial.run.ending == :finished and trial.run.crashes.is_empty()
      }
    }

    invariant (findings.passed_over is none)
      == every try_family returned trial { trial.run.violations.is_empty() }

    Trial { run, timeline } = try_family(code, families.schedule(), limits.max_steps)
    if has_new_violation(run, known) { return :flagged(run) }
    is_cut_short = run.is_cut_short
    findings.add(run)

    // Unlike a search, a sweep needs the whole of each run to find the next.
    if is_cut_short { break }
    has_more = families.advance(timeline)
  }

  has_tried_all = not has_more and findings.passed_over is none
  match findings.verdict(has_more) {
    :flagged(run) => :flagged(run)
    :unfinished(run) => :unfinished(run, has_tried_all)
    :gave_up => :gave_up
    :serializable(count) => :serializable(count)
  }
}

fn try_family(code: Frozen<Code>, schedule: Schedule, max_steps: Size) -> Trial {
  {
    var runner = Runner.new(code, schedule, max_steps)
    timeline = Timeline.of(edit runner)
    Trial { run: runner.finish(), timeline }
  } catch _ {
    panic("a step only overtakes where its thread could take it")
  }
}
