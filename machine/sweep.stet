// Tries one schedule from each of a program's families, since they all have the same conflicts.

import ./code { Code }
import ./families { Families }
import ./runner { Run, Runner, Schedule }
import ./search { Limits }
import ./timeline { Timeline }

// The sweep ends with the first of these that applies. Only `serializable` clears the program.
pub type SweepVerdict =
  | flagged(Run)  // A run has a violation.
  // A run deadlocked, crashed or reached `max_steps`. Unless every family was tried to its end, a
  // violation may still be hiding.
  | unfinished(run: Run, has_tried_all: Bool)
  | gave_up             // There are more families than `max_runs`.
  | serializable(Size)  // The program has this many families, and they all passed.

data Trial { run: Run, timeline: Timeline }

pub fn sweep(code: Frozen<Code>, limits: Limits) -> SweepVerdict {
  // The program is flagged if any run that was tried has a violation, and is only cleared if they
  // all finished. That every family gets tried is only tested.
  claim (result is :flagged(_))
    == any try_family returned trial { not trial.run.violations.is_empty() }
  claim if result is :serializable(_) | :gave_up {
    every try_family returned trial {
      trial.run.ending == :finished and trial.run.crashes.is_empty()
    }
  }

  // It only says that it tried every family if none was left, and no run was cut short.
  claim if result is :serializable(_) | :unfinished(_, true) {
    (last Families.advance returned false)
      and every try_family returned trial { not trial.run.is_cut_short }
  }

  // It keeps to its limit, only gives up there, and its count is of the runs that it made.
  claim try_family.calls.size <= limits.max_runs
  claim if result is :gave_up { try_family.calls.size == limits.max_runs }
  claim if result is :serializable(count) { 0 < count == try_family.calls.size }

  // A run that's shown has what it's shown for.
  claim if result is :flagged(run) { not run.violations.is_empty() }
  claim if result is :unfinished(run, _) { run.ending != :finished }

  var families = Families.new(code), unfinished: Run? = none, tried: Size = 0, has_more = true
  while has_more and tried < limits.max_runs {
    Trial { run, timeline } = try_family(code, families.schedule(), limits.max_steps)
    tried += 1
    if not run.violations.is_empty() { return :flagged(run) }
    if run.is_cut_short { return :unfinished(unfinished else run, false) }
    if run.ending != :finished and unfinished is none { unfinished = run }
    has_more = families.advance(timeline)
  }

  if unfinished is some(run) { return :unfinished(run, not has_more) }
  if has_more { :gave_up } else { :serializable(tried) }
}

fn try_family(code: Frozen<Code>, schedule: Schedule, max_steps: Size) -> Trial {
  {
    var runner = Runner.new(code, schedule, max_steps)
    timeline = Timeline.of(edit runner)
    Trial { run: runner.finish(), timeline }
  } catch _ {
    panic("a step only overtakes where its thread could take it")
  }
}
