// Tries one schedule from each of a program's families, since they all have the same conflicts.

import ./code { Code }
import ./families { Families }
import ./runner { Run, Runner, Schedule }
import ./search { Limits }
import ./timeline { Timeline }

// The sweep ends with the first of these that applies. Only `serializable` clears the program.
pub type SweepVerdict =
  | flagged(Run)  // A run has a violation.
  // A run deadlocked, crashed or reached `max_steps`. Unless every family was tried to its end, a
  // violation may still be hiding.
  | unfinished(run: Run, has_tried_all: Bool)
  | gave_up             // There are more families than `max_runs`.
  | serializable(Size)  // The program has this many families, and they all passed.

// A run's ending doesn't always say that it was cut short, since a crash comes first there.
data Trial { run: Run, timeline: Timeline, is_cut_short: Bool }

pub fn sweep(code: Frozen<Code>, limits: Limits) -> SweepVerdict {
  var families = Families.new(code), unfinished: Run? = none, tried: Size = 0, has_more = true
  while has_more and tried < limits.max_runs {
    Trial { run, timeline, is_cut_short } = try_family(code, families.schedule(), limits.max_steps)
    tried += 1
    if not run.violations.is_empty() { return :flagged(run) }
    if is_cut_short { return :unfinished(unfinished else run, false) }
    if run.ending != :finished and unfinished is none { unfinished = run }
    has_more = families.advance(timeline)
  }

  if unfinished is some(run) { return :unfinished(run, not has_more) }
  if has_more { :gave_up } else { :serializable(tried) }
}

fn try_family(code: Frozen<Code>, schedule: Schedule, max_steps: Size) -> Trial {
  {
    var runner = Runner.new(code, schedule, max_steps)
    timeline = Timeline.of(edit runner)
    is_cut_short = not runner.machine.ready().is_empty()
    Trial { run: runner.finish(), timeline, is_cut_short }
  } catch _ {
    panic("a step only overtakes where its thread could take it")
  }
}
