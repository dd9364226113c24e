// Catches sections that should act as one step, but that another thread got in the middle of.
//
// `compile` a program and run it on the simulated machine. If you have a simulator or a recording
// of your own, feed its accesses to a Checker instead.

pub module

import ./checker/checker
import ./checker/conflict
import ./checker/graph
import ./checker/report
import ./machine/arithmetic
import ./machine/code { Code }
import ./machine/compiler
import ./machine/findings
import ./machine/machine
import ./machine/runner { Runner }
import ./machine/search
import ./machine/sweep
import ./machine/tally
import ./checker/recording

pub type Order = conflict.Order

pub type Recording<Note> = recording.Recording<Note>

pub type Checker<Note: Plain> = checker.Checker<Note>
pub type Footprint = checker.Footprint
pub type ThreadCount = graph.ThreadCount
pub type Thread = conflict.Thread
pub type Kind = conflict.Kind
pub type Access<Note: Plain> = conflict.Access<Note>
pub type Edge<Note: Plain> = conflict.Edge<Note>
pub type Violation<Note: Plain> = conflict.Violation<Note>
pub type Label = report.Label

pub type SourceError = compiler.SourceError
pub type Site = machine.Site
pub type Crash = machine.Crash
pub type Cause = arithmetic.Cause
pub type Wait = machine.Wait
pub type Awaited = machine.Awaited
pub type Schedule = runner.Schedule
pub type Switch = runner.Switch
pub type BadSwitch = runner.BadSwitch
pub type Run = runner.Run
pub type KeptPerLine = tally.KeptPerLine
pub type LineCount = tally.LineCount
pub type Ending = runner.Ending
pub type Limits = findings.Limits
pub type Verdict = findings.Verdict
pub type SweepVerdict = sweep.SweepVerdict

// Threads and their shared variables, ready for the simulated machine.
pub type Program { code: Frozen<Code> }
  // With nothing to run, a search would clear it.
  claim not @code.threads.is_empty()

// README.md describes the language.
pub fn compile(source: Str) -> Program fails SourceError {
  Program { code: compiler.compile(source) }
}

// Runs the program once. A run with no violations says nothing about the steps that it didn't take,
// so look at its `ending` too. It counts every violation, and keeps the first few of each line.
pub fn Program.run(
  self,
  schedule: Schedule,
  max_steps: Size = 100_000_000,
  kept_per_line: KeptPerLine = tally.default_kept_per_line,
) -> Run fails BadSwitch {
  Runner.new(@code, schedule, max_steps, kept_per_line).finish()
}

// Looks for a schedule under which a section is broken. It goes on past runs whose violations are
// all on `known_lines`, but never clears a program that has any.
pub fn Program.search(self, limits: Limits = Limits {}, known_lines: [Int] = []) -> Verdict {
  search.search(@code, limits, known_lines)
}

// Like a search, but skips each schedule that only differs from another in steps that don't
// interfere. So it can clear much larger programs.
pub fn Program.sweep(self, limits: Limits = Limits {}, known_lines: [Int] = []) -> SweepVerdict {
  sweep.sweep(@code, limits, known_lines)
}

// Shows the interleaving behind a Checker's violation. `label_of` gives your names for an access.
pub fn explain<Note: Plain>(
  violation: Violation<Note>,
  label_of: fn(Access<Note>) -> Label,
) -> Text {
  report.explain(violation, label_of)
}
