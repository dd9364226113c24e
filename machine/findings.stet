// What a search and a sweep have in common: their limits, what they keep of the runs that they've
// tried, and the answer that those call for.

import ./runner { Ending, Run }

pub data Limits { max_runs: Size = 100_000, max_steps: Size = 10_000 }

// The answer is the first of these that applies. Only `serializable` clears the program, so if it
// would get that far with known violations, it's flagged with the first run that has one.
pub type Verdict =
  | flagged(Run)        // A run has a new violation. For a search, none with fewer switches does.
  | unfinished(Run)     // A run deadlocked, crashed or reached `max_steps`.
  | gave_up             // It would take more runs than `max_runs`.
  | serializable(Size)  // It took this many runs, and they all passed.

// These two are a pair, and say the same thing. The claims use the first, which goes by the
// violations themselves and the caller's list. The code uses the second, which is quicker.
pub spec fn has_unlisted_violation(run: Run, lines: [Int]) -> Bool {
  any violation in run.violations { not lines.has(violation.closing_access().note.line) }
}

pub fn has_new_violation(run: Run, known_lines: Set<Int>) -> Bool {
  claim result == has_unlisted_violation(run, known_lines.keys())

  run.line_counts.any(it => not known_lines.has(it.line))
}

// What's kept of the runs that had no new violation.
pub type Findings {
  pub readonly tried: Size = 0,
  pub readonly unfinished: Run? = none,   // The first of those with the worst ending.
  pub readonly passed_over: Run? = none,  // The first with a known violation.
}
  claim if @unfinished is some(run) { run.ending != :finished }
  claim if @passed_over is some(run) { not run.violations.is_empty() }

pub fn Findings.new() -> Findings { Findings {} }

pub fn Findings.add(edit self, take run: Run) {
  @tried += 1
  if not run.violations.is_empty() and @passed_over is none { @passed_over = run }
  if severity(run.ending) > severity(@unfinished?.ending else :finished) { @unfinished = run }
}

// Running out of steps says the least, since a sound server does that too.
table severity(ending: Ending) -> Int {
  :finished               => 0
  :out_of_steps           => 1
  :crashed or :deadlocked => 2
}

// `has_more` says whether any runs were left untried.
pub fn Findings.verdict(take self, has_more: Bool) -> Verdict {
  if take @unfinished is some(run) { return :unfinished(run) }
  if has_more { return :gave_up }
  if take @passed_over is some(run) { return :flagged(run) }
  :serializable(@tried)
}
