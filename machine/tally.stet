// Counts a run's violations, and keeps the first few of each line. So a run stays small, and a bug
// that happens all the time can't crowd out a rare one.

import ../checker/conflict { Violation }
import ./machine { Site }

// How many violations to keep for each line. Without one, a line would have no report.
pub type KeptPerLine = Int where it >= 1

pub const default_kept_per_line: KeptPerLine = 100

// How many violations were closed by an access on this line.
pub data LineCount { line: Int, count: Int }

pub type Tally {
  counts: Map<Int, Int> = Map(),
  pub readonly kept_per_line: KeptPerLine,
  pub readonly kept: List<Violation<Site>> = [],
  pub readonly total: Size = 0,
}

pub fn Tally.new(kept_per_line: KeptPerLine) -> Tally { Tally { kept_per_line } }

pub fn Tally.add(edit self, violation: Violation<Site>) {
  @total += 1
  edit count = @counts.get_or_insert(violation.closing_access().note.line, 0)
  count += 1
  if count <= @kept_per_line { @kept.push(violation) }
}

// Lists the lines that have a violation, in order.
pub fn Tally.line_counts(self) -> List<LineCount> {
  @counts.map((line, count) => LineCount { line, count }).sorted_by(it => it.line)
}
