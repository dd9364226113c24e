// Counts a run's violations, and keeps the first few of each line. So a run stays small, and a bug
// that happens all the time can't crowd out a rare one.

import ../checker/conflict { Access, Violation }
import ./machine { Site }

// How many violations to keep for each line. Without one, a line would have no report.
pub type KeptPerLine = Int where it >= 1

pub const default_kept_per_line: KeptPerLine = 100

// How many violations were closed by an access on this line.
pub data LineCount { line: Int, count: Int }

pub type Tally {
  counts: Map<Int, Int> = Map(),
  kept_per_line: KeptPerLine,
  pub readonly kept: List<Violation<Site>> = [],
  pub readonly total: Size = 0,
  // The access that closed each violation, whether or not it was kept.
  pub readonly closers: ProofOnly<List<Access<Site>>> = proof_only([]),
}
  // Every violation is counted, under its own line.
  claim @total == @closers.size
  claim every line: Int { (@counts.get(line) else 0) == count_on(@closers, line) }
  claim every _, count in @counts { count > 0 }

  // Just the first of each line are kept, in the order that they happened.
  claim @kept_closers() == first_of_each_line(@closers, @kept_per_line)

  // However many there are, no line takes more than its share, and none is crowded out.
  claim every line: Int {
    count_on(@kept_closers(), line) == min(count_on(@closers, line), @kept_per_line)
  }

  claim @kept.is_empty() == (@total == 0)
  claim every at, closer in @closers {
    if count_on(@closers[..at], closer.note.line) == 0 { @kept_closers().has(closer) }
  }

spec fn Tally.kept_closers(self) -> [Access<Site>] { @kept.map(it => it.closing_access()) }

spec fn count_on(closers: [Access<Site>], line: Int) -> Int {
  closers.count(closer => closer.note.line == line)
}

spec fn first_of_each_line(closers: [Access<Site>], limit: Int) -> [Access<Site>] {
  last = closers.last() else return []
  earlier = closers[..closers.size - 1]
  first_of_each_line(earlier, limit)
    + if count_on(earlier, last.note.line) < limit { [last] } else { [] }
}

pub fn Tally.new(kept_per_line: KeptPerLine) -> Tally { Tally { kept_per_line } }

pub fn Tally.add(edit self, violation: Violation<Site>) {
  claim @closers == old @closers + [violation.closing_access()]
  claim @kept == old @kept or @kept == old @kept + [violation]
  claim @kept_per_line == old @kept_per_line

  @closers = proof_only(@closers + [violation.closing_access()])
  @total += 1
  edit count = @counts.get_or_insert(violation.closing_access().note.line, 0)
  count += 1
  if count <= @kept_per_line { @kept.push(violation) }
}

pub spec fn are_counts_of(counts: [LineCount], closers: [Access<Site>]) -> Bool {
  (every it in counts { 0 < it.count == count_on(closers, it.line) })
    and (every closer in closers {
      any it in counts { it.line == closer.note.line }
    })
    and every at in 1..counts.size { counts[at - 1].line < counts[at].line }
}

// Lists the lines that have a violation, in order.
pub fn Tally.line_counts(self) -> List<LineCount> {
  claim are_counts_of(result, @closers)
  claim every violation in @kept {
    any it in result { it.line == violation.closing_access().note.line }
  }

  prove every closer in @kept_closers() { count_on(@closers, closer.note.line) > 0 }
  @counts.map((line, count) => LineCount { line, count }).sorted_by(it => it.line)
}
