// How many violations a run counts, and which it keeps.

import atomicity { KeptPerLine, LineCount, Run, compile }

import ./samples { noisy }

fn closers(run: Run) -> List<Int> { run.violations.map(it => it.closing_access().number) }

test "a noisy bug is counted in full, and doesn't crowd out a rare one" {
  run = compile(noisy).run(:switches([]))
  expect (run.ending, run.steps, run.values["c"], run.values["d"]) == (:finished, 2406, 300, 1)
  expect run.violation_count == 301
  expect run.line_counts == [LineCount { line: 12, count: 300 }, LineCount { line: 22, count: 1 }]
  expect closers(run) == List.filled_by(100, at => 4 * (at + 1)) + [1204]
  expect run.reports().size == 101 and run.reports()[100].starts_with("b's late did not")
  expect run.trace().count("<- closes a cycle") == 301
  expect compile(noisy).search() == :flagged(run)
}

test "keeping another number for each line changes nothing else" {
  kept_per_line = each(1, 299, 300, Int.max_value())
  usual = compile(noisy).run(:switches([]))
  run = compile(noisy).run(:switches([]), kept_per_line: kept_per_line)
  expect closers(run) == List.filled_by(min(kept_per_line, 300), at => 4 * (at + 1)) + [1204]
  expect run.reports().size == run.violations.size
  expect (run.violation_count, run.line_counts) == (usual.violation_count, usual.line_counts)
  expect (run.steps, run.ending, run.values) == (usual.steps, usual.ending, usual.values)
  expect run.trace() == usual.trace()
}

test "a run can't be asked to keep nothing" {
  expect KeptPerLine.of(each(0, -1, Int.min_value())) is none
}
