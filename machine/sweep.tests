import ./compiler { compile }
import ./kinship { family_of }
import ./model { expect_same_run }
import ./outcomes { every_outcome }
import ./programs { draw }
import ./rows { row_of }
import ./runner { Ending }
import ./samples { compile_lines, leaky_counter, racy, sound_counter }

fn verdict(lines: Str, limits: Limits = Limits {}, known_lines: [Int] = []) -> SweepVerdict {
  sweep(compile_lines(lines), limits, known_lines)
}

test "a lost update is flagged, and the mended program is cleared" {
  expect verdict(leaky_counter) is :flagged(run) and run.values["count"] < 3
  expect verdict(sound_counter) == :serializable(6)
  expect verdict("thread a;end", Limits { max_runs: 1, max_steps: 0 }) == :serializable(1)
}

test "a family beyond the limit on runs isn't tried, whatever it has" {
  expect verdict(leaky_counter, Limits { max_runs: each(0, 1) }) == :gave_up
}

test "a family that deadlocks counts toward the limit on runs" {
  greedy = "mutex m;thread a, b, c;lock m;end"
  expect verdict(greedy, Limits { max_runs: 3 }) is :unfinished(_, true)
  expect verdict(greedy, Limits { max_runs: 2 }) is :unfinished(_, false)
}

test "a crash doesn't hide a violation, or that a run was cut short" {
  crashing = "shared x = 0;thread a;local v = 1 / 0;end"
  expect verdict("{crashing};thread b, c;atomic s;x = x + 1;end;end") is :flagged(_)
  expect verdict("{crashing};thread b;while 1;end;end", Limits { max_steps: 9 })
      is :unfinished(run, false)
    and run.ending == :crashed
}

test "the run that's shown is the first that didn't finish, even if a later one is cut short" {
  lines = "shared x = 0;thread a;x = 1;await x == 2;end;thread b;if x == 0;while 1;end;end;end"
  expect verdict(lines, Limits { max_steps: 9 }) is :unfinished(run, false)
    and run.ending == :deadlocked
}

test "a step that overtakes may itself be past the limit on steps" {
  lines = "shared x = 0;thread a;x = 1;end;thread b;await x == 0;end"
  expect verdict(lines, Limits { max_steps: 1 }) is :unfinished(_, false)
  expect verdict(lines, Limits { max_steps: 2 }) is :unfinished(_, true)
}

test "a family that's passed over counts toward the limit on runs" {
  expect verdict(racy, Limits { max_runs: 3 }) is :flagged(_)
  expect verdict(racy, Limits { max_runs: 3 }, [4]) == :gave_up
  expect verdict(racy, Limits { max_runs: 4 }, [4]) == verdict(racy)
}

test "a sweep that passed over a violation doesn't say that it tried every family" {
  lines = "{racy};thread c;await x == 9;end"
  expect verdict(lines.replace("x + 1", "1")) is :unfinished(_, true)
  expect verdict(lines, known_lines: [4]) is :unfinished(run, false) and run.ending == :deadlocked
}

test "a run that's cut short stops a sweep, unless it has a new violation to flag" {
  lines = "shared x = 0;thread a, b;atomic s;local v = x;while v < 1;v = 1;end;x = v;end;"
    + "while 1;end;end"

  limits = Limits { max_steps: 9 }
  :flagged(run) = verdict(lines, limits) else panic("the threads take turns inside the section")
  expect verdict(lines, limits, [8]) == :unfinished(run, false)
}

// Sweeps a drawn program, and expects the verdict that all of the interpreter's runs call for.
fn checked_verdict(seed: Int, has_awaits: Bool) -> SweepVerdict {
  (program, max_steps) = (draw(seed, 1, 2, has_awaits), 8)
  outcomes = every_outcome(program, max_steps)
  count = Set.of(outcomes.map(it => family_of(it.rows.map(row => row_of(row))))).size
  code = compile(program.source)
  found = sweep(code, Limits { max_runs: count, max_steps })
  expect sweep(code, Limits { max_steps }) == found
  if found is :flagged(run) | :unfinished(run, _) {
    expect_same_run(program, run)
    expect Runner.new(code, run.schedule, run.steps).finish() == run
    expect run.violations.is_empty() == (found is :unfinished(_, _))
  }

  one_short = sweep(code, Limits { max_runs: count - 1, max_steps })
  if outcomes.any(it => it.is_cut_short) {
    // It stops at a run that's cut short, which may come before any that has a violation.
    expect found is :flagged(_) or (found is :unfinished(run, false) and run.ending != :finished)
  } else if outcomes.any(it => not it.lines.is_empty()) {
    expect found is :flagged(_)
  } else if outcomes.any(it => it.ending != :finished) {
    expect found is :unfinished(run, true) and run.ending != :finished
    expect one_short is :unfinished(_, false) | :gave_up
  } else {
    expect found == :serializable(count) and one_short == :gave_up
  }

  found
}

test "a drawn program's verdict is the one that all its schedules call for" (seed: Int) {
  _ = checked_verdict(seed, each(false, true))
}

test "the drawn programs get each kind of verdict" {
  set_time_limit(120s)
  verdicts = List.filled_by(1000, seed => checked_verdict(seed, seed % 2 == 0))
  expect verdicts.count(it => it is :serializable(count) and count > 1) > 100
  expect verdicts.count(it => it is :flagged(_)) > 50
  expect verdicts.count(it => it is :unfinished(_, false)) > 50
  for ending in [Ending.deadlocked, :crashed] {
    expect verdicts.count(it => it is :unfinished(run, true) and run.ending == ending) > 20
  }
}

// The run of each family, up to the first that's cut short, and whether any were left untried.
fn family_runs(code: Frozen<Code>, limits: Limits) -> (List<Run>, Bool) {
  var families = Families.new(code), runs = List<Run>()
  while runs.size < limits.max_runs {
    Trial { run, timeline } = try_family(code, families.schedule(), limits.max_steps)
    runs.push(run)
    if run.is_cut_short { break }
    if not families.advance(timeline) { return (runs, false) }
  }

  (runs, true)
}

// Sweeps a drawn program again and again, with each new line that's found added to the known ones.
// Expects the verdicts that its families' runs call for, and returns them.
fn checked_hunt(seed: Int, has_awaits: Bool) -> List<SweepVerdict> {
  (program, limits) = (draw(seed, 2, 2, has_awaits), Limits { max_runs: 40, max_steps: 30 })
  code = compile(program.source)
  (runs, has_more) = family_runs(code, limits)
  var known_lines: List<Int> = [0], verdicts = List<SweepVerdict>()
  for run in runs {
    for line in run.line_counts.map(it => it.line) {
      if known_lines.has(line) { continue }
      expect_same_run(program, run)
      expect sweep(code, limits, known_lines) == :flagged(run)
      verdicts.push(:flagged(run))
      known_lines.push(line)
    }
  }

  last = sweep(code, limits, known_lines)
  if runs.first_where(run => run.ending != :finished) is some(run) {
    expect last == :unfinished(run, not has_more and verdicts.is_empty())
  } else if has_more {
    expect last == :gave_up
  } else {
    expect last == (verdicts.first() else :serializable(runs.size))
  }

  verdicts + [last]
}

test "sweeps go from each bug in a drawn program's runs to the next, and miss none" (seed: Int) {
  _ = checked_hunt(seed, each(false, true))
}

test "plenty of the drawn programs have a second bug, and their last sweep ends in each way" {
  set_time_limit(120s)
  hunts = List.filled_by(1000, seed => checked_hunt(seed, seed % 2 == 0))
  expect hunts.count(it => it is [_, :flagged(_), _, ..]) > 50
  expect hunts.count(it => it is [_, .., :flagged(_)]) > 50
  expect hunts.count(it => it is [_, .., :unfinished(_, _)]) > 50
  expect hunts.count(it => it is [_, .., :gave_up]) > 50
}
