import ./arithmetic { Cause }
import ./compiler { compile }
import ./model { expect_same_run }
import ./outcomes { every_outcome, outcomes_in_order }
import ./pieces { Piece, program_of }
import ./programs { draw }
import ./runner { Ending, Switch }
import ./samples { compile_lines, leaky_counter, racy, sound_counter }

fn verdict(lines: Str, limits: Limits = Limits {}, known_lines: [Int] = []) -> Verdict {
  search(compile_lines(lines), limits, known_lines)
}

test "a lost update is found with a single switch" {
  :flagged(run) = verdict(leaky_counter) else panic("it wasn't found")
  expect run.schedule == :switches([Switch { step: 4, thread: 1 }]) and run.values["count"] < 3
}

test "a sound program is cleared once every schedule has been tried" {
  expect verdict(sound_counter) == :serializable(6)

  // Two threads of four steps can be interleaved in 8! / (4! * 4!) ways.
  expect verdict("shared x = 0;thread a, b;x = x + 1;x = x + 1;end") == :serializable(70)
}

test "a search that's cut short doesn't clear the program" {
  expect verdict(sound_counter, Limits { max_runs: 6 }) == :serializable(6)
  expect verdict(sound_counter, Limits { max_runs: each(0, 5) }) == :gave_up
  expect verdict(sound_counter, Limits { max_steps: 11 }) is :unfinished(run)
    and run.ending == :out_of_steps
}

test "a deadlock doesn't clear the program, and doesn't hide a violation" {
  crossed = "shared x = 0;mutex m;mutex n;thread a;lock m;lock n;unlock n;unlock m;"
    + "atomic s;x = x + 1;end;end;thread b;lock n;lock m;unlock m;unlock n;"

  expect verdict(crossed + "end") is :unfinished(run) and run.ending == :deadlocked
  expect verdict(crossed + "x = 5;end") is :flagged(_)
}

test "a crash under just one schedule doesn't clear the program, and doesn't hide a violation" {
  (setter, divider) = ("thread a;x = 0;end", "thread b;x = 10 / x;end")
  threads = each("{setter};{divider}", "{divider};{setter}")

  :unfinished(run) = verdict("shared x = 1;{threads}") else panic("the crash wasn't found")
  expect run.ending == :crashed and run.crashes.map(it => it.cause) == [Cause.division_by_zero]
  expect verdict("shared x = 1;{threads};thread c;atomic s;x = x;end;end") is :flagged(_)
}

test "the search agrees with trying each thread at each step" {
  set_time_limit(120s)
  program = program_of([each(Piece.all), each(Piece.all), each(Piece.plain, :guarded)])
  outcomes = every_outcome(program, Int.max_value())
  if outcomes.any(it => not it.lines.is_empty()) {
    expect verdict(program.source) is :flagged(_)
  } else {
    expect verdict(program.source) == :serializable(outcomes.size)
  }
}

fn switch_count(run: Run) -> Int {
  :switches(switches) = run.schedule else panic("a search lists its switches")
  switches.size
}

// Searches a drawn program, and expects the verdict that all of the interpreter's runs call for.
fn checked_verdict(seed: Int, has_awaits: Bool = false) -> Verdict {
  (program, max_steps) = (draw(seed, 1, 2, has_awaits), 8)
  outcomes = every_outcome(program, max_steps)
  code = compile(program.source)
  found = search(code, Limits { max_runs: outcomes.size, max_steps })
  if found is :flagged(run) | :unfinished(run) {
    expect_same_run(program, run)
    expect Runner.new(code, run.schedule, run.steps).finish() == run
  }

  flagged = outcomes.filter(it => not it.lines.is_empty())
  if flagged.map(it => it.switches.size).min() is some(fewest) {
    expect found is :flagged(run) and not run.violations.is_empty() and switch_count(run) == fewest
  } else if outcomes.any(it => it.ending != :finished) {
    expect found is :unfinished(run) and run.ending != :finished
  } else {
    expect found == :serializable(outcomes.size)
    expect search(code, Limits { max_runs: outcomes.size - 1, max_steps }) == :gave_up
  }

  found
}

test "a drawn program's verdict is right, and a flagged run has the fewest switches" (seed: Int) {
  _ = checked_verdict(seed, each(false, true))
}

test "the drawn programs get each kind of verdict, and some need several switches" {
  set_time_limit(120s)
  verdicts = List.filled_by(1000, seed => checked_verdict(seed))
  expect verdicts.count(it => it is :serializable(_)) > 300
  for count in 0..=3 {
    expect verdicts.any(it => it is :flagged(run) and switch_count(run) == count)
  }

  for ending in [Ending.deadlocked, :crashed, :out_of_steps] {
    expect verdicts.count(it => it is :unfinished(run) and run.ending == ending) > 20
  }
}

test "a run that's passed over counts toward the limit on runs" {
  expect verdict(racy, Limits { max_runs: 5 }) is :flagged(_)
  expect verdict(racy, Limits { max_runs: 5 }, [4]) == :gave_up
  expect verdict(racy, Limits { max_runs: 6 }, [4]) == verdict(racy)
}

test "a run that's passed over is still shown if it crashes, even on the known line" {
  // Thread a only divides by zero if b's write comes between its two reads.
  lines = "shared x = 0;thread a;atomic s;local v = 1 / (x - x + 1);end;end;thread b;x = 1;end"
  :flagged(run) = verdict(lines) else panic("x can change between its two reads")
  expect run.crashes.map(it => it.line) == [4]
  expect verdict(lines, known_lines: [4]) == :unfinished(run)
}

// Searches a drawn program again and again, with each new line that's found added to the known
// ones. Expects the verdicts that all of the interpreter's runs call for, and returns them.
fn checked_hunt(seed: Int, has_awaits: Bool) -> List<Verdict> {
  (program, max_steps) = (draw(seed, 2, 2, has_awaits), 7)
  outcomes = every_outcome(program, max_steps)
  code = compile(program.source)
  var known_lines: List<Int> = [0], verdicts = List<Verdict>()
  loop {
    found = search(code, Limits { max_runs: outcomes.size, max_steps }, known_lines)
    verdicts.push(found)
    if found is :flagged(run) | :unfinished(run) { expect_same_run(program, run) }

    with_new = outcomes.filter(it => it.lines.any(line => not known_lines.has(line)))
    fewest = with_new.map(it => it.switches.size).min() else break
    :flagged(run) = found else panic("a new violation was passed over")
    line = run.line_counts.first_where(it => not known_lines.has(it.line))?.line
    known_lines.push(line else panic("it stopped at a run with no new violation"))
    expect switch_count(run) == fewest
  }

  last = verdicts[verdicts.size - 1]
  if outcomes.any(it => it.ending != :finished) {
    expect last is :unfinished(run) and run.ending != :finished
  } else {
    expect last == if verdicts.size == 1 { :serializable(outcomes.size) } else { verdicts[0] }
    expect search(code, Limits { max_runs: outcomes.size - 1, max_steps }, known_lines) == :gave_up
  }

  verdicts
}

test "searches go from each of a drawn program's bugs to the next, and miss none" (seed: Int) {
  _ = checked_hunt(seed, each(false, true))
}

test "plenty of the drawn programs have a second bug, and their last search ends in either way" {
  set_time_limit(120s)
  hunts = List.filled_by(1000, seed => checked_hunt(seed, seed % 2 == 0))
  expect hunts.count(it => it is [_, :flagged(_), _, ..]) > 50
  expect hunts.count(it => it is [_, .., :flagged(_)]) > 20
  expect hunts.count(it => it is [_, .., :unfinished(_)]) > 50
}

// Searches a drawn program with several limits on runs, and expects the first of the worst runs
// within each. Returns whether any search had to look past a run that was out of steps to find a
// crash or a deadlock.
fn checked_choice(seed: Int) -> Bool {
  (program, max_steps) = (draw(seed, 1, 2, has_awaits: true), 5)
  outcomes = outcomes_in_order(program, max_steps)
  code = compile(program.source)
  var has_looked_past = false
  for known_lines in [List<Int>(), outcomes.flat_map(it => it.lines)] {
    for max_runs in [1, 2, 5, 20, outcomes.size] {
      tried = outcomes.first_items(max_runs)
      found = search(code, Limits { max_runs, max_steps }, known_lines)
      if tried.first_where(it => it.lines.any(line => not known_lines.has(line))) is some(first) {
        expect found is :flagged(run) and run.schedule == :switches(first.switches)
      } else if tried.first_where(it => it.ending is :crashed | :deadlocked) is some(first) {
        expect found is :unfinished(run) and run.schedule == :switches(first.switches)
        if tried[0].ending == :out_of_steps { has_looked_past = true }
      } else if tried.first_where(it => it.ending == :out_of_steps) is some(first) {
        expect found is :unfinished(run) and run.schedule == :switches(first.switches)
      }
    }
  }

  has_looked_past
}

test "a search of a drawn program shows the first of the worst runs that it made" {
  set_time_limit(120s)
  expect List.filled_by(3000, seed => checked_choice(seed)).count(it => it) > 50
}
