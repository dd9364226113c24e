import ./machine { Cause, Machine }
import ./samples { compile_lines, leaky_counter, sound_counter }

fn verdict(lines: Str, limits: Limits = Limits {}) -> Verdict {
  search(Frozen.of(compile_lines(lines)), limits)
}

test "a lost update is found with a single switch" {
  :flagged(run) = verdict(leaky_counter) else panic("it wasn't found")
  expect run.schedule == :switches([Switch { step: 4, thread: 1 }]) and run.values["count"] < 3
}

test "a sound program is cleared once every schedule has been tried" {
  expect verdict(sound_counter) == :serializable(6)

  // Two threads of four steps can be interleaved in 8! / (4! * 4!) ways.
  expect verdict("shared x = 0;thread a, b;x = x + 1;x = x + 1;end") == :serializable(70)
}

test "a search that's cut short doesn't clear the program" {
  expect verdict(sound_counter, Limits { max_runs: 6 }) == :serializable(6)
  expect verdict(sound_counter, Limits { max_runs: each(0, 5) }) == :gave_up
  expect verdict(sound_counter, Limits { max_steps: 11 }) is :unfinished(run)
    and run.ending == :out_of_steps
}

test "a deadlock doesn't clear the program, and doesn't hide a violation" {
  crossed = "shared x = 0;mutex m;mutex n;thread a;lock m;lock n;unlock n;unlock m;"
    + "atomic s;x = x + 1;end;end;thread b;lock n;lock m;unlock m;unlock n;"

  expect verdict(crossed + "end") is :unfinished(run) and run.ending == :deadlocked
  expect verdict(crossed + "x = 5;end") is :flagged(_)
}

test "a crash under just one schedule doesn't clear the program, and doesn't hide a violation" {
  (setter, divider) = ("thread a;x = 0;end", "thread b;x = 10 / x;end")
  threads = each("{setter};{divider}", "{divider};{setter}")

  :unfinished(run) = verdict("shared x = 1;{threads}") else panic("the crash wasn't found")
  expect run.ending == :crashed and run.crashes.map(it => it.cause) == [Cause.division_by_zero]
  expect verdict("shared x = 1;{threads};thread c;atomic s;x = x;end;end") is :flagged(_)
}

// Tries each thread at each step, and returns how many runs there are and whether any is flagged.
fn every_run(machine: Machine) -> (Int, Bool) {
  var count = 0, is_flagged = false
  for thread in 0..machine.thread_count() {
    if not machine.can_step(Thread(thread)) { continue }
    var next = copy machine
    step = next.step(Thread(thread))
    (more, is_flagged_later) = every_run(next)
    count += more
    is_flagged = is_flagged or is_flagged_later or step.violation is not none
  }

  (max(count, 1), is_flagged)
}

table Piece | lines: Str {
  plain     | "x = y"
  copying   | "atomic s;y = x;end"
  guarded   | "lock m;atomic s;x = x + 1;end;unlock m"
  choosing  | "atomic s;if x == 0;y = 1;end;end"
  looping   | "local n = 0;while n < 1;n = n + y + 1;end"
}

test "the search agrees with trying each thread at each step" {
  set_time_limit(120s)
  threads = [each(Piece.all), each(Piece.all), each(Piece.plain, :guarded)]
  var lines = "shared x = 0;shared y = 0;mutex m"
  for at, piece in threads { lines.add(";thread t{at};{piece.lines};end") }

  code = compile_lines(lines)
  (count, is_flagged) = every_run(Machine.new(code))
  if is_flagged {
    expect verdict(lines) is :flagged(_)
  } else {
    expect verdict(lines) == :serializable(count)
  }
}
