import ./samples { compile_lines, leaky_counter, sound_counter }

fn run(lines: Str, schedule: Schedule, max_steps: Size = 1000) -> Run {
  code = compile_lines(lines)
  Runner.new(code, schedule, max_steps).finish()
}

test "a random run is flagged exactly when it loses an increment" {
  runs = List.filled_by(300, seed => run(leaky_counter, :random(seed)))
  expect runs.all(
    it => it.ending == :finished and it.violations.is_empty() == (it.values["count"] == 3)
  )
  expect 0 < runs.count(it => it.violations.is_empty()) < runs.size
}

test "a section that holds its mutex throughout is never flagged" (seed: Int) {
  result = run(sound_counter, :random(seed))
  expect result.violations.is_empty() and result.values["count"] == 3
}

test "a run's schedule makes it happen again" (seed: Int) {
  first = run(leaky_counter, :random(seed))
  expect run(leaky_counter, first.schedule) == first
}

test "threads take turns unless a switch says otherwise" {
  expect run(leaky_counter, :switches([])).values["count"] == 3

  switched = run(leaky_counter, :switches([Switch { step: 4, thread: 1 }]))
  expect switched.values["count"] == 1 and switched.violations.size == 1
}

test "a thread that spins lets the others run" {
  waiting = "shared flag = 0;thread a;while flag == 0;end;end;thread b;flag = 1;end"
  expect run(waiting, :switches([])).ending == :finished
}

// Three threads, numbered 0, 201 and 402, each do `work`. The others have finished from the start.
fn among_idle_threads(work: Str) -> Text {
  idle = ["p", "q"].map(prefix => List.filled_by(200, n => "{prefix}{n}").join(","))
  "mutex m;thread a;{work};end;thread {idle[0]};end;thread b;{work};end;"
    + "thread {idle[1]};end;thread c;{work};end"
}

fn movers(result: Run) -> List<Text> { result.trace().lines().map(row => row.trim().cut(' ').0) }

test "turns pass over hundreds of idle threads, and come around again" {
  expect movers(run(among_idle_threads("while 1;end"), :switches([]), 7)).join("") == "abcabca"

  // The first thread goes around its loop with the mutex held, while the others wait.
  locking = among_idle_threads("lock m;local n = 1;while n;n = 0;end;unlock m")
  expect movers(run(locking, :switches([]))).join("") == "aaabbbccc"
}

test "a random schedule is fair to a few threads among hundreds of idle ones" {
  mover = each("a", "b", "c")
  names = movers(run(among_idle_threads("while 1;end"), :random(1), 3000))
  expect 900 < names.count(name => name == mover) < 1100
}

test "a switch that can't be made is refused" {
  switch = each(
    Switch { step: 2, thread: 0 },
    Switch { step: 2, thread: 9 },
    Switch { step: 1, thread: 1 },
    Switch { step: Int.min_value(), thread: 1 },
    Switch { step: 19, thread: 0 },
    Switch { step: 500, thread: 0 },
  )

  expect run(leaky_counter, :switches([Switch { step: 1, thread: 1 }, switch])) fails BadSwitch {
    switch,
  }
}

test "a bad switch is refused even if the run stops at its limit" {
  (late, early) = (Switch { step: 30, thread: 0 }, Switch { step: 4, thread: 1 })

  // The whole run takes 18 steps.
  expect run(leaky_counter, :switches([late, early]), 10) fails BadSwitch { switch: early }
  expect run(leaky_counter, :switches([late]), 18) fails BadSwitch { switch: late }
  expect run(leaky_counter, :switches([early, late]), 10).ending == :out_of_steps
}

fn ending(lines: Str) -> Ending { run(lines, :random(1), 4).ending }

test ending {
  "thread a;end"                              => :finished
  "shared x = 0;thread a, b;x = x + 1;end"    => :finished
  "shared x = 0;thread a, b, c;x = x + 1;end" => :out_of_steps
  "mutex m;thread a;lock m;lock m;end"        => :deadlocked
  "mutex m;thread a, b;lock m;end"            => :deadlocked
  "thread a;local x = 1 / 0;end"              => :crashed
}

fn waiting(lines: Str) -> Text { run(lines, :switches([]), 4).wait_reports().join("; ") }

test "a run that's stuck lists who waits, even for itself or for a thread that has stopped" {
  expect waiting("mutex m;thread a;lock m;lock m;end") == "a, on line 4, waits for m, which a holds"

  last_line = each("", "local x = 1 / 0")
  expect waiting("mutex m;thread a, b, c;lock m;{last_line};end")
    == "b, on line 3, waits for m, which a holds; c, on line 3, waits for m, which a holds"
}

test "a run that could go on lists nobody, even if a thread has crashed" {
  last_line = each("", "local x = 1 / 0")
  expect waiting("mutex m;thread a, b;lock m;{last_line};end;thread c;while 1;end;end") == ""
}
