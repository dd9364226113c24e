import ./test/programs { compile_lines }
import ./tests/samples {
  flagged_by_search, flagged_by_sweep, handoff, noisy, pulse, stuck, violation_lines,
}

test "an await is one read, which waits until its condition is true" {
  program = compile(handoff.replace("ready == 1", each("ready == 1", "ready > 0 and ready < 2")))
  run = program.run(:switches([]))
  expect (run.ending, run.steps) == (:finished, 4) and run.waits.is_empty()
  expect run.trace() == """
    #1  giver        writes data = 7   line 10
    #2  giver        writes ready = 1  line 11
    #3  taker  take  reads ready = 1   line 5
    #4  taker  take  reads data = 7    line 6
    """

  expect program.search() == :serializable(1)

  switch = Switch { step: each(1, 2), thread: 0 }
  expect program.run(:switches([switch])) fails BadSwitch { switch }
}

test "a thread keeps its mutex while it awaits, and the deadlock lists both threads" {
  run = compile(stuck).run(:switches([]))
  expect (run.ending, run.steps) == (:deadlocked, 1)
  expect run.waits == [
    Wait { thread: 0, line: 5, awaited: :variable("go") },
    Wait { thread: 1, line: 9, awaited: :mutex("m", 0) },
  ]
  expect run.wait_reports()
    == ["a, on line 5, awaits go", "b, on line 9, waits for m, which a holds"]
}

test "a thread goes on waiting if its condition turns false again before it steps" {
  missed = compile(pulse).run(:switches([]))
  expect (missed.ending, missed.steps) == (:deadlocked, 2)
  expect missed.waits == [Wait { thread: 0, line: 3, awaited: :variable("f") }]

  seen = compile(pulse).run(:switches([Switch { step: 2, thread: 0 }]))
  expect (seen.ending, seen.steps) == (:finished, 3) and seen.waits.is_empty()
}

test "a condition that would crash lets its thread take the step and crash" {
  run = compile("shared n = 0\nshared k = 0\nthread a\nawait 10 / n > 1\nend").run(:switches([]))
  expect (run.ending, run.steps) == (:crashed, 1) and run.waits.is_empty()
  expect run.crashes == [Crash { thread: 0, line: 4, cause: :division_by_zero }]
}

test "await can still be a name" {
  run = compile("shared await = 0\nthread a\nawait = await + 1\nend").run(:switches([]))
  expect (run.ending, run.steps, run.values["await"]) == (:finished, 2, 1)

  source = each(
    "shared await = 1;thread a;await await;end",
    "shared x = 1;thread a;local await = 0;await=1;await x == await;end",
    "mutex await;thread await;atomic await;lock await;end;end",
  )
  expect compile(source.replace(";", "\n")).search() == :serializable(1)
}

const rounds = """
  shared c = 0
  mutex m
  thread t0, t1, t2, t3
    local i = 0
    while i < 2
      atomic bump
        lock m
        c = c + 1
        unlock m
      end
      i = i + 1
    end
  end
  """

test "a sweep clears a sound counter that a search gives up on" {
  set_time_limit(120s)
  expect compile(rounds).sweep() == :serializable(2520)
  expect compile(rounds).search() == :gave_up
  expect compile(rounds.replace(", t3", "").replace("i < 2", "i < 3")).sweep()
    == :serializable(1680)
}

test "a sweep needs just as many runs as there are families, and as many steps as they take" {
  set_time_limit(120s)
  program = compile(rounds)
  expect program.sweep(Limits { max_runs: 2520, max_steps: 40 }) == :serializable(2520)
  expect program.sweep(Limits { max_runs: 2519 }) == :gave_up
  expect program.sweep(Limits { max_steps: 39 }) is :unfinished(run, false)
    and run.ending == :out_of_steps
}

test "forty threads that never interfere have one family" {
  apart = List.filled_by(40, n => {
    "shared c{n} = 0;mutex m{n};thread t{n};atomic s;lock m{n};c{n} = c{n} + 1;unlock m{n};end;end"
  })

  names = List.filled_by(40, n => "t{n}").join(", ")
  lines = each(apart.join(";"), "shared x = 0;thread {names};atomic s;local v = x + x;end;end")
  expect compile(lines.replace(";", "\n")).sweep() == :serializable(1)
}

const buried_bug = """
  shared x = 0
  shared y = 0
  shared p = 0
  shared q = 0
  thread a
    local i = 0
    while i < 500
      p = p + 1
      i = i + 1
    end
    x = 1
    x = 0
    y = 1
  end
  thread b
    local i = 0
    while i < 500
      q = q + 1
      i = i + 1
    end
    if x == 1
      atomic twice
        local v = y + y
      end
    end
  end
  """

test "a sweep finds a bug behind thousands of steps that don't matter, and it can be repeated" {
  program = compile(buried_bug)
  :flagged(run) = program.sweep() else panic("y can change between its two reads")
  expect run.violation_count == 1 and run.reports()[0].starts_with("b's twice did not")

  again = program.run(run.schedule, run.steps)
  expect again.reports() == run.reports() and again.trace() == run.trace()
  expect program.sweep() == :flagged(run)

  unmarked = buried_bug.replace("atomic twice\n", "").replace("y + y\n    end", "y + y")
  expect compile(unmarked).sweep() == :serializable(5)
}

test "a sweep clears a handoff" { expect compile(handoff).sweep() == :serializable(1) }

const pool = """
  shared free = 1
  mutex m
  thread t0, t1, t2
    local got = 0
    while got == 0
      await free > 0
      atomic take
        lock m
        if free > 0
          free = free - 1
          got = 1
        end
        unlock m
      end
    end
    atomic give
      lock m
      free = free + 1
      unlock m
    end
  end
  """

test "a pool is cleared, unless it awaits inside its section" {
  expect compile(pool).sweep() == :serializable(162)

  pair = pool.replace(", t2", "")
  expect compile(pair).sweep() == :serializable(6) and compile(pair).search() == :serializable(394)

  inside = pair.replace("await free > 0\n    atomic take", "atomic take\n    await free > 0")
  expect compile(inside).sweep() is :flagged(_)
}

test "a sweep shows a deadlock, and goes on past it to find a violation" {
  expect compile(stuck).sweep() == :unfinished(compile(stuck).run(:switches([])), true)

  looking = stuck
    .replace("await go", "atomic look\nawait go\nlocal v = go\nend")
    .replace("go = 1\n  unlock m", "go = 1\nunlock m\ngo = 2")
  expect compile(looking).run(:switches([])).ending == :deadlocked
  expect compile(looking).sweep() is :flagged(_)
}

test "a sweep never clears a thread that spins" {
  spinning = compile(pulse.replace("await f", "while f == 0\nend"))
  expect spinning.sweep(Limits { max_steps: 100 }) is :unfinished(run, false)
    and run.ending == :out_of_steps
}

// The count of visits is lost on line 6, and the stock is oversold on line 14.
const shop = """
  shared visits = 0
  shared stock = 1
  mutex m
  thread ann, bob
    atomic count
      visits = visits + 1
    end
    atomic buy
      lock m
      local left = stock
      unlock m
      if left > 0
        lock m
        stock = left - 1
        unlock m
      end
    end
  end
  """

const mended_shop = """
  shared visits = 0
  shared stock = 1
  mutex m
  thread ann, bob
    atomic count
      lock m
      visits = visits + 1
      unlock m
    end
    atomic buy
      lock m
      local left = stock
      if left > 0
        stock = left - 1
      end
      unlock m
    end
  end
  """

// Line 18 can only be reached by a run that has already lost a hit, on line 6 or 13.
const chain = """
  shared hits = 0
  shared a_done = 0
  shared x = 0
  thread a
    atomic hit
      hits = hits + 1
    end
    a_done = 1
    x = 1
  end
  thread b
    atomic hit
      hits = hits + 1
    end
    await a_done
    if hits == 1
      atomic look
        local v = x + x
      end
    end
  end
  """

test "known lines that a search's first violation isn't on change nothing" {
  run = flagged_by_search(shop, each([], [14, 0, -3, 999], [Int.min_value(), Int.max_value()]))
  expect run.schedule == :switches([Switch { step: 2, thread: 1 }]) and violation_lines(run) == [6]
  expect compile(shop).search() == :flagged(run)
}

test "a search looks past a known line to the next bug" {
  run = flagged_by_search(shop, each([6], [999, 6, 6]))
  expect run.schedule == :switches([Switch { step: 6, thread: 1 }])
  expect run.steps == 16 and violation_lines(run) == [14]
}

test "a violation is only known by the line that closes its cycle" {
  run = flagged_by_search(chain, [6])
  expect run.schedule is :switches([_, _]) and violation_lines(run) == [13]
}

test "a search finds a bug that needs a known one first, and its run shows both" {
  run = flagged_by_search(chain, [13, 6])
  expect run.schedule == :switches([
    Switch { step: 2, thread: 1 },
    Switch { step: 6, thread: 1 },
    Switch { step: 9, thread: 0 },
  ])
  expect violation_lines(run) == [6, 18] and run.reports().size == 2
  expect run.trace().count("<- closes a cycle") == 2

  again = compile(chain).run(run.schedule, run.steps)
  expect again.reports() == run.reports() and again.trace() == run.trace()
}

test "hundreds of known violations don't hide a new one from a search" {
  run = flagged_by_search(noisy, [12], each(Limits {}, Limits { max_runs: 1 }))
  expect run.schedule == :switches([]) and run.steps == 2406
  expect run.line_counts == [LineCount { line: 12, count: 300 }, LineCount { line: 22, count: 1 }]
  expect run.reports().size == 101 and run.reports()[100].starts_with("b's late did not")
}

test "a search clears a mended program, whatever lines are known" {
  known_lines: List<Int> = each([], [7, 14])
  expect compile(mended_shop).search(known_lines: known_lines) == :serializable(6)
  expect compile(mended_shop).search(Limits { max_runs: 5 }, known_lines) == :gave_up
}

test "a search shows a deadlock on known lines" {
  :unfinished(run) = compile(stuck).search(known_lines: [5, 9]) else panic("it deadlocks")
  expect run.ending == :deadlocked and run.waits.map(it => (it.thread, it.line)) == [(0, 5), (1, 9)]
}

test "a search doesn't clear a program whose violations are all known" {
  expect flagged_by_search(shop, [6, 14]) == flagged_by_search(shop)
}

test "a sweep looks past either of two bugs to the other" {
  expect violation_lines(flagged_by_sweep(shop, each([6], [999, 6, 6]))).has(14)
  expect violation_lines(flagged_by_sweep(shop, [14])).has(6)
}

test "a sweep finds a bug that needs a known one first, and its run shows both" {
  run = flagged_by_sweep(chain, [13, 6])
  expect violation_lines(run) is [_, 18] and run.reports().size == 2
  expect compile(chain).run(run.schedule, run.steps) == run
}

test "hundreds of known violations don't hide a new one from a sweep" {
  expect compile(noisy).sweep(Limits { max_runs: 1 }, [12])
    == :flagged(compile(noisy).run(:switches([])))
}

test "a sweep clears a mended program, whatever lines are known" {
  known_lines: List<Int> = each([], [7, 14])
  expect compile(mended_shop).sweep(known_lines: known_lines) == :serializable(6)
  expect compile(mended_shop).sweep(Limits { max_runs: 5 }, known_lines) == :gave_up
}

test "a sweep shows a deadlock on known lines, and has tried every family" {
  :unfinished(run, true) = compile(stuck).sweep(known_lines: [5, 9]) else panic("it deadlocks")
  expect run.ending == :deadlocked and run.waits.map(it => (it.thread, it.line)) == [(0, 5), (1, 9)]
}

test "a sweep doesn't clear a program whose violations are all known" {
  expect flagged_by_sweep(shop, [6, 14]) == flagged_by_sweep(shop)
}

test "a sweep goes by its one run of a family, though another would close on a new line" {
  // Once both threads have read, the later write closes the cycle, and the writes don't interfere.
  lines =
    "shared x = 0;shared y = 0;thread a;atomic s;y = x;end;end;thread b;atomic s;x = y;end;end"
  skew = lines.replace(";", "\n")

  run = flagged_by_sweep(skew)
  known_lines = violation_lines(run)
  expect flagged_by_sweep(skew, known_lines) == run
  expect (known_lines + violation_lines(flagged_by_search(skew, known_lines))).sorted() == [5, 10]
}

// It never ends, and divides by zero if server reads x between admin's two writes.
const server = """
  shared x = 1
  thread server
    while 1
      local v = 10 / x
    end
  end
  thread admin
    x = 0
    x = 2
  end
  """

const audit = """
  thread audit
    atomic look
      local n = x + x
    end
  end
  """

const locks = """
  mutex m
  mutex n
  thread a
    while 1
      lock m
      lock n
      unlock n
      unlock m
    end
  end
  thread b
    while 1
      lock n
      lock m
      unlock m
      unlock n
    end
  end
  """

const brief = Limits { max_runs: 300, max_steps: 100 }

fn unfinished_run(source: Str, limits: Limits, known_lines: [Int] = []) -> Run {
  :unfinished(run) = compile(source).search(limits, known_lines) else panic("it never ends")
  run
}

test "a search shows a crash ahead of an earlier run that only ran out of steps" {
  run = unfinished_run(server, Limits { ..brief, max_runs: each(300, 5) })
  expect run.schedule == :switches([Switch { step: 4, thread: 0 }])
  expect (run.ending, run.steps) == (:crashed, 5)
  expect run.crashes == [Crash { thread: 0, line: 4, cause: :division_by_zero }]
}

test "a search that stops short of the crash shows its first run" {
  run = unfinished_run(server, Limits { ..brief, max_runs: 4 })
  expect run.schedule == :switches([]) and run.crashes.is_empty()
  expect (run.ending, run.steps) == (:out_of_steps, 100)
}

test "a search shows a deadlock ahead of an earlier run that only ran out of steps" {
  run = unfinished_run(locks, brief)
  expect run.schedule == :switches([Switch { step: 2, thread: 1 }])
  expect (run.ending, run.steps) == (:deadlocked, 2)
  expect run.waits == [
    Wait { thread: 0, line: 6, awaited: :mutex("n", 1) },
    Wait { thread: 1, line: 14, awaited: :mutex("m", 0) },
  ]
}

test "a sweep stops at a run that's out of steps, though another would crash or deadlock" {
  expect compile(each(server, locks)).sweep(brief) is :unfinished(run, false)
    and run.ending == :out_of_steps
}

test "a new violation comes ahead of an earlier crash, and a known one doesn't" {
  audited = "{server}\n{audit}"
  flagged = flagged_by_search(audited, limits: brief)
  expect flagged.schedule
    == :switches([Switch { step: 1, thread: 2 }, Switch { step: 2, thread: 0 }])
  expect violation_lines(flagged) == [13]

  crashed = unfinished_run(audited, brief, [13])
  expect crashed.schedule == :switches([Switch { step: 4, thread: 0 }])
  expect (crashed.ending, crashed.steps) == (:crashed, 7)
}

// The run that a search and a sweep both show, when the sweep has tried every family.
fn run_shown_by_both(lines: Str, limits: Limits = Limits {}) -> Run {
  program = compile_lines(lines)
  :unfinished(run) = program.search(limits) else panic("a run doesn't finish")
  expect program.sweep(limits) == :unfinished(run, true)
  run
}

test "of a deadlock and a crash, a search and a sweep show whichever comes first" {
  (a, b) = ("thread a;x = 1;end", "thread b;local v = x;local w = 1 / v;await x == 2;end")

  deadlocked = run_shown_by_both("shared x = 0;{a};{b}")
  expect (deadlocked.ending, deadlocked.steps) == (:deadlocked, 2)
  expect deadlocked.schedule == :switches([])
  expect deadlocked.wait_reports() == ["b, on line 8, awaits x"]

  crashed = run_shown_by_both("shared x = 0;{b};{a}")
  expect (crashed.ending, crashed.steps) == (:crashed, 2)
  expect crashed.schedule == :switches([]) and crashed.waits.is_empty()
  expect crashed.crashes == [Crash { thread: 0, line: 4, cause: :division_by_zero }]
}

test "a crash before the first step is shown by one run of no steps, but not by no runs" {
  lines = "thread a;local v = 1 / 0;end"
  run = run_shown_by_both(lines, Limits { max_runs: 1, max_steps: 0 })
  expect (run.ending, run.steps) == (:crashed, 0) and run.trace() == ""
  expect run.crashes == [Crash { thread: 0, line: 2, cause: :division_by_zero }]

  expect compile_lines(lines).search(Limits { max_runs: 0 }) == :gave_up
  expect compile_lines(lines).sweep(Limits { max_runs: 0 }) == :gave_up
}

test "an await reads its variable even if its condition doesn't need it" {
  program =
    compile_lines("shared x = 0;thread a;atomic s;await 1 or x;x = 2;end;end;thread b;x = 1;end")
  :flagged(run) = program.search() else panic("x can change after the await")
  expect program.sweep() == :flagged(run)
  expect run.schedule == :switches([Switch { step: 2, thread: 1 }])
  expect run.line_counts == [LineCount { line: 5, count: 1 }]
  expect run.reports().join("").starts_with("""
    a's s did not act as one step:
      #1  a  s            reads x   = 0 on line 4
      #2  b  lone access  writes x  = 1 on line 9
      #3  a  s            writes x  = 2 on line 5
    No serial order
    """)
}
