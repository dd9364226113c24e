// How a search and a sweep look past the lines that are already known.

import atomicity { Limits, LineCount, Switch, compile }

import ./samples { flagged_by_search, flagged_by_sweep, noisy, stuck, violation_lines }

// The count of visits is lost on line 6, and the stock is oversold on line 14.
const shop = """
  shared visits = 0
  shared stock = 1
  mutex m
  thread ann, bob
    atomic count
      visits = visits + 1
    end
    atomic buy
      lock m
      local left = stock
      unlock m
      if left > 0
        lock m
        stock = left - 1
        unlock m
      end
    end
  end
  """

const mended_shop = """
  shared visits = 0
  shared stock = 1
  mutex m
  thread ann, bob
    atomic count
      lock m
      visits = visits + 1
      unlock m
    end
    atomic buy
      lock m
      local left = stock
      if left > 0
        stock = left - 1
      end
      unlock m
    end
  end
  """

// Line 18 can only be reached by a run that has already lost a hit, on line 6 or 13.
const chain = """
  shared hits = 0
  shared a_done = 0
  shared x = 0
  thread a
    atomic hit
      hits = hits + 1
    end
    a_done = 1
    x = 1
  end
  thread b
    atomic hit
      hits = hits + 1
    end
    await a_done
    if hits == 1
      atomic look
        local v = x + x
      end
    end
  end
  """

test "known lines that a search's first violation isn't on change nothing" {
  run = flagged_by_search(shop, each([], [14, 0, -3, 999], [Int.min_value(), Int.max_value()]))
  expect run.schedule == :switches([Switch { step: 2, thread: 1 }]) and violation_lines(run) == [6]
  expect compile(shop).search() == :flagged(run)
}

test "a search looks past a known line to the next bug" {
  run = flagged_by_search(shop, each([6], [999, 6, 6]))
  expect run.schedule == :switches([Switch { step: 6, thread: 1 }])
  expect run.steps == 16 and violation_lines(run) == [14]
}

test "a violation is only known by the line that closes its cycle" {
  run = flagged_by_search(chain, [6])
  expect run.schedule is :switches([_, _]) and violation_lines(run) == [13]
}

test "a search finds a bug that needs a known one first, and its run shows both" {
  run = flagged_by_search(chain, [13, 6])
  expect run.schedule == :switches([
    Switch { step: 2, thread: 1 },
    Switch { step: 6, thread: 1 },
    Switch { step: 9, thread: 0 },
  ])
  expect violation_lines(run) == [6, 18] and run.reports().size == 2
  expect run.trace().count("<- closes a cycle") == 2

  again = compile(chain).run(run.schedule, run.steps)
  expect again.reports() == run.reports() and again.trace() == run.trace()
}

test "hundreds of known violations don't hide a new one from a search" {
  run = flagged_by_search(noisy, [12], each(Limits {}, Limits { max_runs: 1 }))
  expect run.schedule == :switches([]) and run.steps == 2406
  expect run.line_counts == [LineCount { line: 12, count: 300 }, LineCount { line: 22, count: 1 }]
  expect run.reports().size == 101 and run.reports()[100].starts_with("b's late did not")
}

test "a search clears a mended program, whatever lines are known" {
  known_lines: List<Int> = each([], [7, 14])
  expect compile(mended_shop).search(known_lines: known_lines) == :serializable(6)
  expect compile(mended_shop).search(Limits { max_runs: 5 }, known_lines) == :gave_up
}

test "a search shows a deadlock on known lines" {
  :unfinished(run) = compile(stuck).search(known_lines: [5, 9]) else panic("it deadlocks")
  expect run.ending == :deadlocked and run.waits.map(it => (it.thread, it.line)) == [(0, 5), (1, 9)]
}

test "a search doesn't clear a program whose violations are all known" {
  expect flagged_by_search(shop, [6, 14]) == flagged_by_search(shop)
}

test "a sweep looks past either of two bugs to the other" {
  expect violation_lines(flagged_by_sweep(shop, each([6], [999, 6, 6]))).has(14)
  expect violation_lines(flagged_by_sweep(shop, [14])).has(6)
}

test "a sweep finds a bug that needs a known one first, and its run shows both" {
  run = flagged_by_sweep(chain, [13, 6])
  expect violation_lines(run) is [_, 18] and run.reports().size == 2
  expect compile(chain).run(run.schedule, run.steps) == run
}

test "hundreds of known violations don't hide a new one from a sweep" {
  expect compile(noisy).sweep(Limits { max_runs: 1 }, [12])
    == :flagged(compile(noisy).run(:switches([])))
}

test "a sweep clears a mended program, whatever lines are known" {
  known_lines: List<Int> = each([], [7, 14])
  expect compile(mended_shop).sweep(known_lines: known_lines) == :serializable(6)
  expect compile(mended_shop).sweep(Limits { max_runs: 5 }, known_lines) == :gave_up
}

test "a sweep shows a deadlock on known lines, and has tried every family" {
  :unfinished(run, true) = compile(stuck).sweep(known_lines: [5, 9]) else panic("it deadlocks")
  expect run.ending == :deadlocked and run.waits.map(it => (it.thread, it.line)) == [(0, 5), (1, 9)]
}

test "a sweep doesn't clear a program whose violations are all known" {
  expect flagged_by_sweep(shop, [6, 14]) == flagged_by_sweep(shop)
}

test "a sweep goes by its one run of a family, though another would close on a new line" {
  // Once both threads have read, the later write closes the cycle, and the writes don't interfere.
  lines =
    "shared x = 0;shared y = 0;thread a;atomic s;y = x;end;end;thread b;atomic s;x = y;end;end"
  skew = lines.replace(";", "\n")

  run = flagged_by_sweep(skew)
  known_lines = violation_lines(run)
  expect flagged_by_sweep(skew, known_lines) == run
  expect (known_lines + violation_lines(flagged_by_search(skew, known_lines))).sorted() == [5, 10]
}
