// How a thread awaits a condition.

import atomicity { BadSwitch, Crash, LineCount, Switch, Wait, compile }

import ../test/programs { compile_lines }
import ./samples { handoff, pulse, stuck }

test "an await is one read, which waits until its condition is true" {
  program = compile(handoff.replace("ready == 1", each("ready == 1", "ready > 0 and ready < 2")))
  run = program.run(:switches([]))
  expect (run.ending, run.steps) == (:finished, 4) and run.waits.is_empty()
  expect run.trace() == """
    #1  giver        writes data = 7   line 10
    #2  giver        writes ready = 1  line 11
    #3  taker  take  reads ready = 1   line 5
    #4  taker  take  reads data = 7    line 6
    """

  expect program.search() == :serializable(1)

  switch = Switch { step: each(1, 2), thread: 0 }
  expect program.run(:switches([switch])) fails BadSwitch { switch }
}

test "an await reads its variable even if its condition doesn't need it" {
  program =
    compile_lines("shared x = 0;thread a;atomic s;await 1 or x;x = 2;end;end;thread b;x = 1;end")
  :flagged(run) = program.search() else panic("x can change after the await")
  expect program.sweep() == :flagged(run)
  expect run.schedule == :switches([Switch { step: 2, thread: 1 }])
  expect run.line_counts == [LineCount { line: 5, count: 1 }]
  expect run.reports().join("").starts_with("""
    a's s did not act as one step:
      #1  a  s            reads x   = 0 on line 4
      #2  b  lone access  writes x  = 1 on line 9
      #3  a  s            writes x  = 2 on line 5
    No serial order
    """)
}

test "a thread keeps its mutex while it awaits, and the deadlock lists both threads" {
  run = compile(stuck).run(:switches([]))
  expect (run.ending, run.steps) == (:deadlocked, 1)
  expect run.waits == [
    Wait { thread: 0, line: 5, awaited: :variable("go") },
    Wait { thread: 1, line: 9, awaited: :mutex("m", 0) },
  ]
  expect run.wait_reports()
    == ["a, on line 5, awaits go", "b, on line 9, waits for m, which a holds"]
}

test "a thread goes on waiting if its condition turns false again before it steps" {
  missed = compile(pulse).run(:switches([]))
  expect (missed.ending, missed.steps) == (:deadlocked, 2)
  expect missed.waits == [Wait { thread: 0, line: 3, awaited: :variable("f") }]

  seen = compile(pulse).run(:switches([Switch { step: 2, thread: 0 }]))
  expect (seen.ending, seen.steps) == (:finished, 3) and seen.waits.is_empty()
}

test "a condition that would crash lets its thread take the step and crash" {
  run = compile("shared n = 0\nshared k = 0\nthread a\nawait 10 / n > 1\nend").run(:switches([]))
  expect (run.ending, run.steps) == (:crashed, 1) and run.waits.is_empty()
  expect run.crashes == [Crash { thread: 0, line: 4, cause: :division_by_zero }]
}

test "await can still be a name" {
  run = compile("shared await = 0\nthread a\nawait = await + 1\nend").run(:switches([]))
  expect (run.ending, run.steps, run.values["await"]) == (:finished, 2, 1)

  source = each(
    "shared await = 1;thread a;await await;end",
    "shared x = 1;thread a;local await = 0;await=1;await x == await;end",
    "mutex await;thread await;atomic await;lock await;end;end",
  )
  expect compile_lines(source).search() == :serializable(1)
}
