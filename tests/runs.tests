// What a single run shows, and how it's repeated or refused.

import atomicity { Switch, compile }

import ../test/programs { compile_lines }

const stale_check = """
  shared stock = 1
  mutex shelf
  thread clerk
    atomic sell
      lock shelf
      local seen = stock
      unlock shelf
      lock shelf
      stock = seen - 1
      unlock shelf
    end
  end
  thread driver
    lock shelf
    stock = 9
    unlock shelf
  end
  """

test "a report and its trace show the interleaving, under the same numbers" {
  run = compile(stale_check).run(:switches([Switch { step: 4, thread: 1 }]))
  expect run.reports().join("") == """
    clerk's sell did not act as one step:
      #1  clerk   sell         reads stock   = 1 on line 6
      #2  driver  lone access  writes stock  = 9 on line 15
      #3  clerk   sell         writes stock  = 0 on line 9
    No serial order keeps all of these conflicts:
      clerk's sell precedes driver's lone access, as #1 reads stock before #2 writes it
      driver's lone access precedes clerk's sell, as #2 writes stock before #3 writes it
    """

  expect run.trace() == """
        clerk   sell  locks shelf       line 5
    #1  clerk   sell  reads stock = 1   line 6
        clerk   sell  unlocks shelf     line 7
        driver        locks shelf       line 14
    #2  driver        writes stock = 9  line 15
        driver        unlocks shelf     line 16
        clerk   sell  locks shelf       line 8
    #3  clerk   sell  writes stock = 0  line 9   <- closes a cycle
        clerk   sell  unlocks shelf     line 10
    """
}

test "a violation's accesses have their lines and values" {
  run = compile(stale_check).run(:switches([Switch { step: 4, thread: 1 }]))
  notes = run.violations[0].edges.map(edge => edge.later.note)
  expect notes.map(site => (site.line, site.value)) == [(15, 9), (9, 0)]
}

test "the trace of a run that was cut short stops where it did" {
  run = compile("thread a\nwhile 1\nend\nend").run(:random(0), max_steps: 2)
  expect run.ending == :out_of_steps
    and run.trace().lines().map(line => line.words().list().join(" "))
      == ["a loops line 3", "a loops line 3"]
}

test "a flagged run of a program that never ends is repeated by its schedule and steps" {
  program = compile("shared x = 0\nthread a, b\nwhile 1\natomic s\nx = x + 1\nend\nend\nend")
  :flagged(run) = program.search() else panic("an increment can be lost")
  expect run.ending == :out_of_steps and program.run(run.schedule, run.steps) == run
}

test "a switch that's refused says which step and thread it was for" {
  program = compile_lines("shared x = 0;thread a, b, c;x = 1;end")
  _ = program.run(:switches([Switch { step: 2, thread: 0 }])) catch refusal {
    expect "{refusal}" == "the schedule can't give step 2 to thread 0"
    return
  }

  panic("a has finished by then")
}
