// What a sweep clears and finds, with no known lines.

import atomicity { Limits, compile }

import ../test/programs { compile_lines, copies, thread_names }
import ./samples { handoff, pulse, stuck }

const rounds = """
  shared c = 0
  mutex m
  thread t0, t1, t2, t3
    local i = 0
    while i < 2
      atomic bump
        lock m
        c = c + 1
        unlock m
      end
      i = i + 1
    end
  end
  """

test "a sweep clears a sound counter that a search gives up on" {
  set_time_limit(120s)
  expect compile(rounds).sweep() == :serializable(2520)
  expect compile(rounds).search() == :gave_up
  expect compile(rounds.replace(", t3", "").replace("i < 2", "i < 3")).sweep()
    == :serializable(1680)
}

test "a sweep needs just as many runs as there are families, and as many steps as they take" {
  set_time_limit(120s)
  program = compile(rounds)
  expect program.sweep(Limits { max_runs: 2520, max_steps: 40 }) == :serializable(2520)
  expect program.sweep(Limits { max_runs: 2519 }) == :gave_up
  expect program.sweep(Limits { max_steps: 39 }) is :unfinished(run, false)
    and run.ending == :out_of_steps
}

test "forty threads that never interfere have one family" {
  loner = "shared c@ = 0;mutex m@;thread t@;atomic s;lock m@;c@ = c@ + 1;unlock m@;end;end"
  readers = "shared x = 0;thread {thread_names(40)};atomic s;local v = x + x;end;end"
  expect compile_lines(each(copies(40, loner), readers)).sweep() == :serializable(1)
}

const buried_bug = """
  shared x = 0
  shared y = 0
  shared p = 0
  shared q = 0
  thread a
    local i = 0
    while i < 500
      p = p + 1
      i = i + 1
    end
    x = 1
    x = 0
    y = 1
  end
  thread b
    local i = 0
    while i < 500
      q = q + 1
      i = i + 1
    end
    if x == 1
      atomic twice
        local v = y + y
      end
    end
  end
  """

test "a sweep finds a bug behind thousands of steps that don't matter, and it can be repeated" {
  program = compile(buried_bug)
  :flagged(run) = program.sweep() else panic("y can change between its two reads")
  expect run.violation_count == 1 and run.reports()[0].starts_with("b's twice did not")

  again = program.run(run.schedule, run.steps)
  expect again.reports() == run.reports() and again.trace() == run.trace()
  expect program.sweep() == :flagged(run)

  unmarked = buried_bug.replace("atomic twice\n", "").replace("y + y\n    end", "y + y")
  expect compile(unmarked).sweep() == :serializable(5)
}

test "a sweep clears a handoff" { expect compile(handoff).sweep() == :serializable(1) }

const pool = """
  shared free = 1
  mutex m
  thread t0, t1, t2
    local got = 0
    while got == 0
      await free > 0
      atomic take
        lock m
        if free > 0
          free = free - 1
          got = 1
        end
        unlock m
      end
    end
    atomic give
      lock m
      free = free + 1
      unlock m
    end
  end
  """

test "a pool is cleared, unless it awaits inside its section" {
  expect compile(pool).sweep() == :serializable(162)

  pair = pool.replace(", t2", "")
  expect compile(pair).sweep() == :serializable(6) and compile(pair).search() == :serializable(394)

  inside = pair.replace("await free > 0\n    atomic take", "atomic take\n    await free > 0")
  expect compile(inside).sweep() is :flagged(_)
}

test "a sweep shows a deadlock, and goes on past it to find a violation" {
  expect compile(stuck).sweep() == :unfinished(compile(stuck).run(:switches([])), true)

  looking = stuck
    .replace("await go", "atomic look\nawait go\nlocal v = go\nend")
    .replace("go = 1\n  unlock m", "go = 1\nunlock m\ngo = 2")
  expect compile(looking).run(:switches([])).ending == :deadlocked
  expect compile(looking).sweep() is :flagged(_)
}

test "a sweep never clears a thread that spins" {
  spinning = compile(pulse.replace("await f", "while f == 0\nend"))
  expect spinning.sweep(Limits { max_steps: 100 }) is :unfinished(run, false)
    and run.ending == :out_of_steps
}
