// Checks that threads which can't take a step add little to the cost of the others' steps.

import atomicity { Program }
import unix { Process }

data TooSlow { title: Text, ratio: Int }

// Whichever worker gets the mutex first takes two million steps, and any others wait for it.
fn program(workers: Int) -> Program {
  atomicity.compile("""
    shared rounds = 2000000
    mutex guard
    thread {List.filled_by(workers, n => "w{n}").join(", ")}
      lock guard
      local left = rounds
      while left > 0
        left = left - 1
      end
      rounds = 0
      unlock guard
    end
    """)
}

// This is the processor's time, which other work on the machine hardly changes.
fn used_micros() -> Int {
  :ok(user, system, _) = Process.resource_usage() else panic("a process can see what it has used")
  user + system
}

fn micros_to_run(program: Program) -> Int {
  start = used_micros()
  if program.run(:random(1)).steps < 2_000_000 { panic("the worker didn't finish") }
  used_micros() - start
}

fn main() {
  ratio = micros_to_run(program(2000)) / micros_to_run(program(1))
  Console.print("waiting threads: {ratio} times as long")
  if ratio >= 10 { fail TooSlow { title: "waiting threads", ratio } }
}
