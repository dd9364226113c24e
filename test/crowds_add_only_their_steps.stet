// Checks that a crowd of threads which add no families only adds its own steps to a sweep's time.

import atomicity { Limits, Program }

import ./programs { compile_lines, copies, rounds }
import ./tools { measure }

fn for_each_worker(lines: Str) -> Text { copies(1000, lines) }

// Four threads that share a counter make 2,520 families. A boss and its workers add none.
fn crowd(boss: Str, worker: Str, declarations: Str = "") -> Program {
  bump = "lock m;c = c + 1;unlock m"
  compile_lines(
    "shared c = 0;shared g = 0;shared ready = 0;shared size = 1;mutex m;{declarations};"
      + "thread a, b, d, e;{bump};{bump};end;thread boss;{boss};end;"
      + for_each_worker("thread w@;{worker};end")
  )
}

fn check_whole(title: Str, program: Program) {
  measure(title, () => program.sweep() == :serializable(2520)).expect_time_under(10s)
}

// A sweep runs each schedule about twice, and records it. Finding the next may not cost much more.
fn check_against_runs(title: Str, program: Program) {
  max_runs = 200
  alone = measure("{title}, the runs alone", () => {
    // A sweep would stop at a longer run.
    List.filled_by(max_runs, _ => program.run(:switches([])).steps).all(steps => steps <= 10_000)
  })

  swept = measure("{title}, swept", () => {
    program.sweep(Limits { max_runs }) is :gave_up | :unfinished(_, false)
  })

  swept.expect_time_under(alone.time * 15)
}

// The ways in which workers can wait while the boss counts g up to 3,000.
table Waiting        | worker: Str {
  for_a_flag         | "await ready"
  for_the_last_value | "await g >= 3000"
  forever            | "await g < 0"
  after_another_step | "local n = size;await g == 3000"
  in_mixed_groups    | "local k = @ % 5;await g + k == 3000 + k"
  some_forever       | "local k = @ % 2;await g == 3000 + k"
}

// The ways in which thousands of steps can come before each worker's next one.
fn check_long_pasts() {
  flags = "shared f0 = 0;{for_each_worker("shared f^ = 0")}"
  setup = "size = 2;{for_each_worker("f@ = 0")};{rounds(4000)};ready = 1;f0 = 1"
  reader = "await ready;local n = size"
  check_against_runs("reading a setting", crowd(setup, reader, flags))
  check_against_runs("reading a job each", crowd(setup, "await f0;local n = f@", flags))
  check_against_runs("waking one another", crowd(setup, "await f@;f^ = size", flags))

  counting = rounds(3000, "g = i")
  check_against_runs("reading a busy variable", crowd(counting, "await g == 3000;local n = g"))

  helped = "size = 2;{rounds(1200, "g = i;await h == i")};ready = 1"
  helper = "shared h = 0;thread helper;{rounds(1200, "await g == i;h = i")};end"
  check_against_runs("after two threads' setup", crowd(helped, reader, helper))

  barriers = "{for_each_worker("await f@ == 1")};g = 1;{for_each_worker("await f@ == 2")};ready = 1"
  check_against_runs("after barriers", crowd(barriers, "f@ = 1;await g;f@ = 2;{reader}", flags))
}

fn main() {
  check_long_pasts()
  for way in Waiting.all {
    check_against_runs("waiting {way}", crowd("{rounds(3000, "g = i")};ready = 1", way.worker))
  }

  check_whole("a busy variable", crowd("{rounds(4000, "g = i")};ready = i", "await g == 4000"))
  check_whole("a long setup", crowd("{rounds(7000)};ready = 1", "await ready;local n = size"))
}
