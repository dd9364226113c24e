// Checks that a sweep's memory doesn't grow with the runs that it has made.

import atomicity { Limits, Program, SweepVerdict }
import random

import ./programs { compile_lines, crossing, rounds }
import ./tools { measure, peak }

fn check(title: Str, program: Program, max_runs: Size, expected: SweepVerdict, allowed: Int) {
  cost = measure("{title}, allowed {max_runs} runs", () => {
    program.sweep(Limits { max_runs }) == expected
  })

  cost.expect_time_under(10s)
  cost.expect_peak_under(allowed)
}

// Two threads cross a table, but one first has to get through `lead` with the help of others.
fn helped_crossing(size: Int, lead: Str, helpers: [Text]) -> Program {
  var lines = "shared p = 0;shared q = 0;{crossing(size, lead)}"
  for at, body in helpers { lines.add(";thread helper{at};{body};end") }
  compile_lines(lines)
}

// The lead is a relay in a drawn order, so that it has no pattern which would make it cheap to
// keep.
fn drawn_crossing(seed: Int, size: Int) -> Program {
  var rng = random.new(seed)
  var bodies = List.filled(rng.between(2, 12), Text(""))
  legs = rng.between(500, 1000)
  for leg in 0..legs {
    work = "q = 1;".repeat(rng.below(4))
    bodies[rng.below(bodies.size)].add("await p == {leg};{work}p = {leg + 1};")
  }

  helped_crossing(size, "{bodies[0]}await p == {legs}", bodies[1..])
}

fn main() {
  // Once a sweep has made a few runs, hundreds more may not raise the peak much.
  for seed in 0..6 {
    (title, program) = ("the relay of seed {seed}", drawn_crossing(seed, 800))
    check(title, program, 3, :gave_up, 10_000_000)
    check(title, program, 100_000, :serializable(801), peak() + 1_000_000)
  }

  (lead, helper) = (rounds(1000, "p = i;await q == i"), rounds(1000, "await p == i;q = i"))
  long = helped_crossing(2000, lead, [helper])
  check("a long table", long, 1000, :gave_up, 10_000_000)
  check("a long table", long, 100_000, :serializable(2001), 10_000_000)
}
