// Checks that a sweep's memory doesn't grow with the runs that it has made.

import atomicity { Limits, Program, SweepVerdict }
import random
import unix { Process }

data Unexpected { title: Text }
data TooCostly { title: Text, ms: Int, bytes: Int }

// Returns the processor's time so far, and the most memory that has been used.
fn usage() -> (Int, Int) {
  :ok(user, system, bytes) =
    Process.resource_usage() else panic("a process can see what it has used")
  ((user + system) / 1000, bytes)
}

fn check(title: Str, program: Program, max_runs: Size, expected: SweepVerdict, allowed: Int) {
  start = usage().0
  if program.sweep(Limits { max_runs }) != expected { fail Unexpected { title } }

  (ms, bytes) = (usage().0 - start, usage().1)
  Console.print("{title}, allowed {max_runs} runs: {ms} ms, and the peak is {bytes} bytes")
  if ms >= 10_000 or bytes >= allowed { fail TooCostly { title, ms, bytes } }
}

// Two threads write a table from opposite ends, and may meet anywhere. But `down` first has to get
// through `lead`, with the help of other threads.
fn crossing(size: Int, lead: Str, helpers: [Text]) -> Program {
  cells = List.filled_by(size, n => "x{n}")
  var lines = "{cells.map(it => "shared {it} = 0").join(";")};shared p = 0;shared q = 0;"
    + "thread up;{cells.map(it => "{it} = 1").join(";")};end;"
    + "thread down;{lead};{cells.reversed().map(it => "{it} = 2").join(";")};end"
  for at, body in helpers { lines.add(";thread helper{at};{body};end") }
  atomicity.compile(lines.replace(";", "\n"))
}

// The lead is a relay in a drawn order, so that it has no pattern which would make it cheap to
// keep.
fn drawn_crossing(seed: Int, size: Int) -> Program {
  var rng = random.new(seed)
  var bodies = List.filled(rng.between(2, 12), Text(""))
  legs = rng.between(500, 1000)
  for leg in 0..legs {
    work = "q = 1;".repeat(rng.below(4))
    bodies[rng.below(bodies.size)].add("await p == {leg};{work}p = {leg + 1};")
  }

  crossing(size, "{bodies[0]}await p == {legs}", bodies[1..])
}

fn main() {
  // Once a sweep has made a few runs, hundreds more may not raise the peak much.
  for seed in 0..6 {
    (title, program) = ("the relay of seed {seed}", drawn_crossing(seed, 800))
    check(title, program, 3, :gave_up, 10_000_000)
    check(title, program, 100_000, :serializable(801), usage().1 + 1_000_000)
  }

  rounds = "local i = 0;while i < 1000;i = i + 1"
  long = crossing(2000, "{rounds};p = i;await q == i;end", ["{rounds};await p == i;q = i;end"])
  check("a long table", long, 1000, :gave_up, 10_000_000)
  check("a long table", long, 100_000, :serializable(2001), 10_000_000)
}
