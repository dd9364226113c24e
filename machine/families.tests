// Compares the families that are found with those that trying each thread at each step finds.

import random

import ../checker/conflict { Thread }
import ./kinship { family_of }
import ./listing
import ./machine { Machine }
import ./plan { Move, expect_way_back }
import ./rows { Row, row_of, rows_of }
import ./samples { compile_lines }

// Returns every family that the machine can go on to. Two schedules of one family leave it in the
// same state, so `seen` saves going on from both.
fn plain_families(
  code: Code,
  machine: Machine,
  schedule: [Row],
  edit seen: Set<List<Int>>,
) -> List<List<Int>> {
  family = family_of(schedule)
  if not seen.add(family) { return [] }
  if machine.ready().is_empty() { return [family] }

  var found = List<List<Int>>()
  for thread in machine.ready().list() {
    var next = copy machine
    row = row_of(listing.row(code, next.step(Thread(thread))).join(" "))
    found.append(plain_families(code, next, schedule + [row], edit seen))
  }

  found
}

// Expects one run for each family, and returns how many there are.
fn checked_count(lines: Str) -> Int {
  code = compile_lines(lines)
  var families = Families.new(code), found = List<List<Int>>(), seen = Set<List<Int>>()
  var plans = List<List<Move>>()
  loop {
    schedule = families.schedule()
    var runner = Runner.new(code, schedule, 1000)
    timeline = Timeline.of(edit runner)
    found.push(family_of(rows_of(runner.finish().trace())))
    expect_way_back(families.plan, timeline, edit plans)
    if not families.advance(timeline) { break }
  }

  expect found.sorted() == plain_families(code, Machine.new(code), [], edit seen).sorted()
  found.size
}

fn program_of(bodies: [Text]) -> Text {
  var lines = "shared x = 0;shared y = 0;mutex m;mutex n"
  for at, body in bodies { lines.add(";thread t{at};local v = 0;{body};end") }
  lines
}

// The threads are separated by bars.
fn count(threads: Str) -> Int {
  checked_count(program_of(threads.split('|').map(it => "{it}")))
}

test count {
  "x = 1|y = 1|lock m"              => 1
  "x = 1|x = 2|x = 3"               => 6
  "x = 1|v = x|v = x|v = x"         => 8
  "v = x|v = x|v = x|x = 1"         => 8
  "v = x|x = 1|v = x|x = 2"         => 18
  "lock m|lock m|lock m"            => 3
  "lock m;lock n|lock n;lock m"     => 3
  "await x|x = 1;x = 0;x = 1;x = 0" => 3
  "x = 1|await x == 0|await x == 0" => 4
  "x = 1|await y;v = x|v = x;y = 1" => 3
}

test "threads that look back over the same writes each find their own races" {
  (one, other) = (each(0..=3), each(1..=4))
  lead = each("", "await y;", "v = x;")
  _ = count(
    "x = 1;x = 2;x = 2;y = 1;x = 1;x = 2;x = 2;x = 3|{lead}await x == {one}|await x == {other}"
  )
}

// These are short and collide often. Each capital stands for a name or a number that's drawn.
const pieces: List<Text> = [
  "A = N",
  "A = N",
  "v = A",
  "v = A",
  "A = B + 1",
  "await A == N",
  "await A != v",
  "await A < 2",
  "await 1 / (A - 1)",
  "if A == N;B = 2;end",
  "if A;v = B;end",
  "lock M;A = N;unlock M",
  "lock M;v = A;unlock M",
  "lock M",
  "unlock M",
  "while v == 0;v = A + 1;end",
]

fn draw_piece(edit rng: random.Rng) -> Text {
  pieces[rng.below(pieces.size)]
    .replace("A", if rng.chance(0.6) { "x" } else { "y" })
    .replace("B", if rng.chance(0.5) { "x" } else { "y" })
    .replace("M", if rng.chance(0.7) { "m" } else { "n" })
    .replace("N", "{rng.below(3)}")
}

// Shares `size` pieces among two to five threads.
fn draw_tangle(seed: Int, size: Int) -> Text {
  var rng = random.new(seed)
  var bodies = List.filled(rng.between(2, 5), Text(""))
  for at in 0..size { bodies[at % bodies.size].add("{draw_piece(edit rng)};") }
  program_of(bodies)
}

test "each family of a drawn program is found once" (seed: Int) {
  _ = checked_count(draw_tangle(seed, 5))
}

test "so is each family of larger programs, and plenty of those have many" {
  set_time_limit(120s)
  counts = List.filled_by(500, seed => checked_count(draw_tangle(seed, 8)))
  expect counts.count(it => it > 50) > 30
}
