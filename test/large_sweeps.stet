// Sweeps large programs on the built machine, and checks their answers, their time and their
// memory.

import atomicity { Limits, SweepVerdict }
import unix { Process }

data Unexpected { title: Text }
data TooCostly { title: Text, ms: Int, bytes: Int }

// Keeping even 20 bytes for each run of the longest sweeps would take more than this.
const allowance = 2_000_000

// Returns the processor's time so far, and the most memory that has been used.
fn usage() -> (Int, Int) {
  :ok(user, system, bytes) =
    Process.resource_usage() else panic("a process can see what it has used")
  ((user + system) / 1000, bytes)
}

fn check(
  title: Str,
  lines: Str,
  expected: SweepVerdict,
  max_ms: Int = 60_000,
  max_growth: Int = allowance,
) {
  program = atomicity.compile(lines.replace(";", "\n"))
  before = usage()
  if program.sweep(Limits { max_runs: 200_000 }) != expected { fail Unexpected { title } }

  after = usage()
  (ms, bytes) = (after.0 - before.0, after.1)
  Console.print("{title}: {ms} ms, and the peak has grown from {before.1} to {bytes} bytes")
  if ms > max_ms or bytes - before.1 > max_growth or bytes >= 50_000_000 {
    fail TooCostly { title, ms, bytes }
  }
}

fn names(count: Int) -> Text { List.filled_by(count, n => "t{n}").join(", ") }

// Each copy has its own number in place of every `@`.
fn copies(count: Int, lines: Str) -> Text {
  List.filled_by(count, n => lines.replace("@", "{n}")).join(";")
}

fn counter(threads: Int, rounds: Int) -> Text {
  "shared c = 0;mutex m;thread {names(threads)};local i = 0;while i < {rounds};"
    + "atomic bump;lock m;c = c + 1;unlock m;end;i = i + 1;end;end"
}

const loner = "shared c@ = 0;mutex m@;thread own@;atomic s;lock m@;c@ = c@ + 1;unlock m@;end;end"
const handoff = "shared f@ = 0;thread taker@;await f@;end;thread giver@;f@ = 1;end"

fn readers(count: Int) -> Text {
  "shared x = 0;thread {names(count)};atomic s;local v = x + x;end;end"
}

fn main() {
  check("five threads of two rounds", counter(5, 2), :serializable(113_400))
  check("more families than are allowed", counter(4, 5), :gave_up)

  // The first step races with the last, which comes after every order of the others. A sweep that
  // saved races for later would keep one for each of those 8! orders.
  joined = "shared x = 0;shared done = 0;mutex m;thread first;x = 1;end;"
    + "thread {names(8)};lock m;done = done + 1;unlock m;end;thread last;await done == 8;x = 2;end"
  check("a race across a join", joined, :serializable(2 * 40_320))

  writer = "shared x = 0;thread writer;x = 1;end;thread {names(16)};local v = x;end"
  check("sixteen readers around a write", writer, :serializable(1 << 16))

  // Each race that's reversed takes in all the steps of the one before it.
  upward = List.filled_by(1500, n => "x{n} = 1")
  crossing = "{copies(1500, "shared x@ = 0")};thread up;{upward.join(";")};end;"
    + "thread down;{upward.reversed().join(";")};end"
  check("two threads that cross", crossing, :serializable(1501))

  check("forty loners", copies(40, loner), :serializable(1), max_ms: 1000)
  check("forty readers", readers(40), :serializable(1), max_ms: 1000)
  check("forty handoffs", copies(40, handoff), :serializable(1), max_ms: 1000)
  check("a counter among loners", "{counter(4, 2)};{copies(40, loner)}", :serializable(2520), 5000)

  // These take all the steps that the default allows, and their memory is that of one run.
  check("2,500 loners", copies(2500, loner), :serializable(1), 1000, 30_000_000)
  check("5,000 readers", readers(5000), :serializable(1), 1000, 30_000_000)
  check("5,000 handoffs", copies(5000, handoff), :serializable(1), 1000, 30_000_000)
}
