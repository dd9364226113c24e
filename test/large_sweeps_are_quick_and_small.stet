// Sweeps large programs on the built machine, and checks their answers, their time and their
// memory.

import atomicity { Limits, SweepVerdict }

import ./programs { compile_lines, copies, crossing, thread_names }
import ./tools { measure }

// Keeping even 20 bytes for each run of the longest sweeps would take more than this.
const allowance = 2_000_000

fn check(
  title: Str,
  lines: Str,
  expected: SweepVerdict,
  max_time: Duration = 60s,
  max_growth: Int = allowance,
) {
  program = compile_lines(lines)
  cost = measure(title, () => program.sweep(Limits { max_runs: 200_000 }) == expected)
  cost.expect_time_under(max_time)
  cost.expect_growth_within(max_growth)
  cost.expect_peak_under(50_000_000)
}

fn counter(threads: Int, rounds: Int) -> Text {
  "shared c = 0;mutex m;thread {thread_names(threads)};local i = 0;while i < {rounds};"
    + "atomic bump;lock m;c = c + 1;unlock m;end;i = i + 1;end;end"
}

const loner = "shared c@ = 0;mutex m@;thread own@;atomic s;lock m@;c@ = c@ + 1;unlock m@;end;end"
const handoff = "shared f@ = 0;thread taker@;await f@;end;thread giver@;f@ = 1;end"

fn readers(count: Int) -> Text {
  "shared x = 0;thread {thread_names(count)};atomic s;local v = x + x;end;end"
}

fn main() {
  check("five threads of two rounds", counter(5, 2), :serializable(113_400))
  check("more families than are allowed", counter(4, 5), :gave_up)

  // The first step races with the last, which comes after every order of the others. A sweep that
  // saved races for later would keep one for each of those 8! orders.
  joined = "shared x = 0;shared done = 0;mutex m;thread first;x = 1;end;"
    + "thread {thread_names(8)};lock m;done = done + 1;unlock m;end;thread last;await done == 8;x = 2;end"
  check("a race across a join", joined, :serializable(2 * 40_320))

  writer = "shared x = 0;thread writer;x = 1;end;thread {thread_names(16)};local v = x;end"
  check("sixteen readers around a write", writer, :serializable(1 << 16))

  // Each race that's reversed takes in all the steps of the one before it.
  check("two threads that cross", crossing(1500), :serializable(1501))

  check("forty loners", copies(40, loner), :serializable(1), 1s)
  check("forty readers", readers(40), :serializable(1), 1s)
  check("forty handoffs", copies(40, handoff), :serializable(1), 1s)
  check("a counter among loners", "{counter(4, 2)};{copies(40, loner)}", :serializable(2520), 5s)

  // These take all the steps that the default allows, and their memory is that of one run.
  check("2,500 loners", copies(2500, loner), :serializable(1), 1s, 30_000_000)
  check("5,000 readers", readers(5000), :serializable(1), 1s, 30_000_000)
  check("5,000 handoffs", copies(5000, handoff), :serializable(1), 1s, 30_000_000)
}
