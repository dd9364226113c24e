// Checks that the runs which a search is allowed, and never makes, take no memory.

import atomicity { Limits, LineCount, Program, Switch }
import unix { Process }

data Unexpected { title: Text }
data TooLarge { title: Text, bytes: Int }

// Returns the most memory that the process has used so far.
fn checked_peak(title: Str, allowed: Int = 10_000_000) -> Int {
  :ok(_, _, bytes) = Process.resource_usage() else panic("a process can see what it has used")
  Console.print("{title}: the peak is {bytes} bytes")
  if bytes >= allowed { fail TooLarge { title, bytes } }
  bytes
}

const late = """
  shared x = 0
  thread a, b, c, d, e, f, g, h
    local i = 0
    while i < 150
      i = i + 1
    end
    atomic add
      x = x + 1
    end
  end
  """

fn check_late(max_runs: Size) {
  title = "a late race, allowed {max_runs} runs"
  :flagged(run) = atomicity.compile(late).search(Limits { max_runs }) else fail Unexpected { title }
  is_right = run.schedule == :switches([Switch { step: 1202, thread: 1 }])
    and run.steps == 1216
    and run.line_counts == [LineCount { line: 8, count: 1 }]
  if not is_right { fail Unexpected { title } }
  _ = checked_peak(title)
}

// Two threads go around a loop `delay` times and then race, among bystanders that never stop. So
// nearly every step of every run could be given to any thread.
fn race(delay: Int, bystanders: Int) -> Program {
  names = List.filled_by(bystanders, n => "t{n}").join(", ")
  lines = "shared x = 0;thread a, b;local i = 0;while i < {delay};i = i + 1;end;"
    + "atomic add;x = x + 1;end;end;thread {names};while 1;end;end"
  atomicity.compile(lines.replace(";", "\n"))
}

// Finds a limit that's just enough. No higher one may then change the answer, or raise the peak.
fn check_race(delay: Int, bystanders: Int, max_steps: Size) {
  program = race(delay, bystanders)
  var limits = Limits { max_runs: 1, max_steps }
  while program.search(limits) is not :flagged(_) { limits.max_runs *= 2 }

  title = "a race after {delay} rounds, with {bystanders} bystanders and {max_steps} steps"
  (expected, before) = (program.search(limits), checked_peak(title))
  for max_runs in [1_000_000, Size.largest()] {
    if program.search(Limits { max_runs, max_steps }) != expected { fail Unexpected { title } }
    _ = checked_peak("{title}, allowed {max_runs} runs", before + 1_000_000)
  }
}

fn main() {
  for max_steps in [3000, 10_000] {
    for (delay, bystanders) in [(0, 1), (50, 1), (1, 20), (0, 2000)] {
      check_race(delay, bystanders, max_steps)
    }
  }

  for max_runs in [10_000, 10_000_000, 100_000_000, Size.largest()] { check_late(max_runs) }
}
