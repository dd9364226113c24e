// Checks that the runs which a search is allowed, and never makes, take no memory.

import atomicity { Limits, LineCount, Switch }
import unix { Process }

data Unexpected { title: Text }
data TooLarge { title: Text, bytes: Int }

fn peak_bytes() -> Int {
  :ok(_, _, bytes) = Process.resource_usage() else panic("a process can see what it has used")
  bytes
}

const late = """
  shared x = 0
  thread a, b, c, d, e, f, g, h
    local i = 0
    while i < 150
      i = i + 1
    end
    atomic add
      x = x + 1
    end
  end
  """

fn check_late(max_runs: Size) {
  title = "a late race, allowed {max_runs} runs"
  :flagged(run) = atomicity.compile(late).search(Limits { max_runs }) else fail Unexpected { title }
  is_right = run.schedule == :switches([Switch { step: 1202, thread: 1 }])
    and run.steps == 1216
    and run.line_counts == [LineCount { line: 8, count: 1 }]
  if not is_right { fail Unexpected { title } }

  bytes = peak_bytes()
  Console.print("{title}: the peak is {bytes} bytes")
  if bytes >= 10_000_000 { fail TooLarge { title, bytes } }
}

fn main() {
  for max_runs in [10_000, 10_000_000, 100_000_000, Size.largest()] { check_late(max_runs) }
}
