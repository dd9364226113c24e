// Runs threads that race forever, and checks what the run counts and the memory that it takes.

import atomicity { LineCount }
import unix { Process }

data Miscounted { threads: Int, count: Int, kept: Int }
data TooLarge { threads: Int, bytes: Int }

fn race(threads: Int) -> Text {
  """
    shared c = 0
    thread {List.filled_by(threads, n => "t{n}").join(", ")}
      while 1
        atomic bump
          c = c + 1
        end
      end
    end
    """
}

fn main() {
  for (threads, count) in [(2, 972_762), (8, 2_395_460)] {
    run = atomicity.compile(race(threads)).run(:random(1), 10_000_000)
    if run.ending != :out_of_steps { panic("the race never ends") }
    if (run.violation_count, run.violations.size) != (count, 100)
        or run.line_counts != [LineCount { line: 5, count }] {
      fail Miscounted { threads, count: run.violation_count, kept: run.violations.size }
    }

    :ok(_, _, bytes) = Process.resource_usage() else panic("a process can see what it has used")
    Console.print("{threads} threads: a peak of {bytes} bytes")
    if bytes >= 50_000_000 { fail TooLarge { threads, bytes } }
  }
}
