// Runs threads that race forever, as a server's workers might, and checks the memory that it takes.

import atomicity
import unix { Process }

data TooLarge { threads: Int, bytes: Int }

fn race(threads: Int) -> Text {
  """
    shared c = 0
    thread {List.filled_by(threads, n => "t{n}").join(", ")}
      while 1
        atomic bump
          c = c + 1
        end
      end
    end
    """
}

fn main() {
  for threads in [2, 8] {
    run = atomicity.compile(race(threads)).run(:random(1), 10_000_000)
    if run.ending != :out_of_steps { panic("the race never ends") }

    :ok(_, _, bytes) = Process.resource_usage() else panic("a process can see what it has used")
    Console.print("{threads} threads: a peak of {bytes} bytes")
    if bytes >= 50_000_000 { fail TooLarge { threads, bytes } }
  }
}
