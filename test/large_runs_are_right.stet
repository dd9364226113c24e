// Runs large programs on the built machine, checks the answers, and prints how long each took.

import atomicity { compile }

import ./programs { thread_names }
import ./tools { measure }

// Each thread adds to a count `rounds` times, with `gap` between its read and its write.
fn counters(threads: Int, rounds: Int, gap: Str = "") -> Text {
  """
    shared count = 0
    mutex guard
    thread {thread_names(threads)}
      local left = {rounds}
      while left > 0
        atomic add
          lock guard
          local seen = count
          {gap}
          count = seen + 1
          unlock guard
        end
        left = left - 1
      end
    end
    """
}

fn main() {
  _ = measure("ten million steps", () => {
    run = compile(counters(8, 250_000)).run(:random(1))
    run.steps == 10_000_000 and run.violations.is_empty() and run.values["count"] == 2_000_000
  })

  _ = measure("the most threads", () => {
    run = compile(counters(65_536, 1)).run(:switches([]))
    run.ending == :finished and run.violations.is_empty() and run.values["count"] == 65_536
  })

  _ = measure("the most threads, at random", () => {
    run = compile(counters(65_536, 1)).run(:random(1))
    run.ending == :finished and run.violations.is_empty() and run.values["count"] == 65_536
  })

  _ = measure("the most threads, each awaiting a pool of one", () => {
    pooled = counters(65_536, 1).replace("atomic add", "await count == 0\natomic add")
    run = compile(pooled.replace("unlock guard", "count = 0\nunlock guard")).run(:switches([]))
    run.ending == :finished and run.violations.is_empty() and run.steps == 7 * 65_536
  })

  _ = measure("the most threads, all left waiting", () => {
    run = compile(counters(65_536, 1, "await count < 0")).run(:random(1))
    run.ending == :deadlocked and run.wait_reports().size == 65_536
  })

  _ = measure("a report for each of many violations", () => {
    run = compile(counters(8, 10_000, "unlock guard\nlock guard"))
      .run(:random(1), kept_per_line: Int.max_value())
    run.reports().size > 10_000 and run.trace().count("closes a cycle") == run.violations.size
  })

  _ = measure("a search of as many runs as the default allows", () => {
    compile(counters(4, 5)).search() == :gave_up
  })

  // Every section is open and leads to all those after it, which is the graph's worst case.
  _ = measure("a cycle through a thousand open sections", () => {
    var checker = atomicity.Checker<u8>.new(1000)
    for thread in 0..1000 {
      checker.begin(u16(thread))
      _ = checker.read(u16(thread), u64(thread), 0)
      _ = checker.write(u16(thread), u64(thread + 1), 0)
    }

    checker.read(0, 1000, 0)?.edges.size == 1000
  })
}
