// Looks past known violations in many runs on the built machine, and checks that passing over them
// takes no memory, and that a long list of lines takes little time.

import atomicity { Limits }

import ./tools { measure }

fn check(title: Str, max_growth: Int, is_right: fn() -> Bool) {
  cost = measure(title, is_right)
  cost.expect_time_under(30s)
  cost.expect_growth_within(max_growth)
}

// Every access is locked, but nearly every run loses an increment on line 9.
const leaky = """
  shared c = 0
  mutex m
  thread t0, t1, t2, t3, t4
    atomic bump
      lock m
      local seen = c
      unlock m
      lock m
      c = seen + 1
      unlock m
    end
  end
  """

fn main() {
  program = atomicity.compile(leaky)

  // There are 113,400 families, so keeping even 20 bytes for each would take more than this.
  check("a sweep of every family", 2_000_000, () => {
    program.sweep(Limits { max_runs: 113_400 }, [9]) == program.sweep()
      and program.sweep(Limits { max_runs: 113_399 }, [9]) == :gave_up
  })

  check("a search of as many runs as the default allows", 50_000_000, () => {
    program.search(known_lines: [9]) == :gave_up
  })

  // Going through the list for each run would be 200 billion comparisons.
  many = List.filled_by(2_000_000, at => 2_000_000 - at)
  check("two million known lines", 200_000_000, () => {
    program.search(known_lines: many) == :gave_up and program.sweep(known_lines: many) == :gave_up
  })
}
