// Checks that threads which can't take a step add little to the cost of the others' steps, whatever
// has stopped them and however the program is run.

import atomicity { Limits, Program }

import ./programs { thread_names }
import ./tools { Cost, measure }

const rounds = 1_000_000

// Whichever thread gets the mutex first goes around the loop `rounds` times.
const work = """
  lock guard
  local left = rounds
  while left > 0
    left = left - 1
  end
  rounds = 0
  unlock guard
  """

table Idleness | body: Str {
  finished     | ""
  crashed      | "local never = 1 / 0"
  waiting      | work
  awaiting     | "await rounds == 0"
  watching     | "await progress == 1"
}

type Way = in_turns | at_random | in_a_search | in_a_sweep

fn crowd(size: Int, idleness: Idleness) -> Program {
  // Those that watch are waiting on a variable that changes each time around the loop.
  pass = "left = left - 1"
  job = work.replace(pass, if idleness is :watching { "progress = left\n{pass}" } else { pass })
  atomicity.compile("""
    shared rounds = {rounds}
    shared progress = 0
    mutex guard
    thread worker
      {job}
    end
    thread {thread_names(size)}
      {idleness.body}
    end
    """)
}

fn cost_of(size: Int, idleness: Idleness, way: Way) -> Cost {
  (program, limits) = (crowd(size, idleness), Limits { max_runs: 1, max_steps: rounds })
  measure("{size} {idleness}, {way}", () => match way {
    :in_turns => program.run(:switches([])).steps > rounds
    :at_random => program.run(:random(1)).steps > rounds
    :in_a_search => program.search(limits) is :unfinished(_)
    :in_a_sweep => program.sweep(limits) is :unfinished(_, _)
  })
}

fn main() {
  for idleness in Idleness.all {
    for way in Way.all {
      (crowded, with_one) = (cost_of(2000, idleness, way), cost_of(1, idleness, way))
      crowded.expect_time_under(with_one.time * 10)
    }
  }
}
