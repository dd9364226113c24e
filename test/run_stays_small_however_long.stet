// Checks that a run's memory doesn't grow with its length, whatever its threads keep doing and
// however it's run. Every load is first run briefly, and no long run may then raise the peak much.

import atomicity { Limits, Run }

import ./programs { compile_lines, thread_names }
import ./tools { Cost, measure, peak }

const short_run = 100_000
const long_run = 4_000_000

// Keeping even a byte for each step would take more than this.
const allowance = 1_000_000

// Going around a loop ends a turn, so this lets others in even when the threads take turns.
const pause = "if 1;local wait = 1;while wait;wait = 0;end;end"

const lost_update = "atomic s;local seen = x;{pause};x = seen + 1;end"

// Each of the threads repeats `body` forever.
table Load         | threads: Int | body: Str {
  racing           | 2            | lost_update
  crowded          | 32           | lost_update
  on_several_lines | 4            | "atomic s;x = y + 1;{pause};y = x + 1;{pause};x = x + y % 2;end"
  in_one_section   | 4            | "atomic s;while 1;x = x + 1;end;end"
  locked           | 4            | "lock m;{lost_update};unlock m"
  only_reading     | 4            | "atomic s;while x == y;end;end"
  taking_tickets   | 4            | "lock m;local turn = x;x = turn + 1;unlock m;await y == turn;y = turn + 1"
  beside_a_crash   | 4            | "{lost_update};atomic t;y = y + 1;local n = 1 / (y - 9);end"
}

type Way = in_turns | at_random | in_a_search

fn run_of(load: Load, way: Way, max_steps: Size) -> Run {
  threads = "thread {thread_names(load.threads)};while 1;{load.body};end;end"
  program = compile_lines("shared x = 0;shared y = 0;mutex m;{threads}")
  match way {
    :in_turns => program.run(:switches([]), max_steps)
    :at_random => program.run(:random(1), max_steps)
    :in_a_search => match program.search(Limits { max_runs: 1, max_steps }) {
      :flagged(shown) | :unfinished(shown) => shown
      :gave_up | :serializable(_) => panic("no load ever finishes")
    }
  }
}

fn cost_of(load: Load, way: Way, steps: Size) -> Cost {
  measure("{load}, {way}, {steps} steps", () => run_of(load, way, steps).steps == steps)
}

fn main() {
  for load in Load.all {
    for way in Way.all { _ = cost_of(load, way, short_run) }
  }

  // The long runs share one allowance, so it also catches growth that's spread over several.
  limit = peak() + allowance
  for load in Load.all {
    for way in Way.all { cost_of(load, way, long_run).expect_peak_under(limit) }
  }
}
