// Checks that threads which can't take a step add little to the cost of the others' steps, whatever
// has stopped them and however the program is run.

import atomicity { Limits, Program }
import unix { Process }

data TooSlow { titles: List<Text> }

const rounds = 1_000_000

// Whichever thread gets the mutex first goes around the loop `rounds` times.
const work = """
  lock guard
  local left = rounds
  while left > 0
    left = left - 1
  end
  rounds = 0
  unlock guard
  """

table Idleness | body: Str {
  finished     | ""
  crashed      | "local never = 1 / 0"
  waiting      | work
  awaiting     | "await rounds == 0"
  watching     | "await progress == 1"
}

type Way = in_turns | at_random | in_a_search | in_a_sweep

fn crowd(size: Int, idleness: Idleness) -> Program {
  names = List.filled_by(size, n => "t{n}").join(", ")

  // Those that watch are waiting on a variable that changes each time around the loop.
  pass = "left = left - 1"
  job = work.replace(pass, if idleness is :watching { "progress = left\n{pass}" } else { pass })
  atomicity.compile("""
    shared rounds = {rounds}
    shared progress = 0
    mutex guard
    thread worker
      {job}
    end
    thread {names}
      {idleness.body}
    end
    """)
}

// This is the processor's time, which other work on the machine hardly changes.
fn used_micros() -> Int {
  :ok(user, system, _) = Process.resource_usage() else panic("a process can see what it has used")
  user + system
}

fn micros_to_run(program: Program, way: Way) -> Int {
  start = used_micros()
  is_done = match way {
    :in_turns => program.run(:switches([])).steps > rounds
    :at_random => program.run(:random(1)).steps > rounds
    :in_a_search => program.search(Limits { max_runs: 1, max_steps: rounds }) is :unfinished(_)
    :in_a_sweep => program.sweep(Limits { max_runs: 1, max_steps: rounds }) is :unfinished(_, _)
  }

  if not is_done { panic("the loop was cut short") }
  used_micros() - start
}

fn main() {
  var titles = List<Text>()
  for idleness in Idleness.all {
    for way in Way.all {
      ratio = micros_to_run(crowd(2000, idleness), way) / micros_to_run(crowd(1, idleness), way)
      title = "2,000 {idleness} threads, {way}"
      Console.print("{title}: {ratio} times as long as with one")
      if ratio >= 10 { titles.push(title) }
    }
  }

  if not titles.is_empty() { fail TooSlow { titles } }
}
