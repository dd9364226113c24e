import random

test "clocks agree with plain lists of times, and never change once they're made" (seed: Int) {
  count = each(1, 16, 17, 300, 65_536)
  var rng = random.new(seed), clocks = Clocks.new(count)
  drawn = List.filled_by(12, _ => Thread(rng.below(count)))
  threads = Set.of(drawn + [0, Thread(count - 1)]).keys()

  var made: List<(ClockId, List<Int>)> = [(zero, threads.map(_ => 0))]
  for _ in 0..200 {
    (clock, times) = copy made[rng.below(made.size)]
    if rng.chance(0.5) {
      (changed, time) = (rng.below(threads.size), rng.below(100))
      expected = List.filled_by(times.size, at => if at == changed { time } else { times[at] })
      made.push((clocks.with_time(clock, threads[changed], time), expected))
    } else {
      (other, other_times) = copy made[rng.below(made.size)]
      expected = List.filled_by(times.size, at => max(times[at], other_times[at]))
      made.push((clocks.join(clock, other), expected))
    }
  }

  for (clock, times) in made {
    expect threads.map(it => Int(clocks.time(clock, it))) == times
  }
}

test "joining two large clocks again adds only a few nodes" {
  var clocks = Clocks.new(4000), evens = zero, odds = zero
  for pair in 0..2000 {
    evens = clocks.with_time(evens, Thread(2 * pair), 1)
    odds = clocks.with_time(odds, Thread(2 * pair + 1), 1)
  }

  _ = clocks.join(evens, odds)
  nearly_evens = clocks.with_time(evens, 1234, 2)
  before = clocks.nodes.size
  _ = clocks.join(nearly_evens, odds)
  expect clocks.nodes.size == before + 3
}
