import bitset { BitSet }
import random

import ./runner { Schedule }
import ./samples { compile_lines }

fn timeline_of(lines: Str) -> Timeline {
  (code, schedule) = (compile_lines(lines), Schedule.switches([]))
  var runner = Runner.new(code, schedule, 100)
  Timeline.of(edit runner)
}

// Runs a, b and c in turn, and lists the steps in the past of one more that c takes.
fn past_of(a: Str, b: Str, c: Str) -> List<Int> {
  timeline = timeline_of(
    "shared x = 1;shared y = 0;shared z = 0;mutex m;mutex n;"
      + "thread a;{a};end;thread b;{b};end;thread c;{c};z = 1;end"
  )

  pasts = Pasts.of(timeline)
  List
    .filled_by(timeline.steps, step => step)
    .filter(step => pasts.precedes(step, timeline.steps - 1))
}

test "a step's past has just what its thread's earlier steps depend on" {
  expect past_of("x = 1", "y = 1", "local v = x") == [0, 2]
  expect past_of("x = 1", "y = x", "await y") == [0, 1, 2, 3]
  expect past_of("await x", "local v = x", "local v = x") == [2]
  expect past_of("await x", "local v = x;y = 1", "x = 2") == [0, 1, 3]
  expect past_of("lock m;unlock m;x = 1", "lock n", "lock m") == [0, 1, 4]

  // The step itself interferes with this one, but its thread can come to it first.
  expect past_of("z = 2", "", "").is_empty()
}

test "steps that were left waiting come last, and don't use their places" {
  timeline = timeline_of("shared x = 5;mutex m;thread a, b, c;lock m;x = 0;await x;end")
  expect timeline.steps == 2
  expect timeline.events.map(it => it.action.name) == ["lock", "write", "await", "lock", "lock"]
  expect timeline.events.map(it => it.place.last_use else -1) == [-1, -1, 1, 0, 0]
  expect timeline.events[1].place.value == 5 and timeline.events[2].place.value == 0
}

// The variable or the mutex that an event uses.
fn place_name(event: Event) -> Text? {
  match event.action {
    :read(variable) | :write(variable) | :await(Condition { variable, .. }) => "x{variable}"
    :lock(mutex) | :unlock(mutex) => "m{mutex}"
    :go_around => none
  }
}

// Works out each event's past from its definition.
fn plain_pasts(timeline: Timeline) -> List<BitSet> {
  (events, places) = (timeline.events, timeline.events.map(it => place_name(it)))
  var pasts = List<BitSet>(), causes = List<BitSet>()
  for later, event in events {
    var past = BitSet.new(), own_causes = BitSet.of([later])
    for earlier, other in events[..min(later, timeline.steps)] {
      is_rival = not (event.action.is_read() and other.action.is_read())
        and places[later] is not none
        and places[later] == places[earlier]
      if other.thread == event.thread { past.add_all(causes[earlier]) }
      if other.thread == event.thread or is_rival { own_causes.add_all(causes[earlier]) }
    }

    pasts.push(past)
    causes.push(own_causes)
  }

  pasts
}

test "every event of a drawn run has the right past, however many threads there are" (seed: Int) {
  var rng = random.new(seed)
  (threads, variables) = (each(3, 20, 70), rng.between(1, 40))
  var lines = "mutex m;{List.filled_by(variables, n => "shared x{n} = 0").join(";")}"
  for thread in 0..threads {
    (a, b) = ("x{rng.below(variables)}", "x{rng.below(variables)}")
    last = if rng.chance(0.3) { "lock m;{b} = 1;unlock m;lock m;unlock m" } else { "await {b}" }
    lines.add(";thread t{thread};{a} = {b} + 1;{last};end")
  }

  (code, schedule) = (compile_lines(lines), Schedule.random(seed))
  var runner = Runner.new(code, schedule, 1000)
  timeline = Timeline.of(edit runner)
  pasts = Pasts.of(timeline)
  for later, past in plain_pasts(timeline) {
    for step in 0..timeline.steps { expect pasts.precedes(step, later) == past.has(step) }
  }
}
