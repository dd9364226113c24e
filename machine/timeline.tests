import ./runner { Schedule }
import ./samples { compile_lines }

fn timeline_of(lines: Str) -> Timeline {
  (code, schedule) = (Frozen.of(compile_lines(lines)), Schedule.switches([]))
  var runner = Runner.new(code, schedule, 100)
  Timeline.of(edit runner)
}

// Runs a, b and c in turn, and lists the steps in the past of one more that c takes.
fn past_of(a: Str, b: Str, c: Str) -> List<Int> {
  timeline = timeline_of(
    "shared x = 1;shared y = 0;shared z = 0;mutex m;mutex n;"
      + "thread a;{a};end;thread b;{b};end;thread c;{c};z = 1;end"
  )

  var past = Past.new(timeline)
  past.move_to(timeline.steps - 1)
  List.filled_by(timeline.steps, step => step).filter(step => past.has(step))
}

test "a step's past has just what its thread's earlier steps depend on" {
  expect past_of("x = 1", "y = 1", "local v = x") == [0, 2]
  expect past_of("x = 1", "y = x", "await y") == [0, 1, 2, 3]
  expect past_of("await x", "local v = x", "local v = x") == [2]
  expect past_of("await x", "local v = x;y = 1", "x = 2") == [0, 1, 3]
  expect past_of("lock m;unlock m;x = 1", "lock n", "lock m") == [0, 1, 4]

  // The step itself interferes with this one, but its thread can come to it first.
  expect past_of("z = 2", "", "").is_empty()
}

test "steps that were left waiting come last, and don't use their places" {
  timeline = timeline_of("shared x = 5;mutex m;thread a, b, c;lock m;x = 0;await x;end")
  expect timeline.steps == 2
  expect timeline.events.map(it => it.action.name) == ["lock", "write", "await", "lock", "lock"]
  expect timeline.events.map(it => it.place.last_use else -1) == [-1, -1, 1, 0, 0]
  expect timeline.events[1].place.value == 5 and timeline.events[2].place.value == 0
}
