import ./compiler { compile }
import ./outcomes { outcomes_in_order }
import ./programs { draw }

// Expects the schedules of all the interpreter's runs, in order, and returns how many there are.
fn checked_count(seed: Int, max_noted: Size, batch_size: Size) -> Int {
  (program, max_steps) = (draw(seed, 1, 2, has_awaits: true), 6)
  code = compile(program.source)
  var frontier = Frontier { code, max_steps, max_noted, batch_size }, found = List<Schedule>()
  loop {
    schedule = frontier.schedule()
    found.push(schedule)
    var runner = Runner.new(code, schedule, max_steps)
    frontier.note_children(edit runner)
    if not frontier.advance() { break }
  }

  expect found == outcomes_in_order(program, max_steps).map(it => Schedule.switches(it.switches))
  found.size
}

test "each schedule comes once and in order, however few are noted at a time" (seed: Int) {
  _ = checked_count(seed, each(0, 1, 4), each(1, 2, 1024))
}

test "plenty of the drawn programs have many schedules" {
  expect List.filled_by(200, seed => checked_count(seed, 2, 3)).count(it => it > 50) > 20
}
