// Compares the compiler and the machine with the plain interpreter, on drawn programs.

import random

import ../checker/conflict { Access, Thread }
import ../checker/model { has_serial_order }
import ./arithmetic { Cause }
import ./compiler { compile }
import ./interpreter { Interpreter }
import ./machine { Site }
import ./programs { Drawn, draw }
import ./rows { Row, rows_of, unpadded }
import ./runner { Ending, Run, Runner, Schedule, Switch }
import ./tally { KeptPerLine, LineCount }

fn plainly(access: Access<Site>) -> Access<(Int, Int)> {
  Access { number, section, address, thread, kind, note } = access
  Access { number, section, address, thread, kind, note: (note.line, note.value) }
}

// Expects each report to list its cycle's accesses in order, with what the trace says of them.
fn expect_same_reports(run: Run, rows: [Row]) {
  expect run.reports().size == run.violations.size
  for at, report in run.reports() {
    edges = run.violations[at].edges
    numbers = Set.of(edges.flat_map(edge => [edge.earlier.number, edge.later.number])).keys()
    traced = numbers.sorted().map(number => {
      row = rows.first_where(it => it.access == number) else panic("it's in the trace")
      row.text.trim_suffix(" <- closes a cycle").replace(" line", " on line")
    })

    listed = report.lines().map(row => unpadded(row)).filter(row => row.starts_with("#"))
    expect listed.map(row => row.replace(" lone access", "")) == traced
  }
}

// Expects a run to count all the accesses that closed a cycle, and to keep the first of each line.
fn expect_same_violations(run: Run, cuts: [Access<(Int, Int)>], kept_per_line: Int) {
  lines = cuts.map(cut => cut.note.0)
  kept = cuts.filter(cut => {
    cuts.count(it => it.note.0 == cut.note.0 and it.number < cut.number) < kept_per_line
  })

  expect run.violations.map(violation => plainly(violation.closing_access())) == kept
  expect run.violation_count == cuts.size
  expect run.line_counts == Set.of(lines)
    .keys()
    .sorted()
    .map(line => { LineCount { line, count: lines.count(it => it == line) } })
}

// The line of each access that closes a cycle, in the order that they happened.
pub fn closing_lines(accesses: [Access<(Int, Int)>]) -> List<Int> {
  var cuts = List<Access<(Int, Int)>>()
  if has_serial_order(accesses, cuts) { return [] }
  for at, access in accesses {
    if not has_serial_order(accesses[..at + 1], cuts) { cuts.push(access) }
  }

  cuts.map(cut => cut.note.0)
}

// Has the interpreter follow a run's trace, and expects the same steps, reports and ending.
pub fn expect_same_run(program: Drawn, run: Run, kept_per_line: Int = 100) {
  var plain = Interpreter.new(program), cuts = List<Access<(Int, Int)>>()
  rows = rows_of(run.trace())
  expect rows.size == run.steps

  for at, row in rows {
    thread = row.thread
    expect plain.ready().has(thread)
    if run.schedule is :switches(switches) {
      expect thread == (switches.first_where(it => it.step == at + 1)?.thread else plain.ready()[0])
    }

    var expected = plain.step(thread)
    if not has_serial_order(plain.accesses, cuts) {
      cuts.push(plain.accesses[plain.accesses.size - 1])
      expected.add(" <- closes a cycle")
    }

    expect row.text == expected
  }

  expect_same_violations(run, cuts, kept_per_line)
  for edge in run.violations.flat_map(violation => violation.edges) {
    expect plain.accesses.has(plainly(edge.earlier)) and plain.accesses.has(plainly(edge.later))
  }

  expect_same_reports(run, rows)
  expect (run.ending, run.crashes, run.values) == (plain.ending(), plain.crashes, plain.values)
  expect run.waits == plain.waits()
}

fn checked_run(
  seed: Int,
  schedule: Schedule,
  kept_per_line: KeptPerLine = 100,
  has_awaits: Bool = false,
) -> Run {
  program = draw(seed, 3, 3, has_awaits)
  code = compile(program.source)
  run = Runner.new(code, schedule, 50, kept_per_line).finish()
  expect_same_run(program, run, kept_per_line)
  run
}

test "a drawn program runs as the interpreter runs it" (seed: Int) {
  has_awaits = each(false, true)
  _ = checked_run(seed, :random(seed), has_awaits: has_awaits)
  _ = checked_run(seed, :switches([]), has_awaits: has_awaits)
}

test "drawn awaits are often passed, often wait for good, and sometimes crash" {
  set_time_limit(120s)
  var passed = 0, stuck = 0, crashed = 0
  for seed in 0..1000 {
    run = checked_run(seed, :random(seed), has_awaits: true)
    source = draw(seed, 3, 3, has_awaits: true).source
    is_await = source.lines().map(line => line.starts_with("await"))
    passed += Int(rows_of(run.trace()).any(row => is_await[row.line - 1]))
    stuck += Int(run.waits.any(wait => wait.awaited is :variable(_)))
    crashed += Int(run.crashes.any(crash => is_await[crash.line - 1]))
  }

  expect passed > 300 and stuck > 300 and crashed > 30
}

test "the drawn runs have every ending and kind of crash, and plenty are flagged" {
  set_time_limit(120s)
  runs = List.filled_by(1000, seed => checked_run(seed, :random(seed)))
  for ending in Ending.all { expect runs.count(run => run.ending == ending) > 30 }
  for cause in Cause.all {
    expect runs.count(run => run.crashes.any(it => it.cause == cause)) > 30
  }

  expect runs.count(run => not run.violations.is_empty()) > 200
}

test "a drawn run keeps the first violations of each line, and plenty have more than that" {
  set_time_limit(120s)
  kept_per_line = each(1, 2)
  runs = List.filled_by(500, seed => checked_run(seed, :random(seed), kept_per_line))
  expect runs.count(run => run.violations.size < run.violation_count and run.line_counts.size > 1)
    > 20
}

// Whether the switches are in order, and each can be made unless the limit cuts the run short
// first.
fn can_follow(program: Drawn, switches: [Switch], max_steps: Size) -> Bool {
  steps = switches.map(switch => switch.step)
  if steps.any(step => step < 1) or steps != Set.of(steps).keys().sorted() { return false }

  var plain = Interpreter.new(program), taken = 0
  while taken < max_steps and plain.ready().first() is some(in_turn) {
    taken += 1
    thread: Int = switches.first_where(it => it.step == taken)?.thread else in_turn
    if not plain.ready().has(thread) { return false }
    _ = plain.step(thread)
  }

  steps.all(step => step <= taken) or not plain.ready().is_empty()
}

// Runs a drawn program under drawn switches, and returns whether they were accepted.
fn checked_switches(seed: Int, has_awaits: Bool = false) -> Bool {
  var rng = random.new(seed)
  (program, max_steps) = (draw(seed, 2, 2, has_awaits), rng.below(12))
  switches = List.filled_by(rng.between(1, 3), _ => Switch {
    step: rng.below(12),
    thread: Thread(rng.below(3)),
  })

  (code, schedule) = (compile(program.source), Schedule.switches(switches))
  run = Runner.new(code, schedule, max_steps).finish() catch refusal {
    expect not can_follow(program, switches, max_steps) and switches.has(refusal.switch)
    return false
  }

  expect can_follow(program, switches, max_steps)
  expect_same_run(program, run)
  true
}

test "any schedule is either followed exactly or refused, whatever the limit" (seed: Int) {
  _ = checked_switches(seed, each(false, true))
}

test "the drawn schedules include plenty that are followed and plenty that are refused" {
  set_time_limit(120s)
  expect 200 < List.filled_by(1000, seed => checked_switches(seed)).count(it => it) < 800
}
