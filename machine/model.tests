// Compares the compiler and the machine with the plain interpreter, on drawn programs.

import ../checker/conflict { Access }
import ../checker/model { has_serial_order }
import ./compiler { compile }
import ./interpreter { Interpreter }
import ./machine { Cause, Site }
import ./programs { Drawn, draw }
import ./runner { Ending, Run, Runner, Schedule }

fn plainly(access: Access<Site>) -> Access<(Int, Int)> {
  Access { number, section, address, thread, kind, note } = access
  Access { number, section, address, thread, kind, note: (note.line, note.value) }
}

fn rows_of(text: Str) -> List<Text> { text.lines().map(row => row.words().list().join(" ")) }

// Expects each report to list its cycle's accesses in order, with what the trace says of them.
fn expect_same_reports(run: Run, rows: [Text]) {
  expect run.reports().size == run.violations.size
  for at, report in run.reports() {
    edges = run.violations[at].edges
    numbers = Set.of(edges.flat_map(edge => [edge.earlier.number, edge.later.number])).keys()
    traced = numbers.sorted().map(number => {
      row = rows.first_where(it => it.starts_with("#{number} ")) else panic("it's in the trace")
      row.trim_suffix(" <- closes a cycle").replace(" line", " on line")
    })

    listed = rows_of(report).filter(row => row.starts_with("#"))
    expect listed.map(row => row.replace(" lone access", "")) == traced
  }
}

// Has the interpreter follow a run's trace, and expects the same steps, reports and ending.
pub fn expect_same_run(program: Drawn, run: Run) {
  var plain = Interpreter.new(program), cuts = List<Access<(Int, Int)>>()
  rows = rows_of(run.trace())
  expect rows.size == run.steps

  for at, row in rows {
    thread = Int(row[(row.find('t') else panic("each row names its thread")) + 1] - '0')
    expect plain.ready().has(thread)
    if run.schedule is :switches(switches) {
      expect thread == (switches.first_where(it => it.step == at + 1)?.thread else plain.ready()[0])
    }

    var expected = plain.step(thread)
    if not has_serial_order(plain.accesses, cuts) {
      cuts.push(plain.accesses[plain.accesses.size - 1])
      expected.add(" <- closes a cycle")
    }

    expect row == expected
  }

  expect run.violations.map(violation => plainly(violation.closing_access())) == cuts
  for edge in run.violations.flat_map(violation => violation.edges) {
    expect plain.accesses.has(plainly(edge.earlier)) and plain.accesses.has(plainly(edge.later))
  }

  expect_same_reports(run, rows)
  expect (run.ending, run.crashes, run.values) == (plain.ending(), plain.crashes, plain.values)
}

fn checked_run(seed: Int, schedule: Schedule) -> Run {
  program = draw(seed, 3, 3)
  code = Frozen.of(compile(program.source))
  run = Runner.new(code, schedule, 50).finish()
  expect_same_run(program, run)
  run
}

test "a drawn program runs as the interpreter runs it" (seed: Int) {
  _ = checked_run(seed, :random(seed))
  _ = checked_run(seed, :switches([]))
}

test "the drawn runs have every ending and kind of crash, and plenty are flagged" {
  set_time_limit(120s)
  runs = List.filled_by(1000, seed => checked_run(seed, :random(seed)))
  for ending in Ending.all { expect runs.count(run => run.ending == ending) > 30 }
  for cause in Cause.all {
    expect runs.count(run => run.crashes.any(it => it.cause == cause)) > 30
  }

  expect runs.count(run => not run.violations.is_empty()) > 200
}
