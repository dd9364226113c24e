// Runs a program under a schedule. The same schedule always gives the same run.

import random
import unicode

import ../checker/conflict { Access, Thread, Violation }
import ../checker/report
import ./code { Code }
import ./listing
import ./machine { Crash, Machine, Site, Step, Wait }
import ./tally { KeptPerLine, LineCount, Tally, are_counts_of, default_kept_per_line }

// Gives a step to a thread. Steps count from 1, and threads from 0 in the order they're declared.
pub data Switch { step: Int, thread: Thread }

// With `switches`, the threads take turns wherever no switch says otherwise. A turn lasts until the
// thread finishes, has to wait or goes around a loop.
pub type Schedule = random(Int) | switches(List<Switch>)

// A switch that's out of order, or whose thread can't take that step.
pub data BadSwitch { switch: Switch }

BadSwitch is Shown {
  fn text(self) -> Text {
    "the schedule can't give step {@switch.step} to thread {@switch.thread}"
  }
}

pub type Ending = finished | deadlocked | crashed | out_of_steps

pub type Run {
  code: Frozen<Code>,
  pub readonly schedule: Schedule,
  pub readonly steps: Size,
  pub readonly ending: Ending,
  internal readonly is_cut_short: Bool,  // `ending` doesn't say, if a thread has also crashed.
  pub readonly violations: List<Violation<Site>>,  // The first few of each line, as they happened.
  pub readonly violation_count: Size,  // Of all of them, whether or not they were kept.
  pub readonly line_counts: List<LineCount>,  // For each line that has any, in order of line.
  pub readonly crashes: List<Crash>,
  pub readonly waits: List<Wait>,       // Empty unless the run stopped with no thread able to step.
  pub readonly values: Map<Text, Int>,  // Of the shared variables, at the end.
}
  claim (@ending == :crashed) == not @crashes.is_empty()
  claim if @ending != :crashed { @is_cut_short == (@ending == :out_of_steps) }
  claim if @is_cut_short { @waits.is_empty() }

  // The lines that are counted are just those of the violations that are kept.
  claim every violation in @violations {
    any it in @line_counts { it.line == violation.closing_access().note.line }
  }

  claim every it in @line_counts {
    any violation in @violations { it.line == violation.closing_access().note.line }
  }

// Shows the interleaving behind each violation that was kept.
pub fn Run.reports(self) -> List<Text> {
  @violations.map(violation => report.explain(violation, access => listing.label(@code, access)))
}

// Says what each of the threads in `waits` is waiting for.
pub fn Run.wait_reports(self) -> List<Text> { @waits.map(wait => listing.describe(@code, wait)) }

// Makes the run happen again, and lists every step of it.
pub fn Run.trace(self) -> Text {
  var runner = Runner.new(@code, @schedule, @steps), rows = List<List<Text>>()
  while (runner.step() catch _ { panic("this schedule worked before") }) is some(step) {
    rows.push(listing.row(@code, step))
  }

  unicode.format_table(rows, []).trim_end()
}

type Scheduler = drawing(random.Rng) | following([Switch])

pub type Runner {
  code: Frozen<Code>,
  schedule: read Schedule,
  max_steps: Size,
  scheduler: Scheduler,
  turn: Size = 0,  // Where the search for the next thread starts.
  tally: Tally,
  pub readonly machine: Machine,
  pub readonly steps: Size = 0,
}
  // Every violation is counted, and those that are kept name accesses that the machine made.
  claim @tally.total == @machine.recording().are_flagged.count_of(true)
  claim @tally.closers == flagged(@machine.recording().accesses, @machine.recording().are_flagged)
  claim every violation in @tally.kept { @machine.recording().has_all(violation.edges) }

// The accesses that the checker answered with a violation.
spec fn flagged(accesses: [Access<Site>], are_flagged: [Bool]) -> [Access<Site>] {
  access = accesses.last() else return []
  is_flagged = are_flagged.last() else return []
  earlier = flagged(accesses[..accesses.size - 1], are_flagged[..are_flagged.size - 1])
  if is_flagged { earlier + [access] } else { earlier }
}

pub fn Runner.new(
  code: Frozen<Code>,
  schedule: Schedule,
  max_steps: Size,
  kept_per_line: KeptPerLine = default_kept_per_line,
) -> Runner {
  scheduler: Scheduler = match schedule {
    :random(seed) => :drawing(random.new(seed))
    :switches(switches) => :following(switches[..])
  }

  Runner {
    code,
    schedule,
    max_steps,
    scheduler,
    tally: Tally.new(kept_per_line),
    machine: Machine.new(code),
  }
}

// Returns none once the run is over.
pub fn Runner.step(edit self) -> Step? fails BadSwitch {
  if @steps == @max_steps {
    @check_unused_switches()
    return none
  }

  thread = try @choose()
  step = @machine.step(thread)
  @steps += 1
  @turn = Int(thread) + Int(@code.instructions[step.site.position].operation is :repeat(_))
  if step.violation is some(violation) { @tally.add(violation) }
  step
}

// Takes the steps that are left.
pub fn Runner.finish(take self) -> Run fails BadSwitch {
  while @step() is not none {}
  @outcome()
}

fn Runner.outcome(take self) -> Run {
  claim result.violations == (old @tally).kept, result.crashes == (old @machine).crashes
  claim result.violation_count == (old @tally).total
  claim are_counts_of(result.line_counts, (old @tally).closers)
  claim result.violations.is_empty() == (old @machine).recording().has_serial_order()

  is_cut_short = @next_in_turn() is not none
  ending: Ending = if not @machine.crashes.is_empty() {
    :crashed
  } else if is_cut_short {
    :out_of_steps
  } else if @machine.has_all_finished() {
    :finished
  } else {
    :deadlocked
  }

  waits = if is_cut_short { List<Wait>() } else { @machine.waits() }
  var values = Map<Text, Int>()
  for at, variable in @code.variables { values[variable.name] = @machine.memory()[at] }
  Run {
    code: @code,
    schedule: @schedule,
    steps: @steps,
    ending,
    is_cut_short,
    violations: @tally.kept,
    violation_count: @tally.total,
    line_counts: @tally.line_counts(),
    crashes: @machine.crashes,
    waits,
    values,
  }
}

inline fn Runner.choose(edit self) -> Thread? fails BadSwitch {
  in_turn = @next_in_turn()
  match edit @scheduler {
    :drawing(rng) => draw_thread(@machine, edit rng)
    :following(switches) => {
      switch = switches.first() else return in_turn
      if switch.step > @steps + 1 and in_turn is not none { return in_turn }
      if switch.step != @steps + 1 or not @machine.can_step(switch.thread) {
        fail BadSwitch { switch }
      }

      switches = switches[1..]
      switch.thread
    }
  }
}

// A run that's cut short can leave switches unused, but only those for steps that it might yet
// take.
fn Runner.check_unused_switches(self) fails BadSwitch {
  :following(switches) = @scheduler else return
  is_over = @next_in_turn() is none
  var previous: Int = @steps
  for switch in switches {
    if is_over or switch.step <= previous { fail BadSwitch { switch } }
    previous = switch.step
  }
}

// The thread that takes the next step, unless the schedule says otherwise.
pub fn Runner.next_in_turn(self) -> Thread? {
  ready = @machine.ready()
  Thread(try (ready.first_from(@turn) else ready.first_from(0)))
}

// Each thread that can take a step is as likely as any other.
fn draw_thread(machine: Machine, edit rng: random.Rng) -> Thread? {
  count = machine.ready().count()
  if count == 0 { return none }

  // Guessing is quicker than listing, unless nearly every guess would miss.
  if count * 64 < machine.thread_count() { return Thread(machine.ready().list()[rng.below(count)]) }
  loop {
    thread = Thread(rng.below(machine.thread_count()))
    if machine.can_step(thread) { return thread }
  }
}
