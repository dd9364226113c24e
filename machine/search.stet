// Tries a program's schedules, starting with those that have the fewest switches.

import ../checker/conflict { Thread }
import ./code { Code }
import ./runner { Ending, Run, Runner, Schedule, Switch, has_unlisted_violation }

pub data Limits { max_runs: Size = 100_000, max_steps: Size = 10_000 }

// The search ends with the first of these that applies. Only `serializable` clears the program, so
// if it would get that far with known violations, it's flagged with the first run that has one.
pub type Verdict =
  | flagged(Run)        // A run has a new violation, and none with fewer switches does.
  | unfinished(Run)     // A run deadlocked, crashed or reached `max_steps`.
  | gave_up             // There are more schedules than `max_runs`.
  | serializable(Size)  // The program has this many schedules, and they all passed.

// The schedules that have been found and not yet tried.
type Frontier { waiting: Deque<List<Switch>> = Deque(), room: Size, has_overflowed: Bool = false }
  claim @room == 0 or not @has_overflowed

pub fn search(code: Frozen<Code>, limits: Limits, known_lines: [Int] = []) -> Verdict {
  // A run with a new violation is never passed over. The search stops there, and shows it.
  claim every try_schedule returned run {
    if has_unlisted_violation(run, known_lines) {
      result is :flagged(shown) and identical(shown, run)
    }
  }

  claim before try_schedule {
    every try_schedule returned run { not has_unlisted_violation(run, known_lines) }
  }

  // Only a new violation can keep a crash or a deadlock from being shown.
  claim every try_schedule returned run {
    if run.ending is :crashed | :deadlocked {
      match result {
        :flagged(shown) => has_unlisted_violation(shown, known_lines)
        :unfinished(shown) => shown.ending is :crashed | :deadlocked
        :gave_up | :serializable(_) => false
      }
    }
  }

  // Known violations only flag the program once nothing else stands in the way of clearing it.
  claim if result is :flagged(shown) and not has_unlisted_violation(shown, known_lines) {
    (last try_schedule(frontier: left) returned _
        and left.waiting.is_empty()
        and not left.has_overflowed)
      and every try_schedule returned run { run.ending == :finished }
  }

  // With no known lines, the program is flagged if any run that was tried has a violation.
  claim if known_lines.is_empty() {
    (result is :flagged(_)) == any try_schedule returned run { not run.violations.is_empty() }
  }

  // It's only cleared if they all finished, with no violation. That every schedule gets tried is
  // only tested.
  claim if result is :serializable(_) {
    every try_schedule returned run { run.violations.is_empty() }
  }

  claim if result is :serializable(_) | :gave_up {
    every try_schedule returned run { run.ending == :finished and run.crashes.is_empty() }
  }

  // It only gives up after all the runs that it's allowed, and its count is of those that it made.
  claim if result is :gave_up { try_schedule.calls.size == limits.max_runs }
  claim if result is :serializable(count) { 0 < count == try_schedule.calls.size }

  // A run that's shown has what it's shown for.
  claim if result is :flagged(run) { not run.violations.is_empty() }
  claim if result is :unfinished(run) { run.ending != :finished }

  known = Set.of(known_lines)
  var frontier = Frontier { room: limits.max_runs }
  var unfinished: Run? = none, passed_over: Run? = none
  frontier.offer([])
  while frontier.waiting.pop_front() is some(switches) {
    // Each schedule that has taken up room has been tried, or is still waiting.
    invariant try_schedule.calls.size + frontier.waiting.size + frontier.room == limits.max_runs
    invariant if unfinished is none {
      every try_schedule returned run { run.ending == :finished and run.crashes.is_empty() }
    }

    invariant if passed_over is not none {
      last try_schedule(frontier: left) returned _ and identical(left, frontier)
    }

    run = try_schedule(code, switches, limits.max_steps, edit frontier) catch _ {
      panic("a switch is only made to a thread that could take that step")
    }

    if has_new_violation(run, known) { return :flagged(run) }
    if not run.violations.is_empty() and passed_over is none { passed_over = run }
    if severity(run.ending) > severity(unfinished?.ending else :finished) { unfinished = run }
  }

  if unfinished is some(run) { return :unfinished(run) }
  if frontier.has_overflowed { return :gave_up }
  if passed_over is some(run) { return :flagged(run) }
  :serializable(limits.max_runs - frontier.room)
}

// An unfinished search shows the first of its runs with the worst ending. Running out of steps says
// the least, since a sound server does that too.
table severity(ending: Ending) -> Int {
  :finished               => 0
  :out_of_steps           => 1
  :crashed or :deadlocked => 2
}

pub fn has_new_violation(run: Run, known_lines: Set<Int>) -> Bool {
  run.line_counts.any(it => not known_lines.has(it.line))
}

// Runs a schedule, and offers each one that adds a switch after its last. Every interleaving is
// reached that way exactly once, by the steps at which it departs from taking turns.
fn try_schedule(
  code: Frozen<Code>,
  switches: [Switch],
  max_steps: Size,
  edit frontier: Frontier,
) -> Run {
  claim frontier.waiting.size + frontier.room == old frontier.waiting.size + old frontier.room
  claim frontier.room <= old frontier.room
  claim frontier.has_overflowed or not old frontier.has_overflowed

  schedule: Schedule = :switches(copy switches)
  last_switch = switches.last()?.step else 0
  var runner = Runner.new(code, schedule, max_steps), ready = List<Thread>()
  while not frontier.has_overflowed {
    ready.clear()
    if runner.steps >= last_switch {
      for thread in runner.machine.ready().iter() { ready.push(Thread(thread)) }
    }

    step = runner.step() else break
    for thread in ready {
      if thread != step.thread {
        frontier.offer(switches + [Switch { step: runner.steps, thread }])
      }
    }
  }

  runner.finish()
}

fn Frontier.offer(edit self, take switches: List<Switch>) {
  if @room == 0 {
    @has_overflowed = true
  } else {
    @room -= 1
    @waiting.push_back(switches)
  }
}
