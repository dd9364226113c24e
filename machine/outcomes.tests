// All the runs of a drawn program, found by having the interpreter try each thread at each step.

import ../checker/conflict { Thread }
import ./interpreter { Interpreter }
import ./model { closing_lines }
import ./programs { Drawn }
import ./runner { Ending, Switch }

// How one run of the interpreter went. A switch is a step that isn't taken in turn, and `lines` are
// those of its violations.
pub data Outcome { switches: List<Switch>, lines: List<Int>, ending: Ending }

pub fn every_outcome(
  plain: Interpreter,
  max_steps: Int,
  step: Int = 1,
  switches: [Switch] = [],
) -> List<Outcome> {
  ready = plain.ready()
  if ready.is_empty() or step > max_steps {
    return [Outcome { switches, lines: closing_lines(plain.accesses), ending: plain.ending() }]
  }

  ready.flat_map(thread => {
    var next = copy plain, made = copy switches
    _ = next.step(thread)
    if thread != ready[0] { made.push(Switch { step, thread: Thread(thread) }) }
    every_outcome(next, max_steps, step + 1, made)
  })
}

// All of the interpreter's runs, with the fewest switches first and then the earliest.
pub fn outcomes_in_order(program: Drawn, max_steps: Int) -> List<Outcome> {
  every_outcome(Interpreter.new(program), max_steps)
    .sorted_by(it => (it.switches.size, it.switches.map(switch => (switch.step, switch.thread))))
}
