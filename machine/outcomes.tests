// All the runs of a drawn program, found by having the interpreter try each thread at each step.

import ../checker/conflict { Thread }
import ./interpreter { Interpreter }
import ./model { closing_lines }
import ./programs { Drawn }
import ./runner { Ending, Switch }

// How one run of the interpreter went. A switch is a step that isn't taken in turn, `rows` are
// those of its trace, and `lines` are those of its violations.
pub data Outcome {
  switches: List<Switch>,
  rows: List<Text>,
  lines: List<Int>,
  ending: Ending,
  is_cut_short: Bool,
}

pub fn every_outcome(program: Drawn, max_steps: Int) -> List<Outcome> {
  outcomes_from(Interpreter.new(program), max_steps, [], [])
}

fn outcomes_from(
  plain: Interpreter,
  max_steps: Int,
  switches: [Switch],
  rows: [Text],
) -> List<Outcome> {
  ready = plain.ready()
  if ready.is_empty() or rows.size == max_steps {
    (lines, is_cut_short) = (closing_lines(plain.accesses), not ready.is_empty())
    return [Outcome { switches, rows, lines, ending: plain.ending(), is_cut_short }]
  }

  ready.flat_map(thread => {
    var next = copy plain, made = copy switches
    row = next.step(thread)
    if thread != ready[0] {
      made.push(Switch { step: rows.size + 1, thread: Thread(thread) })
    }

    outcomes_from(next, max_steps, made, rows + [row])
  })
}

// All of the interpreter's runs, with the fewest switches first and then the earliest.
pub fn outcomes_in_order(program: Drawn, max_steps: Int) -> List<Outcome> {
  every_outcome(program, max_steps)
    .sorted_by(it => (it.switches.size, it.switches.map(switch => (switch.step, switch.thread))))
}
