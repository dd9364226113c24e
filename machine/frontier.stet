// Goes through a program's schedules, with the fewest switches first, and then the earliest.
//
// The schedules form a tree. A schedule's children each add one switch after its last, so every
// interleaving is reached exactly once, by the steps at which it departs from taking turns.
//
// One run can have a child for each thread at each step, and the search may never get to them. So
// only a few are noted for each run. If there are more, it's run again when their turn comes.

import ../checker/conflict { Thread }
import ./code { Code }
import ./runner { BadSwitch, Runner, Schedule, Switch }

// A schedule, as its last switch and where its parent is in `parents`. The root has no node.
data Node { parent: Size?, switch: Switch }

type Waiting =
  | single(Node)
  | with_siblings(Node)  // It also stands for all the later children of its parent.

pub type Frontier {
  code: Frozen<Code>,
  max_steps: Size,
  // These only trade memory for time. Noting children saves running their parent again, which
  // matters most where there are few.
  max_noted: Size = 4,
  batch_size: Size = 1024,
  present: Node? = none,
  parents: List<Node> = [],  // The schedules that have been tried, and have children.
  waiting: Deque<Waiting> = Deque(),
}

// Starts at the schedule in which the threads just take turns.
pub fn Frontier.new(code: Frozen<Code>, max_steps: Size) -> Frontier {
  Frontier { code, max_steps }
}

pub fn Frontier.schedule(self) -> Schedule { @schedule_of(@present) }

fn Frontier.schedule_of(self, last: Node?) -> Schedule {
  var switches = List<Switch>(), next = last
  while next is some(node) {
    switches.push(node.switch)
    next = @parent_of(node)
  }

  switches.reverse()
  :switches(switches)
}

fn Frontier.parent_of(self, node: Node) -> Node? { @parents[try node.parent] }

// Notes the present schedule's children. `runner` has to be a run of it that hasn't started, and
// takes as many steps as that needs.
pub fn Frontier.note_children(edit self, edit runner: Runner) fails BadSwitch {
  from = Switch { step: (@present?.switch.step else 0) + 1, thread: 0 }
  switches = @find_switches(edit runner, from, @max_noted + 1)
  if switches.is_empty() { return }

  parent = @present.map(_ => @parents.size)
  if @present is some(node) { @parents.push(node) }
  if switches.size > @max_noted {
    @waiting.push_back(:with_siblings(Node { parent, switch: switches[0] }))
  } else {
    for switch in switches { @waiting.push_back(:single(Node { parent, switch })) }
  }
}

// Moves on to the next schedule, or returns false if there are no more.
pub fn Frontier.advance(edit self) -> Bool {
  claim result == not (old @waiting).is_empty()

  next = @waiting.pop_front() else return false
  match next {
    :single(node) => @present = node
    :with_siblings(node) => {
      @present = node
      @note_siblings(node) catch _ { panic("this schedule worked before") }
    }
  }

  true
}

// Runs a node's parent again, and puts the next batch of its children at the front.
fn Frontier.note_siblings(edit self, node: Node) fails BadSwitch {
  (code, schedule) = (@code, @schedule_of(@parent_of(node)))
  var runner = Runner.new(code, schedule, @max_steps)
  switches = @find_switches(edit runner, node.switch, @batch_size + 1)
  for at in reverse 1..switches.size {
    sibling = Node { parent: node.parent, switch: switches[at] }
    @waiting.push_front(if at == @batch_size { :with_siblings(sibling) } else { :single(sibling) })
  }
}

// Lists up to `limit` switches that could be added to a run, in order, starting at `from`.
fn Frontier.find_switches(self, edit runner: Runner, from: Switch, limit: Int) -> List<Switch>
    fails BadSwitch {
  var switches = List<Switch>()
  for step in 1..=@max_steps {
    if step >= from.step and runner.machine.ready().count() > 1 {
      in_turn = runner.next_in_turn()
      lowest = if step == from.step { from.thread } else { 0 }
      for thread in runner.machine.ready().iter_from(lowest) {
        if Thread(thread) == in_turn { continue }
        switches.push(Switch { step, thread: Thread(thread) })
        if switches.size == limit { return switches }
      }
    }

    if runner.step() is none { break }
  }

  switches
}
