// A run's steps, linked to the earlier ones that they interfere with.
//
// Two steps interfere if one thread takes both, if they use the same mutex, or if they access the
// same variable and one is a write.

import ../checker/conflict { Thread }
import ./condition { Condition }
import ./machine { Machine }
import ./runner { BadSwitch, Runner }

pub type Action =
  | read(Size)
  | await(Condition)
  | write(Size)
  | lock(Size)
  | unlock(Size)
  | go_around

pub fn Action.is_read(self) -> Bool { self is :read(_) | :await(_) }

// A variable or a mutex, at some point in the run. Events are named by their positions.
pub data Place {
  last_use: Size? = none,
  last_change: Size? = none,  // The last use that wasn't a read.
  value: Int = 0,
}

// `previous` is the same thread's step before this one, and `place` is what this one found.
pub data Event { thread: Thread, action: Action, previous: Size?, place: Place }

// The latest earlier use of this event's place that would interfere with `action`.
pub fn Event.rival_of(self, action: Action) -> Size? {
  if action.is_read() { @place.last_change } else { @place.last_use }
}

// The first `steps` events were taken. The rest are those that threads were left waiting to take.
pub data Timeline { events: List<Event>, steps: Size }

// Takes every step of a run that hasn't started.
pub fn Timeline.of(edit runner: Runner) -> Timeline fails BadSwitch {
  threads = runner.machine.thread_count()
  var recorder = Recorder {
    variables: runner.machine.memory().map(value => Place { value }),
    mutexes: List.filled(runner.machine.mutex_count(), Place {}),
    latest: List<Size?>.filled(threads, none),
  }

  var upcoming = List.filled_by(threads, thread => next_action(runner.machine, Thread(thread)))
  while runner.step() is some(step) {
    action = replace(edit upcoming[step.thread], next_action(runner.machine, step.thread))
    recorder.add(
      step.thread,
      action else panic("a thread that has stopped takes no step"),
      step.site.value,
    )
  }

  for thread, waiting in take upcoming { recorder.add(Thread(thread), waiting else continue, none) }

  Timeline { events: take recorder.events, steps: runner.steps }
}

// Returns none if the thread has stopped.
fn next_action(machine: Machine, thread: Thread) -> Action? {
  match machine.need(thread) {
    :stopped => none
    :condition(condition) => :await(condition)
    :mutex(mutex) => :lock(mutex)
    :nothing => match machine.next_operation(thread) {
      :read(variable) => :read(variable)
      :write(variable) => :write(variable)
      :unlock(mutex) => :unlock(mutex)
      :repeat(_) => :go_around
      else => panic("a thread only pauses before a step")
    }
  }
}

type Recorder {
  variables: List<Place>,
  mutexes: List<Place>,
  latest: List<Size?>,  // Each thread's last event.
  events: List<Event> = [],
}

// `value` is what the step left in its place, or none if it wasn't taken.
fn Recorder.add(edit self, thread: Thread, take action: Action, value: Int?) {
  position = @events.size
  place = match action {
    :read(variable) | :await(Condition { variable, .. }) =>
      @variables[variable].visit(position, action, value)
    :write(variable) => @variables[variable].visit(position, action, value)
    :lock(mutex) | :unlock(mutex) => @mutexes[mutex].visit(position, action, value)
    :go_around => Place {}
  }

  @events.push(Event { thread, action, previous: replace(edit @latest[thread], position), place })
}

// Returns the place as it was.
fn Place.visit(edit self, position: Size, action: Action, value: Int?) -> Place {
  before = self
  if value is some(left) {
    @last_use = position
    if not action.is_read() { (@last_change, @value) = (position, left) }
  }

  before
}

// The steps that have to be taken before a thread can come to one of its events. They're the
// thread's own earlier steps, the earlier ones that those interfere with, and so on.
pub type Past {
  events: [Event],
  // The last thread in whose past each step was found. So nothing is cleared between threads, and
  // one that interferes with nobody costs only its own steps.
  marks: List<Thread?>,
  thread: Thread? = none,
  unvisited: List<Size> = [],
}

pub fn Past.new(timeline: Timeline) -> Past {
  Past { events: timeline.events[..], marks: List<Thread?>.filled(timeline.steps, none) }
}

// Becomes the past of this event. Events have to be given in order of thread, and then of time.
pub fn Past.move_to(edit self, position: Size) {
  @thread = @events[position].thread
  @mark(@events[position].previous)
  while @unvisited.pop() is some(step) {
    event = @events[step]
    @mark(event.previous)

    // Whatever came before the last change is in that change's own past.
    var rival = event.rival_of(event.action)
    while rival is some(earlier) {
      @mark(earlier)
      if not @events[earlier].action.is_read() { break }
      rival = @events[earlier].place.last_use
    }
  }
}

pub fn Past.has(self, step: Size) -> Bool { @marks[step] == @thread }

fn Past.mark(edit self, step: Size?) {
  if step is some(position) and not @has(position) {
    @marks[position] = @thread
    @unvisited.push(position)
  }
}
