// A run's steps, linked to the earlier ones that they interfere with.
//
// Two steps interfere if one thread takes both, if they use the same mutex, or if they access the
// same variable and one is a write.

import ../checker/conflict { Thread }
import ./clocks { ClockId, Clocks, zero }
import ./condition { Condition }
import ./machine { Machine }
import ./runner { BadSwitch, Runner }

pub type Action =
  | read(Size)
  | await(Condition)
  | write(Size)
  | lock(Size)
  | unlock(Size)
  | go_around

pub fn Action.is_read(self) -> Bool { self is :read(_) | :await(_) }

// A variable or a mutex, at some point in the run. Events are named by their positions.
pub data Place {
  last_use: Size? = none,
  last_change: Size? = none,  // The last use that wasn't a read.
  value: Int = 0,
}

// `previous` is the same thread's step before this one, and `place` is what this one found.
pub data Event { thread: Thread, action: Action, previous: Size?, place: Place }

// The latest earlier use of this event's place that would interfere with `action`.
pub fn Event.rival_of(self, action: Action) -> Size? {
  if action.is_read() { @place.last_change } else { @place.last_use }
}

// The positions of two events that interfere. They race if the later one's thread comes to it
// without depending on the earlier one.
pub data Race { earlier: Size, later: Size }

// The first `steps` events were taken. The rest are those that threads were left waiting to take.
pub data Timeline { events: List<Event>, steps: Size, threads: Size }

// Takes every step of a run that hasn't started.
pub fn Timeline.of(edit runner: Runner) -> Timeline fails BadSwitch {
  threads = runner.machine.thread_count()
  var recorder = Recorder {
    variables: runner.machine.memory().map(value => Place { value }),
    mutexes: List.filled(runner.machine.mutex_count(), Place {}),
    latest: List<Size?>.filled(threads, none),
  }

  recorder.events.reserve(threads)
  var upcoming = List.filled_by(threads, thread => next_action(runner.machine, Thread(thread)))
  while runner.step() is some(step) {
    action = replace(edit upcoming[step.thread], next_action(runner.machine, step.thread))
    recorder.add(
      step.thread,
      action else panic("a thread that has stopped takes no step"),
      step.site.value,
    )
  }

  for thread, waiting in take upcoming { recorder.add(Thread(thread), waiting else continue, none) }

  Timeline { events: take recorder.events, steps: runner.steps, threads }
}

// Returns none if the thread has stopped.
fn next_action(machine: Machine, thread: Thread) -> Action? {
  match machine.need(thread) {
    :stopped => none
    :condition(condition) => :await(condition)
    :mutex(mutex) => :lock(mutex)
    :nothing => match machine.next_operation(thread) {
      :read(variable) => :read(variable)
      :write(variable) => :write(variable)
      :unlock(mutex) => :unlock(mutex)
      :repeat(_) => :go_around
      else => panic("a thread only pauses before a step")
    }
  }
}

type Recorder {
  variables: List<Place>,
  mutexes: List<Place>,
  latest: List<Size?>,  // Each thread's last event.
  events: List<Event> = [],
}

// `value` is what the step left in its place, or none if it wasn't taken.
fn Recorder.add(edit self, thread: Thread, take action: Action, value: Int?) {
  position = @events.size
  place = match action {
    :read(variable) | :await(Condition { variable, .. }) =>
      @variables[variable].visit(position, action, value)
    :write(variable) => @variables[variable].visit(position, action, value)
    :lock(mutex) | :unlock(mutex) => @mutexes[mutex].visit(position, action, value)
    :go_around => Place {}
  }

  @events.push(Event { thread, action, previous: replace(edit @latest[thread], position), place })
}

// Returns the place as it was.
fn Place.visit(edit self, position: Size, action: Action, value: Int?) -> Place {
  before = self
  if value is some(left) {
    @last_use = position
    if not action.is_read() { (@last_change, @value) = (position, left) }
  }

  before
}

// An event's past is the steps that have to be taken before its thread can come to it. They're the
// thread's own earlier steps, the earlier ones that those interfere with, and so on.
//
// They're worked out for all events in one pass, since many threads can have the same long past.
pub type Pasts {
  events: [Event],
  clocks: Clocks,
  // A step depends on another thread's steps at positions below that thread's time in its clock.
  step_clocks: List<ClockId> = [],
}

// `changed_at` is the step at which the thread got this clock.
data ThreadClock { clock: ClockId = zero, changed_at: Size = 0 }

pub fn Pasts.of(timeline: Timeline) -> Pasts {
  var pasts = Pasts { events: timeline.events[..], clocks: Clocks.new(timeline.threads) }
  var latest = List.filled(timeline.threads, ThreadClock {})

  // A thread's first event has no past, so those at the end need no clocks.
  needed = timeline.events.find_last_where(event => event.previous is not none) else 0
  pasts.step_clocks.reserve(needed)
  for event in timeline.events[..needed] { pasts.add(event, edit latest[event.thread]) }
  pasts
}

fn Pasts.add(edit self, event: Event, edit own: ThreadClock) {
  var rival = event.rival_of(event.action)
  while rival is some(earlier) {
    other = @events[earlier]
    if other.thread != event.thread and @clocks.time(own.clock, other.thread) <= earlier {
      // Where threads take turns at a mutex, the rival's clock already has all of this thread's.
      theirs = @step_clocks[earlier]
      is_covered = own.changed_at < @clocks.time(theirs, event.thread)
      joined = if is_covered { theirs } else { @clocks.join(own.clock, theirs) }
      own.clock = @clocks.with_time(joined, other.thread, earlier + 1)
      own.changed_at = @step_clocks.size
    }

    // Whatever came before the last change is in that change's own past.
    if not other.action.is_read() { break }
    rival = other.place.last_use
  }

  @step_clocks.push(own.clock)
}

// Whether a step is in the past of the event at position `later`.
pub fn Pasts.precedes(self, step: Size, later: Size) -> Bool {
  previous = @events[later].previous else return false
  thread = @events[step].thread
  if thread == @events[later].thread { return step <= previous }
  step < @clocks.time(@step_clocks[previous], thread)
}
