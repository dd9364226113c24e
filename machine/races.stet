// Finds the races that a run is the one to reverse.
//
// A race shows in many runs, and nothing remembers which were reversed. Instead the rules here
// allow each in just one run.

import ../checker/conflict { Thread }
import ./condition { Condition }
import ./plan { Move, Role }
import ./timeline { Event, Pasts, Race, Timeline }

type Finder {
  events: [Event],
  pasts: read Pasts,
  roles: List<Role>,  // Of each step.
  overtakers: Overtakers,
  // For a write and a condition, the first write from there backward that isn't yet known to have
  // found the condition false.
  refused_until: Map<Size, Map<Condition, Size?>> = Map(),
}

// How an earlier step stands to a later event that it interferes with.
type Standing =
  | racing
  | in_past       // It's a read in the event's past. A step before it may still race.
  | out_of_reach  // Neither it nor any step before it gives this run a race.

// Finds the next race to reverse in a plan's run. Races are in order of the later event's thread,
// then of that event, and then from the latest earlier one backward.
pub fn next_race(timeline: Timeline, pasts: Pasts, moves: [Move], after: Race?) -> Race? {
  var finder = Finder.new(timeline, pasts, moves)
  laters = finder.later_events()
  var start: Size = 0
  if after is some(last) {
    if finder.look_back(last.later, last.earlier) is some(race) { return race }
    start = 1 + (laters.find(last.later) else panic("it was found among these"))
  }

  for later in laters[start..] {
    if finder.look_back(later, later) is some(race) { return race }
  }

  none
}

fn Finder.new(timeline: Timeline, pasts: Pasts, moves: [Move]) -> Finder {
  var roles = List.filled(timeline.steps, Role.in_turn)
  for move in moves { roles[move.position] = move.role }
  Finder { events: timeline.events[..], pasts, roles, overtakers: Overtakers.of(moves) }
}

// Lists the events that could be a race's later one, by thread and then by position. They come
// after every step that overtakes, since those are either in their past or before the race.
fn Finder.later_events(self) -> List<Size> {
  start = (@overtakers.steps.last() else -1) + 1
  var laters = List<Size>.filled_by(@events.size - start, at => start + at)

  // An event with no rival has no race, so leaving it out changes no answer. It's done first to
  // keep the sort short, since a sweep sorts these at least once for each run.
  laters.retain(later => @events[later].rival_of(@events[later].action) is not none)
  laters.sort_by_int(later => Int(@events[later].thread))
  laters
}

// Finds the race to reverse between `later` and the latest rival that comes before `from`.
fn Finder.look_back(edit self, later: Size, from: Size) -> Race? {
  action = @events[later].action
  var rival = @events[from].rival_of(action)
  if action is :await(condition) { rival = @skip_refusals(condition, try rival, later) }
  while rival is some(earlier) {
    race = Race { earlier, later }
    match @standing(race) {
      :out_of_reach => break
      :racing if @may_overtake(race) => return race
      :racing | :in_past => rival = @events[earlier].rival_of(action)
    }
  }

  none
}

// Of all the runs that show a race, it belongs to the one that overtakes no more than it has to. So
// every step that overtakes after the earlier event has to be in the later one's past.
fn Finder.standing(edit self, race: Race) -> Standing {
  if @pasts.precedes(race.earlier, race.later) {
    // A change has all the earlier uses of its place in its own past.
    return if @events[race.earlier].action.is_read() { :in_past } else { :out_of_reach }
  }

  thread = @events[race.later].thread
  if @overtakers.all_precede(race, thread, @pasts) { :racing } else { :out_of_reach }
}

// An await can't overtake a write that found its condition false. This returns the first write,
// from `latest` backward, that didn't or is out of reach. Many threads may look back over the same
// writes with the same condition, so each goes on from where the last one stopped.
fn Finder.skip_refusals(edit self, condition: Condition, latest: Size, later: Size) -> Size? {
  var stop: Size? = latest, skipped = 0
  if @refused_until.get(latest) is some(stops) and stops.has(condition) { stop = stops[condition] }
  while stop is some(earlier) and @standing(Race { earlier, later }) is :racing {
    place = @events[earlier].place
    if condition.lets_pass(place.value) { break }
    stop = place.last_change
    skipped += 1
  }

  // Most awaits only skip the write that they waited for, which isn't worth noting.
  if skipped > 1 {
    @refused_until.get_or_insert(latest, Map())[condition] = stop
  }

  stop
}

// Whether the later event could be taken in the earlier one's place, and would give a family that
// no other race gives.
fn Finder.may_overtake(self, race: Race) -> Bool {
  (first, second) = (@events[race.earlier], @events[race.later])
  is_open = match @roles[race.earlier] {
    :in_turn | :delayed => true
    :hastened(reader) => second.action.is_read() and second.thread != reader
    :leading_up | :overtaking => false
  }

  is_open and match second.action {
    :write(_) => true
    :read(_) => @keeps_readers_in_order(race)
    :await(condition) => condition.lets_pass(first.place.value) and @keeps_readers_in_order(race)
    :lock(_) => first.action is :lock(_)
    :unlock(_) | :go_around => false
  }
}

// Reads that overtake one write would give the same family in any order. So they go in order of
// thread, except where one depends on another.
fn Finder.keeps_readers_in_order(self, race: Race) -> Bool {
  var before = @events[race.earlier].place.last_use
  while before is some(step) and @events[step].action.is_read() and @roles[step] is :overtaking {
    if @pasts.precedes(step, race.later) { return true }
    if @events[step].thread > @events[race.later].thread { return false }
    before = @events[step].place.last_use
  }

  true
}

// The steps of a run that overtake. All but the first `unchecked` are known to be in the past of
// one of `thread`'s events, and so of its later ones too.
type Overtakers { steps: List<Size>, thread: Thread = 0, unchecked: Size }

fn Overtakers.of(moves: [Move]) -> Overtakers {
  steps = moves.filter(move => move.role is :overtaking | :hastened(_)).map(it => it.position)
  Overtakers { unchecked: steps.size, steps }
}

// Whether all those after a race's earlier event are in the past of its later one, which is
// `thread`'s. A thread's events have to be asked about in order.
fn Overtakers.all_precede(edit self, race: Race, thread: Thread, pasts: Pasts) -> Bool {
  if thread != @thread { (@thread, @unchecked) = (thread, @steps.size) }
  while @steps[..@unchecked].last() is some(step) and step > race.earlier {
    if not pasts.precedes(step, race.later) { return false }
    @unchecked -= 1
  }

  true
}
