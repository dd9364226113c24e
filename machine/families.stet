// Goes through a program's families of schedules, with one schedule for each.
//
// The families form a tree. Wherever the threads would take a step in turn, a family either has
// that step next, or has some step that interferes with it and overtakes it. That one can be seen
// in a run where the first went ahead, as its thread comes to it without depending on the first.
// Such a pair is a race. Reversing it gives a new family, whose plan takes the steps that lead up
// to the later one, then that one, and then goes back to taking turns.
//
// A race shows in many runs, and nothing remembers which were reversed. Instead the rules here
// allow each in just one run. So no run is wasted, and all that's kept is the way back to the root.
// The idea is from Abdulla and others, "Parsimonious Optimal Dynamic Partial Order Reduction"
// (2024). Here a step races from the moment that its thread comes to it, even if it's never taken,
// which is what finds the other orders of locks and awaits.

import ./code { Code }
import ./condition { Condition }
import ./plan { Move, Plan, Role }
import ./runner { Runner, Schedule }
import ./timeline { Event, Pasts, Race, Timeline }

pub type Families { code: Frozen<Code>, plan: Plan = Plan.new() }

// Starts at the family in which the threads just take turns.
pub fn Families.new(code: Frozen<Code>) -> Families { Families { code } }

pub fn Families.schedule(self) -> Schedule { @plan.schedule() }

// Moves on to another family, or returns false if there are no more. `latest` has to be the whole
// run of the present schedule, up to where no thread can step.
pub fn Families.advance(edit self, take latest: Timeline) -> Bool {
  var unused: Timeline? = latest, after: Race? = none
  loop {
    // Each timeline is freed before the next is made.
    timeline = unused.take() else @replay()
    pasts = Pasts.of(timeline)
    if next_race(timeline, pasts, @plan.moves, after) is some(race) {
      @plan.reverse(timeline, pasts, race)
      return true
    }

    after = @plan.undo(timeline)
    if after is none { return false }
  }
}

// Running a schedule again costs less than keeping a timeline for every branch.
fn Families.replay(self) -> Timeline {
  schedule = @schedule()
  var runner = Runner.new(@code, schedule, Size.largest())
  Timeline.of(edit runner) catch _ { panic("this schedule worked before") }
}

// Finds the next race that this run is the one to reverse. Races are in order of the later event's
// thread, then of that event, and then from the latest earlier one backward.
fn next_race(timeline: Timeline, pasts: Pasts, plan: [Move], after: Race?) -> Race? {
  events = timeline.events
  var roles = List.filled(timeline.steps, Role.in_turn)
  for move in plan { roles[move.position] = move.role }

  overtakers = plan.filter(move => move.role is :overtaking | :hastened(_)).map(it => it.position)

  start = (overtakers.last() else -1) + 1
  var laters = List<Size>.filled_by(events.size - start, at => start + at)
  laters.retain(later => events[later].rival_of(events[later].action) is not none)
  laters.sort_by_int(later => Int(events[later].thread))
  if after is some(race) {
    laters.remove_range(0, laters.find(race.later) else panic("it was found among these"))
  }

  var refusals = Refusals {}
  for own_events in laters.chunks_by(later => events[later].thread) {
    var unchecked: Size = overtakers.size
    for later in own_events {
      action = events[later].action
      from = if after is some(race) and race.later == later { race.earlier } else { later }
      var rival = events[from].rival_of(action)
      if action is :await(condition) and rival is some(latest) {
        rival = refusals.skip(events, condition, latest, earlier => {
          not pasts.precedes(earlier, later)
            and belongs(Race { earlier, later }, pasts, overtakers, edit unchecked)
        })
      }

      while rival is some(earlier) {
        race = Race { earlier, later }
        if pasts.precedes(earlier, later) {
          // This change has all the earlier uses in its own past.
          if not events[earlier].action.is_read() { break }
        } else if not belongs(race, pasts, overtakers, edit unchecked) {
          break
        } else if may_overtake(events, roles, pasts, race) {
          return race
        }

        rival = events[earlier].rival_of(action)
      }
    }
  }

  none
}

// Of all the runs that show a race, it belongs to the one that overtakes no more than it has to. So
// every step that overtakes after the earlier event has to be in the later one's past. All but the
// first `unchecked` are already known to be, from that thread's earlier races.
fn belongs(race: Race, pasts: Pasts, overtakers: [Size], edit unchecked: Size) -> Bool {
  while overtakers[..unchecked].last() is some(step) and step > race.earlier {
    if not pasts.precedes(step, race.later) { return false }
    unchecked -= 1
  }

  true
}

// An await can't overtake a write that found its condition false. Many threads may look back over
// the same writes with the same condition, so each goes on from where the last one stopped.
type Refusals { stops: Map<Size, Map<Condition, Size?>> = Map() }

// Returns the first write, from `latest` backward, that the await could overtake or can't reach.
fn Refusals.skip(
  edit self,
  events: [Event],
  condition: Condition,
  latest: Size,
  is_in_reach: fn(Size) -> Bool,
) -> Size? {
  var stop: Size? = latest, skipped = 0
  if @stops.get(latest) is some(stops) and stops.has(condition) { stop = stops[condition] }
  while stop is some(write) and is_in_reach(write) {
    place = events[write].place
    if condition.lets_pass(place.value) { break }
    stop = place.last_change
    skipped += 1
  }

  // Most awaits only skip the write that they waited for, which isn't worth noting.
  if skipped > 1 { @stops.get_or_insert(latest, Map())[condition] = stop }
  stop
}

// Whether the later event could be taken in the earlier one's place, and would give a family that
// no other race gives.
fn may_overtake(events: [Event], roles: [Role], pasts: Pasts, race: Race) -> Bool {
  (first, second) = (events[race.earlier], events[race.later])
  is_open = match roles[race.earlier] {
    :in_turn | :delayed => true
    :hastened(reader) => second.action.is_read() and second.thread != reader
    :leading_up | :overtaking => false
  }

  is_open and match second.action {
    :write(_) => true
    :read(_) => keeps_readers_in_order(events, roles, pasts, race)
    :await(condition) =>
      condition.lets_pass(first.place.value) and keeps_readers_in_order(events, roles, pasts, race)
    :lock(_) => first.action is :lock(_)
    :unlock(_) | :go_around => false
  }
}

// Reads that overtake one write would give the same family in any order. So they go in order of
// thread, except where one depends on another.
fn keeps_readers_in_order(events: [Event], roles: [Role], pasts: Pasts, race: Race) -> Bool {
  var before = events[race.earlier].place.last_use
  while before is some(step) and events[step].action.is_read() and roles[step] is :overtaking {
    if pasts.precedes(step, race.later) { return true }
    if events[step].thread > events[race.later].thread { return false }
    before = events[step].place.last_use
  }

  true
}
