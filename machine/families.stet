// Goes through a program's families of schedules, with one schedule for each.
//
// The families form a tree. Wherever the threads would take a step in turn, a family either has
// that step next, or has some step that interferes with it and overtakes it. That one can be seen
// in a run where the first went ahead, as its thread comes to it without depending on the first.
// Such a pair is a race. Reversing it gives a new family, whose plan takes the steps that lead up
// to the later one, then that one, and then goes back to taking turns.
//
// races.stet allows each race in just one run, so no run is wasted. All that's kept is the present
// plan and the way back to the root, which plan.stet has.
//
// The idea is from Abdulla and others, "Parsimonious Optimal Dynamic Partial Order Reduction"
// (2024). Here a step races from the moment that its thread comes to it, even if it's never taken,
// which is what finds the other orders of locks and awaits.

import ./code { Code }
import ./plan { Plan }
import ./races { next_race }
import ./runner { Runner, Schedule }
import ./timeline { Pasts, Race, Timeline }

pub type Families { code: Frozen<Code>, plan: Plan = Plan.new() }

// Starts at the family in which the threads just take turns.
pub fn Families.new(code: Frozen<Code>) -> Families { Families { code } }

pub fn Families.schedule(self) -> Schedule { @plan.schedule() }

// Moves on to another family, or returns false if there are no more. `latest` has to be the whole
// run of the present schedule, up to where no thread can step.
pub fn Families.advance(edit self, take latest: Timeline) -> Bool {
  var unused: Timeline? = latest, after: Race? = none
  loop {
    // Each timeline is freed before the next is made.
    timeline = unused.take() else @replay()
    pasts = Pasts.of(timeline)
    if next_race(timeline, pasts, @plan.moves, after) is some(race) {
      @plan.reverse(timeline, pasts, race)
      return true
    }

    after = @plan.undo(timeline)
    if after is none { return false }
  }
}

// Running a schedule again costs less than keeping a timeline for every branch.
fn Families.replay(self) -> Timeline {
  schedule = @schedule()
  var runner = Runner.new(@code, schedule, Size.largest())
  Timeline.of(edit runner) catch _ { panic("this schedule worked before") }
}
