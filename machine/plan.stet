// The steps of a family's schedule that aren't left to take turns, and the way back to the plans
// that it came from. families.stet explains the tree that these are a path in.

import ../checker/conflict { Thread }
import ./runner { Schedule, Switch }
import ./timeline { Pasts, Race, Timeline }

// Why a step is where it is.
pub type Role =
  | in_turn
  | leading_up  // It's in the past of a step that overtakes.
  | overtaking
  | delayed                   // A write that reads have overtaken. It comes straight after them.
  | hastened(reader: Thread)  // A write that overtakes a read. Other reads may still come first.

pub data Move { position: Size, thread: Thread, role: Role }

pub type Plan {
  pub readonly moves: List<Move> = [],  // In order of position.
  // Each has added a move that stays in the plan, so there are no more of them than a run has
  // steps.
  branches: List<Branch> = [],
}

// A race that was reversed, and the moves that were dropped to do so. A branch adds at most one
// stretch and two other moves to the plan, so on average it drops no more than that.
data Branch { race: Race, dropped: List<Dropped> }

// A stretch stands for `size` moves in a row, all `:leading_up`, that began at `old_position`. The
// same long stretch can be dropped by every branch in turn, so none keeps a copy of its threads.
// They can be read from the branch's own run, which takes those steps from `new_position` on.
type Dropped = move(Move) | stretch(old_position: Size, new_position: Size, size: Size)

// The threads just take turns.
pub fn Plan.new() -> Plan { Plan {} }

pub fn Plan.schedule(self) -> Schedule {
  :switches(@moves.map(move => Switch { step: move.position + 1, thread: move.thread }))
}

// Has a race's later event overtake its earlier one. `timeline` is of the present plan's run.
pub fn Plan.reverse(edit self, timeline: Timeline, pasts: Pasts, race: Race) {
  (first, second) = (timeline.events[race.earlier], timeline.events[race.later])
  dropped = @drop_moves_from(race.earlier)
  lead = lead_up(timeline, pasts, race)
  for at, step in lead {
    thread = timeline.events[step].thread
    @moves.push(Move { position: race.earlier + at, thread, role: :leading_up })
  }

  position = race.earlier + lead.size
  role: Role = if first.action.is_read() { :hastened(first.thread) } else { :overtaking }
  @moves.push(Move { position, thread: second.thread, role })

  // Any number of reads can overtake a write, so it's put next, where the others will race with it.
  if second.action.is_read() {
    write_role = dropped.first_where(move => move.position == race.earlier)?.role else :delayed
    @moves.push(Move { position: position + 1, thread: first.thread, role: write_role })
  }

  @branches.push(Branch { race, dropped: condense(dropped, lead, race.earlier) })
}

// Takes back the latest reversal and returns its race, or none if there's none left. `timeline` is
// of the present plan's run.
pub fn Plan.undo(edit self, timeline: Timeline) -> Race? {
  branch = try @branches.pop()
  _ = @drop_moves_from(branch.race.earlier)
  for dropped in branch.dropped {
    match dropped {
      :move(move) => @moves.push(move)
      :stretch(old_position, new_position, size) => for at in 0..size {
        thread = timeline.events[new_position + at].thread
        @moves.push(Move { position: old_position + at, thread, role: :leading_up })
      }
    }
  }

  branch.race
}

fn Plan.drop_moves_from(edit self, position: Size) -> List<Move> {
  @moves.split_off(@moves.partition_point(move => move.position < position))
}

// The steps that bring a race's later event to where it can take the earlier one's place.
fn lead_up(timeline: Timeline, pasts: Pasts, race: Race) -> List<Size> {
  var steps = List<Size>()
  for step in race.earlier..timeline.steps {
    if pasts.precedes(step, race.later) { steps.push(step) }
  }

  steps
}

// Turns each row of `:leading_up` moves into a stretch. `lead` has the old positions of the steps
// that the new plan takes from `start` on. Every dropped stretch is among those, in one piece: a
// race is only reversed if each step that overtakes after `start` is in its later event's past, and
// then so are the steps that led up to them.
fn condense(moves: [Move], lead: [Size], start: Size) -> List<Dropped> {
  var dropped = List<Dropped>()
  for row in moves.chunks_by(move => move.role is :leading_up) {
    if row[0].role is :leading_up {
      old_position = row[0].position
      new_position = start + lead.partition_point(step => step < old_position)
      dropped.push(:stretch(old_position, new_position, row.size))
    } else {
      for move in row { dropped.push(:move(move)) }
    }
  }

  dropped
}
