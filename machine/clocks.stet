// Vector clocks, each of which has a time for every thread.
//
// A run can need thousands of clocks for thousands of threads, and most differ from another in only
// a few times. So a clock is a tree that never changes, and shares its other nodes.

import ../checker/conflict { Thread }

const level_bits = 4
const width = 1 << level_bits

// Where a tree's root is in `nodes`.
pub type ClockId = Size

// Its times are all 0. It's also its own children, so it's a tree of any height.
pub const zero: ClockId = 0

pub type Clocks {
  height: Size,
  nodes: List<[Size; width]> = [[0; width]],  // A leaf holds times, and the rest hold children.
  // Many threads join nearly the same clocks, so each pair of subtrees is only joined once.
  joins: Map<(ClockId, ClockId), ClockId> = Map(),
}

pub fn Clocks.new(threads: Size) -> Clocks {
  var height: Size = 0
  while threads > width << (level_bits * height) { height += 1 }
  Clocks { height }
}

fn slot_of(thread: Thread, level: Int) -> Size { (Int(thread) >> (level_bits * level)) % width }

pub fn Clocks.time(self, clock: ClockId, thread: Thread) -> Size {
  var found = clock
  for level in reverse 0..=@height { found = @nodes[found][slot_of(thread, level)] }
  found
}

pub fn Clocks.with_time(edit self, clock: ClockId, thread: Thread, time: Size) -> ClockId {
  @with_time_at(@height, clock, thread, time)
}

fn Clocks.with_time_at(
  edit self,
  level: Size,
  clock: ClockId,
  thread: Thread,
  time: Size,
) -> ClockId {
  claim terminates

  var node = copy @nodes[clock]
  edit slot = node[slot_of(thread, level)]

  // allow(deep-input): the most threads make a tree of four levels.
  slot = if level == 0 { time } else { @with_time_at(level - 1, slot, thread, time) }
  @add(node)
}

// Returns a clock with the later of each thread's two times.
pub fn Clocks.join(edit self, a: ClockId, b: ClockId) -> ClockId { @join_at(@height, a, b) }

fn Clocks.join_at(edit self, level: Size, a: ClockId, b: ClockId) -> ClockId {
  claim terminates

  if a == b or b == zero { return a }
  if a == zero { return b }

  is_noted = level < @height  // A pair of roots seldom comes again.
  if is_noted and @joins.get((a, b)) is some(joined) { return joined }

  (left, right) = (@nodes[a], @nodes[b])
  var node: [Size; width] = [0; width]
  for at in 0..width {
    node[at] = if level == 0 {
      max(left[at], right[at])
    } else {
      // allow(deep-input): the most threads make a tree of four levels.
      @join_at(level - 1, left[at], right[at])
    }
  }

  joined = if node == right { b } else if node == left { a } else { @add(node) }
  if is_noted { @joins[(a, b)] = joined }
  joined
}

fn Clocks.add(edit self, node: [Size; width]) -> ClockId {
  @nodes.push(node)
  @nodes.size - 1
}
