// Expects a plan to keep little, and undoing it to restore the moves that it came from. `timeline`
// is of its run, and `earlier` has a copy of the latest moves at each depth.
pub fn expect_way_back(plan: Plan, timeline: Timeline, edit earlier: List<List<Move>>) {
  depth = plan.branches.size
  expect depth <= timeline.steps and plan.branches.sum(it => it.dropped.size) <= 3 * depth

  earlier.truncate(depth)
  earlier.push(plan.moves)
  var undone = copy plan
  expect undone.undo(timeline) == plan.branches.last()?.race
  if depth > 0 { expect undone.moves == earlier[depth - 1] }
}
