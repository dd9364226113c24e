// Catches sections that should act as one step, but that another thread got in the middle of.

pub module

import ./checker/checker
import ./checker/conflict
import ./checker/graph
import ./checker/report

pub type Checker<Note: Plain> = checker.Checker<Note>
pub type Footprint = checker.Footprint
pub type ThreadCount = graph.ThreadCount
pub type Thread = conflict.Thread
pub type Kind = conflict.Kind
pub type Access<Note: Plain> = conflict.Access<Note>
pub type Edge<Note: Plain> = conflict.Edge<Note>
pub type Violation<Note: Plain> = conflict.Violation<Note>
pub type Label = report.Label

// Shows the interleaving behind a violation. `label_of` gives your names for what it mentions.
pub fn explain<Note: Plain>(
  violation: Violation<Note>,
  label_of: fn(Access<Note>) -> Label,
) -> Text {
  report.explain(violation, label_of)
}
