// Shows a violation to a person.

import unicode

import ./conflict { Access, Edge, Kind, Violation }

// What a report calls an access and the things around it.
pub data Label { thread: Text, section: Text, place: Text, detail: Text = "" }

// Labels an access by its numbers, for when there are no names.
pub fn Label.of<Note: Plain>(access: Access<Note>) -> Label {
  Label {
    thread: "thread {access.thread}",
    section: "section {access.section}",
    place: "0x{access.address.hex(1)}",
  }
}

// Lists the cycle's accesses in the order that they happened, and then what each edge demands.
pub fn explain<Note: Plain>(
  violation: Violation<Note>,
  label_of: fn(Access<Note>) -> Label,
) -> Text {
  var accesses = violation.edges.flat_map(edge => [edge.earlier, edge.later])
  accesses.sort_by(access => access.number)
  accesses.dedup_by(access => access.number)

  rows = accesses.map(access => {
    label = label_of(access)
    action = "{verb(access.kind)} {label.place}"
    row: List<Text> = ["  #{access.number}", label.thread, label.section, action, label.detail]
    row
  })

  var text = "{owner(label_of(violation.closing_access()))} did not act as one step:\n"
  text.add(unicode.format_table(rows, []))
  text.add("No serial order keeps all of these conflicts:")
  for edge in violation.edges {
    (earlier, later) = (label_of(edge.earlier), label_of(edge.later))
    text.add("\n  {owner(earlier)} precedes {owner(later)}, as {reason(edge, earlier.place)}")
  }

  text
}

fn reason<Note: Plain>(edge: Edge<Note>, place: Str) -> Text {
  Edge { earlier, later } = edge
  if earlier.thread == later.thread {
    return "that thread ran #{earlier.number} before #{later.number}"
  }

  "#{earlier.number} {verb(earlier.kind)} {place} before #{later.number} {verb(later.kind)} it"
}

fn owner(label: Label) -> Text { "{label.thread}'s {label.section}" }

table verb(kind: Kind) -> Str {
  :read  => "reads"
  :write => "writes"
}
