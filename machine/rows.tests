// Reads the rows of a trace, for programs whose threads are named t0, t1 and so on.

// `text` is the whole row, with one space between its words. `place` is the variable or the mutex,
// or is empty for a pass around a loop.
pub data Row { text: Text, access: Int?, thread: Int, verb: Text, place: Text, line: Int }

// Drops the padding that lines up a trace's or a report's columns.
pub fn unpadded(row: Str) -> Text { row.words().list().join(" ") }

pub fn row_of(text: Str) -> Row {
  words = text.words().list()
  name = words.first_where(word => word.starts_with("t")) else panic("each row names its thread")
  verb_at = words.find_where(word => word is "reads" | "writes" | "locks" | "unlocks" | "loops")
    else panic("each row has a verb")
  line_at = words.find("line") else panic("each row has a line")

  Row {
    text: unpadded(text),
    access: words[0].strip_prefix("#")?.to_int(),
    thread: name[1..].to_int() else panic("the threads are t0, t1 and so on"),
    verb: words[verb_at],
    place: if words[verb_at] == "loops" { "" } else { words[verb_at + 1] },
    line: words[line_at + 1].to_int() else panic("a line is a number"),
  }
}

pub fn rows_of(trace: Str) -> List<Row> { trace.lines().map(text => row_of(text)) }

test "a row is taken apart, whichever of its cells are empty" {
  [read, pass] = rows_of("#3  t12  s7  reads x = 0  line 8  <- closes a cycle\n  t0  loops  line 5")
    else panic("there are two rows")

  expect read.text == "#3 t12 s7 reads x = 0 line 8 <- closes a cycle"
  expect (read.access, read.thread, read.verb, read.place, read.line) == (3, 12, "reads", "x", 8)
  expect (pass.access, pass.thread, pass.verb, pass.place, pass.line) == (none, 0, "loops", "", 5)
}
