// Writes the text of large programs. A semicolon stands for a line end.

import atomicity { Program }

pub fn compile_lines(lines: Str) -> Program { atomicity.compile(lines.replace(";", "\n")) }

// The threads t0, t1 and so on, as a declaration lists them.
pub fn thread_names(count: Int) -> Text { List.filled_by(count, n => "t{n}").join(", ") }

// Each copy has its own number in place of every `@`, and the next in place of every `^`.
pub fn copies(count: Int, lines: Str) -> Text {
  List.filled_by(count, n => lines.replace("@", "{n}").replace("^", "{n + 1}")).join(";")
}

// Goes around a loop `count` times, with `i` counting from 1.
pub fn rounds(count: Int, body: Str = "") -> Text {
  "local i = 0;while i < {count};i = i + 1;{body};end"
}

// Two threads write a table from opposite ends, and may meet anywhere. `down` first runs `lead`.
pub fn crossing(size: Int, lead: Str = "") -> Text {
  downward = List.filled_by(size, n => "x{size - 1 - n} = 2").join(";")
  "{copies(size, "shared x@ = 0")};thread up;{copies(size, "x@ = 1")};end;"
    + "thread down;{lead};{downward};end"
}
