// A plain version of what makes a family, written from README.md. It works on the rows of a trace.

// `place` is the variable or the mutex, or is empty for a pass around a loop.
pub data Taken { thread: Int, verb: Text, place: Text }

// Reads a row such as "#3 t1 s7 reads x = 0 line 8".
pub fn taken_in(row: Str) -> Taken {
  words = row.words().list()
  name = words.first_where(word => word.starts_with("t")) else panic("each row names its thread")
  at = words.find_where(word => word is "reads" | "writes" | "locks" | "unlocks" | "loops")
    else panic("each row has a verb")

  Taken {
    thread: name[1..].to_int() else panic("the threads are t0, t1 and so on"),
    verb: words[at],
    place: if words[at] == "loops" { "" } else { words[at + 1] },
  }
}

fn interfere(a: Taken, b: Taken) -> Bool {
  a.thread == b.thread
    or (a.place == b.place and a.place != "" and (a.verb != "reads" or b.verb != "reads"))
}

// Names a schedule's family by its first member, in order of thread. At each step, that takes the
// lowest thread whose step can be swapped to the front.
pub fn family_of(schedule: [Taken]) -> List<Int> {
  var left = copy schedule, family = List<Int>()
  while not left.is_empty() {
    var best = 0
    for at, step in left {
      if step.thread < left[best].thread and not left[..at].any(it => interfere(it, step)) {
        best = at
      }
    }

    family.push(left.remove(best).thread)
  }

  family
}

fn family(rows: Str) -> Text {
  family_of(rows.split(';').map(row => taken_in(row))).map(it => "{it}").join("")
}

test family {
  "t1 reads x;t0 reads x"             => "01"
  "t1 writes x;t0 reads x"            => "10"
  "t1 writes x;t0 writes y"           => "01"
  "t1 unlocks m;t0 locks m"           => "10"
  "t1 loops;t0 loops"                 => "01"
  "t2 writes x;t1 loops;t0 reads x"   => "120"
  "t1 reads y;t1 writes x;t0 reads x" => "110"
}
