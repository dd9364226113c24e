// A plain version of what makes a family, written from README.md. It works on the rows of a trace.

import ./rows { Row, row_of }

fn interfere(a: Row, b: Row) -> Bool {
  a.thread == b.thread
    or (a.place == b.place and a.place != "" and (a.verb != "reads" or b.verb != "reads"))
}

// Names a schedule's family by its first member, in order of thread. At each step, that takes the
// lowest thread whose step can be swapped to the front.
pub fn family_of(schedule: [Row]) -> List<Int> {
  var left = copy schedule, family = List<Int>()
  while not left.is_empty() {
    var best = 0
    for at, step in left {
      if step.thread < left[best].thread and not left[..at].any(it => interfere(it, step)) {
        best = at
      }
    }

    family.push(left.remove(best).thread)
  }

  family
}

fn family(rows: Str) -> Text {
  family_of(rows.split(';').map(row => row_of("{row} line 1"))).map(it => "{it}").join("")
}

test family {
  "t1 reads x;t0 reads x"             => "01"
  "t1 writes x;t0 reads x"            => "10"
  "t1 writes x;t0 writes y"           => "01"
  "t1 unlocks m;t0 locks m"           => "10"
  "t1 loops;t0 loops"                 => "01"
  "t2 writes x;t1 loops;t0 reads x"   => "120"
  "t1 reads y;t1 writes x;t0 reads x" => "110"
}
