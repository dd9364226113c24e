// Checks that a crowd of threads which add no families only adds its own steps to a sweep's time.

import atomicity { Program }
import unix { Process }

data Unexpected { title: Text }
data TooSlow { titles: List<Text> }

// This is the processor's time, which other work on the machine hardly changes.
fn used_micros() -> Int {
  :ok(user, system, _) = Process.resource_usage() else panic("a process can see what it has used")
  user + system
}

// Four threads that share a counter make 2,520 families. A boss and its workers add none.
fn crowd(boss: Str, worker: Str) -> Program {
  bump = "lock m;c = c + 1;unlock m"
  lines = "shared c = 0;shared g = 0;shared ready = 0;shared size = 1;mutex m;"
    + "thread a, b, d, e;{bump};{bump};end;thread boss;{boss};end;"
    + "thread {List.filled_by(1000, n => "w{n}").join(", ")};{worker};end"
  atomicity.compile(lines.replace(";", "\n"))
}

fn rounds(count: Int, body: Str = "") -> Text {
  "local i = 0;while i < {count};i = i + 1;{body};end"
}

fn check_whole(title: Str, program: Program) {
  start = used_micros()
  if program.sweep() != :serializable(2520) { fail Unexpected { title } }

  ms = (used_micros() - start) / 1000
  Console.print("{title}: {ms} ms")
  if ms >= 10_000 { fail TooSlow { titles: [title] } }
}

fn main() {
  check_whole("a busy variable", crowd("{rounds(4000, "g = i")};ready = i", "await g == 4000"))
}
