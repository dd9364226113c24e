// Lets tests write a run as text.

import ./checker { Checker }
import ./conflict { Kind, Thread, Violation }

pub type Action = begin | end | access(Kind, u64)
pub data Event { thread: Thread, action: Action }

// Each word is a thread's digit and what it does: "0(" begins a section, "0rx" reads x, "0wx"
// writes it, and "0)" ends the section.
pub fn events_of(text: Str) -> List<Event> {
  text.words().map(word => {
    action: Action = match word[1] {
      '(' => :begin
      ')' => :end
      'r' => :access(:read, word[2])
      'w' => :access(:write, word[2])
      else => panic("{word} isn't an event")
    }

    Event { thread: word[0] - '0', action }
  })
}

// The note of each access is the position of its event.
pub fn feed(edit checker: Checker<Int>, position: Int, event: Event) -> Violation<Int>? {
  match event.action {
    :begin => checker.begin(event.thread)
    :end => checker.end(event.thread)
    :access(:read, address) => return checker.read(event.thread, address, position)
    :access(:write, address) => return checker.write(event.thread, address, position)
  }

  none
}

pub fn violations_of(text: Str) -> List<Violation<Int>> {
  var checker = Checker<Int>.new(10), found = List<Violation<Int>>()
  for position, event in events_of(text) {
    if feed(edit checker, position, event) is some(violation) { found.push(violation) }
  }

  found
}
