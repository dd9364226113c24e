// Compares the checker with a plain version, which is written from the spec and forgets nothing.

import random

import ./checker { Checker }
import ./conflict { Access, Thread, Violation }
import ./traces { Action, Event, feed }

type Recorder {
  depths: Map<Thread, Int> = Map(),
  sections: Map<Thread, Int> = Map(),
  accesses: List<Access<Int>> = [],
}

// Returns the access, if the event is one.
fn Recorder.watch(edit self, position: Int, event: Event) -> Access<Int>? {
  thread = event.thread
  edit depth = @depths.get_or_insert(thread, 0)
  if event.action is :begin { depth += 1 }
  if event.action is :end { depth -= 1 }
  if depth == 0 { @sections.swap_remove(thread) }

  :access(kind, address) = event.action else return none
  number = @accesses.size + 1
  section = if depth > 0 { @sections.get_or_insert(thread, number) } else { number }
  access = Access { number, section, address, thread, kind, note: position }
  @accesses.push(access)
  access
}

fn conflict<Note: Plain>(a: Access<Note>, b: Access<Note>) -> Bool {
  a.thread == b.thread or (a.address == b.address and (a.kind == :write or b.kind == :write))
}

// Builds a serial order, by picking sections that needn't wait for any of those that are left.
// Each of `cuts` is an access that begins a new part of its section.
pub fn has_serial_order<Note: Plain>(accesses: [Access<Note>], cuts: [Access<Note>]) -> Bool {
  parts = accesses.map(access => {
    cut = cuts.last_where(it => it.section == access.section and it.number <= access.number)
    cut?.number else access.section
  })

  var waits = List<(Int, Int)>()
  for later in 0..accesses.size {
    for earlier in 0..later {
      if parts[earlier] != parts[later] and conflict(accesses[earlier], accesses[later]) {
        waits.push((parts[earlier], parts[later]))
      }
    }
  }

  while not waits.is_empty() {
    var is_waiting = List.filled(accesses.size + 1, false)
    for (_, second) in waits { is_waiting[second] = true }
    if waits.all(((first, _)) => is_waiting[first]) { return false }
    waits.retain(((first, _)) => is_waiting[first])
  }

  true
}

fn expect_real(violation: Violation<Int>, accesses: [Access<Int>]) {
  expect violation.closing_access() == accesses[accesses.size - 1]
  for edge in violation.edges {
    expect accesses.has(edge.earlier) and accesses.has(edge.later)
    expect edge.earlier.number < edge.later.number and conflict(edge.earlier, edge.later)
  }
}

// Checks every answer of a run, and returns how many accesses were flagged. A run that has a serial
// order had one at each step, so it's enough to look just before each report, and at the end.
fn expect_agreement(take checker: Checker<Int>, events: [Event]) -> Int {
  var recorder = Recorder {}, cuts = List<Access<Int>>()
  for position, event in events {
    found = feed(edit checker, position, event)
    _ = recorder.watch(position, event)
    violation = found else continue

    expect_real(violation, recorder.accesses)
    expect has_serial_order(recorder.accesses[..recorder.accesses.size - 1], cuts)
    expect not has_serial_order(recorder.accesses, cuts)
    cuts.push(violation.closing_access())
  }

  expect has_serial_order(recorder.accesses, cuts)
  expect has_serial_order(recorder.accesses, []) == cuts.is_empty()
  cuts.size
}

// These are in three different words of the graph's rows.
const threads: [Thread; 8] = [0, 1, 64, 2, 129, 63, 65, 128]

// The seed also decides how crowded the run is, and how long each thread's sections are.
fn random_run(seed: Int, length: Size) -> List<Event> {
  var rng = random.new(seed)
  thread_count = rng.between(2, threads.size)
  address_count = rng.between(1, 24)
  write_share = 0.1 + 0.6 * rng.float()
  end_shares = List.filled_by(thread_count, _ => 0.6 * rng.float())

  var depths = List.filled(thread_count, 0)
  List.filled_by(length, _ => {
    at = rng.below(thread_count)
    action: Action = if depths[at] > 0 and rng.chance(end_shares[at]) {
      depths[at] -= 1
      :end
    } else if rng.chance(if depths[at] == 0 { 0.6 } else { 0.05 }) {
      depths[at] += 1
      :begin
    } else {
      :access(if rng.chance(write_share) { :write } else { :read }, u64(rng.below(address_count)))
    }

    Event { thread: threads[at], action }
  })
}

test "a random run is flagged exactly where it stops having a serial order" (seed: Int) {
  _ = expect_agreement(Checker.new(130), random_run(seed, 120))
}

test "the random runs include plenty that pass and plenty that don't" {
  set_time_limit(120s)
  flagged = List.filled_by(1500, seed => expect_agreement(Checker.new(130), random_run(seed, 60)))
  expect flagged.count(count => count == 0) > 300 and flagged.count(count => count > 1) > 300
}

test "compacting after every event changes no report" {
  set_time_limit(120s)
  for seed in 0..1000 {
    var forgetful = Checker<Int>.new(130), thorough = Checker<Int>.new(130)
    for position, event in random_run(seed, 150) {
      expect feed(edit forgetful, position, event) == feed(edit thorough, position, event)
      forgetful.compact()
    }

    expect thorough.footprint().accesses == thorough.access_count
  }
}

test "every run of four accesses by two threads is judged correctly" {
  set_time_limit(120s)

  // Four bits choose each access. The first one's thread and address make no difference.
  for choices in 0..1 << 16 by 4 {
    var events = List.filled_by(2, thread => Event { thread: Thread(thread), action: :begin })
    for turn in 0..4 {
      bits = choices >> (4 * turn)
      thread = Thread(bits & 1)
      address = u64((bits >> 1) & 1)
      events.push(Event {
        thread,
        action: :access(if (bits & 4) == 0 { :read } else { :write }, address),
      })

      if (bits & 8) != 0 {
        events.extend([Event { thread, action: :end }, Event { thread, action: :begin }])
      }
    }

    _ = expect_agreement(Checker.new(2), events)
  }
}
