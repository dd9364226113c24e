// Compares the checker with a plain version, which is written from the spec and forgets nothing.

import random

import ../test/plain_graph { PlainGraph }
import ./checker { Checker }
import ./conflict { Access, Thread, Violation }
import ./traces { Action, Event, feed }

type Recorder {
  depths: Map<Thread, Int> = Map(),
  sections: Map<Thread, Int> = Map(),
  accesses: List<Access<Int>> = [],
}

// Returns the access, if the event is one.
fn Recorder.watch(edit self, position: Int, event: Event) -> Access<Int>? {
  thread = event.thread
  edit depth = @depths.get_or_insert(thread, 0)
  if event.action is :begin { depth += 1 }
  if event.action is :end { depth -= 1 }
  if depth == 0 { @sections.swap_remove(thread) }

  :access(kind, address) = event.action else return none
  number = @accesses.size + 1
  section = if depth > 0 { @sections.get_or_insert(thread, number) } else { number }
  access = Access { number, section, address, thread, kind, note: position }
  @accesses.push(access)
  access
}

fn conflict<Note: Plain>(a: Access<Note>, b: Access<Note>) -> Bool {
  a.thread == b.thread or (a.address == b.address and (a.kind == :write or b.kind == :write))
}

// Builds a serial order, by picking sections that needn't wait for any of those that are left.
// Each of `cuts` is an access that begins a new part of its section.
pub fn has_serial_order<Note: Plain>(accesses: [Access<Note>], cuts: [Access<Note>]) -> Bool {
  parts = accesses.map(access => {
    cut = cuts.last_where(it => it.section == access.section and it.number <= access.number)
    cut?.number else access.section
  })

  var waits = List<(Int, Int)>()
  for later in 0..accesses.size {
    for earlier in 0..later {
      if parts[earlier] != parts[later] and conflict(accesses[earlier], accesses[later]) {
        waits.push((parts[earlier], parts[later]))
      }
    }
  }

  while not waits.is_empty() {
    var is_waiting = List.filled(accesses.size + 1, false)
    for (_, second) in waits { is_waiting[second] = true }
    if waits.all(((first, _)) => is_waiting[first]) { return false }
    waits.retain(((first, _)) => is_waiting[first])
  }

  true
}

fn expect_real(violation: Violation<Int>, accesses: [Access<Int>]) {
  expect violation.closing_access() == accesses[accesses.size - 1]
  for edge in violation.edges {
    expect accesses.get(edge.earlier.number - 1) == edge.earlier
    expect accesses.get(edge.later.number - 1) == edge.later
    expect edge.earlier.number < edge.later.number and conflict(edge.earlier, edge.later)
  }
}

// Checks every answer of a run, and returns how many accesses were flagged. A run that has a serial
// order had one at each step, so it's enough to look just before each report, and at the end.
fn expect_agreement(take checker: Checker<Int>, events: [Event]) -> Int {
  var recorder = Recorder {}, cuts = List<Access<Int>>()
  for position, event in events {
    found = feed(edit checker, position, event)
    _ = recorder.watch(position, event)
    violation = found else continue

    expect_real(violation, recorder.accesses)
    expect has_serial_order(recorder.accesses[..recorder.accesses.size - 1], cuts)
    expect not has_serial_order(recorder.accesses, cuts)
    cuts.push(violation.closing_access())
  }

  expect has_serial_order(recorder.accesses, cuts)
  expect has_serial_order(recorder.accesses, []) == cuts.is_empty()
  cuts.size
}

// These are in three different words of the graph's rows.
const threads: [Thread; 8] = [0, 1, 64, 2, 129, 63, 65, 128]

// The seed also decides how crowded the run is, and how long each thread's sections are. Each
// thread runs `slowdown` times less often than the one before it.
fn random_run(
  seed: Int,
  length: Size,
  most_addresses: Int = 24,
  slowdown: F64 = 1.0,
) -> List<Event> {
  var rng = random.new(seed)
  thread_count = rng.between(2, threads.size)
  address_count = rng.between(1, most_addresses)
  write_share = 0.1 + 0.6 * rng.float()
  end_shares = List.filled_by(thread_count, _ => 0.6 * rng.float())
  paces = List.filled_by(thread_count, at => slowdown.powi(-at))

  var depths = List.filled(thread_count, 0)
  List.filled_by(length, _ => {
    at = rng.weighted(paces) else panic("every pace is above zero")
    action: Action = if depths[at] > 0 and rng.chance(end_shares[at]) {
      depths[at] -= 1
      :end
    } else if rng.chance(if depths[at] == 0 { 0.6 } else { 0.05 }) {
      depths[at] += 1
      :begin
    } else {
      :access(if rng.chance(write_share) { :write } else { :read }, u64(rng.below(address_count)))
    }

    Event { thread: threads[at], action }
  })
}

test "a random run is flagged exactly where it stops having a serial order" (seed: Int) {
  _ = expect_agreement(Checker.new(130), random_run(seed, 120))
}

test "the random runs include plenty that pass and plenty that don't" {
  set_time_limit(120s)
  flagged = List.filled_by(1500, seed => expect_agreement(Checker.new(130), random_run(seed, 60)))
  expect flagged.count(count => count == 0) > 300 and flagged.count(count => count > 1) > 300
}

test "compacting after every event changes no report" {
  set_time_limit(120s)
  for seed in 0..1000 {
    var forgetful = Checker<Int>.new(130), thorough = Checker<Int>.new(130)
    for position, event in random_run(seed, 150) {
      expect feed(edit forgetful, position, event) == feed(edit thorough, position, event)
      forgetful.compact()
    }

    expect thorough.footprint().accesses == thorough.access_count
  }
}

// Checks every answer of a run that's long enough for the checker to compact by itself, and in
// which the slower threads' sections stay open meanwhile. Returns how many cycles spanned a
// compaction.
fn expect_long_agreement(seed: Int) -> Int {
  var checker = Checker<Int>.new(130), plain = PlainGraph.new(), recorder = Recorder {}
  var compacted_at = 0, spanning = 0
  for position, event in random_run(seed, 12_000, most_addresses: 1000, slowdown: 2.5) {
    held = checker.footprint().accesses
    found = feed(edit checker, position, event)
    _ = recorder.watch(position, event)
    if checker.footprint().accesses < held { compacted_at = checker.access_count }

    match event.action {
      :begin => plain.begin(event.thread)
      :end => plain.end(event.thread)
      :access(kind, address) => {
        closing = found.map(violation => violation.edges[violation.edges.size - 1].earlier.number)
        expect closing == plain.access(event.thread, address, kind == :write)
      }
    }

    violation = found else continue
    expect_real(violation, recorder.accesses)
    if violation.edges.any(edge => edge.earlier.number < compacted_at) { spanning += 1 }
  }

  expect compacted_at > 0
  spanning
}

test "a long run gets the same reports as from a checker that forgets nothing" (seed: Int) {
  _ = expect_long_agreement(seed)
}

test "the long runs have plenty of cycles that span a compaction" {
  set_time_limit(120s)
  expect List.filled_by(40, seed => expect_long_agreement(seed)).sum() > 50
}

test "every run of four accesses by two threads is judged correctly" {
  set_time_limit(120s)

  // Four bits choose each access. The first one's thread and address make no difference.
  for choices in 0..1 << 16 by 4 {
    var events = List.filled_by(2, thread => Event { thread: Thread(thread), action: :begin })
    for turn in 0..4 {
      bits = choices >> (4 * turn)
      thread = Thread(bits & 1)
      address = u64((bits >> 1) & 1)
      events.push(Event {
        thread,
        action: :access(if (bits & 4) == 0 { :read } else { :write }, address),
      })

      if (bits & 8) != 0 {
        events.extend([Event { thread, action: :end }, Event { thread, action: :begin }])
      }
    }

    _ = expect_agreement(Checker.new(2), events)
  }
}
