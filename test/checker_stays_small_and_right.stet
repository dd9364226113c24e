// Feeds the built checker long runs, checks its answers and what it holds, and prints its speed.

import atomicity { Checker, Thread }
import random

import ./plain_graph { PlainGraph }
import ./tools { expect_that, measure }

// Sections read a setting that all threads share, and then update records of one word each.
data Load {
  title: Text,
  threads: Int,
  records: Int,
  accesses: Int = 10_000_000,
  updates: Int = 2,             // In each section.
  is_locked: Bool = true,       // Whether a record is held from its read until its write.
  has_straggler: Bool = false,  // Whether one more section stays open, and leads to all the rest.
  is_compared: Bool = false,    // Whether each answer is compared with the plain graph's.
}

data Worker { done: Int = 0, record: Int? = none }
data Outcome { reports: Int = 0, most_edges: Int = 0, most_accesses: Int = 0 }

const setting: u64 = 0

fn address_of(record: Int) -> u64 { u64(8 + 8 * record) }

fn play(load: Load) -> Outcome {
  var checker = Checker<u32>.new(load.threads + 1), rng = random.new(1), outcome = Outcome {}
  var workers = List.filled(load.threads, Worker {}), is_held = List.filled(load.records, false)
  var plain = PlainGraph.new()

  straggler = Thread(load.threads)
  if load.has_straggler {
    checker.begin(straggler)
    _ = checker.write(straggler, setting, 0)
  }

  while checker.access_count < load.accesses {
    thread = Thread(rng.below(load.threads))
    edit worker = workers[thread]
    (address, is_write) = if not checker.is_in_section(thread) {
      checker.begin(thread)
      if load.is_compared { plain.begin(thread) }
      (setting, false)
    } else if worker.record.take() is some(record) {
      is_held[record] = false
      worker.done += 1
      (address_of(record), true)
    } else {
      record = rng.below(load.records)
      if load.is_locked and replace(edit is_held[record], true) { continue }
      worker.record = record
      (address_of(record), false)
    }

    found = if is_write {
      checker.write(thread, address, 1)
    } else {
      checker.read(thread, address, 2)
    }

    if load.is_compared {
      closing = found.map(violation => violation.edges[violation.edges.size - 1].earlier.number)
      is_same = closing == plain.access(thread, address, is_write)
      expect_that(load.title, is_same, "the plain graph's answer at each access")
    }

    if worker.done == load.updates {
      worker.done = 0
      checker.end(thread)
      if load.is_compared { plain.end(thread) }
    }

    held = checker.footprint()
    outcome.reports += Int(found is not none)
    outcome.most_edges = max(outcome.most_edges, held.edges)
    outcome.most_accesses = max(outcome.most_accesses, held.accesses)
  }

  if load.has_straggler and checker.write(straggler, setting, 3) is not none {
    outcome.reports += 1
  }

  outcome
}

fn expect_outcome(load: Load, is_right: fn(Outcome) -> Bool) {
  cost = measure(load.title, () => {
    outcome = play(load)
    Console.print("{load.title}: {outcome}")
    is_right(outcome)
  })

  Console.print("{load.title}: {cost.time.micros() * 1000 / load.accesses} ns an access")
}

fn main() {
  // A section with a single locked update can't be broken.
  for (threads, records) in [(8, 1000), (8, 10_000_000), (1000, 100_000)] {
    load = Load { title: "{threads} threads, {records} records", threads, records, updates: 1 }
    expect_outcome(load, it => it.reports == 0 and it.most_accesses < 10_000)
  }

  // Only the straggler's last write is flagged. It leads to the last write of every record.
  straggling = Load {
    title: "a straggler",
    threads: 8,
    records: 100_000,
    updates: 1,
    has_straggler: true,
  }

  expect_outcome(straggling, it => it.reports == 1 and it.most_accesses < 3 * straggling.records)

  // Long sections without locks tangle the graph, and are broken all the time.
  for threads in [8, 64] {
    load = Load {
      title: "{threads} racing threads",
      threads,
      records: 10_000,
      updates: 100,
      is_locked: false,
    }

    expect_outcome(load, it => {
      it.reports > 0 and it.most_edges < threads * threads and it.most_accesses < 10_000
    })

    // The plain graph is slower, so it follows a shorter run, of a hundred or more compactions.
    compared = Load {
      ..load,
      title: "{load.title}, compared",
      accesses: 1_000_000,
      is_compared: true,
    }

    expect_outcome(compared, it => it.reports > 1000)
  }
}
