// Checks that the memory a checker really takes is in line with what its footprint says. The claims
// only count nodes, edges and accesses, so they can't see memory that's kept for no purpose.

import atomicity { Checker, Footprint, Thread }

import ./tools { expect_that, peak }

const threads = 2000

// These are a few times what's needed, since lists and maps grow by doubling.
fn allowance(held: Footprint) -> Int {
  16_000_000 + 1000 * (held.nodes + held.edges + held.accesses)
}

fn main() {
  var checker = Checker<u8>.new(threads), allowed = 0
  before = peak()

  // Each thread in turn opens a section that leads to all the others, and then ends it.
  for writer in 0..threads {
    checker.begin(Thread(writer))
    _ = checker.write(Thread(writer), 0, 0)
    for reader in 0..threads { _ = checker.read(Thread(reader), 0, 0) }
    allowed = max(allowed, allowance(checker.footprint()))
    checker.end(Thread(writer))
  }

  bytes = peak() - before
  Console.print("the peak grew from {before} by {bytes} bytes, of {allowed} allowed")
  expect_that("ended sections", bytes <= allowed, "a peak in line with the footprint")
}
