// Keeps track of who holds each mutex, and so of the threads that can take a step. Those are kept
// as bits, so that a schedule can pass over the others 64 at a time.

import bitset { BitSet }

import ../checker/conflict { Thread }

// What a thread's next step needs. A thread has `stopped` if it has finished or crashed.
pub type Need = nothing | mutex(Size) | stopped

pub type Readiness {
  waiters: List<BitSet>,  // For each mutex, the threads whose next step is to lock it.
  pub readonly needs: List<Need>,
  pub readonly holders: List<Thread?>,
  pub readonly threads: BitSet = BitSet.new(),
}
  // A thread is ready unless it has stopped, or is waiting for a mutex that's held.
  claim every thread: Int {
    @threads.has(thread) == match @needs.get(thread) {
      some(:nothing) => true
      some(:mutex(mutex)) => @holders.get(mutex) is some(none)
      some(:stopped) | none => false
    }
  }

  claim @waiters.size == @holders.size
  claim every mutex: Size, thread: Int {
    if mutex < @waiters.size {
      @waiters[mutex].has(thread) == (@needs.get(thread) == :mutex(mutex))
    }
  }

// No thread is ready until it's given a need.
pub fn Readiness.new(threads: Size, mutexes: Size) -> Readiness {
  Readiness {
    waiters: List.filled(mutexes, BitSet.new()),
    needs: List.filled(threads, Need.stopped),
    holders: List<Thread?>.filled(mutexes, none),
  }
}

pub fn Readiness.set_need(edit self, thread: Thread, need: Need) {
  claim @needs == (old @needs).with_item_at(thread, need), @holders == old @holders

  if replace(edit @needs[thread], need) is :mutex(mutex) { @waiters[mutex].remove(thread) }
  if need is :mutex(mutex) { @waiters[mutex].add(thread) }
  is_ready = need is :nothing or (need is :mutex(mutex) and @holders[mutex] is none)
  if is_ready { @threads.add(thread) } else { @threads.remove(thread) }
}

pub fn Readiness.set_holder(edit self, mutex: Size, holder: Thread?) {
  claim @holders == (old @holders).with_item_at(mutex, holder), @needs == old @needs

  @holders[mutex] = holder
  if holder is none {
    @threads.add_all(@waiters[mutex])
  } else {
    @threads.remove_all(@waiters[mutex])
  }
}
