// What the threads share: the value of each variable, and who holds each mutex. Those decide which
// threads are ready to take a step, so that's kept up to date here too. The ready threads are kept
// as bits, so that a schedule can pass over the others 64 at a time.

import bitset { BitSet }

import ../checker/conflict { Thread }
import ./condition { Condition }

// What a thread's next step needs. A thread has `stopped` if it has finished or crashed.
pub type Need = nothing | mutex(Size) | condition(Condition) | stopped

pub type SharedState {
  waiters: List<BitSet>,  // For each mutex, the threads whose next step is to lock it.
  // For each variable, the threads whose next step is to await it. They're grouped by condition, so
  // that a write works each one out once, however many threads share it.
  watchers: List<Map<Condition, BitSet>>,
  pub readonly needs: List<Need>,
  pub readonly holders: List<Thread?>,
  pub readonly memory: List<Int>,
  pub readonly ready: BitSet = BitSet.new(),
}
  // A thread is ready unless it has stopped, is waiting for a mutex that's held, or is awaiting a
  // condition that's false of the present value.
  claim every thread: Int {
    @ready.has(thread) == match @needs.get(thread) {
      some(:nothing) => true
      some(:mutex(mutex)) => @holders.get(mutex) is some(none)
      some(:condition(condition)) =>
        @memory.get(condition.variable) is some(value) and condition.lets_pass(value)
      some(:stopped) | none => false
    }
  }

  claim @waiters.size == @holders.size
  claim every mutex: Size, thread: Int {
    if mutex < @waiters.size {
      @waiters[mutex].has(thread) == (@needs.get(thread) == :mutex(mutex))
    }
  }

  claim @watchers.size == @memory.size
  claim every variable: Size, condition: Condition, thread: Int {
    if variable < @watchers.size {
      (@watchers[variable].get(condition) is some(group) and group.has(thread))
        == (condition.variable == variable and @needs.get(thread) == :condition(condition))
    }
  }

// No thread is ready until it's given a need.
pub fn SharedState.new(threads: Size, mutexes: Size, take memory: List<Int>) -> SharedState {
  SharedState {
    waiters: List.filled(mutexes, BitSet.new()),
    watchers: List.filled_by(memory.size, _ => Map<Condition, BitSet>()),
    needs: List.filled(threads, Need.stopped),
    holders: List<Thread?>.filled(mutexes, none),
    memory,
  }
}

pub inline fn SharedState.set_need(edit self, thread: Thread, take need: Need) {
  claim @needs == (old @needs).with_item_at(thread, old need)
  claim @holders == old @holders, @memory == old @memory

  match @needs[thread] {
    :nothing if need is :nothing => return  // Most steps go this way.
    :mutex(mutex) => @waiters[mutex].remove(thread)
    :condition(condition) => leave(edit @watchers[condition.variable], condition, thread)
    :nothing | :stopped => {}
  }

  is_ready = match need {
    :nothing => true
    :mutex(mutex) => {
      @waiters[mutex].add(thread)
      @holders[mutex] is none
    }
    :condition(condition) => {
      @watchers[condition.variable].get_or_insert(condition, BitSet.new()).add(thread)
      condition.lets_pass(@memory[condition.variable])
    }
    :stopped => false
  }

  @needs[thread] = need
  if is_ready { @ready.add(thread) } else { @ready.remove(thread) }
}

// A group goes with its last thread, or a long run would keep every condition that it had awaited.
fn leave(edit groups: Map<Condition, BitSet>, condition: Condition, thread: Thread) {
  groups[condition].remove(thread)
  if groups[condition].is_empty() { groups.swap_remove(condition) }
}

pub fn SharedState.set_holder(edit self, mutex: Size, holder: Thread?) {
  claim @holders == (old @holders).with_item_at(mutex, holder)
  claim @needs == old @needs, @memory == old @memory

  @holders[mutex] = holder
  if holder is none { @ready.add_all(@waiters[mutex]) } else { @ready.remove_all(@waiters[mutex]) }
}

pub fn SharedState.set_value(edit self, variable: Size, value: Int) {
  claim @memory == (old @memory).with_item_at(variable, value)
  claim @needs == old @needs, @holders == old @holders

  @memory[variable] = value
  groups = @watchers[variable]
  for condition, group in groups {
    invariant every thread: Int {
      @ready.has(thread)
        == if @needs.get(thread) is some(:condition(awaited))
            and awaited.variable == variable
            and not _rest.has(awaited) {
              awaited.lets_pass(value)
            } else {
              (old @ready).has(thread)
            }
    }

    if condition.lets_pass(value) { @ready.add_all(group) } else { @ready.remove_all(group) }
  }
}
