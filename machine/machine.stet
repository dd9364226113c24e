// Runs a program's threads one step at a time, with a checker watching.
//
// A step is something that another thread could notice. All that a thread does between two steps is
// private, so it's run right after the first of them. Going around a loop is a step too, so that no
// thread can keep the machine forever.

import bitset { BitSet }

import ../checker/checker { Checker }
import ../checker/conflict { Kind, Thread, Violation }
import ../checker/recording { Recording }
import ./arithmetic { Cause }
import ./code { Code, Instruction, Operation }
import ./condition { Condition }
import ./stack { Stack }
import ./state { Need, SharedState }

// The machine's note on an access: the value read or written, and where that happened in the
// source and in the compiled code.
pub data Site { value: Int, line: Int, position: Size }

// `access` is the access's number, if the step is one.
pub data Step { thread: Thread, site: Site, access: Int?, violation: Violation<Site>? }

// A thread that crashes stops for good and keeps its mutexes. The others go on.
pub data Crash { thread: Thread, line: Int, cause: Cause }

// What a thread is waiting for, by the name that it was declared with.
pub type Awaited = variable(name: Text) | mutex(name: Text, holder: Thread)

pub data Wait { thread: Thread, line: Int, awaited: Awaited }

type Core { position: Size, locals: List<Int>, stack: Stack = Stack.new() }

pub type Machine {
  code: read Code,
  cores: List<Core>,
  state: SharedState,
  checker: Checker<Site>,
  pub readonly crashes: List<Crash> = [],
}
  claim every pub method {
    if (old self).notes_awaits() { @notes_awaits() }
  }

// Each thread that's at an await needs that await's condition, with its own present locals.
spec fn Machine.notes_awaits(self) -> Bool {
  every thread in 0..@cores.size { @notes_await(thread) }
}

spec fn Machine.notes_await(self, thread: Int) -> Bool {
  written = @condition_at(thread) else return true
  @state.needs.get(thread) is some(:condition(needed))
    and needed.is_filled_from(written, @cores[thread].locals)
}

// The condition of the await that a thread has come to, as it was compiled.
spec fn Machine.condition_at(self, thread: Int) -> Condition? {
  core = try @cores.get(thread)
  instruction = try @code.instructions.get(core.position)
  if instruction.operation is :await(index) { @code.conditions.get(index) } else { none }
}

// A thread never passes an await whose condition is false, and is never held at any other.
pub proof fn awaits_are_exact(machine: Machine, thread: Thread) {
  require machine.notes_awaits()
  claim if machine.condition_at(thread) is some(written) {
    machine.state.needs.get(thread) is some(:condition(needed))
      and needed.is_filled_from(written, machine.cores[thread].locals)
      and machine.can_step(thread)
        == (machine.memory().get(written.variable) is some(value) and needed.lets_pass(value))
  }
}

// The accesses that the checker has been told of.
pub spec fn Machine.recording(self) -> Recording<Site> { @checker.run }

pub fn Machine.new(code: Code) -> Machine {
  claim result.recording().accesses.size == 0, result.notes_awaits()

  memory = code.variables.map(variable => variable.initial)
  var machine = Machine {
    code,
    cores: code.threads.map(it => Core {
      position: it.position,
      locals: List.filled(it.local_count, 0),
    }),
    state: SharedState.new(code.threads.size, code.mutexes.size, memory),
    checker: Checker.new(code.threads.size),
  }

  for thread in 0..code.threads.size {
    invariant every earlier in 0..thread { machine.notes_await(earlier) }

    machine.run_to_step(Thread(thread))
  }

  machine
}

pub fn Machine.thread_count(self) -> Size { @cores.size }

pub fn Machine.mutex_count(self) -> Size { @code.mutexes.size }

pub fn Machine.memory(self) -> [Int] { @state.memory }

pub fn Machine.has_all_finished(self) -> Bool {
  @cores.all(core => @code.instructions[core.position].operation is :halt)
}

// The threads that can take a step.
pub fn Machine.ready(self) -> read BitSet { @state.ready }

pub fn Machine.can_step(self, thread: Thread) -> Bool { @ready().has(thread) }

pub fn Machine.need(self, thread: Thread) -> read Need { @state.needs[thread] }

// Lists the threads that haven't stopped and can't take a step, in order.
pub fn Machine.waits(self) -> List<Wait> {
  var waits = List<Wait>()
  for thread, need in @state.needs {
    awaited: Awaited = match need {
      :mutex(mutex) => :mutex(@code.mutexes[mutex], @state.holders[mutex] else continue)
      :condition(_) if @can_step(Thread(thread)) => continue
      :condition(condition) => :variable(@code.variables[condition.variable].name)
      :nothing | :stopped => continue
    }

    line = @code.instructions[@cores[thread].position].line
    waits.push(Wait { thread: Thread(thread), line, awaited })
  }

  waits
}

pub fn Machine.step(edit self, thread: Thread) -> Step {
  require @can_step(thread)

  // The checker is told of each read, await and write, and of nothing else.
  claim match (old self).next_operation(thread) {
    :read(variable) => @has_accessed(old self, result, :read, variable)
    :await(index) => @has_accessed(old self, result, :read, @code.conditions[index].variable)
    :write(variable) => @has_accessed(old self, result, :write, variable)
    else => identical(@recording(), (old self).recording()) and result.violation is none
  }

  // Only a write changes memory.
  claim @memory()
    == if (old self).next_operation(thread) is :write(variable) {
      (old self).memory().with_item_at(variable, result.site.value)
    } else {
      (old self).memory()
    }

  claim result.thread == thread

  edit core = @cores[thread]
  Instruction { operation, line, .. } = @code.instructions[core.position]
  var site = Site { value: 0, line, position: core.position }, violation: Violation<Site>? = none
  core.position += 1
  match operation {
    :read(_) | :await(_) => {
      variable = @code.variable_read_by(operation)
      site.value = @state.memory[variable]
      core.stack.push(site.value)
      violation = @checker.read(thread, u64(variable), site)
    }
    :write(variable) => {
      site.value = core.stack.pop()
      @state.set_value(variable, site.value)
      violation = @checker.write(thread, u64(variable), site)
    }
    :lock(mutex) => @state.set_holder(mutex, thread)
    :unlock(mutex) => @state.set_holder(mutex, none)
    :repeat(target) => core.position = target
    else => panic("a thread only pauses before a step")
  }

  @run_to_step(thread)
  is_access = operation is :read(_) | :await(_) | :write(_)
  access: Int? = if is_access { @checker.access_count } else { none }
  Step { thread, site, access, violation }
}

spec fn Machine.has_accessed(self, before: Machine, step: Step, kind: Kind, variable: Int) -> Bool {
  access = @recording().accesses.last() else return false
  @recording().accesses == before.recording().accesses + [access]
    and @recording().are_flagged == before.recording().are_flagged + [step.violation is not none]
    and (access.thread, access.kind, access.note) == (step.thread, kind, step.site)
    and access.address == variable
    and step.access == access.number
    and @memory().get(variable) == step.site.value
    and if step.violation is some(violation) {
      @recording().has_all(violation.edges) and violation.closing_access() == access
    }
}

pub fn Machine.next_operation(self, thread: Thread) -> Operation {
  @code.instructions[@cores[thread].position].operation
}

fn Machine.run_to_step(edit self, thread: Thread) {
  claim identical(@recording(), (old self).recording()),
    @checker.access_count == old @checker.access_count
  claim @notes_await(thread), @cores.size == old @cores.size
  claim every other: Int {
    if other != thread and (old self).notes_await(other) { @notes_await(other) }
  }

  @run_private_code(thread) catch cause {
    @crashes.push(Crash { thread, line: @code.instructions[@cores[thread].position].line, cause })
    @state.set_need(thread, :stopped)
    return
  }

  need: Need = match @next_operation(thread) {
    :lock(mutex) => :mutex(mutex)
    :await(index) => :condition(@code.conditions[index].with_locals(@cores[thread].locals))
    :halt => :stopped
    else => :nothing
  }

  @state.set_need(thread, need)
}

fn Machine.run_private_code(edit self, thread: Thread) fails Cause {
  edit core = @cores[thread]
  loop {
    var next = core.position + 1
    match @code.instructions[core.position].operation {
      :push(number) => core.stack.push(number)
      :load(local) => core.stack.push(core.locals[local])
      :store(local) => {
        value = core.stack.pop()
        core.locals[local] = value
      }
      :apply(operator) => core.stack.apply(operator)
      :jump(target) => next = target
      :jump_if_zero(target) => if core.stack.pop() == 0 { next = target }
      :test(index) =>
        _ = @code.conditions[index].with_locals(core.locals).evaluate(core.stack.pop())
      :begin => @checker.begin(thread)
      :end => @checker.end(thread)
      :unlock(mutex) if @state.holders[mutex] != thread => fail :mutex_not_held
      :read(_) | :await(_) | :write(_) | :lock(_) | :unlock(_) | :repeat(_) | :halt => return
    }

    core.position = next
  }
}
