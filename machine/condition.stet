// The condition of an await, which has to be worked out before its thread takes the step.

import ./arithmetic { Cause }
import ./code { Operation }
import ./stack { Stack }

// The operations are those of an expression, and its jumps count from the first of them. Every
// `:read` among them is of `variable`, and gives the same value.
pub data Condition { variable: Size, operations: List<Operation> }

// Fills in a thread's locals, which can't change while it waits.
pub fn Condition.with_locals(self, locals: [Int]) -> Condition {
  claim result.is_filled_from(self, locals)

  operations = @operations.map(it => if it is :load(local) { :push(locals[local]) } else { it })
  Condition { variable: @variable, operations }
}

pub spec fn Condition.is_filled_from(self, written: Condition, locals: [Int]) -> Bool {
  @variable == written.variable
    and @operations.size == written.operations.size
    and every at, operation in written.operations {
      if operation is :load(local) {
        locals.get(local) is some(value) and @operations[at] == :push(value)
      } else {
        @operations[at] == operation
      }
    }
}

// Whether a thread can take the step while the variable has this value. If working the condition
// out would crash, the thread takes the step so that it can crash.
pub fn Condition.lets_pass(self, value: Int) -> Bool {
  answer = @evaluate(value) catch _ { return true }
  answer != 0
}

// This has a loop of its own, apart from the machine's for a thread's code, since it's asked of
// threads that haven't taken the step and of values in the past. It can't touch any thread, and a
// read here isn't a step.
pub fn Condition.evaluate(self, value: Int) -> Int fails Cause {
  var stack = Stack.new(), position: Size = 0
  while @operations.get(position) is some(operation) {
    position += 1
    match operation {
      :push(number) => stack.push(number)
      :read(_) => stack.push(value)
      :apply(operator) => stack.apply(operator)
      :jump(target) => position = target
      :jump_if_zero(target) => if stack.pop() == 0 { position = target }
      else => panic("a condition is an expression, and its locals have been filled in")
    }
  }

  stack.pop()
}
