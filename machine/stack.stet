// The operands of an expression that's being worked out, for a thread or for an await's condition.

import ./arithmetic { Cause, calculate }
import ./code { Operator }

pub type Stack { values: List<Int> = [] }

pub fn Stack.new() -> Stack { Stack {} }

pub fn Stack.push(edit self, value: Int) { @values.push(value) }

pub fn Stack.pop(edit self) -> Int {
  @values.pop() else panic("compiled code pushes each operand")
}

// Replaces the top two operands with the operator's result.
pub fn Stack.apply(edit self, operator: Operator) fails Cause {
  right = @pop()
  left = @pop()
  @push(calculate(left, operator, right))
}
