// What the operators give, and why a thread may crash.

import ./code { Operator }

pub table Cause    | message: Str {
  overflow         | "a result doesn't fit in 64 bits"
  division_by_zero | "a number is divided by zero"
  mutex_not_held   | "it unlocks a mutex that it doesn't hold"
}

pub fn calculate(left: Int, operator: Operator, right: Int) -> Int fails Cause {
  exact: Int? = match operator {
    :equal => Int(left == right)
    :not_equal => Int(left != right)
    :at_most => Int(left <= right)
    :at_least => Int(left >= right)
    :less => Int(left < right)
    :greater => Int(left > right)
    :add => left.checked_add(right)
    :subtract => left.checked_sub(right)
    :multiply => left.checked_mul(right)
    :divide | :remainder if right == 0 => fail :division_by_zero
    :divide => left.checked_div(right)
    :remainder => if right == -1 { 0 } else { left % right }
  }

  exact else fail :overflow
}
