// What the simulated machine runs: stack code, and the names that reports need.

import ./condition { Condition }

pub table Operator | symbol: Str | precedence: Int {
  // A symbol comes before any other that's a prefix of it.
  equal            | "=="        | 3
  not_equal        | "!="        | 3
  at_most          | "<="        | 3
  at_least         | ">="        | 3
  less             | "<"         | 3
  greater          | ">"         | 3
  add              | "+"         | 4
  subtract         | "-"         | 4
  multiply         | "*"         | 5
  divide           | "/"         | 5
  remainder        | "%"         | 5
}

pub type Operation =
  | push(Int)
  | load(Size)   // Pushes a local.
  | store(Size)  // Pops into a local.
  | apply(Operator)
  | jump(Size)
  | jump_if_zero(Size)  // Pops the condition.
  | repeat(Size)        // The only jump that goes back.
  | begin
  | end
  | read(Size)   // Pushes a shared variable.
  | write(Size)  // Pops into a shared variable.
  | await(Size)  // Waits for one of the program's conditions, and pushes its variable.
  | test(Size)   // Pops that value, and works the condition out in case it crashes.
  | lock(Size)
  | unlock(Size)
  | halt

// `section` is the name of the outermost section around it, as an index into the program's list.
pub data Instruction { operation: Operation, line: Int, section: Size? }

pub data Variable { name: Text, initial: Int }
pub data ThreadStart { name: Text, position: Size, local_count: Size }

pub data Code {
  instructions: List<Instruction> = [],
  variables: List<Variable> = [],
  mutexes: List<Text> = [],
  conditions: List<Condition> = [],
  sections: List<Text> = [],
  threads: List<ThreadStart> = [],
}

// An await reads its condition's variable.
pub fn Code.variable_read_by(self, operation: Operation) -> Size {
  match operation {
    :read(variable) => variable
    :await(index) => @conditions[index].variable
    else => panic("no other operation is a read")
  }
}
