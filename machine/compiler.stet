// Turns a program's text into code, one line at a time. README.md describes the language.

import scan { Scanner }

import ../checker/graph { ThreadCount }
import ./code { Code, Instruction, Operation, Operator, ThreadStart, Variable }
import ./condition { Condition }

pub data SourceError { line: Int, message: Text }

SourceError is Shown {
  fn text(self) -> Text { "line {@line}: {@message}" }
}

const digits = ascii_set("0123456789")
const name_bytes = ascii_set_where(c => c is 'a'..='z' | 'A'..='Z' | '0'..='9' | '_')

const keywords: List<Text> = [
  "shared", "mutex", "thread", "atomic", "local", "lock", "unlock", "if", "else", "while", "and",
  "or", "end",
]

type Meaning = variable(Size) | mutex(Size) | local(Size)

type Construct =
  | threads(List<Text>, Size)
  | section
  | then_branch(Size)  // These two hold the position of the jump that skips them.
  | else_branch(Size)
  | loop_body(Size, Size)  // Where the condition starts, and the jump that leaves the loop.

// These are lower than any Operator's.
const or_precedence = 1
const and_precedence = 2

// A construct whose `end` hasn't come yet, with what to restore when it does.
type Block { construct: Construct, line: Int, name_count: Size, outer_section: Size? }

type Compiler {
  code: Code = Code {},
  names: Map<Text, Meaning> = Map(),  // The innermost block's are last.
  thread_names: Set<Text> = Set(),
  blocks: List<Block> = [],
  line: Int = 0,
  section: Size? = none,
  local_count: Size = 0,
}

// The code is frozen, so that a program and all of its runs share one copy.
pub fn compile(source: Str) -> Frozen<Code> fails SourceError {
  var compiler = Compiler {}

  // `lines` knows LF and CR LF, but not a lone CR.
  text = source.replace("\r\n", "\n").replace("\r", "\n")
  for index, line in text.lines() {
    compiler.line = index + 1
    var input = scan.new(line.cut('#').0)
    if input.skip_to_token() is none { continue }

    compiler.compile_line(edit input) catch TooDeep(_) {
      fail compiler.error("this expression is nested too deeply")
    }

    if input.skip_to_token() is not none { fail compiler.error("unexpected `{input.rest.trim()}`") }
  }

  if compiler.blocks.last() is some(block) {
    fail SourceError { line: block.line, message: "this block has no `end`" }
  }

  if compiler.code.threads.is_empty() {
    fail SourceError { line: 1, message: "this program declares no thread" }
  }

  Frozen.of(take compiler.code)
}

fn Compiler.compile_line(edit self, edit input: Scanner) {
  word = input.eat_word(name_bytes)
  if @blocks.is_empty() { @declaration(word, edit input) } else { @statement(word, edit input) }
}

fn Compiler.declaration(edit self, word: Str, edit input: Scanner) {
  match word {
    "shared" => {
      name = @name(edit input)
      @symbol("=", edit input)
      initial = @number(edit input) else fail @error("expected a number")
      @declare(name, :variable(@code.variables.size))
      @code.variables.push(Variable { name, initial })
    }
    "mutex" => {
      name = @name(edit input)
      @declare(name, :mutex(@code.mutexes.size))
      @code.mutexes.push(name)
    }
    "thread" => {
      var names: List<Text> = [@thread_name(edit input)]
      while input.eat_token(",") { names.push(@thread_name(edit input)) }
      @local_count = 0
      @open(:threads(names, @here()))
    }
    else => fail @error("expected `shared`, `mutex` or `thread`")
  }
}

fn Compiler.statement(edit self, word: Str, edit input: Scanner) {
  match word {
    "atomic" => {
      name = @name(edit input)
      @open(:section)
      if @section is none {
        @section = @code.sections.size
        @code.sections.push(name)
      }

      @emit(:begin)
    }
    "lock" => @emit(:lock(@mutex(edit input)))
    "unlock" => @emit(:unlock(@mutex(edit input)))
    "local" => {
      name = @name(edit input)
      @assignment(:store(@local_count), edit input)
      @declare(name, :local(@local_count))
      @local_count += 1
    }
    "if" => {
      @expression(edit input)
      @open(:then_branch(@reserve_jump()))
    }
    "else" => {
      :then_branch(skip) = @pop_block().construct else fail @error("this `else` has no `if`")
      @open(:else_branch(@reserve_jump()))
      @fill_jump(skip, :jump_if_zero(@here()))
    }
    "while" => {
      start = @here()
      @expression(edit input)
      @open(:loop_body(start, @reserve_jump()))
    }
    "end" => @close()
    // This isn't a keyword, since a program may use it as a name.
    "await" if input.skip_to_token() != '=' => @await(edit input)
    else => {
      if not is_name(word) { fail @error("expected a statement") }
      @assignment(@operations_on(word).1, edit input)
    }
  }
}

fn Compiler.assignment(edit self, store: Operation, edit input: Scanner) {
  @symbol("=", edit input)
  @expression(edit input)
  @emit(store)
}

fn Compiler.await(edit self, edit input: Scanner) {
  // The condition is compiled apart from the thread's code, since it's all one step.
  outer = replace(edit @code.instructions, [])
  @expression(edit input)
  operations = replace(edit @code.instructions, outer).map(it => it.operation)

  named = Set.of(operations.filter_map(it => if it is :read(index) { some(index) } else { none }))
  [variable] = named.keys() else fail @error("an `await` has to name exactly one shared variable")
  @emit(:await(@code.conditions.size))
  @emit(:test(@code.conditions.size))
  @code.conditions.push(Condition { variable, operations })
}

fn Compiler.open(edit self, take construct: Construct) {
  @blocks.push(Block { construct, line: @line, name_count: @names.size, outer_section: @section })
}

fn Compiler.close(edit self) {
  block = @pop_block()
  match block.construct {
    :threads(names, position) => {
      @emit(:halt)
      for name in names {
        @code.threads.push(ThreadStart { name, position, local_count: @local_count })
      }
    }
    :section => @emit(:end)
    :then_branch(skip) => @fill_jump(skip, :jump_if_zero(@here()))
    :else_branch(skip) => @fill_jump(skip, :jump(@here()))
    :loop_body(start, exit) => {
      @emit(:repeat(start))
      @fill_jump(exit, :jump_if_zero(@here()))
    }
  }

  @section = block.outer_section
}

// Leaves the innermost block, whose locals go out of scope.
fn Compiler.pop_block(edit self) -> Block {
  block = @blocks.pop() else panic("a statement is always in a block")
  while @names.size > block.name_count { @names.swap_remove(@names.key_at(@names.size - 1)) }
  block
}

// Compiles an operand, and then the operators that bind more tightly than `floor`.
fn Compiler.expression(edit self, edit input: Scanner, floor: Int = 0) {
  max_depth 200

  if @number(edit input) is some(number) {
    @emit(:push(number))
  } else if input.eat_token("-") {
    @emit(:push(0))
    @expression(edit input, Operator.multiply.precedence)
    @emit(:apply(:subtract))
  } else if input.eat_token("(") {
    @expression(edit input)
    @symbol(")", edit input)
  } else {
    word = input.eat_word(name_bytes)
    if not is_name(word) { fail @error("expected a value") }
    @emit(@operations_on(word).0)
  }

  loop {
    if eat_operator(edit input, floor) is some(operator) {
      @expression(edit input, operator.precedence)
      @emit(:apply(operator))
    } else if floor < and_precedence and input.eat_keyword("and", name_bytes) {
      @short_circuit(edit input, and_precedence, 0)
    } else if floor < or_precedence and input.eat_keyword("or", name_bytes) {
      @compare_with_zero(:equal)
      @short_circuit(edit input, or_precedence, 1)
    } else {
      return
    }
  }
}

// Compiles the right side of an `and` or an `or`. If there's a zero on the stack, that side isn't
// run, and so makes no accesses, and the result is `answer`.
fn Compiler.short_circuit(edit self, edit input: Scanner, precedence: Int, answer: Int) {
  skip_right = @reserve_jump()
  @expression(edit input, precedence)
  @compare_with_zero(:not_equal)
  skip_answer = @reserve_jump()
  @fill_jump(skip_right, :jump_if_zero(@here()))
  @emit(:push(answer))
  @fill_jump(skip_answer, :jump(@here()))
}

fn Compiler.compare_with_zero(edit self, operator: Operator) {
  @emit(:push(0))
  @emit(:apply(operator))
}

fn eat_operator(edit input: Scanner, floor: Int) -> Operator? {
  for operator in Operator.all {
    if operator.precedence > floor and input.eat_token(operator.symbol) { return operator }
  }

  none
}

// Returns the operations that get and set a name's value.
fn Compiler.operations_on(self, name: Str) -> (Operation, Operation) {
  match @names.get(name) else fail @error("`{name}` isn't declared") {
    :variable(index) => (:read(index), :write(index))
    :local(index) => (:load(index), :store(index))
    :mutex(_) => fail @error("`{name}` is a mutex, and has no value")
  }
}

fn Compiler.mutex(self, edit input: Scanner) -> Size {
  name = @name(edit input)
  if @names.get(name) is some(:mutex(index)) {
    index
  } else {
    fail @error("`{name}` isn't a mutex")
  }
}

// A name can't hide another, or a local could keep a shared variable from ever being watched.
fn Compiler.declare(edit self, name: Str, meaning: Meaning) {
  if @names.has(name) { fail @error("`{name}` is already declared") }
  @names[name] = meaning
}

fn Compiler.thread_name(edit self, edit input: Scanner) -> Text {
  name = @name(edit input)
  if not @thread_names.add(name) { fail @error("there's already a thread named `{name}`") }
  if ThreadCount.of(@thread_names.size) is none { fail @error("there are over 65,536 threads") }
  name
}

fn Compiler.name(self, edit input: Scanner) -> Text {
  word = input.eat_word(name_bytes)
  if not is_name(word) { fail @error("expected a name") }
  word
}

fn is_name(word: Str) -> Bool {
  word.get(0) is some(first) and not first.is_digit() and not keywords.has(word)
}

// Returns none if what comes next isn't a number.
fn Compiler.number(self, edit input: Scanner) -> Int? {
  _ = input.skip_to_token()
  first = try input.rest.trim_prefix("-").get(0)
  if not digits.has(first) { return none }

  start = input.offset()
  _ = input.eat("-")
  input.skip_while(name_bytes)
  word = input.text_since(start)
  word.to_int() else fail @error("`{word}` isn't a 64-bit integer")
}

fn Compiler.symbol(self, symbol: Str, edit input: Scanner) {
  if not input.eat_token(symbol) { fail @error("expected `{symbol}`") }
}

fn Compiler.emit(edit self, operation: Operation) {
  @code.instructions.push(Instruction { operation, line: @line, section: @section })
}

fn Compiler.here(self) -> Size { @code.instructions.size }

// Leaves room for a jump whose target isn't known yet, and returns its position.
fn Compiler.reserve_jump(edit self) -> Size {
  @emit(:halt)
  @here() - 1
}

fn Compiler.fill_jump(edit self, position: Size, jump: Operation) {
  @code.instructions[position].operation = jump
}

fn Compiler.error(self, take message: Text) -> SourceError { SourceError { line: @line, message } }
