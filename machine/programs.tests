// Draws programs at random, as both a tree and its text.

import random

pub type Expression =
  | number(Int)
  | name(Text)
  | negation(Frozen<Expression>)
  | binary(Frozen<Expression>, Text, Frozen<Expression>)

pub type Action =
  | assign(Text, Expression)
  | await(Text, Expression)  // With the one shared variable that it names.
  | lock(Text)
  | unlock(Text)
  | section(Text, List<Statement>)
  | branch(Expression, List<Statement>, List<Statement>)
  | repeat(Expression, List<Statement>, Int)  // With the line of its `end`.

pub data Statement { line: Int, action: Action }

// The threads are named t0, t1 and so on.
pub data Drawn { source: Text, variables: Map<Text, Int>, threads: List<List<Statement>> }

// As README.md lists them, from the loosest to the tightest.
const levels: List<List<Text>> = [
  ["or"],
  ["and"],
  ["==", "!=", "<", "<=", ">", ">="],
  ["+", "-"],
  ["*", "/", "%"],
]

const variables: List<Text> = ["x", "y"]
const mutexes: List<Text> = ["m", "n"]

// Each thread has up to `length` statements at its top level, and they nest `depth` deep.
pub fn draw(seed: Int, length: Int, depth: Int, has_awaits: Bool = false) -> Drawn {
  var writer = Writer { rng: random.new(seed), has_awaits }, threads = List<List<Statement>>()
  initial = Map.of(variables, name => (name, writer.number()))
  for name, value in initial { _ = writer.add("shared {name} = {value}") }
  for name in mutexes { _ = writer.add("mutex {name}") }

  thread_count = writer.rng.between(2, 3)
  while threads.size < thread_count {
    count = writer.rng.between(1, thread_count - threads.size)
    _ = writer.add("thread {List.filled_by(count, at => "t{threads.size + at}").join(", ")}")
    body = writer.block(length, depth)
    _ = writer.add("end")
    threads.grow_by(count, body)
  }

  Drawn { source: writer.lines.join("\n"), variables: initial, threads }
}

type Writer { rng: random.Rng, has_awaits: Bool, lines: List<Text> = [], locals: List<Text> = [] }

// Returns the line's number.
fn Writer.add(edit self, line: Str) -> Int {
  @lines.push(line)
  @lines.size
}

fn Writer.pick(edit self, choices: [Text]) -> Text { choices[@rng.below(choices.size)] }

fn Writer.number(edit self) -> Int {
  if @rng.chance(0.95) { return @rng.between(-2, 3) }
  if @rng.chance(0.5) { Int.max_value() } else { Int.min_value() }
}

fn Writer.block(edit self, length: Int, depth: Int) -> List<Statement> {
  var body = List<Statement>()
  outer_locals = @locals.size
  for _ in 0..@rng.between(1, length) { @add_to(edit body, length, depth) }
  @locals.truncate(outer_locals)
  body
}

fn Writer.add_to(edit self, edit body: List<Statement>, length: Int, depth: Int) {
  if @has_awaits and @rng.chance(0.2) { @add_await(edit body) }
  line = @lines.size + 1
  value = @expression(2)
  match @rng.below(if depth == 0 { 10 } else { 30 }) {
    0..=6 => {
      name = @pick(variables + variables + @locals)
      _ = @add("{name} = {text_of(value)}")
      body.push(Statement { line, action: :assign(name, value) })
    }
    7..=9 => {
      name = "v{@locals.size}"  // So a name is used again once its block has ended.
      _ = @add("local {name} = {text_of(value)}  # a comment")
      @locals.push(name)
      body.push(Statement { line, action: :assign(name, value) })
    }
    10..=14 => {
      // Now and then the lock or the unlock is left out.
      mutex = @pick(mutexes)
      if @rng.chance(0.9) {
        body.push(Statement { line: @add("lock {mutex}"), action: :lock(mutex) })
      }

      @add_to(edit body, length, depth - 1)
      if @rng.chance(0.9) {
        body.push(Statement { line: @add("unlock {mutex}"), action: :unlock(mutex) })
      }
    }
    15..=24 => {
      _ = @add("atomic s{line}")
      body.push(Statement { line, action: :section("s{line}", @block(length, depth - 1)) })
      _ = @add("end")
    }
    25..=27 => {
      _ = @add("if {text_of(value)}")
      then = @block(length, depth - 1)
      var otherwise = List<Statement>()
      if @rng.chance(0.5) {
        _ = @add("else")
        otherwise = @block(length, depth - 1)
      }

      _ = @add("end")
      body.push(Statement { line, action: :branch(value, then, otherwise) })
    }
    else => {
      _ = @add("while {text_of(value)}")
      inside = @block(length, depth - 1)
      body.push(Statement { line, action: :repeat(value, inside, @add("end")) })
    }
  }
}

fn Writer.add_await(edit self, edit body: List<Statement>) {
  variable = @pick(variables)
  loop {
    condition = @expression(2, [variable])
    if not text_of(condition).contains(variable) { continue }
    line = @add("await {text_of(condition)}")
    body.push(Statement { line, action: :await(variable, condition) })
    return
  }
}

fn Writer.expression(edit self, depth: Int, shared: [Text] = variables) -> Expression {
  match @rng.below(if depth == 0 { 6 } else { 12 }) {
    0..=2 => :number(@number())
    3..=5 => :name(@pick(shared + @locals))
    6 => :negation(Frozen.of(@expression(depth - 1, shared)))
    else => {
      left = Frozen.of(@expression(depth - 1, shared))
      symbol = @pick(levels[@rng.below(levels.size)])
      :binary(left, symbol, Frozen.of(@expression(depth - 1, shared)))
    }
  }
}

// Has parentheses only where they're needed, so that the compiler has to know the precedence.
fn text_of(expression: Expression, floor: Int = 0) -> Text {
  match expression {
    :number(number) => "{number}"
    :name(name) => name
    :negation(operand) => "- {text_of(operand, levels.size)}"
    :binary(left, symbol, right) => {
      level = levels.find_where(it => it.has(symbol)) else panic("it came from there")
      text = "{text_of(left, level)} {symbol} {text_of(right, level + 1)}"
      if level < floor { "({text})" } else { text }
    }
  }
}
