// A plain version of the language and the machine, written from README.md and NOTES.md. It walks
// the program's tree, and shares no code with the compiler, the machine or the checker.

import ../checker/conflict { Access, Kind, Thread }
import ./arithmetic { Cause }
import ./machine { Awaited, Crash, Wait }
import ./programs { Drawn, Expression, Statement }
import ./runner { Ending }

pub type Request =
  | read(Text)
  | await(Text)
  | write(Text, Int)
  | lock(Text)
  | unlock(Text)
  | go_around

// `visit` counts the outermost sections that the thread has begun.
pub data Section { name: Text, visit: Int }

// What a thread does next.
pub type Next = step(Request, Int, Section?) | crash(Cause, Int) | finish

// A thread is run from its start each time, and is given the results of the steps that it has
// taken. It stops, by failing, at the first step that has no result yet.
type Replay {
  shared: read Map<Text, Int>,
  results: [Int],
  locals: Map<Text, Int> = Map(),
  held: Set<Text> = Set(),
  section: Section? = none,
  visits: Int = 0,
  is_refused: Bool = false,  // Whether an await was given a value that makes its condition false.
}

fn Replay.step(edit self, take request: Request, line: Int) -> Int fails Next {
  result = @results.first() else fail :step(request, line, @section)
  @results = @results[1..]
  result
}

fn Replay.run(edit self, body: [Statement]) fails Next {
  for Statement { line, action } in body {
    match action {
      :assign(name, expression) => {
        value = @evaluate(expression, line)
        if @shared.has(name) { _ = @step(:write(name, value), line) } else { @locals[name] = value }
      }
      :await(name, condition) => {
        // While the condition is worked out, the variable is like a local.
        value = @step(:await(name), line)
        @locals[name] = value
        if @evaluate(condition, line) == 0 { @is_refused = true }
        @locals.swap_remove(name)
      }
      :lock(mutex) => {
        _ = @step(:lock(mutex), line)
        @held.add(mutex)
      }
      :unlock(mutex) => {
        if not @held.has(mutex) { fail :crash(:mutex_not_held, line) }
        _ = @step(:unlock(mutex), line)
        @held.swap_remove(mutex)
      }
      :section(_, inside) if @section is not none => @run(inside)
      :section(name, inside) => {
        @visits += 1
        @section = Section { name, visit: @visits }
        @run(inside)
        @section = none
      }
      :branch(condition, then, otherwise) => {
        if @evaluate(condition, line) != 0 { @run(then) } else { @run(otherwise) }
      }
      :repeat(condition, inside, last_line) => while @evaluate(condition, line) != 0 {
        @run(inside)
        _ = @step(:go_around, last_line)
      }
    }
  }
}

fn Replay.evaluate(edit self, expression: Expression, line: Int) -> Int fails Next {
  exact: i128 = match expression {
    :number(number) => number
    :name(name) => if @locals.has(name) { @locals[name] } else { @step(:read(name), line) }
    :negation(operand) => -i128(@evaluate(operand, line))
    :binary(left, symbol, right) => {
      a = @evaluate(left, line)
      if symbol == "and" { return Int(a != 0 and @evaluate(right, line) != 0) }
      if symbol == "or" { return Int(a != 0 or @evaluate(right, line) != 0) }
      combine(a, symbol, @evaluate(right, line)) else fail :crash(:division_by_zero, line)
    }
  }

  Int.of(exact) else fail :crash(:overflow, line)
}

fn combine(a: i128, symbol: Str, b: i128) -> i128? {
  match symbol {
    "+" => a + b
    "-" => a - b
    "*" => a * b
    "/" | "%" if b == 0 => none
    "/" => a / b
    "%" => a - a / b * b
    "==" => Int(a == b)
    "!=" => Int(a != b)
    "<" => Int(a < b)
    "<=" => Int(a <= b)
    ">" => Int(a > b)
    ">=" => Int(a >= b)
    else => panic("{symbol} isn't an operator")
  }
}

// The note of each access is its line and its value.
pub type Interpreter {
  program: read Drawn,
  results: List<List<Int>>,
  upcoming: List<Next> = [],
  holders: Map<Text, Int> = Map(),
  sections: Map<(Int, Int), Int> = Map(),  // The first access of each thread's each visit.
  turn: Int = 0,
  pub readonly values: Map<Text, Int>,
  pub readonly accesses: List<Access<(Int, Int)>> = [],
  pub readonly crashes: List<Crash> = [],
}

pub fn Interpreter.new(program: Drawn) -> Interpreter {
  results = program.threads.map(_ => List<Int>())
  var interpreter = Interpreter { program, results, values: program.variables }
  for thread in 0..results.size { interpreter.upcoming.push(interpreter.replay(thread)) }
  interpreter
}

// Returns the threads that can take a step, starting with the one whose turn it is.
pub fn Interpreter.ready(self) -> List<Int> {
  List.filled_by(@upcoming.size, at => (@turn + at) % @upcoming.size).filter(thread => {
    :step(request, _, _) = @upcoming[thread] else return false
    match request {
      :lock(mutex) => not @holders.has(mutex)
      :await(name) => not @would_refuse(thread, @values[name])
      else => true
    }
  })
}

fn Interpreter.would_refuse(self, thread: Int, value: Int) -> Bool {
  results = @results[thread] + [value]
  var replay = Replay { shared: @program.variables, results }
  replay.run(@program.threads[thread]) catch _ {}
  replay.is_refused
}

// Takes a step, and returns the words of its row in a trace.
pub fn Interpreter.step(edit self, thread: Int) -> Text {
  require @ready().has(thread)

  :step(request, line, section) = copy @upcoming[thread] else panic("it's ready")
  var result = 0, number: Text = ""
  action = match request {
    :read(name) | :await(name) => {
      result = @values[name]
      number = @record(thread, :read, name, line, section)
      "reads {name} = {result}"
    }
    :write(name, value) => {
      @values[name] = value
      number = @record(thread, :write, name, line, section)
      "writes {name} = {value}"
    }
    :lock(mutex) => {
      @holders[mutex] = thread
      "locks {mutex}"
    }
    :unlock(mutex) => {
      @holders.swap_remove(mutex)
      "unlocks {mutex}"
    }
    :go_around => "loops"
  }

  @turn = if request is :go_around { thread + 1 } else { thread }
  @results[thread].push(result)
  @upcoming[thread] = @replay(thread)
  "{number} t{thread} {section?.name else ""} {action} line {line}".words().list().join(" ")
}

// How the run ends if it's stopped now.
pub fn Interpreter.ending(self) -> Ending {
  if not @crashes.is_empty() { return :crashed }
  if @upcoming.all(next => next is :finish) { return :finished }
  if @ready().is_empty() { :deadlocked } else { :out_of_steps }
}

// Who is listed as waiting if the run is stopped now.
pub fn Interpreter.waits(self) -> List<Wait> {
  var waits = List<Wait>()
  if not @ready().is_empty() { return waits }
  for thread, next in @upcoming {
    :step(request, line, _) = next else continue
    awaited: Awaited = match request {
      :lock(mutex) => :mutex(mutex, Thread(@holders[mutex]))
      :await(name) => :variable(name)
      else => panic("nothing else can hold a thread up")
    }

    waits.push(Wait { thread: Thread(thread), line, awaited })
  }

  waits
}

fn Interpreter.replay(edit self, thread: Int) -> Next {
  var replay = Replay { shared: @program.variables, results: @results[thread] }
  replay.run(@program.threads[thread]) catch next {
    if next is :crash(cause, line) { @crashes.push(Crash { thread: Thread(thread), line, cause }) }
    return next
  }

  :finish
}

fn Interpreter.record(
  edit self,
  thread: Int,
  kind: Kind,
  name: Str,
  line: Int,
  section: Section?,
) -> Text {
  number = @accesses.size + 1
  @accesses.push(Access {
    number,
    section: if section is some(it) {
      @sections.get_or_insert((thread, it.visit), number)
    } else {
      number
    },
    address: u64(@values.keys().find(name) else panic("it's declared")),
    thread: Thread(thread),
    kind,
    note: (line, @values[name]),
  })

  "#{number}"
}
