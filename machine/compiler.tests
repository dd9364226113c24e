import ./samples { compile_lines }

fn problem(lines: Str) -> Text {
  _ = compile_lines(lines) catch e { return "{e}" }
  "none"
}

test "each mention of a shared variable is an access of its own" {
  code = compile_lines("shared x = -5 # a comment;;thread a, b;  x = x + x * 2;end")
  expect code.variables == [Variable { name: "x", initial: -5 }]
  expect code.threads.map(thread => (thread.name, thread.position)) == [("a", 0), ("b", 0)]

  expected: List<Operation> = [
    :read(0),
    :read(0),
    :push(2),
    :apply(:multiply),
    :apply(:add),
    :write(0),
    :halt,
  ]
  expect code.instructions.map(it => it.operation) == expected
}

test "an instruction knows its line and its outermost section" {
  code = compile_lines("mutex m;thread a;atomic outer;atomic inner;lock m;end;end;unlock m;end")
  expect code.sections == ["outer"]
  expect code.instructions[2] == Instruction { operation: :lock(0), line: 5, section: 0 }
  expect code.instructions[5] == Instruction { operation: :unlock(0), line: 8, section: none }
}

test problem {
  ""                                      => "none"
  "x = 1"                                 => "line 1: expected `shared`, `mutex` or `thread`"
  "shared x"                              => "line 1: expected `=`"
  "shared x = y"                          => "line 1: expected a number"
  "shared end = 1"                        => "line 1: expected a name"
  "shared x = 9223372036854775808"        => "line 1: `9223372036854775808` isn't a 64-bit integer"
  "shared x = 1 2"                        => "line 1: unexpected `2`"
  "thread a;end;thread a;end"             => "line 3: there's already a thread named `a`"
  "thread a;atomic s;end"                 => "line 1: this block has no `end`"
  "thread a;shared x = 1;end"             => "line 2: expected a statement"
  "thread a;if 1;else;else;end;end"       => "line 4: this `else` has no `if`"
  "thread a;if 1;local x = 1;else;x = 2;end;end" => "line 5: `x` isn't declared"
  "thread a;x = 1;end"                    => "line 2: `x` isn't declared"
  "thread a;local x = x;end"              => "line 2: `x` isn't declared"
  "thread a;atomic s;local x = 1;end;x = 2;end" => "line 5: `x` isn't declared"
  "thread a;local x = 1 +;end"            => "line 2: expected a value"
  "thread a;local x = (1;end"             => "line 2: expected `)`"
  "shared x = 0;thread a;local x = 1;end" => "line 3: `x` is already declared"
  "shared x = 0;thread a;lock x;end"      => "line 3: `x` isn't a mutex"
  "mutex m;thread a;m = 1;end"            => "line 3: `m` is a mutex, and has no value"
}

test "a program that's too deep or has too many threads is refused" {
  expect problem("thread a;local x = {"(".repeat(100_000)}")
    == "line 2: this expression is nested too deeply"

  names = List.filled_by(65_536, n => "t{n}").join(",")
  expect problem("thread {names};end") == "none"
  expect problem("thread {names}, more;end") == "line 1: there are over 65,536 threads"
}
