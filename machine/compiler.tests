import random

import ./programs { draw }
import ./samples { compile_lines }

fn problem(lines: Str) -> Text {
  _ = compile_lines(lines) catch e { return "{e}" }
  "none"
}

test "each mention of a shared variable is an access of its own" {
  code = compile_lines("shared x = -5 # a comment;;thread a, b;  x = x + x * 2;end")
  expect code.variables == [Variable { name: "x", initial: -5 }]
  expect code.threads.map(thread => (thread.name, thread.position)) == [("a", 0), ("b", 0)]

  expected: List<Operation> = [
    :read(0),
    :read(0),
    :push(2),
    :apply(:multiply),
    :apply(:add),
    :write(0),
    :halt,
  ]
  expect code.instructions.map(it => it.operation) == expected
}

test "an instruction knows its line and its outermost section" {
  code = compile_lines("mutex m;thread a;atomic outer;atomic inner;lock m;end;end;unlock m;end")
  expect code.sections == ["outer"]
  expect code.instructions[2] == Instruction { operation: :lock(0), line: 5, section: 0 }
  expect code.instructions[5] == Instruction { operation: :unlock(0), line: 8, section: none }
}

test problem {
  ""                                      => "line 1: this program declares no thread"
  "thread a;end"                          => "none"
  ";thread a"                             => "line 2: this block has no `end`"
  "x = 1"                                 => "line 1: expected `shared`, `mutex` or `thread`"
  "shared x"                              => "line 1: expected `=`"
  "shared x = y"                          => "line 1: expected a number"
  "shared end = 1"                        => "line 1: expected a name"
  "shared x = 9223372036854775808"        => "line 1: `9223372036854775808` isn't a 64-bit integer"
  "shared x = 1 2"                        => "line 1: unexpected `2`"
  "thread a;end;thread a;end"             => "line 3: there's already a thread named `a`"
  "thread a;atomic s;end"                 => "line 1: this block has no `end`"
  "thread a;shared x = 1;end"             => "line 2: expected a statement"
  "thread a;if 1;else;else;end;end"       => "line 4: this `else` has no `if`"
  "thread a;if 1;local x = 1;else;x = 2;end;end" => "line 5: `x` isn't declared"
  "thread a;x = 1;end"                    => "line 2: `x` isn't declared"
  "thread a;local x = x;end"              => "line 2: `x` isn't declared"
  "thread a;atomic s;local x = 1;end;x = 2;end" => "line 5: `x` isn't declared"
  "thread a;local x = 1 +;end"            => "line 2: expected a value"
  "thread a;local x = (1;end"             => "line 2: expected `)`"
  "shared x = 0;thread a;local x = 1;end" => "line 3: `x` is already declared"
  "shared x = 0;thread a;lock x;end"      => "line 3: `x` isn't a mutex"
  "mutex m;thread a;m = 1;end"            => "line 3: `m` is a mutex, and has no value"
}

test "a program that's too deep or has too many threads is refused" {
  expect problem("thread a;local x = {"(".repeat(100_000)}")
    == "line 2: this expression is nested too deeply"

  names = List.filled_by(65_536, n => "t{n}").join(",")
  expect problem("thread {names};end") == "none"
  expect problem("thread {names}, more;end") == "line 1: there are over 65,536 threads"
}

type Reading = accepted(Frozen<Code>) | refused(SourceError)

fn reading(source: Str) -> Reading {
  code = compile(source) catch e { return :refused(e) }
  :accepted(code)
}

const extra_lines: List<Text> = ["", "", " \t", "#", "# end", "end", "x = # 1"]
const line_ends: List<Text> = ["\n", "\r\n", "\r"]

// Adds a few lines to a drawn program, which may be errors, and gives each line any of the ends.
// Expects the code or the error that it has with LF, down to the numbers of the lines.
fn checked_line_ends(seed: Int) -> Reading {
  var rng = random.new(seed), lines = draw(seed, 2, 2).source.split('\n').map(line => "{line}")
  for _ in 0..rng.below(6) {
    lines.insert(rng.below(lines.size + 1), extra_lines[rng.below(extra_lines.size)])
  }

  var source: Text = if rng.chance(0.2) { "\u{feff}" } else { "" }
  for line in lines {
    source.add(line)

    // An LF right after a CR would be part of the same line end.
    first = Int(source.ends_with("\r"))
    source.add(line_ends[rng.between(first, 2)])
  }

  found = reading(source)
  expect found == reading(lines.join("\n"))
  found
}

test "a drawn text means the same whichever line ends it's saved with" (seed: Int) {
  _ = checked_line_ends(seed)
}

test "the drawn texts include plenty that are accepted and plenty that are refused" {
  set_time_limit(120s)
  accepted = List.filled_by(1000, seed => checked_line_ends(seed)).count(it => it is :accepted(_))
  expect 200 < accepted < 800
}

test "no other character ends a comment or a line" {
  set_time_limit(120s)
  var comment = "#"
  for number in 0..=0x10ffff {
    if Char.of(u32(number)) is some(c) and c is not '\n' | '\r' { comment.push_char(c) }
  }

  expect reading("{comment} x\nthread a\nend") == reading("\nthread a\nend")

  gap = each("\u{b}", "\u{c}", "\u{1e}", "\u{85}", "\u{2028}", "\u{2029}")
  expect reading("thread a{gap}end") is :refused(e) and e.line == 1
}

fn await_problem(line: Str) -> Text {
  problem("shared n = 0;shared k = 0;mutex m;thread a;local i = 0;{line};end")
}

test await_problem {
  "await n > i and n < 9" => "none"
  "await -n"              => "none"
  "await(n)"              => "none"
  "await 1 or n"          => "none"
  "await 1"               => "line 6: an `await` has to name exactly one shared variable"
  "await i"               => "line 6: an `await` has to name exactly one shared variable"
  "await n == k"          => "line 6: an `await` has to name exactly one shared variable"
  "await n or 0 and k"    => "line 6: an `await` has to name exactly one shared variable"
  "await"                 => "line 6: expected a value"
  "await m"               => "line 6: `m` is a mutex, and has no value"
  "await n = 1"           => "line 6: unexpected `= 1`"
  "await = 1"             => "line 6: `await` isn't declared"
  "end;await n"           => "line 7: expected `shared`, `mutex` or `thread`"
}
