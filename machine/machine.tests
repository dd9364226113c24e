import ./compiler { compile }
import ./samples { compile_lines }

fn Machine.has_finished(self, thread: Thread) -> Bool { @next_operation(thread) is :halt }

fn value_of(expression: Str) -> Text {
  code = compile_lines("shared x = 6;thread a;x = {expression};end") catch e { return "{e}" }
  var machine = Machine.new(code)
  while machine.can_step(0) { _ = machine.step(0) }
  if machine.crashes.first() is some(crash) { crash.cause.name } else { "{machine.memory()[0]}" }
}

test value_of {
  "1 + x * 2"                                     => "13"
  "(1 + x) * 2"                                   => "14"
  "x - 2 -1"                                      => "3"
  "24 / x / 2"                                    => "2"
  "-x + 1"                                        => "-5"
  "-7 / 2 * 10 + -7 % 2"                          => "-31"
  "(x < 6) + (x <= 6) * 2 + (x > 6) * 4 + (x >= 6) * 8" => "10"
  "(x < 7) + (x <= 5) * 2 + (x > 5) * 4 + (x >= 7) * 8" => "5"
  "(x == 3 + 3) + (x != 6) * 2"                   => "1"
  "(x and 7) + (x and 0) * 2 + (0 and 1 / 0) * 4" => "1"
  "(x or 1 / 0) + (0 or x) * 2 + (0 or 0) * 4"    => "3"
  "x == 6 or x == 6 and 0"                        => "1"
  "0 and 0 or x > 5"                              => "1"
  "1 / (x - 6)"                                   => "division_by_zero"
  "1 % 0"                                         => "division_by_zero"
  "9223372036854775807 + 1"                       => "overflow"
  "-9223372036854775808 - 1"                      => "overflow"
  "-9223372036854775808 * -1"                     => "overflow"
  "-9223372036854775808 / -1"                     => "overflow"
  "-9223372036854775808 % -1"                     => "0"
}

test "an update is lost though every access is locked, and the write that loses it is flagged" {
  code = compile_lines(
    "shared x = 0;mutex m;thread a, b;atomic add;"
      + "lock m;local seen = x;unlock m;lock m;x = seen + 1;unlock m;end;end"
  )

  var machine = Machine.new(code)
  turns: List<Thread> = [0, 0, 0, 1, 1, 1, 1, 1, 1, 0, 0, 0]
  flagged = turns.map(thread => machine.step(thread).violation is not none)
  expect flagged.find(true) == 10 and flagged.count(it => it) == 1
  expect machine.memory() == [1] and machine.has_finished(0) and machine.has_finished(1)
}

test "a mutex keeps other threads out, and isn't a conflict by itself" {
  code = compile_lines(
    "shared x = 0;shared y = 0;mutex m;"
      + "thread a;atomic s;lock m;x = 1;unlock m;lock m;x = 2;unlock m;end;end;"
      + "thread b;lock m;y = 1;unlock m;end"
  )

  var machine = Machine.new(code)
  for thread in [Thread(0), 1, 0] {
    expect machine.step(thread).violation is none
    expect not machine.can_step(1 - thread)
    expect machine.step(thread).violation is none and machine.step(thread).violation is none
  }
}

test "a thread crashes if it unlocks another's mutex, and the other goes on" {
  code =
    compile_lines("shared x = 0;mutex m;thread a;lock m;unlock m;end;thread b;x = 1;unlock m;end")
  var machine = Machine.new(code)
  _ = machine.step(0)
  _ = machine.step(1)
  expect machine.crashes == [Crash { thread: 1, line: 9, cause: :mutex_not_held }]
  expect machine.can_step(0) and not machine.can_step(1) and not machine.can_step(2)
}

test "loops and branches nest" {
  code = compile("""
    shared start = 27
    shared count = 0
    shared peak = 0
    thread collatz
      local n = start
      while n != 1
        if n % 2 == 0
          n = n / 2
        else
          n = 3 * n + 1
          if n > peak
            peak = n
          end
        end
        count = count + 1
      end
    end
    """)

  var machine = Machine.new(code)
  while machine.can_step(0) { _ = machine.step(0) }
  expect machine.memory() == [27, 111, 9232] and machine.has_finished(0)
}

test "a loop that touches nothing shared still takes steps" {
  code = compile_lines("thread a;while 1;end;end")
  var machine = Machine.new(code)
  _ = machine.step(0)
  expect machine.can_step(0)
}
