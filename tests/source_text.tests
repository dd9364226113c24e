// Which texts are accepted as programs, and what ends a line.

import atomicity { LineCount, SourceError, Switch, compile }

import ../test/programs { compile_lines }
import ./samples { flagged_by_search }

const counter = """
  # a counter
  shared c = 0
  thread a, b
    atomic bump
      c = c + 1
    end
  end
  """

test "a racy program is flagged in the same words, whichever line ends it has" {
  ends = each(["\n"], ["\r\n"], ["\r"], ["\n", "\r\n", "\r"])
  var source = ""
  for at, line in counter.lines() { source.add("{line}{ends[at % ends.size]}") }

  (run, usual) = (flagged_by_search(source), flagged_by_search(counter))
  expect run.schedule == :switches([Switch { step: 2, thread: 1 }])
  expect run.violation_count == 1 and run.line_counts == [LineCount { line: 5, count: 1 }]
  expect run.reports() == usual.reports() and run.trace() == usual.trace()
}

test "a lone CR ends a comment" {
  run = flagged_by_search(counter.replace("c = c + 1", "# add one\rc = c + 1"))
  expect run.line_counts == [LineCount { line: 6, count: 1 }]
}

test "an error's line counts each CR, CR LF and LF once" {
  expect compile("shared x = 0\r\r\n\nshared x = 1") fails SourceError {
    line: 4,
    message: "`x` is already declared",
  }
}

test "a text with no thread is refused, so that one which failed to load isn't cleared" {
  source = each("", "\u{feff}", "# one\n\n# two\n", "shared x = 0", "\n\nmutex m\n# thread a")
  expect compile(source) fails SourceError { line: 1, message: "this program declares no thread" }
}

test "a thread with nothing in it is allowed" {
  expect compile("thread a\nend").search() == :serializable(1)
}

// What a run leaves in x, or why the program is refused.
fn seven_in_parentheses(pairs: Size) -> Text {
  lines = "shared x = 0;thread a;x = {"(".repeat(pairs)}7{")".repeat(pairs)};end"
  program = compile_lines(lines) catch error { return "{error}" }
  "{program.run(:switches([])).values["x"]}"
}

test seven_in_parentheses {
  199 => "7"
  200 => "line 3: this expression is nested too deeply"
}
