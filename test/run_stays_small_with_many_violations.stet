// Runs threads that race forever, and checks what the run counts and the memory that it takes.

import atomicity { LineCount }

import ./programs { compile_lines, thread_names }
import ./tools { measure }

fn main() {
  for (threads, count) in [(2, 972_762), (8, 2_395_460)] {
    race = "shared c = 0;thread {thread_names(threads)};while 1;atomic bump;c = c + 1;end;end;end"
    cost = measure("{threads} threads", () => {
      run = compile_lines(race).run(:random(1), 10_000_000)
      (run.ending, run.violation_count, run.violations.size) == (:out_of_steps, count, 100)
        and run.line_counts == [LineCount { line: 5, count }]
    })

    cost.expect_peak_under(50_000_000)
  }
}
