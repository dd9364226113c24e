# Atomic Section Checker

A routine can lock every access and still go wrong, because another thread slips in between its
check and its update. This Stet package finds such bugs. You write your threads in a small language,
and mark the sections that should act as one step. The package runs them on a simulated machine, and
shows you an interleaving that breaks a section.

## Finding a bug
Add the package to a project with `stet add PATH_TO_THIS_FOLDER local/atomicity`. It uses no ports.
Then save this program as the project's src/main.stet, and run it with `stet run src/main.stet`. You
can run the other examples on this page in the same way.

```stet
import local/atomicity

const bank = """
  shared balance = 100
  mutex account

  thread ann, bob
    atomic withdraw
      lock account
      local has_enough = balance >= 70
      unlock account
      if has_enough
        lock account
        balance = balance - 70
        unlock account
      end
    end
  end
  """

fn main() {
  match atomicity.compile(bank).search() {
    :flagged(run) => for report in run.reports() { Console.print(report) }
    :unfinished(run) => Console.print("A run didn't finish ({run.ending}):\n{run.trace()}")
    :gave_up => Console.print("Nothing was found, but there are too many schedules to try.")
    :serializable(count) => Console.print("All {count} schedules have a serial order.")
  }
}
```
```text
ann's withdraw did not act as one step:
  #1  ann  withdraw  reads balance   = 100 on line 7
  #4  bob  withdraw  writes balance  = 30 on line 11
  #5  ann  withdraw  reads balance   = 30 on line 11
No serial order keeps all of these conflicts:
  ann's withdraw precedes bob's withdraw, as #1 reads balance before #4 writes it
  bob's withdraw precedes ann's withdraw, as #4 writes balance before #5 reads it
```
demo/main.stet goes on to print the whole run, and to clear a mended version. Run it from this
folder with `stet run demo/main.stet`.

## What's flagged
Two accesses conflict if they're to the same variable and one is a write, or if one thread makes
both. Taking a lock isn't an access, so two uses of one lock don't conflict. An access outside any
section counts as a section of its own, and a section inside another is part of that one.

A run is flagged when its sections can't be put in a serial order that keeps every conflict as it
happened. The conflicts then form a cycle, which is called a violation, and it belongs to the line
of the access that closes it. The section is cut in two at that access, and checking goes on. So the
same break isn't reported again, and a separate one still is.

## Writing a program
`compile(source)` returns a Program, or fails with a line and a message. A text with no thread and
no other error fails on line 1.

A program has one statement on each line, and `#` starts a comment. A line ends at LF, CR LF or a
lone CR, in any mix, and at no other character.

| Line | Meaning |
|-|-|
| `shared x = 0` | Declares a shared 64-bit integer. Outside an await, each mention of it is a separate read or write. |
| `mutex m` | Declares a lock. |
| `thread a, b` … `end` | Declares threads that run the same code. The rest go inside one, which may be empty. |
| `atomic name` … `end` | Marks a section. It's only watched, and doesn't keep other threads out. |
| `lock m`, `unlock m` | Takes or releases a lock. |
| `await x > n` | Waits until the condition is true. It names exactly one shared variable, as often as you like, and any locals. |
| `local n = x + 1`, `x = n` | Declares a thread's own variable until the end of the block, or assigns. |
| `if c` … `else` … `end`, `while c` … `end` | Any value but 0 is true. |

From loosest to tightest, the operators are `or`, `and`, the comparisons `== != < <= > >=`, `+ -`
and `* / %`. They group from the left, and `and` and `or` skip a right side that they don't need.

The machine runs one step at a time. A step is a read, a write, an await, a lock, an unlock or a
pass around a loop, and every thread sees a write at once. A schedule says which thread takes each
step. Unless a switch gives a step to another thread, the threads take turns, and a turn lasts until
its thread stops, has to wait or goes around a loop.

An await is one read of its variable, which is an access like any other. The thread can take that
step only while the condition is true, so it misses a value that's gone before it gets to step.
Until then it keeps its mutexes, and a switch to it is refused. While working out the condition
would crash, the thread can take the step, and then crashes. Have a thread `await` where it might
spin, since a program that can spin has no end of schedules and is never cleared.

## Search or sweep
**Search to find a bug.** A search tries every schedule, simplest first, so its flagged run has the
fewest switches. But even a small program can have too many schedules to clear.

**Sweep to confirm a mend,** or when a search gives up. A sweep makes one run for each family of
schedules, so it clears much larger programs, but its flagged run may have many more switches than
it needs. Two steps interfere if one thread takes both, if they use the same mutex, or if they
access the same variable and one is a write. Two schedules are in one family if swapping neighboring
steps that don't interfere turns one into the other, so they have the same conflicts and end alike.

```stet
import local/atomicity

const mended_bank = """
  shared balance = 100
  mutex account

  thread ann, bob, cy
    atomic withdraw
      lock account
      if balance >= 70
        balance = balance - 70
      end
      unlock account
    end
  end
  """

fn main() {
  match atomicity.compile(mended_bank).sweep() {
    :flagged(run) => for report in run.reports() { Console.print(report) }
    :unfinished(run, has_tried_all) => {
      Console.print("A run didn't finish ({run.ending}):\n{run.trace()}")
      for wait in run.wait_reports() { Console.print(wait) }
      if not has_tried_all { Console.print("A violation may still be hiding.") }
    }
    :gave_up => Console.print("Nothing was found, but there are too many families to try.")
    :serializable(count) => Console.print("All {count} families have a serial order.")
  }
}
```
```text
All 6 families have a serial order.
```
Both calls take `Limits { max_runs, max_steps }`, whose defaults are 100,000 runs of up to 10,000
steps, and then `known_lines`, which is empty unless you give it. The same program and arguments
always give the same answer, which is the first of these that applies.

| Answer | Meaning |
|-|-|
| `:flagged` | A run has a violation that isn't on a known line, and the search or sweep stopped there. |
| `:unfinished` | A run deadlocked, crashed or reached `max_steps`. |
| `:gave_up` | There are more schedules or families than `max_runs`. |
| `:serializable` | They were all tried, and they all passed. Only this answer clears a program. |

A search goes on past a run that didn't finish, in case a later one is flagged. If none is, it shows
its first run that crashed or deadlocked, or else its first that ran out of steps. A sweep also goes
on past deadlocks and crashes, but it stops at a run that's cut short by `max_steps`. Its
`has_tried_all` says that it tried every family to the end, and found no violation, known or new.

## From one bug to the next
You don't have to mend one bug to see the next. Give a search or a sweep the lines that you already
know about, and it passes over each run whose violations are all on them. One race can have
violations on several lines.

```stet
import local/atomicity

const shop = """
  shared visits = 0
  shared stock = 1
  mutex m
  thread ann, bob
    atomic count
      visits = visits + 1
    end
    atomic buy
      lock m
      local left = stock
      unlock m
      if left > 0
        lock m
        stock = left - 1
        unlock m
      end
    end
  end
  """

fn main() {
  program = atomicity.compile(shop)
  var known = List<Int>()
  while program.search(known_lines: known) is :flagged(run) {
    new_lines = run.line_counts.map(it => it.line).filter(line => not known.has(line))
    if new_lines.is_empty() {
      Console.print("Every schedule was tried, and only lines {known} have violations.")
      break
    }

    Console.print("New on lines {new_lines}:\n{run.reports().join("\n")}")
    known.extend(new_lines)
  }
}
```
That shows the visit counter on line 6, then the stock on line 14, and then says that there are no
others. If the loop ends without saying so, the program was cleared, a run didn't finish or the
search gave up.

A run with a new violation is an ordinary run, so its counts, reports and trace include any known
violations. For a search, no run with fewer switches has a new one. Runs that are passed over count
toward `max_runs`. The list can be in any order, and can have repeats and numbers that aren't lines.
It excuses no deadlock or crash.

There are three things to beware of:
- **Known violations are still violations, so they keep a program from being cleared.** If a search
  or a sweep passes over one and finds nothing new, it can still be `:unfinished` or give up. But
  where it would have cleared the program, it answers `:flagged` with the first run that it passed
  over. Only in that case does a flagged run have no new line.
- **A search can find new lines that a sweep doesn't.** A sweep goes by its one run of each family,
  and another schedule of that family may close a cycle on another line.
- **A known line can hide a bug later in the same section,** if that bug's cycles always close on
  the known line first. So look again after you mend one.

## Making and reading one run
| Call | What it does |
|-|-|
| `program.run(:random(seed), max_steps, kept_per_line)` | Runs once, picking a thread at random for each step. The defaults are 100 million steps, and 100 violations kept for each line. |
| `program.run(:switches([Switch { step: 4, thread: 1 }]))` | Runs once, with the threads taking turns except at those steps. Fails if they're out of order or one can't be made. |
| `program.run(run.schedule, run.steps)` | Repeats any run. Without `run.steps`, one that was cut short would go further. If you gave it a `kept_per_line`, give that again too. |
| `run.violations`, `run.reports()` | Each cycle that was kept, as data or as text, in the order that they happened. Threads and addresses count from 0 as they're declared, and an access's `note` has its `line` and `value`. |
| `run.violation_count`, `run.line_counts` | How many violations there were, kept or not: in all, and as a `LineCount { line, count }` for each line that has any, in order of line. |
| `run.trace()` | Every step, locks included. Row n is step n, and is marked if it closes a cycle, kept or not. |
| `run.ending`, `run.crashes`, `run.values` | Whether it finished, deadlocked, crashed or ran out of steps, and what it left in memory. |
| `run.waits`, `run.wait_reports()` | If it stopped with no thread able to step, those that were waiting, in order, as data or as text. Each is a `Wait { thread, line, awaited }`, for a `:variable(name)` or a `:mutex(name, holder)`. Other runs list none. |

A run keeps the first `kept_per_line` violations of each line, whichever threads make them, so a
noisy bug can't crowd out a rare one. That can be any number from 1 up, and changes nothing else
about the run. A search's or a sweep's runs keep 100. A trace has a row for each step, so give a
program that never ends a smaller `max_steps` if you want one.

## Watching a simulator of your own
A Checker takes events one at a time, for any 64-bit addresses and up to 65,536 threads. Each access
carries a note of a type that you choose, which comes back in violations.

```stet
import local/atomicity { Checker, Label }

fn main() {
  var checker = Checker<Int>.new(2)  // Two threads, and the notes are line numbers.
  checker.begin(0)
  results = [checker.read(0, 0x40, 11), checker.write(1, 0x40, 25), checker.write(0, 0x40, 12)]
  checker.end(0)

  for result in results {
    violation = result else continue
    Console.print(atomicity.explain(violation, access => {
      Label { ..Label.of(access), detail: "line {access.note}" }
    }))
  }
}
```
A Checker panics if you name a thread that it doesn't have, end a section that wasn't begun, or give
it more than 2^56 accesses.

Stet checks the package's proofs for one type of note at a time, though they never look at a note.
So your own `stet prove` checks what it needs for your type, which takes about 15 seconds the first
time.

## Size and speed
There are two limits, beyond which even one run may take minutes:
- **Thousands of sections open at once.** Time can grow with the cube of their number. One run of
  12,000 steps, with 2,000 open sections and 2,000 writers, takes nearly three minutes.
- **Thousands of different conditions awaited of one variable.** Each write works out all of them,
  and a local's value is part of its condition. One run of a ticket lock with 32,000 threads takes
  nearly two minutes.

Within those limits, a step takes about 80 ns, and a Checker takes 50 to 350 ns for an access.
Threads that are waiting or finished cost little, though with 65,536 a step can take 5 µs. A sweep
of 113,400 short families takes a second, and a search of a program that never ends takes about a
minute to use up the default limits.

A run's memory doesn't grow with its length, so eight threads that race on one line for 100 million
steps take under 2 MB. These are the things that do take memory:
- **A checker holds what its open sections lead to,** and forgets the rest. `checker.footprint()`
  says how much that is. It also reserves a bit for each pair of threads. If n open sections all
  lead to one another they hold about n²/2 edges, so 4,000 threads racing on one variable take about
  550 MB.
- **A Run holds the violations that it keeps.** With races on 5,000 lines, those and their reports
  take 200 MB.
- **A search keeps up to about 100 bytes for each run that it has made.** Runs that it never makes
  cost nothing, so `max_runs` can be as high as you like.
- **A sweep keeps a few hundred bytes for each step of one run,** however many runs it makes. That
  can reach a few KB where hundreds of threads wait for one another with no pattern.

## What's proved and what's tested
It's proved that a run is flagged exactly when its accesses have no serial order. That a search or a
sweep covers your whole program is only tested, so `:serializable` isn't a proof that the program
has no violation.

**These are proved of a Checker,** for any calls in any order:
- The first report comes at the very access that rules out a serial order, and never before. Neither
  discarding finished sections nor forgetting accesses hides a violation.
- Once the flagged sections are cut, the pieces always have a serial order. So no later break is
  missed, and each report is of one that the earlier cuts don't mend.
- A violation's edges form a cycle, which the newest access closes. Each names two accesses that the
  checker was given, with their sections and notes, that conflict and came in that order.
- A lost update never leaves a run unflagged, and a run of only reads, or of one thread, is never
  flagged.
- `read` and `write` always return, and `end` doesn't panic, unless you make one of the three
  mistakes that a Checker panics at, or run out of memory.
- Its graph has nodes only for open sections. Each time that it forgets accesses, it keeps only
  those that an open section leads to, and at each address at most a write and one read for each
  thread. Until the next time, it holds at most twice what it kept, plus one access for each edge
  and thread, plus 2,048. These limits count nodes and accesses, and not bytes.

**These are proved of the machine:**
- Each step that reads, awaits or writes is passed to the checker with its thread, variable and
  value. A Run has no violations if and only if those accesses have a serial order, and its
  violations name only those accesses.
- Every violation is counted, in the total and under its line, and `line_counts` has just the lines
  that have any, in order. The run keeps the earliest of each line, up to its limit and in the order
  that they happened.
- A Run that lists a crash ends as `crashed`.
- A thread can step if and only if it hasn't stopped and isn't waiting for a held mutex or a false
  condition. That the machine notes each stop, lock, unlock and wait for a mutex is only tested.
- An await goes by its own condition, with the thread's own locals and the variable's present value.
  Compiling that condition and working it out are only tested.

**These are proved of a search and a sweep,** about the runs that they try:
- Each stops at its first run with a new violation, and answers `:flagged` with that run. With no
  known lines, every violation is new.
- A flagged run always has a violation. If they're all known, then every run ended as `finished`,
  and the search or sweep had found no more to try.
- `:serializable` means that every run ended as `finished`, with no violation, known or new. Its
  count is of those runs.
- Each tries at most `max_runs` runs. `:gave_up` means that it tried that many, and that they all
  ended as `finished`.
- If a search made a run that crashed or deadlocked, it answers `:unfinished` with such a run, or
  `:flagged` with a new violation.
- A sweep's `has_tried_all` is false if a run was cut short or had a violation.

**Everything else is only tested:**
- Random programs are compared step by step with a plain interpreter. That covers their lines,
  sections, crashes, schedules, endings and waits, and the rows of their traces and reports. Other
  tests cover line ends, errors, wording, `kept_per_line` and repeating a run.
- A search tries every schedule once, with the fewest switches first. Its answers for random
  programs are compared with all of the interpreter's runs of up to eight steps, or seven with known
  lines. So is the order of its schedules, up to six steps.
- A sweep tries every family once. Its families for random programs of up to five threads are
  compared with those found by trying each thread at each step, and its answers with all of the
  interpreter's runs of up to eight steps.
- A search and a sweep use the limits and known lines that you gave. If they show an unfinished run,
  or one whose violations are all known, it's the first of its kind.
- Forgetting doesn't change which cycle is reported. Runs of up to a million accesses are compared
  with a plain graph that forgets nothing.
- Time and memory are checked by the scripts in test/, which run large loads on the built package.
  Each is named for the rule that it guards.

**These are checked on every call:** a program has a thread, a Checker's threads exist and its
sections were begun, and a switch can be made.

## Working on the package
A caller imports only atomicity.stet. The code in checker/ finds cycles, and that in machine/
compiles, runs, searches and sweeps a program. A module's tests are beside it, and those of the
whole package are in tests/. NOTES.md has the rules that must always hold, and some finer points.

`stet test` runs the tests. A change has to pass `stet prove --thorough`, and then
`stet test --thorough --scripts`.
