# Atomic Section Checker

A routine can lock every access and still go wrong, because another thread slips in between its
check and its update. Mark the sections that should act as one step, and this package runs them on a
simulated machine and shows you an interleaving that breaks one.

Add it to a project with `stet add PATH_TO_THIS_FOLDER local/atomicity`. It uses no ports.

```stet
import local/atomicity

const bank = """
  shared balance = 100
  mutex account

  thread ann, bob
    atomic withdraw
      lock account
      local has_enough = balance >= 70
      unlock account
      if has_enough
        lock account
        balance = balance - 70
        unlock account
      end
    end
  end
  """

fn main() {
  match atomicity.compile(bank).search() {
    :flagged(run) => for report in run.reports() { Console.print(report) }
    :unfinished(run) => Console.print("A run didn't finish ({run.ending}):\n{run.trace()}")
    :gave_up => Console.print("Nothing was found, but there are too many schedules to try.")
    :serializable(count) => Console.print("All {count} schedules have a serial order.")
  }
}
```
```text
ann's withdraw did not act as one step:
  #1  ann  withdraw  reads balance   = 100 on line 7
  #4  bob  withdraw  writes balance  = 30 on line 11
  #5  ann  withdraw  reads balance   = 30 on line 11
No serial order keeps all of these conflicts:
  ann's withdraw precedes bob's withdraw, as #1 reads balance before #4 writes it
  bob's withdraw precedes ann's withdraw, as #4 writes balance before #5 reads it
```
demo/main.stet goes on to print the whole run, and to clear a mended version. Build it with
`stet build demo/main.stet -o tmp/demo`.

## What's flagged
Two accesses conflict if they're to the same variable and one is a write, or if one thread makes
both. A run is flagged when its sections can't be put in a serial order that keeps every conflict as
it happened. An access outside any section counts as a section of its own, and a section inside
another is part of that one. Taking a lock isn't an access.

## Search or sweep
**Search to find a bug.** It tries every schedule, simplest first, so the run that it shows has the
fewest switches. If it finds no violation, it shows its first run that crashed or deadlocked, or else
its first that ran out of steps. But even a small program can have too many schedules to clear.

**Sweep to confirm a mend,** or when a search gives up. It makes one run for each family of
schedules. Two steps interfere if one thread takes both, if they use the same mutex, or if they
access the same variable and one is a write. Two schedules are in one family if swapping neighboring
steps that don't interfere turns one into the other, so they have the same conflicts and end alike.

```stet
match atomicity.compile(bank).sweep() {
  :flagged(run) => for report in run.reports() { Console.print(report) }
  :unfinished(run, has_tried_all) => {
    Console.print("A run didn't finish ({run.ending}):\n{run.trace()}")
    for wait in run.wait_reports() { Console.print(wait) }
    if not has_tried_all { Console.print("A violation may still be hiding.") }
  }
  :gave_up => Console.print("Nothing was found, but there are too many families to try.")
  :serializable(count) => Console.print("All {count} families have a serial order.")
}
```
A sweep gives the first of those answers that applies. It goes on past deadlocks and crashes, and
stops at its first run that has a violation or is cut short by `max_steps`. Its flagged run may have
many more switches than it needs. The same program and arguments always give the same answer.

Neither can clear a thread that spins while it waits, so have it `await`.

## From one bug to the next
You don't have to mend one bug to see the next. Give a search or a sweep the lines that you already
know about, and it passes over each run whose violations are all on them. A violation's line is that
of the access that closes its cycle, as in `run.line_counts`, so one race can have several.

```stet
import local/atomicity

const shop = """
  shared visits = 0
  shared stock = 1
  mutex m
  thread ann, bob
    atomic count
      visits = visits + 1
    end
    atomic buy
      lock m
      local left = stock
      unlock m
      if left > 0
        lock m
        stock = left - 1
        unlock m
      end
    end
  end
  """

fn main() {
  program = atomicity.compile(shop)
  var known = List<Int>()
  while program.search(known_lines: known) is :flagged(run) {
    new_lines = run.line_counts.map(it => it.line).filter(line => not known.has(line))
    if new_lines.is_empty() {
      Console.print("Every schedule was tried, and only lines {known} have violations.")
      break
    }

    Console.print("New on lines {new_lines}:\n{run.reports().join("\n")}")
    known.extend(new_lines)
  }
}
```
That shows the visit counter on line 6, then the stock on line 14, and then says that there are no
others. If the loop ends without saying so, the program was cleared, a run didn't finish or the
search gave up.

It stops at the first run that has a new violation, and for a search no run with fewer switches has
one. That's an ordinary run, so its counts, reports and trace include any known violations. Runs
that are passed over count toward `max_runs`. The list can be in any order, and can have repeats and
numbers that aren't lines. It excuses no deadlock or crash.

**Known violations are still violations, so they keep a program from being cleared.** If it passes
over one and finds nothing new, the answer is the first of these that applies:

| Answer | When |
|-|-|
| `:unfinished` | A run didn't finish. A sweep's `has_tried_all` is then always false. |
| `:gave_up` | There are more schedules or families than `max_runs`. |
| `:flagged`, with the first run that it passed over | It tried them all. Only in this case does a flagged run have no new line. |

A sweep goes by its one run of each family, and another schedule of that family may close a cycle on
another line. So a search can find new lines that a sweep doesn't.

A known line can also hide a bug later in the same section, if that bug's cycles always close on the
known line first. So look again after you mend one.

## The machine
A step is a read, a write, an await, a lock, an unlock or a pass around a loop.

| Call | What it does |
|-|-|
| `compile(source)` | Returns a Program, or fails with a line and a message. A text with no thread and no other error fails on line 1. |
| `program.search(Limits { max_runs, max_steps }, known_lines)` | Tries schedules, simplest first. The defaults are 100,000 runs of up to 10,000 steps, and no known lines. Only `:serializable` says that all were tried and passed. |
| `program.sweep(Limits { max_runs, max_steps }, known_lines)` | Tries up to `max_runs` families, with the same defaults. Only `:serializable` says that all were tried and passed. |
| `program.run(:random(seed), max_steps, kept_per_line)` | Runs once, picking a thread at random for each step. The defaults are 100 million steps, and 100 violations kept for each line. |
| `program.run(:switches([Switch { step: 4, thread: 1 }]))` | Runs once, with the threads taking turns except at those steps. Fails if they're out of order or one can't be made. |
| `program.run(run.schedule, run.steps)` | Repeats any run. Without `run.steps`, one that was cut short would go further. If you gave it a `kept_per_line`, give that again too. |
| `run.violations`, `run.reports()` | Each cycle that was kept, as data or as text, in the order that they happened. Threads and addresses count from 0 as they're declared, and an access's `note` has its `line` and `value`. |
| `run.violation_count`, `run.line_counts` | How many violations there were, kept or not: in all, and as a `LineCount { line, count }` for each line that has any, in order of line. |
| `run.trace()` | Every step, locks included. Row n is step n, and is marked if it closes a cycle, kept or not. |
| `run.ending`, `run.crashes`, `run.values` | Whether it finished, deadlocked, crashed or ran out of steps, and what it left in memory. |
| `run.waits`, `run.wait_reports()` | If it stopped with no thread able to step, those that were waiting, in order, as data or as text. Each is a `Wait { thread, line, awaited }`, for a `:variable(name)` or a `:mutex(name, holder)`. Other runs list none. |

A violation belongs to the line of the access that closes its cycle, whichever thread makes it. A run
keeps the first `kept_per_line` of each line, so a noisy bug can't crowd out a rare one. That can be
any number from 1 up, and changes nothing else about the run. A search's or a sweep's runs keep
100.

A program has one statement on each line, and `#` starts a comment. A line ends at LF, CR LF or a
lone CR, in any mix, and at no other character.

| Line | Meaning |
|-|-|
| `shared x = 0` | Declares a shared 64-bit integer. Outside an await, each mention of it is a separate read or write. |
| `mutex m` | Declares a lock. |
| `thread a, b` … `end` | Declares threads that run the same code. The rest go inside one, which may be empty. |
| `atomic name` … `end` | Marks a section. It's only watched, and doesn't keep other threads out. |
| `lock m`, `unlock m` | Takes or releases a lock. |
| `await x > n` | Waits until the condition is true. It names exactly one shared variable, as often as you like, and any locals. |
| `local n = x + 1`, `x = n` | Declares a thread's own variable until the end of the block, or assigns. |
| `if c` … `else` … `end`, `while c` … `end` | Any value but 0 is true. |

From loosest to tightest, the operators are `or`, `and`, the comparisons `== != < <= > >=`, `+ -`
and `* / %`. They group from the left, and `and` and `or` skip a right side that they don't need.
Memory is sequentially consistent: every thread sees a write at once.

An await is one step: a read of its variable, which is an access like any other. The thread can take
it only while the condition is true, so it misses a value that's gone before it gets to step. Until
then it makes no steps and keeps its mutexes, its turn ends, and a switch to it is refused. While
working out the condition would crash, the thread can take the step, and then crashes.

## Watching a simulator of your own
A Checker takes events one at a time, for any 64-bit addresses and up to 65,536 threads. Each access
carries a note of a type that you choose, which comes back in violations.

```stet
import local/atomicity { Checker, Label }

fn main() {
  var checker = Checker<Int>.new(2)  // Two threads, and the notes are line numbers.
  checker.begin(0)
  results = [checker.read(0, 0x40, 11), checker.write(1, 0x40, 25), checker.write(0, 0x40, 12)]
  checker.end(0)

  for result in results {
    violation = result else continue
    Console.print(atomicity.explain(violation, access => {
      Label { ..Label.of(access), detail: "line {access.note}" }
    }))
  }
}
```

## Size and speed
The graph has a node only for each open section, and discards it when the section ends. A node keeps
at most one edge for each thread, which is enough to trace any cycle through finished sections
(checker/graph.stet). Past accesses are forgotten once no open section leads to them. So memory
doesn't grow with a run's length, only with the addresses that an open section leads to.
`checker.footprint()` says what's held.

These are from the scripts in test/. The first four are runs of ten million accesses, and include
the time to make them up.

| Load | Time | Most held |
|-|-|-|
| 8 threads, 1,000 addresses | 50 ns an access | 2,100 accesses |
| 1,000 threads, 100,000 addresses | 70 ns an access | 3,300 accesses |
| 64 threads racing in long sections | 110 ns an access | 7,000 accesses, 1,300 edges |
| One section left open, leading to 100,000 addresses | 200 to 350 ns an access | 200,000 accesses, 8 edges |
| The machine, with 8 threads | 80 ns a step | |

Many threads cost more. A checker reserves a bit for each pair of them, and n open sections that all
lead to one another hold about n²/2 edges: 4,000 threads racing on one variable take about 550 MB.
Threads that are waiting or finished cost little, though with 65,536 a step can take 5 µs.

There are two limits, beyond which even one run may take minutes:
- **Thousands of sections open at once.** Time can grow with the cube of their number. One run of
  12,000 steps, with 2,000 open sections and 2,000 writers, takes nearly three minutes.
- **Thousands of different conditions awaited of one variable.** Each write works out all of them,
  and a local's value is part of its condition. One run of a ticket lock with 32,000 threads takes
  nearly two minutes.

A Run doesn't grow with its length either, only with the lines that have violations. Eight threads
that race on one line for the default 100 million steps take under 2 MB, and four that race on 5,000
lines take 200 MB with their reports.

A trace has a row for each step, so give a program that never ends a smaller `max_steps` if you want
one. A search of such a program takes about a minute to use up the default limits.

A search keeps about 100 bytes or less for each run that it has made. Runs that it's allowed and
never makes cost nothing, so `max_runs` can be as high as you like.

A sweep runs each family's schedule about twice, and no others. Five threads that each take one lock
twice have 113,400 families, and take a second and under 2 MB. A thread that never interferes adds
no families, only its own steps to each run. So does one that just awaits a flag and goes on: with a
thousand of those, 2,520 families of 9,000 steps take three seconds.

A sweep keeps about 100 bytes for each step of the run that it's on, and more for one that depends
on another thread. That can reach a few KB where hundreds of threads wait for one another with no
pattern. It also keeps the way back to its first run, which is at most a few hundred bytes for each
step, but nothing of the families that it has finished.

Of the runs that a search or a sweep passes over, it keeps only the first, and one that didn't
finish.

## What's proved and what's tested
**Proved of a Checker,** for any calls in any order. The proofs keep the whole run
(checker/recording.stet), and the built program doesn't.
- A run is flagged if and only if its sections have no serial order that preserves every conflict.
  That holds after every call, so the first report comes at the very access that rules one out, and
  neither discarding nodes nor forgetting accesses hides a violation.
- A flagged section is cut in two at that access, and checking goes on. The pieces always have a
  serial order, so no later break is missed, and each report is of one that the earlier cuts don't
  mend.
- A violation's edges form a cycle, which the newest access closes. Each names two accesses that the
  checker was given, with their sections and notes, that conflict and came in that order.
- `read` and `write` always return, and `end` doesn't panic, unless you name a thread or end a
  section that isn't there, run out of memory, or go past 2^56 accesses.
- Only open sections have nodes. Each time that the checker forgets accesses, it keeps only those
  that an open section leads to, and at each address at most a write and one read for each thread.
  Until the next time, it holds at most twice what it kept, plus one access for each edge and
  thread, plus 2,048. These limits count nodes and accesses, and not bytes.
- A lost update never leaves a run unflagged, and a run of only reads, or of one thread, is never
  flagged (proved.stet).

**Proved of the machine:**
- Each step that reads, awaits or writes is passed to the checker with its thread, variable and
  value. A Run has no violations if and only if those accesses have a serial order, and its
  violations name only those accesses.
- Every violation is counted, in the total and under the line of the access that closes it.
  `line_counts` has just the lines that have any, in order. The run keeps the earliest of each line,
  up to its limit and in the order that they happened, so a line's first is never lost.
- A Run that lists a crash ends as `crashed`.
- A thread can step if and only if it hasn't stopped and isn't waiting for a held mutex or a false
  condition. That the machine notes each stop, lock, unlock and wait for a mutex is only tested.
- An await goes by its own condition, with the thread's own locals and the variable's present value.
  Compiling that condition and working it out are only tested.

**Proved of a search and a sweep,** about the runs that they try. That those runs cover your whole
program is only tested, so `:serializable` isn't a proof that it has no violation.
- Each stops at its first run with a new violation, and answers `:flagged` with that run. With no
  known lines, every violation is new.
- A flagged run always has a violation. If they're all known, then every run ended as `finished`,
  and the search or sweep had found no more to try.
- `:serializable` means that every run ended as `finished`, with no violation, known or new. Its
  count is of those runs.
- `:gave_up` means that it tried `max_runs` runs, and all ended as `finished`.
- If a search made a run that crashed or deadlocked, it answers `:unfinished` with such a run, or
  `:flagged` with a new violation. That an unfinished run is the first of its kind is only tested.
- Each tries at most `max_runs`. A sweep's `has_tried_all` is false if a run was cut short or had a
  violation.

**Only tested:**
- That the limits and known lines which are used are the ones that you gave, or else the defaults.
- That `kept_per_line` changes nothing else, and that each violation that's kept has a report.
- That a program means what this page says, including which line an access is on, where its sections
  begin and end, and when a thread crashes. Drawn programs are compared step by step with a plain
  interpreter, as are their traces and the rows of their reports.
- That a run follows its schedule and gets the right ending and waits, so that a deadlock is never
  called `finished`. The same comparison covers these.
- That a search tries every schedule, once, and never clears a program that has more than
  `max_runs` of them. Also that no run with fewer switches than the one shown has a new violation.
  Its verdicts on drawn programs are compared with all of the interpreter's runs of up to eight
  steps, or seven with known lines. So is the order of its schedules, up to six steps.
- That a sweep tries every family, once, so that skipping schedules hides nothing. Its families for
  drawn programs of up to five threads are compared with those found by trying each thread at each
  step, and its verdicts with all of the interpreter's runs of up to eight steps.
- That when every violation is known, the flagged run is the first that was passed over.
- Which cycle is reported when an access closes several, and that forgetting doesn't change it.
  Runs of up to a million accesses are compared with a plain graph that forgets nothing.
- That a run's schedule and steps repeat it, and that drawn switches are followed or else refused.
- That the loads in the table above stay small, that a Run's memory doesn't grow with its length,
  that an ended section's memory is freed, and that idle threads add little to a step's time.
- That a sweep's memory doesn't grow with its runs, and that threads which never interfere add
  little to its time. Nor do those that await a busy variable, or go on after a long wait.
- That a search's memory doesn't grow with runs that it's allowed and never makes.
- That passing over runs takes little memory, and a long list of known lines little time.
- That a program means the same with any line ends. Drawn texts are compared with their LF versions.
- Errors in a program's text and the wording of reports, which are tested by examples.

**Checked on every call:** a program has a thread, a Checker's threads exist and its sections were
begun, and a switch can be made. Each cycle is also checked before it's reported, though that's
proved never to fail.

The proofs never look at a note, but Stet checks them for one type of note at a time. Here that's
Int, the machine's Site and those in test/. Your own `stet prove` checks what it needs for yours,
which takes about 15 seconds the first time.
