# Reviews

Nothing below is still open. Bugs 1, 2 and 4 and questions 4 and 5 are fixed. The owner settled the
rest with no change to the program, and README.md gives bug 3 and question 6 as limits.

## 2027-01-07, at b5c1835
I found no wrong verdict and no panic. There are two bugs in what a sweep costs, and both need a
large program.

### What I tried
- Drawn programs, against an interpreter and a conflict graph of my own in another language. For
  23,000 programs of up to seven threads, a sweep's runs were each of their 3.4 million families,
  once.
- 180,000 searches and sweeps, with all, some or none of the lines known, limits at and just below
  the number of runs, and runs cut short. Also 33,000 random runs. Every verdict, run shown, count,
  value, wait, crash and repeat was right.
- Odd text: a byte order mark, NUL, other scripts, names that start like keywords, the ends of
  64 bits, 200,000 nested blocks, a sum of a million terms, and 65,536 and 65,537 threads.
- A race of 100 million steps, barriers, a producer and a consumer, and sweeps among thousands of
  idle threads. From another project, a Checker with 65,536 threads and a million aligned addresses.

### Bug 1: a sweep's memory can grow with each run
Two threads write a table from opposite ends, after one has made 1,000 handoffs with a helper. Write
out each `...`, and sweep with the default limits.
```
shared x0 = 0
...
shared x1999 = 0
shared p = 0
shared q = 0
thread up
  x0 = 1
  ...
  x1999 = 1
end
thread down
  local i = 0
  while i < 1000
    i = i + 1
    p = i
    await q == i
  end
  x1999 = 2
  ...
  x0 = 2
end
thread helper
  local i = 0
  while i < 1000
    i = i + 1
    await p == i
    q = i
  end
end
```
**Right:** a few MB however many runs it makes, since each has 10,000 steps. Rule 13 of NOTES.md, from
the owner's ticket, says that a sweep's memory doesn't grow with the runs that it has made.

**Seen:** it answers `:serializable(2001)`, but its peak grows by about 50 KB with each run.

| `max_runs` | 1 | 250 | 500 | 1,000 | the default |
|-|-|-|-|-|-|
| Peak | 2 MB | 14 MB | 27 MB | 52 MB | 99 MB |

With no handoffs, the same number of runs takes 3 MB. With 6,000 variables, 3,000 handoffs and 30,000
steps allowed, it takes 856 MB.

### Bug 2: a sweep takes minutes when many threads await a busy variable
Write out the 1,000 names, and sweep with the default limits.
```
shared c = 0
shared g = 0
shared done = 0
mutex m
thread a, b, d, e
  lock m
  c = c + 1
  unlock m
  lock m
  c = c + 1
  unlock m
end
thread boss
  local i = 0
  while i < 4000
    i = i + 1
    g = i
  end
  done = i
end
thread w0, w1, ..., w999
  await g == 4000
end
```
**Right:** a few seconds. With `await done == 4000` it has as many families and steps, and takes
2.7 s. A search makes as many runs of this very program in 1.1 s. README.md says that waiting threads
cost little, and these all share one condition.

**Seen:** it answers `:serializable(2520)` after 111 s. With 100 waiting threads it takes 13 s.

### A slip in README.md
It says that if its loop over known lines ends without saying so, "a run didn't finish or the search
gave up". The loop is just as silent for a program that's cleared, such as two threads that each do
`x = 1`.

### For the owner to decide
These all follow the tickets or NOTES.md, but could hurt a user.

1. **Should a known line hide a later bug in the same section?** This is SHOP with the visit counted
   inside `buy`, and it still sells the last item twice.
   ```
   shared visits = 0
   shared stock = 1
   mutex m
   thread ann, bob
     atomic buy
       lock m
       local left = stock
       unlock m
       if left > 0
         lock m
         visits = visits + 1
         stock = left - 1
         unlock m
       end
     end
   end
   ```
   Every cycle closes on line 11, the visit counter's, and the section is cut there. So with known
   line 11, a search and a sweep each try everything and find no new line. Blank that line, and both
   flag line 12. The report for line 11 does name `stock`, but a user who lists the line as "just the
   visit counter" is told that there's nothing else.
2. **Should "only known violations" have an answer of its own?** This is NOTES.md's open question.
   It's `:flagged` today, as a new bug is, so a caller has to compare the run's lines with the list.
3. **Is it enough that a sweep finds "no new line" where a search finds one?** With shared `y` and
   `z`, let thread a have a section `y = z + 1`, and let b do `local v = z` and then a section
   `z = y + 1`. With b's line known, a sweep tries every family and finds nothing new, and a search
   flags a's line.

## 2027-01-07, at c6796fa
This second review looked where the first didn't, and goes on with its numbering. I found no wrong
verdict and no panic. There are two more bugs in what things cost, and each takes minutes only with
a thousand threads or more. The code hasn't changed, so bugs 1 and 2 are still open.

### What I tried
- The package as another project gets it from `stet add`: README.md's three whole programs, and
  callers taken through `stet release`. Their notes were a record with a NaN, an empty record, a
  variant, a tuple, an array and a Duration.
- A Checker with no threads, with the highest address, and copied in the middle of a section. Five
  tasks that run one Program at once.
- Switches that are repeated, negative, huge or to no thread, with `max_steps` before, at and after
  the run's end. The ends of a seed's and of `kept_per_line`'s range.
- The text of reports, traces and waits, for a section in a loop and for a crash at an await while
  holding a mutex. Other languages' comments and operators, and nesting 199 and 200 deep.
- A cycle through 65,536 threads, a deadlock of 16,000 and a trace of four million steps.
- Times and memory after changing one number or one limit, or swapping two lines. The figures below
  are from `stet build`. A release was about as slow at the one size of each bug that I repeated.

### Bug 3: one run of 12,000 steps takes minutes
Readers are still in their sections when the price is written, and then each records what it saw.
Write out the names, and call `run(:switches([]))`.
```
shared price = 0
shared last = 0
thread r0, r1, ..., r1999
  atomic quote
    local p = price
    local i = 0
    while i < 3
      if i == 1
        last = p
      end
      i = i + 1
    end
  end
end
thread w0, w1, ..., w1999
  price = 1
end
```
**Right:** a few seconds for its 6,000 accesses. With `i == 0` it has as many steps and open
sections, holds as much memory, and takes 2.2 s. README.md and the owner allow for edges that grow
with the square of the open sections, but this time grows at least with the cube of the threads.

**Seen:** it finishes with no violation after 163 s.

| Threads of each kind | 500 | 1,000 | 2,000 |
|-|-|-|-|
| As written | 1.2 s | 20 s | 163 s |
| With `i == 0` | 0.1 s | 0.5 s | 2.2 s |

### Bug 4: a sweep takes minutes when many threads go on after awaiting a flag
Workers wait for a long setup, and then read a setting that nobody writes. Write out the names, and
sweep with the default limits. Unlike in bug 2, the awaited variable is written only once.
```
shared c = 0
shared ready = 0
shared size = 1
mutex m
thread a, b, d, e
  lock m
  c = c + 1
  unlock m
  lock m
  c = c + 1
  unlock m
end
thread boss
  local i = 0
  while i < 7000
    i = i + 1
  end
  ready = 1
end
thread w0, w1, ..., w999
  await ready
  local n = size
end
```
**Right:** a few seconds. With the workers' two lines swapped it has as many families and steps, and
takes 4.4 s. README.md says that a sweep runs each family's schedule about twice, and a search makes
2,520 runs of this very program in 1 s.

**Seen:** it answers `:serializable(2520)` after 98 s. With 100 workers it takes 11 s.

### For the owner to decide
No rule forbids these, but they could hurt a user.

4. **Should a search show a crash that it found, ahead of a run that was only cut short?**
   ```
   shared x = 1
   thread server
     while 1
       local v = 10 / x
     end
   end
   thread admin
     x = 0
     x = 2
   end
   ```
   The server divides by zero if one switch gives it step 4, which is among the first schedules that
   a search tries. But as NOTES.md says, the search shows its first run that didn't finish. That one
   ends as `out_of_steps` with no crash, just as a sound server's does, so the user never hears of
   the crash.
5. **Should a generous `max_runs` cost memory for runs that a search never makes?**
   ```
   shared x = 0
   thread a, b, c, d, e, f, g, h
     local i = 0
     while i < 150
       i = i + 1
     end
     atomic add
       x = x + 1
     end
   end
   ```
   A search flags this within its first 10,000 runs, whichever of these limits it has. A user who
   raises the limit after a `:gave_up` could fill the machine, and README.md doesn't warn of it.

   | `max_runs` | 10,000 | the default | a million | 10 million | 100 million |
   |-|-|-|-|-|-|
   | Peak | 2 MB | 8 MB | 77 MB | 875 MB | 3.3 GB |
6. **May a ticket lock be this slow with very many threads?** Each of n threads takes a number `me`
   under a mutex, awaits the last number being taken, and then does `await now == me` and
   `now = me + 1`. That's seven steps each. A run with seed 1 takes 0.2 s for 4,000 threads, 9 s for
   16,000 and 106 s for 32,000, which is 470 µs a step. README.md does say that a write works out
   each different condition, but its only figure is 5 µs a step with 65,536 threads.
