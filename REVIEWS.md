# Reviews

## 2027-01-07, at b5c1835
I found no wrong verdict and no panic. There are two bugs in what a sweep costs, and both need a
large program.

### What I tried
- Drawn programs, against an interpreter and a conflict graph of my own in another language. For
  23,000 programs of up to seven threads, a sweep's runs were each of their 3.4 million families,
  once.
- 180,000 searches and sweeps, with all, some or none of the lines known, limits at and just below
  the number of runs, and runs cut short. Also 33,000 random runs. Every verdict, run shown, count,
  value, wait, crash and repeat was right.
- Odd text: a byte order mark, NUL, other scripts, names that start like keywords, the ends of
  64 bits, 200,000 nested blocks, a sum of a million terms, and 65,536 and 65,537 threads.
- A race of 100 million steps, barriers, a producer and a consumer, and sweeps among thousands of
  idle threads. From another project, a Checker with 65,536 threads and a million aligned addresses.

### Bug 1: a sweep's memory can grow with each run
Two threads write a table from opposite ends, after one has made 1,000 handoffs with a helper. Write
out each `...`, and sweep with the default limits.
```
shared x0 = 0
...
shared x1999 = 0
shared p = 0
shared q = 0
thread up
  x0 = 1
  ...
  x1999 = 1
end
thread down
  local i = 0
  while i < 1000
    i = i + 1
    p = i
    await q == i
  end
  x1999 = 2
  ...
  x0 = 2
end
thread helper
  local i = 0
  while i < 1000
    i = i + 1
    await p == i
    q = i
  end
end
```
**Right:** a few MB however many runs it makes, since each has 10,000 steps. Rule 13 of NOTES.md, from
the owner's ticket, says that a sweep's memory doesn't grow with the runs that it has made.

**Seen:** it answers `:serializable(2001)`, but its peak grows by about 50 KB with each run.

| `max_runs` | 1 | 250 | 500 | 1,000 | the default |
|-|-|-|-|-|-|
| Peak | 2 MB | 14 MB | 27 MB | 52 MB | 99 MB |

With no handoffs, the same number of runs takes 3 MB. With 6,000 variables, 3,000 handoffs and 30,000
steps allowed, it takes 856 MB.

### Bug 2: a sweep takes minutes when many threads await a busy variable
Write out the 1,000 names, and sweep with the default limits.
```
shared c = 0
shared g = 0
shared done = 0
mutex m
thread a, b, d, e
  lock m
  c = c + 1
  unlock m
  lock m
  c = c + 1
  unlock m
end
thread boss
  local i = 0
  while i < 4000
    i = i + 1
    g = i
  end
  done = i
end
thread w0, w1, ..., w999
  await g == 4000
end
```
**Right:** a few seconds. With `await done == 4000` it has as many families and steps, and takes
2.7 s. A search makes as many runs of this very program in 1.1 s. README.md says that waiting threads
cost little, and these all share one condition.

**Seen:** it answers `:serializable(2520)` after 111 s. With 100 waiting threads it takes 13 s.

### A slip in README.md
It says that if its loop over known lines ends without saying so, "a run didn't finish or the search
gave up". The loop is just as silent for a program that's cleared, such as two threads that each do
`x = 1`.

### For the owner to decide
These all follow the tickets or NOTES.md, but could hurt a user.

1. **Should a known line hide a later bug in the same section?** This is SHOP with the visit counted
   inside `buy`, and it still sells the last item twice.
   ```
   shared visits = 0
   shared stock = 1
   mutex m
   thread ann, bob
     atomic buy
       lock m
       local left = stock
       unlock m
       if left > 0
         lock m
         visits = visits + 1
         stock = left - 1
         unlock m
       end
     end
   end
   ```
   Every cycle closes on line 11, the visit counter's, and the section is cut there. So with known
   line 11, a search and a sweep each try everything and find no new line. Blank that line, and both
   flag line 12. The report for line 11 does name `stock`, but a user who lists the line as "just the
   visit counter" is told that there's nothing else.
2. **Should "only known violations" have an answer of its own?** This is NOTES.md's open question.
   It's `:flagged` today, as a new bug is, so a caller has to compare the run's lines with the list.
3. **Is it enough that a sweep finds "no new line" where a search finds one?** With shared `y` and
   `z`, let thread a have a section `y = z + 1`, and let b do `local v = z` and then a section
   `z = y + 1`. With b's line known, a sweep tries every family and finds nothing new, and a search
   flags a's line.
