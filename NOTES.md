# Notes

## Open questions about the spec
None.

## Rules that must always hold
1. No false alarms: my run is flagged only if its sections can't be put in a serial order that
   preserves every conflict.
2. Nothing is missed: if there's no such order, I'm told at the very access that rules it out.
3. Each edge in a reported cycle names two accesses that really happened, in that order, and that
   conflict.
4. Discarding old nodes never hides a violation.
5. The checker stays small however long my run is, and so does the run, however many violations it
   has.
6. A report shows the interleaving responsible, and I can make it happen again.
7. A search clears my program only if every schedule finishes, with no crash and no violation.
8. Every violation is counted, and every line that has one has its first one reported.
9. My program means the same whichever line ends it's saved with.
10. A text with no thread is refused, so a file that I failed to load is never cleared.
11. Skipping schedules hides nothing. A sweep clears my program only if every schedule finishes,
    with no crash and no violation. If it says that it tried every family, no schedule has a
    violation.
12. A thread never passes an await whose condition is false, and is never held at one whose
    condition is true.
13. A sweep's memory doesn't grow with the runs that it has made, and threads that never interfere
    don't multiply its time: they add no runs, only their own steps to each.
14. A run with a new violation is never passed over, however many known ones it has.
15. With no known lines, a search or a sweep stops at its first violation, and is no slower for
    being able to take them.
16. If a search made a run that crashed or deadlocked, and found no new violation, it shows me such
    a run.
17. A search's memory doesn't grow with runs that it's allowed and never makes.
18. A search or a sweep that tried everything, and found only known violations, is flagged with the
    first run that it passed over.
19. An unfinished sweep that passed over a violation doesn't say that it tried every family.

## Other rules
- Every cycle of a run passes through a flagged section, but not every section on a cycle is flagged:
  only the one whose access closed it. If that access closes several, the report has the one through
  the latest access that conflicts with it. That cycle needn't be the shortest.
- A flagged section is cut in two at the access that closed the cycle, and checking goes on. So the
  same break isn't reported again, and a separate one still is.
- Two uses of one lock don't conflict, so a section that takes a lock twice isn't flagged just
  because another thread took it in between to touch other data.
- A Checker returns every violation, and keeps none of them.
- Asking a run to keep fewer than 1 violation for each line is the caller's bug. It doesn't compile,
  or panics if the number is only known as the program runs. `KeptPerLine.of(n)` tests one first.
- Ending a section that wasn't begun, or naming a thread that a Checker doesn't have, is the caller's
  bug and panics. So does giving one Checker more than 2^56 accesses.
- All threads start together. A mutex isn't reentrant, and stays held if its thread ends.
- A thread crashes if it overflows, divides by zero or unlocks a mutex that it doesn't hold. The
  others go on, and the run's ending is `crashed` whatever else happens. Division rounds toward 0.
- A step is a read, a write, an await, a lock, an unlock or a pass around a loop.
- An await names a variable even on a side of `and` or `or` that's skipped, and always reads it.
- `await` isn't a reserved word. A line that starts with `await =` is an assignment.
- Switches beyond `max_steps` are left unused, if they're in order and some thread could still step.
- Among schedules with as many switches, a search goes by the step of the first switch, then its
  thread, then the second switch, and so on.
- A search goes on past a run that didn't finish, in case a later one is flagged. If none is, it's
  unfinished, whether or not it tried every schedule. It never clears a program that can spin while
  it waits, since that has no end of schedules.
- An unfinished sweep shows the first of its runs that didn't finish, even if a later one was cut
  short and stopped it. A run that's cut short stops it even if that run's ending is `crashed`.
- A family that deadlocks or crashes counts toward a sweep's limit on runs. Allowed no runs, a sweep
  gives up.
- If a search or a sweep finds no new violation, a run that didn't finish or the limit on runs
  decides its answer before a known violation does. The unfinished run may have known violations.
- A name is declared before it's used and can't hide another. A program has at most 65,536 threads,
  and an expression nests less than 200 deep, counting each parenthesis and each operator's right
  side.
