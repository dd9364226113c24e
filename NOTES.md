# Notes

## Rules that must always hold
1. No false alarms: my run is flagged only if its sections can't be put in a serial order that
   preserves every conflict.
2. Nothing is missed: if there's no such order, I'm told at the very access that rules it out.
   Discarding old nodes never hides a violation.
3. A report shows the interleaving responsible, and I can make it happen again. Each edge in its
   cycle names two accesses that really happened, in that order, and that conflict.
4. Every violation is counted, and every line that has one has its first one reported.
5. A search or a sweep clears my program only if every schedule finishes, with no crash and no
   violation. If a sweep says that it tried every family, no schedule has a violation, known or new.
6. A run with a new violation is never passed over, however many known ones it has. A search or a
   sweep that tried everything, and found nothing wrong but known violations, is flagged with the
   first run that it passed over.
7. If a search made a run that crashed or deadlocked, and found no new violation, it shows me such
   a run.
8. Memory stays small. A checker's and a run's don't grow with the run's length, however many
   violations it has. A sweep's doesn't grow with the runs that it has made, nor a search's with
   runs that it's allowed and never makes.
9. Threads that never interfere don't multiply a sweep's time: they add no runs, only their own
   steps to each.
10. A thread never passes an await whose condition is false, and is never held at one whose
    condition is true.
11. My program means the same whichever line ends it's saved with.
12. A text with no thread is refused, so a file that I failed to load is never cleared.

## Other rules
- Every cycle of a run passes through a flagged section, but not every section on a cycle is
  flagged: only the one whose access closed it. If that access closes several, the report has the
  one through the latest access that conflicts with it. That cycle needn't be the shortest.
- A Checker returns every violation, and keeps none of them.
- Asking a run to keep fewer than 1 violation for each line is the caller's bug. It doesn't compile,
  or panics if the number is only known as the program runs. `KeptPerLine.of(n)` tests one first.
- All threads start together. A mutex isn't reentrant, and stays held if its thread ends.
- A thread crashes if it overflows, divides by zero or unlocks a mutex that it doesn't hold. The
  others go on, and the run's ending is `crashed` whatever else happens. Division rounds toward 0.
- An await names a variable even on a side of `and` or `or` that's skipped, and always reads it.
- `await` isn't a reserved word. A line that starts with `await =` is an assignment.
- A name is declared before it's used and can't hide another. A program has at most 65,536 threads,
  and an expression nests less than 200 deep, counting each parenthesis and each operator's right
  side.
- Switches beyond `max_steps` are left unused, if they're in order and some thread could still step.
- Among schedules with as many switches, a search goes by the step of the first switch, then its
  thread, then the second switch, and so on.
- A run that deadlocks or crashes counts toward `max_runs`. Allowed no runs, a search or a sweep
  gives up.
- An unfinished sweep shows the first of its runs that didn't finish, even if a later one was cut
  short and stopped it. A run that's cut short stops it even if that run's ending is `crashed`.
- The run that an unfinished search or sweep shows may have known violations.
