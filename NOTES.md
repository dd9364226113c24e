# Notes

## Open questions about the spec
- **Do two uses of one lock conflict?** The spec speaks of conflicting *accesses* and of *harmful*
  interleavings, so here they don't. A section that takes a lock twice isn't flagged just because
  another thread took it in between to touch other data.
- **May the serial order rearrange one thread's sections?** Here it may not: any two accesses of one
  thread conflict. Otherwise a section could see a thread's second update without its first, and
  pass.
- **What happens after the first violation?** The checker goes on. It treats the flagged section as
  cut in two at the access that closed the cycle, so the same break isn't reported again and a
  separate one still is.

## Rules that must always hold
1. No false alarms: my run is flagged only if its sections can't be put in a serial order that
   preserves every conflict.
2. Nothing is missed: if there's no such order, I'm told at the very access that rules it out.
3. Each edge in a reported cycle names two accesses that really happened, in that order, and that
   conflict.
4. Discarding old nodes never hides a violation.
5. The checker stays small however long my run is.
6. A report shows the interleaving responsible, and I can make it happen again.
