// Programs that several tests run.

import ./code { Code }
import ./compiler { compile }

// The lines are separated by semicolons here.
pub fn compile_lines(lines: Str) -> Frozen<Code> { compile(lines.replace(";", "\n")) }

// Every access is locked, but an increment can still be lost.
pub const leaky_counter = "shared count = 0;mutex m;thread a, b, c;atomic add;"
  + "lock m;local seen = count;unlock m;lock m;count = seen + 1;unlock m;end;end"

pub const sound_counter = "shared count = 0;mutex m;thread a, b, c;atomic add;"
  + "lock m;count = count + 1;unlock m;end;end"

// An increment is lost on line 4 in four of its six schedules, and in two of its four families.
pub const racy = "shared x = 0;thread a, b;atomic s;x = x + 1;end;end"
