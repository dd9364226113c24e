// Programs that several tests run.

import ./code { Code }
import ./compiler { compile }

// The lines are separated by semicolons here.
pub fn compile_lines(lines: Str) -> Code { compile(lines.replace(";", "\n")) }

// Every access is locked, but an increment can still be lost.
pub const leaky_counter = "shared count = 0;mutex m;thread a, b, c;atomic add;"
  + "lock m;local seen = count;unlock m;lock m;count = seen + 1;unlock m;end;end"

pub const sound_counter = "shared count = 0;mutex m;thread a, b, c;atomic add;"
  + "lock m;count = count + 1;unlock m;end;end"
