// Catches sections that should act as one step, but that another thread got in the middle of.

pub module
