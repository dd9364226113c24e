// Programs and helpers that the tests of several subjects use.

import atomicity { Limits, Run, compile }

// The update of c on line 12 is lost 300 times, and then that of d on line 22 is lost once.
pub const noisy = """
  shared c = 0
  shared d = 0
  thread a, b
    local i = 0
    while i < 300
      atomic bump
        local seen = c
        local wait = 1
        while wait
          wait = 0
        end
        c = seen + 1
      end
      i = i + 1
    end
    atomic late
      local seen = d
      local wait = 1
      while wait
        wait = 0
      end
      d = seen + 1
    end
  end
  """

pub const handoff = """
  shared ready = 0
  shared data = 0
  thread taker
    atomic take
      await ready == 1
      local v = data
    end
  end
  thread giver
    data = 7
    ready = 1
  end
  """

pub const stuck = """
  shared go = 0
  mutex m
  thread a
    lock m
    await go
    unlock m
  end
  thread b
    lock m
    go = 1
    unlock m
  end
  """

pub const pulse = """
  shared f = 0
  thread a
    await f
  end
  thread b
    f = 1
    f = 0
  end
  """

pub fn flagged_by_search(source: Str, known_lines: [Int] = [], limits: Limits = Limits {}) -> Run {
  :flagged(run) = compile(source).search(limits, known_lines) else panic("it wasn't flagged")
  run
}

pub fn flagged_by_sweep(source: Str, known_lines: [Int] = []) -> Run {
  :flagged(run) = compile(source).sweep(known_lines: known_lines) else panic("it wasn't flagged")
  run
}

pub fn violation_lines(run: Run) -> List<Int> {
  run.violations.map(it => it.closing_access().note.line)
}
