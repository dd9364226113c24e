// All that a checker has been told and has answered. Only proofs keep this, so it costs nothing and
// forgets nothing.

import ./conflict {
  Access, Edge, Order, Thread, Violation, must_precede, no_serial_order, shares_data,
}

// A report cuts its section in two. `parts` has the first access of the part that each one is in.
pub spec data Recording<Note: Plain> {
  accesses: List<Access<Note>> = [],
  are_flagged: List<Bool> = [],
  parts: List<Int> = [],
  order: Order = Order {},  // A serial order of the parts.
}

pub spec fn Recording.has(self, access: Access<Note>) -> Bool {
  1 <= access.number <= @accesses.size and identical(@accesses[access.number - 1], access)
}

pub spec fn Recording.is_flagged(self) -> Bool { @are_flagged.has(true) }

pub spec fn Recording.is_kept_by(self, order: Order) -> Bool {
  every a: Access<Note>, b: Access<Note> {
    if @has(a) and @has(b) and must_precede(a, b) { order.keeps(a, b) }
  }
}

// Whether the run's sections can be put in a serial order that preserves every conflict.
pub spec fn Recording.has_serial_order(self) -> Bool {
  opaque

  any order: Order { @is_kept_by(order) }
}

pub spec fn Recording.part(self, access: Access<Note>) -> Int {
  @parts.get(access.number - 1) else 0
}

// Whether an order, of parts and not of whole sections, preserves every conflict.
pub spec fn Recording.are_parts_kept_by(self, order: Order) -> Bool {
  (every position in order.positions { position >= 0 }) and every a: Access<Note>, b: Access<Note> {
    if @has(a)
        and @has(b)
        and a.number < b.number
        and @part(a) != @part(b)
        and (shares_data(a, b) or a.thread == b.thread) {
      order.position(@part(a)) < order.position(@part(b))
    }
  }
}

// Whether the next access can't go on in its section's last part, because every order of the parts
// has that one no later than another thread's access that this one conflicts with.
pub spec fn Recording.is_broken_by(self, access: Access<Note>) -> Bool {
  any part: Int, past: Access<Note> {
    @is_last_part(access.thread, part, access.section)
      and @has(past)
      and past.thread != access.thread
      and shares_data(past, access)
      and every order: Order {
        if @are_parts_kept_by(order) { order.position(part) <= order.position(@part(past)) }
      }
  }
}

pub spec fn Recording.is_by(self, number: Int, thread: Thread) -> Bool {
  @accesses.get(number - 1) is some(access) and access.thread == thread
}

pub spec fn Recording.followed_by(
  self,
  access: Access<Note>,
  is_flagged: Bool,
  part: Int,
  order: Order,
) -> Recording<Note> {
  Recording {
    accesses: @accesses + [access],
    are_flagged: @are_flagged + [is_flagged],
    parts: @parts + [part],
    order,
  }
}

// Whether a violation names only accesses that were made, just as they were made.
pub spec fn Recording.has_all(self, edges: [Edge<Note>]) -> Bool {
  every edge in edges { @has(edge.earlier) and @has(edge.later) }
}

// A thread's sections follow one another, and so do their parts.
pub spec fn Recording.is_valid(self) -> Bool {
  @are_flagged.size == @accesses.size
    and @parts.size == @accesses.size
    and (every at, access in @accesses { access.number == at + 1 })
    and (every access: Access<Note> {
      if @has(access) { @is_placed(access) }
    })
    and every a: Access<Note>, b: Access<Note> {
      if @has(a) and @has(b) and a.thread == b.thread and a.number < b.number { @may_follow(a, b) }
    }
}

// A part starts at a section's first access and at each one that's flagged, and nowhere else.
spec fn Recording.is_placed(self, access: Access<Note>) -> Bool {
  part = @part(access)
  access.section <= part <= access.number
    and @is_by(access.section, access.thread)
    and @is_by(part, access.thread)
    and @accesses[part - 1].section == access.section
    and (part == access.section or @are_flagged.get(part - 1) == true)
    and (part == access.number or @are_flagged.get(access.number - 1) == false)
}

spec fn Recording.may_follow(self, a: Access<Note>, b: Access<Note>) -> Bool {
  (a.section == b.section or a.number < b.section) and (@part(a) == @part(b) or a.number < @part(b))
}

// Whether the next access can go in a part that starts with it, or that is its thread's last.
pub spec fn Recording.can_add(self, access: Access<Note>, is_flagged: Bool, part: Int) -> Bool {
  access.number == @accesses.size + 1
    and if access.section == access.number {
      part == access.number
    } else {
      any start: Int {
        @is_last_part(access.thread, start, access.section)
          and part == if is_flagged { access.number } else { start }
      }
    }
}

pub spec fn Recording.is_last_part(self, thread: Thread, part: Int, section: Int) -> Bool {
  @is_by(part, thread) and every access: Access<Note> {
    if @has(access) and access.thread == thread and access.number >= part {
      @part(access) == part and access.section == section
    }
  }
}

pub spec fn Recording.adds(self, access: Access<Note>, before: Recording<Note>) -> Bool {
  access.number == @accesses.size
    and @accesses.size == before.accesses.size + 1
    and every past: Access<Note> {
      @has(past) == (before.has(past) or identical(past, access))
        and if before.has(past) { @part(past) == before.part(past) }
    }
}

pub proof fn stays_valid<Note: Plain>(
  run: Recording<Note>,
  access: Access<Note>,
  is_flagged: Bool,
  part: Int,
  order: Order,
) {
  require run.is_valid(), run.can_add(access, is_flagged, part)

  spec next = run.followed_by(access, is_flagged, part, order)
  claim next.is_valid(),
    next.is_last_part(access.thread, part, access.section),
    next.part(access) == part
  claim next.adds(access, run)
}

// A run has no serial order once it has all of a violation's accesses, whatever follows them.
pub proof fn stays_unordered<Note: Plain>(
  run: Recording<Note>,
  next: Recording<Note>,
  answer: Violation<Note>?,
) {
  require every access: Access<Note> {
    if run.has(access) { next.has(access) }
  }

  require if answer is some(violation) { next.has_all(violation.edges) }
  claim if answer is not none or not run.has_serial_order() { not next.has_serial_order() }

  if answer is some(violation) {
    prove every order: Order { not next.is_kept_by(order) } by { no_serial_order(violation, order) }
  }
}

// Until there's a report, each section is a single part.
pub proof fn is_ordered_until_flagged<Note: Plain>(run: Recording<Note>) {
  require run.is_valid(), run.are_parts_kept_by(run.order)
  claim run.is_flagged() or run.has_serial_order()
}
