// Accesses, the conflicts between them, and the cycles of conflicts that rule out a serial order.

pub type Thread = u16
pub type Kind = read | write

// One read or write of shared memory. The note is the caller's, such as a program counter, and
// comes back in reports.
pub data Access<Note: Plain> {
  number: Int,   // The accesses of a run are numbered from 1, in the order that they happened.
  section: Int,  // The number of the first access in the same section.
  address: u64,
  thread: Thread,
  kind: Kind,
  note: Note,
}

// Two accesses that conflict, so that the first one's section has to come before the second one's.
pub data Edge<Note: Plain> { earlier: Access<Note>, later: Access<Note> }

// A cycle of edges. Each starts in the section where the one before it ended, and the last ends in
// the section where the first started.
pub type Violation<Note: Plain> { pub readonly edges: List<Edge<Note>> }
  claim is_cycle(@edges)

// Returns none unless the edges form a cycle. There's no other way to make a Violation, so a bug in
// the graph can't turn into a report that doesn't hold together.
pub fn Violation.of(take edges: List<Edge<Note>>) -> Violation<Note>? {
  claim (result is not none) == is_cycle(old edges)
  claim if result is some(violation) { identical(violation.edges, old edges) }

  if edges.is_empty() { return none }
  for at, edge in edges {
    next = edges[if at + 1 == edges.size { 0 } else { at + 1 }]
    if not edge.is_conflict() or edge.later.section != next.earlier.section { return none }
  }

  Violation { edges }
}

// The access that closed the cycle, which is in the section that was interrupted.
pub fn Violation.closing_access(self) -> Access<Note> { @edges[@edges.size - 1].later }

fn Edge.is_conflict(self) -> Bool {
  if @earlier.number >= @later.number or @earlier.section == @later.section { return false }
  if @earlier.thread == @later.thread { return true }
  @earlier.address == @later.address and (@earlier.kind is :write or @later.kind is :write)
}

// The claims are written in terms of these definitions, which are never compiled.

pub spec fn shares_data<Note: Plain>(a: Access<Note>, b: Access<Note>) -> Bool {
  a.address == b.address and not (a.kind is :read and b.kind is :read)
}

// Whether a serial order has to keep the section of `a` before that of `b`.
pub spec fn must_precede<Note: Plain>(a: Access<Note>, b: Access<Note>) -> Bool {
  a.number < b.number and a.section != b.section and (shares_data(a, b) or a.thread == b.thread)
}

// An heir is the access itself, or a later one that conflicts with it and with all that it does.
pub spec fn stands_for<Note: Plain>(heir: Access<Note>, access: Access<Note>) -> Bool {
  heir.address == access.address
    and heir.number >= access.number
    and (heir.kind is :write or (access.kind is :read and heir.thread == access.thread))
}

spec fn following(at: Int, size: Int) -> Int {
  if at == size - 1 { 0 } else { at + 1 }
}

pub spec fn leads_to<Note: Plain>(edge: Edge<Note>, next: Edge<Note>) -> Bool {
  must_precede(edge.earlier, edge.later) and edge.later.section == next.earlier.section
}

pub spec fn is_cycle<Note: Plain>(edges: [Edge<Note>]) -> Bool {
  edges.size > 0
    and every at in 0..edges.size { leads_to(edges[at], edges[following(at, edges.size)]) }
}

// A serial order gives each section a position, at the index of the section's first access.
pub spec data Order { positions: List<Int> = [] }

pub spec fn Order.position(self, section: Int) -> Int { @positions.get(section - 1) else 0 }

pub spec fn Order.keeps<Note: Plain>(self, a: Access<Note>, b: Access<Note>) -> Bool {
  @position(a.section) < @position(b.section)
}

// Whatever serial order is tried, it breaks a conflict between two of the accesses that a violation
// names.
pub proof fn no_serial_order<Note: Plain>(violation: Violation<Note>, order: Order) {
  claim any edge in violation.edges {
    must_precede(edge.earlier, edge.later) and not order.keeps(edge.earlier, edge.later)
  }

  if every edge in violation.edges { order.keeps(edge.earlier, edge.later) } {
    positions_rise(violation.edges, order, violation.edges.size - 1)
  }
}

proof fn positions_rise<Note: Plain>(edges: [Edge<Note>], order: Order, at: Int) {
  require is_cycle(edges), 0 <= at < edges.size
  require every edge in edges { order.keeps(edge.earlier, edge.later) }

  claim order.keeps(edges[0].earlier, edges[at].later)

  if at > 0 { positions_rise(edges, order, at - 1) }
}
