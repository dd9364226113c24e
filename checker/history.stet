// Remembers past accesses, in order to find those that a new one conflicts with.
//
// For each address, that takes only its last write and the reads since. Whatever came before has a
// path to that write already. All addresses share one list, so a new one allocates nothing.

import ./conflict { Access, shares_data, stands_for }

part proofs/chains

// Where an entry is in the list.
type Position = Int where it >= -1

const nowhere: Position = -1

// `previous` is the access before this one at the same address.
type Entry<Note: Plain> { access: Access<Note>, previous: Position }

type Latest { access: Position = nowhere, write: Position = nowhere }

pub type History<Note: Plain> { entries: List<Entry<Note>>, latest: Map<u64, Latest> }
  claim is_chained(@entries)
  claim every address: u64 {
    is_latest(@entries, address, @latest.get(address) else Latest {})
  }

// The accesses that one conflicts with, if they're another thread's. This is only good until the
// history next changes.
pub type Rivals { first: Position }

pub spec fn History.has(self, access: Access<Note>) -> Bool {
  any entry in @entries { identical(entry.access, access) }
}

pub spec fn History.has_threads_below(self, count: Int) -> Bool {
  every entry in @entries { entry.access.thread < count }
}

pub spec fn History.can_list(self, rivals: Rivals) -> Bool { rivals.first < @entries.size }

pub spec fn History.listed(self, rivals: Rivals) -> [Access<Note>] { walk(@entries, rivals.first) }

// Whether each access that conflicts with a new one has one of these to stand for it.
pub spec fn History.has_heirs_in(self, rivals: [Access<Note>], access: Access<Note>) -> Bool {
  every past: Access<Note> {
    if @has(past) and shares_data(past, access) {
      any rival in rivals { stands_for(rival, past) }
    }
  }
}

// Whether each access has an heir that's kept, or that's before its own thread's horizon.
pub spec fn History.keeps_heirs(self, before: History<Note>, horizons: [Int]) -> Bool {
  every past: Access<Note> {
    if before.has(past) {
      any heir: Access<Note> {
        before.has(heir) and stands_for(heir, past) and (@has(heir) or is_before(heir, horizons))
      }
    }
  }
}

// Whether no access is kept along with an heir that would do in its place.
pub spec fn History.is_minimal(self) -> Bool {
  every a: Access<Note>, b: Access<Note> {
    if @has(a) and @has(b) and stands_for(a, b) { identical(a, b) }
  }
}

pub fn History.new() -> History<Note> {
  claim result.size() == 0

  History { entries: [], latest: Map() }
}

pub fn History.size(self) -> Size { @entries.size }

// Adds an access. A read's rival is the last write, and a write's are that and the reads since.
pub fn History.add(edit self, access: Access<Note>) -> Rivals {
  proved require every past: Access<Note> {
    if @has(past) and past.address == access.address { past.number < access.number }
  }

  claim @size() == old @size() + 1, @can_list(result)
  claim every past: Access<Note> {
    @has(past) == ((old self).has(past) or identical(past, access))
  }

  claim every rival in @listed(result) { (old self).has(rival) and shares_data(rival, access) }
  claim (old self).has_heirs_in(@listed(result), access)

  edit latest = @latest.get_or_insert(access.address, Latest {})
  first = if access.kind is :write { latest.access } else { latest.write }
  position = @entries.size
  @entries.push(Entry { access, previous: latest.access })
  latest.access = position
  if access.kind is :write { latest.write = position }
  proof if first != nowhere { walk_is_complete(@entries, first) }
  Rivals { first }
}

// Lists them from the newest to the oldest.
pub fn History.list(self, rivals: Rivals) -> Walk<Note> {
  proved require @can_list(rivals)
  claim identical(result.remaining(), @listed(rivals))

  Walk { entries: @entries, position: rivals.first }
}

// Keeps only the accesses that could still be rivals, and that aren't before their thread's
// horizon.
pub fn History.compact(edit self, horizons: [Int]) {
  proved require @has_threads_below(horizons.size)
  claim @keeps_heirs(old self, horizons), @is_minimal()
  claim every past: Access<Note> {
    if @has(past) { (old self).has(past) and not is_before(past, horizons) }
  }

  kept = @worth_keeping(horizons)
  self = History.new()
  for at, access in reverse kept {
    invariant every past: Access<Note> {
      @has(past) == any done in at..kept.size { identical(kept[done], past) }
    }

    _ = @add(access)
  }
}

// At each address, these go from the newest to the oldest.
fn History.worth_keeping(self, horizons: [Int]) -> List<Access<Note>> {
  proved require @has_threads_below(horizons.size)
  claim @may_keep(result, horizons)
  claim every entry in @entries { @is_accounted_for(entry.access, result, horizons) }

  var kept = List<Access<Note>>(), last_read = List<u64?>.filled(horizons.size, none)
  for address, latest in @latest {
    invariant every access in kept { not _rest.has(access.address) }
    invariant every last in last_read { last is not some(it) or not _rest.has(it) }
    invariant every entry in @entries {
      _rest.has(entry.access.address) or @is_accounted_for(entry.access, kept, horizons)
    }

    @keep_from(address, latest.access, horizons, edit last_read, edit kept)
  }

  kept
}

// `last_read` has the address of each thread's read that was kept last. That read stands for the
// thread's earlier ones there, which all lead to it.
inline fn History.keep_from(
  self,
  address: u64,
  first: Position,
  horizons: [Int],
  edit last_read: List<u64?>,
  edit kept: List<Access<Note>>,
) {
  proved require @has_threads_below(horizons.size), last_read.size == horizons.size
  proved require is_last(@entries, @entries.size, address, false, first), @may_keep(kept, horizons)
  proved require every access in kept { access.address != address }
  proved require every last in last_read { last != address }
  claim @may_keep(kept, horizons), is_extended_at(old kept, kept, address)
  claim last_read.size == old last_read.size
  claim every thread, last in last_read { last == address or last == (old last_read)[thread] }
  claim every entry in @entries {
    entry.access.address != address or @is_accounted_for(entry.access, kept, horizons)
  }

  spec found = walk(@entries, first)
  spec var count = 0
  proof if first != nowhere { walk_is_complete(@entries, first) }
  for access in @list(Rivals { first }) {
    invariant 0 <= count <= found.size and identical(_rest.remaining(), found[count..])
    invariant every thread, last in last_read {
      last != address or any it in kept { it.address == address and it.thread == thread }
    }

    invariant every it in kept {
      if it.address == address and count < found.size {
        it.number > found[count].number
          and it.kind is :read
          and it.thread < last_read.size
          and last_read[it.thread] == address
      }
    }

    invariant every at in 0..count { @is_accounted_for(found[at], kept, horizons) }

    prove count < found.size and identical(access, found[count])
    spec count += 1
    if access.number < horizons[access.thread] { continue }
    if access.kind is :read and replace(edit last_read[access.thread], address) == address {
      continue
    }

    kept.push(access)
  }
}

pub spec fn is_before<Note: Plain>(access: Access<Note>, horizons: [Int]) -> Bool {
  horizons.get(access.thread) is some(horizon) and access.number < horizon
}

// Goes back through the accesses of one address, as far as a write.
pub type Walk<Note: Plain> { entries: [Entry<Note>], position: Position }
  claim is_chained(@entries), @position < @entries.size

pub spec fn Walk.remaining(self) -> [Access<Note>] { walk(@entries, @position) }

pub Walk<Note: Plain> is Iterator {
  fn next(edit self) -> Access<Note>? {
    claim match result {
      some(access) => identical((old self).remaining(), [access] + @remaining())
      none => (old self).remaining().size == 0
    }

    if @position == nowhere { return none }
    entry = @entries[@position]
    @position = if entry.access.kind is :write { nowhere } else { entry.previous }
    entry.access
  }
}
