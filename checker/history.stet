// Remembers past accesses, in order to find those that a new one conflicts with.
//
// For each address, that takes only its last write and the reads since. Whatever came before has a
// path to that write already. All addresses share one list, so a new one allocates nothing.

import ./conflict { Access }

// Where an entry is in the list.
type Position = Int where it >= -1

const nowhere: Position = -1

// `previous` is the access before this one at the same address.
type Entry<Note: Plain> { access: Access<Note>, previous: Position }

type Latest { access: Position = nowhere, write: Position = nowhere }

pub type History<Note: Plain> { entries: List<Entry<Note>>, latest: Map<u64, Latest> }

// The accesses that one conflicts with, if they're another thread's. This is only good until the
// history next changes.
pub type Rivals { first: Position }

pub fn History.new() -> History<Note> { History { entries: [], latest: Map() } }

pub fn History.size(self) -> Size { @entries.size }

// Adds an access. A read's rival is the last write, and a write's are that and the reads since.
pub fn History.add(edit self, access: Access<Note>) -> Rivals {
  edit latest = @latest.get_or_insert(access.address, Latest {})
  first = if access.kind is :write { latest.access } else { latest.write }
  position = @entries.size
  @entries.push(Entry { access, previous: latest.access })
  latest.access = position
  if access.kind is :write { latest.write = position }
  Rivals { first }
}

// Lists them from the newest to the oldest.
pub fn History.list(self, rivals: Rivals) -> Walk<Note> {
  Walk { entries: @entries, position: rivals.first }
}

// Keeps only the accesses that could still be rivals, and that aren't before their thread's
// horizon.
pub fn History.compact(edit self, horizons: [Int]) {
  var kept = List<Access<Note>>()

  // A thread's last read of an address stands for its earlier ones, which all lead to it.
  var last_read = List<u64?>.filled(horizons.size, none)
  for address, latest in @latest {
    for access in @list(Rivals { first: latest.access }) {
      if access.number < horizons[access.thread] { continue }
      if access.kind is :read and replace(edit last_read[access.thread], address) == address {
        continue
      }

      kept.push(access)
    }
  }

  self = History.new()
  for access in reverse kept { _ = @add(access) }
}

// Goes back through the accesses of one address, as far as a write.
pub type Walk<Note: Plain> { entries: [Entry<Note>], position: Position }

pub Walk<Note: Plain> is Iterator {
  fn next(edit self) -> Access<Note>? {
    if @position == nowhere { return none }
    entry = @entries[@position]
    @position = if entry.access.kind is :write { nowhere } else { entry.previous }
    entry.access
  }
}
