// How the history's entries are chained together, and what a walk back along a chain finds.

part of history

// Whether `position` is that of the last entry before `end` that's at this address, or `nowhere` if
// there's none. With `is_write`, only writes count.
spec fn is_last<Note: Plain>(
  entries: [Entry<Note>],
  end: Int,
  address: u64,
  is_write: Bool,
  position: Int,
) -> Bool {
  nowhere <= position < end <= entries.size
    and (position == nowhere or is_at(entries[position].access, address, is_write))
    and every at in position + 1..end { not is_at(entries[at].access, address, is_write) }
}

spec fn is_at<Note: Plain>(access: Access<Note>, address: u64, is_write: Bool) -> Bool {
  access.address == address and (access.kind is :write or not is_write)
}

spec fn is_latest<Note: Plain>(entries: [Entry<Note>], address: u64, latest: Latest) -> Bool {
  is_last(entries, entries.size, address, false, latest.access)
    and is_last(entries, entries.size, address, true, latest.write)
}

// Each entry points to the one before it at its address, and they're in the order they happened.
spec fn is_chained<Note: Plain>(entries: [Entry<Note>]) -> Bool {
  every at, entry in entries {
    is_last(entries, at, entry.access.address, false, entry.previous) and every before in 0..at {
      if entries[before].access.address == entry.access.address {
        entries[before].access.number < entry.access.number
      }
    }
  }
}

spec fn walk<Note: Plain>(entries: [Entry<Note>], position: Int) -> [Access<Note>] {
  decreases position + 1

  if not 0 <= position < entries.size { return [] }
  entry = entries[position]
  if entry.access.kind is :write or entry.previous >= position { return [entry.access] }
  [entry.access] + walk(entries, entry.previous)
}

proof fn walk_is_complete<Note: Plain>(entries: [Entry<Note>], position: Int) {
  require is_chained(entries), 0 <= position < entries.size
  decreases position

  spec found = walk(entries, position)
  spec first = entries[position].access
  claim found.size > 0 and identical(found[0], first)
  claim first.kind is :read or found.size == 1
  claim every access in found {
    access.address == first.address
      and any at in 0..position + 1 { identical(entries[at].access, access) }
  }

  claim every j in 0..found.size {
    every i in 0..j { found[i].number > found[j].number and found[i].kind is :read }
  }

  claim every at in 0..position + 1 {
    if entries[at].access.address == first.address {
      any heir in found { stands_for(heir, entries[at].access) }
    }
  }

  if first.kind is :read and entries[position].previous != nowhere {
    walk_is_complete(entries, entries[position].previous)
  }
}

// What `compact` has kept so far, which at each address goes from the newest to the oldest.
spec fn History.may_keep(self, kept: [Access<Note>], horizons: [Int]) -> Bool {
  every at, access in kept {
    @has(access)
      and access.thread < horizons.size
      and not is_before(access, horizons)
      and every newer in 0..at {
        if kept[newer].address == access.address {
          kept[newer].number > access.number and not stands_for(kept[newer], access)
        }
      }
  }
}

spec fn History.is_accounted_for(
  self,
  past: Access<Note>,
  kept: [Access<Note>],
  horizons: [Int],
) -> Bool {
  (any heir in kept { stands_for(heir, past) }) or any entry in @entries {
    stands_for(entry.access, past) and is_before(entry.access, horizons)
  }
}

spec fn is_extended_at<Note: Plain>(
  before: [Access<Note>],
  after: [Access<Note>],
  address: u64,
) -> Bool {
  before.size <= after.size
    and (every at in 0..before.size { identical(after[at], before[at]) })
    and every at in before.size..after.size { after[at].address == address }
}
