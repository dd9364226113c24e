// A plain checker that's quick enough for long runs. It keeps every section and every edge, and
// searches them afresh at each access. It shares no code with the real one.

// A section, or the part of one after a report, is known by the number of its first access.
data Past { number: Int, part: Int, is_write: Bool }
data Progress { depth: Int = 0, open_part: Int? = none, last_part: Int? = none }

pub type PlainGraph {
  threads: Map<u16, Progress> = Map(),
  accesses: Map<u64, List<Past>> = Map(),
  successors: Map<Int, Set<Int>> = Map(),
  count: Int = 0,
}

pub fn PlainGraph.new() -> PlainGraph { PlainGraph {} }

pub fn PlainGraph.begin(edit self, thread: u16) {
  @threads.get_or_insert(thread, Progress {}).depth += 1
}

pub fn PlainGraph.end(edit self, thread: u16) {
  edit progress = @threads[thread]
  progress.depth -= 1
  if progress.depth == 0 { progress.open_part = none }
}

// If the access closes a cycle, returns the number of the latest access that it closes one with.
pub fn PlainGraph.access(edit self, thread: u16, address: u64, is_write: Bool) -> Int? {
  @count += 1
  var progress = @threads.get(thread) else Progress {}
  var part = progress.open_part else @count

  // What came before the last write leads to that write.
  var conflicts = List<Past>()
  for past in reverse @accesses.get_or_insert(address, []) {
    if is_write or past.is_write { conflicts.push(past) }
    if past.is_write { break }
  }

  reached = @reached_from(part)
  closing = conflicts.first_where(past => reached.has(past.part))?.number
  if closing is not none { part = @count }

  for past in conflicts { @link(past.part, part) }
  if progress.last_part is some(last) { @link(last, part) }
  progress.last_part = part
  if progress.depth > 0 { progress.open_part = part }
  @threads[thread] = progress
  @accesses[address].push(Past { number: @count, part, is_write })
  closing
}

fn PlainGraph.link(edit self, from: Int, to: Int) {
  if from != to { @successors.get_or_insert(from, Set()).add(to) }
}

fn PlainGraph.reached_from(self, start: Int) -> Set<Int> {
  var reached = Set<Int>(), waiting: List<Int> = [start]
  while waiting.pop() is some(part) {
    successors = @successors.get(part) else continue
    for next in successors {
      if reached.add(next) { waiting.push(next) }
    }
  }

  reached
}
