// Hands out the lines of one node's memory, by best fit.
//
// The pool only does the bookkeeping, and keeps none of it in the node's bytes. Free runs are filed
// by their exact length. Rounded size classes would sometimes miss a run that fits, and so send a
// block to a farther node for no reason.
//
// Only free runs have records here. Whoever reserves a run keeps it, and hands it back to free it.

import sorted { SortedMap }
import ./lengths { Lengths, short_limit }
import ./neighbors { Holder, Neighbors, wall }

// An index into Pool.records.
type RunId = u32

const no_run: RunId = 0

// A stretch of lines that's either all free or all one block's. Two free runs are never adjacent.
pub data Run {
  start: u32,
  lines: u32,
  number: u32,  // No two runs have the same one. It settles ties between long free runs.
}

fn Run.end(self) -> u32 { @start + @lines }

type Record {
  run: Run,
  before: Holder = wall,  // The neighbors in memory.
  after: Holder = wall,
  previous: RunId = no_run,  // The neighbors in the list for this length.
  next: RunId = no_run,
}

// All of its sizes are in lines.
pub type Pool {
  pub readonly capacity: u32,
  pub readonly used: u32 = 0,
  pub readonly longest_free: u32 = 0,
  records: List<Record>,  // The first is for no_run, so that a missing neighbor can be written to.
  spare_records: List<RunId> = [],
  last_number: u32 = 0,
  spare_numbers: List<u32> = [],
  short_lists: List<RunId>,
  short_lengths: Lengths = Lengths.new(),  // Those whose lists have a run.
  long_runs: SortedMap<u64, RunId>,
}

pub fn Pool.new(capacity: u32) -> Pool {
  var pool = Pool {
    capacity,
    records: [Record { run: Run { start: 0, lines: 0, number: 0 } }],
    short_lists: List.filled(short_limit, no_run),
    long_runs: SortedMap<u64, RunId>.new(),
  }

  if capacity > 0 {
    _ = pool.file(Record { run: Run { start: 0, lines: capacity, number: pool.new_number() } })
  }

  pool
}

pub fn Pool.has_room(self, lines: Size) -> Bool { lines <= @longest_free }

// Compares pressure, which is the fraction of a pool that's in use.
pub fn Pool.is_emptier_than(self, other: Pool) -> Bool {
  u64(@used) * u64(other.capacity) < u64(other.used) * u64(@capacity)
}

// Takes lines from the start of the shortest free run that has enough.
pub fn Pool.reserve(edit self, edit map: Neighbors, holder: Holder, lines: u32) -> Run {
  require 1 <= lines <= @longest_free

  found = @unfile(@best_fit(lines))
  run = found.run
  map.set_after(found.before, holder)
  map.set_before(holder, found.before)
  if run.lines > lines {
    rest = Run { start: run.start + lines, lines: run.lines - lines, number: @new_number() }
    map.set_after(holder, @file(Record { run: rest, before: holder, after: found.after }))
  } else {
    map.set_after(holder, found.after)
    map.set_before(found.after, holder)
  }

  if run.lines == @longest_free { @longest_free = @find_longest() }
  @used += lines
  Run { ..run, lines }
}

// Frees a reserved run, and joins it to the free runs on either side. It panics if the holder has
// no run, since a second release would let two blocks have the same lines.
pub fn Pool.release(edit self, edit map: Neighbors, holder: Holder, run: Run) {
  (before, after) = map.vacate(holder)
  @used -= run.lines
  var joined = Record { run, before, after }
  if after.kind is :pool { joined = @join(joined, @unfile(after.id)) }
  if before.kind is :pool { joined = @join(@unfile(before.id), joined) }

  filed = @file(joined)
  map.set_after(joined.before, filed)
  map.set_before(joined.after, filed)
}

inline fn Pool.join(edit self, first: Record, second: Record) -> Record {
  require first.run.end() == second.run.start

  @spare_numbers.push(second.run.number)
  run = Run { ..first.run, lines: first.run.lines + second.run.lines }
  Record { run, before: first.before, after: second.after }
}

// Every run has a line of its own, so there are never more runs than a u32 can number.
fn Pool.new_number(edit self) -> u32 {
  if @spare_numbers.pop() is some(number) { return number }
  @last_number += 1
  @last_number
}

// Puts a free run where best_fit will find it.
inline fn Pool.file(edit self, record: Record) -> Holder {
  id = @spare_records.pop() else {
    @records.push(record)
    u32(@records.size - 1)
  }

  lines = record.run.lines
  @records[id] = record
  @longest_free = max(@longest_free, lines)
  if lines >= short_limit {
    _ = @long_runs.put(long_key(lines, record.run.number), id)
  } else {
    first = replace(edit @short_lists[lines], id)
    @records[id].next = first
    @records[first].previous = id
    @short_lengths.add(lines)
  }

  Holder { kind: :pool, id }
}

// Undoes `file`, but leaves longest_free for the caller to put right.
inline fn Pool.unfile(edit self, id: RunId) -> Record {
  record = @records[id]
  lines = record.run.lines
  @spare_records.push(id)
  if lines >= short_limit {
    _ = @long_runs.remove(long_key(lines, record.run.number))
    return record
  }

  @records[record.next].previous = record.previous
  if record.previous != no_run {
    @records[record.previous].next = record.next
    return record
  }

  @short_lists[lines] = record.next
  @short_lengths.remove_if(lines, record.next == no_run)
  record
}

fn Pool.best_fit(self, lines: u32) -> RunId {
  if @short_lengths.first_from(lines) is some(length) { return @short_lists[length] }
  for entry in @long_runs.iter().at_least(long_key(lines, 0)) { return entry.value }
  panic("longest_free is the length of a free run")
}

fn Pool.find_longest(self) -> u32 {
  if @long_runs.last() is some(entry) { return u32(entry.key >> 32) }
  @short_lengths.largest()
}

// Sorts by length first.
fn long_key(lines: u32, number: u32) -> u64 { (u64(lines) << 32) | u64(number) }
