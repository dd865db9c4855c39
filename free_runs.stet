// The free runs of one pool, filed by their exact length. Rounded size classes would sometimes miss
// a run that fits, and so send a block to a farther node for no reason.

import sorted { SortedMap }
import ./lengths { Lengths, short_limit }
import ./neighbors { Holder, wall }

// Lines in a row that are either all free or all one block's. Two free runs are never adjacent.
pub data Run {
  start: u32,
  lines: u32,
  number: u32,  // No two runs have the same one. It settles ties between long free runs.
}

pub fn Run.end(self) -> u32 { @start + @lines }

// A free run as its pool files it, with its neighbors in memory. A block's run is a bare Run, since
// neighbors.stet keeps what's beside that.
pub data Gap { run: Run, before: Holder = wall, after: Holder = wall }

// An index into FreeRuns.records.
pub type RunId = u32

const no_run: RunId = 0

spec data Time { ticks: Int }

type Record {
  gap: Gap,
  previous: RunId = no_run,  // The neighbors in the list for this length.
  next: RunId = no_run,
  filed_at: ProofOnly<Time?> = proof_only(none),  // It's none for a spare record.
}

pub type FreeRuns {
  records: List<Record>,  // The first is for no_run, so that a missing neighbor can be written to.
  spare_records: List<RunId> = [],
  short_lists: List<RunId>,
  short_lengths: Lengths = Lengths.new(),
  long_runs: SortedMap<u64, RunId>,
  now: ProofOnly<Time> = proof_only(Time { ticks: 0 }),
}
  claim @records.size > 0 and not is_filed(@records, no_run)
  claim every id in @spare_records { no_run < id < @records.size and not is_filed(@records, id) }
  claim every j in 0..@spare_records.size {
    every i in 0..j { @spare_records[i] != @spare_records[j] }
  }
  // Each short run is in the list for its length, where the newer runs come first.
  claim @short_lists.size == short_limit
  claim every length, first in @short_lists { @short_lengths.has(u32(length)) == (first != no_run) }
  claim every length, first in @short_lists {
    first == no_run
      or (is_filed(@records, first)
        and @records[first].gap.run.lines == length
        and @records[first].previous == no_run)
  }
  claim every record in @records {
    if record.filed_at is some(time) { time.ticks < @now.ticks }
  }
  claim every id, record in @records {
    if is_filed(@records, id) and record.gap.run.lines < short_limit {
      if record.previous == no_run {
        @short_lists[record.gap.run.lines] == id
      } else {
        are_linked(@records, record.previous, id)
      }
    }
  }
  claim every id, record in @records {
    if is_filed(@records, id) and record.gap.run.lines < short_limit {
      record.next == no_run or are_linked(@records, id, record.next)
    }
  }
  // Each long run is in the map, and nothing else is.
  claim @long_runs.is_valid()
  claim every id, record in @records {
    if is_filed(@records, id) and record.gap.run.lines >= short_limit {
      @long_runs.get(key_of(record.gap.run)) == id
    }
  }
  claim every entry in @long_runs.entries() {
    is_filed(@records, entry.value)
      and @records[entry.value].gap.run.lines >= short_limit
      and key_of(@records[entry.value].gap.run) == entry.key
  }

pub fn FreeRuns.new() -> FreeRuns {
  claim every id: RunId { result.get(id) is none }

  FreeRuns {
    records: [Record { gap: Gap { run: Run { start: 0, lines: 0, number: 0 } } }],
    short_lists: List.filled(short_limit, no_run),
    long_runs: SortedMap<u64, RunId>.new(),
  }
}

// Puts a free run where best_fit will find it.
pub inline fn FreeRuns.file(edit self, gap: Gap) -> RunId {
  claim (old self).get(result) is none and @get(result) == gap
  claim every id: RunId { id == result or @get(id) == (old self).get(id) }

  record = Record { gap, filed_at: proof_only(@now) }
  @now = proof_only(Time { ticks: @now.ticks + 1 })
  id = @spare_records.pop() else {
    @records.push(record)
    u32(@records.size - 1)
  }

  lines = gap.run.lines
  @records[id] = record
  if lines >= short_limit {
    if @long_runs.put(key_of(gap.run), id) is not none { panic("no two runs have the same number") }
  } else {
    first = replace(edit @short_lists[lines], id)
    @records[id].next = first
    @records[first].previous = id
    @short_lengths.add(lines)
  }

  id
}

pub inline fn FreeRuns.unfile(edit self, id: RunId) -> Gap {
  proved require @get(id) is not none

  claim (old self).get(id) == result and @get(id) is none
  claim every other: RunId { other == id or @get(other) == (old self).get(other) }

  record = @records[id]
  lines = record.gap.run.lines
  @records[id].filed_at = proof_only(none)
  @spare_records.push(id)
  if lines >= short_limit {
    _ = @long_runs.remove(key_of(record.gap.run))
    return record.gap
  }

  @records[record.next].previous = record.previous
  if record.previous != no_run {
    @records[record.previous].next = record.next
  } else {
    @short_lists[lines] = record.next
    @short_lengths.remove_if(lines, record.next == no_run)
  }

  record.gap
}

// Returns the shortest run that has enough lines.
pub fn FreeRuns.best_fit(self, lines: u32) -> RunId? {
  claim if result is some(id) { @get(id) is some(gap) and gap.run.lines >= lines }

  if @short_lengths.first_from(lines) is some(length) { return @short_lists[length] }
  for entry in @long_runs.iter().at_least(key_of(Run { start: 0, lines, number: 0 })) {
    return entry.value
  }

  none
}

// Returns the length of the longest run, or 0 if there's none.
pub fn FreeRuns.longest(self) -> u32 {
  claim result == 0 or @has_length(result)
  claim every id: RunId {
    if @get(id) is some(gap) { gap.run.lines <= result }
  } by {
    if is_filed(@records, id) and @records[id].gap.run.lines < short_limit {
      short_length_is_listed(self, id)
    }
  }

  if @long_runs.last() is some(entry) { return u32(entry.key >> 32) }
  @short_lengths.largest()
}

// The run has to be filed.
pub fn FreeRuns.gap(self, id: RunId) -> Gap { @records[id].gap }

// Returns all the runs, in no particular order. Its time goes with how many there are now.
pub fn FreeRuns.all(self) -> List<Gap> {
  // Reading every record is quicker than following the lists, unless most of them are spare.
  if @spare_records.size > @records.size / 4 * 3 { return @all_listed() }
  var gaps = @records.map(record => record.gap)
  for id in @spare_records { gaps[id].run.lines = 0 }
  gaps.retain(gap => gap.run.lines > 0)
  gaps
}

fn FreeRuns.all_listed(self) -> List<Gap> {
  var gaps = @long_runs.iter().map((_, id) => @gap(id)), from: u32 = 0
  while @short_lengths.first_from(from) is some(length) {
    var id = @short_lists[length]
    while id != no_run {
      gaps.push(@gap(id))
      id = @records[id].next
    }

    from = length + 1
  }

  gaps
}

// Sorts by length first.
fn key_of(run: Run) -> u64 { (u64(run.lines) << 32) + u64(run.number) }

pub spec fn FreeRuns.get(self, id: RunId) -> Gap? {
  opaque

  if is_filed(@records, id) { @records[id].gap } else { none }
}

pub spec fn FreeRuns.has_length(self, lines: Int) -> Bool {
  any id: RunId { @get(id) is some(gap) and gap.run.lines == lines }
}

spec fn is_filed(records: [Record], id: Int) -> Bool {
  0 <= id < records.size and records[id].filed_at is not none
}

spec fn are_linked(records: [Record], first: Int, second: Int) -> Bool {
  is_filed(records, first)
    and is_filed(records, second)
    and records[first].next == second
    and records[second].previous == first
    and records[first].gap.run.lines == records[second].gap.run.lines
    and ticks_of(records[first]) > ticks_of(records[second])
}

spec fn ticks_of(record: Record) -> Int {
  if record.filed_at is some(time) { time.ticks } else { 0 }
}

// Going back along a list has to reach its head, since each run is newer than the last.
proof fn short_length_is_listed(runs: FreeRuns, id: RunId) {
  require is_filed(runs.records, id), runs.records[id].gap.run.lines < short_limit
  decreases runs.now.ticks - ticks_of(runs.records[id])

  claim runs.short_lengths.has(runs.records[id].gap.run.lines)

  if runs.records[id].previous != no_run { short_length_is_listed(runs, runs.records[id].previous) }
}
