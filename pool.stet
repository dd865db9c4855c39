// Hands out the lines of one node's memory, by best fit.
//
// The pool only does the bookkeeping, and keeps none of it in the node's bytes. Free runs are filed
// by their exact length. Rounded size classes would sometimes miss a run that fits, and so send a
// block to a farther node for no reason.

import sorted { SortedSet }

// A free run that's shorter than this is in the list for its length, and two levels of bits say
// which lists have any. Longer runs are few, and are kept in a sorted set.
const short_limit = 64 * 64

// An index into Pool.runs.
pub type RunId = u32

// Record 0 stands for "no run". It's never free and its links are never read, so code can write to
// a neighbor without asking whether there is one.
const no_run: RunId = 0

// A stretch of lines that's either all free or all one block's. Two free runs are never adjacent.
type Run {
  start: u32,
  lines: u32,
  before: RunId = no_run,  // The neighbors in memory.
  after: RunId = no_run,
  previous_free: RunId = no_run,  // The neighbors in the list for this length.
  next_free: RunId = no_run,
  is_free: Bool = false,
}

pub data Reserved { run: RunId, start: u32 }

// All of its sizes are in lines.
pub type Pool {
  pub readonly capacity: u32,
  pub readonly used: u32 = 0,
  pub readonly longest_free: u32 = 0,
  runs: List<Run>,
  spare_records: List<RunId> = [],
  short_lists: List<RunId>,
  short_bits: [u64; 64] = [0; 64],  // Bit n % 64 of word n / 64 is set if list n has a run.
  short_words: u64 = 0,             // Bit n is set if word n of short_bits isn't 0.
  long_runs: SortedSet<u64>,
}

pub fn Pool.new(capacity: u32) -> Pool {
  var pool = Pool {
    capacity,
    runs: [Run { start: 0, lines: 0 }],
    short_lists: List.filled(short_limit, no_run),
    long_runs: SortedSet<u64>.new(),
  }

  if capacity > 0 {
    pool.file(pool.add_record(Run { start: 0, lines: capacity }))
  }

  pool
}

pub fn Pool.has_room(self, lines: Size) -> Bool { lines <= @longest_free }

// Compares pressure, which is the fraction of a pool that's in use.
pub fn Pool.is_emptier_than(self, other: Pool) -> Bool {
  u64(@used) * u64(other.capacity) < u64(other.used) * u64(@capacity)
}

// Takes lines from the start of the shortest free run that has enough.
pub fn Pool.reserve(edit self, lines: u32) -> Reserved {
  require 1 <= lines <= @longest_free

  id = @best_fit(lines)
  run = @runs[id]
  @unfile(id)
  if run.lines > lines {
    rest = @add_record(Run {
      start: run.start + lines,
      lines: run.lines - lines,
      before: id,
      after: run.after,
    })

    @runs[run.after].before = rest
    @runs[id].after = rest
    @runs[id].lines = lines
    @file(rest)
  }

  if run.lines == @longest_free { @longest_free = @find_longest() }
  @used += lines
  Reserved { run: id, start: run.start }
}

// Frees a reserved run, and joins it to the free runs on either side.
pub fn Pool.release(edit self, id: RunId) {
  require id != no_run and id < @runs.size and not @runs[id].is_free

  run = @runs[id]
  @used -= run.lines
  if @runs[run.after].is_free {
    @unfile(run.after)
    @absorb_next(id)
  }

  if @runs[run.before].is_free {
    @unfile(run.before)
    @absorb_next(run.before)
    @file(run.before)
  } else {
    @file(id)
  }
}

fn Pool.absorb_next(edit self, id: RunId) {
  next_id = @runs[id].after
  next = @runs[next_id]
  @runs[id].lines += next.lines
  @runs[id].after = next.after
  @runs[next.after].before = id
  @spare_records.push(next_id)
}

// Every run has a line of its own, so there are never more records than a RunId can number.
fn Pool.add_record(edit self, run: Run) -> RunId {
  if @spare_records.pop() is some(id) {
    @runs[id] = run
    return id
  }

  @runs.push(run)
  u32(@runs.size - 1)
}

// Marks a run as free, and puts it where best_fit will find it.
fn Pool.file(edit self, id: RunId) {
  lines = @runs[id].lines
  @runs[id].is_free = true
  @longest_free = max(@longest_free, lines)
  if lines >= short_limit {
    _ = @long_runs.add(long_key(lines, id))
    return
  }

  first = @short_lists[lines]
  @runs[id].previous_free = no_run
  @runs[id].next_free = first
  @runs[first].previous_free = id
  @short_lists[lines] = id
  @short_bits[lines / 64] |= bit(lines % 64)
  @short_words |= bit(lines / 64)
}

// Undoes `file`, but leaves longest_free for the caller to put right.
fn Pool.unfile(edit self, id: RunId) {
  run = @runs[id]
  @runs[id].is_free = false
  if run.lines >= short_limit {
    _ = @long_runs.remove(long_key(run.lines, id))
    return
  }

  @runs[run.next_free].previous_free = run.previous_free
  if run.previous_free != no_run {
    @runs[run.previous_free].next_free = run.next_free
    return
  }

  @short_lists[run.lines] = run.next_free
  if run.next_free == no_run {
    word = run.lines / 64
    @short_bits[word] &= ~bit(run.lines % 64)
    if @short_bits[word] == 0 { @short_words &= ~bit(word) }
  }
}

fn Pool.best_fit(self, lines: u32) -> RunId {
  if @shortest_list_from(lines) is some(length) { return @short_lists[length] }
  for key in @long_runs.iter().at_least(long_key(lines, no_run)) { return u32.wrap(key) }
  panic("longest_free is the length of a free run")
}

// Returns the least length, of at least `lines`, whose list has a run.
fn Pool.shortest_list_from(self, lines: u32) -> Int? {
  if lines >= short_limit { return none }
  word = lines / 64
  in_word = @short_bits[word] >> (lines % 64)
  if in_word != 0 { return Int(lines) + in_word.trailing_zeros() }

  later_words = (@short_words >> word) >> 1
  if later_words == 0 { return none }
  later = Int(word) + 1 + later_words.trailing_zeros()
  later * 64 + @short_bits[later].trailing_zeros()
}

fn Pool.find_longest(self) -> u32 {
  if @long_runs.last() is some(key) { return u32(key >> 32) }
  if @short_words == 0 { return 0 }
  word = @short_words.bit_width() - 1
  u32(word * 64 + @short_bits[word].bit_width() - 1)
}

// Sorts by length first.
fn long_key(lines: u32, id: RunId) -> u64 { (u64(lines) << 32) | u64(id) }

fn bit(position: u32) -> u64 { u64(1) << position }
