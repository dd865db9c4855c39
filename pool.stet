// Hands out the lines of one node's memory, by best fit.
//
// The pool only does the bookkeeping, and keeps none of it in the node's bytes. Only free runs have
// records here. Whoever reserves a run keeps it, and hands it back to free it.

import ./free_runs { FreeRuns, Gap, Run }
import ./neighbors { Holder, Neighbors }

type RunNumbers { last: u32 = 0, spare: List<u32> = [] }

// All of its sizes are in lines.
pub type Pool {
  pub readonly capacity: u32,
  pub readonly used: u32 = 0,
  pub readonly longest_free: u32,
  free: FreeRuns,
  numbers: RunNumbers,
}

pub fn Pool.new(capacity: u32) -> Pool {
  var free = FreeRuns.new(), numbers = RunNumbers {}
  if capacity > 0 {
    _ = free.file(Gap { run: Run { start: 0, lines: capacity, number: numbers.issue() } })
  }

  Pool { capacity, longest_free: capacity, free, numbers }
}

pub fn Pool.has_room(self, lines: Size) -> Bool { lines <= @longest_free }

// Compares pressure, which is the fraction of a pool that's in use.
pub fn Pool.is_emptier_than(self, other: Pool) -> Bool {
  u64(@used) * u64(other.capacity) < u64(other.used) * u64(@capacity)
}

// Takes lines from the start of the shortest free run that has enough.
pub fn Pool.reserve(edit self, edit map: Neighbors, holder: Holder, lines: u32) -> Run {
  require 1 <= lines <= @longest_free

  found = @free.unfile(@free.best_fit(lines) else panic("longest_free is the length of a free run"))
  run = found.run
  map.set_after(found.before, holder)
  map.set_before(holder, found.before)
  if run.lines > lines {
    rest = Run { start: run.start + lines, lines: run.lines - lines, number: @numbers.issue() }
    filed = Holder.pool(@free.file(Gap { run: rest, before: holder, after: found.after }))
    map.set_after(holder, filed)
  } else {
    map.set_after(holder, found.after)
    map.set_before(found.after, holder)
  }

  if run.lines == @longest_free { @longest_free = @free.longest() }
  @used += lines
  Run { ..run, lines }
}

// Frees a reserved run, and joins it to the free runs on either side. It panics if the holder has
// no run, since a second release would let two blocks have the same lines.
pub fn Pool.release(edit self, edit map: Neighbors, holder: Holder, run: Run) {
  (before, after) = map.vacate(holder)
  @used -= run.lines
  var joined = Gap { run, before, after }
  if after.kind is :pool { joined = join(edit @numbers, joined, @free.unfile(after.id)) }
  if before.kind is :pool {
    joined = join(edit @numbers, @free.unfile(before.id), joined)
  }

  filed = Holder.pool(@free.file(joined))
  @longest_free = max(@longest_free, joined.run.lines)
  map.set_after(joined.before, filed)
  map.set_before(joined.after, filed)
}

inline fn join(edit numbers: RunNumbers, first: Gap, second: Gap) -> Gap {
  require first.run.end() == second.run.start

  numbers.spare.push(second.run.number)
  run = Run { ..first.run, lines: first.run.lines + second.run.lines }
  Gap { run, before: first.before, after: second.after }
}

// Every run has a line of its own, so there are never more runs than a u32 can number.
fn RunNumbers.issue(edit self) -> u32 {
  if @spare.pop() is some(number) { return number }
  @last += 1
  @last
}
