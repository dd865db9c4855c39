// Hands out the lines of one node's memory, by best fit.
//
// The pool only does the bookkeeping, and keeps none of it in the node's bytes. Only free runs have
// records here. Whoever reserves a run keeps it, and hands it back to free it.

part proofs/pool

import ./free_runs { FreeRuns, Gap, Run, RunId }
import ./neighbors { Holder, Neighbors, wall }

type RunNumbers { last: u32 = 0, spare: List<u32> = [] }

// All of its sizes are in lines.
pub type Pool {
  pub readonly capacity: u32,
  pub readonly used: u32 = 0,
  pub readonly longest_free: u32,
  free: FreeRuns,
  numbers: RunNumbers,
  // The reserved runs.
  pub readonly held: ProofOnly<SpecMap<Holder, Run>> = proof_only(SpecMap<Holder, Run>()),
  owners: ProofOnly<List<Holder>>,  // For each line.
}
  claim @owners.size == @capacity
  claim every holder: Holder {
    if @held.has(holder) { holder.kind is not :pool and holder != wall }
  }
  // Each line is in exactly one run, which is either reserved or free.
  claim every line, owner in @owners {
    run_of(@free, @held, owner) is some(run) and run.start <= line < end_of(run)
  }
  claim every holder: Holder {
    if @held.get(holder) is some(run) { owns(@owners, holder, run) }
  }
  claim every id: RunId {
    if @free.get(id) is some(gap) { owns(@owners, Holder.pool(id), gap.run) }
  }
  // A free run knows its neighbors, and neither of them is free.
  claim every id: RunId {
    if @free.get(id) is some(gap) {
      gap.before == owner_at(@owners, gap.run.start - 1)
        and gap.before.kind is not :pool
        and gap.after == owner_at(@owners, end_of(gap.run))
        and gap.after.kind is not :pool
    }
  }
  claim every id: RunId {
    if @free.get(id) is some(gap) { gap.run.lines <= @longest_free }
  }
  claim @longest_free == 0 or @free.has_length(@longest_free)

pub fn Pool.new(capacity: u32) -> Pool {
  claim result.capacity == capacity and every holder: Holder { not result.held.has(holder) }

  var free = FreeRuns.new(), numbers = RunNumbers {}
  spec var owners = List<Holder>()
  if capacity > 0 {
    _id = free.file(Gap { run: Run { start: 0, lines: capacity, number: numbers.issue() } })
    spec owners = range_list(0, capacity).map(_ => Holder.pool(_id))
  }

  Pool { capacity, longest_free: capacity, free, numbers, owners: proof_only(owners) }
}

pub fn Pool.has_room(self, lines: Size) -> Bool { lines <= @longest_free }

pub fn Pool.gaps(self) -> List<Gap> { @free.all() }

pub fn Pool.gap(self, id: RunId) -> Gap { @free.gap(id) }

// Compares pressure, which is the fraction of a pool that's in use.
pub fn Pool.is_emptier_than(self, other: Pool) -> Bool {
  u64(@used) * u64(other.capacity) < u64(other.used) * u64(@capacity)
}

// Takes lines from the start of the shortest free run that has enough.
pub fn Pool.reserve(edit self, edit map: Neighbors, holder: Holder, lines: u32) -> Run {
  require 1 <= lines <= @longest_free
  proved require @agrees_with(map)
    and not @held.has(holder)
    and holder.kind is not :pool
    and holder != wall

  claim result.lines == lines and @capacity == old @capacity
  claim every each: Holder {
    @held.get(each) == if each == holder { result } else { (old @held).get(each) }
  }

  claim @agrees_with(map)
  claim @leaves_others_alone(old map, map)

  id = @free.best_fit(lines) else panic("longest_free is the length of a free run")
  @reserve_from(edit map, id, holder, lines)
}

// Takes lines from the start of a free run.
inline fn Pool.reserve_from(
  edit self,
  edit map: Neighbors,
  id: RunId,
  holder: Holder,
  lines: u32,
) -> Run {
  proved require @free.get(id) is some(gap) and 1 <= lines <= gap.run.lines
  proved require @agrees_with(map)
    and not @held.has(holder)
    and holder.kind is not :pool
    and holder != wall

  claim result.lines == lines and @capacity == old @capacity
  claim every each: Holder {
    @held.get(each) == if each == holder { result } else { (old @held).get(each) }
  }

  claim @agrees_with(map)
  claim @leaves_others_alone(old map, map)

  found = @free.unfile(id)
  run = found.run
  proof others_lie_around(old self, Holder.pool(id), run)
  @held = proof_only(@held.with_entry(holder, Run { ..run, lines }))
  @owners = proof_only(given_to(@owners, holder, Run { ..run, lines }))
  map.set_after(found.before, holder)
  map.set_before(holder, found.before)
  if run.lines > lines {
    rest = Run { start: run.start + lines, lines: run.lines - lines, number: @numbers.issue() }
    filed = Holder.pool(@free.file(Gap { run: rest, before: holder, after: found.after }))
    @owners = proof_only(given_to(@owners, filed, rest))
    map.set_after(holder, filed)
  } else {
    map.set_after(holder, found.after)
    map.set_before(found.after, holder)
  }

  if run.lines == @longest_free { @longest_free = @free.longest() }
  @used += lines
  Run { ..run, lines }
}

// Returns the free lines directly before a reserved run, and those directly after it.
pub fn Pool.free_around(self, map: Neighbors, holder: Holder) -> (u32, u32) {
  proved require @agrees_with(map) and @held.has(holder)

  claim @held.get(holder) is some(run)
    and result.0 == @free_run_at(run.start - 1)
    and result.1 == @free_run_at(end_of(run))

  (before, after) = map.around(holder)
  (@free_lines_of(before), @free_lines_of(after))
}

fn Pool.free_lines_of(self, holder: Holder) -> u32 {
  if holder.kind is :pool { @free.gap(holder.id).run.lines } else { 0 }
}

// Lengthens a reserved run to that many lines. The free run after it has to have enough.
pub fn Pool.extend(edit self, edit map: Neighbors, holder: Holder, run: Run, lines: u32) -> Run {
  require lines >= run.lines
  proved require @agrees_with(map) and @held.get(holder) == run

  claim result == Run { ..run, lines } and @capacity == old @capacity
  claim every each: Holder {
    @held.get(each) == if each == holder { result } else { (old @held).get(each) }
  }

  claim @agrees_with(map)
  claim @leaves_others_alone(old map, map)

  if lines == run.lines { return run }
  (_, after) = map.around(holder)
  if after.kind is not :pool { panic("the run has free lines after it") }

  found = @free.unfile(after.id)
  proof others_lie_around(old self, holder, run)
  proof others_lie_around(old self, after, found.run)
  (longer, added) = (Run { ..run, lines }, lines - run.lines)
  @held = proof_only(@held.with_entry(holder, longer))
  @owners = proof_only(given_to(@owners, holder, longer))
  if found.run.lines == added {
    @numbers.spare.push(found.run.number)
    map.set_after(holder, found.after)
    map.set_before(found.after, holder)
  } else {
    rest = Run { ..found.run, start: longer.end(), lines: found.run.lines - added }
    filed = Holder.pool(@free.file(Gap { ..found, run: rest }))
    @owners = proof_only(given_to(@owners, filed, rest))
    map.set_after(holder, filed)
    map.set_before(found.after, filed)
  }

  if found.run.lines == @longest_free { @longest_free = @free.longest() }
  @used += added
  longer
}

// Frees a reserved run, joins it to the free runs on either side, and returns what they make. It
// panics if the holder has no run, since a second release would let two blocks have the same lines.
pub fn Pool.release(edit self, edit map: Neighbors, holder: Holder, run: Run) -> RunId {
  proved require @agrees_with(map) and @held.get(holder) == run

  claim @capacity == old @capacity and @free.get(result) is some(gap) and gap.run.lines >= run.lines
  claim every each: Holder {
    @held.get(each) == if each == holder { none } else { (old @held).get(each) }
  }

  claim @agrees_with(map)
  claim @leaves_others_alone(old map, map)

  (before, after) = map.vacate(holder)
  @used -= run.lines
  var joined = Gap { run, before, after }
  if after.kind is :pool { joined = join(edit @numbers, joined, @free.unfile(after.id)) }
  if before.kind is :pool {
    joined = join(edit @numbers, @free.unfile(before.id), joined)
  }

  proof joined_run_fits(old self, holder, run, joined)
  filed = Holder.pool(@free.file(joined))
  @held = proof_only(@held.without(holder))
  @owners = proof_only(given_to(@owners, filed, joined.run))
  @longest_free = max(@longest_free, joined.run.lines)
  map.set_after(joined.before, filed)
  map.set_before(joined.after, filed)
  filed.id
}

// Slides a reserved run down over the free one before it. Returns the new run, and the holder of
// the next that's reserved.
pub fn Pool.slide(edit self, edit map: Neighbors, holder: Holder, run: Run) -> (Run, Holder) {
  proved require @agrees_with(map) and @held.get(holder) == run

  claim result.0.lines == run.lines and @capacity == old @capacity
  claim every each: Holder {
    @held.get(each) == if each == holder { result.0 } else { (old @held).get(each) }
  }

  claim @agrees_with(map)
  claim @leaves_others_alone(old map, map)

  joined = @release(edit map, holder, run)
  next = @free.gap(joined).after
  (@reserve_from(edit map, joined, holder, run.lines), next)
}

inline fn join(edit numbers: RunNumbers, first: Gap, second: Gap) -> Gap {
  require first.run.end() == second.run.start

  numbers.spare.push(second.run.number)
  run = Run { ..first.run, lines: first.run.lines + second.run.lines }
  Gap { run, before: first.before, after: second.after }
}

// Every run has a line of its own, so there are never more runs than a u32 can number.
fn RunNumbers.issue(edit self) -> u32 {
  if @spare.pop() is some(number) { return number }
  @last += 1
  @last
}

// These lines are inside the pool, and in no reserved run.
pub spec fn Pool.is_free(self, start: Int, lines: Int) -> Bool {
  start + lines <= @capacity and every holder: Holder {
    if @held.get(holder) is some(run) { is_outside(run, start, lines) }
  }
}

// The same, but the holder's own lines count as free.
pub spec fn Pool.is_free_for(self, holder: Holder, start: Int, lines: Int) -> Bool {
  start + lines <= @capacity and every other: Holder {
    if other != holder and @held.get(other) is some(run) { is_outside(run, start, lines) }
  }
}

// The length of the free run that has this line, or 0 if none has.
pub spec fn Pool.free_run_at(self, line: Int) -> Int {
  owner = owner_at(@owners, line)
  if owner.kind is :pool and @free.get(owner.id) is some(gap) { gap.run.lines } else { 0 }
}

pub spec fn is_outside(run: Run, start: Int, lines: Int) -> Bool {
  end_of(run) <= start or start + lines <= run.start
}

// The map is right about the neighbors of each run that's reserved here.
pub spec fn Pool.agrees_with(self, map: Neighbors) -> Bool {
  every holder: Holder {
    if @held.get(holder) is some(run) {
      map.before_of(holder) == owner_at(@owners, run.start - 1)
        and map.after_of(holder) == owner_at(@owners, end_of(run))
    }
  }
}

// All the pools share one map, so none may change the entries of another's runs.
pub spec fn Pool.leaves_others_alone(self, before: Neighbors, after: Neighbors) -> Bool {
  every holder: Holder {
    @held.has(holder)
      or holder == wall
      or (after.before_of(holder) == before.before_of(holder)
        and after.after_of(holder) == before.after_of(holder))
  }
}

spec fn run_of(free: FreeRuns, held: SpecMap<Holder, Run>, holder: Holder) -> Run? {
  if holder.kind is :pool { free.get(holder.id)?.run } else { held.get(holder) }
}

spec fn end_of(run: Run) -> Int { run.start + run.lines }

spec fn owner_at(owners: [Holder], line: Int) -> Holder { owners.get(line) else wall }

spec fn owns(owners: [Holder], holder: Holder, run: Run) -> Bool {
  run.lines > 0
    and end_of(run) <= owners.size
    and every line in run.start..end_of(run) { owners[line] == holder }
}

spec fn given_to(owners: [Holder], holder: Holder, run: Run) -> [Holder] {
  opaque

  claim result.size == owners.size
  claim every line, owner in result {
    owner == if run.start <= line < end_of(run) { holder } else { owners[line] }
  }

  range_list(0, owners.size)
    .map(line => if run.start <= line < end_of(run) { holder } else { owners[line] })
}
