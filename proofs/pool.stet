// What follows from each line of a pool having one owner.

part of pool

// No run overlaps this one, and just its neighbors touch it.
proof fn others_lie_around(pool: Pool, holder: Holder, run: Run) {
  require run_of(pool.free, pool.held, holder) == run

  claim every other: Holder {
    if other != holder and run_of(pool.free, pool.held, other) is some(beside) {
      (end_of(beside) <= run.start or beside.start >= end_of(run))
        and (end_of(beside) == run.start) == (other == owner_at(pool.owners, run.start - 1))
        and (beside.start == end_of(run)) == (other == owner_at(pool.owners, end_of(run)))
    }
  } by {
    if run_of(pool.free, pool.held, other) is some(beside) {
      prove pool.owners[beside.start] == other and pool.owners[end_of(beside) - 1] == other
      prove pool.owners[run.start] == holder and pool.owners[end_of(run) - 1] == holder
    }
  }
}

// The same goes for a reserved run together with the free ones beside it.
proof fn joined_run_fits(pool: Pool, holder: Holder, run: Run, joined: Gap) {
  spec before = owner_at(pool.owners, run.start - 1)
  spec after = owner_at(pool.owners, end_of(run))

  require pool.held.get(holder) == run
  require if before.kind is :pool {
    pool.free.get(before.id) is some(gap)
      and joined.run.start == gap.run.start
      and joined.before == gap.before
  } else {
    joined.run.start == run.start and joined.before == before
  }

  require if after.kind is :pool {
    pool.free.get(after.id) is some(gap)
      and end_of(joined.run) == end_of(gap.run)
      and joined.after == gap.after
  } else {
    end_of(joined.run) == end_of(run) and joined.after == after
  }

  claim joined.before == owner_at(pool.owners, joined.run.start - 1)
    and joined.before.kind is not :pool
  claim joined.after == owner_at(pool.owners, end_of(joined.run)) and joined.after.kind is not :pool
  claim every other: Holder {
    if other != holder and pool.held.get(other) is some(beside) {
      (end_of(beside) <= joined.run.start or beside.start >= end_of(joined.run))
        and (end_of(beside) == joined.run.start) == (other == joined.before)
        and (beside.start == end_of(joined.run)) == (other == joined.after)
    }
  }

  claim every id: RunId {
    if Holder.pool(id) != before and Holder.pool(id) != after and pool.free.get(id) is some(gap) {
      end_of(gap.run) < joined.run.start or gap.run.start > end_of(joined.run)
    }
  }

  claim joined.before == wall or (joined.before != holder and pool.held.has(joined.before))
  claim joined.after == wall or (joined.after != holder and pool.held.has(joined.after))

  others_lie_around(pool, holder, run)
  if before.kind is :pool and pool.free.get(before.id) is some(gap) {
    others_lie_around(pool, before, gap.run)
  }

  if after.kind is :pool and pool.free.get(after.id) is some(gap) {
    others_lie_around(pool, after, gap.run)
  }
}

pub proof fn reserved_runs_are_apart(pool: Pool, holder: Holder, run: Run) {
  require pool.held.get(holder) == run

  claim run.start + run.lines <= pool.capacity
  claim every other: Holder {
    if other != holder and pool.held.get(other) is some(beside) {
      is_outside(beside, run.start, run.lines)
    }
  }

  others_lie_around(pool, holder, run)
}

pub proof fn longest_free_is_true(pool: Pool, lines: Int) {
  require lines > 0

  claim (any start: u32 { pool.is_free(start, lines) }) == (lines <= pool.longest_free)

  // No free stretch is longer than the record says, and some free run is that long.
  prove every start: u32 {
    if pool.is_free(start, lines) { lines <= pool.longest_free }
  } by {
    // A free stretch can't span two free runs, since those are never adjacent.
    free_lines_are_one_run(pool, start, lines)
  }

  prove every id: RunId {
    if pool.free.get(id) is some(gap) and gap.run.lines >= lines {
      pool.is_free(gap.run.start, lines)
    }
  } by {
    if pool.free.get(id) is some(gap) { others_lie_around(pool, Holder.pool(id), gap.run) }
  }
}

// The first line is in a free run, and the line after that run is reserved or past the end.
proof fn free_lines_are_one_run(pool: Pool, start: Int, lines: Int) {
  require start >= 0, lines > 0, pool.is_free(start, lines)

  claim lines <= pool.longest_free

  owner = pool.owners[start]
  prove owner.kind is :pool
  if pool.free.get(owner.id) is some(gap) and end_of(gap.run) < start + lines {
    prove pool.held.has(pool.owners[end_of(gap.run)])
  }
}

// A reserved run can be longer where it is, or anywhere, exactly when the free runs say so.
pub proof fn room_to_grow_is_true(pool: Pool, holder: Holder, run: Run, lines: Int) {
  spec before = pool.free_run_at(run.start - 1)
  spec after = pool.free_run_at(end_of(run))

  require pool.held.get(holder) == run, lines > 0

  claim pool.is_free_for(holder, run.start, lines) == (lines <= run.lines + after)
  claim (any start: u32 { pool.is_free_for(holder, start, lines) })
    == (lines <= before + run.lines + after or lines <= pool.longest_free)

  joined_lines_are_free(pool, holder, run)
  longest_free_is_true(pool, lines)

  // A stretch is either among those lines, or clear of the run and so free for anyone.
  prove every start: u32 {
    if pool.is_free_for(holder, start, lines) {
      lines <= before + run.lines + after or pool.is_free(start, lines)
    }
  }
}

// A reserved run and the free ones beside it reach to another reserved run, or to the pool's end.
proof fn joined_lines_are_free(pool: Pool, holder: Holder, run: Run) {
  spec start = run.start - pool.free_run_at(run.start - 1)
  spec end = end_of(run) + pool.free_run_at(end_of(run))
  spec first = owner_at(pool.owners, start - 1)
  spec last = owner_at(pool.owners, end)

  require pool.held.get(holder) == run

  claim start >= 0 and pool.is_free_for(holder, start, end - start)
  claim start == 0
    or (first != holder and pool.held.get(first) is some(beside) and end_of(beside) == start)
  claim end == pool.capacity
    or (last != holder and pool.held.get(last) is some(beside) and beside.start == end)

  others_lie_around(pool, holder, run)
  before = owner_at(pool.owners, run.start - 1)
  if before.kind is :pool and pool.free.get(before.id) is some(gap) {
    others_lie_around(pool, before, gap.run)
  }

  after = owner_at(pool.owners, end_of(run))
  if after.kind is :pool and pool.free.get(after.id) is some(gap) {
    others_lie_around(pool, after, gap.run)
  }
}
