// Gives blocks their turns in a rebalance, and makes their moves.

part of nearmem

// How far a rebalance has come.
type Progress {
  start: ProofOnly<Allocator>,  // The allocator before any move.
  waiting: List<Candidate>,     // The blocks that haven't moved, in the order of their turns.
  made: List<Move> = [],
}

// Returns the blocks that would move if the other nodes were empty, and halves the ledger's counts.
// They're in the order of their turns.
fn Allocator.end_period(edit self) -> List<Candidate> {
  claim every each in result {
    is_best_with_room(each.gain_with_room, @machine, @arena, each.slot, each.counts)
  }

  claim result.sorted(goes_before)

  var candidates =
    @ledger.end_period((slot, counts) => candidate_for(@machine, @arena, slot, counts))

  // The sort is stable, so ties stay in the order of their slots.
  candidates.sort_with(goes_before)
  candidates
}

// Gives each waiting block a turn, and shifts at most `allowance` bytes for all of them together.
fn Allocator.give_turn(edit self, edit progress: Progress, allowance: Size) {
  proved require @has_made(progress.start, progress.made)

  claim identical(progress.start, old progress.start) and @has_made(progress.start, progress.made)
  claim @arena.shifted.sum() <= (old @arena.shifted).sum() + allowance

  // Earlier moves stay first. With none, the first candidate finds the room that it was ranked by.
  claim if (old progress.made).size > 0 { progress.made.first() == (old progress.made).first() }
  claim if allowance == 0
      and (old progress.made).is_empty()
      and (old self).has_ranked(old progress.waiting) {
    (old self).starts_with_best(progress.made, old progress.waiting)
  }

  var shifter = Shifter.new(@arena, progress.waiting, allowance), refused = 0
  for at in 0..progress.waiting.size {
    invariant @has_made(progress.start, progress.made)
    invariant @arena.shifted.sum() + shifter.left <= (old @arena.shifted).sum() + allowance
    invariant if (old progress.made).size > 0 {
      progress.made.first() == (old progress.made).first()
    }

    invariant if allowance == 0
        and (old progress.made).is_empty()
        and (old self).has_ranked(old progress.waiting) {
      (old self).starts_with_best(progress.made, old progress.waiting)
        or (at == 0
          and shifter.left == 0
          and identical(progress, old progress)
          and identical(@arena, old @arena))
    }

    if progress.waiting.get(at + 8) is some(later) { @arena.prefetch(later.slot) }
    candidate = progress.waiting[at]
    if @move_if_worthwhile(candidate, edit shifter) is some(move) {
      progress.made.push(move)
    } else {
      progress.waiting[refused] = candidate
      refused += 1
    }
  }

  progress.waiting.truncate(refused)
}

// Makes the best move that the shifter has room for, unless none repays its costs.
inline fn Allocator.move_if_worthwhile(
  edit self,
  candidate: Candidate,
  edit shifter: Shifter,
) -> Move? {
  spec slot = candidate.slot
  spec counts = candidate.counts

  claim if result is some(move) {
    move.saving > move.copy_cost + move.shift_cost
      and move.from != move.to
      and (old self).home(move.handle) == move.from
      and @home(move.handle) == move.to
      and @can_move(move.handle)
  }

  claim every handle: Handle {
    result?.handle == handle or @home(handle) == (old self).home(handle)
  }

  claim every handle: Handle {
    @can_move(handle) == (old self).can_move(handle) and @keeps(old self, handle)
  }

  claim every handle: Handle { @keeps_bytes(old self, handle) }
  claim every handle: Handle { @can_move(handle) or @stays_put(old self, handle) }
  claim identical(@slots, old @slots) and identical(@machine, old @machine)
  claim if result is some(move) { @has_true_cost(move) }
  claim if result is some(move) {
    move.saving
      == min(moves.estimated_saving(@machine, counts, move.from, move.to), Int.max_value())
  }

  // The saving is no more than true counts would give, as long as these counters cover them.
  claim if result is some(move) {
    every truth: TrueCounts {
      if truth.uses.size == @node_count() and counts.covers(truth) {
        move.saving <= truth.saving(@machine.savings(move.from, move.to))
      }
    }
  }

  // If nothing may shift, it's the best move that has room.
  claim if old shifter.left == 0 {
    is_best_with_room(
      if result is some(move) { gain_on(@machine, old @arena, slot, counts, move.to) } else { 0 },
      @machine,
      old @arena,
      slot,
      counts,
    )
  }

  claim if result is some(move) { move.handle.slot == slot }

  claim every handle: Handle {
    @honors_pin(old self, handle) and @keeps_pin(old self, handle)
  }

  claim every handle: Handle {
    result?.handle == handle or (@stays_put(old self, handle) and @counts_shifts(old self, handle))
  }

  // It shifts only on the block's new node, and charges both the move and the allowance for that.
  claim if result is some(move) {
    bytes = @shifted_since(old self, move.to)
    0 <= move.to < @node_count()
      and @arena.shifted == (old @arena.shifted).with_item_at(move.to, @shifted_on(move.to))
      and bytes >= 0
      and shifter.left == old shifter.left - bytes
      and move.shift_cost * 64 == bytes * 2 * @cost(move.to, move.to)
  } else {
    identical(self, old self) and shifter.left == old shifter.left
  }

  plan = try shifter.plan(@machine, @arena, candidate)
  from = @record(candidate.slot).node
  shifter.move(edit @arena, candidate.slot, plan)
  Move {
    handle: @slots.handle_of(candidate.slot),
    from,
    to: plan.to,
    saving: capped(plan.saving),
    copy_cost: plan.copy_cost,
    shift_cost: plan.shift_cost,
  }
}

fn capped(saving: i128) -> Int { Int(min(saving, Int.max_value())) }
