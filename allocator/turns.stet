// Gives blocks their turns in a rebalance, and makes their moves.

part of nearmem

// Returns the blocks that would move if the other nodes were empty, and halves the ledger's counts.
// They're in the order of their turns.
fn Allocator.end_period(edit self) -> List<Candidate> {
  claim every each in result {
    is_best_with_room(each.gain_with_room, @machine, @arena, each.slot, each.counts)
  }

  claim result.sorted(goes_before)

  var candidates =
    @ledger.end_period((slot, counts) => candidate_for(@machine, @arena, slot, counts))

  // The sort is stable, so ties stay in the order of their slots.
  candidates.sort_with(goes_before)
  candidates
}

// The different sizes that these blocks have, in lines, from least to most.
fn Allocator.sizes_of(self, candidates: [Candidate]) -> List<Size> {
  Set.of(candidates.map(candidate => Size(@record(candidate.slot).lines))).keys().sorted()
}

// For each node, what it would shift to make room for a block that would gain there.
fn Allocator.stretches_for(
  self,
  candidate: Candidate,
  allowance: Size,
  edit atlases: Map<Int, Atlas>,
  sizes: [Size],
) -> List<Stretch?> {
  claim every entry in result {
    if entry is some(stretch) { stretch.bytes() <= allowance }
  }

  block = @record(candidate.slot)
  List.filled_by(@arena.pools.size, to => {
    saving = moves.estimated_saving(@machine, candidate.counts, block.node, to)
    if saving <= moves.copy_cost(@machine, block.lines, block.node, to) { return none }
    @arena.find_room_again(to, block.lines, allowance, edit atlases, sizes)
  })
}

// A node that has no room may make it by its entry in `stretches`, if it has one.
fn Allocator.move_if_worthwhile(
  edit self,
  slot: u32,
  counts: Usage,
  stretches: [Stretch?] = [],
) -> Move? {
  claim if result is some(move) {
    move.saving > move.copy_cost + move.shift_cost
      and move.from != move.to
      and (old self).home(move.handle) == move.from
      and @home(move.handle) == move.to
      and @can_move(move.handle)
  }

  claim every handle: Handle {
    result?.handle == handle or @home(handle) == (old self).home(handle)
  }

  claim every handle: Handle {
    @can_move(handle) == (old self).can_move(handle) and @keeps(old self, handle)
  }

  claim every handle: Handle { @keeps_bytes(old self, handle) }
  claim every handle: Handle { @can_move(handle) or @stays_put(old self, handle) }
  claim identical(@slots, old @slots) and identical(@machine, old @machine)
  claim if result is some(move) { @has_true_cost(move) }
  claim if result is some(move) {
    move.saving
      == min(moves.estimated_saving(@machine, counts, move.from, move.to), Int.max_value())
  }

  // The saving is no more than true counts would give, as long as these counters cover them.
  claim if result is some(move) {
    every truth: TrueCounts {
      if truth.uses.size == @node_count() and counts.covers(truth) {
        move.saving <= truth.saving(@machine.savings(move.from, move.to))
      }
    }
  }

  // If nothing may shift, it's the best move that has room.
  claim if stretches.is_empty() {
    is_best_with_room(
      if result is some(move) { gain_on(@machine, old @arena, slot, counts, move.to) } else { 0 },
      @machine,
      old @arena,
      slot,
      counts,
    )
  }

  claim if result is some(move) { move.handle.slot == slot }

  claim every handle: Handle {
    @honors_pin(old self, handle) and @keeps_pin(old self, handle)
  }

  claim every handle: Handle {
    result?.handle == handle or (@stays_put(old self, handle) and @counts_shifts(old self, handle))
  }

  // It shifts only on the block's new node, by that node's stretch, and charges the move for that.
  claim if result is some(move) {
    bytes = @shifted_since(old self, move.to)
    0 <= move.to < @node_count()
      and @arena.shifted == (old @arena.shifted).with_item_at(move.to, @shifted_on(move.to))
      and (bytes == 0
        or (stretches.get(move.to) is some(some(stretch)) and bytes == stretch.bytes()))
      and move.shift_cost * 64 == bytes * 2 * @cost(move.to, move.to)
  } else {
    identical(self, old self)
  }

  source = @record(slot)
  plan = try plan_for(
    @machine,
    @arena.pools,
    source,
    counts,
    to => placement.room_on(@arena.pools, to, source.lines, stretches),
  )
  @arena.shift(u8(plan.to), plan.stretch)
  @arena.move(slot, u8(plan.to))
  Move {
    handle: @slots.handle_of(slot),
    from: source.node,
    to: plan.to,
    saving: capped(plan.saving),
    copy_cost: plan.copy_cost,
    shift_cost: plan.shift_cost,
  }
}

fn capped(saving: i128) -> Int { Int(min(saving, Int.max_value())) }
