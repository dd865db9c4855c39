// Carries out a request once its nodes have been chosen: first its shifts, and then its new block.

part of nearmem

// A request that's refused shifts nothing, so this first checks that it will get a handle.
fn Allocator.shift_for_request(edit self, homes: [Home]) fails Refusal {
  claim succeeds == @slots.can_issue()
  claim if fails { fails :no_handles_left and identical(self, old self) }
  claim identical(self, Allocator { ..old self, arena: @arena })
    and @arena.has_only_shifted(old @arena)
  claim every handle: Handle {
    @live_size(handle) == (old self).live_size(handle)
      and @keeps(old self, handle)
      and @keeps_bytes(old self, handle)
      and @stays_put(old self, handle)
      and @keeps_pin(old self, handle)
      and @honors_pin(old self, handle)
      and @counts_shifts(old self, handle)
  }

  claim every node: Int { @shifted_since(old self, node) >= 0 }
  claim if placement.are_on_different_nodes(homes) {
    every node: Int {
      @shifted_since(old self, node) == 0 or any home in homes {
        home.node == node and @shifted_since(old self, node) == home.stretch.bytes()
      }
    }
  }

  if not @slots.can_issue() { fail :no_handles_left }
  for done, home in homes {
    invariant @arena.has_only_shifted(old @arena)
    invariant every node: Int { @arena.shifted_on(node) >= (old self).shifted_on(node) }
    invariant if placement.are_on_different_nodes(homes) {
      every node: Int {
        @arena.shifted_on(node) == (old self).shifted_on(node) or any at in 0..done {
          homes[at].node == node
            and @arena.shifted_on(node) - (old self).shifted_on(node) == homes[at].stretch.bytes()
        }
      }
    }

    @arena.shift(u8(home.node), home.stretch)
  }
}

inline fn Allocator.add_block(edit self, kind: Kind, node: u8, size: Size) -> Handle fails Refusal {
  proved require kind is not :absent

  claim succeeds == (old @slots).can_issue()
  claim if fails {
    fails :no_handles_left and not @has_handles_left() and identical(self, old self)
  }

  claim identical(@machine, old @machine)
  claim if succeeds {
    @is_new(old self, result, size)
      and @live_record(result) is some(block)
      and block.kind == kind
      and block.node == node
  }

  claim @arena.shifted == old @arena.shifted
  claim every handle: Handle { @is_untouched(old self, handle) }

  handle = new_handle(edit @slots, edit @arena, edit @ledger)
  if kind is :bound { @ledger.ignore(handle.slot) }
  @arena.reserve(Holder.slot(handle.slot), kind, node, size)
  handle
}

fn Allocator.add_striped(
  edit self,
  size: Size,
  stripe_size: StripeSize,
  sizes: [Size],
  homes: [Home],
) -> Handle fails Refusal {
  proved require are_long_enough(sizes, size, stripe_size)

  claim succeeds == (old @slots).can_issue()
  claim if fails {
    identical(self, old self)
  } else {
    @is_new(old self, result, size) and not @has_pin(result)
  }

  claim identical(@machine, old @machine) and @arena.shifted == old @arena.shifted
  claim every handle: Handle { @is_untouched(old self, handle) }

  handle = new_handle(edit @slots, edit @arena, edit @ledger)
  @ledger.ignore(handle.slot)
  whole = Striped.reserve(edit @arena, size, stripe_size, sizes, homes)
  @lane_slots = proof_only(with_lanes(@lane_slots, whole.lanes, handle.slot))
  @striped_blocks[handle.slot] = whole
  prove every other: Handle {
    if (old self).live_size(other) is not none {
      other.slot != handle.slot and @slots.has(other) and every offset: Int {
        @place_of(other, offset) == (old self).place_of(other, offset)
          and (old @arena).block_of(@place_of(other, offset).0) is not none
      }
    }
  }

  prove every holder: Holder {
    if (old @arena).block_of(holder) is not none {
      @arena.keeps(old @arena, holder) and @arena.start_of(holder) == (old @arena).start_of(holder)
    }
  }

  handle
}

fn new_handle(edit issuer: Slots, edit memory: Arena, edit counts: Ledger) -> Handle fails Refusal {
  handle = issuer.issue() else fail :no_handles_left
  if handle.slot == memory.slot_count() {
    counts.add_slot()
    memory.add_slot()
  }

  handle
}
