// Issues handles, and knows which of them are live.
//
// Every call checks a handle, at a random slot. One byte for each slot is nearly always enough to
// do that, and a table that small stays in the cache.

// A slot that reaches this generation is never used again, since starting over at 0 would revive
// its old handles.
const last_generation: u32 = 0xffff_ffff

const vacant_tag: u8 = 0
const high_tag: u8 = 255

// The generation counts the blocks that have been freed from this slot.
pub type Handle { internal slot: u32, generation: u32 }

Handle is Equal

pub type Slots {
  tags: List<u8> = [],  // One more than a live slot's generation, up to high_tag.
  high_generations: List<u32> = [],  // This is only read for the slots that have high_tag.
  vacant: List<Handle> = [],  // The next handle of each slot that can be used again.
  generations: ProofOnly<List<u32>> = proof_only([]),  // Of each slot's live handle, or its next.
}
  claim @generations.size == @tags.size
  claim every slot, tag in @tags { tag < high_tag or slot < @high_generations.size }
  claim every next in @vacant { next.slot < @tags.size and @tags[next.slot] == vacant_tag }
  claim every j in 0..@vacant.size {
    every i in 0..j { @vacant[i].slot != @vacant[j].slot }
  }
  claim every next in @vacant { next.generation == @generations[next.slot] }
  claim every slot, tag in @tags {
    tag == vacant_tag
      or @generations[slot] == if tag < high_tag { u32(tag - 1) } else { @high_generations[slot] }
  }
  // A handle that has been revoked never works again.
  claim every method {
    every handle: Handle {
      if (old self).is_revoked(handle) { @is_revoked(handle) }
    }
  }

pub fn Slots.new() -> Slots {
  claim result.count() == 0

  Slots {}
}

pub inline fn Slots.is_live(self, handle: Handle) -> Bool {
  claim result == @has(handle)

  tag = @tags.get(handle.slot) else return false
  if tag < high_tag { return tag == Int(handle.generation) + 1 }
  @high_generations[handle.slot] == handle.generation
}

// Returns the handle of a slot that's in use.
pub fn Slots.handle_of(self, slot: u32) -> Handle {
  claim result.slot == slot and @has(result)

  tag = @tags[slot]
  Handle { slot, generation: if tag < high_tag { u32(tag - 1) } else { @high_generations[slot] } }
}

pub fn Slots.can_issue(self) -> Bool { not @vacant.is_empty() or @tags.size <= u32.max_value() }

// Takes the slot that was freed last, or else a new one. Returns none if there are no more.
pub inline fn Slots.issue(edit self) -> Handle? {
  claim (result is not none) == (old self).can_issue()
  claim if result is none { @count() > u32.max_value() and identical(self, old self) }
  claim if result is some(handle) {
    @has(handle)
      and not (old self).is_taken(handle.slot)
      and @count() == max((old self).count(), Int(handle.slot) + 1)
      and handle.slot <= (old self).count()
      and every slot: u32 { slot == handle.slot or @is_unchanged(old self, slot) }
  }

  handle = @vacant.pop() else {
    slot = try u32.of(@tags.size)
    @tags.push(1)
    @generations = proof_only(@generations + [0])
    return Handle { slot, generation: 0 }
  }

  if handle.generation < high_tag - 1 {
    @tags[handle.slot] = u8(handle.generation + 1)
  } else {
    @tags[handle.slot] = high_tag
    if handle.slot >= @high_generations.size { @high_generations.grow_to(Int(handle.slot) + 1, 0) }
    @high_generations[handle.slot] = handle.generation
  }

  handle
}

pub inline fn Slots.revoke(edit self, handle: Handle) {
  require @is_live(handle)

  claim @is_revoked(handle) and not @is_taken(handle.slot) and @count() == (old self).count()
  claim every slot: u32 { slot == handle.slot or @is_unchanged(old self, slot) }

  @tags[handle.slot] = vacant_tag
  next = Handle { ..handle, generation: handle.generation + 1 }
  @generations = proof_only(@generations.with_item_at(handle.slot, next.generation))
  if next.generation < last_generation { @vacant.push(next) }
}

pub spec fn Slots.count(self) -> Int { @tags.size }

pub spec fn Slots.is_taken(self, slot: Int) -> Bool {
  0 <= slot < @tags.size and @tags[slot] != vacant_tag
}

pub spec fn Slots.has(self, handle: Handle) -> Bool {
  @is_taken(handle.slot) and handle.generation == @generations[handle.slot]
}

pub spec fn Slots.handle_in(self, slot: u32) -> Handle {
  claim @has(result) == @is_taken(slot)

  Handle { slot, generation: @generations.get(slot) else 0 }
}

pub spec fn Slots.is_revoked(self, handle: Handle) -> Bool {
  handle.slot < @tags.size and handle.generation < @generations[handle.slot]
}

pub spec fn Slots.is_unchanged(self, before: Slots, slot: u32) -> Bool {
  @is_taken(slot) == before.is_taken(slot)
    and @generations.get(slot) == before.generations.get(slot)
}
