// A block whose bytes are dealt to several lanes, each of which is a bound block on its own node.

import ./arena { Arena }
import ./neighbors { Holder }
import ./placement { Home }
import ./stripes { Position, StripeSize, lane_of, offset_in_lane }

pub type Striped {
  pub readonly size: Size,
  stripe_size: StripeSize,
  pub readonly lanes: List<Holder>,
  lane_sizes: ProofOnly<List<Size>>,
}
  claim @lanes.size >= 1
    and @lane_sizes.size == @lanes.size
    and every lane in @lanes { lane.kind is :lane }
  claim every j in 0..@lanes.size {
    every i in 0..j { @lanes[i] != @lanes[j] }
  }
  claim are_long_enough(@lane_sizes, @size, @stripe_size)

// Gives each lane a block on its home, which has to have room.
pub fn Striped.reserve(
  edit memory: Arena,
  size: Size,
  stripe_size: StripeSize,
  lane_sizes: [Size],
  homes: [Home],
) -> Striped {
  proved require are_long_enough(lane_sizes, size, stripe_size)

  claim result.size == size
    and result.is_in(memory)
    and result.changes_only_lanes(old memory, memory)
  claim every lane in result.lanes { (old memory).block_of(lane) is none }
  claim every offset: Int { result.byte_of(memory, offset) == 0 }
  claim not result.has_pin(memory)

  var lanes = List<Holder>()
  for at, lane_size in lane_sizes {
    invariant lanes.size == at and memory.has_same_shape(old memory)
    invariant every i, lane in lanes {
      lane.kind is :lane
        and memory.block_of(lane)?.size() == lane_sizes[i]
        and memory.block_of(lane)?.kind == :bound
        and (old memory).block_of(lane) is none
    }

    invariant every lane in lanes {
      every offset: Int { memory.byte_of(lane, offset) == 0 }
    }

    invariant every holder: Holder { lanes.has(holder) or memory.keeps(old memory, holder) }

    lane = memory.add_lane()
    memory.reserve(lane, :bound, u8(homes[at].node), lane_size)
    lanes.push(lane)
  }

  Striped { size, stripe_size, lanes, lane_sizes: proof_only(lane_sizes) }
}

pub fn Striped.release(self, edit memory: Arena) {
  proved require @is_in(memory)

  claim every lane in @lanes { memory.block_of(lane) is none }
  claim @changes_only_lanes(old memory, memory)

  for done, lane in @lanes {
    invariant every at, each in @lanes { (memory.block_of(each) is none) == (at < done) }

    memory.release(lane)
  }
}

pub fn Striped.set_pinned(self, edit memory: Arena, is_pinned: Bool) {
  proved require @is_in(memory)

  claim every lane in @lanes {
    memory.block_of(lane) == (old memory).block_of(lane)?.with_pin(is_pinned)
  }

  claim every lane in @lanes {
    every offset: Int {
      memory.byte_of(lane, offset) == (old memory).byte_of(lane, offset)
    }
  }

  claim @changes_only_lanes(old memory, memory)

  for done, lane in @lanes {
    invariant every at, each in @lanes {
      memory.block_of(each)
        == if at < done {
          (old memory).block_of(each)?.with_pin(is_pinned)
        } else {
          (old memory).block_of(each)
        }
    }

    memory.set_pinned(lane, is_pinned)
  }
}

pub fn Striped.is_pinned(self, memory: Arena) -> Bool {
  claim result == @has_pin(memory)

  @lanes.all(lane => memory.record(lane).kind.is_pinned())
}

pub fn Striped.position(self, offset: Size) -> Position {
  stripes.position(offset, @stripe_size, @lanes.size)
}

pub fn Striped.write(self, edit memory: Arena, offset: Int, bytes: [u8]) {
  proved require @is_in(memory) and offset >= 0

  claim @is_in(memory) and @changes_only_lanes(old memory, memory)
  claim every lane in @lanes {
    memory.block_of(lane) is some(block)
      and (old memory).block_of(lane) is some(was)
      and block.is_same_place(was)
  }

  claim every byte: Int {
    @byte_of(memory, byte)
      == if offset <= byte < offset + bytes.size {
        bytes[byte - offset]
      } else {
        @byte_of(old memory, byte)
      }
  }

  var done = 0
  while done < bytes.size {
    // The first `done` bytes have been written, and no others have changed.
    invariant every byte: Int {
      @byte_of(memory, byte)
        == if offset <= byte < offset + done {
          bytes[byte - offset]
        } else {
          @byte_of(old memory, byte)
        }
    }

    decreases bytes.size - done

    at = @position(offset + done)
    count = min(at.left_in_stripe, bytes.size - done)
    memory.write(@lanes[at.lane], at.offset, bytes[done..done + count])
    done += count
  }
}

pub fn Striped.read(self, memory: Arena, offset: Int, edit out: [u8]) {
  proved require @is_in(memory) and offset >= 0

  claim every at, byte in out { byte == @byte_of(memory, offset + at) }

  var done = 0
  while done < out.size {
    decreases out.size - done

    at = @position(offset + done)
    count = min(at.left_in_stripe, out.size - done)
    memory.read(@lanes[at.lane], at.offset, edit out[done..done + count])
    done += count
  }
}

// What a read gives at an offset.
pub spec fn Striped.byte_of(self, memory: Arena, offset: Int) -> u8 {
  if offset < 0 { return 0 }
  memory.byte_of(@lane_at(offset), @offset_at(offset))
}

pub spec fn Striped.lane_at(self, offset: Int) -> Holder {
  @lanes[lane_of(max(offset, 0), @stripe_size, @lanes.size)]
}

pub spec fn Striped.offset_at(self, offset: Int) -> Int {
  offset_in_lane(offset, @stripe_size, @lanes.size)
}

pub spec fn Striped.is_in(self, memory: Arena) -> Bool {
  every at, lane in @lanes {
    memory.block_of(lane) is some(block) and block.size() == @lane_sizes[at]
  }
}

pub spec fn Striped.has_pin(self, memory: Arena) -> Bool {
  every lane in @lanes {
    memory.block_of(lane) is some(block) and block.kind.is_pinned()
  }
}

pub spec fn Striped.changes_only_lanes(self, before: Arena, after: Arena) -> Bool {
  after.has_same_shape(before)
    and every holder: Holder { @lanes.has(holder) or after.keeps(before, holder) }
}

pub spec fn are_long_enough(lane_sizes: [Size], size: Int, stripe_size: Int) -> Bool {
  lane_sizes.size >= 1 and stripe_size >= 1 and every offset in 0..size {
    offset_in_lane(offset, stripe_size, lane_sizes.size)
      < lane_sizes[lane_of(offset, stripe_size, lane_sizes.size)]
  }
}

pub proof fn places_differ(whole: Striped, one: Int, other: Int) {
  require one >= 0, other >= 0, one != other

  claim whole.lane_at(one) != whole.lane_at(other) or whole.offset_at(one) != whole.offset_at(other)
}
