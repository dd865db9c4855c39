// A block whose bytes are dealt to several lanes, each of which is a bound block on its own node.

import ./arena { Arena }
import ./neighbors { Holder }
import ./stripes { Position, StripeSize }

pub data Striped { size: Size, stripe_size: StripeSize, lanes: List<Holder> }

// Each lane's home has to have room for it.
pub fn reserve_lanes(edit memory: Arena, homes: [Int], sizes: [Size]) -> List<Holder> {
  var lanes = List<Holder>()
  for at, size in sizes {
    lane = memory.add_lane()
    memory.reserve(lane, :bound, u8(homes[at]), size)
    lanes.push(lane)
  }

  lanes
}

pub fn Striped.release(self, edit memory: Arena) {
  for lane in @lanes { memory.release(lane) }
}

pub fn Striped.position(self, offset: Size) -> Position {
  stripes.position(offset, @stripe_size, @lanes.size)
}

pub fn Striped.write(self, edit memory: Arena, offset: Int, bytes: [u8]) {
  var done = 0
  while done < bytes.size {
    decreases bytes.size - done

    at = @position(offset + done)
    count = min(at.left_in_stripe, bytes.size - done)
    memory.write(@lanes[at.lane], at.offset, bytes[done..done + count])
    done += count
  }
}

pub fn Striped.read(self, memory: Arena, offset: Int, edit out: [u8]) {
  var done = 0
  while done < out.size {
    decreases out.size - done

    at = @position(offset + done)
    count = min(at.left_in_stripe, out.size - done)
    memory.read(@lanes[at.lane], at.offset, edit out[done..done + count])
    done += count
  }
}
