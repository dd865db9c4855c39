// A block whose bytes are dealt to several lanes, each on a node of its own.

import ./block { Block }
import ./neighbors { Holder }
import ./region { Region }
import ./stripes { Position, StripeSize }

pub data Lane { block: Block, holder: Holder }

pub data Striped { size: Size, stripe_size: StripeSize, lanes: List<Lane> }

pub fn Striped.position(self, offset: Size) -> Position {
  stripes.position(offset, @stripe_size, @lanes.size)
}

pub fn Striped.write(edit self, edit memory: Region, offset: Int, bytes: [u8]) {
  var done = 0
  while done < bytes.size {
    decreases bytes.size - done

    at = @position(offset + done)
    count = min(at.left_in_stripe, bytes.size - done)
    memory.write(edit @lanes[at.lane].block, at.offset, bytes[done..done + count])
    done += count
  }
}

pub fn Striped.read(self, memory: Region, offset: Int, edit out: [u8]) {
  var done = 0
  while done < out.size {
    decreases out.size - done

    at = @position(offset + done)
    count = min(at.left_in_stripe, out.size - done)
    memory.read(@lanes[at.lane].block, at.offset, edit out[done..done + count])
    done += count
  }
}
