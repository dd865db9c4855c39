// The arithmetic of a striped block. Its stripes are dealt in turn to a number of lanes, and each
// lane keeps its stripes end to end on one node.

pub type StripeSize = Int where it >= 1

// Where a byte is: its lane, its offset in that lane, and how much of its stripe is left from
// there.
pub data Position { lane: Size, offset: Size, left_in_stripe: Int }

// Returns the bytes that each lane holds, largest first. A block with fewer stripes than
// `max_lanes` has a lane for each stripe, and an empty block has one empty lane.
pub fn lane_sizes(size: Size, stripe_size: StripeSize, max_lanes: Size) -> List<Size> {
  require max_lanes >= 1

  claim result.size >= 1
  claim every offset in 0..size {
    offset_in_lane(offset, stripe_size, result.size)
      < result[lane_of(offset, stripe_size, result.size)]
  }

  whole_stripes = size / stripe_size
  lanes = size.ceil_div(stripe_size).clamp(1, max_lanes)
  last_lane = whole_stripes % lanes
  List.filled_by(lanes, lane => {
    last_round = if lane < last_lane {
      stripe_size
    } else if lane == last_lane {
      size % stripe_size
    } else {
      0
    }

    whole_stripes / lanes * stripe_size + last_round
  })
}

pub fn position(offset: Size, stripe_size: StripeSize, lanes: Size) -> Position {
  require lanes >= 1

  claim result.lane == lane_of(offset, stripe_size, lanes) and result.left_in_stripe >= 1
  claim result.offset == offset_in_lane(offset, stripe_size, lanes)

  // The rest of the stripe comes next in the lane, and no other byte is there.
  claim every other: Int {
    if other >= 0 {
      spec ahead = offset_in_lane(other, stripe_size, lanes) - result.offset
      spec is_in_lane = lane_of(other, stripe_size, lanes) == result.lane

      if 0 <= other - offset < result.left_in_stripe {
        is_in_lane and ahead == other - offset
      } else {
        not (is_in_lane and 0 <= ahead < result.left_in_stripe)
      }
    }
  }

  stripe = offset / stripe_size
  within = offset % stripe_size
  Position {
    lane: stripe % lanes,
    offset: stripe / lanes * stripe_size + within,
    left_in_stripe: stripe_size - within,
  }
}

pub spec fn lane_of(offset: Int, stripe_size: Int, lanes: Int) -> Int {
  opaque

  require stripe_size >= 1, lanes >= 1

  claim if offset >= 0 { 0 <= result < lanes }

  offset / stripe_size % lanes
}

pub spec fn offset_in_lane(offset: Int, stripe_size: Int, lanes: Int) -> Int {
  opaque

  require stripe_size >= 1, lanes >= 1

  claim if offset >= 0 { 0 <= result <= offset }

  offset / stripe_size / lanes * stripe_size + offset % stripe_size
}
