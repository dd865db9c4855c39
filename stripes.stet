// The arithmetic of a striped block. Its stripes are dealt in turn to a number of lanes, and each
// lane keeps its stripes end to end on one node.

pub type StripeSize = Int where it >= 1

// Where a byte is: its lane, its offset in that lane, and how much of its stripe is left from
// there.
pub data Position { lane: Size, offset: Size, left_in_stripe: Int }

// Returns the bytes that each lane holds, largest first. A block with fewer stripes than
// `max_lanes` has a lane for each stripe, and an empty block has one empty lane.
pub fn lane_sizes(size: Size, stripe_size: StripeSize, max_lanes: Size) -> List<Size> {
  require max_lanes >= 1

  whole_stripes = size / stripe_size
  lanes = size.ceil_div(stripe_size).clamp(1, max_lanes)
  last_lane = whole_stripes % lanes
  List.filled_by(lanes, lane => {
    last_round = if lane < last_lane {
      stripe_size
    } else if lane == last_lane {
      size % stripe_size
    } else {
      0
    }

    whole_stripes / lanes * stripe_size + last_round
  })
}

pub fn position(offset: Size, stripe_size: StripeSize, lanes: Size) -> Position {
  require lanes >= 1

  stripe = offset / stripe_size
  within = offset % stripe_size
  Position {
    lane: stripe % lanes,
    offset: stripe / lanes * stripe_size + within,
    left_in_stripe: stripe_size - within,
  }
}
