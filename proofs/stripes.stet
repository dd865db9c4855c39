// Why each byte of a striped block has a place of its own, inside its lane.

part of stripes

pub proof fn stripe_is_unbroken(offset: Int, other: Int, stripe_size: Int, lanes: Int) {
  spec left = stripe_size - offset % stripe_size
  spec ahead =
    offset_in_lane(other, stripe_size, lanes) - offset_in_lane(offset, stripe_size, lanes)
  spec is_in_lane = lane_of(other, stripe_size, lanes) == lane_of(offset, stripe_size, lanes)

  require offset >= 0, other >= 0, stripe_size >= 1, lanes >= 1

  claim if 0 <= other - offset < left { is_in_lane and ahead == other - offset }
  claim if is_in_lane and 0 <= ahead < left { ahead == other - offset }

  (stripe, other_stripe) = (offset / stripe_size, other / stripe_size)
  prove if 0 <= other - offset < left { other_stripe == stripe }
  prove if 0 <= ahead < left { other_stripe / lanes == stripe / lanes }
  prove if is_in_lane and other_stripe / lanes == stripe / lanes { other_stripe == stripe }
}

proof fn byte_fits_its_lane(size: Int, offset: Int, stripe_size: Int, lanes: Int) {
  spec whole = size / stripe_size
  spec lane = lane_of(offset, stripe_size, lanes)
  spec past_full_rounds = offset_in_lane(offset, stripe_size, lanes) - whole / lanes * stripe_size

  require 0 <= offset < size, stripe_size >= 1, lanes >= 1

  claim if lane < whole % lanes { past_full_rounds < stripe_size }
  claim if lane == whole % lanes { past_full_rounds < size % stripe_size }
  claim if lane > whole % lanes { past_full_rounds < 0 }

  stripe = offset / stripe_size
  prove stripe <= whole
  prove stripe / lanes <= whole / lanes
  prove if stripe / lanes < whole / lanes { past_full_rounds < 0 }
}
