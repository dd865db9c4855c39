expect lane_sizes(1000, 100, 4) == [300, 300, 200, 200]
expect lane_sizes(150, 100, 4) == [100, 50]
expect lane_sizes(0, 100, 4) == [0]
expect lane_sizes(1 << 56, Int.max_value(), 256) == [1 << 56]

test "every small block matches dealing its bytes out one at a time" {
  stripe_size = each(1..6)
  max_lanes = each(1..5)
  for size in 1..50 {
    sizes = lane_sizes(size, stripe_size, max_lanes)
    var dealt = List.filled(max_lanes, 0), lane = 0, left_in_stripe: Int = stripe_size
    for at in 0..size {
      expect position(at, stripe_size, sizes.size)
        == Position { lane, offset: dealt[lane], left_in_stripe }

      dealt[lane] += 1
      left_in_stripe -= 1
      if left_in_stripe == 0 {
        (lane, left_in_stripe) = ((lane + 1) % max_lanes, stripe_size)
      }
    }

    expect sizes.map(bytes => Int(bytes)) == dealt.filter(bytes => bytes > 0)
    expect sizes.reversed().is_sorted()
  }
}
