test "a steady turnover of lanes needs no more holders" {
  var arena = Arena.new([100])
  for _ in 0..1000 {
    lane = arena.add_lane()
    expect lane.id == 1
    arena.reserve(lane, :bound, 0, 400)
    arena.release(lane)
  }
}
