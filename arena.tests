test "a steady turnover of lanes needs no more holders" {
  var arena = Arena.new([100])
  for _ in 0..1000 {
    lane = arena.add_lane()
    expect lane.id == 1
    arena.reserve(lane, :bound, 0, 400)
    arena.release(lane)
  }
}

fn Arena.pinned_lines(self) -> List<List<u32>> { @pins.map(pins => pins.keys()) }

test "a node lists each pinned block once, until it's unpinned or released" {
  var arena = Arena.new([100, 100])
  lanes = [arena.add_lane(), arena.add_lane()]
  for lane in lanes {
    arena.reserve(lane, :bound, 1, 400)
    for _ in 0..2 { arena.set_pinned(lane, true) }
  }

  expect arena.pinned_lines() == [[], [0, 7]]
  for _ in 0..2 { arena.set_pinned(lanes[0], false) }
  expect arena.pinned_lines() == [[], [7]]
  for lane in lanes { arena.release(lane) }
  expect arena.pinned_lines() == [[], []]
}
