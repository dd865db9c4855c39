// Nodes in a row, where each step away costs 10 more.
fn row(sizes: [Int]) -> Allocator {
  Allocator.new(List.filled_by(sizes.size, worker => Node {
    size: sizes[worker],
    costs: List.filled_by(sizes.size, home => 10 + 10 * (worker - home).abs()),
  }))
}

fn Allocator.used(self) -> List<Int> { @stats().map(node => node.used) }

test "a bound block is on its node, and holds what was stored" {
  var memory = row([256, 256])
  block = memory.allocate_bound(5, 1)
  memory.store(block, 1, "abc")
  expect memory.contents(block) == [0, 'a', 'b', 'c', 0]
  expect memory.locate(block, 2) == Location { node: 1, address: 258 }
  expect memory.stats()[1] == NodeStats { size: 256, used: 64, longest_free: 192 }
}

test "a bound request is refused when its node is full, though another has room" {
  var memory = row([128, 1024])
  _ = memory.allocate_bound(65, 0)
  expect memory.allocate_bound(each(0, 1, 1 << 56), 0) fails :no_room
  expect memory.allocate_bound(1, 2) fails :no_such_node(2)
  expect memory.allocate_bound(1, -1) fails :no_such_node(-1)
  expect memory.used() == [128, 0]
}

test "a freed block leaves neither its handle nor its bytes to the next one" {
  var memory = row([64])
  first = memory.allocate_bound(6, 0)
  memory.store(first, 0, "secret")
  memory.free(first)
  second = memory.allocate_bound(6, 0)
  expect memory.contents(second) == [0, 0, 0, 0, 0, 0]
  expect memory.store(first, 0, "x") fails :stale_handle
  expect memory.contents(first) fails :stale_handle
  expect memory.locate(first) fails :stale_handle
  expect memory.free(first) fails :stale_handle
  expect memory.used() == [64]
}

test "nothing is read or written outside a block, even in part" {
  var memory = row([128]), out = [u8(7); 2]
  block = memory.allocate_bound(4, 0)
  offset = each(-1, 3, 4, Int.max_value(), Int.min_value())
  expect memory.store(block, offset, "ab") fails :out_of_bounds
  expect memory.load(block, offset, edit out) fails :out_of_bounds
  expect memory.locate(block, 4) fails :out_of_bounds
  expect memory.contents(block) == [0, 0, 0, 0] and out == [7, 7]
}

test "an empty block has a home" {
  var memory = row([64, 64])
  block = memory.allocate_bound(0, 1)
  expect memory.locate(block).node == 1 and memory.contents(block).is_empty()
}

fn Allocator.preferred_home(edit self, size: Size, node: Int) -> Int {
  @locate(@allocate_preferred(size, node)).node
}

test "preferred requests fill their node, and then the others from near to far" {
  var memory = row([64, 64, 64, 64])
  for home in [3, 2, 1, 0] { expect memory.preferred_home(64, 3) == home }
  expect memory.allocate_preferred(1, 3) fails :no_room
  expect memory.allocate_preferred(1, 4) fails :no_such_node(4)
}

test "of two nodes that are equally near, the one with the smaller fraction in use is chosen" {
  var memory = row([256, 0, 1024])
  _ = memory.allocate_bound(64, 0)
  _ = memory.allocate_bound(192, 2)
  expect memory.preferred_home(64, 1) == 2
  expect memory.preferred_home(64, 1) == 0  // Both were a quarter full.
}

test "free bytes that aren't together don't count as room" {
  var memory = row([192, 128])
  first = memory.allocate_bound(64, 0)
  _ = memory.allocate_bound(64, 0)
  memory.free(first)
  expect memory.preferred_home(128, 0) == 1
}

test "distance is what the preferred node's workers pay, and that node comes first regardless" {
  var memory = Allocator.new([
    Node { size: 64, costs: [50, 30, 20] },
    Node { size: 64, costs: [11, 10, 40] },
    Node { size: 64, costs: [99, 40, 10] },
  ])

  for home in [0, 2, 1] { expect memory.preferred_home(64, 0) == home }
}

test "a striped block takes its nodes in turn, and reads as one run of bytes" {
  var memory = row([256, 256, 256])
  block = memory.allocate_striped(10, [2, 0], stripe_size: 3)
  memory.store(block, 1, "abcdefgh")
  expect memory.contents(block) == "\0abcdefgh\0".bytes
  expect List.filled_by(10, at => memory.locate(block, at).node) == [2, 2, 2, 0, 0, 0, 2, 2, 2, 0]
  expect memory.used() == [64, 0, 64]
  memory.free(block)
  expect memory.used() == [0, 0, 0]
}

test "small striped blocks don't pile up on the first node" {
  var memory = row([1024, 1024, 1024])
  for _ in 0..6 { _ = memory.allocate_striped(64, [0, 1, 2]) }
  expect memory.used() == [128, 128, 128]
}

test "the larger lane goes to the fuller node if it only fits there" {
  var memory = row([64, 256])
  _ = memory.allocate_bound(64, 1)
  _ = memory.allocate_striped(192, [0, 1], stripe_size: 64)
  expect memory.used() == [64, 192]
}

test "a striped request that's refused takes nothing" {
  var memory = row([1024, 64, 1024])
  expect memory.allocate_striped(256, [0, 1], stripe_size: 64) fails :no_room
  expect memory.allocate_striped(1 << 56, [0, 2]) fails :no_room
  expect memory.allocate_striped(64, []) fails :no_nodes
  expect memory.allocate_striped(64, [0, 2, 0]) fails :repeated_node(0)
  expect memory.allocate_striped(64, [0, 3]) fails :no_such_node(3)
  expect memory.allocate_striped(64, [0], stripe_size: 0) fails :bad_stripe_size(0)
  expect memory.used() == [0, 0, 0]
}

test "a striped request with several faults is refused for its nodes, and then for its stripes" {
  var memory = row([64, 64])
  expect memory.allocate_striped(1 << 20, [0, 0, 9], stripe_size: 0) fails :repeated_node(0)
  expect memory.allocate_striped(1 << 20, [9, 0, 0], stripe_size: 0) fails :no_such_node(9)
  expect memory.allocate_striped(1 << 20, [], stripe_size: 0) fails :no_nodes
  expect memory.allocate_striped(1 << 20, [0, 1], stripe_size: 0) fails :bad_stripe_size(0)
}

test "a block follows its worker, with the same handle and contents" {
  var memory = row([256, 256])
  block = memory.allocate_preferred(5, 0)
  memory.store(block, 0, "hello")
  memory.report_use(block, 1, 100)
  expect memory.rebalance() == [Move { handle: block, from: 0, to: 1, saving: 1000, copy_cost: 30 }]
  expect memory.locate(block).node == 1 and memory.contents(block) == "hello".bytes
  expect memory.used() == [0, 64] and memory.rebalance().is_empty()
}

test "bound and striped blocks stay, however much they're used from afar" {
  var memory = row([256, 256, 256])
  for block in [memory.allocate_bound(64, 0), memory.allocate_striped(64, [0, 1])] {
    memory.report_use(block, 2, 1 << 56)
  }

  expect memory.rebalance().is_empty() and memory.used() == [64, 64, 0]
}

test "the last room goes to the block with most to gain, and the other gets the next best" {
  var memory = row([256, 256, 64])
  warm = memory.allocate_preferred(64, 0)
  hot = memory.allocate_preferred(64, 0)
  memory.report_use(warm, 2, 100)
  memory.report_use(hot, 2, 200)
  expect memory.rebalance().map(move => (move.handle, move.to)) == [(hot, 2), (warm, 1)]
}

test "a gain on a node that could never hold the block doesn't win it the last room elsewhere" {
  var memory = Allocator.new([
    Node { size: 256, costs: [10, 20, 40] },
    Node { size: 128, costs: [20, 10, 39] },
    Node { size: each(0, 64), costs: [40, 39, 10] },
  ])

  (far, near) = (memory.allocate_preferred(128, 0), memory.allocate_preferred(128, 0))
  memory.report_use(far, 2, 400)    // On node 1, this saves 400.
  memory.report_use(near, 1, 1000)  // And this saves 10,000.
  expect memory.rebalance().map(move => (move.handle, move.to)) == [(near, 1)]
}

test "a block takes the room that a later move leaves" {
  var memory = row([64, 64, 64])
  hot = memory.allocate_preferred(64, 0)
  warm = memory.allocate_preferred(64, 1)
  memory.report_use(hot, 1, 200)
  memory.report_use(warm, 2, 100)
  expect memory.rebalance().map(move => (move.handle, move.to)) == [(warm, 2), (hot, 1)]
}

test "light use adds up over a few periods, but a trickle never does" {
  var memory = row([1024, 1024]), moved = List<(Int, Handle)>()
  light = memory.allocate_preferred(256, 0)  // It takes 13 uses to repay a copy.
  trickle = memory.allocate_preferred(256, 0)
  for period in 0..100 {
    memory.report_use(light, 1, 8)
    memory.report_use(trickle, 1, 6)
    for move in memory.rebalance() { moved.push((period, move.handle)) }
  }

  expect moved == [(2, light)]
}

test "a block doesn't bounce between workers whose turns are too short to repay a copy" {
  var memory = row([1024, 1024])
  block = memory.allocate_preferred(256, 0)
  for period in 0..100 {
    memory.report_use(block, period % 2, 12)
    expect memory.rebalance().is_empty()
  }
}

test "a new block doesn't inherit a freed one's uses, and an idle one is no longer visited" {
  var memory = row([256, 256])
  first = memory.allocate_preferred(64, 0)
  memory.report_use(first, 1, 1000)
  memory.free(first)
  second = memory.allocate_preferred(64, 0)
  expect memory.report_use(first, 1) fails :stale_handle
  expect memory.report_use(second, 2) fails :no_such_node(2)
  memory.report_use(second, 0)
  expect memory.rebalance().is_empty()
  expect memory.ledger.end_period((slot, _) => u32.of(slot)).is_empty()
}

test "a freed block isn't moved, even if its uses are still on record" {
  var memory = row([256, 256])
  block = memory.allocate_preferred(64, 0)
  memory.free(block)
  memory.ledger.record(block.slot, 1, 1000)
  expect memory.rebalance().is_empty() and memory.used() == [0, 0]
}

test "the last node of the largest machine is reached" {
  set_time_limit(120s)
  var memory = row(List.filled(256, 64))
  block = memory.allocate_preferred(64, 0)
  memory.report_use(block, 255, 10)
  expect memory.rebalance().map(move => move.to) == [255]
}
