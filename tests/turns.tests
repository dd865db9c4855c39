// Checks the order in which a rebalance gives blocks their turns, on machines that are nearly full.

import nearmem { Allocator, Handle, Move }
import ./machines { flat_allocator }

// Allocates a preferred block, and reports each node's uses of it.
fn Allocator.used_block(edit self, node: Int, uses: [Size], size: Size = 64) -> Handle {
  block = @allocate_preferred(size, node)
  for worker, count in uses { @report_use(block, worker, count) }
  block
}

fn moved(handle: Handle, from: Int, to: Int, saving: Int) -> Move {
  Move { handle, from, to, saving, copy_cost: 30 }
}

test "a gain on a full node doesn't win a block the last room elsewhere" {
  var memory = flat_allocator([128, 64, 64])
  _ = memory.used_block(0, uses: [0, 10_000, 10])
  b = memory.used_block(0, uses: [0, 0, 1000])
  _ = memory.allocate_bound(64, 1)
  expect memory.rebalance() == [moved(b, 0, 2, saving: 10_000)]
}

test "a block that has to settle for a small gain goes after one with a larger gain" {
  var memory = flat_allocator([128, 64, 128])
  a = memory.used_block(0, uses: [0, 10_000, 10])
  b = memory.used_block(0, uses: [0, 0, 1000])
  _ = memory.allocate_bound(64, 1)
  expect memory.rebalance() == [moved(b, 0, 2, saving: 10_000), moved(a, 0, 2, saving: 100)]
}

test "at its turn, a block takes a node that was full at the start" {
  var memory = flat_allocator([128, 64, 128])
  a = memory.used_block(0, uses: [0, 10_000, 10])
  b = memory.used_block(0, uses: [0, 0, 1000])
  c = memory.used_block(1, uses: [0, 0, 2000])
  expect memory.rebalance() == [
    moved(c, 1, 2, saving: 20_000),
    moved(b, 0, 2, saving: 10_000),
    moved(a, 0, 1, saving: 100_000),
  ]
}

test "blocks whose gains are all on full nodes come last, and the larger gain goes first" {
  var memory = flat_allocator([128, 64, 64])
  _ = memory.used_block(0, uses: [0, 1000, 0])
  b = memory.used_block(0, uses: [0, 5000, 0])
  c = memory.used_block(1, uses: [0, 0, 10])
  expect memory.rebalance() == [moved(c, 1, 2, saving: 100), moved(b, 0, 1, saving: 50_000)]
}

test "a gain on a full node settles a tie" {
  var memory = flat_allocator([128, 64, 64])
  _ = memory.used_block(0, uses: [0, 0, 1000])
  b = memory.used_block(0, uses: [0, 5000, 1000])
  _ = memory.allocate_bound(64, 1)
  expect memory.rebalance() == [moved(b, 0, 2, saving: 10_000)]
}

test "a block that finds no room takes what's left by its second turn" {
  var memory = flat_allocator([64, 64, 64, 64])
  a = memory.used_block(0, uses: [0, 3000, 0, 0])
  b = memory.used_block(1, uses: [0, 0, 2000, 0])
  c = memory.used_block(2, uses: [0, 0, 0, 1000])
  expect memory.rebalance() == [
    moved(c, 2, 3, saving: 10_000),
    moved(b, 1, 2, saving: 20_000),
    moved(a, 0, 1, saving: 30_000),
  ]
}

test "free bytes that aren't together don't win a block the first turn" {
  var memory = flat_allocator([192, 192, 128])
  _ = memory.used_block(0, uses: [0, 10_000, 10], size: 128)
  b = memory.used_block(0, uses: [0, 0, 1000])
  bound = List.filled_by(3, _ => memory.allocate_bound(64, 1))
  for end in [0, 2] { memory.free(bound[end]) }
  expect memory.rebalance() == [moved(b, 0, 2, saving: 10_000)]
}

test "a gain on a node that's too small doesn't settle a tie, which goes to the lowest slot" {
  var memory = flat_allocator([128, 0, 64])
  freed = memory.allocate_preferred(64, 0)
  _ = memory.used_block(0, uses: [0, 5000, 1000])
  memory.free(freed)
  newer = memory.used_block(0, uses: [0, 0, 1000])
  expect memory.rebalance() == [moved(newer, 0, 2, saving: 10_000)]
}

test "a block keeps its turn when the room that earned it has been taken" {
  var memory = flat_allocator([192, 64, 64])
  a = memory.used_block(0, uses: [0, 3000, 0])
  b = memory.used_block(0, uses: [0, 2000, 10])
  _ = memory.used_block(0, uses: [0, 0, 1000])
  expect memory.rebalance() == [moved(a, 0, 1, saving: 30_000), moved(b, 0, 2, saving: 100)]
}

test "the larger gain goes first, even if both are too large for an Int" {
  var memory = flat_allocator([128, 64, 64], remote_cost: 65_535)
  _ = memory.used_block(0, uses: [0, each(0, 1 << 56), 1 << 50])
  b = memory.used_block(0, uses: [0, 0, 1 << 51])
  _ = memory.allocate_bound(64, 1)
  expect memory.rebalance()
    == [Move { handle: b, from: 0, to: 2, saving: Int.max_value(), copy_cost: 65_545 }]
}

test "the larger gain on a full node settles a tie, even if both are too large for an Int" {
  var memory = flat_allocator([128, 64, 64], remote_cost: 65_535)
  _ = memory.used_block(0, uses: [0, 1 << 50, 0])
  b = memory.used_block(0, uses: [0, 1 << 51, 0])
  c = memory.used_block(1, uses: [0, 0, 10])
  expect memory.rebalance().map(move => (move.handle, move.to)) == [(c, 2), (b, 1)]
}
