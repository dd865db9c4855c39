// Worked cases of growing a block. A line costs 20 to shift, and 30 to move.

import nearmem { Move, Shift }
import ./drawings { Drawn, drawn }
import ./machines { flat_allocator }

const in_place = Shift { bytes: 0, cost: 0 }

fn padded(values: [u8], size: Size) -> List<u8> { values + List.filled(size - values.size, u8(0)) }

// Draws `AA..B`, where A holds the values 1 to 100.
fn hundred_bytes() -> Drawn {
  var node = drawn(["....B"])
  node.blocks['A'] = node.memory.allocate_preferred(100, 0)
  node.memory.store(node.block('A'), 0, List.filled_by(100, at => u8(at + 1)))
  node
}

test "a block grows where it is, within its own lines or into the free ones after it" {
  (size, after) = each((100, "AA..B"), (128, "AA..B"), (129, "AAA.B"), (256, "AAAAB"))
  var node = hundred_bytes()
  expect node.grow('A', size) == in_place
  expect node.drawing() == [after] and node.shifted() == [0]
  expect node.contents('A') == padded(List.filled_by(100, at => u8(at + 1)), size)
}

test "a block that has no room keeps its size" {
  var node = hundred_bytes()
  expect node.grow('A', each(257, (1 << 38) + 192, 1 << 56)) fails :no_room
  expect node.drawing() == ["AA..B"] and node.contents('A') == List.filled_by(100, at => u8(at + 1))
}

test "otherwise it shifts to the shortest run that holds it" {
  (size, after) = each((128, ".B...CAA"), (192, ".BAAAC.."))
  var node = drawn(["AB...C.."])
  expect node.grow('A', size) == Shift { bytes: 64, cost: 20 }
  expect node.drawing() == [after] and node.shifted() == [64]
}

test "no other block shifts to make room for it" {
  var node = drawn(["AB...C.."])
  expect node.grow('A', 193) fails :no_room
  expect node.drawing() == ["AB...C.."] and node.shifted() == [0]
}

test "a bound block can shift over its own lines, but only if it can't grow where it is" {
  (size, after, bytes, cost) = each((192, ".AAAB", 0, 0), (256, "AAAAB", 128, 40))
  var node = drawn(["C...B"])
  values = List.filled_by(128, at => u8(at))
  node.blocks['A'] = node.memory.allocate_bound(128, 0)
  node.memory.store(node.block('A'), 0, values)
  node.free('C')
  expect node.drawing() == [".AA.B"]

  expect node.grow('A', size) == Shift { bytes, cost }
  expect node.drawing() == [after] and node.shifted() == [bytes]
  expect node.contents('A') == padded(values, size)
}

test "its own lines, with the free ones around them, are taken only if they're the shortest run" {
  (before, after) =
    each(("..A.B...", "....BAAA"), (".A.B....", "AAAB...."), ("...B.A..", "...B.AAA"))

  var node = drawn([before])
  _ = node.grow('A', 192)
  expect node.drawing() == [after]
}

test "a block that shifts as it grows keeps its counts" {
  var nodes = drawn([".X", ".."])
  nodes.memory.report_use(nodes.block('X'), 1, 7)
  expect nodes.grow('X', 128).bytes == 64
  expect nodes.memory.rebalance().map(move => (move.saving, move.copy_cost)) == [(70, 60)]
}

test "a block never grows onto another node" {
  var nodes = drawn(["AB", "...."])
  expect nodes.grow(each('A', 'B'), 128) fails :no_room
  expect nodes.drawing() == ["AB", "...."] and nodes.shifted() == [0, 0]
}

test "a block needs no room for a second copy of itself" {
  var memory = flat_allocator([1 << 20])
  block = memory.allocate_preferred(600 << 10, 0)
  expect memory.grow(block, 601 << 10) == in_place and memory.size_of(block) == 601 << 10
}

test "the new bytes are zeros, whatever an earlier block left there" {
  var memory = flat_allocator([1 << 20])
  earlier = memory.allocate_preferred(1 << 20, 0)
  memory.store(earlier, 0, List.filled(1 << 20, u8(255)))
  memory.free(earlier)

  block = memory.allocate_preferred(5000, 0)
  memory.store(block, 4999, [7])
  expect memory.store(block, 5000, [8]) fails :out_of_bounds
  for size in [5001, 70_000, 1 << 20] {
    expect memory.grow(block, size) == in_place
    expect memory.contents(block) == padded(List.filled(4999, u8(0)) + [7], size)
  }

  memory.store(block, 5000, [8])
  expect memory.contents(block)[4998..5002] == [0, 7, 8, 0]
}

test "a grown block keeps its counts, and its move is priced by its new size" {
  uses = each(6, 7)
  var nodes = drawn(["X.", ".."])
  nodes.memory.report_use(nodes.block('X'), 1, uses)
  expect nodes.grow('X', 128) == in_place
  move = Move { handle: nodes.block('X'), from: 0, to: 1, saving: 70, copy_cost: 60 }
  expect nodes.memory.rebalance() == if uses == 7 { [move] } else { [] }
  expect nodes.drawing() == if uses == 7 { ["..", "XX"] } else { ["XX", ".."] }
}

test "a bound block is still bound once it has grown" {
  var nodes = drawn(["..", ".."])
  nodes.blocks['X'] = nodes.memory.allocate_bound(64, 0)
  nodes.memory.report_use(nodes.block('X'), 1, 1000)
  expect nodes.grow('X', 128) == in_place
  expect nodes.memory.rebalance().is_empty() and nodes.drawing() == ["XX", ".."]
}

test "a striped block, a smaller size and a freed handle each get their own refusal" {
  var nodes = drawn(["AA...", "...."])
  nodes.blocks['S'] = nodes.memory.allocate_striped(128, [0, 1], stripe_size: 64)
  for size in [256, 128, 64] { expect nodes.grow('S', size) fails :striped_block }
  expect nodes.grow('A', 127) fails :smaller_size
  expect nodes.drawing() == ["AAS..", "S..."]
  expect nodes.contents('A').size == 128 and nodes.contents('S').size == 128

  freed = nodes.block('A')
  nodes.free('A')
  expect nodes.memory.grow(freed, 64) fails :stale_handle
  expect nodes.drawing() == ["..S..", "S..."] and nodes.shifted() == [0, 0]
}

test "a pinned block grows where it is, and stays pinned" {
  var node = drawn([".A.."])
  node.memory.pin(node.block('A'))
  expect node.grow('A', 128) == in_place and node.memory.is_pinned(node.block('A'))
  expect node.memory.make_room(128, 0) fails :no_room
  expect node.drawing() == [".AA."]
}

test "a pinned block grows up to the next block" {
  var node = drawn(["A.B"])
  node.memory.pin(node.block('A'))
  expect node.grow('A', 128) == in_place and node.memory.is_pinned(node.block('A'))
  expect node.drawing() == ["AAB"]
}

test "a pinned block never shifts to grow, and its refusal says whether unpinning would help" {
  (before, after) = each((".AB", "AAB"), ("AB..", ".BAA"))
  var node = drawn([before])
  node.memory.pin(node.block('A'))
  expect node.grow('A', 128) fails :pinned_block
  expect node.grow('A', 129) fails :no_room
  expect node.drawing() == [before] and node.shifted() == [0]
  expect node.memory.is_pinned(node.block('A')) and node.contents('A').size == 64
  node.memory.unpin(node.block('A'))
  expect node.grow('A', 128) == Shift { bytes: 64, cost: 20 }
  expect node.drawing() == [after]
}

test "the other refusals come before the one for a pin" {
  var nodes = drawn([".AB", "...", "..."])
  nodes.blocks['S'] = nodes.memory.allocate_striped(128, [1, 2], stripe_size: 64)
  for letter in "AS".bytes { nodes.memory.pin(nodes.block(letter)) }
  expect nodes.grow('S', 256) fails :striped_block
  expect nodes.grow('A', 63) fails :smaller_size
  expect nodes.grow('A', 64) == in_place

  freed = nodes.block('A')
  nodes.free('A')
  expect nodes.memory.grow(freed, 128) fails :stale_handle
}

test "an empty block grows a line at a time until it fills a node of 64 MiB" {
  set_time_limit(120s)
  var memory = flat_allocator([64 << 20]), line = [u8(0); 64]
  block = memory.allocate_preferred(0, 0)
  for number in 0..1 << 20 {
    expect memory.grow(block, (number + 1) * 64) == in_place
    line[..8].copy_from(u64(number + 1).le_bytes())
    memory.store(block, number * 64, line)
  }

  expect memory.stats()[0].used == 64 << 20 and memory.stats()[0].shifted == 0
  bytes = memory.contents(block)
  for number in 0..1 << 20 {
    line[..8].copy_from(u64(number + 1).le_bytes())
    expect bytes[number * 64..(number + 1) * 64] == line
  }
}
