// Worked cases of making room. A line costs 20 to shift, and 30 to move.

import nearmem { Move, Shift }
import ./drawings { drawn, drawn_on, nodes_for }

test "making room slides the stretch with the fewest lines in use, and a quote only prices it" {
  (size, after, bytes, cost) = each(
    (0, ".AAA.B.C.", 0, 0),
    (64, ".AAA.B.C.", 0, 0),
    (128, ".AAAB..C.", 64, 20),
    (129, ".AAABC...", 128, 40),
    (256, "AAABC....", 320, 100),
  )

  var node = drawn([".AAA.B.C."])
  expect node.memory.quote_room(size, 0) == Shift { bytes, cost }
  expect node.drawing() == [".AAA.B.C."] and node.shifted() == [0]
  expect node.memory.make_room(size, 0) == Shift { bytes, cost }
  expect node.drawing() == [after] and node.shifted() == [bytes]
}

test "room can't be made from too few free lines, or on a node that isn't there" {
  var node = drawn([".AAA.B.C."])
  (size, unknown) = each((257, 1), (1 << 56, -1))
  expect node.memory.quote_room(size, 0) fails :no_room
  expect node.memory.make_room(size, 0) fails :no_room
  expect node.memory.quote_room(64, unknown) fails :no_such_node(unknown)
  expect node.memory.make_room(64, unknown) fails :no_such_node(unknown)
  expect node.drawing() == [".AAA.B.C."] and node.shifted() == [0]
}

test "no stretch crosses a pinned block" {
  var node = drawn([".AAA.B.C."])
  for _ in 0..2 { node.memory.pin(node.block('B')) }
  var other = copy node
  expect other.memory.make_room(128, 0).bytes == 64 and other.drawing() == [".AAA.BC.."]

  expect node.memory.make_room(192, 0) fails :no_room
  expect node.drawing() == [".AAA.B.C."]
  node.memory.unpin(node.block('B'))
  expect node.memory.make_room(192, 0).bytes == 128 and node.drawing() == [".AAABC..."]
}

test "a pin holds every part of a striped block" {
  var nodes = drawn(["A..", "B.."])
  nodes.blocks['S'] = nodes.memory.allocate_striped(128, [0, 1], stripe_size: 64)
  for letter in "AB".bytes { nodes.free(letter) }
  nodes.memory.pin(nodes.block('S'))
  for node in 0..2 { expect nodes.memory.make_room(128, node) fails :no_room }
  nodes.memory.unpin(nodes.block('S'))
  for node in 0..2 { _ = nodes.memory.make_room(128, node) }
  expect nodes.drawing() == ["S..", "S.."]
}

test "a freed block's pin doesn't hold the block that takes its lines" {
  var node = drawn([".APPB."])
  node.memory.pin(node.block('P'))
  expect node.memory.quote_room(128, 0) fails :no_room
  node.free('P')
  node.blocks['N'] = node.memory.allocate_bound(128, 0)
  expect node.drawing() == [".ANNB."]
  expect node.memory.quote_room(128, 0) == Shift { bytes: 256, cost: 80 }
}

test "a block that has grown while pinned stops a stretch until it's unpinned" {
  var node = drawn([".A...B."])
  node.memory.pin(node.block('A'))
  expect node.grow('A', 128) == Shift { bytes: 0, cost: 0 } and node.drawing() == [".AA..B."]
  expect node.memory.quote_room(192, 0) == Shift { bytes: 64, cost: 20 }
  expect node.memory.quote_room(256, 0) fails :no_room
  node.memory.unpin(node.block('A'))
  expect node.memory.quote_room(256, 0) == Shift { bytes: 192, cost: 60 }
}

test "a shifted block keeps its counts" {
  var nodes = drawn([".A.", "."])
  nodes.memory.report_use(nodes.block('A'), 1, 1000)
  _ = nodes.memory.make_room(128, 0)
  expect nodes.memory.rebalance().map(move => move.saving) == [10_000]
}

test "a bound request shifts a bound block, if its allowance covers the whole lines" {
  var node = drawn(["....."])
  first = node.memory.allocate_bound(64, 0)
  node.blocks['A'] = node.memory.allocate_bound(150, 0)
  values = List.filled_by(150, at => u8(at + 1))
  node.memory.store(node.block('A'), 0, values)
  node.memory.free(first)

  expect node.memory.allocate_bound(128, 0) fails :no_room
  expect node.memory.allocate_bound(128, 0, allowance: 191) fails :no_room
  expect node.drawing() == [".AAA."]
  node.blocks['D'] = node.memory.allocate_bound(128, 0, allowance: 192)
  expect node.drawing() == ["AAADD"] and node.shifted() == [192]
  expect node.memory.contents(node.block('A')) == values
  expect node.memory.contents(node.block('D')) == List.filled(128, u8(0))
}

test "a preferred request takes the nearest node within its allowance, and then the least shift" {
  before = [".AAA.", ".BB.", ".C.EEE", ".."]
  (allowance, after) = each(
    (0, [".AAA.", ".BB.", ".C.EEE", "DD"]),
    (64, [".AAA.", ".BB.", "CDDEEE", ".."]),
    (128, [".AAA.", ".BB.", "CDDEEE", ".."]),
    (192, ["AAADD", ".BB.", ".C.EEE", ".."]),
  )

  var machine = nodes_for(before)
  machine[0].costs[3] = 30
  var nodes = drawn_on(machine, before)
  nodes.blocks['D'] = nodes.memory.allocate_preferred(128, 0, allowance)
  expect nodes.drawing().join(" ") == after.join(" ")
}

test "an allowance that can't shift a line leaves a preferred request to go by pressure" {
  (allowance, after) =
    each((0, [".A.", "B..", "CNN."]), (63, [".A.", "B..", "CNN."]), (64, ["ANN", "B..", "C..."]))

  var nodes = drawn([".A.", "B..", "C..."])
  nodes.blocks['N'] = nodes.memory.allocate_preferred(128, 0, allowance)
  expect nodes.drawing().join(" ") == after.join(" ")
}

test "equally near fallbacks go by bytes shifted, then by pressure, and then by number" {
  (before, home) = each(
    (["X", ".A.B.", "CCCCC.."], 2),
    (["X", ".A.BB", ".C.D."], 2),
    (["X", ".A.B.", ".C.DD"], 1),
    (["X", ".A.BB", ".C.DD"], 1),
  )

  var nodes = drawn(before)
  expect nodes.memory.locate(nodes.memory.allocate_preferred(128, 0, allowance: 64)).node == home
}

test "a striped request has its allowance on each node, and shifts nothing unless all of it fits" {
  var nodes = drawn([".A.E", ".BB."])
  expect nodes.memory.allocate_striped(256, [0, 1], stripe_size: 64, allowance: 64) fails :no_room
  expect nodes.drawing() == [".A.E", ".BB."] and nodes.shifted() == [0, 0]

  striped = nodes.memory.allocate_striped(256, [0, 1], stripe_size: 64, allowance: 128)
  nodes.blocks['S'] = striped
  expect nodes.drawing() == ["ASSE", "BBSS"] and nodes.memory.locate(striped).node == 0

  values = List.filled_by(256, at => u8(at))
  nodes.memory.store(striped, 0, values)
  for letter in "AE".bytes { nodes.free(letter) }
  _ = nodes.memory.make_room(128, 0)
  expect nodes.drawing() == ["SS..", "BBSS"] and nodes.memory.contents(striped) == values
}

test "a striped request goes by pressure and not by shifts, and shifts only on the nodes it gets" {
  var nodes = drawn(["..AAA", "", ".B.C.", ".DDD."])
  nodes.blocks['S'] = nodes.memory.allocate_striped(128, [0, 1, 3, 2], allowance: 1000)
  expect nodes.drawing() == ["..AAA", "", "BSSC.", ".DDD."]
}

test "each part of a striped block shifts only what its own size needs" {
  var nodes = drawn([".A.B..", ".C.D.EEE"])
  nodes.blocks['S'] = nodes.memory.allocate_striped(384, [0, 1], stripe_size: 256, allowance: 128)
  expect nodes.drawing() == ["ABSSSS", "CSSD.EEE"] and nodes.shifted() == [128, 64]
}

test "a rebalance shifts for a move that repays its copy and its shifts" {
  var nodes = drawn(["XX", ".AAA."])
  nodes.report('X', worker: 1, uses: 13)
  expect nodes.memory.rebalance(allowance: 192) == [
    Move { handle: nodes.block('X'), from: 0, to: 1, saving: 130, copy_cost: 60, shift_cost: 60 },
  ]
  expect nodes.drawing() == ["..", "AAAXX"] and nodes.shifted() == [0, 192]
}

test "a rebalance doesn't shift past its allowance, for too small a saving, or through a pin" {
  (allowance, uses, is_pinned) = each((191, 13, false), (192, 12, false), (192, 13, true))
  var nodes = drawn(["XX", ".AAA."])
  nodes.report('X', worker: 1, uses)
  if is_pinned { nodes.memory.pin(nodes.block('A')) }
  expect nodes.memory.rebalance(allowance).is_empty()
  expect nodes.drawing() == ["XX", ".AAA."] and nodes.shifted() == [0, 0]
}

test "moves that need shifts come last, and share one allowance" {
  (allowance, count, after) = each((128, 3, "AXXBBCYY"), (127, 2, "AXXBB.C."), (0, 1, ".A.BB.C."))
  var nodes = drawn(["XXYYZ", ".A.BB.C.", "."])
  nodes.report('X', worker: 1, uses: 1000)
  nodes.report('Y', worker: 1, uses: 500)
  nodes.report('Z', worker: 2, uses: 4)
  all = [
    Move { handle: nodes.block('Z'), from: 0, to: 2, saving: 40, copy_cost: 30, shift_cost: 0 },
    Move {
      handle: nodes.block('X'),
      from: 0,
      to: 1,
      saving: 10_000,
      copy_cost: 60,
      shift_cost: 20,
    },
    Move { handle: nodes.block('Y'), from: 0, to: 1, saving: 5000, copy_cost: 60, shift_cost: 20 },
  ]

  expect nodes.memory.rebalance(allowance) == all[..count] and nodes.drawing()[1] == after
}

test "a smaller gain wins if it needs a cheaper shift" {
  var nodes = drawn(["XX", ".AAA.", ".B.CCC"])
  nodes.report('X', worker: 1, uses: 103)
  nodes.report('X', worker: 2, uses: 100)
  expect nodes.memory.rebalance(allowance: 192).map(move => (move.to, move.shift_cost)) == [(2, 20)]
}

test "an allowance that can't shift a line still gives a third turn" {
  (allowance, after) = each((0, "A.BCD"), (1, ".ABCD"))
  var nodes = drawn(["A", "B", "C", "D", "."])
  for at, letter in "ABCD".bytes { nodes.report(letter, worker: at + 1, uses: 1000 - at) }
  _ = nodes.memory.rebalance(allowance)
  expect nodes.drawing().join("") == after
}

// X's move leaves room on node 0 for Y, and Y's leaves room on node 1 for Z. Each needs a shift
// too.
test "a third turn uses the lines that its own moves have freed" {
  (allowance, is_pinned, count, after) = each(
    (256, false, 3, ["ABYYYY.....", "CXXDEZZZZZ"]),
    (255, false, 2, ["ABYYYYZZZZZ", "CXXD....E."]),
    (256, true, 2, ["ABYYYYZZZZZ", "CXXD....E."]),
  )

  var nodes = drawn(["XXA.B.ZZZZZ", ".C.DYYYYE."])
  nodes.report('X', worker: 1, uses: 3000)
  nodes.report('Y', worker: 0, uses: 2000)
  nodes.report('Z', worker: 1, uses: 1000)
  if is_pinned { nodes.memory.pin(nodes.block('E')) }
  (x, y, z) = (nodes.block('X'), nodes.block('Y'), nodes.block('Z'))
  all = [
    Move { handle: x, from: 0, to: 1, saving: 30_000, copy_cost: 60, shift_cost: 20 },
    Move { handle: y, from: 1, to: 0, saving: 20_000, copy_cost: 120, shift_cost: 40 },
    Move { handle: z, from: 0, to: 1, saving: 10_000, copy_cost: 150, shift_cost: 20 },
  ]

  expect nodes.memory.rebalance(allowance) == all[..count]
  expect nodes.drawing().join(" ") == after.join(" ")
}
