// Worked cases of making room. A line costs 20 to shift, and 30 to move.

import nearmem { Shift }
import ./drawings { drawn, drawn_on, flat_nodes }

test "making room slides the stretch with the fewest lines in use, and a quote only prices it" {
  (size, after, bytes, cost) = each(
    (0, ".AAA.B.C.", 0, 0),
    (64, ".AAA.B.C.", 0, 0),
    (128, ".AAAB..C.", 64, 20),
    (129, ".AAABC...", 128, 40),
    (256, "AAABC....", 320, 100),
  )

  var node = drawn([".AAA.B.C."])
  expect node.memory.quote_room(size, 0) == Shift { bytes, cost }
  expect node.drawing() == [".AAA.B.C."] and node.shifted() == [0]
  expect node.memory.make_room(size, 0) == Shift { bytes, cost }
  expect node.drawing() == [after] and node.shifted() == [bytes]
}

test "room can't be made from too few free lines, or on a node that isn't there" {
  var node = drawn([".AAA.B.C."])
  (size, unknown) = each((257, 1), (1 << 56, -1))
  expect node.memory.quote_room(size, 0) fails :no_room
  expect node.memory.make_room(size, 0) fails :no_room
  expect node.memory.quote_room(64, unknown) fails :no_such_node(unknown)
  expect node.memory.make_room(64, unknown) fails :no_such_node(unknown)
  expect node.drawing() == [".AAA.B.C."] and node.shifted() == [0]
}

test "no stretch crosses a pinned block" {
  var node = drawn([".AAA.B.C."])
  for _ in 0..2 { node.memory.pin(node.block('B')) }
  var other = copy node
  expect other.memory.make_room(128, 0).bytes == 64 and other.drawing() == [".AAA.BC.."]

  expect node.memory.make_room(192, 0) fails :no_room
  expect node.drawing() == [".AAA.B.C."]
  node.memory.unpin(node.block('B'))
  expect node.memory.make_room(192, 0).bytes == 128 and node.drawing() == [".AAABC..."]
}

test "a pin holds every part of a striped block" {
  var nodes = drawn(["A..", "B.."])
  nodes.blocks['S'] = nodes.memory.allocate_striped(128, [0, 1], stripe_size: 64)
  for letter in "AB".bytes { nodes.free(letter) }
  nodes.memory.pin(nodes.block('S'))
  for node in 0..2 { expect nodes.memory.make_room(128, node) fails :no_room }
  nodes.memory.unpin(nodes.block('S'))
  for node in 0..2 { _ = nodes.memory.make_room(128, node) }
  expect nodes.drawing() == ["S..", "S.."]
}

test "a shifted block keeps its counts" {
  var nodes = drawn([".A.", "."])
  nodes.memory.report_use(nodes.block('A'), 1, 1000)
  _ = nodes.memory.make_room(128, 0)
  expect nodes.memory.rebalance().map(move => move.saving) == [10_000]
}

test "a bound request shifts a bound block, if its allowance covers the whole lines" {
  var node = drawn(["....."])
  first = node.memory.allocate_bound(64, 0)
  node.blocks['A'] = node.memory.allocate_bound(150, 0)
  values = List.filled_by(150, at => u8(at + 1))
  node.memory.store(node.block('A'), 0, values)
  node.memory.free(first)

  expect node.memory.allocate_bound(128, 0) fails :no_room
  expect node.memory.allocate_bound(128, 0, allowance: 191) fails :no_room
  expect node.drawing() == [".AAA."]
  node.blocks['D'] = node.memory.allocate_bound(128, 0, allowance: 192)
  expect node.drawing() == ["AAADD"] and node.shifted() == [192]
  expect node.memory.contents(node.block('A')) == values
  expect node.memory.contents(node.block('D')) == List.filled(128, u8(0))
}

test "a preferred request takes the nearest node within its allowance, and then the least shift" {
  before = [".AAA.", ".BB.", ".C.EEE", ".."]
  (allowance, after) = each(
    (0, [".AAA.", ".BB.", ".C.EEE", "DD"]),
    (64, [".AAA.", ".BB.", "CDDEEE", ".."]),
    (128, [".AAA.", ".BB.", "CDDEEE", ".."]),
    (192, ["AAADD", ".BB.", ".C.EEE", ".."]),
  )

  var machine = flat_nodes(before)
  machine[0].costs[3] = 30
  var nodes = drawn_on(machine, before)
  nodes.blocks['D'] = nodes.memory.allocate_preferred(128, 0, allowance)
  expect nodes.drawing().join(" ") == after.join(" ")
}

test "a striped request has its allowance on each node, and shifts nothing unless all of it fits" {
  var nodes = drawn([".A.E", ".BB."])
  expect nodes.memory.allocate_striped(256, [0, 1], stripe_size: 64, allowance: 64) fails :no_room
  expect nodes.drawing() == [".A.E", ".BB."] and nodes.shifted() == [0, 0]

  striped = nodes.memory.allocate_striped(256, [0, 1], stripe_size: 64, allowance: 128)
  nodes.blocks['S'] = striped
  expect nodes.drawing() == ["ASSE", "BBSS"] and nodes.memory.locate(striped).node == 0

  values = List.filled_by(256, at => u8(at))
  nodes.memory.store(striped, 0, values)
  for letter in "AE".bytes { nodes.free(letter) }
  _ = nodes.memory.make_room(128, 0)
  expect nodes.drawing() == ["SS..", "BBSS"] and nodes.memory.contents(striped) == values
}

test "a striped request goes by pressure and not by shifts, and shifts only on the nodes it gets" {
  var nodes = drawn(["..AAA", "", ".B.C.", ".DDD."])
  nodes.blocks['S'] = nodes.memory.allocate_striped(128, [0, 1, 3, 2], allowance: 1000)
  expect nodes.drawing() == ["..AAA", "", "BSSC.", ".DDD."]
}
