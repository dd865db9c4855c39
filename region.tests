import ./neighbors { Neighbors }
import ./pool { Pool }

fn Region.contents(self, block: Block) -> List<u8> {
  var bytes = List.filled(block.size(), u8(0xdd))
  @read(block, 0, edit bytes)
  bytes
}

test "what an earlier block left is never seen, before a move or after it" {
  size = each(0, 1, 64, 511, 512, 513, 1024, 4096, 4097, 8192, 20_001)
  offset = each(0, size / 2, max(size - 1, 0), size)
  count = min(each(0, 1, 300, 1500), size - offset)

  var region = Region.new([1000]), pools = [Pool.new(1000)], map = Neighbors.new()
  holders = [map.add_lane(), map.add_lane()]
  region.bytes.fill(0xee)
  var first = Block.reserve(edit pools, edit map, holders[0], :movable, 0, size)
  var second = Block.reserve(edit pools, edit map, holders[1], :movable, 0, size)
  var expected = List.filled(size, u8(0))
  expect region.contents(first) == expected

  expected[offset..offset + count].fill(7)
  region.write(edit first, offset, expected[offset..offset + count])
  expect region.contents(first) == expected
  expect region.bytes[region.address_of(second)..].all(byte => byte == 0xee)

  region.copy_block(first, edit second)
  expect region.contents(second) == expected
}
