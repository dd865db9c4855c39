import ./free_runs { Run }
import ./machine { lines_for }

fn Region.contents(self, block: Block) -> List<u8> {
  var bytes = List.filled(block.size(), u8(0xdd))
  @read(block, 0, edit bytes)
  bytes
}

test "what an earlier block left is never seen, before a move or after it" {
  size = each(0, 1, 64, 511, 512, 513, 1024, 4096, 4097, 8192, 20_001)
  offset = each(0, size / 2, max(size - 1, 0), size)
  count = min(each(0, 1, 300, 1500), size - offset)

  var region = Region.new([1000])
  region.bytes.fill(0xee)
  lines = u32(lines_for(size))
  var first = Block.new(:movable, 0, Run { start: 0, lines, number: 1 }, size)
  var second = Block.new(:movable, 0, Run { start: lines, lines, number: 2 }, size)
  var expected = List.filled(size, u8(0))
  expect region.contents(first) == expected

  expected[offset..offset + count].fill(7)
  region.write(edit first, offset, expected[offset..offset + count])
  expect region.contents(first) == expected
  expect region.bytes[region.address_of(second)..].all(byte => byte == 0xee)

  region.copy_block(first, edit second)
  expect region.contents(second) == expected
}
