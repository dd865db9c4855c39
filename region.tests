import ./free_runs { Run }
import ./machine { lines_for }

fn Region.contents(self, block: Block) -> List<u8> {
  var bytes = List.filled(block.size(), u8(0xdd))
  @read(block, 0, edit bytes)
  bytes
}

test "what an earlier block left is never seen, before a move or after it" {
  size = each(0, 1, 64, 511, 512, 513, 1024, 4096, 4097, 8192, 20_001)
  offset = each(0, size / 2, max(size - 1, 0), size)
  count = min(each(0, 1, 300, 1500), size - offset)

  var region = Region.new([1000])
  region.bytes.fill(0xee)
  lines = u32(lines_for(size))
  var first = Block.new(:preferred, 0, Run { start: 0, lines, number: 1 }, size)
  var second = Block.new(:preferred, 0, Run { start: lines, lines, number: 2 }, size)
  var expected = List.filled(size, u8(0))
  expect region.contents(first) == expected

  expected[offset..offset + count].fill(7)
  region.write(edit first, offset, expected[offset..offset + count])
  expect region.contents(first) == expected
  expect region.bytes[region.address_of(second)..].all(byte => byte == 0xee)

  region.copy_block(first, edit second)
  expect region.contents(second) == expected
}

fn block_at(start: u32, size: Size) -> Block {
  Block.new(:preferred, 0, Run { start, lines: u32(lines_for(size)), number: 1 }, size)
}

fn dirty_region() -> Region {
  var region = Region.new([2000])
  region.bytes.fill(0xee)
  region
}

test "nor is it seen once a block has grown, where it was, over its old lines or elsewhere" {
  size = each(0, 1, 100, 512, 513, 4096, 4097, 8192)
  larger = size + each(1, 64, 600, 40_000)
  stored = each(0b0, 0b1, 0b1000_0000, 0b0010_0110, 0b1111_1111)  // A bit for each eighth.

  var region = dirty_region(), expected = List.filled(larger, u8(0))
  var block = block_at(1, size), grown = block_at(each(1, 0, 1000), larger)
  region.write(edit block, 0, [])
  for eighth in 0..8 {
    offset = (eighth + 1) * size / 8 - 1
    if offset < 0 or (stored >> eighth) & 1 == 0 { continue }
    expected[offset] = u8(eighth + 1)
    region.write(edit block, offset, [expected[offset]])
  }

  before = copy region.bytes
  region.grow_block(block, edit grown)
  expect region.contents(grown) == expected

  expected[larger - 1] = 9
  region.write(edit grown, larger - 1, [9])
  expect region.contents(grown) == expected

  start = region.address_of(grown)
  end = start + Int(grown.lines) * line_size
  expect region.bytes[..start] == before[..start] and region.bytes[end..] == before[end..]
}

test "growing clears only the parts that have something written in them" {
  var region = dirty_region(), block = block_at(0, 8192), grown = block_at(0, 16_384)
  region.write(edit block, 0, [7])
  region.grow_block(block, edit grown)
  expect region.bytes[2048..].all(byte => byte == 0xee)
}
