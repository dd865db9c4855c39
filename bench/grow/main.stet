// Times growing blocks, and checks that none was damaged. The argument is the size of the node in
// MiB. Times go to standard error.

import nearmem { Allocator, Handle, Node }

data Damaged { line: Int }

// Adds a line to the block, which has to start as zeros, and stores the line's number in it.
fn add_line(edit memory: Allocator, block: Handle) {
  offset = memory.size_of(block)
  _ = memory.grow(block, offset + 64)
  var line = [u8(0xdd); 64]
  memory.load(block, offset, edit line)
  if line != [0; 64] { fail Damaged { line: offset / 64 } }
  memory.store(block, offset, u64(offset / 64 + 1).le_bytes())
}

fn check_lines(memory: Allocator, block: Handle) {
  var number = [u8(0); 8]
  for line in 0..memory.size_of(block) / 64 {
    memory.load(block, line * 64, edit number)
    if number != u64(line + 1).le_bytes() { fail Damaged { line } }
  }
}

// The blocks start empty, on a node that's full of what an earlier block left. They take turns to
// grow by a line, and in the end they have that many lines between them.
fn time(name: Str, node_size: Size, count: Size, lines: Size) {
  var memory = Allocator.new([Node { size: node_size, costs: [10] }])
  earlier = memory.allocate_bound(node_size, 0)
  for offset in 0..node_size by 4096 { memory.store(earlier, offset, [u8(0xee); 4096]) }
  memory.free(earlier)

  blocks = List.filled_by(count, _ => memory.allocate_preferred(0, 0))
  start = Clock.monotonic()
  for turn in 0..lines { add_line(edit memory, blocks[turn % count]) }
  Log.line("{name}: {(Clock.monotonic() - start).ms()} ms")

  for block in blocks { check_lines(memory, block) }
  node = memory.stats()[0]
  Console.print("{name}: {node.used / 64} lines used, and {node.shifted / 64} shifted")
}

fn main() {
  size = (if Env.args() is [arg] { arg.to_int() else 0 } else { 64 }) << 20
  lines = size / 64
  time("one block", size, count: 1, lines: lines)
  time("two blocks", size, count: 2, lines: lines / 4)
  time("many blocks", size, count: lines / 16, lines: lines / 4)
}
