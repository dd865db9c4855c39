// Times the allocator on a machine of eight nodes, and checks afterward that no block was damaged.
// The argument is the number of blocks, and each node gets 64 bytes for each of them.

import nearmem { Allocator, Handle, Node }
import random { Rng }

const node_count = 8

data Damaged { block: Int }

// Sockets come in pairs, and the other half of a pair is nearer than the rest.
fn machine(node_size: Int) -> Allocator {
  Allocator.new(List.filled_by(node_count, worker => Node {
    size: node_size,
    costs: List.filled_by(node_count, home => {
      if home == worker { 10 } else if home / 2 == worker / 2 { 16 } else { 32 }
    }),
  }))
}

fn print_time(name: Str, count: Int, start: MonotonicTime) {
  micros = (Clock.monotonic() - start).micros()
  Console.print("{name.pad_end(28)}{"{micros * 1000 / count}".pad_start(7)} ns each, of {count}")
}

// Half of the requests prefer node 0, which soon fills, so that fallbacks are timed too.
fn new_block(edit memory: Allocator, edit rng: Rng, number: Int) -> Handle {
  node = if number % 2 == 0 { 0 } else { rng.below(node_count) }
  handle = memory.allocate_preferred(8 + rng.below(505), node)
  memory.store(handle, 0, u64(number).le_bytes())
  handle
}

fn time_small_blocks(count: Int) {
  var rng = random.new(1), blocks = List<Handle>(), start = Clock.monotonic()
  var memory = machine(count * 64)
  for number in 0..count { blocks.push(new_block(edit memory, edit rng, number)) }
  print_time("allocate, in new memory", count, start)

  start = Clock.monotonic()
  for _ in 0..count {
    number = rng.below(count)
    memory.free(blocks[number])
    blocks[number] = new_block(edit memory, edit rng, number)
  }

  print_time("free and allocate, at random", count, start)

  start = Clock.monotonic()
  for _ in 0..count * 10 {
    number = rng.below(count)
    worker = if rng.below(4) == 0 { rng.below(node_count) } else { number / 2 % node_count }
    memory.report_use(blocks[number], worker, 20)
  }

  print_time("report a use, at random", count * 10, start)

  start = Clock.monotonic()
  moves = memory.rebalance()
  print_time("rebalance, for each block", count, start)
  Console.print("  ({moves.size} moved)")

  for number, block in blocks {
    if memory.contents(block).le64(0) != u64(number) { fail Damaged { block: number } }
  }

  start = Clock.monotonic()
  for block in blocks { memory.free(block) }
  print_time("free", count, start)
}

fn time_cached_turnover(count: Int) {
  var rng = random.new(2), memory = machine(1 << 20)
  var blocks = List.filled_by(1000, number => memory.allocate_preferred(64, number % node_count))
  start = Clock.monotonic()
  for turn in 0..count {
    memory.free(blocks[turn % 1000])
    blocks[turn % 1000] = memory.allocate_preferred(1 + rng.below(512), turn % node_count)
  }

  print_time("free and allocate, in cache", count, start)
}

// Bytes that were never written cost nothing to allocate or to move.
fn write_all(edit memory: Allocator, block: Handle) {
  (page, size) = ([u8(1); 4096], memory.size_of(block))
  for offset in 0..size by 4096 { memory.store(block, offset, page.first_items(size - offset)) }
}

// One block takes the whole machine, and then one takes a whole node and moves to another.
fn time_huge_blocks(node_size: Int) {
  var memory = machine(node_size), start = Clock.monotonic()
  stripe_size = 64
  nodes = List.filled_by(node_count, node => node)
  striped = memory.allocate_striped(node_size * node_count, nodes, stripe_size)
  write_all(edit memory, striped)
  memory.free(striped)
  print_time("stripe, for each 4 KiB", (node_size * node_count).ceil_div(4096), start)

  block = memory.allocate_preferred(node_size, 0)
  write_all(edit memory, block)
  memory.store(block, node_size - 3, "end")
  memory.report_use(block, 7, node_size)
  start = Clock.monotonic()
  moves = memory.rebalance()
  print_time("move, for each 4 KiB", node_size.ceil_div(4096), start)
  if moves.size != 1 or not memory.contents(block).ends_with("end") { fail Damaged { block: 0 } }
}

fn main() -> u8 {
  count = if Env.args() is [arg] { arg.to_int() else 0 } else { 1_000_000 }
  if count < 1000 {
    Log.line("the number of blocks must be at least 1000")
    return 2
  }

  time_small_blocks(count)
  time_cached_turnover(count * 10)
  time_huge_blocks(count * 64)
  Console.print("no block was damaged")
  0
}
