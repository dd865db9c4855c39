// Measures the memory that the allocator takes for itself (rules 5 and 6). The measure covers every
// field, including any that's added later, but leaves out the spare capacity of a list.

import bytes
import nearmem { Allocator }
import ./machines { flat_allocator }

// A queue holds up to 16,384 reports or frees. Each takes 4 bytes, and a large report takes 8 more.
const queue_length = 1 << 14

fn footprint(memory: Allocator) -> Int {
  bytes.memory_size(memory) else panic("an allocator can be measured")
}

// The measure rounds a list up as the heap does, so the counts here are powers of two.
fn footprint_with(blocks: Size, nodes: Size) -> Int {
  var memory = flat_allocator(List.filled(nodes, 64 * 4096))
  for _ in 0..blocks {
    block = memory.allocate_preferred(64, 0)
    for worker in 0..nodes { memory.report_use(block, worker, 4 << (nodes - worker)) }
  }

  _ = memory.rebalance()
  footprint(memory)
}

test "a block takes 53 bytes besides the queues, however many nodes use it and however often" {
  nodes = each(2, 32)
  expect footprint_with(2048, nodes) - footprint_with(1024, nodes) == 1024 * 53
}

test "a pin takes a few bytes on each of its block's nodes, until it's unpinned" {
  var memory = flat_allocator([64 * 8192; 2])
  blocks = List.filled_by(4096, _ => memory.allocate_preferred(64, 0))
    + List.filled_by(4096, _ => memory.allocate_striped(128, [0, 1], stripe_size: 64))
  unpinned = footprint(memory)
  for block in blocks { memory.pin(block) }
  expect footprint(memory) - unpinned <= 3 * 4096 * 9
  for block in blocks { memory.unpin(block) }
  expect footprint(memory) == unpinned
}

type Work = bound | preferred | striped | grown | refused | small_report | large_report

fn work_once(edit memory: Allocator, work: Work, turn: Int) {
  size = 64 * (1 + turn % 4)
  match work {
    :bound => memory.free(memory.allocate_bound(size, turn % 2))
    :preferred => memory.free(memory.allocate_preferred(size, turn % 2))
    :striped => memory.free(memory.allocate_striped(size, [0, 1], stripe_size: 64))
    :grown => {
      blocks = [memory.allocate_bound(size, 0), memory.allocate_bound(64, 0)]
      for larger in [size + 64, size + 128, 1024 - size - 64] { _ = memory.grow(blocks[0], larger) }
      for block in blocks { memory.free(block) }
    }
    :refused => expect memory.allocate_striped(1 << 20, [0, 1]) fails :no_room
    :small_report | :large_report => {
      block = memory.allocate_preferred(size, 0)
      memory.report_use(block, 1, if work is :small_report { 1 } else { 1000 })
      memory.free(block)
    }
  }
}

test "steady work takes no more than one queue, and nothing once a rebalance has emptied it" {
  work = each(Work.all)
  var memory = flat_allocator([1024; 2])

  // A slot's generation needs a wider table after 254 blocks.
  for turn in 0..300 { work_once(edit memory, work, turn) }
  _ = memory.rebalance()
  settled = footprint(memory)

  for turn in 0..3 * queue_length {
    work_once(edit memory, work, turn)
    if turn % 100 == 0 {
      expect footprint(memory) - settled <= queue_length * if work is :large_report { 8 } else { 4 }
    }
  }

  _ = memory.rebalance()
  expect footprint(memory) == settled
}

test "blocks that go back and forth take no more memory" {
  var memory = flat_allocator([1024; 2]), settled = 0
  blocks = List.filled_by(4, _ => memory.allocate_preferred(64, 0))
  for period in 1..=1000 {
    for block in blocks { memory.report_use(block, period % 2, 100) }
    expect memory.rebalance().size == 4
    if period == 10 { settled = footprint(memory) }
  }

  expect footprint(memory) == settled
}
