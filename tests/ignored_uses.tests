// Checks that reports on bound and striped blocks change no answer (rule 10). Blocks can only
// affect each other's counts once they have billions of uses, and so share the room for sums.

import nearmem { Allocator, Handle, Move }
import random { Rng }
import ./machines { flat_allocator }

const billions = 5_000_000_000
const node_sizes = [1 << 20; 8]

fn Allocator.allocate_fixed(edit self, is_striped: Bool) -> Handle {
  if is_striped { @allocate_striped(128, [0, 1], stripe_size: 64) } else { @allocate_bound(64, 0) }
}

test "reports on bound or striped blocks don't stop a close move" {
  set_time_limit(120s)
  is_striped = each(false, true)
  var memory = flat_allocator(node_sizes)
  block = memory.allocate_preferred(4096, 0)
  others = List.filled_by(512, _ => memory.allocate_fixed(is_striped))
  for worker in 0..2 { memory.report_use(block, worker, billions) }
  for other in others { memory.report_use(other, 0, billions) }
  for _ in 0..1000 {
    memory.report_use(block, 1)
    for other in others {
      for worker in 0..8 { memory.report_use(other, worker) }
    }
  }

  expect memory.rebalance()
    == [Move { handle: block, from: 0, to: 1, saving: 9960, copy_cost: 1920 }]
}

test "a report on a bound or striped block still needs a known worker and a live handle" {
  var memory = flat_allocator(node_sizes)
  block = memory.allocate_fixed(is_striped: each(false, true))
  expect memory.report_use(block, 8) fails :no_such_node(8)
  memory.free(block)
  expect memory.report_use(block, 0) fails :stale_handle
}

test "a preferred block that takes a bound one's place is judged by its own uses alone" {
  uses = each(3, 4)
  var memory = flat_allocator([64, 64])
  bound = memory.allocate_bound(64, 0)
  memory.report_use(bound, 1, 1000)
  memory.free(bound)
  block = memory.allocate_preferred(64, 0)
  memory.report_use(block, 1, uses)
  move = Move { handle: block, from: 0, to: 1, saving: 40, copy_cost: 30 }
  expect memory.rebalance() == if uses == 4 { [move] } else { [] }
}

data Held { handle: Handle, is_preferred: Bool }

// Two allocators that get the same calls, except that `quiet` only hears of preferred blocks' uses.
type Twins { quiet: Allocator, noisy: Allocator, rng: Rng }

// A new block is in heavy use, and a preferred one is a close call between nodes 0 and 1.
fn Twins.add_block(edit self, is_preferred: Bool) -> Held {
  (is_striped, is_pinned) = (@rng.below(2) == 0, @rng.below(8) == 0)
  var handles = List<Handle>()
  for twin in 0..2 {
    edit memory = if twin == 0 { @quiet } else { @noisy }
    handle = if is_preferred {
      memory.allocate_preferred(64, 0)
    } else {
      memory.allocate_fixed(is_striped)
    }

    if is_pinned { memory.pin(handle) }
    handles.push(handle)
  }

  expect handles[0] == handles[1]
  block = Held { handle: handles[0], is_preferred }
  for worker in 0..2 { @report(block, worker, billions) }
  block
}

fn Twins.report(edit self, block: Held, worker: Int, uses: Size) {
  @noisy.report_use(block.handle, worker, uses)
  if block.is_preferred { @quiet.report_use(block.handle, worker, uses) }
}

// Blocks are replaced while their reports are still queued, so a slot changes kind among those.
test "every answer is the same without the reports on bound and striped blocks" (seed: u32) {
  set_time_limit(120s)
  var twins = Twins {
    quiet: flat_allocator(node_sizes),
    noisy: flat_allocator(node_sizes),
    rng: random.new(seed),
  }

  var blocks = List.filled_by(700, at => twins.add_block(is_preferred: at % 10 == 0))
  for _ in 0..2 {
    for _ in 0..2000 {
      at = twins.rng.below(blocks.size)
      if twins.rng.below(20) == 0 {
        twins.quiet.free(blocks[at].handle)
        twins.noisy.free(blocks[at].handle)
        blocks[at] = twins.add_block(is_preferred: twins.rng.below(10) == 0)
      } else if blocks[at].is_preferred {
        twins.report(blocks[at], 1, 1 + twins.rng.below(100))
      } else {
        for worker in 0..8 { twins.report(blocks[at], worker, 1 + twins.rng.below(300)) }
      }
    }

    made = twins.quiet.rebalance()
    expect not made.is_empty() and twins.noisy.rebalance() == made
  }
}
