// Checks what a pin does to its own block.

import nearmem { Allocator, Handle, Move }
import ./machines { flat_allocator }

type Request = bound | preferred | striped

fn Allocator.allocate(edit self, request: Request) -> Handle {
  match request {
    :bound => @allocate_bound(64, 0)
    :preferred => @allocate_preferred(64, 0)
    :striped => @allocate_striped(128, [0, 1], stripe_size: 64)
  }
}

test "any block can be pinned, and pins don't nest" {
  var memory = flat_allocator([64, 64])
  block = memory.allocate(each(Request.all))
  expect not memory.is_pinned(block)
  for _ in 0..2 {
    memory.pin(block)
    expect memory.is_pinned(block)
  }

  for _ in 0..2 {
    memory.unpin(block)
    expect not memory.is_pinned(block)
  }
}

test "a pinned block can be freed, and leaves no pin to the next one" {
  var memory = flat_allocator([64, 64])
  first = memory.allocate(each(Request.all))
  memory.pin(first)
  memory.free(first)
  second = memory.allocate(each(Request.all))
  expect memory.pin(first) fails :stale_handle
  expect not memory.is_pinned(second)
  memory.pin(second)
  expect memory.unpin(first) fails :stale_handle
  expect memory.is_pinned(first) fails :stale_handle
  expect memory.is_pinned(second)
}

test "a pinned block doesn't move, but its uses are counted and halved" {
  var memory = flat_allocator([64, 64])
  block = memory.allocate(:preferred)
  memory.pin(block)
  memory.report_use(block, 1, 1000)
  expect memory.rebalance().is_empty()
  memory.unpin(block)
  expect memory.rebalance() == [Move { handle: block, from: 0, to: 1, saving: 5000, copy_cost: 30 }]
}

test "a bound block is still bound once it's unpinned" {
  var memory = flat_allocator([64, 64])
  block = memory.allocate(:bound)
  memory.pin(block)
  memory.unpin(block)
  memory.report_use(block, 1, 1000)
  expect memory.rebalance().is_empty()
}
