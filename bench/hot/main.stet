// Reports hundreds of millions of uses of one block, one at a time, and prints where it ends up.

import /tests/machines { flat_allocator }

fn home_with_one_user() -> Int {
  var memory = flat_allocator([64; 8])
  block = memory.allocate_preferred(64, 0)
  memory.report_use(block, 7, 1 << 32)
  for _ in 0..1 << 28 { memory.report_use(block, 7) }
  _ = memory.rebalance()
  memory.locate(block).node
}

fn home_after_sharing() -> Int {
  var memory = flat_allocator([64; 8])
  block = memory.allocate_preferred(64, 0)
  for worker in 0..5 { memory.report_use(block, worker, 70_000_000) }
  for _ in 0..3 {
    for _ in 0..40_000_000 { memory.report_use(block, 7) }
    _ = memory.rebalance()
  }

  memory.locate(block).node
}

fn main() {
  Console.print("used only by node 7: on node {home_with_one_user()}")
  Console.print("shared, and then used only by node 7: on node {home_after_sharing()}")
}
