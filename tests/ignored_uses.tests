// Checks that reports on bound and striped blocks change no answer (rule 15). Blocks can only
// affect each other's counts once they have billions of uses, and so share the room for sums.

import nearmem { Allocator, Handle, Move, Node }

const billions = 5_000_000_000

fn eight_nodes() -> Allocator {
  Allocator.new(List.filled_by(8, worker => Node {
    size: 1 << 20,
    costs: List.filled_by(8, home => if home == worker { 10 } else { 20 }),
  }))
}

fn Allocator.allocate_fixed(edit self, is_striped: Bool) -> Handle {
  if is_striped { @allocate_striped(128, [0, 1], stripe_size: 64) } else { @allocate_bound(64, 0) }
}

test "reports on bound or striped blocks don't stop a close move" {
  set_time_limit(120s)
  is_striped = each(false, true)
  var memory = eight_nodes()
  block = memory.allocate_preferred(4096, 0)
  others = List.filled_by(512, _ => memory.allocate_fixed(is_striped))
  for worker in 0..2 { memory.report_use(block, worker, billions) }
  for other in others { memory.report_use(other, 0, billions) }
  for _ in 0..1000 {
    memory.report_use(block, 1)
    for other in others {
      for worker in 0..8 { memory.report_use(other, worker) }
    }
  }

  expect memory.rebalance()
    == [Move { handle: block, from: 0, to: 1, saving: 9960, copy_cost: 1920 }]
}

test "a report on a bound or striped block still needs a known worker and a live handle" {
  var memory = eight_nodes()
  block = memory.allocate_fixed(is_striped: each(false, true))
  expect memory.report_use(block, 8) fails :no_such_node(8)
  memory.free(block)
  expect memory.report_use(block, 0) fails :stale_handle
}
