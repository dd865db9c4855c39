// The machine that most tests and benchmarks run on. It's flat: a use costs 10 on the worker's own
// node, and the same on every other, which is 20 by default.
//
// This isn't a .tests file, since a benchmark couldn't import one.

import nearmem { Allocator, Node }

pub fn flat_costs(count: Size, remote_cost: Int = 20) -> List<List<Int>> {
  List.filled_by(count, worker => {
    List.filled_by(count, home => if home == worker { 10 } else { remote_cost })
  })
}

// The sizes are in bytes, with one for each node.
pub fn flat_nodes(sizes: [Int], remote_cost: Int = 20) -> List<Node> {
  costs = flat_costs(sizes.size, remote_cost)
  List.filled_by(sizes.size, node => Node { size: sizes[node], costs: costs[node] })
}

pub fn flat_allocator(sizes: [Int], remote_cost: Int = 20) -> Allocator {
  Allocator.new(flat_nodes(sizes, remote_cost))
}
