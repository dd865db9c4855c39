// Describes the simulated machine: how much memory each node has, and what it costs to reach.

import sorted
import ./usage { counters, is_round_bound, nodes_per_round, round_bound }

// Memory is handed out, and costs are counted, in cache lines of this many bytes.
pub const line_size = 64

// A block's counters name a node in one byte, and a pool numbers its lines in 32 bits.
pub const max_nodes = 256
pub const max_node_size = 0xffff_ffff * line_size

// A cost is kept in 16 bits.
pub const max_cost = 65_535

// One socket, with its workers and its memory.
pub data Node {
  size: Int,  // In bytes, and a whole number of lines. It's 0 for a socket that has no memory.
  costs: List<Int>,  // What a worker here pays to use one line on each node, from 0 to 65,535.
}

// The number in each case but the first is the node's.
pub type BadMachine = node_count(Int) | node_size(Int) | cost_count(Int) | cost_range(Int)

BadMachine is Shown {
  fn text(self) -> Text {
    match self {
      :node_count(count) => "a machine has 1 to {max_nodes} nodes, and not {count}"
      :node_size(node) => "node {node}'s size must be a multiple of {line_size}, under 256 GiB"
      :cost_count(node) => "node {node} must have one cost for each node"
      :cost_range(node) => "node {node}'s costs must be from 0 to 65535"
    }
  }
}

pub type Machine {
  pub readonly capacities: List<u32>,  // In lines.
  costs: List<List<u16>>,
  least_round_savings: List<List<i32>>,
  pub readonly best_cases: List<BestCase>,  // For each node that a block might leave.
}
  claim @costs.size == @capacities.size and every row in @costs { row.size == @costs.size }
  claim @least_round_savings.size == @costs.size and every row in @least_round_savings {
    row.size == @costs.size and every saving in row { saving <= 0 }
  }
  claim every from, row in @least_round_savings {
    every to, saving in row { is_round_bound(saving, savings_of(@costs, from, to)) }
  }
  claim @best_cases.size == @costs.size
    and every from, best in @best_cases { is_best_case(best, @costs, from) }

// No move away from a node does better than this, wherever it goes.
pub data BestCase {
  use_savings: List<u16>,  // For one use by each worker.
  line_cost: u32,          // For copying one line.
}

pub spec fn Machine.cost_or_zero(self, worker: Int, home: Int) -> Int {
  @costs.get(worker)?.get(home) else 0
}

// What a move saves on one use by each worker.
pub spec fn Machine.savings(self, from: Int, to: Int) -> [Int] { savings_of(@costs, from, to) }

spec fn savings_of(costs: [List<u16>], from: Int, to: Int) -> [Int] {
  costs.map(row => Int(row.get(from) else 0) - Int(row.get(to) else 0))
}

pub spec fn is_best_case(best: BestCase, costs: [List<u16>], from: Int) -> Bool {
  best.use_savings.size >= costs.size and every worker, row in costs {
    0 <= from < row.size
      and worker < row.size
      and (every cost in row { row[from] - cost <= best.use_savings[worker] })
      and (worker == from or best.line_cost <= row[from] + row[worker])
  }
}

// These limits are the ones that README.md gives, and not the constants that the code uses.
pub spec fn is_valid(nodes: [Node]) -> Bool {
  1 <= nodes.size <= 256 and every node in nodes {
    0 <= node.size < 256 << 30
      and node.size % 64 == 0
      and node.costs.size == nodes.size
      and every cost in node.costs { 0 <= cost <= 65_535 }
  }
}

pub fn Machine.new(nodes: [Node]) -> Machine fails BadMachine {
  claim succeeds == is_valid(nodes)
  claim if succeeds {
    every worker, node in nodes {
      every home, cost in node.costs { result.cost_or_zero(worker, home) == cost }
    }
  }

  claim if succeeds {
    result.capacities.size == nodes.size
      and every number, node in nodes { result.capacities[number] * line_size == node.size }
  }

  if not 1 <= nodes.size <= max_nodes { fail :node_count(nodes.size) }
  for number, node in nodes {
    if not 0 <= node.size <= max_node_size or node.size % line_size != 0 { fail :node_size(number) }
    if node.costs.size != nodes.size { fail :cost_count(number) }
    if node.costs.any(cost => u16.of(cost) is none) { fail :cost_range(number) }
  }

  costs = nodes.map(node => node.costs.map(cost => u16(cost)))
  round_savings = List.filled_by(nodes.size, from => {
    List.filled_by(nodes.size, to => find_least_round_saving(costs, from, to))
  })

  Machine {
    capacities: nodes.map(node => u32(node.size / line_size)),
    best_cases: List.filled_by(nodes.size, from => find_best_case(costs, from)),
    least_round_savings: round_savings,
    costs,
  }
}

// What a worker on one node pays to use a line whose home is another, or the same.
pub fn Machine.cost(self, worker: Int, home: Int) -> u16 {
  claim result == @cost_or_zero(worker, home)

  @costs[worker][home]
}

// The least that a move can save on one round of forgotten uses. It's never positive, since a round
// may stand for no uses at all.
pub fn Machine.least_round_saving(self, from: Int, to: Int) -> i32 {
  claim result <= 0 and is_round_bound(result, @savings(from, to))

  @least_round_savings[from][to]
}

fn find_least_round_saving(costs: [List<u16>], from: Int, to: Int) -> i32 {
  claim result <= 0 and is_round_bound(result, savings_of(costs, from, to))

  savings = costs.map(row => i32(row[from]) - i32(row[to]))

  // This adds up the worst five that are losses, in a form that's a safe bound for any cutoff.
  worst = sorted.smallest(savings, nodes_per_round, (a, b) => a < b)
  cutoff = Int(min(worst.get(nodes_per_round - 1) else 0, 0))
  prove round_bound(savings_of(costs, from, to), cutoff)
    == nodes_per_round * cutoff + savings.sum(saving => min(saving - cutoff, 0))
  i32(nodes_per_round * cutoff + savings.sum(saving => min(saving - cutoff, 0)))
}

fn find_best_case(costs: [List<u16>], from: Int) -> BestCase {
  claim is_best_case(result, costs, from)

  var best = BestCase { use_savings: [], line_cost: u32.max_value() }
  for node, row in costs {
    best.use_savings.push(row[from] - (row.min() else panic("a machine has a node")))
    if node != from {
      best.line_cost = min(best.line_cost, u32(row[from]) + u32(row[node]))
    }
  }

  // An unused counter may name a node that the machine doesn't have.
  best.use_savings.grow_to(counters, 0)
  best
}

// The lines that hold `size` bytes. An empty block takes one, so that it still has a home.
pub fn lines_for(size: Size) -> Size {
  claim result >= 1 and result * line_size >= size
  claim result == 1 or (result - 1) * line_size < size

  max(1, size.ceil_div(line_size))
}
