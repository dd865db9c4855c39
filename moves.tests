import random
import ./machine { Node }
import ./neighbors { Neighbors }
import ./tests/machines { flat_nodes }

fn flat_machine(count: Size) -> Machine { Machine.new(flat_nodes(List.filled(count, 6400))) }

fn pools_of(machine: Machine) -> List<Pool> { machine.capacities.map(lines => Pool.new(lines)) }

fn usage_of(reports: [(Int, Int)]) -> Usage {
  var usage = Usage.new()
  for (node, uses) in reports { usage.record(u8(node), uses) }
  usage
}

// For a block of two lines on node 0.
fn plan_for(machine: Machine, reports: [(Int, Int)]) -> Plan? {
  best_plan(machine, pools_of(machine), usage_of(reports), 0, 2, _ => no_shift)
}

test "a saving has to exceed the copying cost, and not just equal it" {
  expect plan_for(flat_machine(2), [(1, 6)]) is none
  expect plan_for(flat_machine(2), [(1, 7)]) == Plan { to: 1, saving: 70, copy_cost: 60 }
}

test "use at home counts against a move" {
  expect plan_for(flat_machine(2), [(1, 1000), (0, 994)]) is none
  expect plan_for(flat_machine(2), [(1, 1000), (0, 993)])?.saving == 70
}

test "the best home can be between the users, where nobody works" {
  machine = Machine.new([
    Node { size: 640, costs: [10, 50, 50, 50] },
    Node { size: 640, costs: [50, 10, 15, 40] },
    Node { size: 640, costs: [31, 15, 11, 15] },
    Node { size: 640, costs: [50, 40, 15, 10] },
  ])

  expect plan_for(machine, [(1, 100), (3, 100)]) == Plan { to: 2, saving: 7000, copy_cost: 84 }
}

test "of two moves that are equally good, the one to the emptier node is chosen" {
  machine = flat_machine(3)
  var pools = pools_of(machine)
  usage = usage_of([(1, 100), (2, 100)])
  expect best_plan(machine, pools, usage, 0, 2, _ => no_shift)?.to == 1
  var map = Neighbors.new()
  holder = map.add_lane()
  _ = pools[1].reserve(edit map, holder, 1)
  expect best_plan(machine, pools, usage, 0, 2, _ => no_shift)?.to == 2
}

// All eight nodes take turns, and node 5 makes `share` uses for each one by another.
fn crowd(share: Int) -> List<(Int, Int)> {
  List.filled_by(800, turn => (turn % 8, if turn % 8 == 5 { share } else { 1 }))
}

test "among more users than counters, a block moves to one who makes half of the uses" {
  expect plan_for(flat_machine(8), crowd(7))?.to == 5
}

test "a slight lead isn't acted on, since the forgotten uses could have been at home" {
  expect plan_for(flat_machine(8), crowd(3)) is none
}

test "an estimate is never above the exact saving, and equals it for four users" (seed: u32) {
  var rng = random.new(seed), usage = Usage.new()
  count = 2 + rng.below(9)
  costs = List.filled_by(count, _ => List.filled_by(count, _ => rng.below(65_536)))
  machine = Machine.new(costs.map(row => Node { size: 64, costs: row }))
  reports = List.filled_by(rng.below(40), _ => (rng.below(count), 1 + rng.below(50)))
  for (worker, uses) in reports { usage.record(u8(worker), uses) }

  users = Set.of(reports.map(report => report.0)).size
  for from in 0..count {
    for to in 0..count {
      exact = reports.sum(((worker, uses)) => uses * (costs[worker][from] - costs[worker][to]))
      estimate = estimated_saving(machine, usage, from, to)
      expect estimate == exact or (users > 4 and estimate < exact)
    }
  }
}

test "the quick test never rules out a block that's worth moving" (seed: u32) {
  var rng = random.new(seed), usage = Usage.new()
  count = 1 + rng.below(9)
  step = [1, 21_845][rng.below(2)]
  machine = Machine.new(List.filled_by(count, _ => Node {
    size: 64,
    costs: List.filled_by(count, _ => step * rng.below(4)),
  }))

  pools = pools_of(machine)
  for _ in 0..60 {
    usage.record(u8(rng.below(count)), 1)
    (home, lines) = (rng.below(count), u32(1 + rng.below(4)))
    if best_plan(machine, pools, usage, home, lines, _ => no_shift) is not none {
      expect might_pay(machine, usage, home, lines)
    }
  }
}

test "the quick test rules out a block whose uses can't repay a copy" {
  expect not might_pay(flat_machine(8), usage_of([(0, 1000), (1, 6)]), 0, 2)
}
