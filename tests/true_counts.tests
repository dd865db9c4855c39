// Judges each move by true counts (rule 3). Those have a counter of any size for every node, forget
// nothing, and are only halved by a rebalance.

import nearmem { Allocator, Handle, Move, Node }
import random
import ./machines { flat_allocator, flat_costs }

// One block of one line, which starts on node 0, on a machine where every node has room for it.
type Watched { memory: Allocator, block: Handle, costs: List<List<Int>>, uses: List<i128> }

fn Watched.new(costs: [List<Int>]) -> Watched {
  var memory = Allocator.new(costs.map(row => Node { size: 64, costs: row }))
  block = memory.allocate_preferred(64, 0)
  Watched { memory, block, costs, uses: List.filled(costs.size, i128(0)) }
}

fn Watched.report(edit self, worker: Int, uses: Size) {
  @memory.report_use(@block, worker, uses)
  @uses[worker] += uses
}

fn Watched.true_saving(self, move: Move) -> i128 {
  var saving = i128(0)
  for worker, row in @costs { saving += @uses[worker] * (row[move.from] - row[move.to]) }
  saving
}

// Returns the node that the block moved to.
fn Watched.rebalance(edit self) -> Int? {
  moves = @memory.rebalance()
  for move in moves { expect move.copy_cost < move.saving <= @true_saving(move) }
  for edit uses in @uses { uses /= 2 }
  moves.first()?.to
}

test "a report past 32 bits isn't outweighed by smaller ones that come after it" {
  var watched = Watched.new(flat_costs(2))
  watched.report(0, 1 << 40)
  watched.report(1, (1 << 31) - 1)
  watched.report(1, 1000)
  expect watched.rebalance() is none
}

test "a block with more than 32 bits of uses still follows its main user" {
  var watched = Watched.new(flat_costs(8))
  for worker in 0..8 { watched.report(worker, 1 << 38) }
  watched.report(5, each(1 << 42, 1 << 56))
  for _ in 0..1000 { watched.report(0, 1) }
  expect watched.rebalance() == 5
}

test "small reports at home aren't lost among large ones" {
  var watched = Watched.new(flat_costs(2))
  watched.report(0, 1 << 40)
  watched.report(1, (1 << 40) + 2048)
  for _ in 0..3000 { watched.report(0, 1) }
  expect watched.rebalance() is none
}

test "no move is a bad one, however large the reports are" (seed: u32) {
  var rng = random.new(seed), watched = Watched.new(flat_costs(2 + rng.below(3)))
  for _ in 0..200 {
    watched.report(rng.below(watched.uses.size), rng.below(1 << rng.below(57)))
    if rng.below(4) == 0 { _ = watched.rebalance() }
  }
}

test "uses that were forgotten still count against a move after a halving" {
  var watched = Watched.new(flat_costs(6))
  for worker in [0, 2, 3, 4, 5] { watched.report(worker, 1) }
  watched.report(0, 1)
  expect watched.rebalance() is none

  // Node 0 still has one use, so these four save exactly what the copy costs.
  watched.report(1, 4)
  expect watched.rebalance() is none
}

// Most reports are small, so that rounding matters, and many moves are close calls.
test "no move is a bad one, however many nodes share the block" (seed: u32) {
  var rng = random.new(seed)
  (count, step) = (5 + rng.below(8), [1, 21_845][rng.below(2)])
  var watched =
    Watched.new(List.filled_by(count, _ => List.filled_by(count, _ => step * rng.below(4))))

  most_bits = [2, 3, 28, 34, 57][rng.below(5)]
  for _ in 0..400 {
    watched.report(rng.below(count), 1 + rng.below(1 << rng.below(most_bits)))
    if rng.below(8) == 0 { _ = watched.rebalance() }
  }
}

test "a saving past 32 bits of uses is given in full, to a part in a million" {
  var watched = Watched.new(flat_costs(2))
  watched.report(1, 1 << 40)
  [move] = watched.memory.rebalance() else panic("the block moves")
  expect 0 <= (10 << 40) - move.saving <= 10 << 20
}

test "more use from afar doesn't stop a costly move that less use would repay" {
  var memory = Allocator.new([
    Node { size: 2 << 20, costs: [65_534, 65_535] },
    Node { size: 2 << 20, costs: [65_535, 65_534] },
  ])

  memory.report_use(memory.allocate_preferred(2 << 20, 0), 1, each((1 << 32) - 1, 1 << 32, 3 << 40))
  expect memory.rebalance().size == 1
}

test "the last room goes to the block with more use, also past 32 bits" {
  var memory = flat_allocator([128, 64])
  (warm, hot) = (memory.allocate_preferred(64, 0), memory.allocate_preferred(64, 0))
  memory.report_use(warm, 1, 3 << 30)
  memory.report_use(hot, 1, 1 << 40)
  expect memory.rebalance().map(move => move.handle) == [hot]
}

// Rebalances, and expects the gain that's reported to be the best true gain. It may be off by the
// cost of one use in `one_in`, and of 20 more.
fn Watched.expect_best_move(edit self, one_in: Int) {
  from = @memory.locate(@block).node
  slack = (@uses.sum() / one_in + 20) * (@costs.flatten().max() else 0)
  moves = @memory.rebalance()
  for move in moves { expect move.saving <= @true_saving(move) }
  for to, row in @costs {
    option = Move { handle: @block, from, to, saving: 0, copy_cost: row[from] + row[to] }
    gain = @true_saving(option) - option.copy_cost
    expect gain - slack <= moves.sum(move => @true_saving(move) - move.copy_cost)
    expect min(gain, Int.max_value()) - slack <= moves.sum(move => move.saving - move.copy_cost)
  }

  for edit uses in @uses { uses /= 2 }
}

test "with four users, a block makes its best move and tells its saving, at any size" (seed: u32) {
  var rng = random.new(seed)
  (count, step) = (4 + rng.below(5), [1, 21_845][rng.below(2)])
  var watched =
    Watched.new(List.filled_by(count, _ => List.filled_by(count, _ => step * rng.below(4))))

  most_bits = [8, 34, 42, 57][rng.below(4)]
  for _ in 0..30 {
    for _ in 0..rng.below(6) {
      watched.report(count - 1 - rng.below(4), rng.below(1 << rng.below(most_bits)))
    }

    watched.expect_best_move(one_in: 1_000_000)
  }
}

test "small reports from afar don't count against a move there" {
  var watched = Watched.new(flat_costs(2))
  watched.report(0, 1 << 40)
  watched.report(1, (1 << 40) + (1 << 20))
  for _ in 0..each(0, 5000) { watched.report(1, 1) }
  expect watched.rebalance() == 1
}

test "with four users, it makes no difference how many reports the uses come in" (seed: u32) {
  set_time_limit(120s)
  var rng = random.new(seed), watched = Watched.new(flat_costs(2 + rng.below(3)))
  for _ in 0..3 {
    for _ in 0..rng.below(4) {
      watched.report(rng.below(watched.uses.size), rng.below(1 << (30 + rng.below(27))))
      most = 2 << rng.below(56)
      for _ in 0..rng.below(2000) {
        watched.report(rng.below(watched.uses.size), rng.below(most))
      }
    }

    watched.expect_best_move(one_in: 50_000_000)
  }
}
