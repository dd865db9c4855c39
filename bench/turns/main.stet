// Times rebalances whose third turn makes room many times, and fails if one is too slow. Times go
// to standard error. Standard output has a digest of the moves and of where every block ends up.

import nearmem { Allocator, Handle, Move }
import random { Rng }
import /tests/machines { flat_allocator }

const kib = 1 << 10
const mib = 1 << 20
const time_limit = 5s

data TooSlow { name: Text, taken: Duration, limit: Duration }
data WrongMove { at: Int }

type Load { memory: Allocator, blocks: List<Handle> = [], taken: Duration = 0s }

fn Load.new(node_size: Size) -> Load { Load { memory: flat_allocator([node_size, node_size]) } }

// Adds a preferred block that the other node's workers use.
fn Load.add_mover(edit self, size: Size, node: Int, uses: Size) {
  block = @memory.allocate_preferred(size, node)
  @memory.report_use(block, 1 - node, uses)
  @blocks.push(block)
}

fn Load.rebalance(
  edit self,
  name: Str,
  allowance: Size,
  limit: Duration = time_limit,
) -> List<Move> {
  var moves = List<Move>()

  // Other programs can slow one run, but work that's too slow is so every time.
  before = copy @memory
  for _ in 0..3 {
    @memory = copy before
    start = Clock.monotonic()
    moves = @memory.rebalance(allowance)
    @taken = Clock.monotonic() - start
    if @taken < limit { break }
  }

  Log.line("{name}: {@taken.ms()} ms")

  answers = moves.map(move => @memory.locate(move.handle).address + move.shift_cost)
    + @blocks.map(block => @memory.locate(block).address)
  var digest = u64(0)
  for answer in answers {
    digest = (digest.rotate_left(5) ^ u64(answer)) *% 0x100_0000_01b3
  }

  shifted = @memory.stats().map(node => node.shifted)
  Console.print("{name}: {moves.size} moves, {shifted} shifted, digest {digest}")
  if @taken >= limit { fail TooSlow { name, taken: @taken, limit } }
  moves
}

// One of two jobs on node 1 has ended, and node 0 has blocks of 1 to 32 KiB that want to go there.
fn one_way(allowance: Size) {
  var load = Load.new(256 * mib), rng = random.new(1), holes = List<Handle>()
  while load.memory.stats()[1].longest_free >= kib {
    load.blocks.push(load.memory.allocate_bound(64 * (1 + rng.below(8)), 1))
    holes.push(load.memory.allocate_bound(64 * (1 + rng.below(8)), 1))
  }

  for hole in holes { load.memory.free(hole) }
  for _ in 0..8192 {
    load.add_mover(kib + rng.below(31 * kib + 1), 0, 1 + rng.below(100_000))
  }

  _ = load.rebalance("one way, within {allowance / mib} MiB", allowance)
}

// Two jobs swap sockets, and each node makes room for the other's blocks.
fn swap_sockets() {
  var load = Load.new(20_000 * 24 * 64), holes = List<Handle>()
  for node, drawing in ["XXXXBB.BB.BB.BB.BB.BB.BB", "YYBBBB.BB.BB.BB.BB.BB.BB"] {
    for number in 0..20_000 {
      for run in drawing.bytes.chunks_by(letter => letter) {
        match run[0] {
          'B' => load.blocks.push(load.memory.allocate_bound(run.size * 64, node))
          '.' => holes.push(load.memory.allocate_bound(64, node))
          else => load.add_mover(run.size * 64, node, 10_000_000 - 200 * number - 100 * node)
        }
      }
    }
  }

  for hole in holes { load.memory.free(hole) }
  for at, move in load.rebalance("swapping sockets", 1024 * mib) {
    lines = if at % 2 == 1 { 0 } else if at < 4 { 6 } else { 4 }
    if move.from != at % 2 or move.shift_cost != lines * 20 { fail WrongMove { at } }
  }
}

// How a load is drawn. Sizes are the most lines that a hole, a bound block or a mover may have.
data Shape { hole: Size, bound: Size, mover: Size, is_two_way: Bool, has_pins: Bool, order: Order }

// Which movers have most uses, and so go first. Those with `few` repay a copy but hardly a shift.
type Order = random | large_first | small_first | few

fn Shape.draw(edit rng: Rng) -> Shape {
  Shape {
    hole: [1, 8][rng.below(2)],
    bound: [2, 8][rng.below(2)],
    mover: [20, 100, 500][rng.below(3)],
    is_two_way: rng.below(3) > 0,
    has_pins: rng.below(2) == 0,
    order: Order.all[rng.below(Order.all.size)],
  }
}

// Movers take about a sixth of a node, among holes that none of them fits. Node 1's are the
// smaller, so the room that they leave is never enough by itself for one of node 0's.
fn Shape.load(self, edit rng: Rng, node_size: Size) -> Load {
  var load = Load.new(node_size), holes = List<Handle>()
  for node in 0..2 {
    while load.memory.stats()[node].longest_free >= 64 * kib {
      if (node == 0 or @is_two_way) and rng.below(@mover) == 0 {
        lines = @hole + 1 + (1 - node) * @mover / 2 + rng.below(@mover / 2)
        load.add_mover(64 * lines, node, match @order {
          :random => 1 + rng.below(100_000)
          :large_first => 100 * lines
          :small_first => 100_000
          :few => 3 * lines + rng.below(lines)
        })
      }

      block = load.memory.allocate_bound(64 * (1 + rng.below(@bound)), node)
      if @has_pins and rng.below(1000) == 0 { load.memory.pin(block) }
      load.blocks.push(block)
      holes.push(load.memory.allocate_bound(64 * (1 + rng.below(@hole)), node))
    }

    _ = load.memory.allocate_bound(load.memory.stats()[node].longest_free, node)
  }

  for hole in holes { load.memory.free(hole) }
  load
}

// Four times the load should take about four times as long, where a quadratic search takes 16.
fn drawn_loads() {
  var rng = random.new(1)
  for number in 0..16 {
    shape = Shape.draw(edit rng)
    var limit = time_limit
    for size in [16, 64] {
      var load = shape.load(edit rng, size * mib)
      _ = load.rebalance("shape {number}, on {size} MiB", 1024 * mib, limit)
      limit = load.taken * 8 + 500ms
    }
  }
}

fn main() {
  for allowance in [256 * mib, 32 * mib] { one_way(allowance) }
  swap_sockets()
  drawn_loads()
}
