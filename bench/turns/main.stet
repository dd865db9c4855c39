// Times rebalances whose third turn makes room many times, and fails if one takes 5 s. Times go to
// standard error. Standard output has a digest of the moves and of where every block ends up.

import nearmem { Allocator, Handle, Move, Node }
import random

const kib = 1 << 10
const mib = 1 << 20

data TooSlow { name: Text, taken: Duration }
data WrongMove { at: Int }

type Load { memory: Allocator, blocks: List<Handle> = [] }

fn Load.new(node_size: Size) -> Load {
  Load {
    memory: Allocator.new([
      Node { size: node_size, costs: [10, 20] },
      Node { size: node_size, costs: [20, 10] },
    ]),
  }
}

// Adds a preferred block that the other node's workers use.
fn Load.add_mover(edit self, size: Size, node: Int, uses: Size) {
  block = @memory.allocate_preferred(size, node)
  @memory.report_use(block, 1 - node, uses)
  @blocks.push(block)
}

fn Load.rebalance(edit self, name: Str, allowance: Size) -> List<Move> {
  start = Clock.monotonic()
  moves = @memory.rebalance(allowance)
  taken = Clock.monotonic() - start
  Log.line("{name}: {taken.ms()} ms")

  answers = moves.map(move => @memory.locate(move.handle).address + move.shift_cost)
    + @blocks.map(block => @memory.locate(block).address)
  var digest = u64(0)
  for answer in answers {
    digest = (digest.rotate_left(5) ^ u64(answer)) *% 0x100_0000_01b3
  }

  shifted = @memory.stats().map(node => node.shifted)
  Console.print("{name}: {moves.size} moves, {shifted} shifted, digest {digest}")
  if taken >= 5s { fail TooSlow { name, taken } }
  moves
}

// One of two jobs on node 1 has ended, and node 0 has blocks of 1 to 32 KiB that want to go there.
fn one_way(allowance: Size) {
  var load = Load.new(256 * mib), rng = random.new(1), holes = List<Handle>()
  while load.memory.stats()[1].longest_free >= kib {
    load.blocks.push(load.memory.allocate_bound(64 * (1 + rng.below(8)), 1))
    holes.push(load.memory.allocate_bound(64 * (1 + rng.below(8)), 1))
  }

  for hole in holes { load.memory.free(hole) }
  for _ in 0..8192 {
    load.add_mover(kib + rng.below(31 * kib + 1), 0, 1 + rng.below(100_000))
  }

  _ = load.rebalance("one way, within {allowance / mib} MiB", allowance)
}

// Two jobs swap sockets, and each node makes room for the other's blocks.
fn swap_sockets() {
  var load = Load.new(20_000 * 24 * 64), holes = List<Handle>()
  for node, drawing in ["XXXXBB.BB.BB.BB.BB.BB.BB", "YYBBBB.BB.BB.BB.BB.BB.BB"] {
    for number in 0..20_000 {
      for run in drawing.bytes.chunks_by(letter => letter) {
        match run[0] {
          'B' => load.blocks.push(load.memory.allocate_bound(run.size * 64, node))
          '.' => holes.push(load.memory.allocate_bound(64, node))
          else => load.add_mover(run.size * 64, node, 10_000_000 - 200 * number - 100 * node)
        }
      }
    }
  }

  for hole in holes { load.memory.free(hole) }
  for at, move in load.rebalance("swapping sockets", 1024 * mib) {
    lines = if at % 2 == 1 { 0 } else if at < 4 { 6 } else { 4 }
    if move.from != at % 2 or move.shift_cost != lines * 20 { fail WrongMove { at } }
  }
}

fn main() {
  for allowance in [256 * mib, 32 * mib] { one_way(allowance) }
  swap_sockets()
}
