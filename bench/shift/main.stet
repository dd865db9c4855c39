// Times shifts on nodes whose free memory is all in holes of one line, and checks that no block was
// damaged. The argument is the number of holes in a node. Times go to standard error.

import nearmem { Allocator, Handle, Refusal }
import random
import /tests/machines { flat_allocator }

const unlimited = 1 << 56

data Damaged { block: Int }

// Each block holds its own position in the list.
type Load { memory: Allocator, blocks: List<Handle> = [] }

// A node's blocks in lines, the free lines after each, and the other node's uses of each.
data Layout { sizes: List<Int>, hole: Int, uses: Size }

fn Load.new(layouts: [Layout]) -> Load {
  node_sizes = layouts.map(layout => 64 * layout.sizes.sum(lines => lines + layout.hole))
  var load = Load { memory: flat_allocator(node_sizes) }, holes = List<Handle>()
  for node, layout in layouts {
    for lines in layout.sizes {
      block = load.memory.allocate_preferred(64 * lines, node)
      load.memory.store(block, 0, u64(load.blocks.size).le_bytes())
      load.memory.report_use(block, 1 - node, layout.uses)
      load.blocks.push(block)
      if layout.hole > 0 {
        holes.push(load.memory.allocate_bound(64 * layout.hole, node))
      }
    }
  }

  for hole in holes { load.memory.free(hole) }
  load
}

fn time(name: Str, layouts: [Layout], work: fn(edit Allocator) -> Int fails Refusal) {
  var load = Load.new(layouts)
  start = Clock.monotonic()
  answer = work(edit load.memory)
  Log.line("{name}: {(Clock.monotonic() - start).ms()} ms")
  for number, block in load.blocks {
    if load.memory.contents(block).le64(0) != u64(number) { fail Damaged { block: number } }
  }

  Console.print(
    "{name}: {answer}, with {load.memory.stats().sum(node => node.shifted) / 64} lines shifted"
  )
}

fn main() {
  count = if Env.args() is [arg] { arg.to_int() else 0 } else { 500_000 }
  holed = Layout { sizes: List.filled(count, 1), hole: 1, uses: 0 }
  eager = Layout { sizes: List.filled(count, 2), hole: 0, uses: 1000 }
  time(
    "cost of joining all holes",
    [eager, holed],
    (edit memory) => memory.make_room(64 * count, 1).cost,
  )
  time("moves into the holes", [eager, holed], (edit memory) => memory.rebalance(unlimited).size)
  time(
    "moves that don't repay a shift",
    [Layout { ..eager, uses: 7 }, holed],
    (edit memory) => memory.rebalance(unlimited).size,
  )

  var rng = random.new(1)
  mixed = Layout { sizes: List.filled_by(count, _ => 2 + rng.below(7)), hole: 1, uses: 1000 }
  time("trades", [mixed, mixed], (edit memory) => memory.rebalance(unlimited).size)
}
