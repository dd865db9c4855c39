import random
import sim
import tasks

// A pool with its map of neighbors. Each run is held by a lane of its own.
type Node { pool: Pool, map: Neighbors = Neighbors.new() }
data Reserved { holder: Holder, run: Run }

fn Node.new(capacity: u32) -> Node { Node { pool: Pool.new(capacity) } }

fn Node.reserve(edit self, lines: u32) -> Reserved {
  holder = @map.add_lane()
  Reserved { holder, run: @pool.reserve(edit @map, holder, lines) }
}

fn Node.release(edit self, reserved: Reserved) {
  _ = @pool.release(edit @map, reserved.holder, reserved.run)
}

test "freed neighbors join up again, in whatever order they're freed" {
  var node = Node.new(30)
  runs = [node.reserve(10), node.reserve(10), node.reserve(10)]
  expect node.pool.longest_free == 0 and node.pool.used == 30
  for at in each([0, 1, 2], [0, 2, 1], [1, 0, 2], [1, 2, 0], [2, 0, 1], [2, 1, 0]) {
    node.release(runs[at])
  }

  expect node.pool.used == 0 and node.reserve(30).run.start == 0
}

test "a run that's already free isn't released again, whatever is beside it" {
  sim.allow_panics(1)
  var node = Node.new(40)
  runs = List.filled_by(4, _ => node.reserve(10))
  for at in each([1], [1, 0], [1, 2], [0, 2, 1]) { node.release(runs[at]) }
  expect tasks.isolated(() => {
    var again = copy node
    again.release(runs[1])
    again.pool.used
  }) fails tasks.StopReport { .. }
}

test "a hole is found by a request of exactly its length, and not by a longer one" {
  length: u32 = each(1, 63, 64, 65, 4094, 4095, 4096, 4097)
  var node = Node.new(20_000)
  hole = node.reserve(length)
  _ = node.reserve(1)
  node.release(hole)
  expect node.reserve(length + 1).run.start == length + 1
  expect node.reserve(length).run.start == 0
}

test "the largest pool can be used to its last line" {
  var node = Node.new(u32.max_value())
  most = node.reserve(u32.max_value() - 1)
  last = node.reserve(1)
  expect last.run.start == u32.max_value() - 1 and node.pool.longest_free == 0
  node.release(most)
  node.release(last)
  expect node.pool.longest_free == u32.max_value()
}

test "runs join up after more reservations in a row than can wait to be recorded" {
  var node = Node.new(300)
  runs = List.filled_by(300, _ => node.reserve(1))
  for turn in 0..300 { node.release(runs[turn * 7 % 300]) }
  expect node.pool.longest_free == 300
}

test "a steady turnover needs no more numbers" {
  var node = Node.new(100)
  for _ in 0..1000 { node.release(node.reserve(7)) }
  expect node.pool.numbers.last == 2
}

// The plain version keeps only what's reserved, in address order, and works out the holes.
data Held { start: Int, lines: Int, reserved: Reserved }
data Hole { start: Int, lines: Int }

fn holes_between(held: [Held], capacity: Int) -> List<Hole> {
  var holes = List<Hole>(), at = 0
  for one in held {
    holes.push(Hole { start: at, lines: one.start - at })
    at = one.start + one.lines
  }

  holes + [Hole { start: at, lines: capacity - at }]
}

test "it always takes a shortest hole that fits, and knows its longest" (seed: u32) {
  var rng = random.new(seed), held = List<Held>()
  largest = [4, 200, 9000][rng.below(3)]
  capacity = rng.below(largest * 20)
  var node = Node.new(u32(capacity))
  for _ in 0..300 {
    holes = holes_between(held, capacity)
    expect holes.map(hole => hole.lines).max() == Int(node.pool.longest_free)
    expect held.sum(one => one.lines) == node.pool.used

    lines = 1 + rng.below(largest)
    shortest = holes.map(hole => hole.lines).filter(length => length >= lines).min()
    if shortest is some(length) and rng.below(3) > 0 {
      got = node.reserve(u32(lines))
      expect holes.has(Hole { start: got.run.start, lines: length })
      held.push(Held { start: got.run.start, lines, reserved: got })
      held.sort_by(one => one.start)
    } else if not held.is_empty() {
      node.release(held.remove(rng.below(held.size)).reserved)
    }
  }
}
