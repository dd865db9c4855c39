import random

test "freed neighbors join up again, in whatever order they're freed" {
  var pool = Pool.new(30)
  runs = [pool.reserve(10), pool.reserve(10), pool.reserve(10)]
  expect pool.longest_free == 0 and pool.used == 30
  for at in each([0, 1, 2], [0, 2, 1], [1, 0, 2], [1, 2, 0], [2, 0, 1], [2, 1, 0]) {
    pool.release(runs[at].run)
  }

  expect pool.used == 0 and pool.reserve(30).start == 0
}

test "a hole is found by a request of exactly its length, and not by a longer one" {
  length: u32 = each(1, 63, 64, 65, 4094, 4095, 4096, 4097)
  var pool = Pool.new(20_000)
  hole = pool.reserve(length)
  _ = pool.reserve(1)
  pool.release(hole.run)
  expect pool.reserve(length + 1).start == length + 1
  expect pool.reserve(length).start == 0
}

test "the largest pool can be used to its last line" {
  var pool = Pool.new(u32.max_value())
  most = pool.reserve(u32.max_value() - 1)
  last = pool.reserve(1)
  expect last.start == u32.max_value() - 1 and pool.longest_free == 0
  pool.release(most.run)
  pool.release(last.run)
  expect pool.longest_free == u32.max_value()
}

test "a steady turnover needs no more records" {
  var pool = Pool.new(100)
  for _ in 0..1000 { pool.release(pool.reserve(7).run) }
  expect pool.runs.size == 3
}

// The plain version keeps only what's reserved, in address order, and works out the gaps.
data Held { start: Int, lines: Int, run: RunId }
data Gap { start: Int, lines: Int }

fn gaps_between(held: [Held], capacity: Int) -> List<Gap> {
  var gaps = List<Gap>(), at = 0
  for one in held {
    gaps.push(Gap { start: at, lines: one.start - at })
    at = one.start + one.lines
  }

  gaps + [Gap { start: at, lines: capacity - at }]
}

test "it always takes a shortest gap that fits, and knows its longest" (seed: u32) {
  var rng = random.new(seed), held = List<Held>()
  largest = [4, 200, 9000][rng.below(3)]
  capacity = rng.below(largest * 20)
  var pool = Pool.new(u32(capacity))
  for _ in 0..300 {
    gaps = gaps_between(held, capacity)
    expect gaps.map(gap => gap.lines).max() == Int(pool.longest_free)
    expect held.sum(one => one.lines) == pool.used

    lines = 1 + rng.below(largest)
    shortest = gaps.map(gap => gap.lines).filter(length => length >= lines).min()
    if shortest is some(length) and rng.below(3) > 0 {
      got = pool.reserve(u32(lines))
      expect gaps.has(Gap { start: got.start, lines: length })
      held.push(Held { start: got.start, lines, run: got.run })
      held.sort_by(one => one.start)
    } else if not held.is_empty() {
      pool.release(held.remove(rng.below(held.size)).run)
    }
  }
}
