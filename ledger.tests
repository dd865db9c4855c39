import bytes
import random

fn count_now(edit counts: Usage, edit sum: Int, node: u8, uses: Size) {
  if counts.unit() == 1 { counts.record(node, uses) } else { sum += uses }
  if sum >= 1 << 56 {
    counts.record(node, 1 << 56)
    sum -= 1 << 56
  }
}

test "an entry keeps its kind and its slot's index apart, in 4 bytes" {
  (kind, index) = (each(EntryKind.all), each(0, 1, page_size - 1))
  entry = Entry.new(kind, u32(3 * page_size + index))
  expect entry.kind() == kind and entry.index() == index
  sizes = [1024, 2048].map(count => bytes.memory_size(List.filled(count, entry)) else 0)
  expect sizes[1] - sizes[0] == 1024 * 4
}

test "queued reports and resets give the counts that they would have given on the spot" {
  var rng = random.new(each(1, 2)), ledger = Ledger.new()
  var expected = List.filled(2 * page_size + 100, Usage.new())
  for _ in expected { ledger.add_slot() }

  // The first period fills a queue several times, and the last has no reports at all.
  for reports in [5 * queue_limit, 1000, 0] {
    var sums = List.filled(expected.size, [0; 6])
    for _ in 0..reports {
      slot = if rng.below(2) == 0 { page_size - 2 + rng.below(8) } else { rng.below(expected.size) }
      (node, uses) =
        (u8(rng.below(6) * 51), [0, 1, 2, 254, 255, 256, 1 << 31, 1 << 56][rng.below(8)])
      if rng.below(10) == 0 {
        ledger.reset(u32(slot))
        (expected[slot], sums[slot]) = (Usage.new(), [0; 6])
      } else {
        ledger.record(u32(slot), node, uses)
        count_now(edit expected[slot], edit sums[slot][node / 51], node, uses)
      }
    }

    for slot, by_node in sums {
      for at, sum in by_node {
        if sum > 0 { expected[slot].record(u8(at * 51), sum) }
      }
    }

    expect ledger.pages.all(page => page.queue.size < queue_limit)
    all = List.filled_by(expected.size, slot => (u32(slot), expected[slot]))
    expect ledger.end_period<(u32, Usage)>((slot, counts) => (slot, counts))
      == all.filter(one => not one.1.is_idle())
    for edit counts in expected { counts.halve() }
  }
}

test "a page with more sums than it may keep still counts every use, once" {
  var ledger = Ledger.new()
  for slot in 0..sums_limit {
    ledger.add_slot()
    ledger.record(u32(slot), 0, 1 << 32)
  }

  for node in [1, 2, 1, 3] {
    for slot in 1..sums_limit { ledger.record(u32(slot), u8(node), 2 * slot) }
    ledger.settle()
    expect ledger.pages[0].tallies.sums.size < sums_limit
  }

  expect ledger.end_period<[u32; 4]>((_, usage) => usage.counts)
    == List.filled_by(sums_limit, slot => [u32(1 << 31), u32(2 * slot), u32(slot), u32(slot)])
}

test "a slot's reports are dropped from when it's ignored until it's reset, and no other's are" {
  var ledger = Ledger.new()
  for _ in 0..2 { ledger.add_slot() }
  for slot in each([0, 1], [1, 0]) { ledger.reset(u32(slot)) }
  ledger.ignore(0)
  for slot in 0..2 { ledger.record(u32(slot), 0, 1000 + slot) }
  expect ledger.end_period<(u32, u32)>((slot, usage) => (slot, usage.counts[0])) == [(1, 1001)]

  ledger.record(0, 0, 7)
  ledger.reset(0)
  ledger.record(0, 0, 5)
  expect ledger.end_period<u32>((_, usage) => usage.counts[0]) == [5, 500]
}
