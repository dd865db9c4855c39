import random

test "queued reports and resets give the counts that they would have given on the spot" {
  var rng = random.new(each(1, 2)), ledger = Ledger.new()
  var expected = List.filled(2 * page_size + 100, Usage.new())
  for _ in expected { ledger.add_slot() }

  // The first period fills a queue several times, and the last has no reports at all.
  for reports in [5 * queue_limit, 1000, 0] {
    for _ in 0..reports {
      slot = if rng.below(2) == 0 { page_size - 2 + rng.below(8) } else { rng.below(expected.size) }
      (node, uses) =
        (u8(rng.below(6) * 51), [0, 1, 2, 254, 255, 256, 1 << 31, 1 << 56][rng.below(8)])
      if rng.below(10) == 0 {
        ledger.reset(u32(slot))
        expected[slot] = Usage.new()
      } else {
        ledger.record(u32(slot), node, uses)
        expected[slot].record(node, uses)
      }
    }

    expect ledger.pages.all(page => page.queue.size < queue_limit)
    all = List.filled_by(expected.size, slot => (u32(slot), expected[slot]))
    expect ledger.end_period<(u32, Usage)>((slot, counts) => (slot, counts))
      == all.filter(one => not one.1.is_idle())
    for edit counts in expected { counts.halve() }
  }
}
