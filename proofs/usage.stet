// Why the counters still cover the true counts after each kind of halving, and why an estimate from
// counters that cover them is safe.

part of usage

spec fn Usage.has_halves_of(self, before: Usage) -> Bool {
  @nodes == before.nodes and every at in 0..counters { @counts[at] == before.counts[at] / 2 }
}

proof fn larger_units_cover(before: Usage, after: Usage, truth: TrueCounts) {
  require before.covers(truth), after.has_halves_of(before), after.scale() == before.scale() + 1
  require not after.has_lost_track(), after.forgotten_rounds() == before.forgotten_rounds() / 2 + 1

  claim after.covers(truth)

  unit = before.unit()
  prove after.unit() == 2 * unit
  prove every node, uses in truth.uses {
    0 <= uses - after.count_for(node) * after.unit() <= after.forgotten_rounds() * after.unit()
  } by {
    prove after.count_for(node) == before.count_for(node) / 2
  }

  scaled_le(
    before.total() + 5 * before.forgotten_rounds(),
    2 * (after.total() + 5 * after.forgotten_rounds()),
    unit,
  )
}

proof fn smaller_units_cover(before: Usage, after: Usage, truth: TrueCounts) {
  require before.covers(truth), after.nodes == before.nodes, after.counts == before.counts
  require not before.has_lost_track(), after.scale() + 1 == before.scale()
  require after.forgotten_rounds() == before.forgotten_rounds()

  claim after.covers(truth.halved())

  prove before.unit() == 2 * after.unit()
  prove every uses in truth.uses { uses >= 0 }
}

proof fn halves_cover(before: Usage, after: Usage, truth: TrueCounts) {
  require before.covers(truth), after.has_halves_of(before), before.scale() == 0, after.scale() == 0
  require after.forgotten_rounds()
    == halved_rounds(before.forgotten_rounds(), before.odd_counts() > 0)

  claim after.covers(truth.halved())

  halves = truth.halved().uses
  halves_add_up(truth.uses)

  if after.forgotten_rounds() == 0 { exact_counts_add_up(after, halves, halves.size) }
}

proof fn halves_add_up(counts: [Int]) {
  require every count in counts { count >= 0 }

  claim 2 * counts.map(count => count / 2).sum() <= counts.sum()
}

proof fn exact_counts_add_up(usage: Usage, counts: [Int], end: Int) {
  require 0 <= end <= counts.size, every node, count in counts { count == usage.count_for(node) }

  claim counts[..end].sum() == usage.total_below(end)

  if end > 0 { exact_counts_add_up(usage, counts, end - 1) }
}

pub proof fn estimate_is_safe(usage: Usage, truth: TrueCounts, savings: [Int], round_saving: Int) {
  require usage.covers(truth),
    savings.size == truth.uses.size,
    is_round_bound(round_saving, savings)
  require usage.estimate(savings, round_saving) > 0

  claim usage.estimate(savings, round_saving) * usage.unit() <= truth.saving(savings)

  estimate = usage.estimate(savings, round_saving)
  prove every cutoff: Int {
    if cutoff <= 0 and round_saving == round_bound(savings, cutoff) {
      estimate * usage.unit() <= truth.saving(savings)
    }
  } by {
    estimate_in_units_is_safe(usage, truth, savings, cutoff)
  }
}

proof fn estimate_in_units_is_safe(usage: Usage, truth: TrueCounts, savings: [Int], cutoff: Int) {
  require usage.covers(truth),
    not usage.has_lost_track(),
    savings.size == truth.uses.size,
    cutoff <= 0

  claim usage.estimate(savings, round_bound(savings, cutoff)) * usage.unit()
    <= truth.saving(savings)

  (end, unit) = (savings.size, usage.unit())
  saving_is_bounded(usage, truth, savings, cutoff, end)
  prove usage.total_below(end) == usage.total()
  prove usage.saving_below(savings, end) == usage.estimate(savings, 0)
  scaled_le(truth.uses.sum() - usage.total() * unit, 5 * usage.forgotten_rounds() * unit, -cutoff)
}

// Each missing use saves at least the cutoff, less what its node falls short of that.
proof fn saving_is_bounded(usage: Usage, truth: TrueCounts, savings: [Int], cutoff: Int, end: Int) {
  require usage.covers(truth),
    not usage.has_lost_track(),
    0 <= end <= savings.size == truth.uses.size

  claim truth.saving_below(savings, end)
    >= usage.saving_below(savings, end) * usage.unit()
      + (truth.uses[..end].sum() - usage.total_below(end) * usage.unit()) * cutoff
      + usage.forgotten_rounds() * usage.unit()
        * savings[..end].sum(saving => min(saving - cutoff, 0))

  if end > 0 {
    node = end - 1
    (count, saving) = (usage.count_for(node), savings[node])
    saving_is_bounded(usage, truth, savings, cutoff, node)
    prove usage.total_below(end) == usage.total_below(node) + count
    prove usage.saving_below(savings, end) == usage.saving_below(savings, node) + count * saving
    prove truth.uses[..end].sum() == truth.uses[..node].sum() + truth.uses[node]
    missing_saves(
      truth.uses[node] - count * usage.unit(),
      usage.forgotten_rounds() * usage.unit(),
      saving,
      cutoff,
    )
  }
}

// True counts save no more than the counted uses do, and `most` for each use that may be missing.
pub proof fn estimate_is_close(usage: Usage, truth: TrueCounts, savings: [Int], most: Int) {
  require usage.covers(truth), not usage.has_lost_track(), savings.size == truth.uses.size
  require most >= 0, every saving in savings { saving <= most }

  claim truth.saving(savings) <= usage.estimate(savings, nodes_per_round * most) * usage.unit()

  (end, unit) = (savings.size, usage.unit())
  saving_is_capped(usage, truth, savings, most, end)
  scaled_le(truth.uses.sum() - usage.total() * unit, 5 * usage.forgotten_rounds() * unit, most)
}

proof fn saving_is_capped(usage: Usage, truth: TrueCounts, savings: [Int], most: Int, end: Int) {
  require usage.covers(truth),
    not usage.has_lost_track(),
    0 <= end <= savings.size == truth.uses.size
  require every saving in savings { saving <= most }

  claim truth.saving_below(savings, end)
    <= usage.saving_below(savings, end) * usage.unit()
      + (truth.uses[..end].sum() - usage.total_below(end) * usage.unit()) * most

  if end > 0 {
    node = end - 1
    (count, saving) = (usage.count_for(node), savings[node])
    saving_is_capped(usage, truth, savings, most, node)
    prove usage.total_below(end) == usage.total_below(node) + count
    prove usage.saving_below(savings, end) == usage.saving_below(savings, node) + count * saving
    scaled_le(saving, most, truth.uses[node] - count * usage.unit())
  }
}

proof fn missing_saves(missing: Int, most: Int, saving: Int, cutoff: Int) {
  require 0 <= missing <= most

  claim missing * saving >= missing * cutoff + most * min(saving - cutoff, 0)
}

spec fn Usage.saving_below(self, savings: [Int], end: Int) -> Int {
  opaque
  @count_below(0, end) * (savings.get(@nodes[0]) else 0)
    + @count_below(1, end) * (savings.get(@nodes[1]) else 0)
    + @count_below(2, end) * (savings.get(@nodes[2]) else 0)
    + @count_below(3, end) * (savings.get(@nodes[3]) else 0)
}

spec fn Usage.total_below(self, end: Int) -> Int {
  @count_below(0, end) + @count_below(1, end) + @count_below(2, end) + @count_below(3, end)
}

spec fn Usage.count_below(self, at: Int, end: Int) -> Int {
  require 0 <= at < counters

  if @nodes[at] < end { @counts[at] } else { 0 }
}

proof fn scaled_le(a: Int, b: Int, factor: Int) {
  require a <= b, factor >= 0

  claim a * factor <= b * factor
}
