// Counts who uses a block, in 24 bytes however many nodes the machine has.
//
// This is the Misra-Gries summary. Four nodes have a counter each. When a fifth turns up, one use
// by each of the five is forgotten, until the newcomer's uses run out or a counter is free. So the
// counts are exact for up to four users, and a node with over a fifth of the uses has a counter.
//
// Numbers that outgrow their bits are kept in larger units, of 2 to the power of a *scale* uses.
// What's rounded off is covered by another forgotten round, so the rounds bound all that's missing.

part proofs/usage

pub const counters = 4

// Each round of forgetting drops at most one unit from each of this many different nodes.
pub const nodes_per_round = counters + 1

const rounds_limit = 1 << 26

// At this scale the counters have lost track for good. They stay at 0, so the block never moves.
const lost_scale = 63

pub type Usage {
  pub readonly counts: [u32; counters] = [0; counters],
  pub readonly nodes: [u8; counters] = [0, 1, 2, 3],
  scale_and_rounds: u32 = 0,  // The scale is in the top 6 bits.
}
  // No node has two counters.
  claim every j in 0..counters {
    every i in 0..j { @nodes[i] != @nodes[j] }
  }

pub fn Usage.new() -> Usage {
  claim every truth: TrueCounts {
    if every uses in truth.uses { uses == 0 } { result.covers(truth) }
  }

  Usage {}
}

pub fn Usage.forgotten_rounds(self) -> u32 { @scale_and_rounds % rounds_limit }

fn Usage.scale(self) -> u32 { @scale_and_rounds / rounds_limit }

// How many uses a count of 1 stands for.
pub fn Usage.unit(self) -> u64 {
  claim result >= 1

  u64(1) << @scale()
}

pub fn Usage.is_idle(self) -> Bool { @all_bits() == 0 }

pub inline fn Usage.record(edit self, node: u8, uses: Size) {
  claim every truth: TrueCounts {
    if node < truth.uses.size and (old self).covers(truth) { @covers(truth.plus(node, uses)) }
  }

  count = if uses < rounds_limit - Int(@all_bits()) { u32(uses) } else { @to_units(node, uses) }
  @add(node, count)
}

inline fn Usage.add(edit self, node: u8, count: u32) {
  proved require @scale() < lost_scale or count == 0
  proved require @forgotten_rounds() + @rounds_for(node, count) < rounds_limit

  claim @scale() == (old self).scale()
  claim every truth: TrueCounts {
    if node < truth.uses.size and (old self).covers(truth) {
      @covers(truth.plus(node, count * @unit()))
    }
  }

  // This finds the node's counter without a branch that would be hard to predict.
  var at = counters
  for each in 0..counters { at -= Int(@nodes[each] == node) * (counters - each) }
  if at < counters {
    @counts[at] += count
    return
  }

  // The low bits say which counter it is, so the first one wins a tie.
  var least = Int.max_value()
  for each in 0..counters { least = min(least, Int(@counts[each]) * counters + each) }

  rounds = min(count, u32(least / counters))
  for each in 0..counters { @counts[each] -= rounds }
  @scale_and_rounds += rounds
  if count > rounds {
    @nodes[least % counters] = node
    @counts[least % counters] = count - rounds
  }
}

// Makes the units large enough for a report to fit, and returns its whole units.
fn Usage.to_units(edit self, node: u8, uses: Size) -> u32 {
  claim @scale() < lost_scale or result == 0
  claim @forgotten_rounds() + @rounds_for(node, result) < rounds_limit
  claim every truth: TrueCounts {
    if node < truth.uses.size and (old self).covers(truth) {
      @covers(truth.plus(node, uses - result * @unit()))
    }
  }

  while @scale() < lost_scale and not @has_room_for(node, uses >> @scale()) {
    invariant every truth: TrueCounts {
      if (old self).covers(truth) { @covers(truth) }
    }

    decreases lost_scale - Int(@scale())

    @double_units()
  }

  if @scale() == lost_scale { return 0 }
  count = uses >> @scale()
  if count << @scale() != uses { @scale_and_rounds += 1 }
  u32(count)
}

// This leaves room for one more round, in case the report has to be rounded down.
fn Usage.has_room_for(self, node: u8, count: Size) -> Bool {
  claim if result {
    @forgotten_rounds() + @rounds_for(node, count) + 1 < rounds_limit
  }

  var least = u32.max_value(), largest: u32 = 0
  for each in @counts { (least, largest) = (min(least, each), max(largest, each)) }
  rounds = if @nodes.has(node) { 0 } else { min(count, least) }
  count + largest <= u32.max_value() and @forgotten_rounds() + rounds + 1 < rounds_limit
}

fn Usage.double_units(edit self) {
  require @scale() < lost_scale

  claim @scale() == (old self).scale() + 1
  claim every truth: TrueCounts {
    if (old self).covers(truth) { @covers(truth) }
  } by {
    if not @has_lost_track() { larger_units_cover(old self, self, truth) }
  }

  scale = @scale() + 1
  if scale == lost_scale {
    @counts = [0; counters]
    @scale_and_rounds = scale * rounds_limit
    return
  }

  @counts = halves_of(@counts)
  @scale_and_rounds = scale * rounds_limit + @forgotten_rounds() / 2 + 1
}

// Makes the uses so far count for half as much as those to come.
pub fn Usage.halve(edit self) {
  claim every truth: TrueCounts {
    if (old self).covers(truth) { @covers(truth.halved()) }
  } by {
    if (old self).scale() == 0 { halves_cover(old self, self, truth) }
    if 0 < (old self).scale() < lost_scale { smaller_units_cover(old self, self, truth) }
  }

  if @scale() > 0 {
    if @scale() < lost_scale { @scale_and_rounds -= rounds_limit }
    return
  }

  @scale_and_rounds = halved_rounds(@scale_and_rounds, has_odd_count: @odd_counts() > 0)
  @counts = halves_of(@counts)
}

fn halves_of(counts: [u32; counters]) -> [u32; counters] {
  [counts[0] / 2, counts[1] / 2, counts[2] / 2, counts[3] / 2]
}

fn Usage.odd_counts(self) -> u32 {
  @counts[0] % 2 + @counts[1] % 2 + @counts[2] % 2 + @counts[3] % 2
}

// Rounding down would leave too few rounds to cover the halved true counts. A node whose counter is
// odd can have its forgotten uses rounded up. If none is odd, one last round is safe to drop.
fn halved_rounds(rounds: u32, has_odd_count: Bool) -> u32 {
  if rounds > 0 and has_odd_count { return rounds / 2 + 1 }
  if rounds > 1 { (rounds + 1) / 2 } else { 0 }
}

// This is at least the largest count, and quicker to find. It's under rounds_limit only at scale 0.
fn Usage.all_bits(self) -> u32 {
  claim result >= @scale_and_rounds

  var bits = @scale_and_rounds
  for count in @counts { bits |= count }
  bits
}

// Does the job of a `Usage?`, which would take 28 bytes.
pub type OptionalUsage { usage: Usage }

// Real counters never have this `scale_and_rounds`, since those that have lost track keep no
// rounds.
const no_usage = u32.max_value()

pub inline fn OptionalUsage.of(usage: Usage?) -> OptionalUsage {
  OptionalUsage { usage: usage else Usage { scale_and_rounds: no_usage } }
}

pub inline fn OptionalUsage.get(self) -> edit Usage? {
  if @usage.scale_and_rounds == no_usage { none } else { @usage }
}

// What counters of any size would say, with one for each of the machine's nodes.
pub spec data TrueCounts { uses: List<Int> }

pub spec fn TrueCounts.plus(self, node: Int, uses: Int) -> TrueCounts {
  require 0 <= node < @uses.size

  TrueCounts { uses: @uses.with_item_at(node, @uses[node] + uses) }
}

pub spec fn TrueCounts.halved(self) -> TrueCounts {
  TrueCounts { uses: @uses.map(uses => uses / 2) }
}

// Nothing is counted that didn't happen, and the rounds allow for all that isn't counted.
pub spec fn Usage.covers(self, truth: TrueCounts) -> Bool {
  if @has_lost_track() { return @forgotten_rounds() == 0 and @total() == 0 }
  (every at in 0..counters { @counts[at] == 0 or @nodes[at] < truth.uses.size })
    and (every node, uses in truth.uses {
      0 <= uses - @count_for(node) * @unit() <= @forgotten_rounds() * @unit()
    })
    and truth.uses.sum() - @total() * @unit() <= nodes_per_round * @forgotten_rounds() * @unit()
}

// What a move saves on these uses, if it saves `savings[node]` on each one by a node.
pub spec fn TrueCounts.saving(self, savings: [Int]) -> Int { @saving_below(savings, @uses.size) }

spec fn TrueCounts.saving_below(self, savings: [Int], end: Int) -> Int {
  if end <= 0 { return 0 }
  @saving_below(savings, end - 1) + (@uses.get(end - 1) else 0) * (savings.get(end - 1) else 0)
}

// No round of forgotten uses saves less than `bound`. Each of its uses saves the cutoff, less what
// that node falls short by, and it has no node twice.
pub spec fn is_round_bound(bound: Int, savings: [Int]) -> Bool {
  any cutoff: Int { cutoff <= 0 and bound == round_bound(savings, cutoff) }
}

pub spec fn round_bound(savings: [Int], cutoff: Int) -> Int {
  nodes_per_round * cutoff + savings.sum(saving => min(saving - cutoff, 0))
}

pub spec fn Usage.counted_saving(self, at: Int, savings: [Int]) -> Int {
  require 0 <= at < counters

  @counts[at] * (savings.get(@nodes[at]) else 0)
}

// The counted uses at their worth, and the forgotten ones at their worst. It's in units.
pub spec fn Usage.estimate(self, savings: [Int], round_saving: Int) -> Int {
  @forgotten_rounds() * round_saving
    + @counted_saving(0, savings)
    + @counted_saving(1, savings)
    + @counted_saving(2, savings)
    + @counted_saving(3, savings)
}

pub spec fn Usage.has_lost_track(self) -> Bool { @scale() == lost_scale }

pub spec fn Usage.total(self) -> Int { Int(@counts[0]) + @counts[1] + @counts[2] + @counts[3] }

pub spec fn Usage.count_for(self, node: Int) -> Int {
  if @nodes[0] == node { return @counts[0] }
  if @nodes[1] == node { return @counts[1] }
  if @nodes[2] == node { return @counts[2] }
  if @nodes[3] == node { @counts[3] } else { 0 }
}

// The rounds that a report adds.
spec fn Usage.rounds_for(self, node: u8, count: Int) -> Int {
  if @nodes.has(node) { return 0 }
  min(count, min(min(@counts[0], @counts[1]), min(@counts[2], @counts[3])))
}
