// Counts who uses a block, in 24 bytes however many nodes the machine has.
//
// This is the Misra-Gries summary. Four nodes have a counter each. When a fifth turns up, one use
// by each of the five is forgotten, until the newcomer's uses run out or a counter is free. So the
// counts are exact for up to four users, and a node with over a fifth of the uses has a counter.
//
// Numbers that outgrow their bits are kept in larger units, of 2 to the power of a *scale* uses.
// What's rounded off is covered by another forgotten round, so the rounds bound all that's missing.

pub const counters = 4

// Each round of forgetting drops at most one unit from each of this many different nodes.
pub const nodes_per_round = counters + 1

const rounds_limit = 1 << 26

// At this scale the counters have lost track for good. They stay at 0, so the block never moves.
const lost_scale = 63

pub type Usage {
  pub readonly counts: [u32; counters] = [0; counters],
  pub readonly nodes: [u8; counters] = [0, 1, 2, 3],  // No node has two counters.
  scale_and_rounds: u32 = 0,                          // The scale is in the top 6 bits.
}

pub fn Usage.new() -> Usage { Usage {} }

pub fn Usage.forgotten_rounds(self) -> u32 { @scale_and_rounds % rounds_limit }

fn Usage.scale(self) -> u32 { @scale_and_rounds / rounds_limit }

pub fn Usage.is_idle(self) -> Bool { @all_bits() == 0 }

pub inline fn Usage.record(edit self, node: u8, uses: Size) {
  count = if uses < rounds_limit - Int(@all_bits()) { u32(uses) } else { @to_units(node, uses) }

  // This finds the node's counter without a branch that would be hard to predict.
  var at = counters
  for each in 0..counters { at -= Int(@nodes[each] == node) * (counters - each) }
  if at < counters {
    @counts[at] += count
    return
  }

  // The low bits say which counter it is, so the first one wins a tie.
  var least = Int.max_value()
  for each in 0..counters { least = min(least, Int(@counts[each]) * counters + each) }

  rounds = min(count, u32(least / counters))
  for each in 0..counters { @counts[each] -= rounds }
  @scale_and_rounds += rounds
  if count > rounds {
    @nodes[least % counters] = node
    @counts[least % counters] = count - rounds
  }
}

// Makes the units large enough for a report to fit, and returns its whole units.
fn Usage.to_units(edit self, node: u8, uses: Size) -> u32 {
  while @scale() < lost_scale and not @has_room_for(node, uses >> @scale()) {
    decreases lost_scale - Int(@scale())

    @double_units()
  }

  if @scale() == lost_scale { return 0 }
  count = uses >> @scale()
  if count << @scale() != uses { @scale_and_rounds += 1 }
  u32(count)
}

// This leaves room for one more round, in case the report has to be rounded down.
fn Usage.has_room_for(self, node: u8, count: Size) -> Bool {
  var least = u32.max_value(), largest: u32 = 0
  for each in @counts { (least, largest) = (min(least, each), max(largest, each)) }
  rounds = if @nodes.has(node) { 0 } else { min(count, least) }
  count + largest <= u32.max_value() and @forgotten_rounds() + rounds + 1 < rounds_limit
}

fn Usage.double_units(edit self) {
  scale = @scale() + 1
  if scale == lost_scale {
    @counts = [0; counters]
    @scale_and_rounds = scale * rounds_limit
    return
  }

  for at in 0..counters { @counts[at] /= 2 }
  @scale_and_rounds = scale * rounds_limit + @forgotten_rounds() / 2 + 1
}

// Makes the uses so far count for half as much as those to come.
pub fn Usage.halve(edit self) {
  if @scale() > 0 {
    if @scale() < lost_scale { @scale_and_rounds -= rounds_limit }
    return
  }

  var bits: u32 = 0
  for at in 0..counters {
    bits |= @counts[at]
    @counts[at] /= 2
  }

  @scale_and_rounds = halved_rounds(@scale_and_rounds, has_odd_count: bits & 1 == 1)
}

// Plain halving would leave too few rounds. The half use that an odd counter drops can make a whole
// one with a forgotten half, and so can halves of the same node's from different rounds.
fn halved_rounds(rounds: u32, has_odd_count: Bool) -> u32 {
  if rounds > 0 and has_odd_count { return rounds / 2 + 1 }
  if rounds > 1 { (rounds + 1) / 2 } else { 0 }
}

// This is at least the largest count, and quicker to find. It's under rounds_limit only at scale 0.
fn Usage.all_bits(self) -> u32 {
  var bits = @scale_and_rounds
  for count in @counts { bits |= count }
  bits
}
