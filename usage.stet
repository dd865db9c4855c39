// Counts who uses a block, in 24 bytes however many nodes the machine has.
//
// This is the Misra-Gries summary. Four nodes have a counter each. When a fifth turns up, one use
// by each of the five is forgotten, until the newcomer's uses run out or a counter is free. So the
// counts are exact for up to four users, and a node with over a fifth of the uses has a counter.

pub const counters = 4

// Each round of forgetting drops one use by each of this many different nodes.
pub const nodes_per_round = counters + 1

pub type Usage {
  pub readonly counts: [u32; counters] = [0; counters],
  pub readonly nodes: [u8; counters] = [0, 1, 2, 3],  // No node has two counters.
  pub readonly forgotten_rounds: u32 = 0,
}

pub fn Usage.new() -> Usage { Usage {} }

pub fn Usage.is_idle(self) -> Bool { @all_bits() == 0 }

// If a counter could overflow, this first halves everything, which keeps the nodes in proportion.
pub inline fn Usage.record(edit self, node: u8, uses: Size) {
  count = if uses <= u32.max_value() - @all_bits() { u32(uses) } else { @make_room_for(uses) }

  // This finds the node's counter without a branch that would be hard to predict.
  var at = counters
  for each in 0..counters { at -= Int(@nodes[each] == node) * (counters - each) }
  if at < counters {
    @counts[at] += count
    return
  }

  // The low bits say which counter it is, so the first one wins a tie.
  var least = Int.max_value()
  for each in 0..counters { least = min(least, Int(@counts[each]) * counters + each) }

  rounds = min(count, u32(least / counters))
  for each in 0..counters { @counts[each] -= rounds }
  @forgotten_rounds += rounds
  if count > rounds {
    @nodes[least % counters] = node
    @counts[least % counters] = count - rounds
  }
}

// Halves the counts and `uses` until they can be added, and returns what's left of `uses`.
fn Usage.make_room_for(edit self, uses: Size) -> u32 {
  var scaled = uses
  while scaled > u32.max_value() - @largest() {
    decreases scaled

    @halve()
    scaled /= 2
  }

  u32(scaled)
}

// Makes the uses so far count for half as much as those to come.
pub fn Usage.halve(edit self) {
  for at in 0..counters { @counts[at] /= 2 }
  @forgotten_rounds /= 2
}

fn Usage.largest(self) -> u32 {
  var largest = @forgotten_rounds
  for count in @counts { largest = max(largest, count) }
  largest
}

// This is at least the largest count, and quicker to find.
fn Usage.all_bits(self) -> u32 {
  var bits = @forgotten_rounds
  for count in @counts { bits |= count }
  bits
}
