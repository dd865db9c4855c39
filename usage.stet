// Counts who uses a block, in 24 bytes however many nodes the machine has.
//
// This is the Misra-Gries summary. Four nodes have a counter each. When a fifth turns up, one use
// by each of the five is forgotten, until the newcomer's uses run out or a counter is free. So the
// counts are exact for up to four users, and a node with over a fifth of the uses has a counter.

pub const counters = 4

// Each round of forgetting drops one use by each of this many different nodes.
pub const nodes_per_round = counters + 1

pub type Usage {
  pub readonly counts: [u32; counters] = [0; counters],
  pub readonly nodes: [u8; counters] = [0, 1, 2, 3],  // No node has two counters.
  pub readonly forgotten_rounds: u32 = 0,
}

pub fn Usage.new() -> Usage { Usage {} }

pub fn Usage.is_idle(self) -> Bool { @largest() == 0 }

// If a counter could overflow, this first halves everything, which keeps the nodes in proportion.
pub fn Usage.record(edit self, node: u8, uses: Size) {
  var scaled = uses
  while scaled > u32.max_value() - @largest() {
    decreases scaled

    @halve()
    scaled /= 2
  }

  count = u32(scaled)
  for at in 0..counters {
    if @nodes[at] == node {
      @counts[at] += count
      return
    }
  }

  var least = 0
  for at in 1..counters {
    if @counts[at] < @counts[least] { least = at }
  }

  rounds = min(count, @counts[least])
  for at in 0..counters { @counts[at] -= rounds }
  @forgotten_rounds += rounds
  if count > rounds {
    @nodes[least] = node
    @counts[least] = count - rounds
  }
}

// Makes the uses so far count for half as much as those to come.
pub fn Usage.halve(edit self) {
  for at in 0..counters { @counts[at] /= 2 }
  @forgotten_rounds /= 2
}

fn Usage.largest(self) -> u32 {
  var largest = @forgotten_rounds
  for count in @counts { largest = max(largest, count) }
  largest
}
