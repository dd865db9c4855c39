// Chooses a home for a new block, by distance and then by pressure. A node counts as having room if
// it can make room within the request's allowance.

import ./arena { Arena }
import ./machine { Machine, lines_for }
import ./pool { Pool }
import ./stretch_search { Stretch, no_shift }

// A node, and what it has to shift first.
pub data Home { node: Int, stretch: Stretch = no_shift }

// Returns the preferred node if it has room, and otherwise the nearest one that has.
pub fn nearest_with_room(machine: Machine, pools: [Pool], preferred: Int, lines: Size) -> Int? {
  require 0 <= preferred < pools.size

  claim (result is none) == every each in pools { each.longest_free < lines }
  claim if pools[preferred].longest_free >= lines { result == preferred }
  claim if result is some(home) { 0 <= home < pools.size and pools[home].longest_free >= lines }

  // A fallback never passes over a nearer node that has room.
  claim if result is some(home) and home != preferred {
    every node, other in pools {
      if other.longest_free >= lines {
        machine.cost(preferred, home) <= machine.cost(preferred, node)
      }
    }
  }

  if pools[preferred].has_room(lines) { return preferred }

  var best: Int? = none
  for node, candidate in pools {
    if not candidate.has_room(lines) { continue }
    if best is some(rival)
        and not is_better(machine, pools, preferred, Home { node }, Home { node: rival }) {
      continue
    }

    best = node
  }

  best
}

// The same, for a request with an allowance.
pub fn nearest_within(
  machine: Machine,
  memory: Arena,
  preferred: Int,
  lines: Size,
  allowance: Size,
) -> Home? {
  require 0 <= preferred < memory.pools.size

  claim if result is some(home) {
    0 <= home.node < memory.pools.size and home.stretch.bytes() <= allowance
  }

  claim every node in 0..memory.pools.size {
    if memory.pools[node].has_room(lines) or memory.find_room(node, lines, allowance) is not none {
      result is some(home) and is_no_farther(machine, preferred, home.node, node)
    }
  }

  if memory.find_room(preferred, lines, allowance) is some(stretch) {
    return Home { node: preferred, stretch }
  }

  // Only the nodes that are at least as near as the best so far are asked, since that's slow.
  var best = nearest_with_room(machine, memory.pools, preferred, lines).map(node => Home { node })
  for node, candidate in memory.pools {
    invariant if best is some(home) {
      0 <= home.node < memory.pools.size
        and home.node != preferred
        and home.stretch.bytes() <= allowance
    }

    invariant every other in 0..memory.pools.size {
      if memory.pools[other].has_room(lines)
          or (other < node and memory.find_room(other, lines, allowance) is not none) {
        best is some(home) and is_no_farther(machine, preferred, home.node, other)
      }
    }

    if node == preferred or candidate.has_room(lines) { continue }
    if best is some(rival) and machine.cost(preferred, node) > machine.cost(preferred, rival.node) {
      continue
    }

    home = Home { node, stretch: memory.find_room(node, lines, allowance) else continue }
    if best is some(rival) and not is_better(machine, memory.pools, preferred, home, rival) {
      continue
    }

    best = home
  }

  best
}

// Fallbacks go by distance, then by the lines that they'd shift, and then by pressure. Neither is
// better if all three tie, so the lowest node wins by being found first.
inline fn is_better(
  machine: Machine,
  pools: [Pool],
  preferred: Int,
  home: Home,
  rival: Home,
) -> Bool {
  further = Int(machine.cost(preferred, home.node)) - Int(machine.cost(preferred, rival.node))
  if further != 0 { return further < 0 }
  if home.stretch.lines != rival.stretch.lines { return home.stretch.lines < rival.stretch.lines }
  pools[home.node].is_emptier_than(pools[rival.node])
}

// A node that a lane might get, and what it would shift. That's none if it can't make room.
type Offer { node: Int, stretch: Stretch? = none }

// Gives each lane of a striped block a different one of `nodes`: that under least pressure of those
// with room, and on a tie the first listed. The largest lanes come first, and a node with room for
// one has room for all that follow, so this finds an arrangement whenever there is one.
pub fn spread(memory: Arena, nodes: [Int], lane_sizes: [Size], allowance: Size) -> List<Home>? {
  claim if result is some(found) {
    every home in found { nodes.has(home.node) and home.stretch.bytes() <= allowance }
  }

  claim if result is some(found) and are_distinct(nodes) { are_on_different_nodes(found) }

  var unused = nodes.map(node => Offer { node }), homes = List<Home>()
  homes.reserve(lane_sizes.size)
  for lane, size in lane_sizes {
    invariant every offer in unused { nodes.has(offer.node) }
    invariant every offer in unused {
      if offer.stretch is some(stretch) { stretch.bytes() <= allowance }
    }

    invariant if are_distinct(nodes) {
      are_from_different_nodes(unused) and are_on_different_nodes(homes) and every home in homes {
        every offer in unused { offer.node != home.node }
      }
    }

    // Lanes come in at most three sizes, and a node that has to shift is slow to ask.
    if lane == 0 or size != lane_sizes[lane - 1] {
      lines = lines_for(size)
      for edit offer in unused {
        offer.stretch = memory.find_room(offer.node, lines, allowance)
      }
    }

    chosen = unused.remove(try find_emptiest_with_room(memory.pools, unused))
    homes.push(Home { node: chosen.node, stretch: try chosen.stretch })
  }

  homes
}

// Returns a position in `offers`.
fn find_emptiest_with_room(pools: [Pool], offers: [Offer]) -> Int? {
  var best: Int? = none
  for at, offer in offers {
    if offer.stretch is none { continue }
    if best is some(rival) and not pools[offer.node].is_emptier_than(pools[offers[rival].node]) {
      continue
    }

    best = at
  }

  best
}

// The preferred node counts as nearer than any other, whatever it costs.
pub spec fn is_no_farther(machine: Machine, preferred: Int, home: Int, other: Int) -> Bool {
  home == preferred
    or (other != preferred
      and machine.cost_or_zero(preferred, home) <= machine.cost_or_zero(preferred, other))
}

pub spec fn are_distinct(nodes: [Int]) -> Bool {
  every j in 0..nodes.size {
    every i in 0..j { nodes[i] != nodes[j] }
  }
}

pub spec fn are_on_different_nodes(homes: [Home]) -> Bool {
  every j in 0..homes.size {
    every i in 0..j { homes[i].node != homes[j].node }
  }
}

spec fn are_from_different_nodes(offers: [Offer]) -> Bool {
  every j in 0..offers.size {
    every i in 0..j { offers[i].node != offers[j].node }
  }
}
