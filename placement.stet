// Chooses a home for a new block, by distance and then by pressure.

import ./machine { Machine, lines_for }
import ./pool { Pool }

// Returns the preferred node if it has room, and otherwise the nearest one that has. Of those that
// are equally near, it takes the one under least pressure, and then the lowest number.
pub fn nearest_with_room(machine: Machine, pools: [Pool], preferred: Int, lines: Size) -> Int? {
  require 0 <= preferred < pools.size

  claim (result is none) == every each in pools { each.longest_free < lines }
  claim if pools[preferred].longest_free >= lines { result == preferred }
  claim if result is some(home) { 0 <= home < pools.size and pools[home].longest_free >= lines }

  // A fallback never passes over a nearer node that has room.
  claim if result is some(home) and home != preferred {
    every node, other in pools {
      if other.longest_free >= lines {
        machine.cost(preferred, home) <= machine.cost(preferred, node)
      }
    }
  }

  if pools[preferred].has_room(lines) { return preferred }

  var best: Int? = none
  for node, candidate in pools {
    if not candidate.has_room(lines) { continue }
    if best is some(rival) {
      further = Int(machine.cost(preferred, node)) - Int(machine.cost(preferred, rival))
      if further > 0 or (further == 0 and not candidate.is_emptier_than(pools[rival])) { continue }
    }

    best = node
  }

  best
}

// Gives each lane of a striped block a different one of `nodes`: that under least pressure of those
// with room, and on a tie the first listed. The largest lanes come first, and a node with room for
// one has room for all that follow, so this finds an arrangement whenever there is one.
pub fn spread(pools: [Pool], nodes: [Int], lane_sizes: [Size]) -> List<Int>? {
  var unused = copy nodes, homes = List<Int>()
  for size in lane_sizes {
    at = try find_emptiest_with_room(pools, unused, lines_for(size))
    homes.push(unused.remove(at))
  }

  homes
}

// Returns a position in `nodes`.
fn find_emptiest_with_room(pools: [Pool], nodes: [Int], lines: Size) -> Int? {
  var best: Int? = none
  for at, node in nodes {
    if not pools[node].has_room(lines) { continue }
    if best is some(rival) and not pools[node].is_emptier_than(pools[nodes[rival]]) { continue }
    best = at
  }

  best
}
