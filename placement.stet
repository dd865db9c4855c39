// Chooses a home for a new block, by distance and then by pressure.

import ./machine { Machine }
import ./pool { Pool }

// Returns the preferred node if it has room, and otherwise the nearest one that has. Of those that
// are equally near, it takes the one under least pressure, and then the lowest number.
pub fn nearest_with_room(machine: Machine, pools: [Pool], preferred: Int, lines: Size) -> Int? {
  if pools[preferred].has_room(lines) { return preferred }

  var best: Int? = none
  for node, candidate in pools {
    if not candidate.has_room(lines) { continue }
    if best is some(rival) {
      further = Int(machine.cost(preferred, node)) - Int(machine.cost(preferred, rival))
      if further > 0 or (further == 0 and not candidate.is_emptier_than(pools[rival])) { continue }
    }

    best = node
  }

  best
}
