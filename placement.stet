// Chooses a home for a new block, by distance and then by pressure. A node counts as having room if
// it can make room within the request's allowance.

import ./arena { Arena }
import ./machine { Machine, lines_for }
import ./pool { Pool }
import ./survey { Stretch }

// A node, and what it has to shift first.
pub data Home { node: Int, stretch: Stretch }

// Returns the preferred node if it has room, and otherwise the nearest one that has. Of those that
// are equally near, it takes the one that shifts least, then the one under least pressure, and then
// the lowest number.
pub inline fn nearest_with_room(
  machine: Machine,
  memory: Arena,
  preferred: Int,
  lines: Size,
  allowance: Size,
) -> Home? {
  require 0 <= preferred < memory.pools.size

  claim (result is none)
    == every node in 0..memory.pools.size { memory.find_room(node, lines, allowance) is none }
  claim if memory.find_room(preferred, lines, allowance) is not none { result?.node == preferred }
  claim if result is some(home) {
    0 <= home.node < memory.pools.size
      and memory.find_room(home.node, lines, allowance) == home.stretch
  }

  // A fallback never passes over a nearer node that has room.
  claim if result is some(home) and home.node != preferred {
    every node in 0..memory.pools.size {
      if memory.find_room(node, lines, allowance) is not none {
        machine.cost(preferred, home.node) <= machine.cost(preferred, node)
      }
    }
  }

  if memory.find_room(preferred, lines, allowance) is some(stretch) {
    return Home { node: preferred, stretch }
  }

  var best: Home? = none
  for node, candidate in memory.pools {
    distance = machine.cost(preferred, node)
    if node == preferred
        or (best is some(rival) and distance > machine.cost(preferred, rival.node)) {
      continue
    }

    stretch = memory.find_room(node, lines, allowance) else continue
    if best is some(rival) and distance == machine.cost(preferred, rival.node) {
      more = Int(stretch.lines) - rival.stretch.lines
      if more > 0 or (more == 0 and not candidate.is_emptier_than(memory.pools[rival.node])) {
        continue
      }
    }

    best = Home { node, stretch }
  }

  best
}

// Gives each lane of a striped block a different one of `nodes`: that under least pressure of those
// with room, and on a tie the first listed. The largest lanes come first, and a node with room for
// one has room for all that follow, so this finds an arrangement whenever there is one.
pub fn spread(memory: Arena, nodes: [Int], lane_sizes: [Size], allowance: Size) -> List<Home>? {
  var homes = List<Home>(), open = List<Home>(), lines = 0
  for size in lane_sizes {
    // Lanes come in at most three sizes, and a node that has to shift is slow to ask.
    if lines_for(size) != lines {
      lines = lines_for(size)
      open.clear()
      for node in nodes {
        if homes.any(home => home.node == node) { continue }
        if memory.find_room(node, lines, allowance) is some(stretch) {
          open.push(Home { node, stretch })
        }
      }
    }

    homes.push(open.remove(try find_emptiest(memory.pools, open)))
  }

  homes
}

// Returns a position in `homes`.
fn find_emptiest(pools: [Pool], homes: [Home]) -> Int? {
  var best: Int? = none
  for at, home in homes {
    if best is some(rival) and not pools[home.node].is_emptier_than(pools[homes[rival].node]) {
      continue
    }

    best = at
  }

  best
}
