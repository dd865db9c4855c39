// Finds the stretch of a node where sliding the blocks together makes room most cheaply.
//
// That needs the node's free runs in the order of their addresses. A pool doesn't keep them so,
// since every request would pay for it, and they're only sorted when a call may shift.

import ./free_runs { Gap }
import ./machine { line_size }
import ./neighbors { Holder, wall }

// The blocks that have to slide down to make room: the first, and the lines that they all have.
pub data Stretch { first: Holder, lines: u32 }

pub fn Stretch.bytes(self) -> Size { Int(@lines) * line_size }

pub const no_shift = Stretch { first: wall, lines: 0 }

type Hole { start: u32, lines: u32, after: Holder }

// Both lists are in the order of their addresses. A pin is the first line of a pinned block.
pub type Survey { holes: List<Hole>, pins: List<u32> }

pub fn Survey.new(gaps: [Gap], pins: [u32]) -> Survey {
  var holes = gaps.map(gap => Hole { start: gap.run.start, lines: gap.run.lines, after: gap.after })
  holes.sort_by_int(hole => hole.start)
  Survey { holes, pins: pins.sorted() }
}

// Of the stretches that have enough free lines and no pin, returns the one with the fewest lines in
// use, and on a tie the lowest.
pub fn Survey.best_stretch(self, lines: Size) -> Stretch? {
  require lines > 0

  var best: Stretch? = none
  var first = 0, free = 0, pins_passed = 0
  for at, last in @holes {
    while pins_passed < @pins.size and @pins[pins_passed] < last.start {
      pins_passed += 1
      (first, free) = (at, 0)
    }

    // Each hole starts one stretch that's worth trying, which ends as soon as it has enough.
    free += last.lines
    while free >= lines {
      hole = @holes[first]
      used = u32(Int(last.start) + last.lines - hole.start - free)
      if best is not some(rival) or used < rival.lines {
        best = Stretch { first: hole.after, lines: used }
      }

      free -= hole.lines
      first += 1
    }
  }

  best
}
