// Finds the stretch of a node where sliding the blocks together makes room most cheaply.
//
// That needs the node's free runs in the order of their addresses. A pool doesn't keep them so,
// since every request would pay for it, and they're only sorted when a call may shift.

import sorted { SortedSet }
import ./free_runs { Gap }
import ./machine { line_size }
import ./neighbors { Holder, wall }

// The blocks that have to slide down to make room: where to, the first, and the lines of them all.
pub data Stretch { start: u32, first: Holder, lines: u32 }

pub fn Stretch.bytes(self) -> Size { Int(@lines) * line_size }

pub const no_shift = Stretch { start: 0, first: wall, lines: 0 }

// The first line of each of a node's pinned blocks.
pub type Pins = SortedSet<u32>

// Two holes can be joined only if they have the same next pin.
type Hole { start: u32, lines: u32, after: Holder, next_pin: u32 = 0 }

fn next_pin(pins: Pins, line: u32) -> u32 {
  for pin in pins.iter().at_least(line) { return pin }
  u32.max_value()
}

pub type Survey {
  holes: List<Hole>,                        // In the order of their addresses.
  last_found: Map<Size, Stretch?> = Map(),  // By the lines that were asked for.
}

pub fn Survey.new(gaps: [Gap], pins: Pins) -> Survey {
  var holes = gaps.map(gap => Hole { start: gap.run.start, lines: gap.run.lines, after: gap.after })
  holes.sort_by_int(hole => hole.start)
  var pin: u32 = 0
  for edit hole in holes {
    if pin <= hole.start { pin = next_pin(pins, hole.start) }
    hole.next_pin = pin
  }

  Survey { holes }
}

// Of the stretches that have enough free lines and no pin, returns the one with the fewest lines in
// use, and on a tie the lowest.
pub fn Survey.best_stretch(self, lines: Size) -> Stretch? { @search(lines, floor: no_shift) }

// Gives the same answer, for a caller that asks many times. Filling holes never makes a stretch
// better, so the search can go on from its last answer for as long as it finds others as good.
pub fn Survey.best_stretch_again(edit self, lines: Size) -> Stretch? {
  floor = try @last_found.get_or_insert(lines, no_shift)
  var best = @search(lines, floor)
  if floor.start > 0 and best?.lines != floor.lines { best = @best_stretch(lines) }
  @last_found[lines] = best
  best
}

// Notes that these lines are now all in use. They don't start in the middle of a hole.
pub fn Survey.fill(edit self, start: u32, end: u32) {
  // An empty hole stays in the list, since taking it out would move all the later ones.
  for edit hole in @holes[@holes.partition_point(hole => hole.start < start)..] {
    if hole.start >= end { break }
    filled = min(hole.lines, end - hole.start)
    hole.start += filled
    hole.lines -= filled
  }
}

// Starts where the floor does, and stops at a stretch that's as good.
fn Survey.search(self, lines: Size, floor: Stretch) -> Stretch? {
  require lines > 0

  var best: Stretch? = none
  var first = @holes.partition_point(hole => hole.start < floor.start), free = 0
  for at in first..@holes.size {
    last = @holes[at]
    if last.next_pin != @holes[first].next_pin { (first, free) = (at, 0) }

    // Each hole starts one stretch that's worth trying, which ends as soon as it has enough.
    free += last.lines
    while free >= lines {
      hole = @holes[first]
      used = u32(Int(last.start) + last.lines - hole.start - free)
      if hole.lines > 0 and (best is not some(rival) or used < rival.lines) {
        best = Stretch { start: hole.start, first: hole.after, lines: used }
        if used <= floor.lines { return best }
      }

      free -= hole.lines
      first += 1
    }
  }

  best
}
