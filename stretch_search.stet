// Finds the stretch of a node where sliding the blocks together makes room most cheaply.
//
// That needs the node's free runs in the order of their addresses. A pool doesn't keep them so,
// since every request would pay for it, and they're only sorted when a call may shift.

import sorted { SortedSet }
import ./free_runs { Gap }
import ./machine { line_size }
import ./neighbors { Holder, wall }

// The blocks that have to slide down to make room: where to, the first, and the lines of them all.
pub data Stretch { start: u32, first: Holder, lines: u32 }

pub fn Stretch.bytes(self) -> Size { Int(@lines) * line_size }

pub const no_shift = Stretch { start: 0, first: wall, lines: 0 }

// The first line of each of a node's pinned blocks.
pub type Pins = SortedSet<u32>

// A free run as the search sees it. Two holes can be joined only if they have the same next pin.
//
// A pool's Gap can't do this job, since every pin and unpin would have to update the gaps before
// it. A search also copies and sorts all of a node's holes, so they leave out what only a pool
// needs.
pub data Hole { start: u32, lines: u32, after: Holder, next_pin: u32 }

pub fn Hole.of(gap: Gap, next_pin: u32) -> Hole {
  Hole { start: gap.run.start, lines: gap.run.lines, after: gap.after, next_pin }
}

pub fn Hole.end(self) -> u32 { @start + @lines }

// If there's none, it gives a line that no block can have.
pub fn next_pin(pins: Pins, line: u32) -> u32 {
  for pin in pins.iter().at_least(line) { return pin }
  u32.max_value()
}

// Returns a node's holes in the order of their addresses.
pub fn holes_of(gaps: [Gap], pins: Pins) -> List<Hole> {
  var holes = gaps.map(gap => Hole.of(gap, next_pin: 0)), pin: u32 = 0
  holes.sort_by_int(hole => hole.start)
  for edit hole in holes {
    if pin <= hole.start { pin = next_pin(pins, hole.start) }
    hole.next_pin = pin
  }

  holes
}

// Stretches are ranked by the lines that they have in use, and then by where they start. The lower
// rank is the better. Both are packed in one number, so that one comparison is enough.
pub type Rank { packed: u64 }

Rank is Ordered

const start_bits = 32

fn Rank.new(lines: u32, start: u32) -> Rank {
  Rank { packed: (u64(lines) << start_bits) + u64(start) }
}

fn Rank.lines(self) -> u32 { u32(@packed >> start_bits) }

fn Rank.start(self) -> u32 { u32(@packed % (1 << start_bits)) }

// Every stretch ranks between these two.
pub const lowest_rank = Rank.new(lines: 0, start: 0)
const no_stretch = Rank.new(lines: u32.max_value(), start: u32.max_value())

// `hole_at` gives the hole that starts at a line.
pub fn Rank.stretch(self, hole_at: fn(u32) -> Hole) -> Stretch? {
  if self == no_stretch { return none }
  Stretch { start: @start(), first: hole_at(@start()).after, lines: @lines() }
}

// Of the stretches that have enough free lines and no pin, returns the one with the fewest lines in
// use, and on a tie the lowest.
pub fn best_stretch(holes: [Hole], lines: Size) -> Stretch? {
  var best = [no_stretch]
  rank_stretches(holes, holes.size, lines, edit best)
  best[0].stretch(start => holes[holes.partition_point(hole => hole.start < start)])
}

// Searches for several sizes at once. It sets `best[n]` to the lowest rank of a stretch that starts
// at one of the first `starts` holes, and has no pin and at least `least + n` free lines.
pub fn rank_stretches(holes: [Hole], starts: Size, least: Size, edit best: [Rank]) {
  require least > 0 and best.size > 0

  best.fill(no_stretch)
  var first = 0, free: u32 = 0
  for at, last in holes {
    if last.next_pin != holes[first].next_pin { (first, free) = (at, 0) }

    // A stretch from the first hole has enough once it ends here, and more with each later hole.
    free += last.lines
    while free >= least and first < starts {
      hole = holes[first]
      var passed = free - last.lines  // The free lines before the hole that it ends with.
      for end in holes[at..] {
        if end.next_pin != hole.next_pin { break }
        rank = Rank.new(lines: end.start - hole.start - passed, start: hole.start)
        if rank >= best[best.size - 1] { break }
        passed += end.lines
        n = min(Int(passed) - least, best.size - 1)
        best[n] = min(best[n], rank)
      }

      free -= hole.lines
      first += 1
    }
  }

  // A stretch also does for any smaller size.
  for n in reverse 1..best.size { best[n - 1] = min(best[n - 1], best[n]) }
}
