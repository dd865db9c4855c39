import random { Rng }
import ./free_runs { Gap, Run }
import ./stretch_search { Pins, best_stretch, holes_of }

type Line = free | used | pinned

fn holes_in(lines: [Line]) -> List<Hole> {
  var gaps = List<Gap>(), pins = Pins.new(), start: u32 = 0
  for run in lines.chunks_by(line => line) {
    if run[0] is :free {
      gaps.push(Gap { run: Run { start, lines: u32(run.size), number: 0 } })
    }

    if run[0] is :pinned { _ = pins.add(start) }
    start += u32(run.size)
  }

  holes_of(gaps.reversed(), pins)
}

// Returns the lines in use and the start of the best stretch, by walking on from each free run.
fn plain_stretch(lines: [Line], wanted: Int) -> (Int, Int)? {
  var options = List<(Int, Int)>()
  for start, first in lines {
    if first is not :free or lines.get(start - 1) == :free { continue }
    var free = 0
    for passed, line in lines[start..] {
      if line is :pinned { break }
      free += Int(line is :free)
      if free == wanted {
        options.push((passed + 1 - free, start))
        break
      }
    }
  }

  options.min()
}

test "an atlas goes on finding the best stretch while holes are filled and opened" (seed: u32) {
  set_time_limit(120s)
  var rng = random.new(seed)
  (size, pin_odds, free_odds) =
    ([150, 1000][rng.below(2)], [30, 1000][rng.below(2)], 2 + rng.below(3))
  var lines = List<Line>.filled_by(1 + rng.below(size), _ => {
    if rng.below(pin_odds) == 0 {
      :pinned
    } else if rng.below(free_odds) == 0 {
      :free
    } else {
      :used
    }
  })

  asked = List<Size>.filled_by(60, _ => 1 + rng.below(if rng.below(4) == 0 { 100 } else { 7 }))
  var atlas = Atlas.new(holes_in(lines), u32(lines.size), Set.of(asked).keys().sorted())
  for wanted in asked {
    found = atlas.best_stretch(wanted)
    expect found == best_stretch(holes_in(lines), wanted)
    expect found.map(best => (Int(best.lines), Int(best.start))) == plain_stretch(lines, wanted)
    if found is some(best) and rng.below(2) == 0 {
      end = best.start + best.lines + u32(wanted)
      lines[best.start..end].fill(:used)
      atlas.fill(best.start, end)
    }

    at = rng.below(lines.size)
    if lines[at] is :used {
      lines[at] = :free
      atlas.open(holes_in(lines).first_where(hole => hole.end() > at) else panic("it's free"))
    }
  }
}
