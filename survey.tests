import random
import ./free_runs { Run }

type Line = free | used | pinned

fn survey_of(lines: [Line]) -> Survey {
  var gaps = List<Gap>(), pins = Pins.new(), start: u32 = 0
  for run in lines.chunks_by(line => line) {
    if run[0] is :free {
      gaps.push(Gap { run: Run { start, lines: u32(run.size), number: 0 } })
    }

    if run[0] is :pinned { _ = pins.add(start) }
    start += u32(run.size)
  }

  Survey.new(gaps.reversed(), pins)
}

// Returns the lines in use and the start of the best stretch, by walking on from each free run.
fn plain_stretch(lines: [Line], wanted: Int) -> (Int, Int)? {
  var options = List<(Int, Int)>()
  for start, first in lines {
    if first is not :free or lines.get(start - 1) == :free { continue }
    var free = 0
    for passed, line in lines[start..] {
      if line is :pinned { break }
      free += Int(line is :free)
      if free == wanted {
        options.push((passed + 1 - free, start))
        break
      }
    }
  }

  options.min()
}

test "a survey that's kept while its holes are filled goes on finding the best stretch" (
  seed: u32,
) {
  var rng = random.new(seed)
  var lines = List<Line>.filled_by(rng.below(150), _ => {
    if rng.below(30) == 0 { :pinned } else if rng.below(2) == 0 { :free } else { :used }
  })

  var survey = survey_of(lines)
  for _ in 0..30 {
    wanted = 1 + rng.below(7)
    found = survey.best_stretch_again(wanted)
    expect found == survey_of(lines).best_stretch(wanted)
    expect found.map(best => (Int(best.lines), Int(best.start))) == plain_stretch(lines, wanted)
    if found is some(best) and rng.below(2) == 0 {
      end = best.start + best.lines + u32(wanted)
      lines[best.start..end].fill(:used)
      survey.fill(best.start, end)
    }
  }
}
