// Keeps a node's holes through a rebalance, and finds each best stretch by reading few of them.
//
// The node is divided into halves, and those into halves, down to zones of a few holes. A zone has
// a *floor* for each size, which is the rank of the best stretch that started there when it was
// last searched. Filling holes never makes a stretch better, so a zone is only searched again when
// its floor is the lowest. Freeing lines can, so that drops the floors of the zones near them.

import sorted { SortedMap }
import ./stretch_search { Hole, Rank, Stretch, lowest_rank, rank_stretches }

// Sizes that are searched for together, from `least` to `most` lines.
type Band { least: Size, most: Size }

// A wider band would take longer to search again, when only one of its sizes is wanted.
const widest_band = 64

// A search takes a step for each hole's worth of its band. So two sizes that are more than this
// many average holes apart are quicker in separate bands.
const most_holes_between_sizes = 4

// A zone is halved if it has more holes than this, and is also longer than this many of its band's
// least size. A search reads a stretch's worth past its zone, so a shorter one would save little.
const most_holes_in_zone = 32
const most_stretches_in_zone = 16

// No stretch ranks below this, so it's a true floor for a zone that has yet to be searched.
const unknown_floor = lowest_rank

// A zone has the holes whose last lines are in it, since filling part of one doesn't change that.
type Zone {
  start: u32,
  end: u32,
  floors: List<Rank>,        // For each size in the band.
  reach: u32 = 0,            // No line after this has a bearing on the floors.
  searched_at: Int? = none,  // The atlas's count of changes then.
  halves: List<Zone> = [],
}

// A band's zones, as of that many opened holes. They only catch up when they're next needed.
type Chart { band: Band, whole: Zone, opened_count: Size = 0 }

// By their last lines.
type Holes = SortedMap<u32, Hole>

pub type Atlas { holes: Holes, charts: List<Chart>, opened: List<Hole> = [], changes: Int = 0 }

// `sizes` are all those that it will be asked for, in lines, from least to most.
pub fn Atlas.new(holes: [Hole], capacity: u32, sizes: [Size]) -> Atlas {
  var by_last_line = Holes.new()
  for hole in holes { _ = by_last_line.put(hole.end() - 1, hole) }
  bands = bands_for(sizes, mean_hole: 1 + holes.sum(hole => Int(hole.lines)) / (holes.size + 1))
  Atlas {
    holes: by_last_line,
    charts: bands.map(band => Chart { band, whole: Zone.new(0, capacity, band) }),
  }
}

fn bands_for(sizes: [Size], mean_hole: Size) -> List<Band> {
  var bands = List<Band>()
  for size in sizes {
    if edit bands.last() is some(band)
        and size - band.most <= most_holes_between_sizes * mean_hole
        and size - band.least < widest_band {
      band.most = size
    } else {
      bands.push(Band { least: size, most: size })
    }
  }

  bands
}

// Gives the answer that `stretch_search.best_stretch` would for all of the holes.
pub fn Atlas.best_stretch(edit self, lines: Size) -> Stretch? {
  edit chart = @charts[@charts.partition_point(chart => chart.band.most < lines)]
  for hole in @opened[chart.opened_count..] { chart.whole.drop_floors(hole) }
  chart.opened_count = @opened.size

  at = lines - chart.band.least
  while not chart.whole.confirm_lowest(@holes, @changes, chart.band, at) {}
  rank = chart.whole.floors[at]
  rank.stretch(start => @hole_from(start) else panic("a stretch starts at a hole"))
}

// Notes that these lines are now all in use. They don't start in the middle of a hole.
pub fn Atlas.fill(edit self, start: u32, end: u32) {
  @changes += 1
  while @hole_from(start) is some(hole) and hole.start < end {
    if hole.end() > end {
      _ = @holes.put(hole.end() - 1, Hole { ..hole, start: end, lines: hole.end() - end })
    } else {
      _ = @holes.remove(hole.end() - 1)
    }
  }
}

// Notes a new hole, in place of any that it has taken in.
pub fn Atlas.open(edit self, hole: Hole) {
  @fill(hole.start, hole.end())
  _ = @holes.put(hole.end() - 1, hole)
  @opened.push(hole)
}

fn Atlas.hole_from(self, line: u32) -> Hole? { @holes.iter().at_least(line).next()?.value }

fn Zone.new(start: u32, end: u32, band: Band) -> Zone {
  Zone { start, end, floors: List.filled(band.most - band.least + 1, unknown_floor) }
}

// Brings up to date the part of a zone that has the lowest floor for one size. Returns true if that
// floor is still the lowest, and so is the rank of the zone's best stretch.
fn Zone.confirm_lowest(edit self, holes: Holes, now: Int, band: Band, at: Int) -> Bool {
  if @halves.is_empty() {
    if @searched_at == now or @search(holes, band) {
      @searched_at = now
      return true
    }

    middle = @start + (@end - @start) / 2
    @halves = [Zone.new(@start, middle, band), Zone.new(middle, @end, band)]
  }

  lower = Int(@halves[1].floors[at] < @halves[0].floors[at])

  // allow(may-not-terminate): each level has half the lines, so there are at most 32.
  is_confirmed = @halves[lower].confirm_lowest(holes, now, band, at)
  (left, right) = (@halves[0].floors[..], @halves[1].floors[..])
  for n, edit floor in @floors { floor = min(left[n], right[n]) }
  @reach = max(@halves[0].reach, @halves[1].reach)
  is_confirmed and @floors[at] == @halves[lower].floors[at]
}

// Works out the floors from the holes. Returns false instead if the zone is better halved.
fn Zone.search(edit self, holes: Holes, band: Band) -> Bool {
  onward = holes.iter().at_least(@start)
  own = onward.less_than(@end).count()
  if own > most_holes_in_zone and @end - @start > most_stretches_in_zone * band.least {
    return false
  }

  // A stretch from the zone's last hole goes on until it has enough, or else up to the next pin.
  var near = List<Hole>(), missing: Int = band.most
  near.reserve(2 * own)
  @reach = @end
  for (_, hole) in onward.pairs() {
    if near.size >= own and (missing <= 0 or hole.next_pin != near.last()?.next_pin) { break }
    near.push(hole)
    if near.size >= own { missing -= hole.lines }
  }

  if near.last() is some(last) {
    @reach = max(@end, if missing > 0 { last.next_pin } else { last.end() })
  }

  rank_stretches(near, own, band.least, edit @floors)
  true
}

fn Zone.drop_floors(edit self, opened: Hole) {
  if opened.end() <= @start or opened.start > @reach { return }
  @floors.fill(unknown_floor)

  // allow(may-not-terminate): it only goes down through halves that are already there.
  for edit half in @halves { half.drop_floors(opened) }
}
