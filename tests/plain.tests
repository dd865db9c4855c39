// A plain version of the whole allocator, which shares no code with the real one. It keeps each
// block's bytes in a list of their own, and searches for everything. The two have to give exactly
// the same answers, down to addresses, ties and the order of moves.

import nearmem { Allocator, Handle, Location, Move, Node, NodeStats, Shift }
import random { Rng }

// Runs are kept in address order. `freed_at` says which free run is the newest.
data Run { number: Int, start: Int, lines: Int, freed_at: Int? }

type PlainPool {
  base: Int,
  capacity: Int,
  runs: List<Run>,
  spare_numbers: List<Int> = [],
  clock: Int = 0,
  shifted: Int = 0,
}

fn PlainPool.used(self) -> Int {
  @runs.sum(run => if run.freed_at is none { run.lines } else { 0 })
}

fn PlainPool.pressure(self) -> F64 { F64(@used()) / F64(@capacity) }

fn PlainPool.longest_free(self) -> Int {
  @runs.map(run => if run.freed_at is none { 0 } else { run.lines }).max() else 0
}

// Of the shortest runs that fit, it takes the newest, or from 4,096 lines the lowest number.
fn PlainPool.reserve(edit self, lines: Int) -> Int {
  run = @runs
      .filter(one => one.freed_at is not none and one.lines >= lines)
      .min_by(
        one => (one.lines, if one.lines < 4096 { -(one.freed_at else 0) } else { one.number })
      )
    else panic("the caller found room")

  @reserve_from(run, lines)
}

fn PlainPool.reserve_from(edit self, run: Run, lines: Int) -> Int {
  at = @runs.find(run) else panic("it came from the list")
  @runs[at] = Run { ..run, lines, freed_at: none }
  if run.lines > lines {
    @clock += 1
    number = @spare_numbers.pop() else (@runs.size + 1)
    @runs.insert(at + 1, Run {
      number,
      start: run.start + lines,
      lines: run.lines - lines,
      freed_at: @clock,
    })
  }

  @base + run.start * 64
}

fn PlainPool.release(edit self, address: Int) {
  at = @runs.find_where(run => @base + run.start * 64 == address) else panic("it was reserved")
  @clock += 1
  @runs[at].freed_at = @clock
  for first in [at, at - 1] {
    if @runs.slice(first, first + 2) is some(pair) and pair.all(run => run.freed_at is not none) {
      second = @runs.remove(first + 1)
      @spare_numbers.push(second.number)
      @runs[first].lines += second.lines
      @runs[first].freed_at = @clock
    }
  }
}

// Returns the block's new address.
fn PlainPool.slide(edit self, address: Int, lines: Int) -> Int {
  @release(address)
  @shifted += lines * 64
  joined = @runs.last_where(run => @base + run.start * 64 <= address) else panic("it was in a run")
  @reserve_from(joined, lines)
}

// Takes more lines from the start of the free run after a block, if that has enough.
fn PlainPool.extend(edit self, address: Int, added: Int) -> Bool {
  if added == 0 { return true }
  at = @runs.find_where(run => @base + run.start * 64 == address) else panic("it was reserved")
  next = @runs.get(at + 1) else return false
  if next.freed_at is none or next.lines < added { return false }
  @runs[at].lines += added
  if next.lines == added {
    @spare_numbers.push(@runs.remove(at + 1).number)
  } else {
    @clock += 1
    @runs[at + 1] = Run {
      ..next,
      start: next.start + added,
      lines: next.lines - added,
      freed_at: @clock,
    }
  }

  true
}

data Counter { node: Int, count: Int }

// Counts and rounds are in units of `unit` uses. These tests are too short for them to lose track.
type Counts {
  counters: List<Counter> = List.filled_by(4, node => Counter { node, count: 0 }),
  rounds: Int = 0,
  unit: Int = 1,
  waiting: List<Counter> = [],
}

// In larger units, the reports wait for a rebalance, and each node's are then counted as one.
fn Counts.report(edit self, node: Int, uses: Int) {
  if @unit == 1 { @record(node, uses) } else { @waiting.push(Counter { node, count: uses }) }
}

fn Counts.catch_up(edit self, nodes: [Int]) {
  for node in nodes {
    uses = @waiting.filter(one => one.node == node).sum(one => one.count)
    if uses > 0 { @record(node, uses) }
  }

  @waiting.clear()
}

fn Counts.halve(edit self) {
  if @unit > 1 {
    @unit /= 2
    return
  }

  is_odd = @counters.any(counter => counter.count % 2 == 1)
  for edit counter in @counters { counter.count /= 2 }
  if @rounds > 0 and is_odd {
    @rounds = @rounds / 2 + 1
  } else {
    @rounds = if @rounds == 1 { 0 } else { @rounds.ceil_div(2) }
  }
}

fn Counts.record(edit self, node: Int, uses: Int) {
  count = uses / @unit
  own = @counters.find_where(counter => counter.node == node)
  least = @counters.find_min_by(counter => counter.count) else panic("there are counters")
  rounds = if own is none { min(count, @counters[least].count) } else { 0 }
  if @rounds + rounds + 1 >= 1 << 26 or @counters.any(counter => counter.count + count >= 1 << 32) {
    for edit counter in @counters { counter.count /= 2 }
    (@rounds, @unit) = (@rounds / 2 + 1, @unit * 2)
    @record(node, uses)
    return
  }

  @rounds += rounds + Int(uses % @unit != 0)
  if own is some(at) {
    @counters[at].count += count
  } else {
    for edit counter in @counters { counter.count -= rounds }
    if count > rounds { @counters[least] = Counter { node, count: count - rounds } }
  }
}

// A block that isn't striped has one lane.
type Block {
  handle: Handle,
  bytes: List<u8>,
  lanes: List<Location>,
  stripe: Int,
  can_move: Bool,
  is_striped: Bool = false,
  is_pinned: Bool = false,
  counts: Counts = Counts {},
}

fn Block.locate(self, offset: Int) -> Location {
  lane = @lanes[offset / @stripe % @lanes.size]
  Location {
    ..lane,
    address: lane.address + offset / @stripe / @lanes.size * @stripe + offset % @stripe,
  }
}

type PlainAllocator {
  costs: List<List<Int>>,
  pools: List<PlainPool>,
  blocks: List<Block?> = [],
  vacant_slots: List<Int> = [],
}

fn PlainAllocator.new(nodes: [Node]) -> PlainAllocator {
  pools = List.filled_by(nodes.size, at => PlainPool {
    base: nodes[..at].sum(node => node.size),
    capacity: nodes[at].size / 64,
    runs: [Run { number: 1, start: 0, lines: nodes[at].size / 64, freed_at: 0 }],
  })

  PlainAllocator { costs: nodes.map(node => node.costs), pools }
}

fn line_count(size: Int) -> Int { max(1, (size + 63) / 64) }

fn PlainAllocator.nodes(self) -> List<Int> { List.filled_by(@pools.size, node => node) }

// Returns the runs that have to slide to make room. It tries every pair of free runs.
fn PlainAllocator.to_shift(self, node: Int, size: Int) -> List<Run>? {
  pool = @pools[node]
  if pool.longest_free() >= line_count(size) { return [] }
  var options = List<List<Run>>()
  for end, last in pool.runs {
    for start, first in pool.runs[..end] {
      if first.freed_at is none or last.freed_at is none { continue }
      stretch = pool.runs[start..end + 1]
      used = stretch.filter(run => run.freed_at is none)
      if bytes_in(stretch) - bytes_in(used) < size { continue }
      if used.all(run => not @is_pinned_at(pool.base + run.start * 64)) { options.push(used) }
    }
  }

  options.min_by(used => (bytes_in(used), used[0].start))
}

fn bytes_in(runs: [Run]) -> Int { runs.sum(run => run.lines * 64) }

fn PlainAllocator.is_pinned_at(self, address: Int) -> Bool {
  @blocks.any(
    entry => entry is some(block)
      and block.is_pinned
      and block.lanes.any(lane => lane.address == address)
  )
}

fn PlainAllocator.quote(self, node: Int, size: Int) -> Shift? {
  bytes = bytes_in(try @to_shift(node, size))
  Shift { bytes, cost: bytes / 64 * 2 * @costs[node][node] }
}

fn PlainAllocator.make_room(edit self, node: Int, size: Int) {
  for run in @to_shift(node, size) else panic("the caller had a quote") {
    from = @pools[node].base + run.start * 64
    to = @pools[node].slide(from, run.lines)
    for edit entry in @blocks {
      edit block = entry else continue
      for edit lane in block.lanes {
        if lane.address == from { lane.address = to }
      }
    }
  }
}

fn PlainAllocator.with_room(self, nodes: [Int], size: Int, allowance: Int = 0) -> List<Int> {
  nodes.filter(node => @quote(node, size) is some(quote) and quote.bytes <= allowance)
}

fn PlainAllocator.reserve(edit self, node: Int, size: Int) -> Location {
  @make_room(node, size)
  Location { node, address: @pools[node].reserve(line_count(size)) }
}

fn PlainAllocator.place_near(
  edit self,
  size: Int,
  preferred: Int,
  nodes: [Int],
  allowance: Int,
) -> Location? {
  home = try @with_room(nodes, size, allowance).min_by(node => {
    (
      node != preferred,
      @costs[preferred][node],
      @quote(node, size)?.bytes else 0,
      @pools[node].pressure(),
    )
  })

  @reserve(home, size)
}

fn PlainAllocator.spread(
  edit self,
  size: Int,
  nodes: [Int],
  stripe: Int,
  allowance: Int,
) -> List<Location>? {
  var dealt = List.filled(nodes.size, 0), homes = List<Int>()
  for turn in 0..max(1, size).ceil_div(stripe) {
    dealt[turn % nodes.size] += min(stripe, max(1, size) - turn * stripe)
  }

  for bytes in dealt.filter(bytes => bytes > 0) {
    open = @with_room(nodes.filter(node => not homes.has(node)), bytes, allowance)
    homes.push(try open.min_by(node => @pools[node].pressure()))
  }

  List.filled_by(homes.size, lane => @reserve(homes[lane], dealt[lane]))
}

// To see whether a block can shift, it frees the block in a copy of its pool.
fn PlainAllocator.grow(edit self, slot: Int, size: Int) -> Shift? {
  edit block = @blocks[slot] else panic("it's live")
  (home, lines) = (block.lanes[0], line_count(block.bytes.size))
  var pool = copy @pools[home.node], shifted = 0
  if not pool.extend(home.address, line_count(size) - lines) {
    pool.release(home.address)
    if block.is_pinned or pool.longest_free() < line_count(size) { return none }
    block.lanes[0].address = pool.reserve(line_count(size))
    shifted = lines
  }

  pool.shifted += shifted * 64
  @pools[home.node] = pool
  block.bytes.grow_to(size, 0)
  Shift { bytes: shifted * 64, cost: shifted * 2 * @costs[home.node][home.node] }
}

fn PlainAllocator.would_grow_unpinned(self, slot: Int, size: Int) -> Bool {
  var trial = copy self
  if edit trial.blocks[slot] is some(block) { block.is_pinned = false }
  trial.grow(slot, size) is not none
}

fn PlainAllocator.add(edit self, take block: Block) {
  if @vacant_slots.pop() is some(slot) { @blocks[slot] = block } else { @blocks.push(block) }
}

fn PlainAllocator.worthwhile_moves(self, block: Block, nodes: [Int]) -> List<Move> {
  from = block.lanes[0].node
  options = nodes.map(to => {
    savings = @costs.map(row => row[from] - row[to])
    saving = block.counts.rounds * savings.filter(one => one < 0).sorted().first_items(5).sum()
      + block.counts.counters.filter(one => one.count > 0).sum(one => one.count * savings[one.node])

    copy_cost = line_count(block.bytes.size) * (@costs[to][from] + @costs[to][to])
    Move { handle: block.handle, from, to, saving: saving * block.counts.unit, copy_cost }
  })

  options.filter(move => block.can_move and not block.is_pinned and move.saving > move.copy_cost)
}

fn PlainAllocator.best_gain(self, block: Block, nodes: [Int]) -> Int? {
  @worthwhile_moves(block, nodes).map(move => move.saving - move.copy_cost).max()
}

fn PlainAllocator.rebalance(edit self, allowance: Int) -> List<Move> {
  nodes = @nodes()
  for edit entry in @blocks {
    if edit entry is some(block) { block.counts.catch_up(nodes) }
  }

  var order = List<(Bool, Int, Int, Int)>(), made = List<Move>()
  for slot, entry in @blocks {
    block = entry else continue
    large_enough = nodes.filter(node => @pools[node].capacity >= line_count(block.bytes.size))
    anywhere = @best_gain(block, large_enough) else continue
    with_room = @best_gain(block, @with_room(nodes, block.bytes.size))
    order.push((with_room is none, -(with_room else 0), -anywhere, slot))
  }

  var left = allowance
  for at, (_, _, _, slot) in order.sorted().repeat(if allowance > 0 { 3 } else { 2 }) {
    block = @blocks[slot] else continue
    if made.any(move => move.handle == block.handle) { continue }
    size = block.bytes.size
    open = @with_room(nodes, size, if at < 2 * order.size { 0 } else { left })
    move = @worthwhile_moves(block, open)
        .map(one => Move { ..one, shift_cost: @quote(one.to, size)?.cost else 0 })
        .filter(one => one.saving > one.copy_cost + one.shift_cost)
        .min_by(one => (one.copy_cost + one.shift_cost - one.saving, @pools[one.to].pressure()))
      else continue

    left -= @quote(move.to, size)?.bytes else 0
    @blocks[slot] = Block { ..block, lanes: [@reserve(move.to, block.bytes.size)] }
    @pools[move.from].release(block.lanes[0].address)
    made.push(move)
  }

  for edit entry in @blocks {
    if edit entry is some(block) { block.counts.halve() }
  }

  made
}

// Makes the same random calls on both versions. Sizes are mostly whole units, so that they tie.
type Pair { real: Allocator, plain: PlainAllocator, rng: Rng, unit: Size }

fn Pair.new(seed: u32, unit: Size) -> Pair {
  var rng = random.new(seed)
  count = 1 + rng.below(9)
  step = [1, 10, 21_845][rng.below(3)]
  nodes = List.filled_by(count, _ => Node {
    size: unit * rng.below(40),
    costs: List.filled_by(count, _ => step * rng.below(4)),
  })

  Pair { real: Allocator.new(nodes), plain: PlainAllocator.new(nodes), rng, unit }
}

fn Pair.pick_size(edit self) -> Size {
  if @rng.below(4) == 0 { @rng.below(@unit * 4) } else { @unit * @rng.below(3) }
}

// Some are a byte short of a whole unit.
fn Pair.pick_allowance(edit self) -> Size {
  if @rng.below(3) == 0 { 0 } else { @unit * (1 + @rng.below(8)) - @rng.below(2) }
}

fn Pair.allocate(edit self, can_move: Bool) {
  (size, node, allowance) = (@pick_size(), @rng.below(@plain.pools.size), @pick_allowance())
  nodes = @plain.nodes().filter(one => can_move or one == node)
  lane = @plain.place_near(size, node, nodes, allowance) else {
    expect @real.allocate_bound(size, node, allowance) fails :no_room
    if can_move {
      expect @real.allocate_preferred(size, node, allowance) fails :no_room
    }

    return
  }

  handle = if can_move {
    @real.allocate_preferred(size, node, allowance)
  } else {
    @real.allocate_bound(size, node, allowance)
  }

  @plain.add(Block { handle, bytes: List.filled(size, u8(0)), lanes: [lane], stripe: 1, can_move })
}

fn Pair.allocate_striped(edit self) {
  (size, stripe, allowance) = (@pick_size(), @unit / 64 + @rng.below(@unit), @pick_allowance())
  nodes = @rng.sample(@plain.nodes(), 1 + @rng.below(@plain.pools.size))
  lanes = @plain.spread(size, nodes, stripe, allowance) else {
    expect @real.allocate_striped(size, nodes, stripe, allowance) fails :no_room
    return
  }

  handle = @real.allocate_striped(size, nodes, stripe, allowance)
  bytes = List.filled(size, u8(0))
  @plain.add(Block { handle, bytes, lanes, stripe, can_move: false, is_striped: true })
}

fn Pair.rebalance(edit self) {
  allowance = @pick_allowance()
  expect @real.rebalance(allowance) == @plain.rebalance(allowance)
}

fn Pair.make_room(edit self) {
  node = @rng.below(@plain.pools.size)
  size = @plain.pools[node].longest_free() * 64 + @pick_size()
  quote = @plain.quote(node, size) else {
    expect @real.quote_room(size, node) fails :no_room
    expect @real.make_room(size, node) fails :no_room
    return
  }

  expect @real.quote_room(size, node) == quote and @real.make_room(size, node) == quote
  @plain.make_room(node, size)
}

// Returns an offset and a size. Short ranges are as likely as long ones.
fn pick_range(edit rng: Rng, size: Size) -> (Int, Int) {
  if rng.below(8) == 0 { return (0, size) }
  offset = rng.below(size + 1)
  (offset, rng.below(size - offset + 1) >> rng.below(8))
}

fn Pair.free(edit self, slot: Int) {
  block = @plain.blocks[slot] else return
  expect @real.contents(block.handle) == block.bytes
  @real.store(block.handle, 0, List.filled(block.bytes.size, u8(0xee)))
  @real.free(block.handle)
  expect @real.report_use(block.handle, 0) fails :stale_handle
  for lane in block.lanes { @plain.pools[lane.node].release(lane.address) }
  @plain.blocks[slot] = none
  @plain.vacant_slots.push(slot)
}

fn Pair.grow(edit self, slot: Int) {
  block = @plain.blocks[slot] else return
  size =
    max(block.bytes.size + if @rng.below(4) == 0 { @rng.below(70) - 5 } else { @pick_size() }, 0)
  if block.is_striped {
    expect @real.grow(block.handle, size) fails :striped_block
  } else if size < block.bytes.size {
    expect @real.grow(block.handle, size) fails :smaller_size
  } else if @plain.grow(slot, size) is some(shift) {
    expect @real.grow(block.handle, size) == shift
  } else if @plain.would_grow_unpinned(slot, size) {
    expect @real.grow(block.handle, size) fails :pinned_block
  } else {
    expect @real.grow(block.handle, size) fails :no_room
  }
}

fn Pair.use_block(edit self, slot: Int) {
  edit block = @plain.blocks[slot] else return
  (offset, size) = pick_range(edit @rng, block.bytes.size)
  match @rng.below(7) {
    0 => @free(slot)
    1 | 2 => {
      bytes = @rng.bytes(37).repeat(size / 37 + 1)
      @real.store(block.handle, offset, bytes[..size])
      block.bytes[offset..offset + size].copy_from(bytes[..size])
    }
    3 => {
      var out = List.filled(size, u8(0xdd))
      @real.load(block.handle, offset, edit out)
      expect out == block.bytes[offset..offset + size]
      if size > 0 {
        expect @real.locate(block.handle, offset) == block.locate(offset)
      }
    }
    4 => {
      block.is_pinned = @rng.below(3) == 0
      if block.is_pinned { @real.pin(block.handle) } else { @real.unpin(block.handle) }
    }
    else => for _ in 0..@rng.below(8) {
      worker = @rng.below(@plain.pools.size)
      uses = if @rng.below(20) == 0 { 1 << @rng.below(40) } else { @rng.below(4) * @unit / 16 }
      @real.report_use(block.handle, worker, uses)
      if uses > 0 { block.counts.report(worker, uses) }
    }
  }
}

fn Pair.step(edit self) {
  match @rng.below(28) {
    0 => @allocate_striped()
    1 => @rebalance()
    2..=6 => @allocate(can_move: @rng.below(4) > 0)
    7 => @make_room()
    8..=10 => if not @plain.blocks.is_empty() { @grow(@rng.below(@plain.blocks.size)) }
    else => if not @plain.blocks.is_empty() { @use_block(@rng.below(@plain.blocks.size)) }
  }
}

fn Pair.compare(self) {
  expect @real.stats() == @plain.pools.map(pool => NodeStats {
    size: pool.capacity * 64,
    used: pool.used() * 64,
    longest_free: pool.longest_free() * 64,
    shifted: pool.shifted,
  })

  for entry in @plain.blocks {
    block = entry else continue
    expect @real.locate(block.handle) == block.lanes[0]
    expect @real.is_pinned(block.handle) == block.is_pinned
    expect @real.contents(block.handle) == block.bytes
  }
}

test "every answer is the plain version's" (seed: u32) {
  set_time_limit(120s)
  var pair = Pair.new(seed, unit: [64, 64, 320, 1024, 4160, 128 * 1024][seed % 6])
  for _ in 0..4 {
    for _ in 0..100 { pair.step() }
    pair.compare()
  }
}

// Nodes that are filled and then thinned out have many small holes, and blocks that want each
// other's nodes. So most large requests need a shift, and a third turn makes several moves.
test "every answer is the plain version's when memory is in small pieces" (seed: u32) {
  set_time_limit(120s)
  var pair = Pair.new(seed, unit: 64)
  for _ in 0..pair.plain.pools.sum(pool => pool.capacity) { pair.allocate(can_move: true) }
  for _ in 0..3 {
    for slot in 0..pair.plain.blocks.size {
      edit block = pair.plain.blocks[slot] else continue
      if block.bytes.size > 64 {
        (worker, uses) = (pair.rng.below(pair.plain.pools.size), 1 << pair.rng.below(10))
        pair.real.report_use(block.handle, worker, uses)
        block.counts.report(worker, uses)
      } else if pair.rng.below(4) == 0 {
        pair.free(slot)
      }
    }

    allowance = pair.rng.below(4096)
    expect pair.real.rebalance(allowance) == pair.plain.rebalance(allowance)
    for _ in 0..20 { pair.step() }
    pair.compare()
  }
}
