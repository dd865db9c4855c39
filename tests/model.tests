// Runs the allocator beside a plain version, which has a flag for each line and a counter for each
// node, and searches for everything. It's told where a block was put, and judges that choice.

import nearmem { Allocator, Handle, Move, Node, Shift }
import random { Rng }

type Block { handle: Handle, bytes: List<u8>, lines: List<Int>, can_move: Bool, uses: List<Int> }

type Model {
  costs: List<List<Int>>,
  node_of_line: List<Int>,
  is_taken: List<Bool>,
  blocks: List<Block> = [],
}

fn line_count(size: Int) -> Int { max(1, (size + 63) / 64) }

fn Model.nodes(self) -> List<Int> { List.filled_by(@costs.size, node => node) }

fn Model.home(self, block: Block) -> Int { @node_of_line[block.lines[0]] }

fn Model.has_room(self, node: Int, size: Int) -> Bool {
  var streak = 0
  for line, owner in @node_of_line {
    streak = if owner == node and not @is_taken[line] { streak + 1 } else { 0 }
    if streak == line_count(size) { return true }
  }

  false
}

// The free lines in a row on a node, from this one on.
fn Model.free_from(self, node: Int, start: Int) -> Int {
  var end = start
  while @node_of_line.get(end) == node and not @is_taken[end] { end += 1 }
  end - start
}

fn Model.lines_used(self, node: Int) -> Int {
  var used = 0
  for line, owner in @node_of_line { used += Int(owner == node and @is_taken[line]) }
  used
}

fn Model.pressure(self, node: Int) -> F64 {
  F64(@lines_used(node)) / F64(@node_of_line.count(owner => owner == node))
}

fn Model.home_for(self, preferred: Int, size: Int) -> Int? {
  @nodes()
    .filter(node => @has_room(node, size))
    .min_by(node => (node != preferred, @costs[preferred][node], @pressure(node)))
}

// Tries every way of giving each lane a node of its own.
fn Model.can_spread(self, lanes: [Int], nodes: [Int]) -> Bool {
  size = lanes.first() else return true
  nodes.any(node => @has_room(node, size) and @can_spread(lanes[1..], nodes.filter(n => n != node)))
}

fn Model.move_to(self, block: Block, to: Int) -> Move {
  from = @home(block)
  saving = @nodes().sum(node => block.uses[node] * (@costs[node][from] - @costs[node][to]))
  copy_cost = line_count(block.bytes.size) * (@costs[to][from] + @costs[to][to])
  Move { handle: block.handle, from, to, saving, copy_cost }
}

fn Model.worthwhile_moves(self, block: Block) -> List<Move> {
  @nodes()
    .filter(to => block.can_move and @has_room(to, block.bytes.size))
    .map(to => @move_to(block, to))
    .filter(move => move.saving > move.copy_cost)
}

// Every line that a block touches has to have been free, and on the node that the allocator names.
fn Model.take_lines(edit self, memory: Allocator, handle: Handle, size: Int) -> List<Int> {
  var lines = List<Int>(), addresses = Set<Int>()
  for offset in 0..max(1, size) {
    location = memory.locate(handle, offset)
    expect @node_of_line[location.address / 64] == location.node and addresses.add(location.address)
    lines.push_unique(location.address / 64)
  }

  for line in lines { expect not replace(edit @is_taken[line], true) }
  lines
}

fn Model.add(edit self, memory: Allocator, handle: Handle, size: Int, can_move: Bool) {
  lines = @take_lines(memory, handle, size)
  uses = List.filled(@costs.size, 0)
  @blocks.push(Block { handle, bytes: List.filled(size, u8(0)), lines, can_move, uses })
}

fn try_bound(edit memory: Allocator, edit model: Model, size: Int, node: Int) {
  if not model.has_room(node, size) {
    expect memory.allocate_bound(size, node) fails :no_room
    return
  }

  handle = memory.allocate_bound(size, node)
  expect memory.locate(handle).node == node
  model.add(memory, handle, size, false)
}

fn try_preferred(edit memory: Allocator, edit model: Model, size: Int, node: Int) {
  home = model.home_for(node, size) else {
    expect memory.allocate_preferred(size, node) fails :no_room
    return
  }

  handle = memory.allocate_preferred(size, node)
  expect memory.locate(handle).node == home
  model.add(memory, handle, size, true)
}

fn try_striped(edit memory: Allocator, edit model: Model, size: Int, nodes: [Int], stripe: Int) {
  var dealt = List.filled(nodes.size, 0)
  for offset in 0..max(1, size) { dealt[offset / stripe % nodes.size] += 1 }
  lanes = dealt.filter(bytes => bytes > 0)
  if not model.can_spread(lanes, nodes) {
    expect memory.allocate_striped(size, nodes, stripe) fails :no_room
    return
  }

  handle = memory.allocate_striped(size, nodes, stripe)
  homes = List.filled_by(lanes.size, lane => memory.locate(handle, lane * stripe).node)
  expect Set.of(homes).size == lanes.size and homes.all(home => nodes.has(home))
  for offset in 0..size {
    expect memory.locate(handle, offset).node == homes[offset / stripe % nodes.size]
  }

  model.add(memory, handle, size, false)
}

// Each move has to be the best that its block had at the time, and no block may be left out if a
// worthwhile move was open to it all along. The first has to gain as much as any that had room.
fn try_rebalance(edit memory: Allocator, edit model: Model) {
  var overlooked = model.blocks.filter(block => not model.worthwhile_moves(block).is_empty())
  had_room = model.blocks.flat_map(block => model.worthwhile_moves(block))
  made = memory.rebalance()
  expect made.map(move => move.saving - move.copy_cost).first()
    == had_room.map(move => move.saving - move.copy_cost).max()

  for move in made {
    at = model.blocks.find_where(block => block.handle == move.handle) else panic("unknown handle")
    options = model.worthwhile_moves(model.blocks[at])
    expect options.min_by(one => (one.copy_cost - one.saving, model.pressure(one.to))) == move
    expect memory.locate(move.handle).node == move.to

    lines = model.take_lines(memory, move.handle, model.blocks[at].bytes.size)
    for line in replace(edit model.blocks[at].lines, lines) { model.is_taken[line] = false }
    overlooked.retain(block => {
      block.handle != move.handle and not model.worthwhile_moves(block).is_empty()
    })
  }

  expect overlooked.is_empty()
  for edit block in model.blocks { block.uses = block.uses.map(uses => uses / 2) }
}

// A block that has to shift may take any of the shortest runs that hold it.
fn try_grow(edit memory: Allocator, edit model: Model, at: Int, size: Int) {
  block = model.blocks[at]
  (node, needed) = (model.home(block), line_count(size))
  for line in block.lines { model.is_taken[line] = false }
  if not model.has_room(node, size) {
    expect memory.grow(block.handle, size) fails :no_room
    for line in block.lines { model.is_taken[line] = true }
    return
  }

  shift = memory.grow(block.handle, size)
  start = memory.locate(block.handle).address / 64
  if model.free_from(node, block.lines[0]) >= needed {
    expect shift == Shift { bytes: 0, cost: 0 } and start == block.lines[0]
  } else {
    runs = List.filled_by(model.is_taken.size, line => {
      if line > 0 and model.free_from(node, line - 1) > 0 { 0 } else { model.free_from(node, line) }
    })

    expect runs.filter(length => length >= needed).min() == runs[start]
    expect shift.bytes == block.lines.size * 64
    expect shift.cost == block.lines.size * 2 * model.costs[node][node]
  }

  model.blocks[at].lines = model.take_lines(memory, block.handle, size)
  model.blocks[at].bytes.grow_to(size, 0)
}

fn try_block(edit memory: Allocator, edit model: Model, edit rng: Rng) {
  at = rng.below(model.blocks.size)
  edit block = model.blocks[at]
  match rng.below(4) {
    0 => {
      memory.free(block.handle)
      expect memory.free(block.handle) fails :stale_handle
      for line in model.blocks.remove(at).lines { model.is_taken[line] = false }
    }
    1 => {
      offset = rng.below(block.bytes.size + 1)
      bytes = rng.bytes(rng.below(block.bytes.size - offset + 1))
      memory.store(block.handle, offset, bytes)
      block.bytes[offset..offset + bytes.size].copy_from(bytes)
    }
    else => {
      // Only the last four nodes have workers, so that the estimates are exact.
      worker = block.uses.size - 1 - rng.below(min(4, block.uses.size))
      uses = rng.below(40)
      memory.report_use(block.handle, worker, uses)
      block.uses[worker] += uses
    }
  }
}

// The capacities are in lines.
fn random_machine(edit rng: Rng, capacities: [Int]) -> (Allocator, Model) {
  costs = capacities.map(_ => capacities.map(_ => 10 * rng.below(4)))
  nodes =
    List.filled_by(costs.size, node => Node { size: 64 * capacities[node], costs: costs[node] })
  var node_of_line = List<Int>()
  for node, lines in capacities { node_of_line.grow_by(lines, node) }
  model = Model { costs, is_taken: List.filled(node_of_line.size, false), node_of_line }
  (Allocator.new(nodes), model)
}

test "it agrees with a plain version on a small, crowded machine" (seed: u32) {
  set_time_limit(120s)
  var rng = random.new(seed)
  count = 1 + rng.below(6)
  capacities = List.filled_by(count, _ => rng.below(16))
  var (memory, model) = random_machine(edit rng, capacities)

  for _ in 0..150 {
    size = rng.below(260)
    match rng.below(16) {
      0 => try_bound(edit memory, edit model, size, rng.below(count))
      1 | 2 => try_preferred(edit memory, edit model, size, rng.below(count))
      3 => {
        chosen = rng.sample(model.nodes(), 1 + rng.below(count))
        try_striped(edit memory, edit model, size, chosen, 1 + rng.below(100))
      }
      4 | 5 => try_rebalance(edit memory, edit model)
      else => if not model.blocks.is_empty() { try_block(edit memory, edit model, edit rng) }
    }

    for number, node in memory.stats() { expect node.used == model.lines_used(number) * 64 }
    for block in model.blocks {
      expect memory.contents(block.handle) == block.bytes
      expect memory.locate(block.handle).address / 64 == block.lines[0]
    }
  }

  for block in model.blocks { memory.free(block.handle) }
  expect memory.stats().all(node => node.used == 0 and node.longest_free == node.size)
}

test "blocks grow as a plain version says, and disturb no other" (seed: u32) {
  set_time_limit(120s)
  var rng = random.new(seed)
  var (memory, model) = random_machine(edit rng, [rng.below(40), rng.below(40)])
  for _ in 0..100 {
    match if model.blocks.is_empty() { 0 } else { rng.below(8) } {
      0 | 1 => try_preferred(edit memory, edit model, rng.below(130), rng.below(2))
      2 | 3 => {
        at = rng.below(model.blocks.size)
        try_grow(edit memory, edit model, at, model.blocks[at].bytes.size + rng.below(150))
      }
      4 => try_rebalance(edit memory, edit model)
      else => try_block(edit memory, edit model, edit rng)
    }

    for number, node in memory.stats() { expect node.used == model.lines_used(number) * 64 }
    for block in model.blocks {
      expect memory.contents(block.handle) == block.bytes
      expect memory.locate(block.handle).address / 64 == block.lines[0]
    }
  }
}

// Only node 0 has blocks, so a node that has no room for one could never hold it.
test "of all the moves that could be made, the one with most to gain comes first" (seed: u32) {
  var rng = random.new(seed)
  count = 2 + rng.below(3)
  capacities = List.filled_by(count, node => if node == 0 { 18 } else { rng.below(4) })
  var (memory, model) = random_machine(edit rng, capacities)
  for at in 0..6 {
    try_preferred(edit memory, edit model, 64 * (1 + rng.below(3)), 0)
    (worker, uses) = (rng.below(count), rng.below(100))
    memory.report_use(model.blocks[at].handle, worker, uses)
    model.blocks[at].uses[worker] = uses
  }

  options = model.blocks.flat_map(block => model.worthwhile_moves(block))
  expect memory.rebalance().map(move => move.saving - move.copy_cost).first()
    == options.map(move => move.saving - move.copy_cost).max()
}

test "the first move gains as much as any that had room, though busier nodes are full" (seed: u32) {
  set_time_limit(120s)
  var rng = random.new(seed)
  var (memory, model) = random_machine(edit rng, [5, 5, 5, 5])
  for _ in 0..14 {
    try_preferred(edit memory, edit model, 1 + rng.below(128), rng.below(4))
  }

  for _ in 0..4 {
    for edit block in model.blocks {
      (worker, uses) = (rng.below(4), rng.below(1000))
      memory.report_use(block.handle, worker, uses)
      block.uses[worker] += uses
    }

    try_rebalance(edit memory, edit model)
    freed = model.blocks.remove(rng.below(model.blocks.size))
    memory.free(freed.handle)
    for line in freed.lines { model.is_taken[line] = false }
  }
}
