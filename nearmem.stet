// An allocator for a simulated machine with several sockets, which keeps memory near its workers.
//
// One region of bytes is divided into nodes, numbered from 0. A block is reached through a handle,
// and not an address, so that it can be moved.

pub module

import ./ledger { Ledger }
import ./machine { Machine, line_size, lines_for, max_nodes }
import ./moves { Plan }
import ./placement
import ./pool { Pool, RunId }
import ./slots { Slots }
import ./stripes { StripeSize }
import ./usage { Usage }

pub type Node = machine.Node
pub type BadMachine = machine.BadMachine

// Names a block until it's freed. Use it only with the allocator that it came from.
pub type Handle = slots.Handle

// Why a call was refused. A call that's refused changes nothing.
pub type Refusal =
  | no_room
  | no_such_node(Int)
  | no_nodes
  | repeated_node(Int)
  | bad_stripe_size(Int)
  | stale_handle
  | out_of_bounds
  | no_handles_left

Refusal is Shown {
  fn text(self) -> Text {
    match self {
      :no_room => "no node that may hold the block has room for it"
      :no_such_node(node) => "the machine has no node {node}"
      :no_nodes => "a striped block needs at least one node"
      :repeated_node(node) => "node {node} is listed twice"
      :bad_stripe_size(size) => "a stripe can't have {size} bytes"
      :stale_handle => "the block has been freed"
      :out_of_bounds => "those bytes aren't all inside the block"
      :no_handles_left => "all 2^32 handles are in use"
    }
  }
}

// Where a byte of a block is now. The address counts from the start of the whole region.
pub data Location { node: Int, address: Int }

// A node's memory, in bytes. It has room for a block of up to `longest_free`.
pub data NodeStats { size: Int, used: Int, longest_free: Int }

// A move that a rebalance made. The saving is what the block's recent uses would have saved at its
// new home, before paying for the copy. Both are in the units of the machine's costs.
pub data Move { handle: Handle, from: Int, to: Int, saving: Int, copy_cost: Int }

// A run of lines that a node's pool has reserved.
type Extent { node: u8, run: RunId, start: u32 }

type Striped { stripe_size: StripeSize, lanes: List<Extent> }

type Layout = vacant | bound(Extent) | movable(Extent) | striped(Striped)

type Block { size: Size, layout: Layout }

// Bytes of a block that lie together, on one node.
type Piece { node: u8, address: Int, size: Int }

// A block that's worth moving, with the counts that it had at the end of the period.
type Candidate { slot: u32, counts: Usage, gain: Int }

pub type Allocator {
  machine: Machine,
  region: List<u8>,
  bases: List<Int>,  // The address at which each node begins.
  pools: List<Pool>,
  blocks: List<Block> = [],
  slots: Slots = Slots.new(),
  ledger: Ledger = Ledger.new(),
}
  // A bound block never leaves its node. Only `free` ends a block, and it has a claim of its own.
  claim every pub method except [free] {
    every handle: Handle { @keeps(old self, handle) }
  }

pub fn Allocator.new(nodes: [Node]) -> Allocator fails BadMachine {
  checked = Machine.new(nodes)
  var bases = List<Int>(), end = 0
  for node in nodes {
    bases.push(end)
    end += node.size
  }

  pools = checked.capacities.map(lines => Pool.new(lines))
  Allocator { machine: checked, region: List.filled(end, u8(0)), bases, pools }
}

// Returns a block of zeros that stays on `node` for as long as it lives.
pub fn Allocator.allocate_bound(edit self, size: Size, node: Int) -> Handle fails Refusal {
  claim if succeeds { @bound_node(result) == node and @live_size(result) == size }

  home = @checked_node(node)
  if not @pools[home].has_room(lines_for(size)) { fail :no_room }
  handle = @new_handle()
  @fill_slot(handle, size, :bound(@reserve_zeros(home, size)))
}

// Returns a block of zeros on `node` if that has room, and otherwise on the nearest node that has.
// A rebalance may move it.
pub fn Allocator.allocate_preferred(edit self, size: Size, node: Int) -> Handle fails Refusal {
  claim if 0 <= node < old @pools.size {
    (fails :no_room) == every each in old @pools { each.longest_free < lines_for(size) }
  }

  claim if succeeds {
    @home(result) == placement.nearest_with_room(@machine, old @pools, node, lines_for(size))
  }

  preferred = @checked_node(node)
  home =
    placement.nearest_with_room(@machine, @pools, preferred, lines_for(size)) else fail :no_room
  handle = @new_handle()
  @fill_slot(handle, size, :movable(@reserve_zeros(u8(home), size)))
}

// Returns a block of zeros whose bytes are dealt to `nodes` in turn, a stripe at a time, starting
// with the node that's under least pressure. It never moves.
pub fn Allocator.allocate_striped(
  edit self,
  size: Size,
  nodes: [Int],
  stripe_size: Int = 4096,
) -> Handle fails Refusal {
  @check_distinct(nodes)
  if nodes.is_empty() { fail :no_nodes }
  if stripe_size < 1 { fail :bad_stripe_size(stripe_size) }
  sizes = stripes.lane_sizes(size, stripe_size, nodes.size)
  homes = placement.spread(@pools, nodes, sizes) else fail :no_room
  handle = @new_handle()

  var lanes = List<Extent>()
  for lane, home in homes { lanes.push(@reserve_zeros(u8(home), sizes[lane])) }
  @fill_slot(handle, size, :striped(Striped { stripe_size, lanes }))
}

pub fn Allocator.free(edit self, handle: Handle) fails Refusal {
  claim @live_size(handle) is none
  claim every other: Handle { other == handle or @keeps(old self, other) }

  slot = @live_slot(handle)
  edit block = @blocks[slot]
  match replace(edit block.layout, :vacant) {
    :bound(extent) | :movable(extent) => @pools[extent.node].release(extent.run)
    :striped(striped) => for lane in striped.lanes { @pools[lane.node].release(lane.run) }
    :vacant => panic("a live slot has a block")
  }

  @ledger.reset(slot)
  @slots.revoke(handle)
}

// Records that a worker on node `worker` made `uses` accesses to a block, each of one line. That
// has no effect on a bound or striped block, which can't move.
pub fn Allocator.report_use(edit self, handle: Handle, worker: Int, uses: Size = 1) fails Refusal {
  slot = @live_slot(handle)
  node = @checked_node(worker)
  @ledger.record(slot, node, uses)
}

// Moves the blocks whose estimated saving exceeds their copying cost, and returns the moves in the
// order that it made them. Then it halves every count, so that old uses fade. Call it periodically.
pub fn Allocator.rebalance(edit self) -> List<Move> {
  claim every move in result { move.saving > move.copy_cost and move.from != move.to }

  // A block that isn't in the list hasn't moved.
  claim every handle: Handle {
    result.any(move => move.handle == handle) or @home(handle) == (old self).home(handle)
  }

  var made = List<Move>(), waiting = @end_period()

  // A block that finds no room gets a second turn, since others may have left by then. Going on
  // until nothing moves would take quadratic time when two full nodes trade blocks.
  for _ in 0..2 {
    var refused = List<Candidate>()
    for candidate in waiting {
      if @move_if_worthwhile(candidate.slot, candidate.counts) is some(move) {
        made.push(move)
      } else {
        refused.push(candidate)
      }
    }

    waiting = refused
  }

  made
}

// Copies `bytes` into a block, starting at `offset`.
pub fn Allocator.store(edit self, handle: Handle, offset: Int, bytes: [u8]) fails Refusal {
  slot = @slot_with_range(handle, offset, bytes.size)
  var done = 0
  while done < bytes.size {
    decreases bytes.size - done

    piece = @piece_at(slot, offset + done)
    count = min(piece.size, bytes.size - done)
    @region[piece.address..piece.address + count].copy_from(bytes[done..done + count])
    done += count
  }
}

// Fills `out` with a block's bytes, starting at `offset`.
pub fn Allocator.load(self, handle: Handle, offset: Int, edit out: [u8]) fails Refusal {
  slot = @slot_with_range(handle, offset, out.size)
  var done = 0
  while done < out.size {
    decreases out.size - done

    piece = @piece_at(slot, offset + done)
    count = min(piece.size, out.size - done)
    out[done..done + count].copy_from(@region[piece.address..piece.address + count])
    done += count
  }
}

// Returns a copy of all of a block's bytes.
pub fn Allocator.contents(self, handle: Handle) -> List<u8> fails Refusal {
  var bytes = List.filled(@size_of(handle), u8(0))
  @load(handle, 0, edit bytes)
  bytes
}

pub fn Allocator.size_of(self, handle: Handle) -> Size fails Refusal {
  claim if @live_size(handle) is some(size) { succeeds and result == size } else { fails }

  @blocks[@live_slot(handle)].size
}

// Says where the byte at `offset` is now. Offset 0 is accepted even if the block is empty.
pub fn Allocator.locate(self, handle: Handle, offset: Int = 0) -> Location fails Refusal {
  claim if succeeds and @bound_node(handle) is some(node) { result.node == node }
  claim if succeeds and @home(handle) is some(node) { result.node == node }

  slot = @slot_with_range(handle, offset, if offset == 0 { 0 } else { 1 })
  piece = @piece_at(slot, offset)
  Location { node: piece.node, address: piece.address }
}

// Describes each node's memory, in the order of the nodes.
pub fn Allocator.stats(self) -> List<NodeStats> {
  @pools.map(node_pool => NodeStats {
    size: Int(node_pool.capacity) * line_size,
    used: Int(node_pool.used) * line_size,
    longest_free: Int(node_pool.longest_free) * line_size,
  })
}

// Returns the blocks that would move if there were room, and halves the ledger's counts. Those with
// the most to gain come first, so that they get what room there is.
fn Allocator.end_period(edit self) -> List<Candidate> {
  var candidates = @ledger.end_period((slot, counts) => {
    plan = try plan_for(@machine, @pools, @blocks[slot], counts, _ => true)
    Candidate { slot, counts, gain: plan.net_saving() }
  })

  candidates.sort_by_int(candidate => -candidate.gain)
  candidates
}

fn plan_for(
  costs: Machine,
  pools: [Pool],
  block: Block,
  counts: Usage,
  is_open: fn(Pool) -> Bool,
) -> Plan? {
  :movable(extent) = block.layout else return none
  moves.best_plan(costs, pools, counts, extent.node, u32(lines_for(block.size)), is_open)
}

fn Allocator.move_if_worthwhile(edit self, slot: u32, counts: Usage) -> Move? {
  // The bytes at the new address are those that were at the old one.
  claim if result is some(move) {
    (old @blocks)[slot].layout is :movable(before)
      and @blocks[slot].layout is :movable(after)
      and move.from == before.node
      and move.to == after.node
      and every offset in 0..@blocks[slot].size {
        @region[@address_of(after) + offset] == (old @region)[@address_of(before) + offset]
      }
  }

  size = @blocks[slot].size
  :movable(source) = @blocks[slot].layout else return none
  plan = try plan_for(
    @machine,
    @pools,
    @blocks[slot],
    counts,
    target => target.has_room(lines_for(size)),
  )

  destination = @reserve(u8(plan.to), size)
  @region.copy_items(@address_of(source), @address_of(destination), size)
  @pools[source.node].release(source.run)
  @blocks[slot].layout = :movable(destination)
  Move {
    handle: @slots.handle_of(slot),
    from: source.node,
    to: plan.to,
    saving: plan.saving,
    copy_cost: plan.copy_cost,
  }
}

fn Allocator.checked_node(self, node: Int) -> u8 fails Refusal {
  if not 0 <= node < @pools.size { fail :no_such_node(node) }
  u8(node)
}

fn Allocator.check_distinct(self, nodes: [Int]) fails Refusal {
  var is_listed = [false; max_nodes]
  for node in nodes {
    if replace(edit is_listed[@checked_node(node)], true) { fail :repeated_node(node) }
  }
}

fn Allocator.live_slot(self, handle: Handle) -> u32 fails Refusal {
  if not @slots.is_live(handle) { fail :stale_handle }
  handle.slot
}

fn Allocator.slot_with_range(self, handle: Handle, offset: Int, count: Size) -> u32 fails Refusal {
  slot = @live_slot(handle)
  if not 0 <= offset <= @blocks[slot].size - count { fail :out_of_bounds }
  slot
}

fn Allocator.new_handle(edit self) -> Handle fails Refusal {
  handle = @slots.issue() else fail :no_handles_left
  if handle.slot == @blocks.size {
    @ledger.add_slot()
    @blocks.push(Block { size: 0, layout: :vacant })
  }

  handle
}

fn Allocator.fill_slot(edit self, handle: Handle, size: Size, take layout: Layout) -> Handle {
  @blocks[handle.slot] = Block { size, layout }
  handle
}

// The bytes are cleared, so that one job never sees what another left behind.
fn Allocator.reserve_zeros(edit self, node: u8, size: Size) -> Extent {
  extent = @reserve(node, size)
  address = @address_of(extent)
  @region[address..address + size].fill(0)
  extent
}

fn Allocator.reserve(edit self, node: u8, size: Size) -> Extent {
  reserved = @pools[node].reserve(u32(lines_for(size)))
  Extent { node, run: reserved.run, start: reserved.start }
}

fn Allocator.address_of(self, extent: Extent) -> Int {
  @bases[extent.node] + Int(extent.start) * line_size
}

// Returns the longest piece that begins at `offset`.
fn Allocator.piece_at(self, slot: u32, offset: Int) -> Piece {
  block = @blocks[slot]
  match block.layout {
    :bound(extent) | :movable(extent) => {
      Piece { node: extent.node, address: @address_of(extent) + offset, size: block.size - offset }
    }
    :striped(striped) => {
      position = stripes.position(offset, striped.stripe_size, striped.lanes.size)
      lane = striped.lanes[position.lane]
      Piece {
        node: lane.node,
        address: @address_of(lane) + position.offset,
        size: min(position.left_in_stripe, block.size - offset),
      }
    }
    :vacant => panic("a live slot has a block")
  }
}

// The claims above are written in terms of these definitions, which are never compiled.

pub spec fn Allocator.live_size(self, handle: Handle) -> Int? {
  if @slots.is_live(handle) { @blocks[handle.slot].size } else { none }
}

// The node of a live block that isn't striped.
pub spec fn Allocator.home(self, handle: Handle) -> Int? {
  if not @slots.is_live(handle) { return none }
  match @blocks[handle.slot].layout {
    :bound(extent) | :movable(extent) => Int(extent.node)
    :striped(_) | :vacant => none
  }
}

pub spec fn Allocator.bound_node(self, handle: Handle) -> Int? {
  if @slots.is_live(handle) and @blocks[handle.slot].layout is :bound(_) {
    @home(handle)
  } else {
    none
  }
}

// A handle that worked before still does, and if its block was bound, it's still on that node.
pub spec fn Allocator.keeps(self, before: Allocator, handle: Handle) -> Bool {
  before.live_size(handle) is none
    or (@live_size(handle) == before.live_size(handle)
      and @bound_node(handle) == before.bound_node(handle))
}
