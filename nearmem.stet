// An allocator for a simulated machine with several sockets, which keeps memory near its workers.
//
// One region of bytes is divided into nodes, numbered from 0. A block is reached through a handle,
// and not an address, so that it can be moved.
//
// This file has the public calls and what they claim. Their helpers are in allocator/, and the
// terms that the claims use are in allocator/terms.stet.

pub module

part allocator/lookups, allocator/requests, allocator/terms, allocator/turns, proofs/nearmem

import ./arena { Arena, addresses_differ, empty_nodes_have_room, pools_know_their_room }
import ./block { Block, Kind }
import ./candidates { Candidate, candidate_for, gain_on, goes_before, is_best_with_room }
import ./ledger { Ledger }
import ./machine { Machine, line_size, lines_for, max_node_size, max_nodes }
import ./moves
import ./neighbors { Holder }
import ./placement { Home }
import ./shifter { Shifter }
import ./slots { Slots }
import ./stretch_search { Stretch }
import ./striped { Striped, are_long_enough, places_differ }
import ./stripes { StripeSize }
import ./usage { TrueCounts, Usage }

pub type Node = machine.Node
pub type BadMachine = machine.BadMachine

// Names a block until it's freed. Use it only with the allocator that it came from.
pub type Handle = slots.Handle

// Why a call was refused. A call that's refused changes nothing.
pub type Refusal =
  | no_room
  | no_such_node(Int)
  | no_nodes
  | repeated_node(Int)
  | bad_stripe_size(Int)
  | stale_handle
  | out_of_bounds
  | no_handles_left
  | striped_block
  | smaller_size
  | pinned_block

Refusal is Shown {
  fn text(self) -> Text {
    match self {
      :no_room => "no node that may hold the block has room for it"
      :no_such_node(node) => "the machine has no node {node}"
      :no_nodes => "a striped block needs at least one node"
      :repeated_node(node) => "node {node} is listed twice"
      :bad_stripe_size(size) => "a stripe can't have {size} bytes"
      :stale_handle => "the block has been freed"
      :out_of_bounds => "those bytes aren't all inside the block"
      :no_handles_left => "all 2^32 handles are in use"
      :striped_block => "a striped block can't grow"
      :smaller_size => "the block is already larger than that"
      :pinned_block => "the block is pinned, and would have to shift to grow"
    }
  }
}

// Where a byte of a block is now. The address counts from the start of the whole region.
pub data Location { node: Int, address: Int }

// A node's memory, in bytes. It has room for a block of up to `longest_free`, and `shifted` is the
// total that it has ever shifted.
pub data NodeStats { size: Int, used: Int, longest_free: Int, shifted: Int = 0 }

// What it takes to make room, or to grow a block. The bytes are whole lines, and the cost is in the
// machine's units.
pub data Shift { bytes: Int, cost: Int }

// A move that a rebalance made. The saving is what the block's recent uses would have saved at its
// new home, before paying for the copy and for any shifts that made room there. All three are in
// the units of the machine's costs. A saving that's too large for an Int is given as the largest.
pub data Move {
  handle: Handle,
  from: Int,
  to: Int,
  saving: Int,
  copy_cost: Int,
  shift_cost: Int = 0,
}

pub type Allocator {
  machine: Machine,
  arena: Arena,
  striped_blocks: Map<u32, Striped> = Map(),
  slots: Slots = Slots.new(),
  ledger: Ledger = Ledger.new(),
  // The slot of the striped block that has each lane.
  lane_slots: ProofOnly<SpecMap<Holder, u32>> = proof_only(SpecMap<Holder, u32>()),
}
  claim @arena.slot_count() == @slots.count() and @arena.capacities() == @machine.capacities
  claim every pub method { identical(@machine, old @machine) }
  // Each live slot has either a block or lanes of its own, and the arena has no other blocks.
  claim every slot: u32 {
    (@arena.block_of(Holder.slot(slot)) is not none)
      == (@slots.is_taken(slot) and not @striped_blocks.has(slot))
  }
  claim every slot: u32 {
    if @striped_blocks.get(slot) is some(whole) { @slots.is_taken(slot) and whole.is_in(@arena) }
  }
  claim every slot: u32 {
    if @striped_blocks.get(slot) is some(whole) {
      every lane in whole.lanes { @lane_slots.get(lane) == slot }
    }
  }
  claim every lane: Holder {
    if lane.kind is :lane and @arena.block_of(lane) is not none {
      @lane_slots.get(lane) is some(slot)
        and @striped_blocks.get(slot) is some(whole)
        and whole.lanes.has(lane)
    }
  }
  // A block's bytes are changed only by a store to it. `store` and `free` have claims of their own.
  claim every pub method except [store, free] {
    every handle: Handle { @keeps_bytes(old self, handle) }
  }
  // A bound block never leaves its node. Only `free` ends a block and only `grow` changes its size,
  // and they have claims of their own.
  claim every pub method except [free, grow] {
    every handle: Handle { @keeps(old self, handle) }
  }
  // Nothing but a rebalance takes a byte to another node.
  claim every pub method except [rebalance] {
    every handle: Handle { @stays_put(old self, handle) }
  }
  // A pinned block's addresses never change.
  claim every pub method {
    every handle: Handle { @honors_pin(old self, handle) }
  }
  // A pin comes and goes only when the caller says so.
  claim every pub method except [pin, unpin] {
    every handle: Handle { @keeps_pin(old self, handle) }
  }
  // Apart from a rebalance, which has a claim of its own, no shift is left out of the totals.
  claim every pub method except [rebalance] {
    every handle: Handle { @counts_shifts(old self, handle) }
  }
  claim every pub method except [
    allocate_bound,
    allocate_preferred,
    allocate_striped,
    grow,
    make_room,
    rebalance,
  ] {
    every node: Int { @shifted_on(node) == (old self).shifted_on(node) }
  }
  // No block appears without its handle being returned.
  claim every pub method except [allocate_bound, allocate_preferred, allocate_striped] {
    every handle: Handle {
      if (old self).live_size(handle) is none { @live_size(handle) is none }
    }
  }
  // A freed handle stays dead.
  claim every pub method {
    every handle: Handle {
      if (old self).was_freed(handle) { @was_freed(handle) }
    }
  }
  // A call that's refused changes nothing.
  claim every pub method except [rebalance] {
    if fails { identical(self, old self) }
  }

pub fn Allocator.new(nodes: [Node]) -> Allocator fails BadMachine {
  claim succeeds == machine.is_valid(nodes)
  claim if succeeds {
    every handle: Handle { result.live_size(handle) is none }
  }

  claim if succeeds {
    result.node_count() == nodes.size and every number, node in nodes {
      result.node_size(number) == node.size
        and every home, cost in node.costs { result.cost(number, home) == cost }
    }
  }

  checked = Machine.new(nodes)
  Allocator { arena: Arena.new(checked.capacities), machine: checked }
}

// Returns a block of zeros that stays on `node` for as long as it lives. In each kind of request,
// the allowance is the most bytes that it may shift on each node to make room there.
pub fn Allocator.allocate_bound(edit self, size: Size, node: Int, allowance: Size = 0) -> Handle
    fails Refusal {
  claim if succeeds {
    @bound_node(result) == node and @is_new(old self, result, size)
  }

  claim if (old self).has_handles_left() {
    succeeds
      == ((old self).has_room(node, size)
        or (allowance >= 64
          and (old self).quote_room(size, node) returns quote
          and quote.bytes <= allowance))
  }

  claim if succeeds { not @has_pin(result) }
  claim every each: Int {
    0
      <= @shifted_since(old self, each)
      <= if succeeds and @home(result) == each { allowance } else { 0 }
  }

  proof pools_know_their_room(@arena, lines_for(size))
  home = @checked_node(node)
  if not @arena.pools[home].has_room(lines_for(size)) {
    stretch = @arena.find_room(home, lines_for(size), allowance) else fail :no_room
    @shift_for_request([Home { node, stretch }])
  }

  @add_block(:bound, home, size)
}

// Returns a block of zeros on `node` if that has room, and otherwise on the nearest node that has.
// A rebalance may move it.
pub fn Allocator.allocate_preferred(edit self, size: Size, node: Int, allowance: Size = 0) -> Handle
    fails Refusal {
  claim if succeeds { @is_new(old self, result, size) }
  claim if 0 <= node < @node_count() and allowance == 0 {
    (fails :no_room) == every each in 0..@node_count() { not (old self).has_room(each, size) }
  }

  claim if 0 <= node < @node_count() and (old self).has_handles_left() {
    succeeds or fails :no_room
  }

  claim if succeeds { @can_move(result) }
  claim if succeeds and allowance == 0 {
    @home(result) is some(home) and (old self).is_nearest_with_room(home, node, size)
  }

  // It's neither refused nor sent farther if a node has room, or a quote that fits the allowance.
  claim every each in 0..@node_count() {
    if (old self).has_room(each, size)
        or (allowance >= 64
          and (old self).quote_room(size, each) returns quote
          and quote.bytes <= allowance) {
      not (fails :no_room)
        and (fails
          or (@home(result) is some(home) and placement.is_no_farther(@machine, node, home, each)))
    }
  }

  claim if succeeds and allowance == 0 {
    @home(result) == placement.nearest_with_room(@machine, old @arena.pools, node, lines_for(size))
  }

  claim if succeeds { not @has_pin(result) }
  claim every each: Int {
    0
      <= @shifted_since(old self, each)
      <= if succeeds and @home(result) == each { allowance } else { 0 }
  }

  proof pools_know_their_room(@arena, lines_for(size))
  (preferred, lines) = (@checked_node(node), lines_for(size))
  home = if allowance == 0 {
    placement.nearest_with_room(@machine, @arena.pools, preferred, lines) else fail :no_room
  } else {
    chosen =
      placement.nearest_within(@machine, @arena, preferred, lines, allowance) else fail :no_room
    @shift_for_request([chosen])
    chosen.node
  }

  @add_block(:preferred, u8(home), size)
}

// Returns a block of zeros whose bytes are dealt to `nodes` in turn, a stripe at a time, starting
// with the node that's under least pressure. It never moves.
pub fn Allocator.allocate_striped(
  edit self,
  size: Size,
  nodes: [Int],
  stripe_size: Int = 4096,
  allowance: Size = 0,
) -> Handle fails Refusal {
  claim if succeeds { @is_new(old self, result, size) and not @has_pin(result) }
  claim every each: Int {
    0 <= @shifted_since(old self, each) <= if nodes.has(each) { allowance } else { 0 }
  }

  @check_distinct(nodes)
  if nodes.is_empty() { fail :no_nodes }
  if stripe_size < 1 { fail :bad_stripe_size(stripe_size) }
  sizes = stripes.lane_sizes(size, stripe_size, nodes.size)
  homes = placement.spread(@arena, nodes, sizes, allowance) else fail :no_room
  @shift_for_request(homes)
  @add_striped(size, stripe_size, sizes, homes)
}

pub fn Allocator.free(edit self, handle: Handle) fails Refusal {
  claim if (old self).was_freed(handle) { fails :stale_handle }
  claim succeeds == ((old self).live_size(handle) is not none)
  claim @live_size(handle) is none
  claim if succeeds { @was_freed(handle) }
  claim every other: Handle { other == handle or @keeps(old self, other) }
  claim every other: Handle { other == handle or @keeps_bytes(old self, other) }

  @arena.prefetch(handle.slot)
  slot = @live_slot(handle)
  if @is_striped(slot) {
    freed = @striped_blocks.swap_remove(slot) else panic("a striped block has lanes")
    freed.release(edit @arena)
  } else {
    @arena.release(Holder.slot(slot))
  }

  @ledger.reset(slot)
  @slots.revoke(handle)
}

// Adds zeros to the end of a block until it has `size` bytes. If the lines after it aren't
// free, it shifts to the shortest run on its node that holds it. A pinned block that would have
// shifted fails with `:pinned_block`, so that refusal means that unpinning it would help.
pub fn Allocator.grow(edit self, handle: Handle, size: Size) -> Shift fails Refusal {
  spec stays = (old self).can_grow_in_place(handle, size)

  claim if (old self).live_size(handle) is some(present) {
    if (old self).home(handle) is none {
      fails :striped_block
    } else if size < present {
      fails :smaller_size
    } else if size == present {
      succeeds and identical(self, old self)
    } else if stays or (old self).can_grow_by_shift(handle, size) {
      succeeds
    } else if (old self).can_grow_on_node(handle, size) {
      (old self).has_pin(handle) and fails :pinned_block
    } else {
      fails :no_room
    }
  } else {
    fails :stale_handle
  }

  // It keeps its handle, its node, its kind and its old bytes, and its new bytes read as zeros.
  claim if succeeds { @live_size(handle) == size }
  claim @home(handle) == (old self).home(handle)
    and @bound_node(handle) == (old self).bound_node(handle)
    and @can_move(handle) == (old self).can_move(handle)
  claim if succeeds and (old self).live_size(handle) is some(present) {
    every at in 0..size {
      @byte_at(handle, at) == if at < present { (old self).byte_at(handle, at) } else { 0 }
    }
  }

  claim every other: Handle { other == handle or @is_untouched(old self, other) }

  // It shifts only if it has to, and then by the lines that it had.
  claim if succeeds and (old self).live_size(handle) is some(present) {
    result.bytes == if stays { 0 } else { max(1, (present + 63) / 64) * 64 }
  }

  claim if stays { @address_at(handle, 0) == (old self).address_at(handle, 0) }
  claim if succeeds and @home(handle) is some(node) {
    result.cost * 64 == result.bytes * 2 * @cost(node, node)
  }

  claim every each: Int {
    @shifted_since(old self, each)
      == if succeeds and @home(handle) == each { result.bytes } else { 0 }
  }

  slot = @live_slot(handle)
  if @is_striped(slot) { fail :striped_block }
  block = @record(slot)
  if size < block.size() { fail :smaller_size }
  if size == block.size() { return Shift { bytes: 0, cost: 0 } }
  lines = @arena.grow(Holder.slot(slot), size) catch obstacle {
    fail match obstacle {
      :no_room => Refusal.no_room
      :pinned => Refusal.pinned_block
    }
  }

  @price_of(lines, block.node)
}

// Shifts blocks within `node`, if it has to, so that it has room for a block of that size. They're
// those of the stretch between free runs that has the fewest lines in use, and no pinned block.
pub fn Allocator.make_room(edit self, size: Size, node: Int) -> Shift fails Refusal {
  claim if (old self).quote_room(size, node) returns quote {
    succeeds and result == quote
  } else {
    fails
  }

  claim if (old self).has_room(node, size) { succeeds and result.bytes == 0 }
  claim if succeeds {
    @has_room(node, size) and result.cost * 64 == result.bytes * 2 * @cost(node, node)
  }

  claim every each: Int {
    @shifted_since(old self, each) == if succeeds and each == node { result.bytes } else { 0 }
  }

  proof pools_know_their_room(@arena, lines_for(size))
  stretch = @stretch_for(size, node)
  @arena.shift(u8(node), stretch)
  if not @arena.pools[node].has_room(lines_for(size)) { panic("the stretch had enough free lines") }
  proof pools_know_their_room(@arena, lines_for(size))
  @price_of(stretch.lines, node)
}

// Gives the answer that `make_room` would, and changes nothing.
pub fn Allocator.quote_room(self, size: Size, node: Int) -> Shift fails Refusal {
  @price_of(@stretch_for(size, node).lines, node)
}

// Keeps each of a block's bytes at its address until it's unpinned or freed. Pins don't nest.
pub fn Allocator.pin(edit self, handle: Handle) fails Refusal {
  claim if (old self).was_freed(handle) { fails :stale_handle }
  claim succeeds == (@live_size(handle) is not none)
  claim if succeeds { @has_pin(handle) }
  claim every other: Handle { other == handle or @keeps_pin(old self, other) }

  @set_pinned(handle, true)
}

pub fn Allocator.unpin(edit self, handle: Handle) fails Refusal {
  claim if (old self).was_freed(handle) { fails :stale_handle }
  claim succeeds == (@live_size(handle) is not none)
  claim not @has_pin(handle)
  claim every other: Handle { other == handle or @keeps_pin(old self, other) }

  @set_pinned(handle, false)
}

pub fn Allocator.is_pinned(self, handle: Handle) -> Bool fails Refusal {
  claim if @live_size(handle) is none {
    fails :stale_handle
  } else {
    succeeds and result == @has_pin(handle)
  }

  slot = @live_slot(handle)
  if @is_striped(slot) {
    @striped_blocks[slot].is_pinned(@arena)
  } else {
    @record(slot).kind.is_pinned()
  }
}

// Records that a worker on node `worker` made `uses` accesses to a block, each of one line. That
// has no effect on a bound or striped block, which can't move.
pub fn Allocator.report_use(edit self, handle: Handle, worker: Int, uses: Size = 1) fails Refusal {
  claim if (old self).was_freed(handle) { fails :stale_handle }
  claim succeeds == (@live_size(handle) is not none and 0 <= worker < @node_count())

  slot = @live_slot(handle)
  node = @checked_node(worker)
  @ledger.record(slot, node, uses)
}

// Moves the blocks whose estimated saving exceeds their copying cost, and returns the moves in the
// order that it made them. Then it halves every count, so that old uses fade. Call it periodically.
// The allowance is the most bytes that it may shift in all, for moves that also repay their shifts.
pub fn Allocator.rebalance(edit self, allowance: Size = 0) -> List<Move> {
  claim every move in result {
    move.saving > move.copy_cost + move.shift_cost and move.from != move.to
  }

  claim every move in result { @has_true_cost(move) }

  // Each move is of a block that's live, and isn't bound, striped or pinned.
  claim every move in result { (old self).can_move(move.handle) and @can_move(move.handle) }

  // A block that isn't in the list hasn't moved.
  claim every handle: Handle {
    result.any(move => move.handle == handle) or @home(handle) == (old self).home(handle)
  }

  claim every handle: Handle { @can_move(handle) or @stays_put(old self, handle) }

  // A block that's in the list is where the list says.
  claim every listed in result {
    result.any(move => move.handle == listed.handle and @home(move.handle) == move.to)
  }

  // The shifts fit the allowance, and the moves are charged for all of them.
  claim @arena.shifted.sum() - (old @arena.shifted).sum() <= allowance
  claim every node in 0..@node_count() { @has_charged(old self, result, node) }
  claim every handle: Handle {
    result.any(move => move.handle == handle) or @counts_shifts(old self, handle)
  }

  // If a candidate had a gain with room, there's a move, and the first one gains at least as much.
  claim Allocator.end_period.calls.size == 1
  claim every Allocator.end_period returned candidates {
    (old self).starts_with_best(result, candidates)
  }

  var progress = Progress { start: proof_only(old self), waiting: @end_period() }
  @give_turn(edit progress, allowance: 0)

  // A block that finds no room gets a second turn, since others may have left by then. Going on
  // until nothing moves would take quadratic time when two full nodes trade blocks.
  @give_turn(edit progress, allowance: 0)

  // Those that are still waiting get a third turn, in which a node may shift blocks to make room.
  if allowance > 0 { @give_turn(edit progress, allowance) }
  progress.made
}

// Copies `bytes` into a block, starting at `offset`.
pub fn Allocator.store(edit self, handle: Handle, offset: Int, bytes: [u8]) fails Refusal {
  claim if (old self).was_freed(handle) { fails :stale_handle }
  claim succeeds == (old self).has_range(handle, offset, bytes.size)
  claim if succeeds {
    every at: Int {
      @byte_at(handle, at)
        == if offset <= at < offset + bytes.size {
          bytes[at - offset]
        } else {
          (old self).byte_at(handle, at)
        }
    }
  }

  claim every other: Handle { other == handle or @keeps_bytes(old self, other) }

  slot = @slot_with_range(handle, offset, bytes.size)
  if @is_striped(slot) {
    @striped_blocks[slot].write(edit @arena, offset, bytes)
  } else {
    @arena.write(Holder.slot(slot), offset, bytes)
  }
}

// Fills `out` with a block's bytes, starting at `offset`.
pub fn Allocator.load(self, handle: Handle, offset: Int, edit out: [u8]) fails Refusal {
  claim if @was_freed(handle) { fails :stale_handle }
  claim succeeds == @has_range(handle, offset, out.size)
  claim if fails {
    out == old out
  } else {
    every at, byte in out { byte == @byte_at(handle, offset + at) }
  }

  slot = @slot_with_range(handle, offset, out.size)
  if @is_striped(slot) {
    @striped_blocks[slot].read(@arena, offset, edit out)
  } else {
    @arena.read(Holder.slot(slot), offset, edit out)
  }
}

// Returns a copy of all of a block's bytes.
pub fn Allocator.contents(self, handle: Handle) -> List<u8> fails Refusal {
  claim if @live_size(handle) is some(size) { succeeds and result.size == size } else { fails }
  claim if succeeds {
    every at, byte in result { byte == @byte_at(handle, at) }
  }

  var bytes = List.filled(@size_of(handle), u8(0))
  @load(handle, 0, edit bytes)
  bytes
}

pub fn Allocator.size_of(self, handle: Handle) -> Size fails Refusal {
  claim if @live_size(handle) is some(size) { succeeds and result == size } else { fails }

  @size_at(@live_slot(handle))
}

// Says where the byte at `offset` is now. Offset 0 is accepted even if the block is empty.
pub fn Allocator.locate(self, handle: Handle, offset: Int = 0) -> Location fails Refusal {
  claim if @was_freed(handle) { fails :stale_handle }
  claim succeeds == (@live_size(handle) is some(size) and 0 <= offset < max(size, 1))
  claim if succeeds {
    @has_place(handle, offset) and result.address == @address_at(handle, offset)
  }

  claim if succeeds { result.node == @node_at(handle, offset) }
  claim if succeeds and @bound_node(handle) is some(node) { result.node == node }
  claim if succeeds and @home(handle) is some(node) { result.node == node }

  slot = @slot_with_range(handle, offset, if offset == 0 { 0 } else { 1 })
  if not @is_striped(slot) { return @location_in(Holder.slot(slot), offset) }
  whole = @striped_blocks[slot]
  at = whole.position(offset)
  @location_in(whole.lanes[at.lane], at.offset)
}

// Describes each node's memory, in the order of the nodes.
pub fn Allocator.stats(self) -> List<NodeStats> {
  claim result.size == @node_count()
  claim every node, each in result { each.shifted == @shifted_on(node) }
  claim every size: Size {
    every node, each in result { @has_room(node, size) == (max(size, 1) <= each.longest_free) }
  } by {
    pools_know_their_room(@arena, lines_for(size))
  }

  List.filled_by(@arena.pools.size, node => NodeStats {
    size: Int(@arena.pools[node].capacity) * line_size,
    used: Int(@arena.pools[node].used) * line_size,
    longest_free: Int(@arena.pools[node].longest_free) * line_size,
    shifted: @arena.shifted[node],
  })
}

fn Allocator.stretch_for(self, size: Size, node: Int) -> Stretch fails Refusal {
  @arena.find_room(@checked_node(node), lines_for(size), allowance: max_node_size)
    else fail :no_room
}

fn Allocator.price_of(self, lines: u32, node: Int) -> Shift {
  Shift { bytes: Int(lines) * line_size, cost: moves.shift_cost(@machine, lines, node) }
}

fn Allocator.set_pinned(edit self, handle: Handle, is_pinned: Bool) fails Refusal {
  slot = @live_slot(handle)
  if @is_striped(slot) {
    @striped_blocks[slot].set_pinned(edit @arena, is_pinned)
  } else {
    @arena.set_pinned(Holder.slot(slot), is_pinned)
  }
}
