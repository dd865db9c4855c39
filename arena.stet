// Holds the blocks of all the nodes, each under the name of its holder. Nothing else changes the
// pools or the region, so this is where blocks are kept apart.

part proofs/arena

import ./block { Block, Kind }
import ./free_runs { Run, RunId }
import ./machine { line_size, lines_for }
import ./neighbors { Holder, HolderKind, Neighbors, wall }
import ./pool { Pool, longest_free_is_true, reserved_runs_are_apart, room_to_grow_is_true }
import ./region { Region }
import ./stretch_search { Hole, Pins, Stretch, best_stretch, holes_of, next_pin, no_shift }

// Why a block can't grow. It's `pinned` only if a shift would have let it.
pub type Obstacle = no_room | pinned

// A record for each holder that can have a block. Lane 0 is the wall. The lists are in an array, by
// the kind of holder, so that choosing one takes no branch.
type Records { lists: [List<Block>; 2] = [[], [Block.absent()]] }

inline fn Records.slots(self) -> edit List<Block> { @lists[Int(HolderKind.slot)] }

inline fn Records.lanes(self) -> edit List<Block> { @lists[Int(HolderKind.lane)] }

inline fn Records.of(self, holder: Holder) -> edit Block { @lists[Int(holder.kind)][holder.id] }

pub type Arena {
  pub readonly pools: List<Pool>,
  region: Region,
  neighbors: Neighbors = Neighbors.new(),
  records: Records = Records {},
  spare_lanes: List<u32> = [],
  pins: List<Pins>,                 // For each node.
  pub readonly shifted: List<Int>,  // The bytes that each node has shifted.
}
  claim @region.capacities.size == @pools.size
    and every node, each in @pools { each.capacity == @region.capacities[node] }
  claim every each in @pools { each.agrees_with(@neighbors) }
  // The pools have reserved the blocks' runs, and no others.
  claim every node, each in @pools {
    every holder: Holder {
      each.held.get(holder) == run_on(node, block_in(@records, holder))
    }
  }
  claim every holder: Holder {
    if block_in(@records, holder) is some(block) {
      block.node < @pools.size and holder != wall and block.lines == lines_for(block.size())
    }
  }
  claim @shifted.size == @pools.size
  claim @records.lanes().size > 0
  claim every id in @spare_lanes {
    0 < id < @records.lanes().size and @records.lanes()[id].kind is :absent
  }
  claim every j in 0..@spare_lanes.size {
    every i in 0..j { @spare_lanes[i] != @spare_lanes[j] }
  }

pub fn Arena.new(capacities: [u32]) -> Arena {
  claim result.capacities() == capacities and result.slot_count() == 0
  claim every holder: Holder { result.block_of(holder) is none }

  Arena {
    pools: capacities.map(lines => Pool.new(lines)),
    region: Region.new(capacities),
    pins: capacities.map(_ => Pins.new()),
    shifted: List.filled(capacities.size, 0),
  }
}

pub fn Arena.slot_count(self) -> Size { @records.slots().size }

pub fn Arena.add_slot(edit self) {
  claim @slot_count() == (old self).slot_count() + 1 and identical(@pools, old @pools)
  claim every holder: Holder { @keeps(old self, holder) }

  @neighbors.add_slot()
  @records.slots().push(Block.absent())
}

// Returns a holder that has no block.
pub fn Arena.add_lane(edit self) -> Holder {
  claim result.kind is :lane and @is_vacant(result) and @has_same_shape(old self)
  claim every holder: Holder { @keeps(old self, holder) }

  if @spare_lanes.pop() is some(id) { return Holder { kind: :lane, id } }

  // The map has an entry for each record, at the same index.
  @records.lanes().push(Block.absent())
  _ = @neighbors.add_lane()
  Holder { kind: :lane, id: u32(@records.lanes().size - 1) }
}

pub inline fn Arena.record(self, holder: Holder) -> Block {
  claim @block_of(holder) == if result.kind is :absent { none } else { result }

  @records.of(holder)
}

// Gives a holder a block of zeros. The node has to have room.
pub inline fn Arena.reserve(edit self, holder: Holder, kind: Kind, node: u8, size: Size) {
  proved require @is_vacant(holder) and kind is not :absent

  claim @block_of(holder) is some(block)
    and block.kind == kind
    and block.node == node
    and block.size() == size
  claim every offset: Int { @byte_of(holder, offset) == 0 }
  claim @keeps_all_but(old self, holder) and identical(@region, old @region)

  run = @pools[node].reserve(edit @neighbors, holder, u32(lines_for(size)))
  @records.of(holder) = Block.new(kind, node, run, size)
}

// Returns the free run that the block's lines are now part of. A lane's holder is given up too.
pub inline fn Arena.release(edit self, holder: Holder) -> ignorable RunId {
  proved require @block_of(holder) is not none

  claim @block_of(holder) is none
  claim @keeps_all_but(old self, holder) and identical(@region, old @region)

  block = replace(edit @records.of(holder), Block.absent())
  freed = @pools[block.node].release(edit @neighbors, holder, block.run())
  if block.kind.is_pinned() { _ = @pins[block.node].remove(block.start) }
  if holder.kind is :lane { @spare_lanes.push(holder.id) }
  freed
}

// Takes a block to another node, which has to have room. Returns the free run that it leaves.
pub fn Arena.move(edit self, slot: u32, node: u8) -> RunId {
  spec moved = Holder.slot(slot)

  proved require @block_of(moved) is not none

  claim @block_of(moved) is some(block)
    and block.kind is :preferred
    and block.node == node
    and block.size() == (old self).block_of(moved)?.size()
  claim every offset: Int { @byte_of(moved, offset) == (old self).byte_of(moved, offset) }
  claim @keeps_all_but(old self, moved)

  holder = Holder.slot(slot)
  source = @record(holder)

  // A holder has one run at a time. Releasing the old one leaves its bytes as they are.
  vacated = @release(holder)
  @reserve(holder, :preferred, node, source.size())
  spec before = self
  @region.copy_block(source, edit @records.of(holder))
  proof writing_keeps_others(before, holder, @region)
  vacated
}

// Makes a block larger, where it is or else by shifting it, and returns the lines that it shifted.
pub fn Arena.grow(edit self, holder: Holder, size: Size) -> u32 fails Obstacle {
  proved require @block_of(holder) is not none

  spec stays = (old self).can_grow_in_place(holder, lines_for(size))

  claim if stays {
    succeeds
  } else if not (old self).can_grow_on_node(holder, lines_for(size)) {
    fails :no_room
  } else if (old self).block_of(holder) is some(was) and was.kind.is_pinned() {
    fails :pinned
  } else {
    succeeds
  }

  claim if fails { identical(self, old self) }
  claim if succeeds {
    @block_of(holder) is some(block)
      and (old self).block_of(holder) is some(was)
      and block.kind == was.kind
      and block.node == was.node
      and block.size() == size
      and (if stays { block.start == was.start and result == 0 } else { result == was.lines })
      and @shifted
        == (old @shifted).with_item_at(was.node, (old @shifted)[was.node] + result * line_size)
  }

  claim every offset: Int {
    @byte_of(holder, offset) == (old self).byte_of(holder, offset)
  }

  claim @keeps_all_but(old self, holder)

  source = @record(holder)
  lines = lines_for(size)
  proof room_to_grow_is_true(@pools[source.node], holder, source.run(), lines)
  edit pool = @pools[source.node]
  (before, after) = pool.free_around(@neighbors, holder)
  is_in_place = lines <= source.lines + after
  has_run = lines <= before + source.lines + after or pool.has_room(lines)
  if not has_run { fail :no_room }
  if not is_in_place and source.kind.is_pinned() { fail :pinned }

  run = if is_in_place {
    pool.extend(edit @neighbors, holder, source.run(), u32(lines))
  } else {
    // Its own lines count as free. Releasing them leaves its bytes as they are.
    _ = pool.release(edit @neighbors, holder, source.run())
    pool.reserve(edit @neighbors, holder, u32(lines))
  }

  shifted_lines: u32 = if is_in_place { 0 } else { source.lines }
  @records.of(holder) = Block.new(source.kind, source.node, run, size)
  @shifted[source.node] += Int(shifted_lines) * line_size
  spec placed = self
  @region.grow_block(source, edit @records.of(holder))
  proof writing_keeps_others(placed, holder, @region)
  shifted_lines
}

pub fn Arena.set_pinned(edit self, holder: Holder, is_pinned: Bool) {
  proved require @block_of(holder) is not none

  claim @block_of(holder) == (old self).block_of(holder)?.with_pin(is_pinned)
  claim every offset: Int {
    @byte_of(holder, offset) == (old self).byte_of(holder, offset)
  }

  claim @keeps_all_but(old self, holder)

  edit block = @records.of(holder)
  if is_pinned == block.kind.is_pinned() { return }
  edit pins = @pins[block.node]
  _ = if is_pinned { pins.add(block.start) } else { pins.remove(block.start) }
  block.set_pinned(is_pinned)
}

// Says what a node would have to shift to have room, unless that's more bytes than the allowance.
pub inline fn Arena.find_room(self, node: Int, lines: Size, allowance: Size) -> Stretch? {
  claim if result is some(stretch) { stretch.bytes() <= allowance }

  @find_room_by(node, lines, allowance, () => best_stretch(@holes(node), lines))
}

// The same, for a caller that has its own way to find the node's best stretch. `search` is only
// called if the node has no room, and a shift might make it.
pub inline fn Arena.find_room_by(
  self,
  node: Int,
  lines: Size,
  allowance: Size,
  search: fn() -> Stretch?,
) -> Stretch? {
  pool = @pools[node]
  if pool.has_room(lines) { return no_shift }
  if allowance < line_size or pool.capacity - pool.used < lines { return none }
  stretch = try search()
  if stretch.bytes() <= allowance { stretch } else { none }
}

pub fn Arena.holes(self, node: Int) -> List<Hole> { holes_of(@pools[node].gaps(), @pins[node]) }

pub fn Arena.hole(self, node: Int, id: RunId) -> Hole {
  gap = @pools[node].gap(id)
  Hole.of(gap, next_pin(@pins[node], gap.run.start))
}

// Slides a stretch's blocks down to its start, in order.
pub inline fn Arena.shift(edit self, node: u8, stretch: Stretch) {
  require node < @pools.size

  claim @has_only_shifted(old self)
  claim @shifted == (old @shifted).with_item_at(node, (old @shifted)[node] + stretch.bytes())

  if stretch.lines > 0 { @slide_all(node, stretch) }
}

fn Arena.slide_all(edit self, node: u8, stretch: Stretch) {
  proved require node < @pools.size

  claim @has_only_shifted(old self)
  claim @shifted == (old @shifted).with_item_at(node, (old @shifted)[node] + stretch.bytes())

  var next = stretch.first, left = stretch.lines
  while left > 0 {
    // Blocks have only slid so far, and the total has grown by the lines that are no longer left.
    invariant @has_only_shifted(old self) and left <= stretch.lines
    invariant @shifted == (old @shifted).with_item_at(
      node,
      (old @shifted)[node] + (stretch.lines - left) * line_size,
    )
    decreases left

    block = @record(next)
    if block.kind is not (:bound | :preferred) or block.node != node or block.lines > left {
      panic("a stretch is made of whole blocks of its node, and none is pinned")
    }

    next = @slide(next)
    left -= block.lines
  }
}

// Returns the holder of the next block in the node.
fn Arena.slide(edit self, holder: Holder) -> Holder {
  proved require @block_of(holder) is some(block) and not block.kind.is_pinned()

  claim @keeps_all_but(old self, holder) and @keeps_on_node(old self, holder)
  claim @block_of(holder) is some(block)
    and @shifted == (old @shifted).with_item_at(
      block.node,
      (old @shifted)[block.node] + block.lines * line_size,
    )

  source = @record(holder)
  (run, next) = @pools[source.node].slide(edit @neighbors, holder, source.run())
  @records.of(holder) = Block.new(source.kind, source.node, run, source.size())
  @shifted[source.node] += Int(source.lines) * line_size
  spec before = self
  @region.copy_block(source, edit @records.of(holder))
  proof writing_keeps_others(before, holder, @region)
  next
}

pub inline fn Arena.write(edit self, holder: Holder, offset: Int, bytes: [u8]) {
  proved require @block_of(holder) is not none

  claim @block_of(holder) is some(block)
    and (old self).block_of(holder) is some(was)
    and block.is_same_place(was)
  claim every at: Int {
    @byte_of(holder, at)
      == if offset <= at < offset + bytes.size {
        bytes[at - offset]
      } else {
        (old self).byte_of(holder, at)
      }
  }

  claim @keeps_all_but(old self, holder)

  @region.write(edit @records.of(holder), offset, bytes)
  proof writing_keeps_others(old self, holder, @region)
}

pub inline fn Arena.read(self, holder: Holder, offset: Int, edit out: [u8]) {
  proved require @block_of(holder) is not none

  claim every at, byte in out { byte == @byte_of(holder, offset + at) }

  @region.read(@record(holder), offset, edit out)
}

pub fn Arena.address_of(self, holder: Holder) -> Int { @region.address_of(@record(holder)) }

// Starts to fetch what's needed to release a slot's block, so that the cache misses overlap.
pub inline fn Arena.prefetch(self, slot: u32) {
  @records.slots().prefetch(slot)
  @neighbors.prefetch(Holder.slot(slot))
}

// What a read of a holder's block gives at an offset.
pub spec fn Arena.byte_of(self, holder: Holder, offset: Int) -> u8 {
  if @block_of(holder) is some(block) { @region.byte_of(block, offset) } else { 0 }
}

pub spec fn Arena.block_of(self, holder: Holder) -> Block? { block_in(@records, holder) }

// The offset is inside the lines of the holder's block.
pub spec fn Arena.has_offset(self, holder: Holder, offset: Int) -> Bool {
  @block_of(holder) is some(block) and 0 <= offset < max(block.size(), 1)
}

pub spec fn Arena.start_of(self, holder: Holder) -> Int {
  if @block_of(holder) is some(block) { @region.start_of(block) } else { 0 }
}

pub spec fn Arena.capacities(self) -> [u32] { @region.capacities }

pub spec fn Arena.is_vacant(self, holder: Holder) -> Bool {
  @block_of(holder) is none
    and (holder.kind is :slot
      or (holder.kind is :lane and holder != wall and not @spare_lanes.has(holder.id)))
}

// The holder has the same block as before, in the same place and with the same bytes.
pub spec fn Arena.keeps(self, before: Arena, holder: Holder) -> Bool {
  @block_of(holder) == before.block_of(holder)
    and every offset: Int { @byte_of(holder, offset) == before.byte_of(holder, offset) }
}

pub spec fn Arena.keeps_all_but(self, before: Arena, changed: Holder) -> Bool {
  @has_same_shape(before) and every holder: Holder { holder == changed or @keeps(before, holder) }
}

// The same, but the block may have shifted, if it isn't pinned and its node's total has grown.
pub spec fn Arena.keeps_on_node(self, before: Arena, holder: Holder) -> Bool {
  was = before.block_of(holder) else return @block_of(holder) is none
  @block_of(holder) is some(block)
    and block.is_shift_of(was)
    and (block.start == was.start or @shifted_on(was.node) > before.shifted_on(was.node))
    and every offset: Int { @byte_of(holder, offset) == before.byte_of(holder, offset) }
}

pub spec fn Arena.has_only_shifted(self, before: Arena) -> Bool {
  @has_same_shape(before) and every holder: Holder { @keeps_on_node(before, holder) }
}

pub spec fn Arena.shifted_on(self, node: Int) -> Int { @shifted.get(node) else 0 }

pub spec fn Arena.has_same_shape(self, other: Arena) -> Bool {
  @records.slots().size == other.records.slots().size and @region.has_same_layout(other.region)
}

// Some unbroken stretch of that many lines is inside the node, and no block has any of them.
pub spec fn Arena.has_room(self, node: Int, lines: Int) -> Bool {
  0 <= node < @pools.size and any start: u32 { @is_free(node, start, lines) }
}

spec fn Arena.is_free(self, node: Int, start: Int, lines: Int) -> Bool {
  start + lines <= (@pools.get(node)?.capacity else 0) and every holder: Holder {
    if @block_of(holder) is some(block) and block.node == node {
      block.start + block.lines <= start or start + lines <= block.start
    }
  }
}

// That many lines, from where the block starts, are inside its node, and no other block has any.
pub spec fn Arena.can_grow_in_place(self, holder: Holder, lines: Int) -> Bool {
  @block_of(holder) is some(block) and @is_free_for(holder, block.node, block.start, lines)
}

// The same goes for a stretch somewhere on its node.
pub spec fn Arena.can_grow_on_node(self, holder: Holder, lines: Int) -> Bool {
  @block_of(holder) is some(block)
    and any start: u32 { @is_free_for(holder, block.node, start, lines) }
}

spec fn Arena.is_free_for(self, holder: Holder, node: Int, start: Int, lines: Int) -> Bool {
  start + lines <= (@pools.get(node)?.capacity else 0) and every other: Holder {
    if other != holder and @block_of(other) is some(block) and block.node == node {
      block.start + block.lines <= start or start + lines <= block.start
    }
  }
}

spec fn block_in(records: Records, holder: Holder) -> Block? {
  if holder.kind is :pool { return none }
  block = try records.lists[Int(holder.kind)].get(holder.id)
  if block.kind is :absent { none } else { block }
}

spec fn run_on(node: Int, block: Block?) -> Run? {
  if block is some(found) and found.node == node { found.run() } else { none }
}
