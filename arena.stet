// Holds the blocks of all the nodes, each under the name of its holder. Nothing else changes the
// pools or the region, so this is where blocks are kept apart.

import ./block { Block, Kind }
import ./machine { lines_for }
import ./neighbors { Holder, Neighbors }
import ./pool { Pool }
import ./region { Region }

pub type Arena {
  pub readonly pools: List<Pool>,
  region: Region,
  neighbors: Neighbors = Neighbors.new(),
  records: [List<Block>; 2] = [[], [Block.absent()]],  // For slots and lanes. Lane 0 is the wall.
  spare_lanes: List<u32> = [],
}

pub fn Arena.new(capacities: [u32]) -> Arena {
  Arena { pools: capacities.map(lines => Pool.new(lines)), region: Region.new(capacities) }
}

pub fn Arena.slot_count(self) -> Size { @records[0].size }

pub fn Arena.add_slot(edit self) {
  @neighbors.add_slot()
  @records[0].push(Block.absent())
}

// Returns a holder that has no block.
pub fn Arena.add_lane(edit self) -> Holder {
  if @spare_lanes.pop() is some(id) { return Holder { kind: :lane, id } }
  @records[1].push(Block.absent())
  @neighbors.add_lane()
}

pub inline fn Arena.record(self, holder: Holder) -> Block { @records[Int(holder.kind)][holder.id] }

// Gives a holder a block of zeros. The node has to have room.
pub inline fn Arena.reserve(edit self, holder: Holder, kind: Kind, node: u8, size: Size) {
  run = @pools[node].reserve(edit @neighbors, holder, u32(lines_for(size)))
  @records[Int(holder.kind)][holder.id] = Block.new(kind, node, run, size)
}

// A lane's holder is given up with its block.
pub inline fn Arena.release(edit self, holder: Holder) {
  block = replace(edit @records[Int(holder.kind)][holder.id], Block.absent())
  @pools[block.node].release(edit @neighbors, holder, block.run())
  if holder.kind is :lane { @spare_lanes.push(holder.id) }
}

// The node has to have room.
pub fn Arena.move(edit self, slot: u32, node: u8) {
  holder = Holder.slot(slot)
  source = @record(holder)

  // A holder has one run at a time. Releasing the old one leaves its bytes as they are.
  @release(holder)
  @reserve(holder, :movable, node, source.size())
  @region.copy_block(source, edit @records[0][slot])
}

pub inline fn Arena.write(edit self, holder: Holder, offset: Int, bytes: [u8]) {
  @region.write(edit @records[Int(holder.kind)][holder.id], offset, bytes)
}

pub inline fn Arena.read(self, holder: Holder, offset: Int, edit out: [u8]) {
  @region.read(@record(holder), offset, edit out)
}

pub fn Arena.address_of(self, holder: Holder) -> Int { @region.address_of(@record(holder)) }

// Starts to fetch what's needed to release a slot's block, so that the cache misses overlap.
pub inline fn Arena.prefetch(self, slot: u32) {
  @records[0].prefetch(slot)
  @neighbors.prefetch(Holder.slot(slot))
}

// What a read of a holder's block gives at an offset.
pub spec fn Arena.byte_of(self, holder: Holder, offset: Int) -> u8 {
  if @block_of(holder) is some(block) { @region.byte_of(block, offset) } else { 0 }
}

pub spec fn Arena.block_of(self, holder: Holder) -> Block? {
  if holder.kind is :pool { return none }
  block = try @records[Int(holder.kind)].get(holder.id)
  if block.kind is :absent { none } else { block }
}
