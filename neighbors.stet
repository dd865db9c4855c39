// Says what lies on either side of each block in its node's memory.
//
// A block's entry is found by its slot, so it's fetched at the same time as the block's record. It
// also says whether each neighbor is free, so freeing a block reads nothing about the other blocks.
//
// It does write to their entries, and the processor can't get far past a write that misses the
// cache. So a change waits while its entry is prefetched, and is made before the next read.

const most_waiting = 64

// A run of lines is held by the block in a slot, by a lane of a striped block, or by its pool.
pub type HolderKind = slot | lane | pool

pub data Holder { kind: HolderKind, id: u32 }

pub fn Holder.slot(slot: u32) -> Holder { Holder { kind: :slot, id: slot } }

pub fn Holder.pool(run_id: u32) -> Holder { Holder { kind: :pool, id: run_id } }

// This lies beyond both ends of every node. Its entry is written like any other, but never read.
pub const wall = Holder { kind: :lane, id: 0 }

// Two Holders would take 16 bytes, and this takes 12.
type Entry {
  before_id: u32 = wall.id,
  after_id: u32 = wall.id,
  before_kind: HolderKind = wall.kind,
  after_kind: HolderKind = wall.kind,
  has_run: Bool = false,
}

type Change { holder: Holder, neighbor: Holder }

pub type Neighbors {
  entries: [List<Entry>; 2] = [[], [Entry {}]],  // For slots and lanes. A pool keeps its own.
  spare_lanes: List<u32> = [],
  waiting_before: List<Change> = [],
  waiting_after: List<Change> = [],
}

pub fn Neighbors.new() -> Neighbors { Neighbors {} }

pub fn Neighbors.add_slot(edit self) { _ = @add(:slot) }

pub fn Neighbors.add_lane(edit self) -> Holder {
  Holder { kind: :lane, id: @spare_lanes.pop() else @add(:lane) }
}

pub fn Neighbors.remove_lane(edit self, lane: Holder) { @spare_lanes.push(lane.id) }

fn Neighbors.add(edit self, kind: HolderKind) -> u32 {
  @entries[Int(kind)].push(Entry {})
  u32(@entries[Int(kind)].size - 1)
}

pub inline fn Neighbors.prefetch(self, holder: Holder) {
  @entries[Int(holder.kind)].prefetch(holder.id)
}

// Notes that a holder has given up its run, and returns what was before that and what was after it.
pub inline fn Neighbors.vacate(edit self, holder: Holder) -> (Holder, Holder) {
  @settle()
  edit entry = @entries[Int(holder.kind)][holder.id]
  if not replace(edit entry.has_run, false) { panic("a run is released only once") }
  (
    Holder { kind: entry.before_kind, id: entry.before_id },
    Holder { kind: entry.after_kind, id: entry.after_id },
  )
}

pub inline fn Neighbors.set_before(edit self, holder: Holder, neighbor: Holder) {
  if @waiting_before.size == most_waiting { @settle() }
  @prefetch(holder)
  @waiting_before.push(Change { holder, neighbor })
}

pub inline fn Neighbors.set_after(edit self, holder: Holder, neighbor: Holder) {
  if @waiting_after.size == most_waiting { @settle() }
  @prefetch(holder)
  @waiting_after.push(Change { holder, neighbor })
}

fn Neighbors.settle(edit self) {
  for change in @waiting_before {
    edit entry = @entries[Int(change.holder.kind)][change.holder.id]
    (entry.before_kind, entry.before_id) = (change.neighbor.kind, change.neighbor.id)
    entry.has_run = true
  }

  for change in @waiting_after {
    edit entry = @entries[Int(change.holder.kind)][change.holder.id]
    (entry.after_kind, entry.after_id) = (change.neighbor.kind, change.neighbor.id)
  }

  @waiting_before.clear()
  @waiting_after.clear()
}
