// Says what lies on either side of each block in its node's memory.
//
// A block's entry is found by its slot, so it's fetched at the same time as the block's record. It
// also says whether each neighbor is free, so freeing a block reads nothing about the other blocks.
//
// It does write to their entries, and the processor can't get far past a write that misses the
// cache. So a change waits while its entry is prefetched, and is made before the next read.

const most_waiting = 64

// A run of lines is held by the block in a slot, by a lane of a striped block, or by its pool.
pub type HolderKind = slot | lane | pool

pub data Holder { kind: HolderKind, id: u32 }

pub fn Holder.slot(slot: u32) -> Holder { Holder { kind: :slot, id: slot } }

pub fn Holder.pool(run_id: u32) -> Holder { Holder { kind: :pool, id: run_id } }

// This lies beyond both ends of every node. Its entry is written like any other, but never read.
pub const wall = Holder { kind: :lane, id: 0 }

// Two Holders would take 16 bytes, and this takes 12.
type Entry {
  before_id: u32 = wall.id,
  after_id: u32 = wall.id,
  before_kind: HolderKind = wall.kind,
  after_kind: HolderKind = wall.kind,
  has_run: Bool = false,
}

fn Entry.before(self) -> Holder { Holder { kind: @before_kind, id: @before_id } }

fn Entry.after(self) -> Holder { Holder { kind: @after_kind, id: @after_id } }

type Change { holder: Holder, neighbor: Holder }

pub type Neighbors {
  entries: [List<Entry>; 2] = [[], [Entry {}]],  // For slots and lanes. A pool keeps its own.
  waiting_before: List<Change> = [],
  waiting_after: List<Change> = [],
}

pub fn Neighbors.new() -> Neighbors { Neighbors {} }

pub fn Neighbors.add_slot(edit self) {
  claim @says_the_same(old self)

  _ = @add(:slot)
}

pub fn Neighbors.add_lane(edit self) -> Holder { Holder { kind: :lane, id: @add(:lane) } }

fn Neighbors.add(edit self, kind: HolderKind) -> u32 {
  claim @says_the_same(old self)

  @entries[Int(kind)].push(Entry {})
  u32(@entries[Int(kind)].size - 1)
}

pub inline fn Neighbors.prefetch(self, holder: Holder) {
  @entries[Int(holder.kind)].prefetch(holder.id)
}

// Returns what's before a holder's run and what's after it. It looks through the waiting changes
// and doesn't make them, so that a call can ask before it knows whether it will be refused.
pub fn Neighbors.around(self, holder: Holder) -> (Holder, Holder) {
  claim result == (@before_of(holder), @after_of(holder))

  entry = @entries[Int(holder.kind)][holder.id]
  (
    last_change(@waiting_before, holder, entry.before()),
    last_change(@waiting_after, holder, entry.after()),
  )
}

fn last_change(changes: [Change], holder: Holder, otherwise: Holder) -> Holder {
  claim result == latest(changes, holder, otherwise)

  var neighbor = otherwise
  for change in changes {
    if change.holder == holder { neighbor = change.neighbor }
  }

  neighbor
}

// Notes that a holder has given up its run, and returns what was before that and what was after it.
pub inline fn Neighbors.vacate(edit self, holder: Holder) -> (Holder, Holder) {
  claim result == (@before_of(holder), @after_of(holder)) and @says_the_same(old self)

  @settle()
  edit entry = @entries[Int(holder.kind)][holder.id]
  if not replace(edit entry.has_run, false) { panic("a run is released only once") }
  (entry.before(), entry.after())
}

pub inline fn Neighbors.set_before(edit self, holder: Holder, neighbor: Holder) {
  claim every each: Holder {
    @before_of(each) == if each == holder { neighbor } else { (old self).before_of(each) }
  }

  claim every each: Holder { @after_of(each) == (old self).after_of(each) }

  if @waiting_before.size == most_waiting { @settle() }
  @prefetch(holder)
  @waiting_before.push(Change { holder, neighbor })
}

pub inline fn Neighbors.set_after(edit self, holder: Holder, neighbor: Holder) {
  claim every each: Holder {
    @after_of(each) == if each == holder { neighbor } else { (old self).after_of(each) }
  }

  claim every each: Holder { @before_of(each) == (old self).before_of(each) }

  if @waiting_after.size == most_waiting { @settle() }
  @prefetch(holder)
  @waiting_after.push(Change { holder, neighbor })
}

fn Neighbors.settle(edit self) {
  claim @says_the_same(old self) and @waiting_before.is_empty() and @waiting_after.is_empty()

  for done, change in @waiting_before {
    invariant every each: Holder {
      @entry(each).before()
          == latest(@waiting_before[..done], each, (old self).entry(each).before())
        and @entry(each).after() == (old self).entry(each).after()
    }

    edit entry = @entries[Int(change.holder.kind)][change.holder.id]
    (entry.before_kind, entry.before_id) = (change.neighbor.kind, change.neighbor.id)
    entry.has_run = true
  }

  for done, change in @waiting_after {
    invariant every each: Holder {
      @entry(each).after() == latest(@waiting_after[..done], each, (old self).entry(each).after())
        and @entry(each).before() == (old self).before_of(each)
    }

    edit entry = @entries[Int(change.holder.kind)][change.holder.id]
    (entry.after_kind, entry.after_id) = (change.neighbor.kind, change.neighbor.id)
  }

  @waiting_before.clear()
  @waiting_after.clear()
}

// What a read would give, once the waiting changes have been made.
pub spec fn Neighbors.before_of(self, holder: Holder) -> Holder {
  opaque

  latest(@waiting_before, holder, @entry(holder).before())
}

pub spec fn Neighbors.after_of(self, holder: Holder) -> Holder {
  opaque

  latest(@waiting_after, holder, @entry(holder).after())
}

pub spec fn Neighbors.says_the_same(self, other: Neighbors) -> Bool {
  (every each: Holder { @before_of(each) == other.before_of(each) })
    and every each: Holder { @after_of(each) == other.after_of(each) }
}

spec fn Neighbors.entry(self, holder: Holder) -> Entry {
  if holder.kind is :pool {
    Entry {}
  } else {
    @entries[Int(holder.kind)].get(holder.id) else Entry {}
  }
}

spec fn latest(changes: [Change], holder: Holder, otherwise: Holder) -> Holder {
  last = changes.last() else return otherwise
  if last.holder == holder {
    last.neighbor
  } else {
    latest(changes[..changes.size - 1], holder, otherwise)
  }
}
