// Keeps the counters of every block, by its slot.
//
// Reports come in at random, so updating counters on the spot would miss the cache every time. But
// nothing reads them until a rebalance. So the slots are divided into pages whose counters fit in
// the cache, and a report just joins its page's queue. The queues are settled later, on all cores.
//
// Counters that are in larger units round each report down, and hold a whole unit against any move.
// Small reports would swamp them, so theirs are first added up by node, and each sum is rounded
// once.

import masks
import parallel
import sorted { SortedMap }
import ./usage { OptionalUsage, Usage }

const page_size = 1 << 14

// A longer queue is quicker to settle, for each report, but takes more memory.
const queue_limit = 1 << 14

// A page records its sums early if it has this many, so that they take a bounded amount of memory.
const sums_limit = 1 << 12

// This is the largest Size. It's a power of two, so it's recorded with nothing to round off.
const full_sum = 1 << 56

// A report of up to 255 uses is all in its entry, and a large one's uses are the next of its page's
// `large_uses`. The other two kinds start a slot over, with new counters or with none.
type EntryKind = report | large_report | reset | ignore

// This takes 4 bytes, since the kind fits in the two bits that a slot's index in its page leaves.
type Entry { kind_and_index: u16, node: u8, uses: u8 }

inline fn Entry.new(kind: EntryKind, slot: u32, node: u8 = 0, uses: u8 = 0) -> Entry {
  Entry { kind_and_index: u16(Int(kind) * page_size + slot % page_size), node, uses }
}

inline fn Entry.kind(self) -> EntryKind { EntryKind.all[@kind_and_index / page_size] }

inline fn Entry.index(self) -> u16 { @kind_and_index % page_size }

// Uses that aren't in the counters yet, by index and node.
type Sums = SortedMap<(u16, u8), Size>

// What a page has counted so far.
type Tallies {
  usages: List<OptionalUsage> = [],  // A slot whose reports are ignored has none.
  sums: Sums = Sums.new(),
  active: [u64; page_size / 64] = [0; page_size / 64],  // A slot whose bit is clear is idle.
}

type Page { queue: List<Entry> = [], large_uses: List<Size> = [], tallies: Tallies = Tallies {} }

pub type Ledger { pages: List<Page> = [] }

pub fn Ledger.new() -> Ledger { Ledger {} }

pub fn Ledger.add_slot(edit self) {
  if @pages.is_empty() or @pages[@pages.size - 1].tallies.usages.size == page_size { @add_page() }
  @pages[@pages.size - 1].tallies.usages.push(OptionalUsage.of(Usage.new()))
}

// Only the first page starts small. Growing all of them would leave holes in the heap.
fn Ledger.add_page(edit self) {
  var page = Page {}
  if not @pages.is_empty() {
    page.tallies.usages.reserve_exact(page_size)
    page.queue.reserve_exact(queue_limit)
  }

  @pages.push(page)
}

pub inline fn Ledger.record(edit self, slot: u32, node: u8, uses: Size) {
  if uses == 0 { return }
  entry = if u8.of(uses) is some(few) {
    Entry.new(:report, slot, node, few)
  } else {
    @pages[slot / page_size].large_uses.push(uses)
    Entry.new(:large_report, slot, node)
  }

  @enqueue(slot, entry)
}

// Forgets the uses so far, so that the slot's next block doesn't inherit them.
pub fn Ledger.reset(edit self, slot: u32) { @enqueue(slot, Entry.new(:reset, slot)) }

// Drops a slot's reports until its next reset, so that they take no room from other slots' sums.
// Looking up a block's kind for each report would miss the cache, and take twice as long.
pub fn Ledger.ignore(edit self, slot: u32) {
  // A new block usually takes the slot that was just freed, and one entry then does for both.
  edit queue = @pages[slot / page_size].queue
  if queue.last() == Entry.new(:reset, slot) {
    queue[queue.size - 1] = Entry.new(:ignore, slot)
  } else {
    @enqueue(slot, Entry.new(:ignore, slot))
  }
}

inline fn Ledger.enqueue(edit self, slot: u32, entry: Entry) {
  edit queue = @pages[slot / page_size].queue
  queue.push(entry)
  if queue.size == queue_limit { @settle() }
}

fn Ledger.settle(edit self) { @pages.parallel_each((_, edit page) => page.settle()) }

fn Page.settle(edit self) {
  var large_done = 0
  for at, entry in @queue {
    if @queue.get(at + 32) is some(later) { @tallies.usages.prefetch(later.index()) }
    match entry.kind() {
      :report => @tallies.count(entry.index(), entry.node, entry.uses)
      :large_report => {
        @tallies.count(entry.index(), entry.node, @large_uses[large_done])
        large_done += 1
      }
      :reset => @tallies.start_over(entry.index(), Usage.new())
      :ignore => @tallies.start_over(entry.index(), none)
    }
  }

  @queue.clear()
  @large_uses.clear()
}

inline fn Tallies.start_over(edit self, index: u16, fresh: Usage?) {
  if @usages[index].get() is some(usage) and is_summed(usage) {
    @sums.remove_range((index, 0), (index + 1, 0))
  }

  @usages[index] = OptionalUsage.of(fresh)
  @active[index / 64] &= ~(u64(1) << (index % 64))
}

inline fn Tallies.count(edit self, index: u16, node: u8, uses: Size) {
  edit usage = @usages[index].get() else return
  if is_summed(usage) { @add_to_sum(index, node, uses) } else { usage.record(node, uses) }
  @active[index / 64] |= u64(1) << (index % 64)
}

fn is_summed(usage: Usage) -> Bool { usage.unit() > 1 }

fn Tallies.add_to_sum(edit self, index: u16, node: u8, uses: Size) {
  edit sum = @sums.get_or_insert((index, node), 0)
  if sum + uses >= full_sum { counted(edit @usages, index).record(node, full_sum) }
  sum = (sum + uses) % full_sum
  if @sums.size == sums_limit { @record_sums() }
}

fn Tallies.record_sums(edit self) {
  for ((index, node), sum) in @sums.pairs() { counted(edit @usages, index).record(node, sum) }
  @sums.clear()
}

inline fn counted(usages: [OptionalUsage], index: Int) -> edit Usage {
  usages[index].get() else panic("a slot that's ignored has no sums, and is idle")
}

// Shows `review` each slot that has uses on record, and returns what it gave, in the slots' order.
// Then it halves every count.
pub fn Ledger.end_period<T: Plain>(edit self, review: pure fn(u32, Usage) -> T?) -> List<T> {
  // It returns nothing that `review` didn't give.
  claim every item in result {
    any slot: u32 {
      any counts: Usage {
        review(slot, counts) is some(given) and identical(given, item)
      }
    }
  }

  var found = List.filled(@pages.size, List<T>())
  edit pages = @pages
  parallel.each_index(pages.size, number => {
    edit page = pages[number]
    page.settle()
    found[number] =
      page.tallies.end_period((index, counts) => review(u32(number * page_size + index), counts))
  })

  found.flatten()
}

fn Tallies.end_period<T: Plain>(edit self, review: pure fn(Int, Usage) -> T?) -> List<T> {
  claim every item in result {
    any index: Int {
      any counts: Usage {
        review(index, counts) is some(given) and identical(given, item)
      }
    }
  }

  @record_sums()
  var found = List<T>()
  for word in 0..@active.size {
    var left = @active[word]
    while left != 0 {
      bit = masks.first_set_bit(left)
      left = masks.clear_first_set_bit(left)
      edit counts = counted(edit @usages, word * 64 + bit)
      if review(word * 64 + bit, counts) is some(item) { found.push(item) }
      counts.halve()
      @active[word] &= ~(u64(counts.is_idle()) << bit)
    }
  }

  found
}
