// Keeps the counters of every block, by its slot.
//
// Reports come in at random, so updating counters on the spot would miss the cache every time. But
// nothing reads them until a rebalance. So the slots are divided into pages whose counters fit in
// the cache, and a report just joins its page's queue. The queues are settled later, on all cores.

import masks
import parallel
import ./usage { Usage }

const page_size = 1 << 14

// A longer queue is quicker to settle, for each report, but takes more memory.
const queue_limit = 1 << 14

// Two values of an entry's `uses` aren't counts. One starts the slot's counters over, and the other
// stands for the next of the page's `large_uses`.
const reset_mark: u8 = 0
const large_mark: u8 = 255

type Entry { index: u16, node: u8, uses: u8 }

type Page {
  queue: List<Entry> = [],
  large_uses: List<Size> = [],
  usages: List<Usage> = [],
  active: [u64; page_size / 64] = [0; page_size / 64],  // A slot whose bit is clear is idle.
}

pub type Ledger { pages: List<Page> = [] }

pub fn Ledger.new() -> Ledger { Ledger {} }

pub fn Ledger.add_slot(edit self) {
  if @pages.is_empty() or @pages[@pages.size - 1].usages.size == page_size { @add_page() }
  @pages[@pages.size - 1].usages.push(Usage.new())
}

// Only the first page starts small. Growing all of them would leave holes in the heap.
fn Ledger.add_page(edit self) {
  var page = Page {}
  if not @pages.is_empty() {
    page.usages.reserve_exact(page_size)
    page.queue.reserve_exact(queue_limit)
  }

  @pages.push(page)
}

pub inline fn Ledger.record(edit self, slot: u32, node: u8, uses: Size) {
  if uses == 0 { return }
  if uses >= large_mark { @pages[slot / page_size].large_uses.push(uses) }
  @enqueue(slot, node, u8(min(uses, large_mark)))
}

// Forgets the uses so far, so that the slot's next block doesn't inherit them.
pub fn Ledger.reset(edit self, slot: u32) { @enqueue(slot, 0, reset_mark) }

inline fn Ledger.enqueue(edit self, slot: u32, node: u8, uses: u8) {
  edit queue = @pages[slot / page_size].queue
  queue.push(Entry { index: u16(slot % page_size), node, uses })
  if queue.size == queue_limit { @settle() }
}

fn Ledger.settle(edit self) { @pages.parallel_each((_, edit page) => page.settle()) }

fn Page.settle(edit self) {
  var large_done = 0
  for at, entry in @queue {
    if @queue.get(at + 32) is some(later) { @usages.prefetch(later.index) }
    if entry.uses == reset_mark {
      @usages[entry.index] = Usage.new()
      @active[entry.index / 64] &= ~(u64(1) << (entry.index % 64))
      continue
    }

    var uses: Size = entry.uses
    if uses == large_mark {
      uses = @large_uses[large_done]
      large_done += 1
    }

    @usages[entry.index].record(entry.node, uses)
    @active[entry.index / 64] |= u64(1) << (entry.index % 64)
  }

  @queue.clear()
  @large_uses.clear()
}

// Shows `review` each slot that has uses on record, and returns what it gave, in the slots' order.
// Then it halves every count.
pub fn Ledger.end_period<T: Plain>(edit self, review: pure fn(u32, Usage) -> T?) -> List<T> {
  var found = List.filled(@pages.size, List<T>())
  edit pages = @pages
  parallel.each_index(pages.size, number => {
    edit page = pages[number]
    page.settle()
    found[number] =
      page.end_period((index, counts) => review(u32(number * page_size + index), counts))
  })

  found.flatten()
}

fn Page.end_period<T: Plain>(edit self, review: pure fn(Int, Usage) -> T?) -> List<T> {
  var found = List<T>()
  for word in 0..@active.size {
    var left = @active[word]
    while left != 0 {
      bit = masks.first_set_bit(left)
      left = masks.clear_first_set_bit(left)
      edit counts = @usages[word * 64 + bit]
      if review(word * 64 + bit, counts) is some(item) { found.push(item) }
      counts.halve()
      @active[word] &= ~(u64(counts.is_idle()) << bit)
    }
  }

  found
}
