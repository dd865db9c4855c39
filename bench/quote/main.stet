// Checks that the time to make room on a node depends only on that node as it is now (rule 16).
// It fails if any work is too slow. Times go to standard error.

import nearmem { Allocator, Node }

const mib = 1 << 20

data TooSlow { name: Text, limit: Duration }

fn flat(count: Size, size: Size) -> Allocator {
  Allocator.new(List.filled_by(count, worker => Node {
    size,
    costs: List.filled_by(count, home => if home == worker { 10 } else { 20 }),
  }))
}

// Asks that many times for 2 MiB on node 0, and gives up as soon as it has taken 0.1 s.
fn time_quotes(name: Str, memory: Allocator, count: Size) {
  (quote, start) = (memory.quote_room(2 * mib, 0), Clock.monotonic())
  for _ in 0..count {
    if memory.quote_room(2 * mib, 0) != quote { panic("a quote changes nothing") }
    if Clock.monotonic() - start > 100ms { fail TooSlow { name, limit: 100ms } }
  }

  Log.line("{name}: {Clock.monotonic() - start}")
  Console.print("{name}: {quote.bytes} bytes for {quote.cost}")
}

// The node had four million holes, and now has two.
fn after_many_holes() {
  var memory = flat(1, 512 * mib)
  job = List.filled_by(511 * mib / 64, _ => memory.allocate_bound(64, 0))
  for _ in 0..mib / 64 { _ = memory.allocate_bound(64, 0) }
  for first in 0..2 {
    for at in first..job.size by 2 { memory.free(job[at]) }
  }

  buffers = List.filled_by(511, _ => memory.allocate_bound(mib, 0))
  for at in [0, 2] { memory.free(buffers[at]) }
  time_quotes("after many holes", memory, 1000)
}

fn main() { after_many_holes() }
