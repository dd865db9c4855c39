// Checks that the time to make room on a node depends only on that node as it is now (rule 11).
// It fails if any work is too slow. Times go to standard error.

import nearmem { Allocator, Handle }
import random { Rng }
import /tests/machines { flat_allocator }

const mib = 1 << 20

data TooSlow { name: Text, limit: Duration }

// Asks that many times for 2 MiB on node 0, and gives up as soon as it has taken 0.1 s.
fn time_quotes(name: Str, memory: Allocator, count: Size) {
  (quote, start) = (memory.quote_room(2 * mib, 0), Clock.monotonic())
  for _ in 0..count {
    if memory.quote_room(2 * mib, 0) != quote { panic("a quote changes nothing") }
    if Clock.monotonic() - start > 100ms { fail TooSlow { name, limit: 100ms } }
  }

  Log.line("{name}: {Clock.monotonic() - start}")
  Console.print("{name}: {quote.bytes} bytes for {quote.cost}")
}

// The node had four million holes, and now has two.
fn after_many_holes() {
  var memory = flat_allocator([512 * mib])
  job = List.filled_by(511 * mib / 64, _ => memory.allocate_bound(64, 0))
  for _ in 0..mib / 64 { _ = memory.allocate_bound(64, 0) }
  for first in 0..2 {
    for at in first..job.size by 2 { memory.free(job[at]) }
  }

  buffers = List.filled_by(511, _ => memory.allocate_bound(mib, 0))
  for at in [0, 2] { memory.free(buffers[at]) }
  time_quotes("after many holes", memory, 1000)
}

// Node 0 has three blocks, and the other nodes have eight million.
fn beside_busy_nodes() {
  var memory = flat_allocator([128 * mib; 8])
  for number in 0..8_000_000 { _ = memory.allocate_bound(64, 1 + number % 7) }
  blocks = [mib, 64, mib, mib, mib, 124 * mib - 64].map(size => memory.allocate_bound(size, 0))
  for at in [0, 2, 4] { memory.free(blocks[at]) }
  time_quotes("with no pin", memory, 2000)
  memory.pin(blocks[1])
  time_quotes("with one pin", memory, 2000)
}

type Call = quote | make_room | bound | preferred | striped

// Draws `.B.` at the start of node 0, which has to be empty, and makes room for two lines. The rest
// of the node goes to pinned blocks of each kind.
fn shift_once(edit memory: Allocator, call: Call) {
  var blocks = List.filled_by(3, _ => memory.allocate_bound(64, 0))
  blocks.push(memory.allocate_preferred(64, 0))
  blocks.push(memory.allocate_striped(64, [0]))
  blocks.push(memory.allocate_bound(memory.stats()[0].longest_free, 0))
  for block in blocks[3..] { memory.pin(block) }
  for at in [2, 0] { memory.free(blocks.remove(at)) }
  match call {
    :quote => _ = memory.quote_room(128, 0)
    :make_room => _ = memory.make_room(128, 0)
    :bound => blocks.push(memory.allocate_bound(128, 0, allowance: 64))
    :preferred => blocks.push(memory.allocate_preferred(128, 0, allowance: 64))
    :striped => blocks.push(memory.allocate_striped(128, [0], allowance: 64))
  }

  for block in blocks { memory.free(block) }
}

fn time_shifts(name: Str, edit memory: Allocator, call: Call, limit: Duration) -> Duration {
  start = Clock.monotonic()
  for _ in 0..2000 {
    shift_once(edit memory, call)
    if Clock.monotonic() - start > limit { fail TooSlow { name: "{call} {name}", limit } }
  }

  Clock.monotonic() - start
}

// Each kind of call has to take about as long as it does on a new machine.
fn compare_with_new(name: Str, edit memory: Allocator) {
  var fresh = flat_allocator([mib; 2])
  for call in Call.all {
    usual = time_shifts("on a new machine", edit fresh, call, 10s)
    taken = time_shifts(name, edit memory, call, usual * 5 + 100ms)
    Log.line("{call} {name}: {taken}, against {usual}")
  }

  Console.print("{name}: {memory.stats()[0].shifted / 64} lines shifted")
}

// Returns a million blocks of every kind, in no order. Some are pinned.
fn start_job(edit memory: Allocator, edit rng: Rng, node: Int) -> List<Handle> {
  var job = List.filled_by(1_000_000, _ => {
    size = rng.below(200)
    block = match rng.below(3) {
      0 => memory.allocate_bound(size, node)
      1 => memory.allocate_preferred(size, node)
      else => memory.allocate_striped(size, [node])
    }

    if rng.below(4) == 0 { memory.pin(block) }
    block
  })

  rng.shuffle(edit job)
  job
}

fn main() {
  after_many_holes()
  beside_busy_nodes()

  var memory = flat_allocator([256 * mib; 2]), rng = random.new(1)
  for block in start_job(edit memory, edit rng, 0) { memory.free(block) }
  compare_with_new("after a job", edit memory)

  memory = flat_allocator([256 * mib; 2])
  _ = start_job(edit memory, edit rng, 1)
  compare_with_new("beside a job", edit memory)
}
