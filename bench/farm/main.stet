// Times a busy farm machine: eight nodes of 256 MiB, which 64 jobs keep about 85% full.
//
// The arguments are all optional: the periods (30), the turns that each period's work is dealt into
// (1), the uses in each report (1), and the allowances in MiB of each large request (0) and of each
// rebalance (0). Times, the moves' total gain and how large requests fared go to standard error.
// Standard output has a digest of the allocator's answers, so that two builds can be compared.

import nearmem { Allocator, Handle, Node, Refusal }
import random { Rng }

const kib = 1024
const mib = 1024 * kib
const node_count = 8
const all_nodes = List.filled_by(node_count, node => node)
const job_count = 64
const blocks_per_job = 16_000
const hot_per_job = blocks_per_job / 10

// How many of the jobs each node gets, on average. A node has room for between nine and ten.
const job_shares = [14, 11, 10, 5, 9, 6, 5, 4]

data Held { handle: Handle, size: u32 }

// The hot blocks come first.
data Job { node: Int, blocks: List<Held> }

// In bytes. A request of under 1 MiB has none.
data Allowances { large_request: Size, rebalance: Size }

// Large requests of one kind, and those that missed their node though it had enough free bytes.
data Tally { requests: Int = 0, misses: Int = 0 }

type Farm {
  memory: Allocator,
  rng: Rng,
  allowances: Allowances,
  jobs: List<Job> = [],
  refusals: Int = 0,
  moves: Int = 0,
  gain: i128 = 0,
  digest: u64 = 0,
  bound: Tally = Tally {},
  preferred: Tally = Tally {},
}

type Phase = start | replace | load_and_store | report | reschedule | rebalance

fn Farm.new(allowances: Allowances) -> Farm {
  memory = Allocator.new(List.filled_by(node_count, worker => Node {
    size: 256 * mib,
    costs: List.filled_by(node_count, home => {
      if home == worker { 10 } else if home / 2 == worker / 2 { 16 } else { 32 }
    }),
  }))

  var farm = Farm { memory, rng: random.new(1), allowances }
  for _ in 0..job_count {
    job = farm.start_job()
    farm.jobs.push(job)
  }

  farm
}

fn Farm.note(edit self, answer: Int) {
  @digest = (@digest.rotate_left(5) ^ u64.wrap(answer)) *% 0x100_0000_01b3
}

fn Farm.pick_node(edit self) -> Int {
  var ticket = @rng.below(job_count)
  for node, share in job_shares {
    if ticket < share { return node }
    ticket -= share
  }

  panic("the shares add up to the number of jobs")
}

fn Farm.pick_size(edit self) -> Size {
  ticket = @rng.below(4000)
  if ticket == 0 { return mib + @rng.below(3 * mib + 1) }
  if ticket <= 200 { kib + @rng.below(31 * kib + 1) } else { 32 + @rng.below(481) }
}

fn Farm.allowance_for(self, size: Size) -> Size {
  if size >= mib { @allowances.large_request } else { 0 }
}

// A request that misses its node leaves it as it was, so its free bytes can be read afterward.
fn Tally.add(edit self, memory: Allocator, size: Size, node: Int, given: Handle?) {
  @requests += 1
  if given is some(handle) and memory.locate(handle).node == node { return }
  stats = memory.stats()[node]
  if stats.size - stats.used >= size { @misses += 1 }
}

fn Farm.request(edit self, size: Size, node: Int) -> Handle {
  allowance = @allowance_for(size)
  if size >= mib and @rng.below(2) == 0 {
    nodes = @rng.sample(all_nodes, 2 + @rng.below(node_count - 1))
    return @memory.allocate_striped(size, nodes, allowance: allowance)
  }

  is_bound = @rng.below(10) == 0
  given: Handle? = {
    if is_bound {
      @memory.allocate_bound(size, node, allowance)
    } else {
      @memory.allocate_preferred(size, node, allowance)
    }
  } catch :no_room {
    none
  }

  if size >= mib {
    edit tally = if is_bound { @bound } else { @preferred }
    tally.add(@memory, size, node, given)
  }

  given else fail Refusal.no_room
}

fn Farm.request_anywhere(edit self, size: Size, node: Int) -> Handle {
  allowance = @allowance_for(size)
  @memory.allocate_preferred(size, node, allowance) catch :no_room {
    @memory.allocate_striped(size, all_nodes, allowance: allowance)
  }
}

// A job that's refused settles for any nodes, and failing that, for another size.
fn Farm.new_block(edit self, node: Int) -> Held {
  loop {
    size = @pick_size()
    handle = @request(size, node) catch :no_room {
      @refusals += 1
      @request_anywhere(size, node) catch :no_room { continue }
    }

    return Held { handle, size: u32(size) }
  }
}

// The shuffle scatters the hot blocks among the others in the allocator's tables.
fn Farm.start_job(edit self) -> Job {
  var job = Job { node: @pick_node(), blocks: [] }
  for _ in 0..blocks_per_job { job.blocks.push(@new_block(job.node)) }
  @rng.shuffle(edit job.blocks)
  job
}

fn Farm.replace_blocks(edit self, count: Int) {
  for _ in 0..count {
    job = @rng.below(job_count)
    at = @rng.below(blocks_per_job)
    @memory.free(@jobs[job].blocks[at].handle)
    @jobs[job].blocks[at] = @new_block(@jobs[job].node)
  }
}

fn Farm.load_and_store(edit self, count: Int) {
  var buffer = [u8(1); 256]
  for _ in 0..count {
    job = @rng.below(job_count)
    block = @jobs[job].blocks[@rng.below(blocks_per_job)]
    size = min(8 + @rng.below(249), Int(block.size))
    offset = @rng.below(Int(block.size) - size + 1)
    if @rng.below(2) == 0 {
      buffer.store_le32(0, block.size)
      @memory.store(block.handle, offset, buffer[..size])
    } else {
      @memory.load(block.handle, offset, edit buffer[..size])
      @note(Int.wrap(buffer.load_le64(0)))
    }
  }
}

fn Farm.report_uses(edit self, count: Int, uses: Size) {
  for _ in 0..count {
    job = @jobs[@rng.below(job_count)]
    at = if @rng.below(5) < 4 {
      @rng.below(hot_per_job)
    } else {
      hot_per_job + @rng.below(blocks_per_job - hot_per_job)
    }

    worker = if @rng.below(10) < 9 { job.node } else { @rng.below(node_count) }
    @memory.report_use(job.blocks[at].handle, worker, uses)
  }
}

// One job ends and another starts, and two go to other nodes.
fn Farm.reschedule(edit self) {
  ended = @rng.below(job_count)
  for block in @jobs[ended].blocks { @memory.free(block.handle) }
  @jobs[ended] = @start_job()
  for _ in 0..2 {
    job = @rng.below(job_count)
    from = @jobs[job].node
    while @jobs[job].node == from { @jobs[job].node = @pick_node() }
  }
}

fn Farm.rebalance(edit self) {
  for move in @memory.rebalance(@allowances.rebalance) {
    @moves += 1
    @gain += move.saving - move.copy_cost - move.shift_cost
    for answer in [move.from, move.to, move.saving, move.copy_cost] { @note(answer) }
  }
}

fn Farm.print_summary(edit self) {
  for job in 0..job_count {
    for at in 0..blocks_per_job { @note(@memory.locate(@jobs[job].blocks[at].handle).address) }
  }

  Console.print("large blocks: {@jobs.sum(job => job.blocks.count(block => block.size >= mib))}")
  Console.print("percent full: {@memory.stats().map(node => node.used * 100 / node.size)}")
  Console.print("{@moves} moves, {@refusals} refusals, digest {@digest}")
}

fn Farm.log_room(self) {
  Log.line("large bound requests: {@bound.misses} of {@bound.requests} missed free bytes")
  Log.line(
    "large preferred requests: {@preferred.misses} of {@preferred.requests} missed free bytes"
  )
  stats = @memory.stats()
  Log.line("MiB free: {stats.map(node => (node.size - node.used) / mib)}")
  Log.line("KiB in the longest run: {stats.map(node => node.longest_free / kib)}")
  Log.line("MiB shifted: {stats.sum(node => node.shifted) / mib}")
}

type Stopwatch { last: MonotonicTime, totals: List<Duration> }

fn Stopwatch.lap(edit self, phase: Phase) {
  now = Clock.monotonic()
  @totals[Int(phase)] += now - replace(edit @last, now)
}

data BadArgument { position: Int }

fn argument(position: Int, default: Size) -> Size {
  arg = Env.args().get(position) else return default
  if arg.to_int() is some(number) and min(default, 1) <= number <= 1 << 32 { return number }
  fail BadArgument { position }
}

fn main() {
  (periods, turns, uses) = (argument(0, 30), argument(1, 1), argument(2, 1))
  allowances = Allowances { large_request: argument(3, 0) * mib, rebalance: argument(4, 0) * mib }
  var watch = Stopwatch { last: Clock.monotonic(), totals: Phase.all.map(_ => 0s) }
  var farm = Farm.new(allowances)
  watch.lap(:start)
  for _ in 0..periods {
    for _ in 0..turns {
      farm.replace_blocks(200_000 / turns)
      watch.lap(:replace)
      farm.load_and_store(500_000 / turns)
      watch.lap(:load_and_store)
      farm.report_uses(2_000_000 / turns, uses)
      watch.lap(:report)
    }

    farm.reschedule()
    watch.lap(:reschedule)
    farm.rebalance()
    watch.lap(:rebalance)
  }

  farm.print_summary()
  for phase in Phase.all { Log.line("{phase}: {watch.totals[Int(phase)].ms()} ms") }
  Log.line("total gain: {farm.gain}")
  farm.log_room()
}
