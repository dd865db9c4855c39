// A regression job on a machine with four sockets. Its memory is set up from node 0, and then the
// scheduler runs it on node 3.
import nearmem { Allocator, Handle, Node }

const kib = 1024

data Buffer { name: Text, handle: Handle, uses_per_period: Size }

fn print_homes(memory: Allocator, buffers: [Buffer]) {
  for buffer in buffers {
    var homes = Set<Int>()
    for offset in 0..memory.size_of(buffer.handle) by 4 * kib {
      homes.add(memory.locate(buffer.handle, offset).node)
    }

    Console.print("  {buffer.name.pad_end(10)} on {homes.keys().sorted()}")
  }
}

fn main() {
  // Nodes 0 and 1 share a board, and so do 2 and 3.
  var memory = Allocator.new([
    Node { size: 1024 * kib, costs: [10, 16, 32, 32] },
    Node { size: 1024 * kib, costs: [16, 10, 32, 32] },
    Node { size: 1024 * kib, costs: [32, 32, 10, 16] },
    Node { size: 1024 * kib, costs: [32, 32, 16, 10] },
  ])

  ring = memory.allocate_bound(64 * kib, 0)  // A device on node 0 writes here.
  vectors = memory.allocate_striped(256 * kib, [0, 1, 2, 3])
  netlist = memory.allocate_preferred(512 * kib, 0)
  waveforms = memory.allocate_preferred(512 * kib, 0)  // Node 0 has no room left for this.
  log = memory.allocate_preferred(128 * kib, 0)
  memory.store(netlist, 0, "module top;")
  buffers = [
    Buffer { name: "ring", handle: ring, uses_per_period: 90_000 },
    Buffer { name: "vectors", handle: vectors, uses_per_period: 40_000 },
    Buffer { name: "netlist", handle: netlist, uses_per_period: 200_000 },
    Buffer { name: "waveforms", handle: waveforms, uses_per_period: 15_000 },
    Buffer { name: "log", handle: log, uses_per_period: 100 },
  ]

  Console.print("At the start:")
  print_homes(memory, buffers)

  for period in 1..=4 {
    for buffer in buffers { memory.report_use(buffer.handle, 3, buffer.uses_per_period) }
    for move in memory.rebalance() {
      buffer = buffers.first_where(one => one.handle == move.handle) else panic("it's one of ours")
      Console.print("Period {period}: {buffer.name} moves from node {move.from} to {move.to}")
      Console.print(
        "  saving {move.saving.with_commas()} for a copy of {move.copy_cost.with_commas()}"
      )
    }
  }

  Console.print("At the end:")
  print_homes(memory, buffers)
  Console.print("The netlist still begins \"{memory.contents(netlist)[..11].utf8_lossy()}\"")
}
