# nearmem
An allocator for a simulated machine with several sockets. It divides one region of bytes into nodes, puts each block near the worker that asked for it, and moves a block when remote use outweighs the cost of copying it.

Add it to a program with `stet add PATH/TO/THIS/FOLDER farm/nearmem`, and then:

```stet
import farm/nearmem { Allocator, Node }

fn main() {
  // Each node has a size in bytes, and what its workers pay to use one 64-byte line on each node.
  var memory = Allocator.new([
    Node { size: 1 << 20, costs: [10, 21] },
    Node { size: 1 << 20, costs: [21, 10] },
  ])

  block = memory.allocate_preferred(4096, 0)
  memory.store(block, 0, "hello")
  memory.report_use(block, worker: 1, uses: 500)

  for move in memory.rebalance() {
    // Prints "node 0 to 1: saves 5500, costs 1984".
    Console.print("node {move.from} to {move.to}: saves {move.saving}, costs {move.copy_cost}")
  }

  Console.print(memory.contents(block)[..5].utf8_lossy())  // Prints "hello".
  memory.free(block)
}
```

demo/main.stet is a longer example. Build it with `stet build demo/main.stet -o tmp/demo`.

| Call | What it does |
|-|-|
| `allocate_bound(size, node)` | Returns a block that stays on that node, or fails with `:no_room`. |
| `allocate_preferred(size, node)` | Uses that node, or else the nearest with room. Only these blocks move. |
| `allocate_striped(size, nodes, stripe_size = 4096)` | Deals one block's bytes to those nodes, a stripe at a time. |
| `free(handle)` | Ends a block. Its handle then fails with `:stale_handle`. |
| `store(handle, offset, bytes)`, `load(handle, offset, edit out)`, `contents(handle)` | Write and read a block, which starts as zeros. They don't count as uses. |
| `report_use(handle, worker, uses = 1)` | Says that a worker on that node used that many lines of the block. |
| `rebalance()` | Makes the worthwhile moves, and returns each with its saving and copying cost. |
| `locate(handle, offset = 0)`, `size_of(handle)`, `stats()` | Say where a byte is, how large a block is, and how full each node is. |

Calls fail with a `Refusal`, and `Allocator.new` with a `BadMachine`. A machine has 1 to 256 nodes, each under 256 GiB, and costs from 0 to 65,535. The region is real memory, so asking for more than the host can give ends the program. Use a handle only with the allocator that it came from, since another may take it for one of its own blocks.

## How it decides
- **Room** is one unbroken run of free lines. **Pressure** is the fraction of a node that's in use, and it decides between nodes that are equally good.
- **A move's saving** is how much less the block's counted uses would have cost at the new node. Counts halve at each rebalance, so recent use matters most.
- **Its copying cost** is what a worker on the new node pays to read each line from the old one and write it locally.
- **Blocks take turns** in order of their best *gain*, which is saving less copying cost, on a node that has room when the rebalance starts. A gain on a full node still earns a turn, since room may open up, but in the order it only settles ties. NOTES.md has the whole rule.
 24 bytes.** They're exact for up to four nodes and 32 bits. Beyond that some uses are forgotten or rounded off, and the estimate assumes the worst of those. So among five or more users, the main one may need 60% of the uses to draw a block, and one that they share about evenly tends to stay put.

## What's proved
These hold for every call that returns, and for striped blocks too unless they say otherwise.

**Machines**
- `Allocator.new` accepts exactly the machines that are within the limits above, with whole lines and a cost for each pair of nodes. It starts with no blocks.

**Contents**
- `load` and `contents` return what was last stored in each byte, and zero where nothing was. No other call changes a block's bytes, including a whole `rebalance` and a store to another block.
- No two bytes of live blocks are at the same address.
- `store` and `load` succeed exactly when the handle is live and the range is inside its block.

**Handles**
- Nothing but its own `free` stops a handle from working, or changes its block's size. After that, every call refuses it for good.
- A call that's refused changes nothing.

**Placement.** Room here goes by where the live blocks really are. The first two need a handle to be left, of the 2^32.
- A bound request succeeds exactly when its node has room. The block is on that node, and no later call changes its node.
- A preferred request gets its own node if that has room, and otherwise no node with room is nearer than the one it gets. If its node exists, it's refused only when no node has room.
- No memory is lost. No call makes a block without returning its handle. A node has room wherever no live block is, so once all are freed it has room for its whole size. The `longest_free` in `stats` is true.

**Moves**
- Only a rebalance changes the node that a byte is on, and only for a preferred block.
- Every move that a rebalance returns is of a live, preferred block, and has an estimated saving above its copying cost. That cost is right for the block's size and your table. A block that's in the list ends up where a move of it says, and any other keeps its node.
- An estimate that's above zero is never above the saving by *true counts*, which have a counter of any size for each node and are halved, rounding down, only by a rebalance. Unless the counters have lost track (NOTES.md), it falls short only by what the uses that they say they've forgotten could be worth at the highest cost allowed, so it's exact if they've forgotten none. This is proved of one block's counters, through any reports and halvings, and of a move that's made from them. How little they forget is only tested, and so is that the queues and their sums bring each report and halving to the right block's counters.
- When a block's move is planned, neither the quick test nor the search overlooks one with a better estimate.
- If any block that a rebalance gives a turn has a worthwhile move with room at the start, the rebalance makes a move, and its first gains as much as any of those. That the ledger of counters passes on every block with uses on record, with the right counts, is only tested, so the claims would allow one that passes on none. The ties, the second turn and the order of later moves are only tested too.

## What's checked at run time
Nothing is proved about panics. Indexes and arithmetic that aren't proved safe are checked as they run, and so are these, which end the program if they fail:
- A pool isn't given back a run that's already free. It's also proved that no call does that.
- A pool's search finds the run that its `longest_free` promises, and no two long free runs have the same number. The proofs about room rest on these two checks.

## What's only tested
- Which nodes a striped block gets, that it takes no more of them than it needs, and that it's refused only when it can't fit.
- That a block's address is in its own node's part of the region.
- The choice by pressure, the `used` and `size` in `stats`, and that a block gets the shortest run that fits.
- That the counters are exact for four users and follow a main user, that a new block doesn't inherit a freed one's uses, and that no block moves twice in a rebalance.
- That the bookkeeping stays small. tests/bookkeeping.tests measures it for each block, and under steady work.

tests/model.tests checks the rules against a slow model, and tests/true_counts.tests judges moves by true counts. tests/plain.tests compares every answer with a plain version's, down to addresses and the order of moves. tests/turns.tests has worked cases of that order. test/hot.sh gives one block hundreds of millions of reports. test/farm.sh compares a digest of the answers on the load below with a recorded one. That came from the untuned allocator, in the commit that added the script, patched by hand to halve its counters and order its turns as NOTES.md now says.

## Speed
`stet build bench/farm/main.stet -o tmp/farm` builds a busy farm machine: eight nodes of 256 MiB, with 64 jobs that hold a million blocks. These times are for its 30 periods, on a shared virtual machine with four cores, where runs vary by a tenth or more. They include the caller's own work, which is about a third of the total now.

| Work | Before tuning | After |
|-|-:|-:|
| Start the jobs | 1.2 s | 0.15 s |
| Free and replace 6 million blocks | 6.2 s | 3.2 s |
| Load or store 15 million times | 4.8 s | 4.7 s |
| Report 60 million uses | 9.7 s | 4.6 s |
| End and start 30 jobs | 0.41 s | 0.18 s |
| Rebalance 30 times | 1.3 s | 0.15 s |
| In all | 23.8 s | 13.1 s |
| Peak memory, of which the region is 2,048 MiB | 2,165 MiB | 2,128 MiB |

The table was measured before turns went by the gain that has room. That order makes the farm's rebalances about a tenth slower, and raises their total gain, which the farm prints, from 6.7 to 7.3 million.

Most of the time is cache misses. Among only 1,000 blocks, freeing one and allocating another takes about 95 ns. bench/main.stet times that, and other single kinds of work.

- A block is cleared when it's first written to, a part at a time, and not when it's allocated.
- Reports are queued, and counted in batches on all cores. So a rebalance uses threads, and now and then a `report_use` or a `free` counts a batch, which takes milliseconds with a million blocks. The answers don't depend on the number of cores.
- A block that isn't striped has about 57 bytes of bookkeeping, with its counters and its share of the queues. Reports of 255 uses or more can add 8 bytes to that share, and the sums of very busy blocks a few more.
- A rebalance only looks at blocks that have uses on record. A quick test rules out most of those, and its time for each of the rest grows with the number of nodes.
