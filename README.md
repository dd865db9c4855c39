# nearmem
An allocator for a simulated machine with several sockets. It divides one region of bytes into nodes, puts each block near the worker that asked for it, and moves a block when remote use outweighs the cost of copying it.

Add it to a program with `stet add PATH/TO/THIS/FOLDER farm/nearmem`, and then:

```stet
import farm/nearmem { Allocator, Node }

fn main() {
  // Each node has a size in bytes, and what its workers pay to use one 64-byte line on each node.
  var memory = Allocator.new([
    Node { size: 1 << 20, costs: [10, 21] },
    Node { size: 1 << 20, costs: [21, 10] },
  ])

  block = memory.allocate_preferred(4096, 0)
  memory.store(block, 0, "hello")
  memory.report_use(block, worker: 1, uses: 500)

  for move in memory.rebalance() {
    // Prints "node 0 to 1: saves 5500, costs 1984".
    Console.print("node {move.from} to {move.to}: saves {move.saving}, costs {move.copy_cost}")
  }

  Console.print(memory.contents(block)[..5].utf8_lossy())  // Prints "hello".
  memory.free(block)
}
```

demo/main.stet is a longer example. Build it with `stet build demo/main.stet -o tmp/demo`.

| Call | What it does |
|-|-|
| `allocate_bound(size, node)` | Returns a block that stays on that node, or fails with `:no_room`. |
| `allocate_preferred(size, node)` | Uses that node, or else the nearest with room. Only these blocks move. |
| `allocate_striped(size, nodes, stripe_size = 4096)` | Deals one block's bytes to those nodes, a stripe at a time. |
| `grow(handle, size)` | Adds zeros to the end of a block, which keeps its handle, node and counts. Returns the bytes shifted and their cost. It fails with `:no_room`, `:striped_block` or `:smaller_size`, or with `:pinned_block` if it would succeed once the block is unpinned. |
| `free(handle)` | Ends a block. Its handle then fails with `:stale_handle`. |
| `store(handle, offset, bytes)`, `load(handle, offset, edit out)`, `contents(handle)` | Write and read a block, which starts as zeros. They don't count as uses. |
| `report_use(handle, worker, uses = 1)` | Says that a worker on that node used that many lines of the block. That changes no answer if the block is bound or striped. |
| `rebalance()` | Makes the worthwhile moves, and returns each with its saving, its copying cost and the cost of any shifts made for it. |
| `make_room(size, node)` | Shifts blocks within that node, if it has to, until it has room. Returns the bytes shifted and their cost, or fails with `:no_room`. |
| `quote_room(size, node)` | Gives the same answer, and changes nothing. |
| `pin(handle)`, `unpin(handle)`, `is_pinned(handle)` | A pinned block neither shifts nor moves, so it can only grow where it is. Pins don't nest. |
| `locate(handle, offset = 0)`, `size_of(handle)`, `stats()` | Say where a byte is, how large a block is, how full each node is, and how many bytes it has shifted. |

Each `allocate_` call and `rebalance` also takes an `allowance`, which is 0 by default, as in `allocate_bound(size, node, allowance: 32 << 20)`. It's the most bytes that a request may shift on each node, or that a rebalance may shift in all. Another call's shifts can change the address of any block, even a bound one, so pin a block before you give its address to a device.

Calls fail with a `Refusal`, and `Allocator.new` with a `BadMachine`. A machine has 1 to 256 nodes, each under 256 GiB, and costs from 0 to 65,535. The region is real memory, so asking for more than the host can give ends the program. Use a handle only with the allocator that it came from, since another may take it for one of its own blocks.

## How it decides
- **Room** is one unbroken run of free lines, so a node can have enough free bytes and still no room. No block is evicted to make room, so two full nodes never trade blocks. **Pressure** is the fraction of a node that's in use, and it decides between nodes that are equally good.
- **A move's saving** is how much less the block's counted uses would have cost at the new node. Counts halve at each rebalance, so recent use matters most.
- **Its copying cost** is what a worker on the new node pays to read each line from the old one and write it locally.
- **Blocks take turns** in order of their best *gain*, which is saving less copying cost, on a node that has room when the rebalance starts. A gain on a full node still earns a turn, since room may open up, but in the order it only settles ties. NOTES.md has the whole rule.
- **A shift** changes a block's address within its node. To make room, the blocks between two free runs slide down together. They're those of the stretch with the fewest lines in use that has enough free lines and no pinned block. Each line costs twice what the node's workers pay to use it.
- **A block grows** where it is, if the lines after it are free. Otherwise it shifts to the start of the shortest free run on its node that holds it, counting its own lines as free. It never shifts another block, or goes to another node.
- **With an allowance,** a request counts a node as having room if making it there fits. A rebalance gives a third turn to the blocks that are still waiting, and shifts for a move that repays both its copy and its shifts.
- **A block's counters take 24 bytes.** They're exact for up to four nodes and 32 bits. Beyond that some uses are forgotten or rounded off, and the estimate assumes the worst of those. So among five or more users, the main one may need 60% of the uses to draw a block, and one that they share about evenly tends to stay put.

## What's proved
These hold for every call that returns, and for striped blocks too unless they say otherwise. Room goes by where the live blocks really are, and not by the allocator's own lists of free lines. Nothing is proved about how long a call takes.

**Machines**
- `Allocator.new` accepts exactly the machines that are within the limits above, with whole lines and a cost for each pair of nodes. It starts with no blocks.

**Contents**
- `load` and `contents` return what was last stored in each byte, and zero where nothing was. No other call changes a block's bytes, including a whole `rebalance`, a shift and a store to another block.
- No two bytes of live blocks are at the same address.
- `store` and `load` succeed exactly when the handle is live and the range is inside its block.

**Handles**
- Nothing but its own `free` stops a handle from working. After that, every call refuses it for good.
- Nothing but its own `grow` changes a block's size.
- A call that's refused changes nothing.

**Placement.** The first two assume that the 2^32 handles haven't run out. In them, a node also counts as having room if the request's allowance is at least 64 bytes, and covers what `quote_room` gives for that node.
- A bound request succeeds exactly when its node has room. The block is on that node, and no later call changes its node.
- A preferred request gets its own node if that has room, and otherwise no node with room is nearer than the one it gets. If its node exists, it's refused only when no node has room.
- No memory is lost. No call makes a block without returning its handle. A node has room wherever no live block is, so once all are freed it has room for its whole size. The `longest_free` in `stats` is true.

**Shifts and pins**
- A shift changes no block's node, handle or contents.
- A block is pinned from `pin` until `unpin` or `free`, a new one isn't, and `is_pinned` says which. No call changes the address of any byte of a pinned block. For shifts, that rests on a check of each block before it slides.
- A request adds no more than its allowance to any node's total of bytes shifted. A bound or preferred one adds only to the node that it gets, and a striped one only to nodes that it lists. A rebalance adds no more than its allowance to all the totals together. That a shift stops at the size that was planned is checked on every call.
- A byte's address changes only if its block is in a rebalance's list of moves, or its node's total grows. That the total grows by exactly the lines whose addresses changed is only tested.
- `make_room` succeeds exactly when `quote_room` does, and gives the same answer. It adds those bytes to its node's total and to no other, their cost is right for your table, and they're 0 if the node had room. That it leaves room is checked on every call.
- Finding the blocks to shift is only tested, here and wherever an allowance is used. So it isn't proved that room is made whenever it could be, or in the cheapest way.

**Growing**
- A grown block has the size that was asked for. It keeps its handle, its node, its kind, its pin and its old bytes, and its new bytes read as zeros.
- Growing a block changes no other block's addresses or contents.
- A freed handle, a striped block and a smaller size each get their own refusal. Any other block's present size is accepted, and changes nothing.
- A larger size is accepted exactly when it fits where the block is, or the block isn't pinned and its node has room once its own lines count as free.
- Otherwise the call fails with `:pinned_block` exactly when it would succeed after an `unpin`, and else with `:no_room`.
- A block that can grow where it is stays there, and shifts 0 bytes. Any other is charged for the lines that it had, at the right cost for your table. Those bytes add to its node's total and to no other.
- Which run it shifts to is only tested, and so is that it keeps its counts.

**Moves**
- Only a rebalance changes the node that a byte is on, and only for a preferred block.
- Every move that a rebalance returns is of a live, preferred block that isn't pinned. Its estimated saving is above its copying cost plus the cost of its shifts.
- The copying cost is right for the block's size and your table. The moves to a node are charged for exactly what that node shifted.
- A block that's in the list of moves ends up on a node that the list gives for it. Any other keeps its node.
- A move's estimated saving is never above its saving by *true counts*, which forget nothing, and are only halved, rounding down, at each rebalance. If the block's counters say that they've forgotten and rounded off nothing, the two are equal, up to the largest Int. Otherwise the proof allows an estimate that's far too low, so how close it stays is only tested, and so is how little they forget.
- Of the nodes that are found to have room, a block's move is planned to the one with the best gain, less the cost of any shifts. It's planned to stay only if none is above zero.
- If any block that gets a turn has a worthwhile move with room at the start, the rebalance makes a move, and its first gains as much as any of those. That it goes on to make any others is only tested. So are their order, the ties, and the second and third turns.
- The last three rules take a block's counters as given. It's only tested that each report and halving reaches the right block's counters, that a rebalance judges each block by its own, and that every block with a worthwhile move gets a turn.

## What's checked at run time
Nothing is proved about panics. Indexes and arithmetic that aren't proved safe are checked as they run, and so are these, which end the program if they fail:
- A pool isn't given back a run that's already free. It's also proved that no call does that.
- A pool's search finds the run that its `longest_free` promises, and no two long free runs have the same number. The proofs about room rest on these two checks.
- A block that grows where it is has enough free lines after it, and one that shifts to grow has a run that holds it.
- Each block that's about to slide is on the right node, isn't pinned, and fits in what's left of the planned shift. Afterward, the node has the room that it was shifted for.

## What's only tested
- Which nodes a striped block gets, that it takes no more of them than it needs, and that it's refused only when it can't fit.
- That a block's address is in its own node's part of the region.
- Which stretch slides, where its blocks end up, that they keep their counts, and that a striped request shifts only on the nodes that it gets.
- The choice by bytes shifted and by pressure, the `used` and `size` in `stats`, and that a block gets the shortest run that fits.
- That the counters are exact for four users and follow a main user, that a new block doesn't inherit a freed one's uses, and that no block moves twice in a rebalance.
- That reports on bound and striped blocks change no answer. tests/ignored_uses.tests compares two allocators that differ only in those.
- That the time to make room doesn't depend on a node's past or on other nodes' blocks (test/quote.sh), and that a third turn's time grows in step with its load (test/turns.sh).
- That the bookkeeping stays small. tests/bookkeeping.tests measures it for each block, pinned or not, and under steady work.

tests/model.tests checks the rules against a slow model, and tests/true_counts.tests judges moves by true counts. tests/plain.tests compares every answer with a plain version's, down to addresses, shifts and the order of moves. tests/turns.tests has worked cases of that order, and tests/shifts.tests, tests/pins.tests and tests/growth.tests of shifts, pins and growing. test/shift.sh shifts on nodes of half a million holes, and test/grow.sh grows a block a million times. test/hot.sh gives one block hundreds of millions of reports. test/farm.sh compares a digest of the answers on the load below with a recorded one. That came from the untuned allocator, in the commit that added the script, patched by hand to halve its counters and order its turns as NOTES.md now says.

## Speed
`stet build bench/farm/main.stet -o tmp/farm` builds a busy farm machine: eight nodes of 256 MiB, with 64 jobs that hold a million blocks. These times are for its 30 periods, on a shared virtual machine with four cores, where runs vary by a tenth or more. They include the caller's own work, which is about a third of the total now.

| Work | Before tuning | After |
|-|-:|-:|
| Start the jobs | 1.2 s | 0.15 s |
| Free and replace 6 million blocks | 6.2 s | 3.2 s |
| Load or store 15 million times | 4.8 s | 4.7 s |
| Report 60 million uses | 9.7 s | 4.6 s |
| End and start 30 jobs | 0.41 s | 0.18 s |
| Rebalance 30 times | 1.3 s | 0.15 s |
| In all | 23.8 s | 13.1 s |
| Peak memory, of which the region is 2,048 MiB | 2,165 MiB | 2,128 MiB |

The table was measured before turns went by the gain that has room. That order makes the farm's rebalances about a tenth slower, and raises their total gain, which the farm prints, from 6.7 to 7.3 million.

Most of the time is cache misses. Among only 1,000 blocks, freeing one and allocating another takes about 95 ns. bench/main.stet times that, and other single kinds of work.

- A block is cleared when it's first written to, a part at a time, and not when it's allocated.
- Growing a block where it is copies nothing, and clears only within the parts that have been written to. Growing one to 64 MiB a line at a time, with a load and a store for each, takes about 0.12 s (bench/grow/main.stet).
- Reports are queued, and counted in batches on all cores. So a rebalance uses threads, and now and then a `report_use`, a `free` or a bound or striped request counts a batch, which takes milliseconds with a million blocks. The answers don't depend on the number of cores.
- A block that isn't striped has about 57 bytes of bookkeeping, with its counters and its share of the queues. Reports of 255 uses or more can add 8 bytes to that share, and the sums of very busy blocks a few more.
- A pin takes about 8 bytes more, on each of its block's nodes. Pinning or unpinning takes about 90 ns among a few hundred pins, and 450 ns among a million.
- A rebalance only looks at blocks that have uses on record. A quick test rules out most of those, and its time for each of the rest grows with the number of nodes.

### What shifts buy, and what they cost
`tmp/farm 30 1 1 32` gives each of the farm's requests of 1 MiB or more an allowance of 32 MiB. The load draws other numbers once a request ends differently, so the two runs don't make the same requests. The times are medians of seven runs.

| | No allowance | 32 MiB |
|-|-:|-:|
| Large bound requests refused, though their node had enough free bytes | 55 of 96 | 22 of 93 |
| Large preferred requests that missed their node, though it had enough free bytes | 442 of 892 | 200 of 915 |
| Node 0 at the end: free bytes, and its longest run | 40 MiB, 102 KiB | under 1 MiB, 14 KiB |
| The most free bytes on a node that ends with no run of 1 MiB | 40 MiB | 4 MiB |
| Bytes shifted | 0 | 7,666 MiB |
| Refusals of any size | 27,781 | 39,191 |
| Time to free and replace blocks, and to end and start jobs | 3.9 s | 6.9 s |
| Time in all | 14.0 s | 15.9 s |

The other phases do the same work in both runs, but happened to be a second quicker in the second, so reckon on 3 s for the shifts. The misses that are left would need more than 32 MiB. Refusals rise, probably because the two busiest nodes now end 99% and 98% full, and small bound requests had lived on their holes.

- A call with no allowance never looks for a stretch. Those calls run about 3% more instructions than before shifts were added, and the farm's time is the same within the noise.
- To find a stretch, a request or a quote sorts the free runs that the node has now, which takes about 1 ms for 90,000. That's only for a node that has enough free bytes and no room, but it suits large requests better than a stream of small ones.
- A third turn sorts each node's free runs once, and keeps bounds on what each part of the node could offer. After a move it searches only the parts that could hold the best stretch, whether blocks come or go. The table is from bench/turns/main.stet, and the first load needs about 20 MiB while it runs.
- It still reads all of a node's free runs once for each size that's waiting, though up to 64 sizes that are close together share a reading. So many different large sizes are slow among very many holes. A thousand blocks of up to 256 KiB took 2.3 s among 466,000 holes, and 10 s among two million holes of one line.

| A rebalance with an allowance | Time | Eight times the load |
|-|-:|-:|
| 7,700 blocks of 1 to 32 KiB move to a node of 256 MiB with 466,000 holes | 1.2 s | 12 s |
| Two nodes of 29 MiB make room for each other's blocks, in 40,000 moves | 0.06 s | 0.7 s |
