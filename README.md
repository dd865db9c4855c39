# nearmem
Jobs on a machine with several sockets slow down when their memory sits beside the wrong processor. This package is an allocator for a simulation of such a machine. It divides one region of bytes into nodes, puts each block near the worker that asked for it, and moves a block when remote use outweighs the cost of copying it.

## Using it
Add the package to your program with `stet add PATH/TO/THIS/FOLDER farm/nearmem`. Describe your machine, allocate blocks, report who uses them, and call `rebalance` from time to time:

```stet
import farm/nearmem { Allocator, Node }

fn main() {
  // Each node has a size in bytes, and what its workers pay to use one 64-byte line on each node.
  var memory = Allocator.new([
    Node { size: 1 << 20, costs: [10, 21] },
    Node { size: 1 << 20, costs: [21, 10] },
  ])

  block = memory.allocate_preferred(4096, 0)
  memory.store(block, 0, "hello")
  memory.report_use(block, worker: 1, uses: 500)

  for move in memory.rebalance() {
    Console.print("node {move.from} to {move.to}: saves {move.saving}, costs {move.copy_cost}")
  }

  Console.print(memory.contents(block)[..5].utf8_lossy())
  memory.free(block)
}
```

The block follows its user to node 1, with the same handle and contents, so this prints:

```text
node 0 to 1: saves 5500, costs 1984
hello
```

demo/main.stet is a longer example.

| Call | What it does |
|-|-|
| `allocate_bound(size, node)` | Returns a block that stays on that node. |
| `allocate_preferred(size, node)` | Returns a block on that node, or else on the nearest with room. Only these blocks move. |
| `allocate_striped(size, nodes, stripe_size = 4096)` | Returns one block whose bytes are dealt to those nodes, a stripe at a time. |
| `grow(handle, size)` | Adds zeros to the end of a block, and returns the bytes shifted and their cost. |
| `free(handle)` | Ends a block, even a pinned one. |
| `store(handle, offset, bytes)`, `load(handle, offset, edit out)`, `contents(handle)` | Write and read a block, which starts as zeros. They don't count as uses. |
| `report_use(handle, worker, uses = 1)` | Says that a worker on that node used that many lines of the block. It's ignored if the block is bound or striped. |
| `rebalance()` | Makes the worthwhile moves, and returns each with its saving and its costs. |
| `make_room(size, node)` | Shifts blocks within that node until it has room, and returns the bytes shifted and their cost. |
| `quote_room(size, node)` | Gives the answer that `make_room` would, and changes nothing. |
| `pin(handle)`, `unpin(handle)`, `is_pinned(handle)` | A pinned block neither shifts nor moves. Pins don't nest. |
| `locate(handle, offset = 0)`, `size_of(handle)`, `stats()` | Say where a byte is, how large a block is, and how much each node holds and has shifted. |

## How it decides
- A block takes whole lines of 64 bytes. A node has **room** for it if it has one unbroken run of enough free lines. No block is evicted to make room, so two full nodes never trade blocks.
- **Pressure** is the fraction of a node that's in use. It decides between nodes that are equally good.
- A **move** takes a block to another node. Its saving is how much less the block's counted uses would have cost there. Counts halve at each rebalance, so recent use matters most. Its copying cost is what a worker on the new node pays to read each line and write it locally.
- A **shift** changes a block's address within its node, to join free runs. Each line costs twice what the node's workers pay to use it. Even a bound block can shift, so pin a block before you give its address to a device.
- Each `allocate_` call and `rebalance` takes an **allowance**, as in `allocate_bound(size, node, allowance: 32 << 20)`. It's the most bytes that a request may shift on each node, or that a rebalance may shift in all. By default it's 0, so they shift nothing.
- A block **grows** where it is if the lines after it are free, and otherwise shifts to a run that holds it. It never shifts another block, or goes to another node.

NOTES.md has the exact rules, including the ties and the order of moves.

## Refusals
A call that's refused fails with a `Refusal`, and changes nothing. `rebalance` and `stats` are never refused.

| Refusal | When it's given |
|-|-|
| `:no_room` | No node that may hold the block has room for it, or can make room by the shifts that the call may use. |
| `:no_such_node(node)` | The machine doesn't have that node or worker. |
| `:no_nodes` | A striped request lists no nodes. |
| `:repeated_node(node)` | A striped request lists that node twice. |
| `:bad_stripe_size(size)` | A stripe size is below 1. |
| `:no_handles_left` | All 2^32 handles are in use. |
| `:stale_handle` | The block has been freed. |
| `:out_of_bounds` | The bytes to store, load or locate aren't all inside the block. |
| `:striped_block` | A striped block is asked to grow. |
| `:smaller_size` | A block is asked to grow to less than its present size. |
| `:pinned_block` | A block can't grow, but could if it were unpinned. |

`Allocator.new` fails with a `BadMachine`:

| Refusal | When it's given |
|-|-|
| `:node_count(count)` | The machine doesn't have 1 to 256 nodes. |
| `:node_size(node)` | That node's size is negative, isn't a multiple of 64, or isn't under 256 GiB. |
| `:cost_count(node)` | That node doesn't have one cost for each node. |
| `:cost_range(node)` | One of that node's costs isn't from 0 to 65,535. |

## Limits
- The region is real memory, so asking for more than the host can give ends the program.
- Use a handle only with the allocator that it came from, since another may take it for one of its own blocks.
- A block's counters take 24 bytes. They're exact as long as it has had at most four users, and their counts together fit in 32 bits. So 3 billion uses from each of two nodes are already rounded. The estimate assumes the worst of what's rounded off or forgotten, and so can miss a good move.
- Among five or more users, the main one may need nearly all of the uses to draw a block. With uneven costs, 90% wasn't enough. A block that they share about evenly may stay far from all of them.
- A block that five nodes once shared may never follow a light, steady user, since that use can keep the forgotten ones from fading.
- A short-lived block that lands just after a buffer can make every `grow` copy the buffer, and then stop it at half the node. Grow a buffer by a factor, such as 2, so that it's copied only a few times.

## What's proved
These hold for every call that returns. Nothing is proved about panics or time.

- **Machines.** `Allocator.new` accepts exactly the machines that the table above allows.
- **Contents.** A read gives what was last stored in each byte, and zero where nothing was. Only a store to a block changes its bytes, and no two bytes of live blocks share an address. `store` and `load` succeed exactly when the handle is live and the range is inside its block.
- **Handles.** A handle works until its own `free`, and never again. Only its own `grow` changes a block's size. A call that's refused changes nothing.
- **Placement.** While handles last, a bound request succeeds exactly when its node has room, and the block never leaves that node. A preferred request gets its own node if that has room. Otherwise no node with room is nearer than the one it gets, and it's refused only if there's none. With an allowance of at least 64 bytes, a node also counts as having room if its quote fits.
- **Lost memory.** A node has room wherever no live block is, so all of it comes back once its blocks are freed. The `longest_free` in `stats` is true.
- **Pins.** A block is pinned from `pin` until `unpin` or `free`, and a new one isn't. A pinned block's addresses never change. For shifts, that rests on a check of each block before it slides.
- **Shifts.** A shift changes no block's node, handle or contents. A byte's address changes only if its block moves, or its node's total of bytes shifted grows. A request adds no more than its allowance to any node's total, and a rebalance no more than its allowance to all of them together. `make_room` gives the answer that `quote_room` does, and its cost is right for your table.
- **Growing.** A grown block keeps its handle, node, kind, pin and old bytes, its new bytes are zeros, and no other block changes. A block that isn't striped gets a larger size exactly when that fits where it is, or it isn't pinned and its node has room once its own lines count as free. It shifts only if it has to, at the right cost, and each refusal comes just when the table above says.
- **Moves.** Only a rebalance changes a block's node, and only for an unpinned, preferred block that's in its list of moves. Each move's estimated saving exceeds its copying cost plus the cost of its shifts, and those costs are right for your table.
- **Estimates.** These three rules take a block's counters as given. A move's estimated saving is never above its saving by counts that forget nothing. Of the nodes that are found to have room, a block is planned to go to the one that gains most after all costs, if any gains. If any block that gets a turn has a worthwhile move with room at the start, the rebalance makes a move, and its first gains as much as any of those.

A few rules are checked on every call instead, and the program ends if one fails. The proofs about room and shifts rest on these. The search of a node's free runs has to find the run that its records promise, each shift has to keep to its plan, and the node has to have the room that it was shifted for.

## What's only tested
- Finding the blocks to shift is only tested, so it isn't proved that room is made whenever it could be, or in the cheapest way. Nor is it proved that a node's total grows by exactly the lines that shifted.
- Which nodes a striped block gets is only tested, and so is that it's refused only when it can't fit.
- So are the ties between nodes, which free run a block gets, that its address is in its own node's part of the region, and the `used` and `size` in `stats`.
- It's only tested that each report and halving reaches the right block's counters, that they forget little, that a block keeps them when it moves, shifts or grows, and that reports on bound and striped blocks change no answer.
- It's only tested that every block with a worthwhile move gets a turn, and is judged by its own counters. The same goes for every move's place in the order but the first's, and for no block moving twice.
- Times and the size of the bookkeeping are only tested.

tests/plain.tests compares every answer with that of a slow, plain allocator, and the scripts in test/ run large loads. To check everything, run `stet prove --thorough` and then `stet test --thorough --scripts`.

## Speed
These times are from a shared virtual machine with four cores, where runs vary by a tenth or more. Most come from the programs in bench/.

| Work | Time |
|-|-:|
| A busy farm of a million blocks, with 6 million replaced, 15 million loads and stores, 60 million reports and 30 rebalances | 14 s |
| Freeing a block and allocating another, among 1,000 blocks | 120 ns |
| The same, among a million | 600 ns |
| Pinning or unpinning, among a few hundred pins | under 100 ns |
| The same, among a million | 450 ns |
| A request that shifts, among 524,288 free runs | 9 to 40 ms |
| A rebalance that shifts for 7,700 moves of up to 32 KiB, among 466,000 free runs | 1.2 s |

- A block that isn't striped has about 57 bytes of bookkeeping. Reports of over 255 uses can add 8 more, and very busy blocks a few besides. A pin takes about 8 bytes on each of its block's nodes.
- Reports are queued, and counted in batches on all cores. So now and then a report, a `free` or a request takes milliseconds. The answers don't depend on the number of cores.
- A request or a quote that needs a shift sorts all of its node's free runs. An allowance therefore suits a few large requests, and not a stream of small ones.
- A rebalance with an allowance is slow if its blocks have many different large sizes. A thousand blocks of up to 256 KiB took 2.3 s among 466,000 free runs, and 10 s among two million.
