# Reviews

## 2027-01-08, at commit 544050c
One bug, of speed. I saw no lost data, no wrong placement, and no panic on input that the calls allow.

### Bug: a rebalance with an allowance takes minutes to move blocks one way
Node 1 is half full of small bound blocks, with small holes between them, as when one of two jobs has ended. Node 0 has blocks of 1 to 32 KiB that node 1's workers use. Nothing is pinned, and no block leaves node 1.

```stet
import nearmem { Allocator, Handle, Node }
import random

fn main() {
  size = 512 << 20
  var memory = Allocator.new([Node { size, costs: [10, 20] }, Node { size, costs: [20, 10] }])
  var rng = random.new(1), holes = List<Handle>()
  while memory.stats()[1].longest_free >= 1024 {
    _ = memory.allocate_bound(64 * (1 + rng.below(8)), 1)
    holes.push(memory.allocate_bound(64 * (1 + rng.below(8)), 1))
  }

  for hole in holes { memory.free(hole) }
  for _ in 0..size >> 15 {
    block = memory.allocate_preferred(1024 + rng.below(31 << 10), 0)
    memory.report_use(block, 1, 1 + rng.below(100_000))
  }

  Console.print("{memory.rebalance(size).size} moves")
}
```

**What's right:** a few seconds at most. A rebalance is periodic, and this one copies about 256 MiB and shifts about 300 MiB. README.md says that a third turn "fills half a million holes in 0.25 s", and warns of quadratic time only "if two nodes take turns to make room for each other's blocks", which these don't.

**What it did:** built with `stet build`, it printed "15482 moves" after **3 min 40 s**. Other sizes of the same load, timing only the rebalance:

| Each node | Holes | Blocks on node 0 | Allowance | Moves | Time |
|-|-:|-:|-:|-:|-:|
| 128 MiB | 233,055 | 4,000 | 128 MiB | 3,809 | 16 s |
| 256 MiB, as on the farm | 466,107 | 8,000 | 32 MiB | 2,491 | 25 s |
| 256 MiB | 466,107 | 8,000 | 256 MiB | 7,606 | 60 s |
| 1 GiB | 1,863,551 | 32,000 | 1 GiB | | stopped after 450 s |
| 1 GiB | 1,863,551 | 32,000 | 0 | 0 | 0.014 s |

### For the owner to decide
README.md or NOTES.md names each of these gaps, so I don't count them as bugs. Each could still hurt a user.

1. **Nodes that make room for each other's blocks are slow even when small.** With blocks of 4 lines going one way and of 2 lines the other, in turn, among holes of one line, 20,000 moves on two nodes of 15 MiB took 22 s. On nodes four times as large I stopped it after 5 minutes. No allowance bounds that time directly.
2. **Each request that has to shift pays for all of its node's holes.** On a node of 64 MiB with every other line free, 1,000 calls of `allocate_bound(128, 0, allowance: 4096)` took 21 s. That's 21 ms each for 524,288 holes, where README.md's "1 ms for 90,000" suggests 6.
3. **A main user may need far more than README.md's "60% of the uses".** Take eight nodes. A use costs 10 at home and 12 among nodes 0 to 6. Between node 7 and node 0 it costs 21, and between node 7 and the rest 100. A block of one line on node 0 gets 360,000 uses from node 1, which is 90%, and 10,000 from each of nodes 2 to 5. It stays, though a move to node 1 would save 720,000 and cost 22. Node 7 never used it. At 92% it moves.
4. **A block that five nodes share evenly stays far from them all.** NOTES.md's case of 16 nodes in a row does as it says: five million remote uses make no move.
5. **The counters stop being exact before any count passes 32 bits.** With costs of 10 and 20, a block of one line has 3,000,000,000 uses at home and then 3,000,000,005 from the other node. It stays, though a move saves 50 and costs 30. With 2,000,000,000 and 2,000,000,005 it moves. The loss is tiny, but "exact for up to four nodes and 32 bits" reads as 32 bits for each node.
6. **Another allocator's handle reads and frees the wrong block, with no refusal.** The first handles of two allocators are equal, so `b.free(handle_from_a)` ended b's own block.
7. **Pins don't nest.** After `pin`, `pin` and `unpin`, a `make_room` changed the block's address. If two devices share a buffer, the first to finish unpins it for both.
8. **Two full nodes never trade.** Two blocks with a million uses each from the other's node stayed put, even with an allowance.

### What I tried, and found right
- 3,000 machines against the plain version in tests/plain.tests, with larger nodes and blocks than it draws, and with pins during third turns. Every answer matched, through 7,240 moves that shifted.
- 18 million frees, grows and reports on 100,000 blocks, over 30 periods, against exact counts of my own. Each of the million moves went to its best node, none was missed, the total gains matched, and no block was damaged.
- Sizes of 0 and 2^56, stripes from 1 byte to the largest Int, offsets and nodes at both ends of Int, 256 nodes, a node with no memory, and 200,000 reports of 2^56 uses. A negative size panics in the caller, as its type says.
- Steady use just below and above what repays a copy, for 1,000 periods.
- The farm with rebalance allowances of 1 MiB to 1 GiB, and rebalances of up to 7 million blocks or 256 nodes in which few moves needed a shift. None took over 5 s to rebalance.

I didn't try a region larger than the host's memory, running out of handles, or the billions of reports that make counters lose track.
