# Reviews

## 2027-01-08, at commit 544050c
One bug, of speed. I saw no lost data, no wrong placement, and no panic on input that the calls allow.

### Bug: a rebalance with an allowance takes minutes to move blocks one way
Node 1 is half full of small bound blocks, with small holes between them, as when one of two jobs has ended. Node 0 has blocks of 1 to 32 KiB that node 1's workers use. Nothing is pinned, and no block leaves node 1.

```stet
import nearmem { Allocator, Handle, Node }
import random

fn main() {
  size = 512 << 20
  var memory = Allocator.new([Node { size, costs: [10, 20] }, Node { size, costs: [20, 10] }])
  var rng = random.new(1), holes = List<Handle>()
  while memory.stats()[1].longest_free >= 1024 {
    _ = memory.allocate_bound(64 * (1 + rng.below(8)), 1)
    holes.push(memory.allocate_bound(64 * (1 + rng.below(8)), 1))
  }

  for hole in holes { memory.free(hole) }
  for _ in 0..size >> 15 {
    block = memory.allocate_preferred(1024 + rng.below(31 << 10), 0)
    memory.report_use(block, 1, 1 + rng.below(100_000))
  }

  Console.print("{memory.rebalance(size).size} moves")
}
```

**What's right:** a few seconds at most. A rebalance is periodic, and this one copies about 256 MiB and shifts about 300 MiB. README.md says that a third turn "fills half a million holes in 0.25 s", and warns of quadratic time only "if two nodes take turns to make room for each other's blocks", which these don't.

**What it did:** built with `stet build`, it printed "15482 moves" after **3 min 40 s**. Other sizes of the same load, timing only the rebalance:

| Each node | Holes | Blocks on node 0 | Allowance | Moves | Time |
|-|-:|-:|-:|-:|-:|
| 128 MiB | 233,055 | 4,000 | 128 MiB | 3,809 | 16 s |
| 256 MiB, as on the farm | 466,107 | 8,000 | 32 MiB | 2,491 | 25 s |
| 256 MiB | 466,107 | 8,000 | 256 MiB | 7,606 | 60 s |
| 1 GiB | 1,863,551 | 32,000 | 1 GiB | | stopped after 450 s |
| 1 GiB | 1,863,551 | 32,000 | 0 | 0 | 0.014 s |

### For the owner to decide
README.md or NOTES.md names each of these gaps, so I don't count them as bugs. Each could still hurt a user.

1. **Nodes that make room for each other's blocks are slow even when small.** With blocks of 4 lines going one way and of 2 lines the other, in turn, among holes of one line, 20,000 moves on two nodes of 15 MiB took 22 s. On nodes four times as large I stopped it after 5 minutes. No allowance bounds that time directly.
2. **Each request that has to shift pays for all of its node's holes.** On a node of 64 MiB with every other line free, 1,000 calls of `allocate_bound(128, 0, allowance: 4096)` took 21 s. That's 21 ms each for 524,288 holes, where README.md's "1 ms for 90,000" suggests 6.
3. **A main user may need far more than README.md's "60% of the uses".** Take eight nodes. A use costs 10 at home and 12 among nodes 0 to 6. Between node 7 and node 0 it costs 21, and between node 7 and the rest 100. A block of one line on node 0 gets 360,000 uses from node 1, which is 90%, and 10,000 from each of nodes 2 to 5. It stays, though a move to node 1 would save 720,000 and cost 22. Node 7 never used it. At 92% it moves.
4. **A block that five nodes share evenly stays far from them all.** NOTES.md's case of 16 nodes in a row does as it says: five million remote uses make no move.
5. **The counters stop being exact before any count passes 32 bits.** With costs of 10 and 20, a block of one line has 3,000,000,000 uses at home and then 3,000,000,005 from the other node. It stays, though a move saves 50 and costs 30. With 2,000,000,000 and 2,000,000,005 it moves. The loss is tiny, but "exact for up to four nodes and 32 bits" reads as 32 bits for each node.
6. **Another allocator's handle reads and frees the wrong block, with no refusal.** The first handles of two allocators are equal, so `b.free(handle_from_a)` ended b's own block.
7. **Pins don't nest.** After `pin`, `pin` and `unpin`, a `make_room` changed the block's address. If two devices share a buffer, the first to finish unpins it for both.
8. **Two full nodes never trade.** Two blocks with a million uses each from the other's node stayed put, even with an allowance.

### What I tried, and found right
- 3,000 machines against the plain version in tests/plain.tests, with larger nodes and blocks than it draws, and with pins during third turns. Every answer matched, through 7,240 moves that shifted.
- 18 million frees, grows and reports on 100,000 blocks, over 30 periods, against exact counts of my own. Each of the million moves went to its best node, none was missed, the total gains matched, and no block was damaged.
- Sizes of 0 and 2^56, stripes from 1 byte to the largest Int, offsets and nodes at both ends of Int, 256 nodes, a node with no memory, and 200,000 reports of 2^56 uses. A negative size panics in the caller, as its type says.
- Steady use just below and above what repays a copy, for 1,000 periods.
- The farm with rebalance allowances of 1 MiB to 1 GiB, and rebalances of up to 7 million blocks or 256 nodes in which few moves needed a shift. None took over 5 s to rebalance.

I didn't try a region larger than the host's memory, running out of handles, or the billions of reports that make counters lose track.

## 2027-01-08, at commit 31f0669
The code hasn't changed since the review above, so its bug and its gaps stand. I looked elsewhere, and found two more bugs: one of speed, and a small one in the counters. I saw no lost data, no wrong placement and no panic.

### Bug 1: a node that once had many holes stays slow to make room, even after it has been emptied
A job of small blocks ends, and frees them in no particular order, which leaves the node empty. From then on the node only holds up to 480 large buffers, so it never has more than 481 holes. Nothing is pinned.

```stet
import nearmem { Allocator, Handle, Node }
import random

fn main() {
  var memory = Allocator.new([Node { size: 512 << 20, costs: [10] }]), rng = random.new(1)
  var job = List.filled_by(8_000_000, _ => memory.allocate_bound(64, 0))
  rng.shuffle(edit job)
  for block in job { memory.free(block) }

  var buffers = List<Handle>()
  for _ in 0..100_000 {
    if buffers.size == 480 { memory.free(buffers.swap_remove(rng.below(480))) }
    size = (1 + rng.below(31)) << 16
    buffers.push(memory.allocate_bound(size, 0, allowance: 32 << 20) catch _ { continue })
  }

  Console.print("{memory.stats()[0].shifted >> 20} MiB shifted")
}
```

**What's right:** about a second, which is what it takes if the job frees its blocks in the order that it got them. The node is empty either way. README.md ties the time to the free runs that a node has, at "about 1 ms for 90,000", and says that this suits large requests.

**What it did:** built with `stet build`, it took **3 min 16 s**, against 1.3 s with the frees in order. Both shifted about 30 GiB, of buffers that were never written. After a job of one million blocks, which is the farm's total, it took 12 s.

### Bug 2: reports on bound blocks can stop a preferred block from moving
```stet
import nearmem { Allocator, Node }

fn main() {
  var memory = Allocator.new(List.filled_by(8, worker => Node {
    size: 1 << 20,
    costs: List.filled_by(8, home => if home == worker { 10 } else { 20 }),
  }))

  block = memory.allocate_preferred(4096, 0)
  rings = List.filled_by(512, _ => memory.allocate_bound(64, 0))
  for worker in 0..2 { memory.report_use(block, worker, 5_000_000_000) }
  for ring in rings { memory.report_use(ring, 0, 5_000_000_000) }
  for _ in 0..1000 {
    memory.report_use(block, 1)
    for ring in rings {
      for worker in 0..8 { memory.report_use(ring, worker) }
    }
  }

  Console.print("{memory.rebalance().map(move => (move.to, move.saving, move.copy_cost))}")
}
```

**What's right:** `[(1, 9960, 1920)]`, which it prints if the reports on the rings are left out. The rings are bound, and NOTES.md says that uses of a bound block "are accepted, and ignored". It does say that very busy blocks share room for their sums, but ignored uses should take none of it.

**What it did:** it printed `[]`, and the block stayed. The harm is small, since this takes billions of uses and a close call.

### For the owner to decide
These follow the rules as they're written, or README.md or NOTES.md names them.

1. **One short-lived block can make every `grow` copy the whole buffer, and then stop it at half the node.** On an empty node of 64 MiB, bind a buffer of 24 MiB. Then repeat: allocate a bound block of 64 bytes, grow the buffer by 64, store to its new line, and free the small block. Each small block lands directly after the buffer, so all 131,072 grows shifted, 3.5 TiB in all, and took **9 minutes**. At 32 MiB the buffer was refused, with the other half of the node free. In steps of 4 KiB it took 7 s, and without the small block it filled the node in 11 ms. A buffer that started empty shifted only once.
2. **A block that was once shared may never follow a light, steady user.** Take the eight nodes of gap 3 above, and a block of one line on node 0. Nodes 2 to 6 report 100,000 uses each, once. Node 1 then reports 46 in every period, and nobody else reports any. The block hadn't moved after 10,000 rebalances, though by true counts a move then saves 182 and costs 22. A new block moves at the first. NOTES.md says that the last forgotten uses are only dropped "when no counter is odd", but not that steady use can put that off for good.
3. **One pin makes a node's shifts pay for the blocks on all the other nodes.** With 8 million small blocks on seven other nodes, 20,000 large requests with an allowance on node 0 took 7 ms. Once a small striped block with a part on node 0 was pinned, they took 19 s. With one million blocks it was 1.3 s.

### What I tried, and found right
- A model of my own in Python, written to NOTES.md's rules, against 7 million calls on 4,500 machines. They had costs of 0 and 65,535, lopsided tables, many ties, nodes with no memory, and every kind of call, with up to four users for a block. Every answer, address and byte matched, through 101,000 moves, of which 1,100 shifted.
- Allocating and freeing 2^32 times, which wears out a slot. None of the 1,155 old handles that I kept worked again, and new blocks still moved.
- Five billion reports, to make a block's counters lose track. It then stayed put, as NOTES.md says, and kept its bytes. The next block in its slot moved as usual.
- Regions of 32 and 256 GiB on a host with 24. The program ends for lack of memory, as README.md says.
- Eight allocators at once in a parallel loop, on four cores and on one. All gave the answers that one gives alone.
- README.md's example, in a new project with `stet add`.

I didn't try 2^32 live handles, which need more memory than the host has.
