# Notes

## Open questions
SPEC.md is a brief, so these were decided here. Each could go the other way.

- **Does pressure ever beat distance?** No. A fallback goes to "the nearest node with room", so
  pressure only chooses among nodes that are equally good, and orders the nodes of a striped block.
- **Does a rebalance make the moves, or only suggest them?** It makes them, and returns what it did.
- **Is a striped request one block or many?** One block, with one handle, whose bytes are dealt to
  its nodes a stripe at a time. It never moves, since the caller asked for that spread.
- **How far ahead does a saving look?** It assumes that the counted uses happen once more. Counts
  halve at each rebalance, so steady use is worth just under two periods. A block that would need
  longer to repay its copy stays put, unless the caller rebalances less often.
- **Is it better to miss a good move than to risk a bad one?** Yes (rule 7). The price is that a
  block which five or more nodes share about evenly may stay far from all of them. With 16 nodes in a
  row, a million uses by each of the last five don't move a block off node 0.
- **Should a gain on a full node decide whose turn comes first?** It does, since that node may have
  room by then. But a block that then settles for a small gain can take the last room from one with
  more to gain there. Ranking first by the nodes that have room raises the farm's net saving by 9%,
  and by 0.1% on its heavier load.
- **Should two full nodes trade blocks?** They don't, however much both would gain, since a move
  needs free room to copy into.
- **Should a handle from another allocator be refused?** It isn't, and it reaches whichever block has
  the same number here. Refusing it would take a larger handle, and an id for each allocator.
- **What is a bad move?** One that doesn't repay its copy by true counts, which have a counter of any
  size for each node, and are halved only by a rebalance, rounding down. So rule 7 holds past 32 bits
  too, at the price of some rounding (see the last rules below).

## Rules that must always hold
1. A bound block never leaves its node.
2. A preferred request gets its node if that has room, and otherwise the nearest node with room. It
   is refused only when no node has room.
3. A block moves only when its estimated saving exceeds its copying cost.
4. A block's handle and contents stay the same until I free it, whatever moves or is allocated. No
   two blocks share a byte, and a freed block's handle never works again.
5. No memory is lost. What I free can be used again, and a call that is refused changes nothing.
6. A block's counters take the same few bytes, however many nodes use it and however often.
7. Small counters may cost me a good move, but what they forget never talks me into a bad one.

## Other rules that a user would notice
- A block takes whole 64-byte lines, and so does each node's part of a striped block. An empty block
  takes one line.
- "Nearest" goes by the preferred node's own row of costs. The table needn't be symmetric, and the
  preferred node comes first even if another is cheaper from there.
- If distance and pressure both tie, the lowest node wins, or for a striped block the first listed.
- A striped block starts on the listed node under least pressure, and goes on to the fuller ones. It
  never falls back to other nodes, and is refused whole if its parts can't all fit.
- A block that fell back doesn't return to its preferred node by itself. Only reported use moves it.
- In a rebalance, blocks go in order of their best gain on any node that's large enough, even if it's
  full, and each takes its best node with room. One that finds none gets a second turn. No block
  moves twice, and none is evicted to make room, so two full nodes can't trade blocks.
- Nodes aren't compacted, so one can have enough free bytes and still no room.
- Uses of a bound or striped block are accepted, and ignored.
- A block keeps its counts when it moves.
- A halving rounds each node's count down, but rounds forgotten uses up, and only drops the last of
  them when no counter is odd. Forgotten uses can only lower a saving, and never add to it.
- If a report could take a count past 32 bits, or the forgotten rounds past 26, the block is counted
  in larger units until rebalances have halved it back. Each node's reports are then added up until
  the next rebalance, and what's rounded off each sum counts against a move.
- Each 16,384 blocks share room for 4,096 such sums, and round them early if that fills. A block
  with over 2^25 roundings in every period stops moving. That takes 17 billion reports a period on
  eight nodes, or half a billion on 256. If it goes on, the counters lose track, and the block never
  moves again.
- A saving that's too large for an Int is given as the largest Int, and such gains count as tied.
