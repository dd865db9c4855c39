# Notes

## Rules that must always hold
1. A bound block never leaves its node.
2. A preferred request gets its node if that has room, and otherwise the nearest node with room. It
   is refused only when no node has room. For a request with an allowance, a node also counts as
   having room if making room there fits the allowance.
3. A block moves only when its saving exceeds its copying cost plus the cost of the shifts made for
   it. That holds by the estimate, and also by true counts, which have a counter of any size for each
   node and are halved only by a rebalance, rounding down. So small counters may miss a good move,
   but they never make a bad one.
4. A block keeps its handle and its contents until it's freed, whatever is allocated, moved, shifted
   or grown. Only a move changes its node. Growing a block adds zeros to its end, and changes no
   other block's addresses. No two blocks share a byte, and a freed block's handle never works again.
5. No memory is lost. What is freed can be used again, and a call that is refused changes nothing.
6. A block's counters take the same few bytes, however many nodes use it and however often.
7. If any worthwhile move has room when a rebalance starts, the rebalance makes a move, and its first
   gains as much as any that had room. A gain is a move's estimated saving less its copying cost.
   Here room is what needs no shift, and a pinned block has no worthwhile move.
8. A pinned block's addresses never change. A block that can't grow is refused for being pinned
   exactly when the same call would succeed were it unpinned.
9. No `allocate_` call shifts more than its allowance on any node, and no rebalance more than its
   allowance on all nodes together.
10. Reports on bound or striped blocks never change any answer.
11. The time to make room on a node depends on that node as it is now, and not on its past or on
    other nodes' blocks.

## Other rules that a user would notice

### Placement
- An empty block takes one line, and each node's part of a striped block takes whole lines.
- "Nearest" goes by the preferred node's own row of costs. The table needn't be symmetric, and the
  preferred node comes first even if another is cheaper from there.
- Equally near fallbacks go by fewer bytes shifted, then by pressure, and then to the lowest node.
  Otherwise shifts within the allowance count for nothing, so a request shifts on its own node, a
  nearer one or, if striped, an emptier one, even if another has room as it is.
- A striped block starts on the listed node under least pressure, or on a tie the first listed, and
  goes on to the fuller ones. It never falls back to other nodes, and is refused whole if its parts
  can't all fit.
- A striped request is refused for the first listed node that's unknown or repeated, then for having
  no nodes, and then for its stripe size, before it looks at room.
- A block that fell back doesn't return to its preferred node by itself. Only reported use moves it.

### Turns in a rebalance
- A block gets a turn if it isn't pinned, and has a gain above zero on some node that's large enough
  for it, full or not.
- Blocks go in order of their best gain on a node that has room for them when the rebalance starts,
  largest first, and those with no such gain come last. Ties, including among those, go by the best
  gain on any node that's large enough, and then to the lowest slot. A new block takes the slot that
  was freed last, or else the next new one.
- The order is fixed at the start. At its turn, a block takes its best node with room at that moment,
  even one that was full at the start. Blocks that find none get one second turn, in the same order.
  No block moves twice.
- If the allowance is above 0, blocks that are still waiting get a third turn, in the same order, and
  only that turn shifts. A block then takes the node with the best gain less the cost of the shifts,
  if that's above zero, of those that have room or where making it fits what's left of the allowance.
  The turn is given in full even if too little is left to shift a line.
- In every turn, equally good nodes go by pressure, and then to the lowest.
- A saving that's too large for an Int is given as the largest Int, but the order of turns goes by
  its full size (rule 7).

### Shifts, pins and growing
- Making room shifts nothing if the node has room. Otherwise it looks at each stretch from the start
  of one free run to the end of a later one, with enough free lines and no pinned block, and takes the
  one with the fewest lines in use, or on a tie the lowest. Its blocks slide down to its start, in
  order. The room isn't held for anyone.
- A node's part of a striped block can shift, and so can a block that has just moved.
- Shifted bytes are counted in whole lines, whether or not they were ever written.
- A pin holds every part of a striped block. A pinned block's uses are still counted and halved.
- A block keeps its counts when it moves, shifts or grows. Once it has grown, everything goes by its
  new size, including the cost of moving it.
- A block that can't grow where it is shifts to the start of a shortest free run on its node that
  holds it. Its own lines count as free for that, joined with any free ones on either side. The bytes
  shifted are the lines that it had before.
- `grow` refuses a freed handle, then a striped block whatever the size, and then a size that's below
  the present one, before it looks at room or a pin. Asking for the present size succeeds, and
  changes nothing.

### Counters
- A saving assumes that the counted uses happen once more. Since counts halve, steady use is worth
  just under two periods, and a block that needs longer to repay its copy stays put.
- A halving rounds each node's count down, but rounds forgotten uses up, and only drops the last of
  them when no counter is odd. Forgotten uses can only lower a saving, and never add to it.
- If a report and the block's largest count together pass 32 bits, or the forgotten rounds could pass
  26, the block is counted in larger units until rebalances have halved it back. Each node's reports
  are then added up until the next rebalance, and what's rounded off each sum counts against a move.
- Each 16,384 blocks share room for 4,096 such sums, and round them early if that fills. A block
  with over 2^25 roundings in every period stops moving. That takes 17 billion reports a period on
  eight nodes, or half a billion on 256. If it goes on, the counters lose track, and the block never
  moves again.
