# Notes

## Open questions
None.

## Rules that must always hold
1. A bound block never leaves its node.
2. A preferred request gets its node if that has room, and otherwise the nearest node with room. It
   is refused only when no node has room. For a request with an allowance, a node also counts as
   having room if making room there fits the allowance.
3. A block moves only when its estimated saving exceeds its copying cost, plus the cost of the shifts
   made for it.
4. A block's handle and contents stay the same until I free it, whatever moves or is allocated.
   Growing it only adds to them. No two blocks share a byte, and a freed block's handle never works
   again.
5. No memory is lost. What I free can be used again, and a call that is refused changes nothing.
6. A block's counters take the same few bytes, however many nodes use it and however often.
7. Small counters may cost me a good move, but what they forget never talks me into a bad one. That's
   one that doesn't repay its copy and its shifts by true counts, which have a counter of any size
   for each node, and are halved only by a rebalance, rounding down.
8. If any worthwhile move has room when a rebalance starts, the rebalance makes a move, and its first
   gains as much as any that had room. A gain is a move's estimated saving less its copying cost.
   Here room is what needs no shift, and a pinned block has no worthwhile move.
9. A shift never changes a block's node, handle or contents.
10. A pinned block's addresses never change.
11. No request shifts more than its allowance on any node, and no rebalance more than its allowance
    on all nodes together. A call that's refused shifts nothing. `grow` isn't a request, and takes
    no allowance.
12. A grown block keeps its handle, its node and its old bytes, and its new bytes read as zeros.
13. Growing a block never changes another block's addresses or contents.
14. A block that can't grow is refused for being pinned exactly when the same call would succeed were
    it unpinned. That refusal changes nothing.
15. Reports on bound or striped blocks never change any answer.
16. The time to make room on a node depends on that node as it is now, and not on its past or on
    other nodes' blocks.

## Other rules that a user would notice
- A block takes whole 64-byte lines, and so does each node's part of a striped block. An empty block
  takes one line.
- "Nearest" goes by the preferred node's own row of costs. The table needn't be symmetric, and the
  preferred node comes first even if another is cheaper from there.
- Among a preferred request's equally near fallbacks, fewer bytes shifted comes before pressure.
  Otherwise shifts within the allowance count for nothing, so a request shifts on its own node, a
  nearer one or, if striped, an emptier one, even if another has room as it is.
- Pressure never beats distance. It only chooses among nodes that are equally good, and orders the
  nodes of a striped block.
- If all of those tie, the lowest node wins, or for a striped block the first listed.
- A striped block is one block, with one handle, and never moves.
- A striped block starts on the listed node under least pressure, and goes on to the fuller ones. It
  never falls back to other nodes, and is refused whole if its parts can't all fit.
- A block that fell back doesn't return to its preferred node by itself. Only reported use moves it.
- A rebalance makes its moves, and returns what it did.
- A block gets a turn in a rebalance if it isn't pinned, and has a gain above zero on some node that's
  large enough for it, full or not.
- Blocks go in order of their best gain on a node that has room for them when the rebalance starts,
  largest first, and those with no such gain come last. Ties, including among those, go by the best
  gain on any node that's large enough, and then to the lowest slot. A new block takes the slot that
  was freed last, or else the next new one.
- The order is fixed at the start. At its turn, a block takes its best node with room at that moment,
  even one that was full at the start. Blocks that find none get one second turn, in the same order.
  No block moves twice.
- If a rebalance's allowance is above 0, blocks that are still waiting get a third turn, in the same
  order, and only that turn shifts. A block then takes the node with the best gain less the cost of
  the shifts, if that's above zero, of those that have room or where making it fits what's left of
  the allowance. Ties go by pressure, and then to the lowest node. The turn is given in full even if
  too little is left to shift a line.
- No block is evicted to make room, so two full nodes don't trade blocks, however much both would gain.
- Only `make_room` and calls with an allowance shift blocks to make room, so a node can have enough
  free bytes and still no room. `grow` shifts no block but its own.
- Making room shifts nothing if the node has room. Otherwise it looks at each stretch from the start
  of one free run to the end of a later one, with enough free lines and no pinned block, and takes the
  one with the fewest lines in use, or on a tie the lowest. Its blocks slide down to its start, in
  order. The room isn't held for anyone.
- Any block that isn't pinned can shift, including a bound one, a node's part of a striped one, and
  one that has just moved. It keeps its counts.
- Shifted bytes are counted in whole lines, whether or not they were ever written. Each line costs
  twice what its node's workers pay to use it.
- Pins don't nest, and a pin holds every part of a striped block. A pinned block's uses are still
  counted and halved, and it can be freed. New blocks are unpinned.
- Only `grow` changes a block's size. The block keeps its kind, its pin and its counts, and from then
  on everything goes by the new size, including the cost of moving it.
- A block grows where it is if its lines and the free ones directly after it hold the new size.
  Otherwise it shifts to the start of a shortest free run on its node that does, or is refused if
  it's pinned. Its own lines count as free for that, joined with any free ones on either side. With
  no such run it's refused for lack of room, even if it's pinned, or is preferred and another node
  has room.
- The bytes that `grow` shifts are the lines that the block had before, or 0 if it grew where it is.
  They cost what any shift does, and add to the node's total.
- `grow` refuses a freed handle, then a striped block whatever the size, and then a size that's below
  the present one, before it looks at room or a pin. Asking for the present size succeeds, and
  changes nothing.
- A handle is only for its own allocator. Another may take it for one of its own blocks.
- A saving assumes that the counted uses happen once more. Counts halve at each rebalance, so steady
  use is worth just under two periods, and a block that needs longer to repay its copy stays put.
- A missed move is better than a bad one (rule 7), and the counters keep their size. So a block that
  five or more nodes share about evenly may stay far from all of them. With 16 nodes in a row, a
  million uses by each of the last five don't move a block off node 0.
- Uses of a bound or striped block are accepted, and ignored. A freed handle or an unknown worker is
  still refused.
- A block keeps its counts when it moves.
- A halving rounds each node's count down, but rounds forgotten uses up, and only drops the last of
  them when no counter is odd. Forgotten uses can only lower a saving, and never add to it.
- If a report could take a count past 32 bits, or the forgotten rounds past 26, the block is counted
  in larger units until rebalances have halved it back. Each node's reports are then added up until
  the next rebalance, and what's rounded off each sum counts against a move.
- Each 16,384 blocks share room for 4,096 such sums, and round them early if that fills. A block
  with over 2^25 roundings in every period stops moving. That takes 17 billion reports a period on
  eight nodes, or half a billion on 256. If it goes on, the counters lose track, and the block never
  moves again.
- A saving that's too large for an Int is given as the largest Int, but the order of turns goes by
  its full size (rule 8).
