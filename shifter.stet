// Finds room for the moves of one turn in a rebalance, and makes them, within an allowance.
//
// A turn may ask a node for room thousands of times, so it keeps an atlas of each node that it has
// searched. Those stay true as long as the arena is only changed by `Shifter.move`.

import ./arena { Arena }
import ./atlas { Atlas }
import ./candidates { Candidate, plan_for, room_in }
import ./machine { Machine, line_size }
import ./moves { Plan }
import ./neighbors { Holder }
import ./stretch_search { Stretch }

pub type Shifter {
  pub readonly left: Size,  // The bytes that it may still shift.
  sizes: List<Size>,        // All that it will look for, in lines, from least to most.
  atlases: Map<Int, Atlas> = Map(),
}

// With an allowance of 0, it only uses the room that's there.
pub fn Shifter.new(memory: Arena, waiting: [Candidate], allowance: Size) -> Shifter {
  if allowance == 0 { return Shifter { left: 0, sizes: [] } }
  sizes = waiting.map(candidate => Size(memory.record(Holder.slot(candidate.slot)).lines))
  Shifter { left: allowance, sizes: Set.of(sizes).keys().sorted() }
}

// Returns a block's best move, of those that have room or can make it within what's left.
pub inline fn Shifter.plan(
  edit self,
  costs: Machine,
  memory: Arena,
  candidate: Candidate,
) -> Plan? {
  (block, pools) = (memory.record(Holder.slot(candidate.slot)), memory.pools[..])
  if @left < line_size {
    return plan_for(costs, pools, block, candidate.counts, to => room_in(pools[to], block.lines))
  }

  // A search is slow, so only the nodes where the block would gain are asked.
  stretches = List<Stretch?>.filled_by(pools.size, to => {
    saving = moves.estimated_saving(costs, candidate.counts, block.node, to)
    if saving <= moves.copy_cost(costs, block.lines, block.node, to) { return none }
    @find_room(memory, to, block.lines)
  })

  plan_for(costs, pools, block, candidate.counts, to => stretches[to])
}

fn Shifter.find_room(edit self, memory: Arena, node: Int, lines: Size) -> Stretch? {
  claim @left == old @left
  claim if result is some(stretch) { stretch.bytes() <= @left }

  memory.find_room_by(node, lines, @left, () => {
    edit atlas = @atlases.get_or_insert_by(node, () => {
      Atlas.new(memory.holes(node), memory.pools[node].capacity, @sizes)
    })

    atlas.best_stretch(lines)
  })
}

// Makes a planned move and its shifts, and charges those to the allowance.
pub inline fn Shifter.move(edit self, edit memory: Arena, slot: u32, plan: Plan) {
  proved require memory.block_of(Holder.slot(slot)) is not none

  from = memory.record(Holder.slot(slot)).node
  memory.shift(u8(plan.to), plan.stretch)
  vacated = memory.move(slot, u8(plan.to))
  @left -= plan.stretch.bytes()

  // Most turns never search, and so have no atlas to look up.
  if @atlases.is_empty() { return }
  if edit @atlases.get(from) is some(source) { source.open(memory.hole(from, vacated)) }
  if edit @atlases.get(plan.to) is some(target) {
    // The block lies just after those that shifted for it.
    run = memory.record(Holder.slot(slot)).run()
    target.fill(run.start - plan.stretch.lines, run.end())
  }
}
