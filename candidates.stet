// Says which blocks get a turn in a rebalance, and in what order.

import ./arena { Arena }
import ./block { Block }
import ./machine { Machine }
import ./moves { Plan }
import ./neighbors { Holder }
import ./pool { Pool }
import ./stretch_search { Stretch, no_shift }
import ./usage { Usage }

// A block that's worth moving, with the counts that it had at the end of the period.
pub data Candidate {
  slot: u32,
  counts: Usage,
  gain_with_room: i128,  // Its best on a node that had room then, or 0 if it had none.
  gain_anywhere: i128,   // Its best on a node that's large enough, full or not.
}

pub fn candidate_for(costs: Machine, memory: Arena, slot: u32, counts: Usage) -> Candidate? {
  claim if result is some(found) { found.slot == slot and identical(found.counts, counts) }
  claim is_best_with_room(result?.gain_with_room else 0, costs, memory, slot, counts)

  (record, pools) = (memory.record(Holder.slot(slot)), memory.pools[..])
  best = try plan_for(costs, pools, record, counts, to => if pools[to].capacity >= record.lines {
    no_shift
  } else {
    none
  })

  with_room: Plan? = if pools[best.to].has_room(record.lines) {
    best
  } else {
    plan_for(costs, pools, record, counts, to => room_in(pools[to], record.lines))
  }

  prove if with_room is some(plan) {
    gain_on(costs, memory, slot, counts, plan.to) == plan.saving - plan.copy_cost
  }

  Candidate {
    slot,
    counts,
    gain_with_room: with_room?.net_saving() else 0,
    gain_anywhere: best.net_saving(),
  }
}

pub fn goes_before(one: Candidate, other: Candidate) -> Bool {
  (one.gain_with_room, one.gain_anywhere) > (other.gain_with_room, other.gain_anywhere)
}

// Room for a block on a node as it is, with no shift.
pub inline fn room_in(pool: Pool, lines: Size) -> Stretch? {
  if pool.has_room(lines) { no_shift } else { none }
}

// Returns a block's best move, if it may move at all. `room_on` is as `best_plan` takes it.
pub fn plan_for(
  costs: Machine,
  pools: [Pool],
  record: Block,
  counts: Usage,
  room_on: fn(Size) -> Stretch?,
) -> Plan? {
  // The quick test and the search together overlook no better move.
  claim every to in 0..min(pools.size, costs.capacities.size) {
    if record.kind is :preferred and to != record.node and room_on(to) is some(stretch) {
      moves.gain(costs, counts, record.lines, record.node, to)
          - moves.cost_to_shift(costs, stretch.lines, to)
        <= if result is some(plan) { plan.saving - plan.copy_cost - plan.shift_cost } else { 0 }
    }
  }

  if record.kind is not :preferred { return none }
  if not moves.might_pay(costs, counts, record.node, record.lines) { return none }
  moves.best_plan(costs, pools, counts, record.node, record.lines, room_on)
}

// No move of the slot's block to a node with room gains more than this. One gains just as much,
// unless it's 0.
pub spec fn is_best_with_room(
  gain: Int,
  costs: Machine,
  memory: Arena,
  slot: u32,
  counts: Usage,
) -> Bool {
  gain >= 0
    and (every to in 0..memory.pools.size { gain_on(costs, memory, slot, counts, to) <= gain })
    and (gain == 0
      or any to in 0..memory.pools.size { gain_on(costs, memory, slot, counts, to) == gain })
}

// What the slot's block would gain on a node, or 0 if it can't move there now.
pub spec fn gain_on(costs: Machine, memory: Arena, slot: u32, counts: Usage, to: Int) -> Int {
  record = memory.block_of(Holder.slot(slot)) else return 0
  target = memory.pools.get(to) else return 0
  if record.kind is not :preferred or to == record.node or record.lines > target.longest_free {
    return 0
  }

  moves.gain(costs, counts, record.lines, record.node, to)
}
