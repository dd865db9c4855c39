// Decides whether a block is worth moving, and to where.

import ./machine { Machine, max_cost }
import ./pool { Pool }
import ./stretch_search { Stretch, no_shift }
import ./usage { TrueCounts, Usage, counters, estimate_is_close, estimate_is_safe, nodes_per_round }

// The largest report, at the largest cost, saves more than an Int can hold.
pub data Plan {
  to: Size,
  saving: i128,
  copy_cost: Int,
  stretch: Stretch = no_shift,
  shift_cost: Int = 0,
}

pub fn Plan.net_saving(self) -> i128 { @saving - @copy_cost - @shift_cost }

// A quick test that rules out most blocks. If it's false, best_plan would find nothing.
pub inline fn might_pay(machine: Machine, usage: Usage, home: Size, lines: u32) -> Bool {
  claim if not result {
    every to in 0..machine.capacities.size {
      to == home or gain(machine, usage, lines, home, to) <= 0
    }
  }

  best = machine.best_cases[home]
  var saving = 0
  for at in 0..counters {
    saving += Int(usage.counts[at]) * best.use_savings[usage.nodes[at]]
  }

  prove every to in 0..machine.capacities.size {
    usage.estimate(machine.savings(home, to), machine.least_round_saving(home, to)) <= saving
  }

  i128(saving) * usage.unit() > Int(lines) * best.line_cost
}

// Returns the move with the largest net saving, or none if no saving exceeds its costs. `room_on`
// says what a node would shift for the block, or gives none to rule it out. On a tie it takes the
// node under least pressure, and then the lowest.
pub fn best_plan(
  machine: Machine,
  pools: [Pool],
  usage: Usage,
  home: Size,
  lines: u32,
  room_on: fn(Size) -> Stretch?,
) -> Plan? {
  claim if result is some(plan) {
    plan.to < pools.size
      and room_on(plan.to) == plan.stretch
      and plan.to != home
      and plan.saving > plan.copy_cost + plan.shift_cost
  }

  claim if result is some(plan) {
    plan.saving == estimated_saving(machine, usage, home, plan.to)
      and plan.copy_cost == lines * (machine.cost(plan.to, home) + machine.cost(plan.to, plan.to))
      and plan.shift_cost == cost_to_shift(machine, plan.stretch.lines, plan.to)
      and plan.saving - plan.copy_cost == gain(machine, usage, lines, home, plan.to)
  }

  // What the counters forgot never makes a move look better than it is.
  claim if result is some(plan) {
    every truth: TrueCounts {
      if truth.uses.size == machine.capacities.size and usage.covers(truth) {
        plan.saving <= truth.saving(machine.savings(home, plan.to))
      }
    }
  }

  // No better move is overlooked.
  claim every to in 0..pools.size {
    if to != home and room_on(to) is some(stretch) {
      gain(machine, usage, lines, home, to) - cost_to_shift(machine, stretch.lines, to)
        <= if result is some(plan) { plan.saving - plan.copy_cost - plan.shift_cost } else { 0 }
    }
  }

  var best: Plan? = none
  for to, target in pools {
    if to == home { continue }
    stretch = room_on(to) else continue
    (saving, copying) =
      (estimated_saving(machine, usage, home, to), copy_cost(machine, lines, home, to))
    if saving <= copying { continue }
    plan = Plan {
      to,
      saving,
      copy_cost: copying,
      stretch,
      shift_cost: shift_cost(machine, stretch.lines, to),
    }

    if plan.net_saving() <= 0 { continue }
    if best is some(rival) {
      lead = plan.net_saving() - rival.net_saving()
      if lead < 0 or (lead == 0 and not target.is_emptier_than(pools[rival.to])) { continue }
    }

    best = plan
  }

  best
}

// How much less the recorded uses would have cost at `to`. Forgotten uses are taken to be by the
// nodes that the move suits least, so this is never more than exact counts would give.
pub fn estimated_saving(machine: Machine, usage: Usage, from: Size, to: Size) -> i128 {
  claim every lines: u32 {
    result - copy_cost(machine, lines, from, to) == gain(machine, usage, lines, from, to)
  }

  claim every truth: TrueCounts {
    if result > 0 and truth.uses.size == machine.capacities.size and usage.covers(truth) {
      result <= truth.saving(machine.savings(from, to))
    }
  } by {
    estimate_is_safe(usage, truth, machine.savings(from, to), machine.least_round_saving(from, to))
  }

  // It falls short only by what the forgotten uses could be worth, from their worst to their best.
  claim every truth: TrueCounts {
    if truth.uses.size == machine.capacities.size
        and usage.covers(truth)
        and not usage.has_lost_track() {
      truth.saving(machine.savings(from, to)) - result
        <= usage.forgotten_rounds() * usage.unit()
          * (nodes_per_round * max_cost - machine.least_round_saving(from, to))
    }
  } by {
    estimate_is_close(usage, truth, machine.savings(from, to), max_cost)
  }

  i128(saving_in_units(machine, usage, from, to)) * usage.unit()
}

fn saving_in_units(machine: Machine, usage: Usage, from: Size, to: Size) -> Int {
  claim result == usage.estimate(machine.savings(from, to), machine.least_round_saving(from, to))

  var saving = Int(usage.forgotten_rounds()) * machine.least_round_saving(from, to)
  for at in 0..counters {
    // An unused counter may name a node that the machine doesn't have.
    if usage.counts[at] == 0 { continue }
    worker = usage.nodes[at]
    saving += Int(usage.counts[at])
      * (Int(machine.cost(worker, from)) - Int(machine.cost(worker, to)))
  }

  saving
}

// A worker at the new home reads each line from the old one, and writes it locally.
pub fn copy_cost(machine: Machine, lines: u32, from: Size, to: Size) -> Int {
  Int(lines) * (Int(machine.cost(to, from)) + Int(machine.cost(to, to)))
}

// A worker on the node reads each line, and writes it again.
pub fn shift_cost(machine: Machine, lines: u32, node: Size) -> Int {
  copy_cost(machine, lines, node, node)
}

// A move's estimated saving, less its copying cost.
pub spec fn gain(machine: Machine, usage: Usage, lines: Int, from: Int, to: Int) -> Int {
  if not (0 <= from < machine.capacities.size and 0 <= to < machine.capacities.size) { return 0 }
  usage.estimate(machine.savings(from, to), machine.least_round_saving(from, to)) * usage.unit()
    - lines * (machine.cost_or_zero(to, from) + machine.cost_or_zero(to, to))
}

pub spec fn cost_to_shift(machine: Machine, lines: Int, node: Int) -> Int {
  lines * 2 * machine.cost_or_zero(node, node)
}
