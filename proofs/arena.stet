// Carries what's proved of each pool's runs over to the blocks.

part of arena

proof fn blocks_are_apart(memory: Arena, holder: Holder, block: Block) {
  require memory.block_of(holder) == block

  claim block.start + block.lines <= memory.pools[block.node].capacity
  claim every other: Holder {
    if other != holder and memory.block_of(other) is some(beside) { beside.is_apart_from(block) }
  }

  reserved_runs_are_apart(memory.pools[block.node], holder, block.run())
}

pub proof fn addresses_differ(memory: Arena, one: Holder, at: Int, other: Holder, other_at: Int) {
  require memory.has_offset(one, at),
    memory.has_offset(other, other_at),
    one != other or at != other_at

  claim memory.start_of(one) + at != memory.start_of(other) + other_at

  if memory.block_of(one) is some(block) { blocks_are_apart(memory, one, block) }
}

pub proof fn empty_nodes_have_room(memory: Arena, node: Int, lines: Int) {
  require every holder: Holder { memory.block_of(holder) is none }
  require 0 <= node < memory.capacities().size and lines <= memory.capacities()[node]

  claim memory.has_room(node, lines)

  prove memory.is_free(node, 0, lines)
}

pub proof fn pools_know_their_room(memory: Arena, lines: Int) {
  require lines > 0

  claim every node, each in memory.pools {
    memory.has_room(node, lines) == (lines <= each.longest_free)
  } by {
    longest_free_is_true(each, lines)
  }
}

proof fn writing_keeps_others(before: Arena, holder: Holder, written: Region) {
  require before.block_of(holder) is some(block) and written.changes_only(before.region, block)

  claim every other: Holder {
    if other != holder and before.block_of(other) is some(beside) {
      every offset: Int {
        written.byte_of(beside, offset) == before.region.byte_of(beside, offset)
      }
    }
  } by {
    if before.block_of(holder) is some(block) and before.block_of(other) is some(beside) {
      blocks_are_apart(before, holder, block)
      blocks_are_apart(before, other, beside)
    }
  }
}
