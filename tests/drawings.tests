// Builds and reads back machines whose nodes are drawn with a letter for each line of a block, and
// a dot for each free line.

import nearmem { Allocator, Handle, Node, Shift }
import ./machines { flat_nodes }

pub data Drawn { memory: Allocator, blocks: Map<u8, Handle> }

// A flat machine with nodes of the sizes that are drawn.
pub fn nodes_for(drawing: [Str]) -> List<Node> { flat_nodes(drawing.map(node => node.size * 64)) }

pub fn drawn(drawing: [Str]) -> Drawn { drawn_on(nodes_for(drawing), drawing) }

// Fills each node in order with preferred blocks, and then frees those at the dots.
pub fn drawn_on(nodes: [Node], drawing: [Str]) -> Drawn {
  var memory = Allocator.new(nodes), blocks = Map<u8, Handle>(), dots = List<Handle>()
  for node, letters in drawing {
    for run in letters.bytes.chunks_by(letter => letter) {
      block = memory.allocate_preferred(run.size * 64, node)
      if run[0] == '.' { dots.push(block) } else { blocks[run[0]] = block }
    }
  }

  for block in dots { memory.free(block) }
  Drawn { memory, blocks }
}

pub fn Drawn.block(self, letter: u8) -> Handle { @blocks.get(letter) else panic("it was drawn") }

pub fn Drawn.free(edit self, letter: u8) {
  @memory.free(@blocks.swap_remove(letter) else panic("it was drawn"))
}

pub fn Drawn.grow(edit self, letter: u8, size: Size) -> Shift { @memory.grow(@block(letter), size) }

pub fn Drawn.contents(self, letter: u8) -> List<u8> { @memory.contents(@block(letter)) }

pub fn Drawn.report(edit self, letter: u8, worker: Int, uses: Size) {
  @memory.report_use(@block(letter), worker, uses)
}

pub fn Drawn.drawing(self) -> List<Text> {
  nodes = @memory.stats()
  var lines = List.filled(nodes.sum(node => node.size) / 64, u8('.'))
  for letter, block in @blocks {
    for offset in 0..@memory.size_of(block) by 64 {
      expect replace(edit lines[@memory.locate(block, offset).address / 64], letter) == '.'
    }
  }

  var drawing = List<Text>(), start = 0
  for node in nodes {
    own = lines[start..start + node.size / 64]
    expect own.count(letter => letter != '.') * 64 == node.used
    drawing.push(own.utf8_lossy())
    start += own.size
  }

  drawing
}

pub fn Drawn.shifted(self) -> List<Int> { @memory.stats().map(node => node.shifted) }
