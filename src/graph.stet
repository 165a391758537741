// The state graph of a code. It's never stored: an edge is worked out from the bits of its window.
part proofs/graph, proofs/reversal

import ./code { Code, max_window }

// The number of earlier message bits that an encoder remembers.
pub type Memory = Int where 0 <= it < max_window

// A place in the graph. The low half is the remembered bits, with the newest on top, and the high
// half is the schedule's next column.
pub type Node = u64

pub inline fn pack(state: u32, column: Int) -> Node { (u64(column) << 32) | u64(state) }
pub inline fn state_of(node: Node) -> u32 { u32.wrap(node) }
pub inline fn column_of(node: Node) -> Int { Int(node >> 32) }

// A step for one message bit. It sends `weight` 1s, and pushes the oldest bit out of the window.
pub data Edge { to: Node, weight: Int, drops_one: Bool }

pub type Graph {
  pub readonly memory: Memory,

  // For each column of the schedule, the taps whose outputs are sent.
  pub readonly columns: List<List<u32>>,
}
  claim @columns.size >= 1
  claim every taps in @columns {
    every tap in taps { tap >> @memory <= 1 }
  }

pub fn Graph.new(code: Code) -> Graph {
  claim result.is_of(code)

  var columns = List.filled(code.period(), List<u32>())
  for output, row in code.schedule {
    for column, is_sent in row {
      if is_sent { columns[column].push(code.taps[output]) }
    }
  }

  Graph { memory: code.window - 1, columns }
}

pub inline fn Graph.edge(self, from: Node, bit: Bool) -> Edge {
  claim if @has(place_of(from)) {
    place_of(result.to) == @after(place_of(from), bit)
      and result.weight == @weight(place_of(from), bit)
      and result.drops_one == @drops_one(place_of(from), bit)
  }

  window = (u32(Int(bit)) << @memory) | state_of(from)
  column = column_of(from)
  Edge {
    to: pack(window >> 1, @column_after(column)),
    weight: @columns[column].sum(tap => parity(window & tap)),
    drops_one: window & 1 == 1,
  }
}

// Returns the graph with time running backward, which is that of the code's mirror image.
pub fn Graph.reversed(self) -> Graph {
  claim result.is_reverse_of(self)

  columns = @columns.reversed().map(taps => taps.map(tap => mirrored(tap, @memory + 1)))

  Graph { memory: @memory, columns }
}

// Returns the name that the reversed graph has for this node.
pub inline fn Graph.opposite(self, node: Node) -> Node {
  claim if @has(place_of(node)) { place_of(result) == @flipped(place_of(node)) }

  column = column_of(node)
  pack(mirrored(state_of(node), @memory), if column == 0 { 0 } else { @columns.size - column })
}

pub fn Graph.column_after(self, column: Int) -> Int {
  if column + 1 == @columns.size { 0 } else { column + 1 }
}

pub fn Graph.column_before(self, column: Int) -> Int {
  if column == 0 { @columns.size - 1 } else { column - 1 }
}

// Puts zeros in front of a message that has to start at this column, so that it starts at the
// first.
pub fn Graph.delayed(self, message: [Bool], start_column: Int) -> List<Bool> {
  List.filled(start_column.floor_mod(@columns.size), false) + message
}

pub inline fn parity(bits: u32) -> Int { bits.count_ones() & 1 }

// Reverses the order of the lowest `width` bits.
pub inline fn mirrored(bits: u32, width: Int) -> u32 {
  require 0 <= width <= max_window
  claim u64(result) >> width == 0

  u32(u64(bits.reverse_bits()) >> (32 - width))
}
