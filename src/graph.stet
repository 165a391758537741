// The state graph of a code. It's never stored: an edge is worked out from the bits of its window.
import ./code { Code, max_window }

// The number of earlier message bits that an encoder remembers.
pub type Memory = Int where 0 <= it < max_window

pub type Graph {
  pub readonly memory: Memory,

  // For each column of the schedule, the taps whose outputs are sent.
  pub readonly columns: List<List<u32>>,
}

pub fn Graph.new(code: Code) -> Graph {
  var columns = List.filled(code.period(), List<u32>())
  for output, row in code.schedule {
    for column, is_sent in row {
      if is_sent { columns[column].push(code.taps[output]) }
    }
  }

  Graph { memory: code.window - 1, columns }
}

pub fn Graph.column_after(self, column: Int) -> Int {
  if column + 1 == @columns.size { 0 } else { column + 1 }
}

pub fn Graph.column_before(self, column: Int) -> Int {
  if column == 0 { @columns.size - 1 } else { column - 1 }
}

// Puts zeros in front of a message that has to start at this column, so that it starts at the
// first.
pub fn Graph.delayed(self, message: [Bool], start_column: Int) -> List<Bool> {
  List.filled(start_column.floor_mod(@columns.size), false) + message
}

pub inline fn parity(bits: u32) -> Int { bits.count_ones() & 1 }
