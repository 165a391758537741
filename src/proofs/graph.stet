// The graph as proofs see it, and the proof that its paths weigh what the encoder sends.
part of graph

// A node that isn't packed.
pub spec data Place { state: u32, column: Int }

pub spec fn place_of(node: Node) -> Place {
  Place { state: state_of(node), column: column_of(node) }
}

pub spec fn Graph.has(self, place: Place) -> Bool {
  place.state >> @memory == 0 and 0 <= place.column < @columns.size
}

pub fn window_of(state: u32, bit: Bool, memory: Memory) -> u32 { (u32(Int(bit)) << memory) | state }

pub spec fn ones_among(taps: [u32], window: u32) -> Int {
  claim result >= 0

  taps.sum(tap => parity(window & tap))
}

// The three things that an edge has.
pub spec fn Graph.after(self, place: Place, bit: Bool) -> Place {
  opaque

  claim if @has(place) { @has(result) }

  column = if place.column + 1 == @columns.size { 0 } else { place.column + 1 }
  Place { state: window_of(place.state, bit, @memory) >> 1, column }
}

pub spec fn Graph.weight(self, place: Place, bit: Bool) -> Int {
  opaque

  claim result >= 0

  if not @has(place) { return 0 }
  ones_among(@columns[place.column], window_of(place.state, bit, @memory))
}

pub spec fn Graph.drops_one(self, place: Place, bit: Bool) -> Bool {
  opaque
  window_of(place.state, bit, @memory) & 1 == 1
}

// The two edges into a place differ in the bit that they drop. These give where one of them comes
// from, and its message bit.
pub spec fn Graph.before(self, place: Place, dropped: Bool) -> Place {
  opaque

  claim if @has(place) { @has(result) }

  column = if place.column == 0 { @columns.size - 1 } else { place.column - 1 }
  Place { state: window_into(place.state, dropped) & ~(u32(1) << @memory), column }
}

pub spec fn Graph.bit_into(self, place: Place, dropped: Bool) -> Bool {
  opaque
  window_into(place.state, dropped) >> @memory == 1
}

pub fn window_into(state: u32, dropped: Bool) -> u32 { (state <<% 1) | u32(Int(dropped)) }

pub proof fn back_then_forward(graph: Graph, to: Place, dropped: Bool) {
  require graph.has(to)
  claim graph.after(graph.before(to, dropped), graph.bit_into(to, dropped)) == to
  claim graph.drops_one(graph.before(to, dropped), graph.bit_into(to, dropped)) == dropped
  claim window_of(graph.before(to, dropped).state, graph.bit_into(to, dropped), graph.memory)
    == window_into(to.state, dropped)
}

pub proof fn forward_then_back(graph: Graph, from: Place, bit: Bool) {
  require graph.has(from)
  claim graph.before(graph.after(from, bit), graph.drops_one(from, bit)) == from
  claim graph.bit_into(graph.after(from, bit), graph.drops_one(from, bit)) == bit
}

pub proof fn zeros_are_silent(graph: Graph, place: Place) {
  require graph.has(place), place.state == 0
  claim graph.weight(place, false) == 0 and not graph.drops_one(place, false)
  claim graph.after(place, false) == Place { state: 0, column: graph.column_after(place.column) }
  claim graph.before(place, false).state == 0 and not graph.bit_into(place, false)
  claim graph.weight(graph.before(place, false), false) == 0
}

proof fn window_adds_bit(state: u32, bit: Bool, memory: Memory) {
  require state >> memory == 0
  claim window_of(state, bit, memory).count_ones() == state.count_ones() + Int(bit)
}

pub proof fn ones_move_on(graph: Graph, place: Place, bit: Bool) {
  require graph.has(place)
  claim graph.after(place, bit).state.count_ones() + Int(graph.drops_one(place, bit))
    == place.state.count_ones() + Int(bit)

  window = window_of(place.state, bit, graph.memory)
  window_adds_bit(place.state, bit, graph.memory)
  prove window.count_ones() == (window >> 1).count_ones() + Int(window & 1 == 1)
}

pub spec fn Graph.is_of(self, code: Code) -> Bool {
  @memory == code.window - 1
    and @columns.size == code.period()
    and every column, taps in @columns { taps == sent_taps(code, column, code.taps.size) }
}

// The taps that a column sends, among the code's first few outputs.
pub spec fn sent_taps(code: Code, column: Int, outputs: Int) -> [u32] {
  claim every tap in result { tap >> (code.window - 1) <= 1 }

  if not (1 <= outputs <= code.taps.size and 0 <= column < code.period()) { return [] }
  earlier = sent_taps(code, column, outputs - 1)
  if code.schedule[outputs - 1][column] { earlier + [code.taps[outputs - 1]] } else { earlier }
}

// Where a message leads, from a window of zeros and the schedule's first column.
pub spec fn Graph.place_after(self, message: [Bool]) -> Place {
  claim @has(result)

  last = message.last() else return Place { state: 0, column: 0 }
  @after(@place_after(message[..message.size - 1]), last)
}

// Tests that the lowest `width` bits are the end of the message, with the newest on top.
pub spec fn holds_end(bits: u32, width: Int, message: [Bool]) -> Bool {
  0 <= width <= max_window and every at in 0..width {
    ((bits >> at) & 1 == 1) == (width - at <= message.size and message[message.size - width + at])
  }
}

pub proof fn place_holds_end(graph: Graph, message: [Bool]) {
  claim graph.place_after(message).column == message.size % graph.columns.size
  claim holds_end(graph.place_after(message).state, graph.memory, message)

  if message.last() is some(last) {
    earlier = message[..message.size - 1]
    place_holds_end(graph, earlier)
  }
}

proof fn parity_gains_bit(window: u32, tap: u32, at: Int) {
  require 0 <= at < max_window
  claim (parity((window & tap) >> at) == 1)
    == ((parity(((window & tap) >> at) >> 1) == 1)
      != ((tap >> at) & 1 == 1 and (window >> at) & 1 == 1))
}

proof fn parities_agree(code: Code, message: [Bool], window: u32, tap: u32, bits: Int) {
  require holds_end(window, code.window, message), window >> (code.window - 1) <= 1
  require 1 <= bits <= code.window
  claim code.last_parity(message, tap, min(bits, message.size))
    == (parity((window & tap) >> (code.window - bits)) == 1)

  at = code.window - bits
  parity_gains_bit(window, tap, at)
  if bits > 1 {
    parities_agree(code, message, window, tap, bits - 1)
  } else {
    prove ((window & tap) >> at) >> 1 == 0
  }
}

proof fn ones_agree(code: Code, message: [Bool], window: u32, outputs: Int) {
  require holds_end(window, code.window, message), window >> (code.window - 1) <= 1
  require message.size > 0, 0 <= outputs <= code.taps.size
  claim code.last_ones(message, outputs)
    == ones_among(sent_taps(code, (message.size - 1) % code.period(), outputs), window)

  if outputs > 0 {
    ones_agree(code, message, window, outputs - 1)
    parities_agree(code, message, window, code.taps[outputs - 1], code.window)
  }
}

// Each edge weighs what the encoder sends for that bit.
pub proof fn edge_is_sent(code: Code, graph: Graph, message: [Bool], bit: Bool) {
  require graph.is_of(code)
  claim code.ones_sent(message + [bit])
    == code.ones_sent(message) + graph.weight(graph.place_after(message), bit)
  claim graph.place_after(message + [bit]) == graph.after(graph.place_after(message), bit)

  state = graph.place_after(message).state
  place_holds_end(graph, message)
  ones_agree(code, message + [bit], window_of(state, bit, graph.memory), code.taps.size)
}
