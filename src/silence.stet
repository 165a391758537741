// What it means for a code to be safe, which is the word throughout for not being catastrophic. A
// step is silent if it sends no 1s.
import ./code { Code, max_window }
import ./graph { Graph, Place, edge_is_sent, forward_then_back }

// How far a message's 1 can be from every sent 1, unless the code is catastrophic.
pub fn reach(code: Code) -> Int { max_window * code.period() }

// No 1 of any message is in the middle of a long silence. So a message that sends only so many 1s
// has only so many itself, and finitely many channel errors can't pass for endless wrong bits.
pub spec fn is_safe(code: Code) -> Bool {
  opaque
  every message: List<Bool> {
    every time in 0..message.size { not hides_one(code, message, time) }
  }
}

// Tests whether the message has a 1 at this time, but the encoder sends none within reach of it.
pub spec fn hides_one(code: Code, message: [Bool], time: Int) -> Bool {
  steps = reach(code)
  steps <= time < message.size - steps
    and message[time]
    and code.ones_sent(message[..time + steps + 1]) == code.ones_sent(message[..time - steps])
}

// The same of a graph: deep in a silence, the window has only zeros.
pub spec fn is_safe_graph(graph: Graph) -> Bool {
  opaque
  every place: Place {
    every bit: Bool {
      if is_in_silence(graph, place, bit, max_window * graph.columns.size) {
        place.state == 0 and not bit
      }
    }
  }
}

// Tests whether an edge is silent, and can have this many silent steps on each side.
pub spec fn is_in_silence(graph: Graph, place: Place, bit: Bool, steps: Int) -> Bool {
  graph.has(place)
    and graph.weight(place, bit) == 0
    and silent_before(graph, place, steps)
    and silent_after(graph, graph.after(place, bit), steps)
}

pub spec fn silent_after(graph: Graph, place: Place, steps: Int) -> Bool {
  if steps <= 0 { return true }
  (graph.weight(place, false) == 0 and silent_after(graph, graph.after(place, false), steps - 1))
    or (graph.weight(place, true) == 0 and silent_after(graph, graph.after(place, true), steps - 1))
}

pub spec fn silent_before(graph: Graph, place: Place, steps: Int) -> Bool {
  if steps <= 0 { return true }
  (is_silent_into(graph, place, false)
      and silent_before(graph, graph.before(place, false), steps - 1))
    or (is_silent_into(graph, place, true)
      and silent_before(graph, graph.before(place, true), steps - 1))
}

pub spec fn is_silent_into(graph: Graph, place: Place, dropped: Bool) -> Bool {
  graph.weight(graph.before(place, dropped), graph.bit_into(place, dropped)) == 0
}

pub proof fn silence_shortens(graph: Graph, place: Place, fewer: Int, steps: Int) {
  require fewer <= steps
  claim if silent_after(graph, place, steps) { silent_after(graph, place, fewer) }
  claim if silent_before(graph, place, steps) { silent_before(graph, place, fewer) }

  if fewer > 0 {
    silence_shortens(graph, graph.after(place, false), fewer - 1, steps - 1)
    silence_shortens(graph, graph.after(place, true), fewer - 1, steps - 1)
    silence_shortens(graph, graph.before(place, false), fewer - 1, steps - 1)
    silence_shortens(graph, graph.before(place, true), fewer - 1, steps - 1)
  }
}

pub proof fn silence_goes_on(graph: Graph, place: Place, bit: Bool, steps: Int) {
  require graph.has(place), graph.weight(place, bit) == 0, silent_before(graph, place, steps)
  claim silent_before(graph, graph.after(place, bit), steps + 1)

  forward_then_back(graph, place, bit)
}

proof fn sent_ones_stay_sent(code: Code, message: [Bool], from: Int, to: Int) {
  require 0 <= from <= to <= message.size
  claim code.ones_sent(message[..from]) <= code.ones_sent(message[..to])
  decreases to

  if from < to { sent_ones_stay_sent(code, message, from, to - 1) }
}

// Where the encoder sends no 1s, the message's path is silent.
proof fn path_is_silent(code: Code, graph: Graph, message: [Bool], from: Int, to: Int) {
  require graph.is_of(code), 0 <= from <= to <= message.size
  require code.ones_sent(message[..from]) == code.ones_sent(message[..to])
  claim silent_after(graph, graph.place_after(message[..from]), to - from)
  claim silent_before(graph, graph.place_after(message[..to]), to - from)
  decreases to - from

  if from < to {
    edge_is_sent(code, graph, message[..from], message[from])
    edge_is_sent(code, graph, message[..to - 1], message[to - 1])
    path_is_silent(code, graph, message, from + 1, to)
    path_is_silent(code, graph, message, from, to - 1)
    silence_goes_on(graph, graph.place_after(message[..to - 1]), message[to - 1], to - 1 - from)
  }
}

proof fn no_one_hides(code: Code, graph: Graph, message: [Bool], time: Int) {
  require graph.is_of(code), is_safe_graph(graph)
  claim not hides_one(code, message, time)

  if hides_one(code, message, time) {
    steps = reach(code)
    sent_ones_stay_sent(code, message, time + 1, time + steps + 1)
    edge_is_sent(code, graph, message[..time], true)
    path_is_silent(code, graph, message, time - steps, time)
    path_is_silent(code, graph, message, time + 1, time + steps + 1)
  }
}

pub proof fn safe_graph_makes_code_safe(code: Code, graph: Graph) {
  require graph.is_of(code), is_safe_graph(graph)
  claim is_safe(code)

  prove every message: List<Bool> {
    every time in 0..message.size { not hides_one(code, message, time) }
  } by {
    no_one_hides(code, graph, message, time)
  }
}

pub proof fn hidden_one_is_unsafe(code: Code, message: List<Bool>, start: Int, time: Int) {
  require 0 <= start <= time - reach(code), time < message.size - reach(code), message[time]
  require code.ones_sent(message) == code.ones_sent(message[..start])
  claim not is_safe(code)

  sent_ones_stay_sent(code, message, start, time - reach(code))
  sent_ones_stay_sent(code, message, time + reach(code) + 1, message.size)

  // Nothing is sent after `start`, so nothing is sent within reach of this 1.
  sent_ones_stay_sent(code, message, time - reach(code), time + reach(code) + 1)

  // A safe code has no such message.
  prove hides_one(code, message, time)
}
