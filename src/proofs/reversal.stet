// The reversed graph has the same edges, pointing the other way.
part of graph

pub spec fn Graph.is_reverse_of(self, graph: Graph) -> Bool {
  @memory == graph.memory
    and @columns.size == graph.columns.size
    and every column, taps in graph.columns {
      @columns[@columns.size - 1 - column] == taps.map(tap => mirrored(tap, @memory + 1))
    }
}

// The name that the reversed graph has for a place.
pub spec fn Graph.flipped(self, place: Place) -> Place {
  opaque

  claim if @has(place) { @has(result) }

  column = if place.column == 0 { 0 } else { @columns.size - place.column }
  Place { state: mirrored(place.state, @memory), column }
}

pub proof fn flipping_twice(graph: Graph, place: Place) {
  require graph.has(place)
  claim graph.flipped(graph.flipped(place)) == place
  claim (graph.flipped(place).state == 0) == (place.state == 0)
}

pub proof fn flipping_keeps_ones(graph: Graph, place: Place) {
  require graph.has(place)
  claim graph.flipped(place).state.count_ones() == place.state.count_ones()

  mirror_keeps_ones(place.state, graph.memory)
}

proof fn mirror_keeps_ones(bits: u32, width: Int) {
  require 0 <= width <= max_window, u64(bits) >> width == 0
  claim mirrored(bits, width).count_ones() == bits.count_ones()
  decreases width

  if width > 0 {
    mirror_keeps_ones(bits >> 1, width - 1)
    rest = mirrored(bits >> 1, width - 1)
    prove mirrored(bits, width) == window_of(rest, bits & 1 == 1, width - 1)
    window_adds_bit(rest, bits & 1 == 1, width - 1)
    prove bits.count_ones() == (bits >> 1).count_ones() + Int(bits & 1 == 1)
  }
}

proof fn mirror_keeps_weight(taps: [u32], window: u32, width: Int) {
  require 0 <= width <= max_window, u64(window) >> width == 0
  claim ones_among(taps.map(tap => mirrored(tap, width)), mirrored(window, width))
    == ones_among(taps, window)

  prove every tap in taps {
    parity(mirrored(window, width) & mirrored(tap, width)) == parity(window & tap)
  } by {
    prove mirrored(window, width) & mirrored(tap, width) == mirrored(window & tap, width)
    mirror_keeps_ones(window & tap, width)
  }
}

pub proof fn edge_is_retraced(graph: Graph, reversed: Graph, place: Place, bit: Bool) {
  require reversed.is_reverse_of(graph), graph.has(place)
  claim reversed.before(graph.flipped(place), bit) == graph.flipped(graph.after(place, bit))
  claim reversed.bit_into(graph.flipped(place), bit) == graph.drops_one(place, bit)
  claim reversed.weight(graph.flipped(graph.after(place, bit)), graph.drops_one(place, bit))
    == graph.weight(place, bit)
  claim (graph.flipped(graph.after(place, bit)).state == 0) == (graph.after(place, bit).state == 0)
  claim if graph.after(place, bit).state == 0 and not graph.drops_one(place, bit) {
    place.state == 0 and not bit
  }

  window = window_of(place.state, bit, graph.memory)
  back = mirrored(window, graph.memory + 1)
  prove window_into(mirrored(place.state, graph.memory), bit) == back
  prove back & ~(u32(1) << graph.memory) == mirrored(window >> 1, graph.memory)
  prove (back >> graph.memory == 1) == (window & 1 == 1)
  prove window_of(mirrored(window >> 1, graph.memory), window & 1 == 1, graph.memory) == back
  prove graph.flipped(graph.after(place, bit)).column == graph.columns.size - 1 - place.column
  mirror_keeps_weight(graph.columns[place.column], window, graph.memory + 1)
  flipping_twice(graph, graph.after(place, bit))
}
