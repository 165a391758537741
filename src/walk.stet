// Follows every path that leaves the all-zero path, lightest first, until it comes back.
part proofs/walk, proofs/halves

import ./census {
  Tally, graph_detours, lingers, longest_silence, no_detour_is_silent, nothing_lingers, returning,
  returning_by, returning_splits,
}
import ./graph {
  Graph, Place, back_then_forward, column_of, edge_is_retraced, flipping_twice, forward_then_back,
  ones_move_on, pack, place_of, state_of,
}
import ./layer { Address, Bundle, Layer, is_added, latest, plus }
import ./silence { is_safe_graph }

pub type Walk {
  pub readonly graph: Graph,

  // layers[w] has the paths that weigh w. Layer 0 begins with an empty path for each column.
  pub readonly layers: List<Layer>,

  // Paths that are lighter than this have been extended by a step, and the rest haven't. So every
  // longer path begins with exactly one of those in the layers from here on.
  pub readonly frontier: Int,

  // The number of bundles in all of the layers, which is what takes the memory and the time.
  pub readonly size: Int,

  // If `advance` has stopped short, how many of the frontier's bundles it got through.
  extended_count: Int = 0,

  // If the walk was rewound to this frontier, how many bundles it gave up.
  abandoned_size: Int = 0,
}

// Tests that the layers have the first steps and the extensions of the paths before the frontier,
// each once, and nothing else. It isn't a claim on the type, since a count that overflows leaves a
// walk half advanced.
pub spec fn Walk.is_complete(self) -> Bool {
  is_in_graph(@graph, @layers)
    and 0 <= @frontier < @layers.size
    and @extended_count == 0
    and is_merged_from(@layers, @frontier)
    and every query: Query {
      @surplus(query) == seeded(@graph, query, @graph.columns.size)
    }
}

// The same, but some of the paths at the frontier may have been extended too.
pub spec fn Walk.can_advance(self) -> Bool { @is_complete_up_to(@extended_count) }

pub fn Walk.new(take graph: Graph) -> Walk {
  claim if succeeds {
    result.is_complete() and result.graph == old graph and result.frontier == 0
  }

  period = graph.columns.size
  heaviest_step = graph.columns.map(taps => taps.size).max() else panic("a schedule has a column")
  layers = List.filled(heaviest_step + 1, Layer())
  var walk = Walk { graph, layers, frontier: 0, size: period }
  starts = List.filled_by(period, column => Bundle {
    node: pack(0, column),
    paths: 1,
    dropped_ones: 0,
    parent: Address { weight: 0, index: u32(column) },
  })

  spec original = walk.graph
  prove are_starts(walk.graph, starts)
  for index, start in starts {
    invariant walk.graph == original and walk.frontier == 0 and walk.layers.size > 0
    invariant every weight, layer in walk.layers {
      layer.bundles == if weight == 0 { starts[..index] } else { [] }
    }

    prove latest(walk.layers[0].bundles, start.node) is none
    walk.layers[0].add(start, 0)
  }

  proof starts_are_seeded(walk.graph, walk.layers, starts)
  for index, start in starts {
    invariant walk.graph == original and walk.frontier == 0 and walk.layers.size > 0
    invariant is_in_graph(walk.graph, walk.layers) and is_merged_from(walk.layers, 0)
    invariant begins_at_rest(walk.layers[0].bundles, starts.size)
    invariant every query: Query { walk.surplus(query) == seeded(walk.graph, query, index) }

    spec before = walk
    walk.extend(start, index, true)
    proof start_is_extended(before, walk, starts, index)
  }

  walk
}

// Extends the paths at the frontier, and moves it on by 1. For a catastrophic code, that may never
// end. If the walk outgrows `max_size` first, it returns false, and another call can carry on.
pub simd fn Walk.advance(edit self, max_size: Int = Int.max_value()) -> Bool {
  proved require @can_advance()
  claim if succeeds {
    @graph == old @graph and @frontier == old @frontier + Int(result)
  }

  claim if succeeds and result { @is_complete() }
  claim if succeeds and not result { @can_advance() and @size > max_size }

  // The layer grows as it's read, since a silent step leads back into it.
  var index = @extended_count
  while index < @layers[@frontier].bundles.size {
    // The frontier only moves once its whole layer is done.
    invariant @graph == old @graph and @frontier == old @frontier

    // The bundles before `index` have been extended, and nothing is added to them afterward.
    invariant @is_complete_up_to(index)

    if @size > max_size {
      @extended_count = index
      return false
    }

    spec before = self
    bundle = @layers[@frontier].bundles[index]
    if state_of(bundle.node) != 0 {
      @extend(bundle, index, false)
      spec between = self
      @extend(bundle, index, true)
      proof bundle_is_extended(before, between, self, bundle, index)
    } else {
      proof bundle_is_passed(self, index)
    }

    index += 1
  }

  spec finished = self
  @frontier += 1
  @layers.push(Layer())
  @extended_count = 0
  @abandoned_size = 0
  proof frontier_moves(finished, self)
  true
}

// Undoes an `advance` that stopped short, by walking to the same frontier again.
pub fn Walk.rewind(edit self) {
  proved require @can_advance()
  claim if succeeds {
    @is_complete() and @graph == old @graph and @frontier == old @frontier
  }

  frontier = @frontier
  reached_size = @size
  self = Walk(copy @graph)
  while @frontier < frontier { _ = @advance() }

  @abandoned_size = reached_size - @size
}

// Adds a message bit to the frontier's bundle at this index.
inline fn Walk.extend(edit self, bundle: Bundle, index: Int, bit: Bool) {
  proved require @can_extend(bundle, index)
  claim if succeeds { @extends(old self, bundle, index, bit) }

  edge = @graph.edge(bundle.node, bit)
  longer = Bundle {
    node: edge.to,
    paths: bundle.paths,
    dropped_ones: plus(bundle.dropped_ones, if edge.drops_one { bundle.paths } else { 0 }),
    parent: Address { weight: u32(@frontier), index: u32(index) },
  }

  edit layer = @layers[@frontier + edge.weight]
  size_before = layer.bundles.size
  layer.add(longer, if edge.weight == 0 { index + 1 } else { 0 })
  @size += layer.bundles.size - size_before
  proof adding_extends(old self, self, bundle, index, bit, longer)
}

// A guide to how much work the next `advance` will be. Silent steps can make it far more.
//
// A walk that was rewound has the same few bundles at its frontier that made it look cheap, but is
// known to need at least those that it gave up. Without them, it would be chosen again at every
// weight, and outgrow its room each time.
pub fn Walk.next_cost(self) -> Int { max(@layers[@frontier].bundles.size, @abandoned_size) }

// The message bits of a path, and the column at which it starts.
pub data Trail { bits: List<Bool>, start_column: Int }

// Returns one of the paths in a bundle.
pub fn Walk.trail(self, to: Address) -> Trail {
  var bits = List<Bool>(), address = to
  loop {
    bundle = @layers[address.weight].bundles[address.index]
    if bundle.parent == address {
      return Trail { bits: bits.reversed(), start_column: column_of(bundle.node) }
    }

    address = bundle.parent
    parent = @layers[address.weight].bundles[address.index]
    bits.push(@graph.edge(parent.node, true).to == bundle.node)
  }
}
