// Follows every path that leaves the all-zero path, lightest first, until it comes back.
import ./graph { Graph, column_of, pack, state_of }
import ./layer { Bundle, Layer, Link, plus }

pub type Walk {
  pub readonly graph: Graph,

  // layers[w] has the paths that weigh w. Layer 0 begins with an empty path for each column.
  pub readonly layers: List<Layer>,

  // Paths that are lighter than this have been extended by a step, and the rest haven't. So every
  // longer path begins with exactly one of those in the layers from here on.
  pub readonly frontier: Int,
}

pub fn Walk.new(take graph: Graph) -> Walk {
  period = graph.columns.size
  heaviest_step = graph.columns.map(taps => taps.size).max() else panic("a schedule has a column")
  var walk = Walk { graph, layers: List.filled(heaviest_step + 1, Layer()), frontier: 0 }
  starts = List.filled_by(period, column => Bundle {
    node: pack(0, column),
    paths: 1,
    dropped_ones: 0,
    parent: Link { weight: 0, index: u32(column) },
  })

  for start in starts { walk.layers[0].add(start, 0) }
  for index, start in starts { walk.extend(start, index, true) }
  walk
}

// Extends the paths at the frontier, and moves it on by 1. For a catastrophic code, that may never
// end.
pub simd fn Walk.advance(edit self) {
  // The layer grows as it's read, since a silent step leads back into it.
  var index = 0
  while index < @layers[@frontier].bundles.size {
    bundle = @layers[@frontier].bundles[index]
    if state_of(bundle.node) != 0 {
      @extend(bundle, index, false)
      @extend(bundle, index, true)
    }

    index += 1
  }

  @frontier += 1
  @layers.push(Layer())
}

// Adds a message bit to the frontier's bundle at this index.
inline fn Walk.extend(edit self, bundle: Bundle, index: Int, bit: Bool) {
  edge = @graph.edge(bundle.node, bit)
  longer = Bundle {
    node: edge.to,
    paths: bundle.paths,
    dropped_ones: plus(bundle.dropped_ones, if edge.drops_one { bundle.paths } else { 0 }),
    parent: Link { weight: u32(@frontier), index: u32(index) },
  }

  @layers[@frontier + edge.weight].add(longer, if edge.weight == 0 { index + 1 } else { 0 })
}

// A guide to how much work the next `advance` will be.
pub fn Walk.frontier_size(self) -> Int { @layers[@frontier].bundles.size }

// The message bits of a path, and the column at which it starts.
pub data Trail { bits: List<Bool>, start_column: Int }

// Returns one of the paths in a bundle.
pub fn Walk.trail(self, to: Link) -> Trail {
  var bits = List<Bool>(), link = to
  loop {
    bundle = @layers[link.weight].bundles[link.index]
    if bundle.parent == link {
      return Trail { bits: bits.reversed(), start_column: column_of(bundle.node) }
    }

    link = bundle.parent
    parent = @layers[link.weight].bundles[link.index]
    bits.push(@graph.edge(parent.node, true).to == bundle.node)
  }
}
