// What a complete walk knows about detours, going forward and going backward.
part of walk

proof fn extending_keeps_detours(graph: Graph, paths: Paths, weight: Int, tally: Tally) {
  require is_safe_graph(graph), graph.has(paths.place)
  require paths.weight < weight or paths.place.state != 0
  claim onward_worth(graph, :finishing(weight, tally), paths)
    == worth(graph, :finishing(weight, tally), paths)

  if paths.place.state != 0 {
    returning_splits(graph, paths.place, weight - paths.weight, :paths)
    step_keeps_detours(graph, paths, false, weight, tally)
    step_keeps_detours(graph, paths, true, weight, tally)
  }
}

proof fn step_keeps_detours(graph: Graph, paths: Paths, bit: Bool, weight: Int, tally: Tally) {
  require graph.has(paths.place)
  claim worth(graph, :finishing(weight, tally), extended(graph, paths, bit)) == joined(
    paths,
    returning_by(graph, paths.place, bit, weight - paths.weight, :paths),
    returning_by(graph, paths.place, bit, weight - paths.weight, :wrong_bits),
    tally,
  )

  ones_move_on(graph, paths.place, bit)
}

proof fn layers_keep_detours(graph: Graph, layers: [Layer], end: Int, weight: Int, tally: Tally) {
  require is_safe_graph(graph), is_in_graph(graph, layers), end <= weight
  claim total_onward(graph, :finishing(weight, tally), layers, end)
    == total_worth(graph, :finishing(weight, tally), layers, end)
  decreases end

  if 1 <= end <= layers.size {
    layers_keep_detours(graph, layers, end - 1, weight, tally)
    prove every bundle in layers[end - 1].bundles {
      onward_worth(graph, :finishing(weight, tally), paths_in(bundle, end - 1))
        == worth(graph, :finishing(weight, tally), paths_in(bundle, end - 1))
    } by {
      extending_keeps_detours(graph, paths_in(bundle, end - 1), weight, tally)
    }
  }
}

proof fn seeds_begin_detours(graph: Graph, columns: Int, weight: Int, tally: Tally) {
  require weight > 0, 0 <= columns <= graph.columns.size
  claim seeded(graph, :finishing(weight, tally), columns)
    == graph_detours(graph, columns, weight, tally)

  if columns > 0 {
    seeds_begin_detours(graph, columns - 1, weight, tally)
    step_keeps_detours(graph, empty_path(columns - 1), true, weight, tally)
  }
}

proof fn heavy_layers_are_idle(graph: Graph, layers: [Layer], end: Int, weight: Int, tally: Tally) {
  require 0 <= weight < end <= layers.size
  claim total_worth(graph, :finishing(weight, tally), layers, end)
    == total_worth(graph, :finishing(weight, tally), layers, weight + 1)

  if end > weight + 1 { heavy_layers_are_idle(graph, layers, end - 1, weight, tally) }
}

// Each detour begins with just one of the paths in the layers from the frontier on.
pub proof fn frontier_begins_detours(walk: Walk, weight: Int, tally: Tally) {
  require walk.is_complete(), is_safe_graph(walk.graph), weight >= max(walk.frontier, 1)
  claim graph_detours(walk.graph, walk.graph.columns.size, weight, tally)
    == total_worth(
      walk.graph,
      :finishing(weight, tally),
      walk.layers,
      min(walk.layers.size, weight + 1),
    ) - total_worth(walk.graph, :finishing(weight, tally), walk.layers, walk.frontier)

  layers_keep_detours(walk.graph, walk.layers, walk.frontier, weight, tally)
  seeds_begin_detours(walk.graph, walk.graph.columns.size, weight, tally)
  if weight < walk.layers.size {
    heavy_layers_are_idle(walk.graph, walk.layers, walk.layers.size, weight, tally)
  }
}

// Tallies the paths that have come back to the zero state.
pub spec fn returned(bundles: [Bundle], tally: Tally) -> Int {
  bundles.sum(bundle => {
    if state_of(bundle.node) != 0 {
      0
    } else if tally is :paths {
      bundle.paths
    } else {
      bundle.dropped_ones
    }
  })
}

proof fn returned_paths_stay(graph: Graph, bundles: [Bundle], weight: Int, tally: Tally) {
  require is_safe_graph(graph), every bundle in bundles { graph.has(place_of(bundle.node)) }
  claim layer_worth(graph, :finishing(weight, tally), bundles, weight)
    == layer_onward(graph, :finishing(weight, tally), bundles, weight) + returned(bundles, tally)

  if bundles.last() is some(last) {
    returned_paths_stay(graph, bundles[..bundles.size - 1], weight, tally)
    if state_of(last.node) != 0 {
      extending_keeps_detours(graph, paths_in(last, weight), weight, tally)
    }
  }
}

// The layer just before the frontier has each detour of its weight, from start to end.
pub proof fn last_layer_has_detours(walk: Walk, tally: Tally) {
  require walk.is_complete(), is_safe_graph(walk.graph), walk.frontier >= 2
  claim graph_detours(walk.graph, walk.graph.columns.size, walk.frontier - 1, tally)
    == returned(walk.layers[walk.frontier - 1].bundles, tally)

  weight = walk.frontier - 1
  layers_keep_detours(walk.graph, walk.layers, weight, weight, tally)
  returned_paths_stay(walk.graph, walk.layers[weight].bundles, weight, tally)
  seeds_begin_detours(walk.graph, walk.graph.columns.size, weight, tally)
  heavy_layers_are_idle(walk.graph, walk.layers, walk.layers.size, weight, tally)
}

// Tallies the paths of one weight that a walk has at a place.
pub spec fn Walk.held(self, weight: Int, place: Place, tally: Tally) -> Int {
  if not (0 <= weight < @layers.size) { return 0 }
  layer_worth(@graph, :at(weight, place, tally), @layers[weight].bundles, weight)
}

// The same, but of those at the zero state it only has the empty path.
pub spec fn Walk.open(self, weight: Int, place: Place, tally: Tally) -> Int {
  if place.state == 0 { Int(weight == 0 and tally is :paths) } else { @held(weight, place, tally) }
}

// Tallies the paths that should have come to a place by one of the edges into it.
spec fn Walk.arriving(self, weight: Int, place: Place, dropped: Bool, tally: Tally) -> Int {
  from = @graph.before(place, dropped)
  bit = @graph.bit_into(place, dropped)
  if from.state == 0 and not bit { return 0 }
  earlier = weight - @graph.weight(from, bit)
  @open(earlier, from, tally)
    + if dropped and tally is :wrong_bits { @open(earlier, from, :paths) } else { 0 }
}

// Asks for the paths that a walk would extend along one of the edges into a place.
spec fn source(graph: Graph, weight: Int, place: Place, dropped: Bool, tally: Tally) -> Query {
  from = graph.before(place, dropped)
  if from.state == 0 { return :nothing }
  :at(weight - graph.weight(from, graph.bit_into(place, dropped)), from, tally)
}

// Tests that extending any paths is worth as much to `query` as they are to the other three.
spec fn draws_on(graph: Graph, query: Query, a: Query, b: Query, c: Query) -> Bool {
  every paths: Paths {
    if graph.has(paths.place) {
      onward_worth(graph, query, paths)
        == worth(graph, a, paths) + worth(graph, b, paths) + worth(graph, c, paths)
    }
  }
}

proof fn step_arrives(graph: Graph, paths: Paths, bit: Bool, place: Place) {
  require graph.has(paths.place), graph.has(place)
  claim every dropped: Bool {
    (graph.after(paths.place, bit) == place and graph.drops_one(paths.place, bit) == dropped)
      == (graph.before(place, dropped) == paths.place and graph.bit_into(place, dropped) == bit)
  }

  forward_then_back(graph, paths.place, bit)
  back_then_forward(graph, place, false)
  back_then_forward(graph, place, true)
}

proof fn place_draws_on_sources(graph: Graph, weight: Int, place: Place, tally: Tally) {
  require graph.has(place)
  claim draws_on(
    graph,
    :at(weight, place, tally),
    source(graph, weight, place, false, tally),
    source(graph, weight, place, true, tally),
    if tally is :paths { :nothing } else { source(graph, weight, place, true, :paths) },
  )

  prove every paths: Paths {
    if graph.has(paths.place) {
      onward_worth(graph, :at(weight, place, tally), paths)
        == worth(graph, source(graph, weight, place, false, tally), paths)
          + worth(graph, source(graph, weight, place, true, tally), paths)
          + if tally is :paths {
            0
          } else {
            worth(graph, source(graph, weight, place, true, :paths), paths)
          }
    }
  } by {
    step_arrives(graph, paths, false, place)
    step_arrives(graph, paths, true, place)
  }
}

proof fn layers_draw(
  graph: Graph,
  query: Query,
  a: Query,
  b: Query,
  c: Query,
  layers: [Layer],
  end: Int,
) {
  require draws_on(graph, query, a, b, c), is_in_graph(graph, layers)
  claim total_onward(graph, query, layers, end)
    == total_worth(graph, a, layers, end)
      + total_worth(graph, b, layers, end)
      + total_worth(graph, c, layers, end)
  decreases end

  if 1 <= end <= layers.size { layers_draw(graph, query, a, b, c, layers, end - 1) }
}

proof fn only_its_layer_counts(walk: Walk, query: Query, end: Int) {
  require 0 <= end <= walk.layers.size, query is not :finishing(_, _)
  claim total_worth(walk.graph, query, walk.layers, end)
    == if query is :at(weight, place, tally) and weight < end {
      walk.held(weight, place, tally)
    } else {
      0
    }

  if end > 0 { only_its_layer_counts(walk, query, end - 1) }
}

proof fn empty_paths_arrive(graph: Graph, columns: Int, weight: Int, place: Place, tally: Tally) {
  claim empty_worth(graph, :at(weight, place, tally), columns)
    == Int(weight == 0 and place.state == 0 and 0 <= place.column < columns and tally is :paths)
}

// Tallies the first steps, from this many columns, that come to a place by one of the edges into
// it.
spec fn first_steps(
  graph: Graph,
  columns: Int,
  weight: Int,
  place: Place,
  dropped: Bool,
  tally: Tally,
) -> Int {
  from = graph.before(place, dropped)
  is_first = from.state == 0 and from.column < columns and graph.bit_into(place, dropped)
  Int(is_first and weight == graph.weight(from, true) and (dropped or tally is :paths))
}

proof fn seeds_arrive(graph: Graph, columns: Int, weight: Int, place: Place, tally: Tally) {
  require graph.has(place), 0 <= columns <= graph.columns.size
  claim seeded(graph, :at(weight, place, tally), columns)
    == Int(weight == 0 and place.state == 0 and tally is :paths)
      + first_steps(graph, columns, weight, place, false, tally)
      + first_steps(graph, columns, weight, place, true, tally)

  if columns > 0 {
    seeds_arrive(graph, columns - 1, weight, place, tally)
    step_arrives(graph, empty_path(columns - 1), true, place)
  } else {
    empty_paths_arrive(graph, graph.columns.size, weight, place, tally)
  }
}

// Before the frontier, a place has the paths that come to it by its two edges.
proof fn paths_have_arrived(walk: Walk, weight: Int, place: Place, tally: Tally) {
  require walk.is_complete(), walk.graph.has(place), weight < walk.frontier
  claim walk.held(weight, place, tally)
    == Int(weight == 0 and place.state == 0 and tally is :paths)
      + walk.arriving(weight, place, false, tally)
      + walk.arriving(weight, place, true, tally)

  graph = walk.graph
  query: Query = :at(weight, place, tally)
  a = source(graph, weight, place, false, tally)
  b = source(graph, weight, place, true, tally)
  c: Query = if tally is :paths { :nothing } else { source(graph, weight, place, true, :paths) }
  place_draws_on_sources(graph, weight, place, tally)
  layers_draw(graph, query, a, b, c, walk.layers, walk.frontier)
  only_its_layer_counts(walk, query, walk.layers.size)
  only_its_layer_counts(walk, a, walk.frontier)
  only_its_layer_counts(walk, b, walk.frontier)
  only_its_layer_counts(walk, c, walk.frontier)
  seeds_arrive(graph, graph.columns.size, weight, place, tally)
}

proof fn open_paths_are_endings(
  walk: Walk,
  graph: Graph,
  place: Place,
  weight: Int,
  quiet: Int,
  tally: Tally,
) {
  require walk.is_complete(),
    walk.graph.is_reverse_of(graph),
    is_safe_graph(graph),
    graph.has(place)
  require weight < walk.frontier, not lingers(graph, place, quiet)
  claim walk.open(weight, graph.flipped(place), tally) == returning(graph, place, weight, tally)
  decreases (weight + 1, quiet)

  flipping_twice(graph, place)
  if place.state != 0 and weight >= 0 {
    most = longest_silence(graph.columns.size)
    zero = graph.after(place, false)
    one = graph.after(place, true)
    after_zero = weight - graph.weight(place, false)
    after_one = weight - graph.weight(place, true)
    quiet_zero = if after_zero == weight { quiet - 1 } else { most }
    quiet_one = if after_one == weight { quiet - 1 } else { most }
    nothing_lingers(graph, zero)
    if after_zero >= 0 {
      open_paths_are_endings(walk, graph, zero, after_zero, quiet_zero, tally)
    }

    if after_one >= 0 {
      open_paths_are_endings(walk, graph, one, after_one, quiet_one, tally)
      open_paths_are_endings(walk, graph, one, after_one, quiet_one, :paths)
    }

    edge_is_retraced(graph, walk.graph, place, false)
    edge_is_retraced(graph, walk.graph, place, true)
    paths_have_arrived(walk, weight, graph.flipped(place), tally)
    returning_splits(graph, place, weight, tally)
  }
}

// Before its frontier, a backward walk has every way for a detour to end.
pub proof fn backward_paths_end_detours(
  walk: Walk,
  graph: Graph,
  place: Place,
  weight: Int,
  tally: Tally,
) {
  require walk.is_complete(),
    walk.graph.is_reverse_of(graph),
    is_safe_graph(graph),
    graph.has(place)
  require 0 <= weight < walk.frontier
  claim returning(graph, place, weight, tally)
    == if place.state == 0 and weight > 0 {
      0
    } else {
      walk.held(weight, graph.flipped(place), tally)
    }

  flipping_twice(graph, place)
  nothing_lingers(graph, place)
  open_paths_are_endings(walk, graph, place, weight, longest_silence(graph.columns.size), tally)
  if place.state == 0 and weight == 0 {
    one = graph.after(place, true)
    rest = -graph.weight(place, true)
    open_paths_are_endings(walk, graph, one, rest, longest_silence(graph.columns.size), tally)
    open_paths_are_endings(walk, graph, one, rest, longest_silence(graph.columns.size), :paths)
    no_detour_is_silent(graph, place, tally)
    edge_is_retraced(graph, walk.graph, place, false)
    edge_is_retraced(graph, walk.graph, place, true)
    paths_have_arrived(walk, 0, graph.flipped(place), tally)
  }
}
