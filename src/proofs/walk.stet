// No path is lost or counted twice. A query gives each bundle a worth, and whatever the query, the
// layers are worth just what the first steps and the extended bundles have put in them.
part of walk

// A bundle and its weight.
pub spec data Paths { weight: Int, place: Place, count: Int, dropped_ones: Int }

pub spec type Query =
  | nothing
  | at(weight: Int, place: Place, tally: Tally)  // the paths of this weight to this place
  | finishing(weight: Int, tally: Tally)  // the detours of this weight that begin with the paths

pub spec fn paths_in(bundle: Bundle, weight: Int) -> Paths {
  Paths {
    weight,
    place: place_of(bundle.node),
    count: bundle.paths,
    dropped_ones: bundle.dropped_ones,
  }
}

spec fn extended(graph: Graph, paths: Paths, bit: Bool) -> Paths {
  Paths {
    weight: paths.weight + graph.weight(paths.place, bit),
    place: graph.after(paths.place, bit),
    count: paths.count,
    dropped_ones: paths.dropped_ones
      + if graph.drops_one(paths.place, bit) { paths.count } else { 0 },
  }
}

// Tallies the detours that join these paths to `count` endings, which have `ones` 1s in all.
pub spec fn joined(paths: Paths, count: Int, ones: Int, tally: Tally) -> Int {
  if tally is :paths { return paths.count * count }
  (paths.dropped_ones + paths.count * paths.place.state.count_ones()) * count + paths.count * ones
}

pub spec fn worth(graph: Graph, query: Query, paths: Paths) -> Int {
  opaque
  match query {
    :nothing => 0
    :at(weight, place, tally) => {
      if paths.weight != weight or paths.place != place { return 0 }
      if tally is :paths { paths.count } else { paths.dropped_ones }
    }
    :finishing(weight, tally) => {
      count = returning(graph, paths.place, weight - paths.weight, :paths)
      joined(paths, count, returning(graph, paths.place, weight - paths.weight, :wrong_bits), tally)
    }
  }
}

// The worth of what a walk adds when it extends these paths.
spec fn onward_worth(graph: Graph, query: Query, paths: Paths) -> Int {
  if paths.place.state == 0 { return 0 }
  worth(graph, query, extended(graph, paths, false))
    + worth(graph, query, extended(graph, paths, true))
}

pub spec fn layer_worth(graph: Graph, query: Query, bundles: [Bundle], weight: Int) -> Int {
  bundles.sum(bundle => worth(graph, query, paths_in(bundle, weight)))
}

spec fn layer_onward(graph: Graph, query: Query, bundles: [Bundle], weight: Int) -> Int {
  bundles.sum(bundle => onward_worth(graph, query, paths_in(bundle, weight)))
}

// These add up the layers that are lighter than `end`.
pub spec fn total_worth(graph: Graph, query: Query, layers: [Layer], end: Int) -> Int {
  if not (1 <= end <= layers.size) { return 0 }
  total_worth(graph, query, layers, end - 1)
    + layer_worth(graph, query, layers[end - 1].bundles, end - 1)
}

spec fn total_onward(graph: Graph, query: Query, layers: [Layer], end: Int) -> Int {
  if not (1 <= end <= layers.size) { return 0 }
  total_onward(graph, query, layers, end - 1)
    + layer_onward(graph, query, layers[end - 1].bundles, end - 1)
}

// What the layers have that didn't come from extending those before the frontier.
spec fn Walk.surplus(self, query: Query) -> Int {
  total_worth(@graph, query, @layers, @layers.size)
    - total_onward(@graph, query, @layers, @frontier)
}

spec fn empty_path(column: Int) -> Paths {
  Paths { weight: 0, place: Place { state: 0, column }, count: 1, dropped_ones: 0 }
}

spec fn empty_worth(graph: Graph, query: Query, columns: Int) -> Int {
  if columns <= 0 { return 0 }
  empty_worth(graph, query, columns - 1) + worth(graph, query, empty_path(columns - 1))
}

// The worth of the empty paths, and of the first steps from this many columns.
spec fn seeded(graph: Graph, query: Query, columns: Int) -> Int {
  if columns <= 0 { return empty_worth(graph, query, graph.columns.size) }
  seeded(graph, query, columns - 1)
    + worth(graph, query, extended(graph, empty_path(columns - 1), true))
}

pub spec fn is_in_graph(graph: Graph, layers: [Layer]) -> Bool {
  every layer in layers {
    every bundle in layer.bundles { graph.has(place_of(bundle.node)) }
  }
}

// Tests that no node has two bundles, apart from those that layer 0 begins with.
pub spec fn is_merged(bundles: [Bundle], weight: Int) -> Bool {
  every j in 0..bundles.size {
    every i in 0..j {
      bundles[i].node != bundles[j].node or (weight == 0 and state_of(bundles[i].node) == 0)
    }
  }
}

pub spec fn is_merged_from(layers: [Layer], first: Int) -> Bool {
  every weight, layer in layers { weight < first or is_merged(layer.bundles, weight) }
}

spec fn Walk.is_complete_up_to(self, index: Int) -> Bool {
  is_in_graph(@graph, @layers)
    and 0 <= @frontier < @layers.size
    and 0 <= index <= @layers[@frontier].bundles.size
    and is_merged_from(@layers, @frontier + 1)
    and every query: Query {
      @surplus(query)
        == seeded(@graph, query, @graph.columns.size)
          + layer_onward(@graph, query, @layers[@frontier].bundles[..index], @frontier)
    }
}

spec fn Walk.can_extend(self, bundle: Bundle, index: Int) -> Bool {
  is_in_graph(@graph, @layers)
    and 0 <= @frontier < @layers.size
    and 0 <= index < @layers[@frontier].bundles.size
    and @graph.has(place_of(bundle.node))
}

// Tests that this walk is `before`, with one more step from the bundle at this index.
spec fn Walk.extends(self, before: Walk, bundle: Bundle, index: Int, bit: Bool) -> Bool {
  opaque
  if not (0 <= @frontier < @layers.size
      and @frontier == before.frontier
      and @layers.size == before.layers.size) {
    return false
  }

  earlier = before.layers[@frontier].bundles
  if not (0 <= index < earlier.size) { return false }
  longer = extended(@graph, paths_in(bundle, @frontier), bit)
  is_at_start = @frontier == 0 and begins_at_rest(earlier, index + 1)
  @graph == before.graph
    and is_in_graph(@graph, @layers)
    and earlier.size <= @layers[@frontier].bundles.size
    and (every i, each in earlier { @layers[@frontier].bundles[i].node == each.node })
    and earlier[..index + 1] == @layers[@frontier].bundles[..index + 1]
    and (if is_merged_from(before.layers, @frontier + 1) { is_merged_from(@layers, @frontier + 1) })
    and (if is_at_start and is_merged_from(before.layers, 0) { is_merged_from(@layers, 0) })
    and every query: Query {
      @surplus(query) == before.surplus(query) + worth(@graph, query, longer)
    }
}

spec fn begins_at_rest(bundles: [Bundle], count: Int) -> Bool {
  count <= bundles.size and every index in 0..count { state_of(bundles[index].node) == 0 }
}

proof fn worth_adds(graph: Graph, query: Query, a: Paths, b: Paths, both: Paths) {
  require a.weight == b.weight, a.place == b.place
  require both
    == Paths { ..a, count: a.count + b.count, dropped_ones: a.dropped_ones + b.dropped_ones }
  claim worth(graph, query, both) == worth(graph, query, a) + worth(graph, query, b)
}

proof fn adding_adds_worth(
  graph: Graph,
  query: Query,
  before: [Bundle],
  bundle: Bundle,
  done: Int,
  after: [Bundle],
  weight: Int,
) {
  require is_added(before, bundle, done, after)
  claim layer_worth(graph, query, after, weight)
    == layer_worth(graph, query, before, weight) + worth(graph, query, paths_in(bundle, weight))

  if latest(before, bundle.node) is some(index) and index >= done {
    worth_adds(
      graph,
      query,
      paths_in(before[index], weight),
      paths_in(bundle, weight),
      paths_in(after[index], weight),
    )
  }
}

proof fn adding_keeps_merged(
  before: [Bundle],
  bundle: Bundle,
  done: Int,
  after: [Bundle],
  weight: Int,
) {
  require is_added(before, bundle, done, after), is_merged(before, weight)
  require every i, each in before { i >= done or (weight == 0 and state_of(each.node) == 0) }
  claim is_merged(after, weight)
}

proof fn other_layers_are_alike(
  graph: Graph,
  query: Query,
  before: [Layer],
  after: [Layer],
  changed: Int,
  end: Int,
) {
  require 0 <= changed < before.size <= after.size, end <= before.size
  require every weight, layer in before {
    weight == changed or after[weight].bundles == layer.bundles
  }

  claim total_worth(graph, query, after, end) - total_worth(graph, query, before, end)
    == if changed < end {
      layer_worth(graph, query, after[changed].bundles, changed)
        - layer_worth(graph, query, before[changed].bundles, changed)
    } else {
      0
    }

  claim if end <= changed {
    total_onward(graph, query, after, end) == total_onward(graph, query, before, end)
  }

  decreases end

  if end > 0 {
    other_layers_are_alike(graph, query, before, after, changed, end - 1)
  }
}

proof fn adding_extends(
  before: Walk,
  after: Walk,
  bundle: Bundle,
  index: Int,
  bit: Bool,
  longer: Bundle,
) {
  require before.graph == after.graph, before.frontier == after.frontier
  require before.can_extend(bundle, index), is_step(before, after, bundle, index, bit, longer)
  claim after.extends(before, bundle, index, bit)

  paths = extended(before.graph, paths_in(bundle, before.frontier), bit)
  done = if paths.weight == before.frontier { index + 1 } else { 0 }
  was = before.layers[paths.weight].bundles
  now = after.layers[paths.weight].bundles
  prove is_in_graph(after.graph, after.layers)
  if is_merged(was, paths.weight) and every i, each in was {
    i >= done or (paths.weight == 0 and state_of(each.node) == 0)
  } {
    adding_keeps_merged(was, longer, done, now, paths.weight)
  }

  prove every query: Query {
    after.surplus(query) == before.surplus(query) + worth(before.graph, query, paths)
  } by {
    adding_adds_worth(before.graph, query, was, longer, done, now, paths.weight)
    other_layers_are_alike(
      before.graph, query, before.layers, after.layers, paths.weight, before.layers.size,
    )
    other_layers_are_alike(
      before.graph, query, before.layers, after.layers, paths.weight, before.frontier,
    )
  }
}

spec fn is_step(
  before: Walk,
  after: Walk,
  bundle: Bundle,
  index: Int,
  bit: Bool,
  longer: Bundle,
) -> Bool {
  paths = extended(before.graph, paths_in(bundle, before.frontier), bit)
  done = if paths.weight == before.frontier { index + 1 } else { 0 }
  0 <= paths.weight < before.layers.size
    and before.layers.size == after.layers.size
    and paths_in(longer, paths.weight) == paths
    and is_added(
      before.layers[paths.weight].bundles,
      longer,
      done,
      after.layers[paths.weight].bundles,
    )
    and every weight, layer in before.layers {
      weight == paths.weight or after.layers[weight].bundles == layer.bundles
    }
}

spec fn are_starts(graph: Graph, starts: [Bundle]) -> Bool {
  starts.size == graph.columns.size
    and every column, start in starts { paths_in(start, 0) == empty_path(column) }
}

proof fn only_first_layer_counts(graph: Graph, query: Query, layers: [Layer], end: Int) {
  require 1 <= end <= layers.size,
    every weight, layer in layers { weight == 0 or layer.bundles.is_empty() }
  claim total_worth(graph, query, layers, end) == layer_worth(graph, query, layers[0].bundles, 0)

  if end > 1 { only_first_layer_counts(graph, query, layers, end - 1) }
}

proof fn starts_are_seeded(graph: Graph, layers: [Layer], starts: [Bundle]) {
  require are_starts(graph, starts), layers.size > 0
  require every weight, layer in layers {
    layer.bundles == if weight == 0 { starts } else { [] }
  }

  claim is_in_graph(graph, layers) and is_merged_from(layers, 0)
  claim every query: Query {
    total_worth(graph, query, layers, layers.size) == seeded(graph, query, 0)
  }

  prove every query: Query {
    total_worth(graph, query, layers, layers.size) == seeded(graph, query, 0)
  } by {
    only_first_layer_counts(graph, query, layers, layers.size)
  }
}

proof fn start_is_extended(before: Walk, after: Walk, starts: [Bundle], index: Int) {
  require are_starts(before.graph, starts), before.frontier == 0, 0 <= index < starts.size
  require after.extends(before, starts[index], index, true)
  require before.layers.size > 0, begins_at_rest(before.layers[0].bundles, starts.size)
  require is_merged_from(before.layers, 0)
  require every query: Query { before.surplus(query) == seeded(before.graph, query, index) }
  claim after.graph == before.graph and after.frontier == 0 and after.layers.size > 0
  claim is_in_graph(after.graph, after.layers) and is_merged_from(after.layers, 0)
  claim begins_at_rest(after.layers[0].bundles, starts.size)
  claim every query: Query {
    after.surplus(query) == seeded(before.graph, query, index + 1)
  }
}

proof fn bundle_is_passed(walk: Walk, index: Int) {
  require walk.is_complete_up_to(index), index < walk.layers[walk.frontier].bundles.size
  require state_of(walk.layers[walk.frontier].bundles[index].node) == 0
  claim walk.is_complete_up_to(index + 1)
}

proof fn bundle_is_extended(before: Walk, between: Walk, after: Walk, bundle: Bundle, index: Int) {
  require before.is_complete_up_to(index), state_of(bundle.node) != 0
  require before.layers[before.frontier].bundles.get(index) == bundle
  require between.extends(before, bundle, index, false), after.extends(between, bundle, index, true)
  claim after.is_complete_up_to(index + 1)
  claim after.graph == before.graph and after.frontier == before.frontier

  bundles = before.layers[before.frontier].bundles
  prove after.layers[before.frontier].bundles[..index + 1] == bundles[..index] + [bundles[index]]
}

proof fn frontier_moves(before: Walk, after: Walk) {
  require 0 <= before.frontier < before.layers.size
  require before.is_complete_up_to(before.layers[before.frontier].bundles.size)
  require after.graph == before.graph, after.frontier == before.frontier + 1
  require after.extended_count == 0
  require after.layers.size == before.layers.size + 1,
    after.layers[before.layers.size].bundles.is_empty()
  require every weight, layer in before.layers { after.layers[weight].bundles == layer.bundles }
  claim after.is_complete()

  prove every query: Query {
    after.surplus(query) == seeded(after.graph, query, after.graph.columns.size)
  } by {
    other_layers_are_alike(
      before.graph, query, before.layers, after.layers, before.frontier, before.layers.size,
    )
    other_layers_are_alike(
      before.graph, query, before.layers, after.layers, before.frontier, before.frontier,
    )
  }
}
