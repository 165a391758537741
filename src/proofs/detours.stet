// The join goes through the tails, and finds each one's head. Adding up the same pairs head by head
// gives all the detours that begin with those heads.
part of detours

// Tallies the detours that are made of this head and this tail.
spec fn met(graph: Graph, head: Paths, tail: Paths, tally: Tally) -> Int {
  if head.place != graph.flipped(tail.place) or (tail.place.state == 0 and tail.weight > 0) {
    return 0
  }

  joined(head, tail.count, tail.dropped_ones, tally)
}

spec fn met_by_tail(
  graph: Graph,
  heads: [Bundle],
  head_weight: Int,
  tail: Paths,
  tally: Tally,
) -> Int {
  heads.sum(head => met(graph, paths_in(head, head_weight), tail, tally))
}

spec fn met_by_tails(
  graph: Graph,
  heads: [Bundle],
  head_weight: Int,
  tails: [Bundle],
  tail_weight: Int,
  tally: Tally,
) -> Int {
  tails.sum(tail => met_by_tail(graph, heads, head_weight, paths_in(tail, tail_weight), tally))
}

proof fn tail_meets_one_head(
  graph: Graph,
  heads: [Bundle],
  head_weight: Int,
  tail: Paths,
  node: Node,
  tally: Tally,
) {
  require graph.has(tail.place), place_of(node) == graph.flipped(tail.place)
  require is_merged(heads, head_weight), head_weight + tail.weight > 0
  claim met_by_tail(graph, heads, head_weight, tail, tally)
    == if latest(heads, node) is some(index) {
      met(graph, paths_in(heads[index], head_weight), tail, tally)
    } else {
      0
    }

  flipping_twice(graph, tail.place)
}

proof fn head_meets_its_tails(
  graph: Graph,
  reversed: Graph,
  head: Paths,
  tails: [Bundle],
  weight: Int,
  tally: Tally,
) {
  require graph.has(head.place), every tail in tails { graph.has(place_of(tail.node)) }
  claim tails.sum(tail => met(graph, head, paths_in(tail, weight), tally))
    == if head.place.state == 0 and weight > 0 {
      0
    } else {
      joined(
        head,
        layer_worth(reversed, :at(weight, graph.flipped(head.place), :paths), tails, weight),
        layer_worth(reversed, :at(weight, graph.flipped(head.place), :wrong_bits), tails, weight),
        tally,
      )
    }

  if tails.last() is some(last) {
    head_meets_its_tails(graph, reversed, head, tails[..tails.size - 1], weight, tally)
    flipping_twice(graph, head.place)
    flipping_twice(graph, place_of(last.node))
  }
}

proof fn layers_meet(
  forward: Walk,
  backward: Walk,
  head_weight: Int,
  tail_weight: Int,
  tally: Tally,
) {
  require can_meet(forward, backward)
  require 0 <= head_weight < forward.layers.size,
    0 <= tail_weight < backward.frontier < backward.layers.size
  claim met_by_tails(
    forward.graph,
    forward.layers[head_weight].bundles,
    head_weight,
    backward.layers[tail_weight].bundles,
    tail_weight,
    tally,
  )
    == layer_worth(
      forward.graph,
      :finishing(head_weight + tail_weight, tally),
      forward.layers[head_weight].bundles,
      head_weight,
    )

  graph = forward.graph
  heads = forward.layers[head_weight].bundles
  tails = backward.layers[tail_weight].bundles
  query: Query = :finishing(head_weight + tail_weight, tally)
  prove every head in heads {
    worth(graph, query, paths_in(head, head_weight)) == tails.sum(
      tail => met(graph, paths_in(head, head_weight), paths_in(tail, tail_weight), tally)
    )
  } by {
    head_meets_its_tails(
      graph,
      backward.graph,
      paths_in(head, head_weight),
      tails,
      tail_weight,
      tally,
    )
    backward_paths_end_detours(backward, graph, place_of(head.node), tail_weight, :wrong_bits)
  }

  sum_by_rows_or_columns(
    heads,
    tails,
    (head, tail) => met(graph, paths_in(head, head_weight), paths_in(tail, tail_weight), tally),
    head => worth(graph, query, paths_in(head, head_weight)),
    tail => met_by_tail(graph, heads, head_weight, paths_in(tail, tail_weight), tally),
  )
}

spec fn can_meet(forward: Walk, backward: Walk) -> Bool {
  forward.is_complete()
    and backward.is_complete()
    and forward.frontier + backward.frontier >= 1
    and backward.graph.is_reverse_of(forward.graph)
    and is_safe_graph(forward.graph)
}

// The two walks, as they count the detours of one weight.
spec data Join { forward: Walk, backward: Walk, weight: Int }

spec fn Join.is_ready(self) -> Bool {
  can_meet(@forward, @backward)
    and @backward.frontier >= 1
    and @weight == @forward.frontier + @backward.frontier - 1 >= 1
}

spec fn Join.has_layers(self, head_weight: Int) -> Bool {
  0 <= head_weight < @forward.layers.size and 0 <= @weight - head_weight < @backward.layers.size
}

spec fn Join.heads(self, head_weight: Int) -> [Bundle] {
  if @has_layers(head_weight) { @forward.layers[head_weight].bundles } else { [] }
}

spec fn Join.tails(self, head_weight: Int) -> [Bundle] {
  if @has_layers(head_weight) { @backward.layers[@weight - head_weight].bundles } else { [] }
}

// Tallies the detours whose heads are lighter than `end`.
spec fn Join.begun(self, end: Int, tally: Tally) -> Int {
  total_worth(@forward.graph, :finishing(@weight, tally), @forward.layers, end)
    - total_worth(@forward.graph, :finishing(@weight, tally), @forward.layers, @forward.frontier)
}

// Adds those that have a head of this weight, and one of the first few tails.
spec fn Join.so_far(self, head_weight: Int, tail_count: Int, tally: Tally) -> Int {
  opaque

  claim if tail_count == 0 { result == @begun(head_weight, tally) }

  if not (0 <= tail_count <= @tails(head_weight).size) { return 0 }
  heads = @heads(head_weight)
  tails = @tails(head_weight)[..tail_count]
  met = met_by_tails(@forward.graph, heads, head_weight, tails, @weight - head_weight, tally)
  @begun(head_weight, tally) + met
}

// The paths and the wrong bits that a tail makes with the head at this node.
spec fn joined_at(heads: [Bundle], node: Node, tail: Bundle, tail_weight: Int) -> (Int, Int) {
  if state_of(tail.node) == 0 and tail_weight > 0 { return (0, 0) }
  index = latest(heads, node) else return (0, 0)
  head = heads[index]
  pairs = head.paths * tail.paths
  dropped = head.dropped_ones * tail.paths + tail.dropped_ones * head.paths
  (pairs, dropped + pairs * state_of(tail.node).count_ones())
}

// Tallies what one more tail adds.
spec fn Join.added(self, head_weight: Int, index: Int, tally: Tally) -> Int {
  @so_far(head_weight, index + 1, tally) - @so_far(head_weight, index, tally)
}

proof fn Join.tail_is_met(self, head_weight: Int, index: Int, tail: Bundle, node: Node) {
  require @is_ready(), @forward.frontier <= head_weight, @tails(head_weight).get(index) == tail
  require place_of(node) == @forward.graph.flipped(place_of(tail.node))
  claim (@added(head_weight, index, :paths), @added(head_weight, index, :wrong_bits))
    == joined_at(@heads(head_weight), node, tail, @weight - head_weight)

  ending = paths_in(tail, @weight - head_weight)
  prove every tally: Tally {
    @added(head_weight, index, tally)
      == met_by_tail(@forward.graph, @heads(head_weight), head_weight, ending, tally)
  }

  flipping_keeps_ones(@forward.graph, ending.place)
  tail_meets_one_head(@forward.graph, @heads(head_weight), head_weight, ending, node, :paths)
  tail_meets_one_head(@forward.graph, @heads(head_weight), head_weight, ending, node, :wrong_bits)
}

proof fn Join.layer_is_met(self, head_weight: Int) {
  require @is_ready(), @forward.frontier <= head_weight, @has_layers(head_weight)
  claim every tally: Tally {
    @so_far(head_weight, @tails(head_weight).size, tally) == @begun(head_weight + 1, tally)
  }

  layers_meet(@forward, @backward, head_weight, @weight - head_weight, :paths)
  layers_meet(@forward, @backward, head_weight, @weight - head_weight, :wrong_bits)
}

proof fn Join.all_are_met(self) {
  require @is_ready()
  claim every tally: Tally {
    @begun(min(@forward.layers.size, @weight + 1), tally)
      == graph_detours(@forward.graph, @forward.graph.columns.size, @weight, tally)
  }

  frontier_begins_detours(@forward, @weight, :paths)
}
