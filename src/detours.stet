// Counts a code's detours by weight. A detour leaves the all-zero path and first comes back to it.
//
// The number of paths grows exponentially with their weight, so one walk goes forward from the
// start of a detour and another backward from its end, and each only has to cover half the weight.
// A detour is cut at the first node where it weighs as much as the forward walk's frontier. That's
// exactly one place, so it's counted exactly once.
//
// Any split of the weight gives the same count, but not at the same cost. A long systematic code
// can have billions of weightless paths in one direction, and then the other walk goes all the way.
part proofs/detours

import ./census { Tally, graph_detours, has_no_detours }
import ./graph { Graph, Node, flipping_keeps_ones, flipping_twice, place_of, state_of }
import ./layer { Address, Bundle, latest, plus, times }
import ./silence { is_safe_graph }
import ./walk {
  Paths, Query, Walk, backward_paths_end_detours, frontier_begins_detours, is_merged, joined,
  last_layer_has_detours, layer_worth, paths_in, total_worth, worth,
}

// The detours of one weight that start in one period of the schedule. `wrong_bits` adds up the 1s
// in their messages, which are the bits that a decoder would get wrong by following them.
pub data Count { weight: Int, paths: Int, wrong_bits: Int }

// The two halves of a detour.
data Meeting { forward: Address, backward: Address }

// A count is costly if it passes either of these limits, and for no other reason. Both are numbers
// of bundles, so that every machine counts the same weights.
pub data CostLimits {
  // A count isn't begun if both walks are guessed to need more than this. For a long window at a
  // high rate, each weight takes many times the memory of the last, so this stops them early.
  guess: Int = 1 << 18,

  // Silent steps can make a count far larger than its guess, so one that's begun is given up if the
  // two walks outgrow this between them. That's about 750 MB, and a few seconds.
  room: Int = 1 << 24,
}

pub type Detours {
  forward: Walk,
  backward: Walk,
  limits: CostLimits,
  first_meeting: Meeting? = none,
}

// This holds until a count overflows.
pub spec fn Detours.is_ready(self) -> Bool {
  opaque
  can_meet(@forward, @backward)
}

pub spec fn Detours.graph(self) -> Graph { @forward.graph }
pub spec fn Detours.last_weight(self) -> Int { @forward.frontier + @backward.frontier - 1 }

pub spec fn Count.is_of(self, graph: Graph) -> Bool {
  @paths == graph_detours(graph, graph.columns.size, @weight, :paths)
    and @wrong_bits == graph_detours(graph, graph.columns.size, @weight, :wrong_bits)
}

// The graph mustn't be catastrophic, or there would be no end of detours to count.
pub fn Detours.new(take graph: Graph, limits: CostLimits = CostLimits {}) -> Detours {
  proved require is_safe_graph(graph)
  claim if succeeds {
    result.is_ready() and result.graph() == old graph and result.last_weight() == 0
  }

  var backward = Walk(graph.reversed()), forward = Walk(graph)

  // The walks cover the weights below the sum of their frontiers, and each count moves one of them
  // on by 1. No detour weighs 0, so this step passes that weight, and the first count is of 1.
  advance_at_any_cost(edit backward, edit forward, limits.room)
  Detours { forward, backward, limits }
}

// Counts the detours of the next weight, starting with 1, whatever it costs.
fn Detours.next_count(edit self) -> Count {
  proved require @is_ready()
  claim if succeeds { @has_counted(old self, result) }

  if @is_forward_cheaper() {
    advance_at_any_cost(edit @forward, edit @backward, @limits.room)
  } else {
    advance_at_any_cost(edit @backward, edit @forward, @limits.room)
  }

  @count()
}

// The same, but it gives up if the count is costly. No more can be counted after that.
fn Detours.next_count_unless_costly(edit self) -> Count? {
  proved require @is_ready()
  claim if succeeds and result is some(count) { @has_counted(old self, count) }

  if min(@forward.next_cost(), @backward.next_cost()) > @limits.guess { return none }
  has_advanced = if @is_forward_cheaper() {
    advance_in_room(edit @forward, edit @backward, @limits.room)
  } else {
    advance_in_room(edit @backward, edit @forward, @limits.room)
  }

  if has_advanced { @count() } else { none }
}

spec fn Detours.has_counted(self, before: Detours, count: Count) -> Bool {
  @is_ready()
    and @graph() == before.graph()
    and count.is_of(@graph())
    and count.weight == @last_weight() == before.last_weight() + 1
}

fn Detours.is_forward_cheaper(self) -> Bool { @forward.next_cost() < @backward.next_cost() }

// Advances one of the walks, or returns false if the two would outgrow the room.
fn advance_in_room(edit first: Walk, edit second: Walk, room: Int) -> Bool {
  proved require first.is_complete() and second.is_complete()
  claim if succeeds and result { has_one_advanced(old first, old second, first, second) }

  advance_either(edit first, edit second, start_size: first.size, max_size: room - second.size)
}

// The same, but each time that neither walk will do, it lets the first grow twice as large.
fn advance_at_any_cost(edit first: Walk, edit second: Walk, room: Int) {
  proved require first.is_complete() and second.is_complete()
  claim if succeeds { has_one_advanced(old first, old second, first, second) }

  start_size = first.size
  var max_size = room - second.size
  while not advance_either(edit first, edit second, start_size, max_size) {
    max_size = 2 * first.size
  }
}

// A trial gets this small a part of the work so far, since it's wasted on a code that's costly in
// both directions.
const trial_divisor = 8

// Advances the first walk, unless it outgrows `max_size` and the second turns out to be far
// cheaper. If neither will do, it returns false, and another call can carry on. `start_size` is the
// first walk's size before the first of those calls.
fn advance_either(edit first: Walk, edit second: Walk, start_size: Int, max_size: Int) -> Bool {
  proved require first.can_advance() and second.is_complete()
  claim if succeeds and result { has_one_advanced(old first, old second, first, second) }
  claim if succeeds and not result {
    first.can_advance()
      and first.graph == (old first).graph
      and first.frontier == (old first).frontier
      and second == old second
  }

  if first.advance(max_size) { return true }
  second = advanced_within(second, (first.size - start_size) / trial_divisor) else return false
  first.rewind()
  true
}

spec fn has_one_advanced(old_first: Walk, old_second: Walk, first: Walk, second: Walk) -> Bool {
  first.is_complete()
    and first.graph == old_first.graph
    and second.is_complete()
    and second.graph == old_second.graph
    and first.frontier + second.frontier == old_first.frontier + old_second.frontier + 1
}

// Advances a copy of the walk, or returns none if that would outgrow `max_size`.
fn advanced_within(walk: Walk, max_size: Int) -> Walk? {
  proved require walk.is_complete()
  claim if succeeds and result is some(advanced) {
    advanced.is_complete()
      and advanced.graph == walk.graph
      and advanced.frontier == walk.frontier + 1
  }

  if walk.size > max_size { return none }
  var trial = copy walk
  if trial.advance(max_size) { trial } else { none }
}

// Counts the detours of the last weight that the walks have reached.
fn Detours.count(edit self) -> Count {
  proved require @is_ready() and @last_weight() >= 1
  claim @forward == old @forward and @backward == old @backward
  claim if succeeds { result.is_of(@graph()) and result.weight == @last_weight() }

  if @backward.frontier == 0 { @count_whole() } else { @count_halves() }
}

// If only the forward walk has moved, its last layer has the whole detours, back at the zero state.
fn Detours.count_whole(edit self) -> Count {
  proved require @is_ready() and @last_weight() >= 1 and @backward.frontier == 0
  claim @forward == old @forward and @backward == old @backward
  claim if succeeds { result.is_of(@graph()) and result.weight == @last_weight() }

  weight = @forward.frontier - 1
  bundles = @forward.layers[weight].bundles
  var paths = 0, wrong_bits = 0
  for index, bundle in bundles {
    if state_of(bundle.node) != 0 { continue }
    paths = plus(paths, bundle.paths)
    wrong_bits = plus(wrong_bits, bundle.dropped_ones)
    if @first_meeting is none {
      @first_meeting = Meeting {
        forward: Address { weight: u32(weight), index: u32(index) },
        backward: Address { weight: 0, index: 0 },  // An empty path.
      }
    }
  }

  proof {
    last_layer_has_detours(@forward, :paths)
    last_layer_has_detours(@forward, :wrong_bits)
  }

  Count { weight, paths, wrong_bits }
}

simd fn Detours.count_halves(edit self) -> Count {
  proved require @is_ready() and @last_weight() >= 1 and @backward.frontier >= 1
  claim @forward == old @forward and @backward == old @backward
  claim if succeeds { result.is_of(@graph()) and result.weight == @last_weight() }

  weight = @forward.frontier + @backward.frontier - 1
  spec join = Join { forward: @forward, backward: @backward, weight }
  prove join.is_ready()
  var paths = 0, wrong_bits = 0
  for head_weight in @forward.frontier..min(@forward.layers.size, weight + 1) {
    invariant paths == join.begun(head_weight, :paths)
    invariant wrong_bits == join.begun(head_weight, :wrong_bits)

    heads = @forward.layers[head_weight]
    tail_weight = weight - head_weight
    prove join.heads(head_weight) == heads.bundles
    prove join.tails(head_weight) == @backward.layers[tail_weight].bundles
    for tail_index, tail in @backward.layers[tail_weight].bundles {
      invariant paths == join.so_far(head_weight, tail_index, :paths)
      invariant wrong_bits == join.so_far(head_weight, tail_index, :wrong_bits)

      proof join.tail_is_met(head_weight, tail_index, tail, @forward.graph.opposite(tail.node))

      // An empty tail completes a head that has already come back. Any other tail at the zero
      // state is a whole detour of its own.
      state = state_of(tail.node)
      if state == 0 and tail_weight > 0 { continue }
      head_index = heads.find(@forward.graph.opposite(tail.node)) else continue
      head = heads.bundles[head_index]

      // Neither half has dropped the 1s that are still in the state where they meet.
      pairs = times(head.paths, tail.paths)
      dropped = plus(times(head.dropped_ones, tail.paths), times(tail.dropped_ones, head.paths))
      prove joined_at(heads.bundles, join.forward.graph.opposite(tail.node), tail, tail_weight)
        == (pairs, dropped + pairs * state.count_ones())
      paths = plus(paths, pairs)
      wrong_bits = plus(wrong_bits, plus(dropped, times(pairs, state.count_ones())))
      if @first_meeting is none {
        @first_meeting = Meeting {
          forward: Address { weight: u32(head_weight), index: u32(head_index) },
          backward: Address { weight: u32(tail_weight), index: u32(tail_index) },
        }
      }
    }

    proof join.layer_is_met(head_weight)
  }

  proof join.all_are_met()
  Count { weight, paths, wrong_bits }
}

// Skips the weights that have no detours.
pub fn Detours.next_nonzero_count(edit self) -> Count {
  proved require @is_ready()
  claim if succeeds {
    @is_ready() and @graph() == (old self).graph() and result.is_of(@graph())
  }

  claim if succeeds { result.weight == @last_weight() and result.paths > 0 }
  claim if succeeds {
    has_no_detours(@graph(), (old self).last_weight() + 1, result.weight)
  }

  loop {
    invariant has_no_detours(@graph(), (old self).last_weight() + 1, @last_weight() + 1)

    count = @next_count()
    if count.paths > 0 { return count }
  }
}

// Counts this many more weights, whatever they cost.
pub fn Detours.next_counts(edit self, weights: Int) -> List<Count> {
  proved require @is_ready() and weights >= 0
  claim if succeeds { result.size == weights and (old self).goes_on_with(result) }

  var counts = List<Count>()
  while counts.size < weights {
    invariant @is_after(old self, counts)

    counts.push(@next_count())
  }

  counts
}

// The same, but it stops at the first that's costly. No more can be counted after that.
pub fn Detours.next_counts_until_costly(edit self, weights: Int) -> List<Count> {
  proved require @is_ready()
  claim if succeeds { (old self).goes_on_with(result) }

  var counts = List<Count>()
  while counts.size < weights {
    invariant @is_after(old self, counts)

    counts.push(@next_count_unless_costly() else break)
  }

  counts
}

// Tests that these are the right counts for the weights after the last, in order.
pub spec fn Detours.goes_on_with(self, counts: [Count]) -> Bool {
  every index, count in counts {
    count.is_of(@graph()) and count.weight == @last_weight() + 1 + index
  }
}

// Tests that it has made just these counts since `before`, and can make more.
spec fn Detours.is_after(self, before: Detours, counts: [Count]) -> Bool {
  @is_ready()
    and @graph() == before.graph()
    and @last_weight() == before.last_weight() + counts.size
    and before.goes_on_with(counts)
}

// Returns the message of a lightest detour, or none if no detour has been counted yet. It starts at
// the schedule's first column, and ends with the zeros that clear the window.
pub fn Detours.lightest_message(self) -> List<Bool>? {
  meeting = try @first_meeting
  memory = @forward.graph.memory
  head = @forward.trail(meeting.forward)
  tail = @backward.trail(meeting.backward).bits.reversed() + List.filled(memory, false)

  // Both halves have the bits of the state where they meet.
  @forward.graph.delayed(head.bits + tail[memory..], head.start_column)
}
