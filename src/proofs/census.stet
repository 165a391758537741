// The same counts in terms of the graph. A safe graph can't stay silent for long away from the
// all-zero path, so the limit on length can be dropped.
part of census

// Tallies the paths of this weight that first reach the zero state within `limit` steps.
spec fn ways_back(graph: Graph, place: Place, weight: Int, limit: Int, tally: Tally) -> Int {
  claim result >= 0
  claim if weight < 0 { result == 0 }
  decreases limit

  if place.state == 0 { return Int(weight == 0 and tally is :paths) }
  if limit <= 0 or weight < 0 { return 0 }
  after_zero = weight - graph.weight(place, false)
  after_one = weight - graph.weight(place, true)
  ways_back(graph, graph.after(place, false), after_zero, limit - 1, tally)
    + ways_back(graph, graph.after(place, true), after_one, limit - 1, tally)
    + if tally is :paths {
      0
    } else {
      ways_back(graph, graph.after(place, true), after_one, limit - 1, :paths)
    }
}

// The same, with no limit.
pub spec fn returning(graph: Graph, place: Place, weight: Int, tally: Tally) -> Int {
  opaque

  claim result >= 0
  claim if weight < 0 { result == 0 }
  claim if place.state == 0 { result == Int(weight == 0 and tally is :paths) }

  ways_back(graph, place, weight, long_enough(graph.columns.size, weight), tally)
}

// Just those that start with this bit.
pub spec fn returning_by(graph: Graph, place: Place, bit: Bool, weight: Int, tally: Tally) -> Int {
  next = graph.after(place, bit)
  rest = weight - graph.weight(place, bit)
  returning(graph, next, rest, tally)
    + if bit and tally is :wrong_bits { returning(graph, next, rest, :paths) } else { 0 }
}

// Tallies the detours that start in the first few columns.
pub spec fn graph_detours(graph: Graph, columns: Int, weight: Int, tally: Tally) -> Int {
  claim result >= 0

  if columns <= 0 { return 0 }
  graph_detours(graph, columns - 1, weight, tally)
    + returning_by(graph, Place { state: 0, column: columns - 1 }, true, weight, tally)
}

pub spec fn has_no_detours(graph: Graph, from_weight: Int, to_weight: Int) -> Bool {
  every weight in from_weight..to_weight {
    graph_detours(graph, graph.columns.size, weight, :paths) == 0
  }
}

// Tests for this many silent steps that don't start from the zero state.
pub spec fn lingers(graph: Graph, place: Place, steps: Int) -> Bool {
  if steps <= 0 { return true }
  if place.state == 0 { return false }
  (graph.weight(place, false) == 0 and lingers(graph, graph.after(place, false), steps - 1))
    or (graph.weight(place, true) == 0 and lingers(graph, graph.after(place, true), steps - 1))
}

proof fn lingering_is_silent(graph: Graph, place: Place, steps: Int) {
  claim if lingers(graph, place, steps) { silent_after(graph, place, steps) }

  if steps > 0 {
    lingering_is_silent(graph, graph.after(place, false), steps - 1)
    lingering_is_silent(graph, graph.after(place, true), steps - 1)
  }
}

proof fn silence_runs_out(graph: Graph, place: Place, done: Int) {
  require is_safe_graph(graph), graph.has(place), silent_before(graph, place, done)
  require 0 <= done <= max_window * graph.columns.size
  claim not lingers(graph, place, longest_silence(graph.columns.size) - done)
  decreases max_window * graph.columns.size - done

  left = longest_silence(graph.columns.size) - done - 1
  if lingers(graph, place, left + 1) {
    bit = graph.weight(place, true) == 0 and lingers(graph, graph.after(place, true), left)
    if done < max_window * graph.columns.size {
      silence_goes_on(graph, place, bit, done)
      silence_runs_out(graph, graph.after(place, bit), done + 1)
    } else {
      lingering_is_silent(graph, graph.after(place, bit), left)
    }
  }
}

pub proof fn nothing_lingers(graph: Graph, place: Place) {
  require is_safe_graph(graph), graph.has(place)
  claim not lingers(graph, place, longest_silence(graph.columns.size))

  silence_runs_out(graph, place, 0)
}

proof fn limit_is_idle(
  graph: Graph,
  place: Place,
  weight: Int,
  quiet: Int,
  limit: Int,
  longer: Int,
  tally: Tally,
) {
  require is_safe_graph(graph), graph.has(place), not lingers(graph, place, quiet)
  require weight * longest_silence(graph.columns.size) + quiet <= limit <= longer
  claim ways_back(graph, place, weight, limit, tally)
    == ways_back(graph, place, weight, longer, tally)
  decreases limit

  if weight >= 0 and place.state != 0 {
    most = longest_silence(graph.columns.size)
    zero = graph.after(place, false)
    one = graph.after(place, true)
    after_zero = weight - graph.weight(place, false)
    after_one = weight - graph.weight(place, true)
    quiet_zero = if after_zero == weight { quiet - 1 } else { most }
    quiet_one = if after_one == weight { quiet - 1 } else { most }
    nothing_lingers(graph, zero)
    limit_is_idle(graph, zero, after_zero, quiet_zero, limit - 1, longer - 1, tally)
    limit_is_idle(graph, one, after_one, quiet_one, limit - 1, longer - 1, tally)
    limit_is_idle(graph, one, after_one, quiet_one, limit - 1, longer - 1, :paths)
  }
}

proof fn limit_is_enough(graph: Graph, place: Place, weight: Int, most: Int, limit: Int) {
  require is_safe_graph(graph), graph.has(place), weight <= most
  require limit >= long_enough(graph.columns.size, most)
  claim ways_back(graph, place, weight, limit, :paths) == returning(graph, place, weight, :paths)
  claim ways_back(graph, place, weight, limit, :wrong_bits)
    == returning(graph, place, weight, :wrong_bits)

  quiet = longest_silence(graph.columns.size)
  enough = long_enough(graph.columns.size, weight)
  nothing_lingers(graph, place)
  limit_is_idle(graph, place, weight, quiet, enough, limit, :paths)
  limit_is_idle(graph, place, weight, quiet, enough, limit, :wrong_bits)
}

pub proof fn returning_splits(graph: Graph, place: Place, weight: Int, tally: Tally) {
  require is_safe_graph(graph), graph.has(place), place.state != 0
  claim returning(graph, place, weight, tally)
    == returning_by(graph, place, false, weight, tally)
      + returning_by(graph, place, true, weight, tally)

  if weight >= 0 {
    limit = long_enough(graph.columns.size, weight)
    limit_is_enough(graph, place, weight, weight, limit + 1)
    limit_is_enough(
      graph,
      graph.after(place, false),
      weight - graph.weight(place, false),
      weight,
      limit,
    )
    limit_is_enough(
      graph,
      graph.after(place, true),
      weight - graph.weight(place, true),
      weight,
      limit,
    )
  }
}

proof fn rest_is_silent(graph: Graph, place: Place, steps: Int) {
  require graph.has(place), place.state == 0
  claim silent_after(graph, place, steps) and silent_before(graph, place, steps)
  decreases steps

  if steps > 0 {
    zeros_are_silent(graph, place)
    rest_is_silent(graph, graph.after(place, false), steps - 1)
    rest_is_silent(graph, graph.before(place, false), steps - 1)
  }
}

proof fn silent_return_lasts(graph: Graph, place: Place, tally: Tally, steps: Int) {
  require is_safe_graph(graph), graph.has(place), returning(graph, place, 0, tally) > 0
  claim silent_after(graph, place, steps)
  decreases steps

  if place.state == 0 {} else if steps > 0 {
    returning_splits(graph, place, 0, tally)
    bit = returning_by(graph, place, true, 0, tally) > 0
    next = graph.after(place, bit)
    silent_return_lasts(
      graph,
      next,
      if returning(graph, next, 0, tally) > 0 { tally } else { :paths },
      steps - 1,
    )
  }
}

pub proof fn no_detour_is_silent(graph: Graph, start: Place, tally: Tally) {
  require is_safe_graph(graph), graph.has(start), start.state == 0
  claim returning_by(graph, start, true, 0, tally) == 0

  if returning_by(graph, start, true, 0, tally) > 0 {
    next = graph.after(start, true)
    steps = max_window * graph.columns.size
    silent_return_lasts(
      graph,
      next,
      if returning(graph, next, 0, tally) > 0 { tally } else { :paths },
      steps,
    )
    rest_is_silent(graph, start, steps)
    prove is_in_silence(graph, start, true, steps)
  }
}

proof fn forgotten_is_at_rest(code: Code, graph: Graph, message: [Bool]) {
  require graph.is_of(code)
  claim is_forgotten(code, message) == (graph.place_after(message).state == 0)

  place_holds_end(graph, message)
}

proof fn endings_are_ways_back(code: Code, graph: Graph, message: [Bool], weight: Int, limit: Int) {
  require graph.is_of(code)
  claim endings(code, message, weight, limit, :paths)
    == ways_back(graph, graph.place_after(message), weight - code.ones_sent(message), limit, :paths)
  claim endings(code, message, weight, limit, :wrong_bits)
    == ways_back(
      graph,
      graph.place_after(message),
      weight - code.ones_sent(message),
      limit,
      :wrong_bits,
    ) + message.count(bit => bit) * endings(code, message, weight, limit, :paths)
  decreases limit

  forgotten_is_at_rest(code, graph, message)
  if limit > 0 {
    edge_is_sent(code, graph, message, false)
    edge_is_sent(code, graph, message, true)
    endings_are_ways_back(code, graph, message + [false], weight, limit - 1)
    endings_are_ways_back(code, graph, message + [true], weight, limit - 1)
    prove (message + [false]).count(bit => bit) == message.count(bit => bit)
  }
}

proof fn zeros_only_delay(code: Code, graph: Graph, delay: Int) {
  require graph.is_of(code), 0 <= delay < graph.columns.size
  claim graph.place_after(zeros(delay)) == Place { state: 0, column: delay }
  claim code.ones_sent(zeros(delay)) == 0

  if delay > 0 {
    zeros_only_delay(code, graph, delay - 1)
    edge_is_sent(code, graph, zeros(delay - 1), false)
    zeros_are_silent(graph, Place { state: 0, column: delay - 1 })
  }
}

proof fn detours_agree(
  code: Code,
  graph: Graph,
  columns: Int,
  weight: Int,
  limit: Int,
  tally: Tally,
) {
  require graph.is_of(code), is_safe_graph(graph), 0 <= columns <= graph.columns.size
  require limit >= long_enough(graph.columns.size, weight)
  claim range_list(0, columns)
      .sum(delay => endings(code, zeros(delay) + [true], weight, limit, tally))
    == graph_detours(graph, columns, weight, tally)

  if columns > 0 {
    start = Place { state: 0, column: columns - 1 }
    message = zeros(columns - 1) + [true]
    detours_agree(code, graph, columns - 1, weight, limit, tally)
    zeros_only_delay(code, graph, columns - 1)
    edge_is_sent(code, graph, zeros(columns - 1), true)
    endings_are_ways_back(code, graph, message, weight, limit)
    limit_is_enough(
      graph,
      graph.after(start, true),
      weight - graph.weight(start, true),
      weight,
      limit,
    )
    prove message.count(bit => bit) == 1
    prove endings(code, message, weight, limit, tally)
      == returning_by(graph, start, true, weight, tally)
  }
}

// So it's enough to count a graph's detours.
pub proof fn graph_counts_are_exact(code: Code, graph: Graph, weight: Int) {
  require graph.is_of(code), is_safe_graph(graph)
  claim is_exact(
    code,
    weight,
    graph_detours(graph, graph.columns.size, weight, :paths),
    graph_detours(graph, graph.columns.size, weight, :wrong_bits),
  )

  prove every limit: Steps {
    if limit.count >= long_enough(code.period(), weight) {
      graph_detours(graph, graph.columns.size, weight, :paths)
          == detours(code, weight, limit.count, :paths)
        and graph_detours(graph, graph.columns.size, weight, :wrong_bits)
          == detours(code, weight, limit.count, :wrong_bits)
    }
  } by {
    detours_agree(code, graph, graph.columns.size, weight, limit.count, :paths)
    detours_agree(code, graph, graph.columns.size, weight, limit.count, :wrong_bits)
  }
}

proof fn detour_is_counted(graph: Graph, columns: Int, start: Place, weight: Int) {
  require start.state == 0, 0 <= start.column < columns
  claim graph_detours(graph, columns, weight, :paths)
    >= returning_by(graph, start, true, weight, :paths)

  if start.column < columns - 1 { detour_is_counted(graph, columns - 1, start, weight) }
}

// However a message with a 1 goes on to clear the window, it has a whole detour in it.
proof fn message_has_detour(code: Code, graph: Graph, distance: Int, message: [Bool], rest: Int) {
  require graph.is_of(code), is_safe_graph(graph), has_no_detours(graph, 1, distance)
  require message.has(true), returning(graph, graph.place_after(message), rest, :paths) > 0
  claim code.ones_sent(message) + rest >= distance
  decreases message.size

  earlier = message[..message.size - 1]
  bit = message[message.size - 1]
  place = graph.place_after(earlier)
  weight = rest + graph.weight(place, bit)
  edge_is_sent(code, graph, earlier, bit)
  if place.state != 0 {
    forgotten_is_at_rest(code, graph, earlier)
    returning_splits(graph, place, weight, :paths)
    message_has_detour(code, graph, distance, earlier, weight)
  } else if bit {
    no_detour_is_silent(graph, place, :paths)
    detour_is_counted(graph, graph.columns.size, place, weight)
  } else {
    message_has_detour(code, graph, distance, earlier, 0)
  }
}

pub proof fn lightest_detour_is_closest(code: Code, graph: Graph, distance: Int) {
  require graph.is_of(code), is_safe_graph(graph), has_no_detours(graph, 1, distance)
  claim none_is_closer(code, distance)

  prove every message: List<Bool> {
    if message.has(true) and is_forgotten(code, message) { code.ones_sent(message) >= distance }
  } by {
    forgotten_is_at_rest(code, graph, message)
    message_has_detour(code, graph, distance, message, 0)
  }
}
