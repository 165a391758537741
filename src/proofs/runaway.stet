// Each check that's filed holds of every window that's deep enough in a silence. It takes one more
// silent step on each side to spread a check, and there's only room to file so many.
part of runaway

// Tests that every window at this column passes the check, if it's this deep in a silence.
spec fn follows(graph: Graph, column: Int, check: u32, depth: Int) -> Bool {
  opaque

  claim if result {
    0 <= column < graph.columns.size and check >> graph.memory <= 1
  }

  0 <= column < graph.columns.size and check >> graph.memory <= 1 and every place: Place {
    every bit: Bool {
      if place.column == column and is_in_silence(graph, place, bit, depth) {
        parity(window_of(place.state, bit, graph.memory) & check) == 0
      }
    }
  }
}

spec fn Checks.follow(self, graph: Graph, column: Int, depth: Int) -> Bool {
  (every top in 0..max_window {
    @by_top_bit[top] == 0 or follows(graph, column, @by_top_bit[top], depth)
  })
    and if @first_with_oldest_bit is some(check) {
      check & 1 == 1 and follows(graph, column, check, depth)
    }
}

spec fn all_follow(graph: Graph, checks: [Checks], waiting: [(Int, u32)], depth: Int) -> Bool {
  checks.size == graph.columns.size
    and (every column, each in checks { each.follow(graph, column, depth) })
    and every (column, check) in waiting { follows(graph, column, check, depth) }
}

spec fn Checks.size(self) -> Int {
  claim 0 <= result <= max_window

  @by_top_bit.count(check => check != 0)
}

spec fn filed_count(checks: [Checks]) -> Int {
  claim 0 <= result <= max_window * checks.size

  checks.sum(each => each.size())
}

spec fn Checks.is_full(self, memory: Int) -> Bool {
  memory < max_window and every top in 0..memory + 1 { @by_top_bit[top] != 0 }
}

spec fn Checks.allow(self, window: u32) -> Bool {
  every top in 0..max_window { parity(window & @by_top_bit[top]) == 0 }
}

// Tests that `rest` is `check` plus some of these checks, as far as a window can tell.
spec fn Checks.combine(self, check: u32, rest: u32) -> Bool {
  rest.bit_width() <= check.bit_width() and every window: u32 {
    if @allow(window) { parity(window & rest) == parity(window & check) }
  }
}

proof fn parities_add(window: u32, a: u32, b: u32) {
  claim parity(window & (a ^ b)) == (parity(window & a) + parity(window & b)) % 2
}

proof fn Checks.combine_more(self, check: u32, rest: u32, top: Int) {
  require @combine(check, rest), rest != 0, top == rest.bit_width() - 1
  claim @combine(check, rest ^ @by_top_bit[top])

  filed = @by_top_bit[top]
  prove every window: u32 {
    if @allow(window) { parity(window & (rest ^ filed)) == parity(window & check) }
  } by {
    parities_add(window, rest, filed)
  }
}

proof fn tap_follows(graph: Graph, column: Int, tap: u32) {
  require 0 <= column < graph.columns.size, graph.columns[column].has(tap)
  claim follows(graph, column, tap, 0)
}

proof fn silence_passes(graph: Graph, checks: Checks, place: Place, bit: Bool, depth: Int) {
  require checks.follow(graph, place.column, depth), is_in_silence(graph, place, bit, depth)
  claim checks.allow(window_of(place.state, bit, graph.memory))

  // Taking one check at a time makes the proof much quicker.
  prove every top in 0..max_window {
    parity(window_of(place.state, bit, graph.memory) & checks.by_top_bit[top]) == 0
  } by {
    if checks.by_top_bit[top] != 0 {
      passes_check(graph, place, bit, checks.by_top_bit[top], depth, depth)
    }
  }
}

proof fn combination_follows(
  graph: Graph,
  column: Int,
  checks: Checks,
  check: u32,
  rest: u32,
  depth: Int,
) {
  require checks.follow(graph, column, depth), follows(graph, column, check, depth)
  require checks.combine(check, rest)
  claim follows(graph, column, rest, depth)

  prove every place: Place {
    every bit: Bool {
      if place.column == column and is_in_silence(graph, place, bit, depth) {
        parity(window_of(place.state, bit, graph.memory) & rest) == 0
      }
    }
  } by {
    silence_passes(graph, checks, place, bit, depth)
  }
}

proof fn sum_follows(graph: Graph, column: Int, a: u32, b: u32, depth: Int) {
  require follows(graph, column, a, depth), follows(graph, column, b, depth)
  claim follows(graph, column, a ^ b, depth)

  prove every place: Place {
    every bit: Bool {
      if place.column == column and is_in_silence(graph, place, bit, depth) {
        parity(window_of(place.state, bit, graph.memory) & (a ^ b)) == 0
      }
    }
  } by {
    parities_add(window_of(place.state, bit, graph.memory), a, b)
  }
}

proof fn passes_check(graph: Graph, place: Place, bit: Bool, check: u32, depth: Int, deeper: Int) {
  require follows(graph, place.column, check, depth), depth <= deeper
  require is_in_silence(graph, place, bit, deeper)
  claim parity(window_of(place.state, bit, graph.memory) & check) == 0

  silence_shortens(graph, place, depth, deeper)
  silence_shortens(graph, graph.after(place, bit), depth, deeper)
}

proof fn follows_deeper(graph: Graph, column: Int, check: u32, depth: Int) {
  require follows(graph, column, check, depth)
  claim follows(graph, column, check, depth + 1)

  prove every place: Place {
    every bit: Bool {
      if place.column == column and is_in_silence(graph, place, bit, depth + 1) {
        parity(window_of(place.state, bit, graph.memory) & check) == 0
      }
    }
  } by {
    passes_check(graph, place, bit, check, depth, depth + 1)
  }
}

proof fn all_follow_deeper(graph: Graph, checks: [Checks], waiting: [(Int, u32)], depth: Int) {
  require all_follow(graph, checks, waiting, depth)
  claim all_follow(graph, checks, waiting, depth + 1)

  prove every column in 0..checks.size {
    every check: u32 {
      if follows(graph, column, check, depth) { follows(graph, column, check, depth + 1) }
    }
  } by {
    follows_deeper(graph, column, check, depth)
  }
}

// Two windows in a row share all but one bit each.
proof fn windows_overlap(window: u32, bit: Bool, memory: Memory, check: u32) {
  require check >> memory == 0
  claim parity(window_of(window >> 1, bit, memory) & check) == parity(window & (check <<% 1))
}

proof fn passes_before(graph: Graph, place: Place, bit: Bool, check: u32, depth: Int) {
  require follows(graph, graph.after(place, bit).column, check, depth), check >> graph.memory == 0
  require depth >= 0, is_in_silence(graph, place, bit, depth + 1)
  claim parity(window_of(place.state, bit, graph.memory) & (check <<% 1)) == 0

  next = graph.after(place, bit)
  next_bit = graph.weight(next, true) == 0 and silent_after(graph, graph.after(next, true), depth)
  silence_goes_on(graph, place, bit, depth + 1)
  silence_shortens(graph, next, depth, depth + 2)
  passes_check(graph, next, next_bit, check, depth, depth)
  windows_overlap(window_of(place.state, bit, graph.memory), next_bit, graph.memory, check)
}

proof fn follows_before(graph: Graph, column: Int, check: u32, depth: Int) {
  require follows(graph, column, check, depth), check >> graph.memory == 0, depth >= 0
  claim follows(graph, graph.column_before(column), check <<% 1, depth + 1)

  prove (check <<% 1) >> graph.memory <= 1
  prove every place: Place {
    every bit: Bool {
      if place.column == graph.column_before(column)
          and is_in_silence(graph, place, bit, depth + 1) {
        parity(window_of(place.state, bit, graph.memory) & (check <<% 1)) == 0
      }
    }
  } by {
    passes_before(graph, place, bit, check, depth)
  }
}

proof fn passes_after(graph: Graph, column: Int, place: Place, bit: Bool, check: u32, depth: Int) {
  require follows(graph, column, check, depth), check & 1 == 0
  require place.column == graph.column_after(column)
  require depth >= 0, is_in_silence(graph, place, bit, depth + 1)
  claim parity(window_of(place.state, bit, graph.memory) & (check >> 1)) == 0

  dropped =
    is_silent_into(graph, place, true) and silent_before(graph, graph.before(place, true), depth)
  back_then_forward(graph, place, dropped)
  silence_shortens(graph, place, depth, depth + 2)
  passes_check(
    graph,
    graph.before(place, dropped),
    graph.bit_into(place, dropped),
    check,
    depth,
    depth,
  )
  prove window_into(place.state, dropped) >> 1 == place.state
  prove (check >> 1) <<% 1 == check and (check >> 1) >> graph.memory == 0
  windows_overlap(window_into(place.state, dropped), bit, graph.memory, check >> 1)
}

proof fn follows_after(graph: Graph, column: Int, check: u32, depth: Int) {
  require follows(graph, column, check, depth), check & 1 == 0, depth >= 0
  claim follows(graph, graph.column_after(column), check >> 1, depth + 1)

  prove every place: Place {
    every bit: Bool {
      if place.column == graph.column_after(column)
          and is_in_silence(graph, place, bit, depth + 1) {
        parity(window_of(place.state, bit, graph.memory) & (check >> 1)) == 0
      }
    }
  } by {
    passes_after(graph, column, place, bit, check, depth)
  }
}

// A window's oldest 1 would fail the check that's filed under that bit.
proof fn oldest_one_fails(window: u32, check: u32, top: Int) {
  require window != 0, top == window.trailing_zeros(), check >> top == 1
  claim parity(window & check) == 1

  prove window & check == u32(1) << top
}

proof fn only_zeros_pass(graph: Graph, checks: [Checks], place: Place, bit: Bool) {
  require all_follow(graph, checks, [], filed_count(checks))
  require every each in checks { each.is_full(graph.memory) }
  require is_in_silence(graph, place, bit, max_window * graph.columns.size)
  claim place.state == 0 and not bit

  window = window_of(place.state, bit, graph.memory)
  if window != 0 {
    top = window.trailing_zeros()
    prove 0 <= top <= graph.memory
    check = checks[place.column].by_top_bit[top]
    passes_check(graph, place, bit, check, filed_count(checks), max_window * graph.columns.size)
    oldest_one_fails(window, check, top)
  }
}

proof fn full_checks_make_graph_safe(graph: Graph, checks: [Checks]) {
  require all_follow(graph, checks, [], filed_count(checks))
  require every each in checks { each.is_full(graph.memory) }
  claim is_safe_graph(graph)

  prove every place: Place {
    every bit: Bool {
      if is_in_silence(graph, place, bit, max_window * graph.columns.size) {
        place.state == 0 and not bit
      }
    }
  } by {
    only_zeros_pass(graph, checks, place, bit)
  }
}
