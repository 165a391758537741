// Finds out whether a code is catastrophic.
//
// Call a step silent if it sends no 1s. A code is catastrophic if a message with endless 1s can be
// silent from some point on: a few channel errors then make it look just like the all-zero message.
//
// Walking the graph to look for a silent loop would visit every state. But the code is linear, so
// the windows that can occur on an endless silent path are those that pass a set of parity checks.
// The checks start as the taps, and spread to the neighboring columns until nothing is new. With no
// schedule, this comes to Euclid's algorithm on the taps.
part proofs/runaway

import ./code { max_window }
import ./graph { Graph, Memory, Place, back_then_forward, parity, window_into, window_of }
import ./silence {
  is_in_silence, is_silent_into, is_safe_graph, silence_goes_on, silence_shortens, silent_after,
  silent_before,
}

// The start of an endless message that never settles to zeros. Only the lead-in sends any 1s.
pub data Runaway { lead_in: List<Bool>, silent: List<Bool> }

// Returns none if the code isn't catastrophic. Otherwise the example has `silent_size` silent bits.
pub fn find(graph: Graph, silent_size: Size) -> Runaway? {
  claim if result is none { is_safe_graph(graph) }

  checks = spread_checks(graph)
  proof if checks.all(each => each.is_full(graph.memory)) {
    full_checks_make_graph_safe(graph, checks)
  }

  var column = try checks.find_where(each => each.free_bit(graph.memory) is not none)
  oldest = try checks[column].free_bit(graph.memory)

  // Build a window that passes. A check can always be met by choosing its top bit.
  var window = u32(1) << oldest, lead_in: List<Bool> = [true]
  for bit in oldest + 1..=graph.memory {
    is_set = parity(window & checks[column].by_top_bit[bit]) == 1
    if is_set { window |= u32(1) << bit }
    lead_in.push(is_set)
  }

  lead_in = graph.delayed(lead_in, column + 1 - lead_in.size)

  // A window that passes always has a successor that passes. Taking a 1 wherever there's a choice
  // keeps the message from settling to zeros.
  var silent = List<Bool>()
  for _ in 0..silent_size {
    column = graph.column_after(column)
    with_one = (window >> 1) | (u32(1) << graph.memory)
    is_set = checks[column].passes(with_one)
    window = if is_set { with_one } else { window >> 1 }
    silent.push(is_set)
  }

  Runaway { lead_in, silent }
}

// Returns, for each column, all that a window there must pass to be on a path that's silent forever
// in both directions.
fn spread_checks(graph: Graph) -> List<Checks> {
  claim all_follow(graph, result, [], filed_count(result))

  var checks = List.filled(graph.columns.size, Checks {}), waiting = List<(Int, u32)>()
  for column, taps in graph.columns {
    for tap in taps {
      proof tap_follows(graph, column, tap)
      waiting.push((column, tap))
    }
  }

  while waiting.pop() is some((column, proposed)) {
    invariant all_follow(graph, checks, waiting, filed_count(checks))

    spec known = checks
    spec depth = filed_count(checks)
    prove follows(graph, column, proposed, depth)
    edit here = checks[column]
    check = here.add(proposed) else continue
    proof {
      combination_follows(graph, column, known[column], proposed, check, depth)
      all_follow_deeper(graph, known, waiting, depth)
      follows_deeper(graph, column, check, depth)
    }

    // A check that ignores the newest bit also applies to the window before.
    if check >> graph.memory == 0 {
      proof follows_before(graph, column, check, depth)
      waiting.push((graph.column_before(column), check << 1))
    }

    // One that ignores the oldest bit applies to the window after. So does the sum of two that
    // both look at it.
    if check & 1 == 0 {
      proof follows_after(graph, column, check, depth)
      waiting.push((graph.column_after(column), check >> 1))
    } else if here.first_with_oldest_bit is some(other) {
      proof {
        sum_follows(graph, column, check, other, depth)
        follows_after(graph, column, check ^ other, depth)
      }

      waiting.push((graph.column_after(column), (check ^ other) >> 1))
    } else {
      here.first_with_oldest_bit = check
    }

    prove filed_count(checks) == depth + 1
    prove checks[column].follow(graph, column, depth + 1)
  }

  checks
}

// Independent parity checks on a window, each filed under its top bit. An empty place holds 0.
type Checks { by_top_bit: [u32; max_window] = [0; max_window], first_with_oldest_bit: u32? = none }
  claim every top in 0..max_window { @by_top_bit[top] == 0 or @by_top_bit[top] >> top == 1 }

// Returns the check as it was filed, or none if it follows from those that are already here.
fn Checks.add(edit self, check: u32) -> u32? {
  claim @first_with_oldest_bit == old @first_with_oldest_bit
  claim if result is some(filed) {
    (old self).combine(check, filed)
      and @size() == (old self).size() + 1
      and every top in 0..max_window {
        @by_top_bit[top] == old @by_top_bit[top] or @by_top_bit[top] == filed
      }
  } else {
    self == old self
  }

  var rest = check
  while rest != 0 {
    // Adding a filed check changes nothing for a window that passes it.
    invariant self == old self and @combine(check, rest)

    proof @combine_more(check, rest, rest.bit_width() - 1)
    edit filed = @by_top_bit[rest.bit_width() - 1]
    if filed == 0 {
      filed = rest
      return rest
    }

    rest ^= filed
  }

  none
}

fn Checks.passes(self, window: u32) -> Bool {
  @by_top_bit.all(check => parity(window & check) == 0)
}

// Returns the oldest bit that the checks leave free, or none if only a window of zeros passes.
fn Checks.free_bit(self, memory: Int) -> Int? {
  claim if result is none { @is_full(memory) }

  @by_top_bit[..memory + 1].find(0)
}
