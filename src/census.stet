// What it means for a distance and a count of detours to be exact. Nothing here runs, so both are
// defined by trying every message on the encoder.
part proofs/census

import ./code { Code, max_window }
import ./graph { Graph, Place, edge_is_sent, place_holds_end, zeros_are_silent }
import ./silence { is_in_silence, is_safe_graph, silence_goes_on, silent_after, silent_before }

// Tests that every message with a 1 differs from all zeros in at least this many sent bits, once it
// has cleared the window.
pub spec fn none_is_closer(code: Code, distance: Int) -> Bool {
  opaque
  every message: List<Bool> {
    if message.has(true) and is_forgotten(code, message) { code.ones_sent(message) >= distance }
  }
}

// What to add up: 1 for each detour, or the 1s in its message.
pub type Tally = paths | wrong_bits

pub spec data Steps { count: Int }

// Tests that the numbers are right, for any limit on a detour's length that's long enough.
pub spec fn is_exact(code: Code, weight: Int, paths: Int, wrong_bits: Int) -> Bool {
  opaque
  every limit: Steps {
    if limit.count >= long_enough(code.period(), weight) {
      paths == detours(code, weight, limit.count, :paths)
        and wrong_bits == detours(code, weight, limit.count, :wrong_bits)
    }
  }
}

// Any length would do here. A safe code's detours of this weight are all shorter.
pub spec fn long_enough(period: Int, weight: Int) -> Int { (weight + 1) * longest_silence(period) }

pub spec fn longest_silence(period: Int) -> Int { 2 * max_window * period + 1 }

// Tallies the detours that start in the schedule's first period, and end within `limit` more bits.
pub spec fn detours(code: Code, weight: Int, limit: Int, tally: Tally) -> Int {
  range_list(0, code.period())
    .sum(delay => endings(code, zeros(delay) + [true], weight, limit, tally))
}

// Tallies the ways to go on from this message until the encoder remembers no 1s, with just `weight`
// 1s sent in all.
pub spec fn endings(code: Code, message: [Bool], weight: Int, limit: Int, tally: Tally) -> Int {
  decreases limit

  if is_forgotten(code, message) {
    if code.ones_sent(message) != weight { return 0 }
    return if tally is :paths { 1 } else { message.count(bit => bit) }
  }

  if limit <= 0 { return 0 }
  endings(code, message + [false], weight, limit - 1, tally)
    + endings(code, message + [true], weight, limit - 1, tally)
}

// Tests that the message ends with the zeros that clear the window.
pub spec fn is_forgotten(code: Code, message: [Bool]) -> Bool {
  every time in max(message.size - (code.window - 1), 0)..message.size { not message[time] }
}

pub spec fn zeros(count: Int) -> [Bool] {
  claim result.size == max(count, 0) and every bit in result { not bit }

  if count <= 0 { [] } else { zeros(count - 1) + [false] }
}
