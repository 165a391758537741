// The rule that says which of two codes of the same rate is better.
import ./code { Code }
import ./detours { Count }

// `closest` counts the lightest detours that start in `period` message bits.
pub data Score { closest: Count, period: Int, states: Int } where period >= 1

pub fn Score.new(code: Code, closest: Count) -> Score {
  Score { closest, period: code.period(), states: code.states() }
}

// The greater distance wins, then fewer closest paths, then the smaller decoder, and then fewer
// wrong bits. Counts are compared per message bit, by cross-multiplying.
pub fn Score.beats(self, other: Score) -> Bool {
  claim result == @is_ahead_of(other)

  if @closest.weight != other.closest.weight { return @closest.weight > other.closest.weight }

  own_paths = i128(@closest.paths) * other.period
  other_paths = i128(other.closest.paths) * @period
  if own_paths != other_paths { return own_paths < other_paths }
  if @states != other.states { return @states < other.states }

  i128(@closest.wrong_bits) * other.period < i128(other.closest.wrong_bits) * @period
}

// The same rule, as claims use it.
pub spec fn Score.is_ahead_of(self, other: Score) -> Bool {
  opaque
  more_paths = @closest.paths * other.period - other.closest.paths * @period
  more_errors = @closest.wrong_bits * other.period - other.closest.wrong_bits * @period
  (-@closest.weight, more_paths, @states, more_errors) < (-other.closest.weight, 0, other.states, 0)
}

pub spec fn is_in_line(a: Score, b: Score, c: Score) -> Bool {
  not (a.is_ahead_of(b) and b.is_ahead_of(a))
    and (not a.is_ahead_of(c) or a.is_ahead_of(b) or b.is_ahead_of(c))
}

// The rule never goes in a circle, so a list has a best code, whatever order it's given in.
pub proof fn is_an_order(a: Score, b: Score, c: Score) { claim is_in_line(a, b, c) }
