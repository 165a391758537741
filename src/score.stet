// The rule that says which of two codes of the same rate is better.
import ./code { Code }
import ./detours { Count }

// `closest` counts the lightest detours that start in `period` message bits.
pub data Score { closest: Count, period: Int, states: Int } where period >= 1

pub fn Score.new(code: Code, closest: Count) -> Score {
  Score { closest, period: code.period(), states: code.states() }
}

// The greater distance wins, then fewer closest paths, then the smaller decoder, and then fewer
// wrong bits. Counts are compared per message bit, by cross-multiplying.
pub fn Score.beats(self, other: Score) -> Bool {
  if @closest.weight != other.closest.weight { return @closest.weight > other.closest.weight }

  own_paths = i128(@closest.paths) * other.period
  other_paths = i128(other.closest.paths) * @period
  if own_paths != other_paths { return own_paths < other_paths }
  if @states != other.states { return @states < other.states }

  i128(@closest.wrong_bits) * other.period < i128(other.closest.wrong_bits) * @period
}
