// Writes all that a search prints.
import ./code { taps_text }
import ./comparison { Comparison }

// `catastrophic_taps` has each --taps that gave no winner.
pub fn text(catastrophic_taps: [List<u32>], winners: Comparison) -> Text {
  // This carries the claims on a comparison's text through to what's printed.
  claim if not winners.standings.is_empty() {
    result == "{opening(catastrophic_taps)}{winners.text(is_brief: false)}{closing(winners)}"
  }

  if winners.standings.is_empty() { return "Every code in that family is catastrophic.\n" }
  "{opening(catastrophic_taps)}{winners.text(is_brief: false)}{closing(winners)}"
}

fn opening(catastrophic_taps: [List<u32>]) -> Text {
  if catastrophic_taps.is_empty() { return "" }
  lines =
    catastrophic_taps.map(taps => "Every code with the taps {taps_text(taps)} is catastrophic.\n")
  "{lines.join("")}\n"
}

// The winners were chosen by rank, and not by what they need.
fn closing(winners: Comparison) -> Text {
  if not winners.says_what_is_enough() { return "" }
  "Only the codes listed have a budget, and another in the family may need less\n"
}
