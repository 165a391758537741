// Gives the verdict on one code.
import ./code { Code }
import ./detours { Count, Detours }
import ./graph { Graph }
import ./runaway { Runaway }
import ./silence { is_safe, sound_graph_is_safe }

pub type Verdict = sound(Profile) | catastrophic(Runaway)

// The protection that a code gives.
pub type Profile {
  pub readonly code: Code,

  // The lightest detours. Their weight is the code's free distance.
  pub readonly closest: Count,

  // The weights after that, in order.
  pub readonly heavier: List<Count>,
  pub readonly example: List<Bool>,
}
  claim shows_distance(@code, @example, @closest.weight)

  // Only a Profile can be ranked, so a code that fails this can't be recommended.
  claim is_safe(@code)

// Tests that the message differs from all zeros in exactly `distance` sent bits. It has to leave
// the window clear, or more differences could follow.
pub fn shows_distance(code: Code, message: [Bool], distance: Int) -> Bool {
  some(last_one) = message.find_last_where(bit => bit) else return false
  message.size - last_one >= code.window and code.encode(message).count(bit => bit) == distance
}

// The number of weights to count, starting with the distance.
pub type WeightCount = Int where it >= 1, "must be at least 1"

// A catastrophic code's example goes on for long enough to show that its 1s keep coming.
fn silent_bits_shown(code: Code) -> Size { max(24, code.window + code.period()) }

// Counts exactly as many weights as it's asked to, or with none, those that `is_worth_counting`.
pub fn measure(code: Code, weights: WeightCount?) -> Verdict {
  claim if succeeds and result is :sound(profile) { profile.code == code }

  graph = Graph(code)
  if runaway.find(graph, silent_bits_shown(code)) is some(example) { return :catastrophic(example) }

  proof sound_graph_is_safe(code, graph)
  var detours = Detours(graph)
  closest = detours.next_nonzero_count()
  example = detours.lightest_message() else panic("a detour has been counted")
  if not shows_distance(code, example, closest.weight) {
    panic("the encoder disagrees with the state graph")
  }

  var heavier = List<Count>()
  while is_worth_counting(1 + heavier.size, weights, detours.next_cost()) {
    heavier.push(detours.next_count())
  }

  :sound(Profile { code, closest, heavier, example })
}

const usual_weights = 5
const max_usual_cost = 1 << 18

// For a long window at a high rate, each weight takes many times the memory of the last, and five
// could take hundreds of gigabytes. A ranking needs only the first, so by default it stops early.
fn is_worth_counting(counted: Int, asked: WeightCount?, next_cost: Int) -> Bool {
  if asked is some(weights) { return counted < weights }
  counted < usual_weights and next_cost <= max_usual_cost
}

pub fn Profile.spectrum(self) -> List<Count> { [@closest] + @heavier }
