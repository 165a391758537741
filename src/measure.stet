// Gives the verdict on one code.
import ./census {
  graph_counts_are_exact, is_exact, is_forgotten, lightest_detour_is_closest, none_is_closer,
}
import ./code { Code }
import ./detours { Count, Detours }
import ./graph { Graph }
import ./runaway { Runaway }
import ./silence { hidden_one_is_unsafe, is_safe, is_safe_graph, reach, safe_graph_makes_code_safe }

pub type Verdict = safe(Profile) | catastrophic(Runaway)

// The protection that a code gives.
pub type Profile {
  pub readonly code: Code,

  // The lightest detours. Their weight is the code's free distance.
  pub readonly closest: Count,

  // The weights after that, in order.
  pub readonly heavier: List<Count>,
  pub readonly example: List<Bool>,
}
  claim is_at_distance(@code, @example, @closest.weight)
  claim none_is_closer(@code, @closest.weight)

  claim every count in [@closest] + @heavier {
    is_exact(@code, count.weight, count.paths, count.wrong_bits)
  }
  claim every index, count in @heavier { count.weight == @closest.weight + 1 + index }

  // Only a Profile can be ranked, so a code that fails this can't be recommended.
  claim is_safe(@code)

// Tests that the message differs from all zeros in exactly `distance` sent bits. It has to leave
// the window clear, or more differences could follow.
pub fn shows_distance(code: Code, message: [Bool], distance: Int) -> Bool {
  claim result == is_at_distance(code, message, distance)

  some(last_one) = message.find_last_where(bit => bit) else return false
  message.size - last_one >= code.window and code.encode(message).count(bit => bit) == distance
}

pub spec fn is_at_distance(code: Code, message: [Bool], distance: Int) -> Bool {
  message.has(true) and is_forgotten(code, message) and code.ones_sent(message) == distance
}

// Tests that the example has a 1 deeper in its silence than a safe code allows. A shorter silence
// would show nothing, since safe codes have those too.
fn shows_catastrophe(code: Code, example: Runaway) -> Bool {
  claim if result { not is_safe(code) }

  steps = reach(code)
  if example.silent.size <= 2 * steps or not is_silent(code, example) { return false }
  at = example.silent[steps..example.silent.size - steps].find(true) else return false
  proof {
    message = example.lead_in + example.silent
    hidden_one_is_unsafe(code, message, example.lead_in.size, example.lead_in.size + steps + at)
  }

  true
}

// Tests that the encoder sends no 1s after the lead-in, though the message still has some.
fn is_silent(code: Code, example: Runaway) -> Bool {
  claim result == stays_silent(code, example)

  example.silent.has(true)
    and code.encode(example.lead_in + example.silent).count(bit => bit)
      == code.encode(example.lead_in).count(bit => bit)
}

pub spec fn stays_silent(code: Code, example: Runaway) -> Bool {
  example.silent.has(true)
    and code.ones_sent(example.lead_in + example.silent) == code.ones_sent(example.lead_in)
}

// The number of weights to count, starting with the distance.
pub type WeightCount = Int where it >= 1, "must be at least 1"

// A ranking needs only the first weight, so by default the count stops short of one that's costly.
// `CostLimits` in detours.stet says when that is.
const usual_weights = 5

// A catastrophic code's example goes on for long enough to show that its 1s keep coming.
fn silent_bits_shown(code: Code) -> Size { max(24, code.window + code.period()) }

// Counts exactly as many weights as it's asked to, or with none, the usual ones that aren't costly.
pub fn measure(code: Code, weights: WeightCount?) -> Verdict {
  claim if succeeds {
    match result {
      :safe(profile) => profile.code == code
      :catastrophic(example) => not is_safe(code) and stays_silent(code, example)
    }
  }

  claim if succeeds and result is :safe(profile) and weights is some(asked) {
    1 + profile.heavier.size == asked
  }

  graph = Graph(code)
  if find_catastrophe(code, graph) is some(example) { return :catastrophic(example) }
  :safe(Profile(code, graph, weights))
}

// Returns an example that the encoder has confirmed, or none if the code isn't catastrophic.
fn find_catastrophe(code: Code, graph: Graph) -> Runaway? {
  claim if result is some(example) {
    not is_safe(code) and stays_silent(code, example)
  } else {
    is_safe_graph(graph)
  }

  shown = silent_bits_shown(code)
  long = try runaway.find(graph, 2 * reach(code) + shown)
  example = Runaway { lead_in: long.lead_in, silent: long.silent.first_items(shown) }
  if not (shows_catastrophe(code, long) and is_silent(code, example)) {
    panic("the encoder disagrees with the test for catastrophe")
  }

  example
}

fn Profile.new(code: Code, take graph: Graph, weights: WeightCount?) -> Profile {
  proved require graph.is_of(code) and is_safe_graph(graph)
  claim if succeeds { result.code == code }
  claim if succeeds and weights is some(asked) { 1 + result.heavier.size == asked }

  proof safe_graph_makes_code_safe(code, graph)
  spec walked = graph
  var detours = Detours(graph)
  closest = detours.next_nonzero_count()
  proof lightest_detour_is_closest(code, walked, closest.weight)
  example = detours.lightest_message() else panic("a detour has been counted")
  if not shows_distance(code, example, closest.weight) {
    panic("the encoder disagrees with the state graph")
  }

  heavier = if weights is some(asked) {
    detours.next_counts(asked - 1)
  } else {
    detours.next_counts_until_costly(usual_weights - 1)
  }

  prove every count in [closest] + heavier {
    is_exact(code, count.weight, count.paths, count.wrong_bits)
  } by {
    graph_counts_are_exact(code, walked, count.weight)
  }

  Profile { code, closest, heavier, example }
}

pub fn Profile.spectrum(self) -> List<Count> { [@closest] + @heavier }

// Two codes of one rate are alike if they have all of this in common.
pub data Likeness { states: Int, period: Int, closest: Count, heavier: List<Count> }

pub fn Profile.likeness(self) -> Likeness {
  Likeness { states: @code.states(), period: @code.period(), closest: @closest, heavier: @heavier }
}
