import random
import ./code { Code }
import ./measure { shows_distance }
import ./model
import ./runaway

// A small room makes small codes costly.
test "giving up keeps to the room, and changes no count before it" (seed: u32) {
  var rng = random.new(seed)
  code = model.random_code(edit rng, 6)
  if model.is_catastrophic(code) { return }
  expected = model.detours_by_weight(code, 8)
  room = rng.below(200)
  var detours = Detours(Graph(code), CostLimits { room })
  start_size = detours.forward.size + detours.backward.size
  for weight in 1..=8 {
    found = detours.next_count_unless_costly()
    size = detours.forward.size + detours.backward.size
    expect size <= max(room + 2, start_size)
    count = found else {
      expect size > room
      return
    }

    expect (count.weight, (count.paths, count.wrong_bits)) == (weight, expected[weight])
  }
}

test "a count that looks costly isn't begun, but a request is always met" {
  graph = Graph(Code.parse("171,133"))
  var usual = Detours(graph)
  guess = min(usual.forward.next_cost(), usual.backward.next_cost())
  var within = Detours(graph, CostLimits { guess })
  expect within.next_count_unless_costly() is not none

  var over = Detours(graph, CostLimits { guess: guess - 1 })
  expect over.next_counts_until_costly(4).is_empty()
  expect over.forward == usual.forward and over.backward == usual.backward

  var asked = Detours(graph, CostLimits { guess: guess - 1 })
  expect asked.next_counts(12) == usual.next_counts_until_costly(12)
}

// Returns a code that sends each message bit as it is, and one parity for every few.
fn random_systematic_code(edit rng: random.Rng, window: Int, lone_bit: Int) -> Code {
  period = 2 + rng.below(7)
  parity = u32(rng.below(1 << window) | 1 | (1 << (window - 1)))
  schedule = [List.filled(period, true), List.filled_by(period, column => column == 0)]
  Code([u32(1 << lone_bit), parity], schedule) catch e { panic("{e.message}") }
}

test "whichever walk is taken, the counts are the model's and the example fits" (seed: u32) {
  var rng = random.new(seed)
  code = random_systematic_code(edit rng, 9, each(0, 8, rng.below(9)))
  var detours = Detours(Graph(code), CostLimits { room: rng.below(1000) })
  var found: List<(Int, Int)> = [(0, 0)]
  for _ in 0..3 {
    count = detours.next_count()
    found.push((count.paths, count.wrong_bits))
  }

  expect found == model.detours_by_weight(code, 3)
  distance = found.find_where(total => total.0 > 0) else return
  expect detours.lightest_message() is some(message) and shows_distance(code, message, distance)
}

test "the room changes no count, and the example still fits" (seed: u32) {
  var rng = random.new(seed)
  code = model.random_thin_code(edit rng, 1 + rng.below(14))
  if runaway.find(Graph(code), 0) is not none { return }
  var usual = Detours(Graph(code))
  var cramped = Detours(Graph(code), CostLimits { room: rng.below(100) })
  closest = cramped.next_nonzero_count()
  expect closest == usual.next_nonzero_count()
  expect cramped.lightest_message() is some(message)
    and shows_distance(code, message, closest.weight)
  expect cramped.next_count() == usual.next_count()
}

test "a long systematic code is walked from its cheap end alone" {
  (taps, frontiers) = each(("20000000000,36264051521", (3, 0)), ("1,21262405517", (0, 3)))
  var detours = Detours(Graph(Code.parse("{taps}/1111111,1000000")), CostLimits { room: 20_000 })
  closest = detours.next_nonzero_count()
  expect closest == Count { weight: 2, paths: 4, wrong_bits: 6 }
  expect (detours.forward.frontier, detours.backward.frontier) == frontiers
  expect detours.forward.size + detours.backward.size < 20_000
}
