import random
import ./code { Rate }
import ./family { Taps, parse_rate }
import ./measure { measure }
import ./model

fn best_score(take taps: Taps, rate: Str) -> Score? {
  best(Family(taps, parse_rate(rate))).map(champion => champion.score)
}

// Measures every choice of taps with every schedule, with no symmetries or shortcuts.
fn best_by_brute_force(choices: [List<u32>], rate: Rate) -> Score? {
  var found: Score? = none
  for taps in choices {
    for bits in 0..1 << (taps.size * rate.message) {
      if bits.count_ones() != rate.sent { continue }
      schedule = List.filled_by(taps.size, row => {
        List.filled_by(rate.message, column => (bits >> (row * rate.message + column)) & 1 == 1)
      })

      code = Code(taps, schedule)
      :safe(profile) = measure(code, 1) else continue
      score = Score(code, profile.closest)
      if found is some(held) and not score.beats(held) { continue }
      found = score
    }
  }

  found
}

fn all_taps(outputs: Int, window: Int) -> List<List<u32>> {
  patterns = 1 << window
  all = List.filled_by(patterns.pow(outputs), number => {
    List.filled_by(outputs, place => u32(number / patterns.pow(place) % patterns))
  })

  all.filter(taps => {
    not taps.has(0) and taps.any(tap => tap % 2 == 1) and taps.any(tap => tap >= patterns / 2)
  })
}

test "the search misses no better taps" {
  (outputs, window, rate) = each(
    (1, 1, "1/1"),
    (1, 3, "1/1"),
    (2, 1, "2/3"),
    (2, 2, "1/2"),
    (2, 5, "1/2"),
    (2, 4, "2/3"),
    (2, 3, "3/4"),
    (2, 3, "3/5"),
    (3, 3, "1/3"),
    (3, 2, "2/4"),
  )

  expect best_score(:any_of(outputs, window), rate)
    == best_by_brute_force(all_taps(outputs, window), parse_rate(rate))
}

test "the search misses no better schedule" {
  taps = Code.parse(each("171,133", "5,7", "6,5", "13,15,17")).taps
  rate = each("1/2", "2/3", "3/4", "3/5")
  expect best_score(:given(taps), rate) == best_by_brute_force([taps], parse_rate(rate))
}

fn score_of(code: Code) -> Score? {
  :safe(profile) = measure(code, 1) else return none
  Score(code, profile.closest)
}

// The family leaves codes out on these grounds.
test "reordering, rotating or mirroring a code doesn't change its score" (seed: u32) {
  var rng = random.new(seed)
  code = model.random_thin_code(edit rng, 1 + rng.below(14))
  var order = List.filled_by(code.taps.size, output => output)
  rng.shuffle(edit order)
  turn = rng.below(code.period())
  score = score_of(code)
  expect score_of(Code(order.map(at => code.taps[at]), order.map(at => code.schedule[at]))) == score
  expect score_of(model.turned(code, turn)) == score
  expect score_of(model.mirrored(code)) == score
}

test "the workers and their screens pick the first of the best codes that are listed" {
  (outputs, window, rate) =
    each((2, 6, "1/2"), (2, 5, "2/3"), (2, 3, "4/5"), (2, 3, "4/6"), (3, 4, "1/3"), (3, 2, "3/7"))
  family = Family(:any_of(outputs, window), parse_rate(rate))
  var first: Champion? = none
  family.each_run(run => family.each_member(run, taps => {
    code = family.code(taps, run.schedule)
    score = score_of(code) else return
    if first is some(held) and not score.beats(held.score) { return }
    first = Champion { code, score }
  }))

  expect first is not none and best(family) == first
}

test "the best distances are the published ones" {
  for index, distance in [2, 3, 5, 6, 7, 8, 10, 10] {
    expect best_score(:any_of(2, index + 1), "1/2")?.closest.weight == distance
  }

  expect best_score(:any_of(3, 4), "1/3")?.closest.weight == 10
  expect best_score(:given([0o171, 0o133]), "5/6")?.closest.weight == 4
}
