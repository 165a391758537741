import random
import ./code { Rate }
import ./measure { measure }

fn closest(weight: Int, paths: Int) -> Count { Count { weight, paths, wrong_bits: paths } }

test "a probe weighs what the encoder sends" (seed: u32) {
  var rng = random.new(seed)
  window = 1 + rng.below(32)
  period = 1 + rng.below(21)
  taps = List.filled_by(3, _ => u32(rng.below(1 << window) | (1 << (window - 1)) | 1))
  schedule = u64(1 + rng.below((1 << min(62, 3 * period)) - 1))
  family = Family(:given(taps), Rate { message: period, sent: period })

  // Some of these are just too long for a word, and those are never used.
  size = 1 + rng.below(66 - window)
  bits = List.filled_by(size, at => at == 0 or at == size - 1 or rng.below(2) == 1)
  message = List.filled(rng.below(period), false) + bits + List.filled(window - 1, false)
  weight = family.code(taps, schedule).encode(message).count(bit => bit)

  var screen = Screen(family)
  screen.use_schedule(schedule)
  screen.learn(message, window)
  expect not screen.rules_out(taps, closest(weight, 1))
  expect screen.rules_out(taps, closest(weight + 1, 1)) == (size + window - 1 <= 64)
}

test "a tie rules a code out only if it has more closest paths" {
  var screen = Screen(Family(:given([7, 4]), Rate { message: 1, sent: 2 }))
  screen.use_schedule(0b11)

  // These are the code's two detours of weight 4.
  screen.learn([true, false, false], 3)
  screen.learn([true, false, false], 3)
  expect not screen.rules_out([7, 4], closest(4, 1))
  screen.learn([true, true, false, false], 3)
  expect screen.rules_out([7, 4], closest(4, 1))
  expect not screen.rules_out([7, 4], closest(4, 2))
}

// The code being screened has just the champion's count, which is the nearest that it can come to
// being ruled out. The probes come from itself and its neighbors, as they do in a search.
test "a code that matches the champion is never ruled out" (seed: u32) {
  var rng = random.new(seed)
  window = 1 + rng.below(10)
  period = 1 + rng.below(6)
  family = Family(:any_of(2, window), Rate { message: period, sent: period + 1 })
  var screen = Screen(family)
  for _ in 0..12 {
    taps = List.filled_by(2, _ => u32(rng.below(1 << window) | (1 << (window - 1)) | 1))
    var schedule: u64 = 0
    while schedule.count_ones() <= period { schedule |= u64(1) << rng.below(2 * period) }
    :safe(profile) = measure(family.code(taps, schedule), 1) else continue
    screen.use_schedule(schedule)
    screen.learn(profile.example, window)
    expect not screen.rules_out(taps, profile.closest)
  }
}
