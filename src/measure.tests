import random
import ./code { parse_bits }
import ./layer { TooManyPaths }
import ./model

pub fn profile_of(notation: Str, weights: WeightCount) -> Profile {
  :safe(profile) = measure(Code.parse(notation), weights) else panic("it's catastrophic")
  profile
}

// Returns the distance, and the paths and the wrong bits at each weight.
fn spectrum_of(notation: Str, weights: WeightCount) -> (Int, List<Int>, List<Int>) {
  spectrum = profile_of(notation, weights).spectrum()
  (spectrum[0].weight, spectrum.map(count => count.paths), spectrum.map(count => count.wrong_bits))
}

test "well-known codes have their published spectra" {
  expect spectrum_of("7,5", 5) == (5, [1, 2, 4, 8, 16], [1, 4, 12, 32, 80])
  expect spectrum_of("23,35", 5) == (7, [2, 3, 4, 16, 37], [4, 12, 20, 72, 225])
  expect spectrum_of("171,133", 5) == (10, [11, 0, 38, 0, 193], [36, 0, 211, 0, 1404])
  expect spectrum_of("561,753", 5) == (12, [11, 0, 50, 0, 286], [33, 0, 281, 0, 2179])
}

test "the punctured codes of 802.11 have their published spectra" {
  expect spectrum_of("133,171/11,10", 4) == (6, [1, 16, 48, 158], [3, 70, 285, 1276])
  expect spectrum_of("133,171/110,101", 4) == (5, [8, 31, 160, 892], [42, 201, 1492, 10_469])
  expect spectrum_of("133,171/11010,10101", 3) == (4, [14, 69, 654], [92, 528, 8694])
}

test "a code with no memory has one detour" {
  expect spectrum_of("1,1,1", 3) == (3, [1, 0, 0], [1, 0, 0])
}

test "the longest window works" {
  expect spectrum_of("20000000000,20000000001", 1) == (3, [1], [1])
}

test "a catastrophic code has no distance" {
  expect measure(Code.parse(each("6,5", "1,1/10,10")), 1) is :catastrophic(_)
}

test "counts are exact for as long as they fit, and then it fails" {
  expect profile_of("7,5", 56).heavier.last()
    == Count { weight: 60, paths: 1 << 55, wrong_bits: 56 * (1 << 55) }
  expect measure(Code.parse("7,5"), 70) fails TooManyPaths {}
}

test "the check on an example rejects a wrong weight, a cut-off message and one with no 1s" {
  code = Code.parse("7,5")
  expect shows_distance(code, [true, false, false], 5)
  expect not shows_distance(code, [true, false, false], each(4, 6))
  expect not shows_distance(code, [true, false], 3)
  expect not shows_distance(code, [false, false, false], 0)
}

fn example_of(lead_in: Str, silent: Str) -> Runaway {
  Runaway { lead_in: lead_in.bytes.map(c => c == '1'), silent: silent.bytes.map(c => c == '1') }
}

test "the check on a catastrophic example rejects one that's loud, short or has no deep 1" {
  code = Code.parse("6,5")
  expect shows_catastrophe(code, example_of("11", "1".repeat(65)))
  expect not shows_catastrophe(code, example_of("11", "1".repeat(64)))
  expect not shows_catastrophe(code, example_of("1", "1".repeat(65)))
  expect not shows_catastrophe(code, example_of("11", "1".repeat(65) + "0"))
  expect not shows_catastrophe(code, example_of("100", "0".repeat(65)))

  // A safe code can send nothing for a 1, but not for long.
  expect is_silent(Code.parse("7,5"), example_of("10", "1"))
  expect not shows_catastrophe(Code.parse("7,5"), example_of("10", "1"))
}

test "it agrees with the model at every weight" (seed: u32) {
  var rng = random.new(seed)
  for _ in 0..5 {
    code = model.random_code(edit rng, 6)
    :safe(profile) = measure(code, 4) else {
      expect model.is_catastrophic(code)
      continue
    }

    distance = profile.closest.weight
    found = profile.spectrum().map(count => (count.paths, count.wrong_bits))
    expect List.filled(distance, (0, 0)) + found == model.detours_by_weight(code, distance + 3)
  }
}

test "it agrees with the model on longer windows and schedules" (seed: u32) {
  var rng = random.new(seed)
  code = model.random_thin_code(edit rng, 7 + rng.below(2))
  :safe(profile) = measure(code, 1) else {
    expect model.is_catastrophic(code)
    return
  }

  expect not model.is_catastrophic(code)
  Count { weight, paths, wrong_bits } = profile.closest
  expect List.filled(weight, (0, 0)) + [(paths, wrong_bits)]
    == model.detours_by_weight(code, weight)
}

// The counts are proved, but finding the example isn't, and `measure` panics on a wrong one.
test "a longer code has an example that the encoder confirms" (seed: u32) {
  var rng = random.new(seed)
  for _ in 0..4 {
    code = model.random_thin_code(edit rng, 1 + rng.below(20))
    match measure(code, 1) {
      :safe(profile) =>
        expect code.encode(profile.example).count(bit => bit) == profile.closest.weight
      :catastrophic(example) => expect example.silent.size == silent_bits_shown(code)
    }
  }
}

// This asks the encoder alone, with no notion of a state or a detour.
test "no short message is closer than the distance" (seed: u32) {
  var rng = random.new(seed)
  code = model.random_code(edit rng, 6)
  :safe(profile) = measure(code, 1) else return
  for number in 1..256 {
    bits = parse_bits(number.to_radix(2, 8)) else panic("those are bits")
    sent = code.encode(bits + List.filled(code.window, false))
    expect sent.count(bit => bit) >= profile.closest.weight
  }
}

test "a catastrophic code's example shows a silent 1, however long the schedule" {
  row = "1".repeat(99) + "0"
  :catastrophic(example) = measure(Code.parse("1,1/{row},{row}"), 1) else panic("it loses a bit")
  expect example.silent.has(true)
}

// The model can't reach these windows. Rewriting the code moves the place where the two walks meet.
test "a longer code's counts double when it's mirrored and its schedule is written twice" (
  seed: u32,
) {
  var rng = random.new(seed)
  code = model.random_code(edit rng, 14)
  :safe(profile) = measure(code, 2) else return
  rewritten = model.mirrored(Code(code.taps, code.schedule.map(row => row + row)))
  expect profile_of(rewritten.notation(), 2).spectrum() == profile.spectrum().map(count => {
    Count { ..count, paths: 2 * count.paths, wrong_bits: 2 * count.wrong_bits }
  })
}

test "by default it counts five weights" {
  expect measure(Code.parse("171,133"), none) is :safe(profile) and profile.spectrum().size == 5
}

test "a code with fewer weights counted isn't like one with more" {
  expect profile_of("7,5", 3).likeness() == profile_of("5,7", 3).likeness()
  expect profile_of("7,5", 3).likeness() != profile_of("5,7", 4).likeness()
}
