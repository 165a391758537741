import random
import ./code { Code, bits_text }
import ./model
import ./silence { reach }

fn is_catastrophic(notation: Str) -> Bool { find(Graph(Code.parse(notation)), 0) is not none }

test "taps with a common factor are catastrophic" {
  expect is_catastrophic(each("6,5", "3", "7,7", "11,7"))
  expect not is_catastrophic(each("7,5", "171,133", "1", "1,1", "2,1"))
}

test "a schedule can make a good code catastrophic" {
  expect not is_catastrophic("171,133/110,101")
  expect is_catastrophic("7,5/1,0")

  // These lose a message bit altogether, with no loop that stays off the all-zero path.
  expect is_catastrophic(each("1,1/10,10", "2,1/10,01", "7,5/100,100"))
}

test "a silent loop of two billion steps is found at once" {
  expect is_catastrophic("20000000011,20000000011")
  expect not is_catastrophic("36264051521,34430236107")
}

test "the example for 6,5 is a run of 1s" {
  example = find(Graph(Code.parse("6,5")), 5) else panic("6,5 is catastrophic")
  expect bits_text(example.lead_in) == "111" and bits_text(example.silent) == "11111"
}

test "it agrees with the model, and its example stays silent without settling" (seed: u32) {
  var rng = random.new(seed)
  for _ in 0..10 {
    code = model.random_code(edit rng, 5)
    found = find(Graph(code), 100)
    expect (found is not none) == model.is_catastrophic(code)
    example = found else continue
    lead_in_size = code.encode(example.lead_in).size
    expect not code.encode(example.lead_in + example.silent)[lead_in_size..].has(true)
    expect example.silent.last_items(code.window + code.period()).has(true)
  }
}

// Treats the bits as a polynomial's coefficients, modulo 2.
fn common_factor(a: u32, b: u32) -> u32 {
  if b == 0 { return a }
  if a < b { return common_factor(b, a) }
  common_factor(a ^ (b << (a.bit_width() - b.bit_width())), b)
}

// This is Massey and Sain's test, which reaches windows that are too long for the model.
test "with no schedule, a code is catastrophic just when its taps share a factor" (seed: u32) {
  var rng = random.new(seed)
  for window in 1..=max_window {
    a = u32(rng.below(1 << window) | 1)
    b = u32(rng.below(1 << window) | (1 << (window - 1)))
    expect is_catastrophic("{a.to_radix(8)},{b.to_radix(8)}") == (common_factor(a, b) != 1)
  }
}

// The model can't reach these windows. It's proved that a code which passes is safe, so the encoder
// only has to confirm the rest.
test "with a schedule and any window, an example stays silent and its 1s keep coming" (seed: u32) {
  var rng = random.new(seed), rejected = 0
  for window in 1..=max_window {
    for _ in 0..3 {
      code = model.random_thin_code(edit rng, window)
      example = find(Graph(code), 3 * reach(code)) else continue
      rejected += 1
      lead_in_size = code.encode(example.lead_in).size
      expect not code.encode(example.lead_in + example.silent)[lead_in_size..].has(true)
      gap = code.window + code.period()
      expect example.silent.chunks(gap).all(bits => bits.size < gap or bits.has(true))
    }
  }

  expect 0 < rejected < 3 * max_window
}

test "a factor that the taps share is catastrophic under any schedule" (seed: u32) {
  var rng = random.new(seed)
  for window in 2..=max_window {
    degree = 1 + rng.below(window - 1)
    factor = rng.below(1 << degree) | (1 << degree) | 1
    base = model.random_thin_code(edit rng, window - degree)
    taps = base.taps.map(tap => {
      var product: u32 = 0
      for bit in 0..=degree {
        if (factor >> bit) & 1 == 1 { product ^= tap << bit }
      }

      product
    })

    expect find(Graph(Code(taps, base.schedule)), 0) is not none
  }
}
