import random
import ./model

fn sum_of(notation: Str, y: F64) -> F64 { Transfer(Code.parse(notation)).errors_per_bit(y, 1e15) }

// The reference rounds too, so it may be a hair too high.
fn is_just_above(found: F64, reference: F64) -> Bool {
  reference * (1.0 - 1e-12) <= found <= reference * (1.0 + 1e-7)
}

test "7,5 has its textbook sum, however slowly that converges" {
  x = each(0.001, 0.2, 0.49, 0.4999)
  expect is_just_above(sum_of("7,5", -x.ln()), x.powi(5) / (1.0 - 2.0 * x).powi(2))
}

test "the sum is infinite from the point where the terms stop shrinking" {
  expect sum_of("7,5", -each(0.5, 0.500_000_001, 0.9, 1.0).ln()) == F64.infinity()
}

test "a code with no memory has one detour for each column" {
  expect is_just_above(sum_of("1,1/11,10", 1.0), ((-2.0).exp() + (-1.0).exp()) / 2.0)
}

test "a sum that's too small for a float isn't taken for 0" {
  expect 0.0 < sum_of(each("1", "7,5", "171,133/101,110"), 1e6) < 1e-100
}

test "a loop that's nearly silent is followed to its end" {
  y = 0.001
  expect is_just_above(
    sum_of("3,".repeat(1000) + "2", y),
    (-2001.0 * y).exp() / (-y).expm1().powi(2),
  )
}

test "a wrong estimate is raised to the true sum, or else refused" {
  transfer = Transfer(Code.parse("7,5"))
  source = [1.0, 0.0, 0.0, 0.0]
  wrong = List.filled(4, each(0.0, 0.01, 1.0))
  light = Equation { transfer, factors: [1.0, 0.25, 0.0625], ceiling: 100.0 }
  values = light.confirm(source, wrong) else panic("this sum is finite")
  expect light.per_bit(values) >= 0.25.powi(5) / (1.0 - 2.0 * 0.25)

  heavy = Equation { transfer, factors: [1.0, 0.6, 0.36], ceiling: 100.0 }
  expect heavy.confirm(source, wrong) is none
}

test "it agrees with solving the model's equations by elimination" (seed: u32) {
  var rng = random.new(seed)
  for code in [model.random_code(edit rng, 5), model.random_thin_code(edit rng, 1 + rng.below(3))] {
    if model.is_catastrophic(code) { continue }
    y = 0.1 + 4.0 * rng.float()
    expected = model.errors_per_bit(code, y)
    found = Transfer(code).errors_per_bit(y, 1e3)
    expect if expected > 1e3 { found > 1e3 } else { is_just_above(found, expected) }
  }
}
