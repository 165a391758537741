import random
import ./measure { profile_of }
import ./model

fn bound_of(notation: Str) -> Bound {
  profile = profile_of(notation, 1)
  Bound(profile.code, profile.closest.weight)
}

fn needs_of(notation: Str, target: F64) -> Decibels { bound_of(notation).needs(target) }

test needs_of {
  "171,133", 1e-5                 => 4.20
  "171,133", 1e-15                => 8.46
  "171,133", 0.01                 => 2.68
  "171,133/101,110", 1e-5         => 5.16
  "163,135/111,100", 1e-5         => 5.20
  "171,133/1000101,1111010", 1e-5 => 6.07
  "1", 1e-15                      => 14.99
}

test "with no coding, the bound is the error rate of BPSK" {
  code = bound_of(each("1", "1,1,1"))
  expect 0.078_649_603_525 < code.at(0) < 0.078_649_604
  expect 3.872_108_215e-6 < code.at(10) < 3.872_108_3e-6
}

test "the bound is infinite in heavy noise, and tiny but not 0 in the lightest" {
  code = bound_of(each("7,5", "171,133/101,110"))
  expect code.at(0) == F64.infinity()
  expect 0.0 < code.at(each(20, 25, 60)) < 1e-30
}

test "the scaled tail steps up, and only a little, where its formula changes" {
  expect 1.0 < scaled_tail(600.000_001) / scaled_tail(600.0) < 1.001
}

// This sends 500 bits for one message bit and just one for the next, which then sets the bound.
test "a code can need far more than usual" {
  expect needs_of("{"1,".repeat(499)}1/{"10,".repeat(499)}11", 1e-15) == 38.89
}

test "the bound is never below the model's, and within a millionth of it" (seed: u32) {
  var rng = random.new(seed)
  code = model.random_code(edit rng, 5)
  if model.is_catastrophic(code) { return }
  level = rng.below(1300)
  expected = model.bound(code, level)
  found = bound_of(code.notation()).at(Decibels.units(level))
  expect found >= expected
  expect if expected > 0.5 { found > 0.5 } else { found <= expected * 1.000_001 }
}

test "by the model, a code meets the target with what it needs, and not with less" (seed: u32) {
  var rng = random.new(seed)
  code = model.random_code(edit rng, 4)
  if model.is_catastrophic(code) { return }
  target = each(0.01, 10.0.pow(-2.0 - 13.0 * rng.float()))
  needs = needs_of(code.notation(), target).units
  expect model.bound(code, needs) <= target
  expect model.bound(code, needs - 1) > target * 0.999_999
}
