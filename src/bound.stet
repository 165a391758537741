// The bound on a code's bit error rate, for soft decisions on BPSK with Gaussian noise.
import math { pi }
import ./code { Code }
import ./transfer { Transfer }

// A level of Eb/N0, or the gap between two.
pub type Decibels = Decimal(2)

// A bound above this says nothing, since guessing does as well.
pub const max_useful = 0.5

// This outweighs the rounding in the formula's few steps. A bound may be a millionth too high.
const caution = 1e-9

pub type Bound { transfer: Transfer, rate: F64, distance: F64 }

// The code mustn't be catastrophic.
pub fn Bound.new(code: Code, distance: Int) -> Bound {
  rate = code.rate()
  Bound {
    transfer: Transfer(code),
    rate: F64(rate.message) / F64(rate.sent),
    distance: F64(distance),
  }
}

// It's never below the true bound. Above `max_useful`, it may be infinite where that isn't.
pub fn Bound.at(self, ebn0: Decibels) -> F64 {
  // A y that's rounded up would flatter the code, and by a lot where the sum is nearly infinite.
  y = @rate * 10.0.pow(F64(ebn0.units) / 1000.0) * (1.0 - 1e-14)
  scale = scaled_tail(@distance * y) * (1.0 + caution)
  scale * @transfer.errors_per_bit(y, max_useful / scale)
}

// Returns Q(√(2z)) × e^z.
fn scaled_tail(z: F64) -> F64 {
  // Soon after this, one factor underflows and the other overflows. Their product is always below
  // its limit, and here it's within a thousandth, for a bound that's far too small to show.
  if z > 600.0 { return 0.5 / (pi * z).sqrt() }
  0.5 * z.sqrt().erfc() * z.exp()
}

// By Shannon's limit, no code has a bit error rate of 0.01 or less at this level.
const hopeless: Decibels = -2

// Returns the least level at which the bound is at most the target, which is from 1e-15 to 0.01.
pub fn Bound.needs(self, target: F64) -> Decibels {
  claim @at(result) <= target
  claim result - 0.01 == hopeless or not (@at(result - 0.01) <= target)

  // The bound falls as the level rises.
  var short = hopeless, enough: Decibels = 8
  while not (@at(enough) <= target) {
    short = enough
    enough += 10
  }

  while enough - short > 0.01 {
    invariant short < enough and (short == hopeless or not (@at(short) <= target))

    middle = short + (enough - short).div(2, :down)
    if @at(middle) <= target { enough = middle } else { short = middle }
  }

  enough
}
