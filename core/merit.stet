// A merit stands for a score when a candidate is compared with those inside it. It's what the score
// would be if closeness were a unit divided by a level. Each candidate has `unit_at` its start, so
// its merit is never too small for a float, and the resolution has no part in its rounding.
//
// A merit is the sum of two floats, and has twice the digits of one. So adding up billions of parts
// leaves it as accurate as the parts are.

import math

// `low` is what rounding has left out of `high`, or 0 if that's infinite. No merit is negative.
pub data Merit { high: F64 = 0.0, low: F64 = 0.0 }

// Rounds a level down to a power of two, or up to the least normal float. So changing units rounds
// nothing, and a candidate's own merit is always between 2^-54 and 2^84.
pub fn unit_at(level: F64) -> F64 {
  exponent_bits: u64 = 0x7ff << 52
  F64.from_bits(max(level.bits() & exponent_bits, F64.smallest_normal().bits()))
}

// Changes from one level's unit to a higher level's. That may overflow to infinity, but only where
// no candidate from there up could have matched it.
pub fn Merit.moved_up(self, from: F64, to: F64) -> Merit {
  factor = unit_at(to) / unit_at(from)
  high = @high * factor
  Merit { high, low: if high.is_finite() { @low * factor } else { 0.0 } }
}

// The answer is the same in either order.
pub fn Merit.plus(self, other: Merit) -> Merit {
  highs = sum_of_two(@high, other.high)
  sum_of_two(highs.high, highs.low + (@low + other.low))
}

// Knuth's two-sum, which loses nothing.
fn sum_of_two(one: F64, other: F64) -> Merit {
  high = one + other
  if not high.is_finite() { return Merit { high } }
  added = high - one
  Merit { high, low: (one - (high - added)) + (other - added) }
}

pub fn Merit.of(total: math.ExactSum) -> Merit {
  high = total.value()
  if not high.is_finite() { return Merit { high } }
  var rest = copy total
  rest.add(-high)
  Merit { high, low: rest.value() }
}

// Each part of a merit is rounded five times, and `high` once more, by up to 2^-53 of its size. So
// two equal merits can seem 1.4e-15 apart. The margin has to cover that, and the two together have
// to stay under the 1e-14 that README.md promises.
const tie_margin = 4e-15

// This is true whenever it's true of the exact values.
pub fn Merit.is_at_least(self, other: Merit) -> Bool { @high >= other.high * (1.0 - tie_margin) }
