// Conversions from and to F64.
part of probability

import ./fraction { size_of_float }

const bits_of_one: u64 = 0x3ff0_0000_0000_0000
const implied_bit: u64 = 1 << 52

// The chance that this float stands for, exactly. A float has already lost the digits of a chance
// that's close to 1, so pass the risk and take the complement, or use `parse`.
pub fn from_float(chance: F64) -> Bounds fails Invalid {
  claim succeeds == (0.0 <= chance <= 1.0)
  claim if succeeds {
    result.lower == result.upper and result.encloses(size_of_float(chance))
  }

  claim if succeeds {
    result.is_impossible() == (chance == 0.0) and result.is_certain() == (chance == 1.0)
  }

  claim never allocates
  claim never panics
  claim terminates

  if chance.is_nan() { fail :not_a_number }

  // Floats that aren't negative are in the same order as their bits. -0.0 counts as 0.
  bits = chance.abs().bits()
  if chance < 0.0 or bits > bits_of_one { fail :out_of_range }
  proof zero_float_is_zero(chance)
  if bits == 0 { return impossible() }

  // A subnormal float has no implied top bit, and the same scale as the smallest normal one.
  (biased, stored) = (Int(bits >> 52), bits % implied_bit)
  (units, place) = (if biased == 0 { stored } else { stored + implied_bit }, max(biased, 1) - 1075)
  digits = Magnitude.of(units)
  size = Magnitude(digits.exponent + place, digits.fraction)
  proof {
    magnitude.scaled_number_is_exact(units, place)
    point.storing_is_exact(size)
  }

  Bounds.exactly(Probability.of(size))
}

// Returns the nearest floats that enclose these bounds, with the lower one first. A possible
// event's upper float is never 0.0, and an unsure one's lower float is never 1.0.
pub fn Bounds.to_floats(self) -> (F64, F64) {
  claim 0.0 <= result.0 <= 1.0 and size_of_float(result.0).is_at_most(@lower.value())
  claim 0.0 <= result.1 <= 1.0 and @upper.value().is_at_most(size_of_float(result.1))
  claim (result.1 == 0.0) == @is_impossible() and (result.0 == 1.0) == @is_certain()
  claim never allocates
  claim never panics
  claim terminates

  proof {
    point.chance_is_a_bound(@lower, :down)
    point.chance_is_a_bound(@upper, :up)
    magnitude.float_is_a_bound(@lower.chance(:down), :down)
    magnitude.float_is_a_bound(@upper.chance(:up), :up)
  }

  (@lower.chance(:down).to_float(:down), @upper.chance(:up).to_float(:up))
}

proof fn zero_float_is_zero(x: F64) {
  claim if x == 0.0 { impossible().encloses(size_of_float(x)) }

  fraction.binary_of_zero(-1074)
  point.values_of_ends()
}
