// Conversions from and to F64.
part of probability

const bits_of_one: u64 = 0x3ff0_0000_0000_0000
const implied_bit: u64 = 1 << 52

// The chance that this float stands for, exactly. A float has already lost the digits of a chance
// that's close to 1, so pass the risk and take the complement, or use `parse`.
pub fn from_float(chance: F64) -> Bounds fails Invalid {
  claim never allocates
  claim never panics
  claim terminates

  if chance.is_nan() { fail :not_a_number }

  // Floats that aren't negative are in the same order as their bits. -0.0 counts as 0.
  bits = chance.abs().bits()
  if chance < 0.0 or bits > bits_of_one { fail :out_of_range }
  if bits == 0 { return impossible() }

  // A subnormal float has no implied top bit, and the same scale as the smallest normal one.
  (biased, fraction) = (Int(bits >> 52), bits % implied_bit)
  digits = Magnitude.of(if biased == 0 { fraction } else { fraction + implied_bit })
  exponent = digits.exponent + max(biased, 1) - 1075
  Bounds.exactly(Probability.of(Magnitude(exponent, digits.fraction)))
}

// Returns the nearest floats that enclose these bounds, with the lower one first. A possible
// event's upper float is never 0.0, and an unsure one's lower float is never 1.0.
pub fn Bounds.to_floats(self) -> (F64, F64) {
  claim never allocates
  claim never panics
  claim terminates

  (@lower.chance(:down).to_float(:down), @upper.chance(:up).to_float(:up))
}
