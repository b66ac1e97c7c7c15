// Random inputs that lean toward the bit patterns where rounding goes wrong.
import random { Rng }
import ./magnitude { Magnitude, top_bit }
import ./probability { Bounds, Probability }

// Often has a long run of zeros or ones, which makes exact results and long carries.
pub fn fraction(edit rng: Rng) -> u64 {
  bits = match rng.below(3) {
    0 => rng.next()
    1 => rng.next() >> rng.below(64)
    else => rng.next() <<% rng.below(64)
  }

  (if rng.chance(0.5) { bits } else { ~bits }) | top_bit
}

// Returns a number from 0 to a half.
pub fn up_to_half(edit rng: Rng) -> Magnitude {
  exponent = match rng.below(12) {
    0 => return magnitude.zero
    1 => return magnitude.half
    2..=5 => rng.between(-3, -1)
    6..=7 => rng.between(-67, -61)
    8..=10 => rng.between(-70, -1)
    else => rng.between(-1200, -1)
  }

  Magnitude(exponent, fraction(edit rng))
}

pub fn point(edit rng: Rng) -> Probability {
  unlikely = Probability.of(up_to_half(edit rng))
  if rng.chance(0.5) { unlikely } else { unlikely.complement() }
}

// Half of these are exact, and the rest are ranges.
pub fn bounds(edit rng: Rng) -> Bounds {
  first = Bounds.exactly(point(edit rng))
  if rng.chance(0.5) { first } else { first.spanning(Bounds.exactly(point(edit rng))) }
}
