// The plain version that the tests compare with: fractions of whole numbers of any size. They're
// never rounded, so the textbook formulas are right for them.
import big { Nat }
import ./point { Probability }

pub data Exact { numerator: Nat, denominator: Nat }

pub fn ratio(numerator: u64, denominator: u64) -> Exact {
  Exact { numerator: Nat.from_u64(numerator), denominator: Nat.from_u64(denominator) }
}

// Returns n * 2^power.
pub fn binary(n: u64, power: Int) -> Exact {
  Exact {
    numerator: Nat.from_u64(n).shl(max(power, 0)),
    denominator: Nat.from_u64(1).shl(max(-power, 0)),
  }
}

// Reads a probability's value straight from its bits.
pub fn of(probability: Probability) -> Exact {
  (head, fraction) = probability.words()
  exponent = Int(head & 0x7fff_ffff_ffff_ffff) - (1 << 61)
  tail = if fraction == 0 { ratio(0, 1) } else { binary(fraction, exponent - 64) }
  if (head >> 63) == 1 { tail.complement() } else { tail }
}

pub fn Exact.times(self, other: Exact) -> Exact {
  Exact {
    numerator: @numerator.mul(other.numerator),
    denominator: @denominator.mul(other.denominator),
  }
}

pub fn Exact.plus(self, other: Exact) -> Exact {
  Exact {
    numerator: @numerator.mul(other.denominator).add(other.numerator.mul(@denominator)),
    denominator: @denominator.mul(other.denominator),
  }
}

pub fn Exact.complement(self) -> Exact {
  numerator = @denominator.checked_sub(@numerator) else panic("the number is above 1")
  Exact { numerator, denominator: @denominator }
}

pub fn Exact.is_at_most(self, other: Exact) -> Bool {
  @numerator.mul(other.denominator).compare(other.numerator.mul(@denominator)) <= 0
}

pub fn Exact.equals(self, other: Exact) -> Bool { @is_at_most(other) and other.is_at_most(self) }
