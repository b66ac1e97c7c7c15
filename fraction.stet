// Exact fractions of any size, in which the claims say what a number is. None of this ever runs.

part proofs/fraction

// It's in lowest terms, so that == compares values.
pub spec type Fraction { pub readonly numerator: Int, pub readonly denominator: Int }
  claim @denominator > 0 and lowest_terms(@numerator, @denominator) == (@numerator, @denominator)

// Returns n / d.
pub spec fn quotient(n: Int, d: Int) -> Fraction {
  opaque

  require d > 0

  (numerator, denominator) = lowest_terms(n, d)
  lowest_terms_are_unique(n, d, numerator, denominator)
  Fraction { numerator, denominator }
}

pub spec fn whole(n: Int) -> Fraction { quotient(n, 1) }

// Returns n * 2^power.
pub spec fn binary(n: Int, power: Int) -> Fraction {
  opaque
  quotient(n * pow2(power), pow2(-power))
}

// Returns n * 10^power.
pub spec fn scientific(n: Int, power: Int) -> Fraction {
  opaque
  quotient(n * pow10(power), pow10(-power))
}

// The number that a finite float's bits stand for in IEEE 754, without its sign.
pub spec fn size_of_float(x: F64) -> Fraction {
  opaque
  (biased, digits) = (x.bits() / (1 << 52) % (1 << 11), x.bits() % (1 << 52))
  if biased == 0 { binary(digits, -1074) } else { binary((1 << 52) + digits, biased - 1075) }
}

pub spec fn Fraction.is_at_most(self, other: Fraction) -> Bool {
  opaque
  @numerator * other.denominator <= other.numerator * @denominator
}

pub spec fn Fraction.is_below(self, other: Fraction) -> Bool { not other.is_at_most(self) }

pub spec fn Fraction.is_chance(self) -> Bool { whole(0).is_at_most(self) and @is_at_most(whole(1)) }

pub spec fn Fraction.plus(self, other: Fraction) -> Fraction {
  opaque
  quotient(
    @numerator * other.denominator + other.numerator * @denominator,
    @denominator * other.denominator,
  )
}

pub spec fn Fraction.times(self, other: Fraction) -> Fraction {
  opaque
  quotient(@numerator * other.numerator, @denominator * other.denominator)
}

pub spec fn Fraction.power(self, n: Int) -> Fraction {
  opaque

  decreases max(n, 0)

  if n <= 0 { whole(1) } else { @power(n - 1).times(self) }
}

// Returns 1 - self.
pub spec fn Fraction.complement(self) -> Fraction {
  opaque
  quotient(@denominator - @numerator, @denominator)
}

// With this chance as p, returns p * if_so + (1 - p) * if_not.
pub spec fn Fraction.blend(self, if_so: Fraction, if_not: Fraction) -> Fraction {
  opaque
  @times(if_so).plus(@complement().times(if_not))
}

// Whether two numbers differ by at most this many parts in 2^63 of the larger one.
pub spec fn Fraction.is_near(self, other: Fraction, parts: Int) -> Bool {
  opaque
  kept = all_but(parts)
  whole(0).is_at_most(self)
    and whole(0).is_at_most(other)
    and @times(kept).is_at_most(other)
    and other.times(kept).is_at_most(self)
}

// The chance that at least one of two independent events happens, which is 1 - (1 - x)(1 - y).
pub spec fn Fraction.either(self, other: Fraction) -> Fraction {
  @complement().times(other.complement()).complement()
}

pub spec fn all_but(parts: Int) -> Fraction { quotient((1 << 63) - parts, 1 << 63) }
