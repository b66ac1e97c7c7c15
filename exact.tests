// The plain version that the tests compare with: fractions of whole numbers of any size. They're
// never rounded, so the textbook formulas are right for them.
import big { Nat }
import ./probability { Bounds, Probability }

pub data Exact { numerator: Nat, denominator: Nat }

pub fn ratio(numerator: u64, denominator: u64) -> Exact {
  Exact { numerator: Nat.from_u64(numerator), denominator: Nat.from_u64(denominator) }
}

// Returns n * 2^power.
pub fn binary(n: u64, power: Int) -> Exact {
  Exact {
    numerator: Nat.from_u64(n).shl(max(power, 0)),
    denominator: Nat.from_u64(1).shl(max(-power, 0)),
  }
}

// Returns digits / 10^places.
pub fn decimal(digits: Str, places: Size) -> Exact {
  numerator = Nat.parse_decimal(digits) else panic("{digits} isn't a whole number")
  Exact { numerator, denominator: Nat.from_u64(10).pow(places) }
}

// Reads a probability's value straight from its bits.
pub fn of(probability: Probability) -> Exact {
  (head, fraction) = probability.words()
  exponent = Int(head & 0x7fff_ffff_ffff_ffff) - (1 << 61)
  tail = if fraction == 0 { ratio(0, 1) } else { binary(fraction, exponent - 64) }
  if (head >> 63) == 1 { tail.complement() } else { tail }
}

pub fn Exact.times(self, other: Exact) -> Exact {
  Exact {
    numerator: @numerator.mul(other.numerator),
    denominator: @denominator.mul(other.denominator),
  }
}

pub fn Exact.plus(self, other: Exact) -> Exact {
  Exact {
    numerator: @numerator.mul(other.denominator).add(other.numerator.mul(@denominator)),
    denominator: @denominator.mul(other.denominator),
  }
}

pub fn Exact.complement(self) -> Exact {
  numerator = @denominator.checked_sub(@numerator) else panic("the number is above 1")
  Exact { numerator, denominator: @denominator }
}

pub fn Exact.either(self, other: Exact) -> Exact {
  @complement().times(other.complement()).complement()
}

pub fn Exact.blend(self, if_so: Exact, if_not: Exact) -> Exact {
  @times(if_so).plus(@complement().times(if_not))
}

pub fn Exact.power(self, n: Size) -> Exact {
  Exact { numerator: @numerator.pow(n), denominator: @denominator.pow(n) }
}

pub fn Exact.is_at_most(self, other: Exact) -> Bool {
  @numerator.mul(other.denominator).compare(other.numerator.mul(@denominator)) <= 0
}

pub fn Exact.equals(self, other: Exact) -> Bool { @is_at_most(other) and other.is_at_most(self) }

// Returns the least and the greatest of some numbers.
pub fn extremes(numbers: [Exact]) -> (Exact, Exact) {
  var least = numbers[0], most = numbers[0]
  for number in numbers {
    if number.is_at_most(least) { least = number }
    if most.is_at_most(number) { most = number }
  }

  (least, most)
}

pub fn Exact.is_within(self, bounds: Bounds) -> Bool {
  of(bounds.lower).is_at_most(self) and @is_at_most(of(bounds.upper))
}

// Whether a probability is this close to the truth, as a share of whichever is smaller, the true
// chance or its complement. Enclosing the truth isn't enough, since bounds of 0 and 1 always do.
pub fn Exact.agrees_with(self, probability: Probability, bits: Int) -> Bool {
  (truth, answer) = if @is_at_most(ratio(1, 2)) {
    (self, of(probability))
  } else {
    (@complement(), of(probability).complement())
  }

  margin = truth.times(binary(1, -bits))
  answer.is_at_most(truth.plus(margin)) and truth.is_at_most(answer.plus(margin))
}

// Expects the bounds to enclose the true range, and each to match its end to this many bits.
pub fn expect_tight(bounds: Bounds, least: Exact, most: Exact, bits: Int) {
  expect least.is_within(bounds) and most.is_within(bounds)
  expect least.agrees_with(bounds.lower, bits) and most.agrees_with(bounds.upper, bits)
}
