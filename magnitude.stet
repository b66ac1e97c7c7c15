// Binary floating point for numbers that are never negative, with a 64-bit fraction and an exponent
// far wider than an F64's. Each operation gives the nearest number in the direction that it's asked
// for, so a result that can be held exactly is exact.

part proofs/magnitude

import ./fraction { Fraction, binary, quotient, whole }

pub type Direction = down | up

pub fn Direction.opposite(self) -> Direction {
  if self is :up { :down } else { :up }
}

// Whether going this way from one number, or staying there, leads to the other.
internal spec fn Direction.leads(self, from: Fraction, to: Fraction) -> Bool {
  if self is :up { from.is_at_most(to) } else { to.is_at_most(from) }
}

internal const top_bit: u64 = 1 << 63

// Zero has an exponent below every other number's, so that it needs no special case in a comparison
// or a sum. Any two exponents can be added in an Int.
internal const zero_exponent = -(1 << 61)

// The number fraction / 2^64 * 2^exponent. The fraction's top bit is set, unless the number is 0.
internal type Magnitude { pub readonly exponent: Int, pub readonly fraction: u64 }
  claim is_normalized(@exponent, @fraction)

internal fn is_normalized(exponent: Int, fraction: u64) -> Bool {
  if fraction == 0 {
    exponent == zero_exponent
  } else {
    exponent > zero_exponent and fraction >= top_bit
  }
}

internal const zero = Magnitude { exponent: zero_exponent, fraction: 0 }
internal const smallest = Magnitude { exponent: zero_exponent + 1, fraction: top_bit }
internal const half = Magnitude { exponent: 0, fraction: top_bit }
internal const one = Magnitude { exponent: 1, fraction: top_bit }

internal fn Magnitude.new(exponent: Int, fraction: u64) -> Magnitude {
  proved require is_normalized(exponent, fraction)

  Magnitude { exponent, fraction }
}

internal fn Magnitude.of(n: u64) -> Magnitude {
  if n == 0 { return zero }

  shift = n.leading_zeros()
  Magnitude { exponent: 64 - shift, fraction: n <<% shift }
}

internal spec fn Magnitude.value(self) -> Fraction { binary(@fraction, @exponent - 64) }

// Whether this number is on that side of the truth, and within this many parts in 2^63 of it.
internal spec fn Magnitude.approximates(
  self,
  truth: Fraction,
  direction: Direction,
  parts: Int,
) -> Bool {
  direction.leads(truth, to: @value()) and @value().is_near(truth, parts)
}

internal spec fn Magnitude.is_rounded_from(self, truth: Fraction, direction: Direction) -> Bool {
  @approximates(truth, direction, parts: 1)
}

internal fn Magnitude.is_zero(self) -> Bool { @fraction == 0 }

internal fn Magnitude.is_below(self, other: Magnitude) -> Bool {
  @exponent < other.exponent or (@exponent == other.exponent and @fraction < other.fraction)
}

internal inline fn Magnitude.times(self, other: Magnitude, direction: Direction) -> Magnitude {
  proved require @exponent + other.exponent < Int.max_value()

  claim if direction is :up { result.is_zero() == (@is_zero() or other.is_zero()) }
  claim if not one.is_below(other) { not @is_below(result) }
  claim if not one.is_below(self) { not other.is_below(result) }
  claim if @exponent > 0 and other.exponent > 0 {
    -1 <= result.exponent - @exponent - other.exponent <= 0
  }

  claim never panics

  high = @fraction.mul_high(other.fraction)
  if high == 0 { return zero }

  // The product of two fractions is at least a quarter, so it needs a shift of one bit at most.
  low = @fraction *% other.fraction
  shift = 1 - (high >> 63)
  exponent = @exponent + other.exponent - Int(shift)
  if exponent <= zero_exponent { return underflow(direction) }

  product = Magnitude { exponent, fraction: (high <<% shift) | ((low >> 63) & shift) }
  product.rounded((low <<% shift) != 0, direction)
}

internal fn Magnitude.over(self, divisor: Magnitude, direction: Direction) -> Magnitude {
  require not divisor.is_zero()
  proved require @is_zero() or 0 < @exponent <= 64, divisor.exponent > 0

  claim never panics

  if @is_zero() { return zero }

  // The dividend is halved if the quotient would otherwise need 65 bits.
  shift = u64(@fraction >= divisor.fraction)
  (high, low) = (@fraction >> shift, (@fraction & shift) << 63)
  (fraction, remainder) = high.div_wide(low, divisor.fraction)
  exponent = @exponent - divisor.exponent + Int(shift)
  if exponent <= zero_exponent { return underflow(direction) }

  Magnitude { exponent, fraction }.rounded(remainder != 0, direction)
}

internal inline fn Magnitude.plus(self, other: Magnitude, direction: Direction) -> Magnitude {
  proved require @exponent <= 1, other.exponent <= 1

  claim never panics

  (larger, smaller) = if @exponent < other.exponent { (other, self) } else { (self, other) }
  (aligned, is_inexact) = shift_right(smaller.fraction, larger.exponent - smaller.exponent)

  // The carry is as good as random, so it's shifted in without a branch.
  low = larger.fraction +% aligned
  carry = u64(low < aligned)
  sum = Magnitude {
    exponent: larger.exponent + Int(carry),
    fraction: (low >> carry) | (carry << 63),
  }

  sum.rounded(is_inexact | ((low & carry) != 0), direction)
}

// Returns 1 - self for a number up to a half. The result is at least a half, so no digits cancel.
internal inline fn Magnitude.from_one(self, direction: Direction) -> Magnitude {
  proved require not half.is_below(self)

  taken = @in_units_of(-64, direction.opposite())
  if taken == 0 { one } else { Magnitude { exponent: 0, fraction: 0 -% taken } }
}

// Returns 1 - self for a number from a half to 1, which needs no rounding.
internal fn Magnitude.exactly_from_one(self) -> Magnitude {
  proved require not @is_below(half) and not one.is_below(self)

  if self == one { return zero }

  rest = Magnitude.of(0 -% @fraction)
  Magnitude { exponent: rest.exponent - 64, fraction: rest.fraction }
}

// Up to here, the error in a power of ten stays under two fifths.
internal const largest_power_of_ten = 1_200_000_000_000_000_000

internal spec fn Magnitude.is_power_of_ten(self, n: Int, direction: Direction) -> Bool {
  @approximates(whole(pow10(n)), direction, parts: max(3 * n - 1, 0))
    and 3 * n < @exponent <= max(7 * n - 1, 1)
}

// Returns a bound on 10^n. It's exact up to 10^27, and past that may not be the nearest bound.
internal fn power_of_ten(n: Int, direction: Direction) -> Magnitude {
  require n >= 0
  proved require n <= largest_power_of_ten

  claim result.is_power_of_ten(n, direction)
  claim never panics

  proof one_is_a_power_of_ten(direction)
  var total = one
  for bit in reverse 0..u64(n).bit_width() {
    invariant total.is_power_of_ten(n >> bit, direction)

    prove n >> bit == 2 * (n >> (bit + 1)) + ((n >> bit) & 1) and 0 < n >> bit <= n
    proof next_powers_of_ten(total, n >> (bit + 1), direction)
    total = total.times(total, direction)
    if ((n >> bit) & 1) == 1 { total = total.times(Magnitude.of(10), direction) }
  }

  total
}

// Returns the nearest F64 in this direction, for a number up to 1.
internal fn Magnitude.to_float(self, direction: Direction) -> F64 {
  proved require not one.is_below(self)

  // An F64 keeps 53 bits, and none that's worth less than 2^-1074.
  last_place = max(@exponent - 53, -1074)

  // The 53rd bit is implied in a float. Here it adds one to the exponent, as a carry past it does.
  F64.from_bits((u64(last_place + 1074) << 52) + @in_units_of(last_place, direction))
}

// Divides by 2^place, and rounds to a whole number.
internal inline fn Magnitude.in_units_of(self, place: Int, direction: Direction) -> u64 {
  proved require -1074 <= place <= 0, @exponent <= place + 64

  claim never panics

  (units, is_inexact) = shift_right(@fraction, 64 + place - @exponent)
  units + u64(is_inexact & (direction is :up))
}

// Finishes a result whose lower bits have been cut off. It's inexact if any of them were set.
inline fn Magnitude.rounded(self, is_inexact: Bool, direction: Direction) -> Magnitude {
  proved require not (is_inexact and @is_zero())

  step = u64(is_inexact & (direction is :up))
  fraction = @fraction +% step
  if fraction < step {
    return Magnitude { exponent: @exponent + 1, fraction: top_bit }
  }

  Magnitude { exponent: @exponent, fraction }
}

// Rounds a number that's above 0 and below the smallest magnitude.
fn underflow(direction: Direction) -> Magnitude {
  if direction is :up { smallest } else { zero }
}

// Shifts by any distance, and says whether a set bit was lost.
inline fn shift_right(bits: u64, distance: Int) -> (u64, Bool) {
  if distance >= 64 { return (0, bits != 0) }

  kept = bits >> distance
  (kept, (kept <<% distance) != bits)
}
