// What each operation on magnitudes does to their exact values.
part of magnitude

internal proof fn compares_by_value(a: Magnitude, b: Magnitude) {
  claim a.is_below(b) == a.value().is_below(b.value())

  if b.exponent < a.exponent {
    lower_exponent_is_less(b, a)
  } else if a.exponent == b.exponent {
    fraction.binaries_compare(b.fraction, a.fraction, a.exponent - 64)
  }
}

proof fn lower_exponent_is_less(a: Magnitude, b: Magnitude) {
  require a.exponent < b.exponent

  claim a.value().is_below(b.value())

  shift = b.exponent - a.exponent
  fraction.binary_shifts(b.fraction, shift, a.exponent - 64)
  fraction.binaries_compare(Int(b.fraction) << shift, a.fraction, a.exponent - 64)
}

internal proof fn values_of_constants() {
  claim zero.value() == whole(0) and half.value() == quotient(1, 2) and one.value() == whole(1)

  fraction.binary_of_zero(zero_exponent - 64)
}

internal proof fn is_never_negative(a: Magnitude) {
  claim whole(0).is_at_most(a.value())
  claim (a.value() == whole(0)) == a.is_zero()

  fraction.binary_of_zero(a.exponent - 64)
}

// Whether `kept` is n / unit, rounded in this direction by no more than 1.
spec fn is_cut_from(kept: Int, n: Int, unit: Int, direction: Direction) -> Bool {
  if direction is :up {
    kept * unit - unit <= n <= kept * unit
  } else {
    kept * unit <= n <= kept * unit + unit
  }
}

// Whether the magnitude is n * 2^power, with its lower bits rounded off.
spec fn Magnitude.keeps_top_of(self, n: Int, power: Int, direction: Direction) -> Bool {
  dropped = @exponent - 64 - power
  not @is_zero() and dropped >= 0 and is_cut_from(@fraction, n, 1 << dropped, direction)
}

proof fn top_bits_are_near(m: Magnitude, n: Int, power: Int, direction: Direction) {
  require m.keeps_top_of(n, power, direction)

  claim m.is_rounded_from(binary(n, power), direction)

  dropped = m.exponent - 64 - power
  held = Int(m.fraction) << dropped
  fraction.binary_shifts(m.fraction, dropped, power)
  fraction.binaries_compare(held, n, power)
  fraction.binaries_are_near(held, n, power)
}

proof fn rounding_keeps_top(
  m: Magnitude,
  is_inexact: Bool,
  n: Int,
  power: Int,
  direction: Direction,
) {
  unit = 1 << max(m.exponent - 64 - power, 0)

  require not m.is_zero(), m.exponent - 64 >= power
  require m.fraction * unit <= n < (m.fraction + 1) * unit, is_inexact == (m.fraction * unit != n)

  claim m.rounded(is_inexact, direction).keeps_top_of(n, power, direction)
}

internal proof fn whole_number_is_exact(n: u64) {
  claim Magnitude.of(n).value() == whole(n)

  shift = n.leading_zeros()
  if n > 0 {
    prove Magnitude.of(n).fraction == Int(n) << shift
    fraction.binary_shifts(n, shift, -shift)
  }
}

internal proof fn scaled_number_is_exact(n: u64, place: Int) {
  require n > 0, -1074 <= place <= 0

  claim Magnitude(Magnitude.of(n).exponent + place, Magnitude.of(n).fraction).value()
    == binary(n, place)

  shift = n.leading_zeros()
  prove Magnitude.of(n).fraction == Int(n) << shift
  fraction.binary_shifts(n, shift, place - shift)
}

proof fn product_bits(a: Magnitude, b: Magnitude, direction: Direction) {
  require not a.is_zero(), not b.is_zero(), a.exponent + b.exponent < Int.max_value()

  spec n = Int(a.fraction) * Int(b.fraction)
  spec power = a.exponent + b.exponent - 128
  spec width = if n < 1 << 127 { 127 } else { 128 }
  claim if power + width <= zero_exponent {
    a.times(b, direction) == underflow(direction)
  } else {
    a.times(b, direction).keeps_top_of(n, power, direction)
  }

  claim 0 < n < 1 << 128

  (high, low): (u64, u64) = (a.fraction.mul_high(b.fraction), a.fraction *% b.fraction)
  prove n == high * (1 << 64) + low and high >= 1 << 62
  if power + width > zero_exponent {
    if width == 128 {
      cut = Magnitude { exponent: power + 128, fraction: high }
      prove a.times(b, direction) == cut.rounded(low != 0, direction)
    } else {
      prove (high <<% 1) | ((low >> 63) & 1) == 2 * high + low / (1 << 63)
      cut = Magnitude { exponent: power + 127, fraction: (high <<% 1) | ((low >> 63) & 1) }
      prove a.times(b, direction) == cut.rounded((low <<% 1) != 0, direction)
      rounding_keeps_top(cut, (low <<% 1) != 0, n, power, direction)
    }
  }
}

internal proof fn product_is_rounded(a: Magnitude, b: Magnitude, direction: Direction) {
  require a.exponent + b.exponent < Int.max_value()

  spec truth = a.value().times(b.value())
  claim direction.leads(truth, to: a.times(b, direction).value())
  claim if a.is_zero() or b.is_zero() or a.exponent + b.exponent > zero_exponent + 1 {
    a.times(b, direction).value().is_near(truth, 1)
  }

  n = Int(a.fraction) * Int(b.fraction)
  power = a.exponent + b.exponent - 128
  width = if n < 1 << 127 { 127 } else { 128 }
  fraction.binaries_multiply(a.fraction, a.exponent - 64, b.fraction, b.exponent - 64)
  if a.is_zero() or b.is_zero() {
    prove a.times(b, direction) == zero
    zero_is_exact(power)
  } else {
    product_bits(a, b, direction)
    if power + width <= zero_exponent {
      if width == 127 {
        underflow_is_rounded(n, 127, power, direction)
      } else {
        underflow_is_rounded(n, 128, power, direction)
      }
    } else {
      top_bits_are_near(a.times(b, direction), n, power, direction)
    }
  }
}

proof fn zero_is_exact(power: Int) {
  claim zero.value() == binary(0, power) and zero.value().is_near(zero.value(), 1)

  fraction.binary_of_zero(power)
  fraction.binaries_are_near(0, 0, power)
}

proof fn underflow_is_rounded(n: Int, width: Int, power: Int, direction: Direction) {
  require width >= 0, 0 < n < 1 << width, power + width <= zero_exponent

  claim direction.leads(binary(n, power), to: underflow(direction).value())

  shift = zero_exponent - power
  fraction.binary_shifts(1, 63, zero_exponent - 63)
  fraction.binaries_compare(1 << shift, n, power)
  fraction.binaries_compare(n, 0, power)
  zero_is_exact(power)
}

proof fn shift_splits(bits: u64, distance: Int) {
  require distance >= 0

  (kept, is_inexact) = (shift_right(bits, distance).0, shift_right(bits, distance).1)
  claim kept * (1 << distance) <= bits < (kept + 1) * (1 << distance)
  claim is_inexact == (kept * (1 << distance) != bits)

  if distance >= 64 { shift_of_sum(64, distance - 64) }
}

proof fn halving_carries(low: u64) { claim (low >> 1) | top_bit == low / 2 + top_bit }

proof fn sum_bits(a: Magnitude, b: Magnitude, direction: Direction) {
  require not a.is_zero(), b.exponent <= a.exponent <= 1

  spec n = (Int(a.fraction) << (a.exponent - b.exponent)) + b.fraction
  claim a.plus(b, direction).keeps_top_of(n, b.exponent - 64, direction)

  distance = a.exponent - b.exponent
  (aligned, is_inexact) = shift_right(b.fraction, distance)
  shift_splits(b.fraction, distance)
  top = a.fraction + aligned
  if top < 1 << 64 {
    cut = Magnitude { exponent: a.exponent, fraction: u64(top) }
    prove a.plus(b, direction) == cut.rounded(is_inexact, direction)
    rounding_keeps_top(cut, is_inexact, n, b.exponent - 64, direction)
  } else {
    low = a.fraction +% aligned
    halving_carries(low)
    cut = Magnitude { exponent: a.exponent + 1, fraction: (low >> 1) | top_bit }
    prove cut.fraction == top / 2 and ((low & 1) != 0) == (top % 2 == 1)
    prove top * (1 << distance)
      == (top / 2) * (1 << (distance + 1)) + if top % 2 == 1 { 1 << distance } else { 0 }
  }
}

internal proof fn sum_is_rounded(a: Magnitude, b: Magnitude, direction: Direction) {
  require a.exponent <= 1, b.exponent <= 1
  decreases Int(a.exponent < b.exponent)

  claim a.plus(b, direction).is_rounded_from(a.value().plus(b.value()), direction)

  if a.exponent < b.exponent {
    sum_is_rounded(b, a, direction)
    fraction.addition_commutes(a.value(), b.value())
    return
  }

  (distance, power) = (a.exponent - b.exponent, b.exponent - 64)
  fraction.binary_shifts(a.fraction, distance, power)
  fraction.binaries_add(Int(a.fraction) << distance, b.fraction, power)
  if a.is_zero() {
    prove a.plus(b, direction) == zero
  } else {
    sum_bits(a, b, direction)
    top_bits_are_near(
      a.plus(b, direction),
      (Int(a.fraction) << distance) + b.fraction,
      power,
      direction,
    )
  }
}

proof fn complement_of_binary(n: Int, power: Int) {
  require power <= 0

  claim binary(n, power).complement() == binary((1 << -power) - n, power)

  fraction.binary_is_quotient(n, power)
  fraction.quotient_complement(n, 1 << -power)
}

internal proof fn difference_is_rounded(a: Magnitude, direction: Direction) {
  require not half.is_below(a)

  claim a.from_one(direction).is_rounded_from(a.value().complement(), direction)

  power = a.exponent - 64
  shift_of_sum(64, -a.exponent)
  complement_of_binary(a.fraction, power)
  top_bits_are_near(a.from_one(direction), (1 << -power) - a.fraction, power, direction)
}

internal proof fn difference_is_exact(a: Magnitude) {
  require not a.is_below(half), not one.is_below(a)

  claim a.exactly_from_one().value() == a.value().complement()

  if a == one {
    values_of_constants()
  } else {
    rest: u64 = 0 -% a.fraction
    shift = rest.leading_zeros()
    prove Magnitude.of(rest).fraction == Int(rest) << shift
    fraction.binary_shifts(rest, shift, -64 - shift)
  }
}

// A product of bounds is a bound on the product.
internal proof fn product_is_a_bound(
  a: Magnitude,
  b: Magnitude,
  x: Fraction,
  y: Fraction,
  direction: Direction,
) {
  require a.exponent + b.exponent < Int.max_value(), whole(0).is_at_most(x), whole(0).is_at_most(y)
  require direction.leads(x, to: a.value()), direction.leads(y, to: b.value())

  claim direction.leads(x.times(y), to: a.times(b, direction).value())

  product_is_rounded(a, b, direction)
  is_never_negative(a)
  is_never_negative(b)
  if direction is :up { fraction.products_keep_order(x, y, a.value(), b.value()) }
}

internal proof fn sum_is_a_bound(
  a: Magnitude,
  b: Magnitude,
  x: Fraction,
  y: Fraction,
  direction: Direction,
) {
  require a.exponent <= 1, b.exponent <= 1
  require direction.leads(x, to: a.value()), direction.leads(y, to: b.value())

  claim direction.leads(x.plus(y), to: a.plus(b, direction).value())

  sum_is_rounded(a, b, direction)
  if direction is :up { fraction.sums_keep_order(x, y, a.value(), b.value()) }
}

internal proof fn two_halves_fit(a: Magnitude, b: Magnitude, direction: Direction) {
  require not half.is_below(a), not half.is_below(b)

  claim not one.is_below(a.plus(b, direction))
}

proof fn rounding_adds_one(m: Magnitude, is_inexact: Bool, direction: Direction) {
  require not m.is_zero(), m.exponent < Int.max_value()

  spec step = Int(is_inexact and direction is :up)
  claim m.rounded(is_inexact, direction).value() == binary(m.fraction + step, m.exponent - 64)

  fraction.binary_shifts(1 << 63, 1, m.exponent - 64)
}

// Multiplying a quotient by its divisor gives a number on the right side of the dividend.
proof fn quotient_is_rounded(a: Magnitude, b: Magnitude, direction: Direction) {
  require not a.is_zero(), 0 < a.exponent <= 64, b.exponent > 0

  claim direction.leads(a.value(), to: a.over(b, direction).value().times(b.value()))
  claim if not b.is_below(a) { not one.is_below(a.over(b, direction)) }

  shift = u64(a.fraction >= b.fraction)
  (high, low): (u64, u64) = (a.fraction >> shift, (a.fraction & shift) << 63)
  n = if shift == 1 { Int(a.fraction) << 63 } else { Int(a.fraction) << 64 }
  prove high < b.fraction and high * (1 << 64) + low == n
  (kept, remainder) = high.div_wide(low, b.fraction)
  prove kept >= top_bit
  exponent = a.exponent - b.exponent + shift
  power = exponent + b.exponent - 128
  prove a.value() == binary(n, power) by {
    if shift == 1 {
      fraction.binary_shifts(a.fraction, 63, power)
    } else {
      fraction.binary_shifts(a.fraction, 64, power)
    }
  }

  step = Int(remainder != 0 and direction is :up)
  near = binary(kept + step, exponent - 64)
  prove direction.leads(a.value(), to: near.times(b.value())) by {
    fraction.binaries_multiply(kept + step, exponent - 64, b.fraction, b.exponent - 64)
    fraction.binaries_compare(n, (kept + step) * b.fraction, power)
  }

  if exponent > zero_exponent {
    rounding_adds_one(Magnitude { exponent, fraction: kept }, remainder != 0, direction)
  } else {
    underflow_is_rounded(kept, 64, exponent - 64, direction)
    is_never_negative(b)
    if direction is :up {
      fraction.binary_shifts(1, 63, zero_exponent - 63)
      fraction.binary_shifts(1, zero_exponent - exponent + 64, exponent - 64)
      shift_of_sum(zero_exponent - exponent, 64)
      fraction.binaries_compare(kept + step, 1 << (zero_exponent - exponent + 64), exponent - 64)
    } else {
      fraction.scaling_keeps_order(zero.value(), near, b.value())
    }
  }
}

// Dividing n by a bound on d, from the other side, gives a bound on n / d.
internal proof fn quotient_is_a_bound(n: u64, divisor: Magnitude, d: Int, direction: Direction) {
  require d > 0, divisor.exponent > 0, direction.opposite().leads(whole(d), to: divisor.value())

  answer = Magnitude.of(n).over(divisor, direction)
  claim direction.leads(quotient(n, d), to: answer.value())
  claim if whole(n).is_at_most(divisor.value()) { not one.is_below(answer) }

  whole_number_is_exact(n)
  compares_by_value(divisor, Magnitude.of(n))
  is_never_negative(answer)
  fraction.multiplies_out(answer.value(), n, d)
  fraction.multiplication_commutes(answer.value(), whole(d))
  fraction.multiplication_commutes(answer.value(), divisor.value())
  if n == 0 {
    fraction.multiplying_by_ends(whole(d))
  } else {
    quotient_is_rounded(Magnitude.of(n), divisor, direction)
    if direction is :up {
      fraction.scaling_keeps_order(divisor.value(), whole(d), answer.value())
    } else {
      fraction.scaling_keeps_order(whole(d), divisor.value(), answer.value())
    }
  }
}

internal proof fn units_are_a_bound(m: Magnitude, place: Int, direction: Direction) {
  require -1074 <= place <= 0, m.exponent <= place + 63

  units = m.in_units_of(place, direction)
  claim direction.leads(m.value(), to: binary(units, place))
  claim is_cut_from(units, m.fraction, 1 << (64 + place - m.exponent), direction)
  claim if direction is :up { (units == 0) == m.is_zero() }

  distance = 64 + place - m.exponent
  shift_splits(m.fraction, distance)
  fraction.binary_shifts(units, distance, m.exponent - 64)
  fraction.binaries_compare(Int(units) << distance, m.fraction, m.exponent - 64)
}

// Rounding to a whole number doesn't pass any other whole number.
internal proof fn units_stay_between(m: Magnitude, most: Int, direction: Direction) {
  require whole(1).is_at_most(m.value()), m.value().is_at_most(whole(most)), m.exponent <= 63

  units = m.in_units_of(0, direction)
  claim 1 <= units <= most and direction.leads(m.value(), to: whole(units))

  distance = 64 - m.exponent
  units_are_a_bound(m, 0, direction)
  shift_splits(m.fraction, distance)
  fraction.binary_is_quotient(m.fraction, -distance)
  fraction.quotients_compare(1, 1, m.fraction, 1 << distance)
  fraction.quotients_compare(m.fraction, 1 << distance, most, 1)
}

// A magnitude is at least 2^(exponent - 1), and below 2^exponent.
internal proof fn exponent_gives_size(m: Magnitude, n: Int) {
  require m.exponent > 0

  claim if m.value().is_at_most(whole(n)) { pow2(m.exponent - 1) <= n }
  claim if whole(n).is_at_most(m.value()) { n <= pow2(m.exponent) }

  fraction.binary_shifts(1, 63, m.exponent - 64)
  fraction.binary_shifts(1, 64, m.exponent - 64)
  fraction.binaries_compare(1 << 63, m.fraction, m.exponent - 64)
  fraction.binaries_compare(m.fraction, 1 << 64, m.exponent - 64)
  prove binary(1, m.exponent - 1) == whole(pow2(m.exponent - 1)) by {
    unfold binary(1, m.exponent - 1)
  }

  prove binary(1, m.exponent) == whole(pow2(m.exponent)) by { unfold binary(1, m.exponent) }
  fraction.quotients_compare(pow2(m.exponent - 1), 1, n, 1)
}

proof fn size_of_float_bits(units: u64, place: Int) {
  require -1074 <= place <= 0, units <= 1 << 53, units >= 1 << 52 or place == -1074

  bits = u64(((place + 1074) << 52) + units)
  claim fraction.size_of_float(F64.from_bits(bits)) == binary(units, place)

  fraction.binary_shifts(1 << 52, 1, place)
}

internal proof fn float_is_a_bound(m: Magnitude, direction: Direction) {
  require not one.is_below(m)

  x = m.to_float(direction)
  claim 0.0 <= x <= 1.0
  claim direction.leads(m.value(), to: fraction.size_of_float(x))
  claim if direction is :up { (x == 0.0) == m.is_zero() } else { (x == 1.0) == (m == one) }

  place = max(m.exponent - 53, -1074)
  units = m.in_units_of(place, direction)
  units_are_a_bound(m, place, direction)
  size_of_float_bits(units, place)
}

// A product has the errors of both of its factors, and one more rounding.
internal proof fn product_adds_errors(
  a: Magnitude,
  b: Magnitude,
  x: Fraction,
  y: Fraction,
  direction: Direction,
  j: Int,
  k: Int,
  parts: Int,
) {
  require a.approximates(x, direction, j), b.approximates(y, direction, k)
  require 0 <= j, 0 <= k, j + k < parts <= 1 << 63, a.exponent + b.exponent < Int.max_value()
  require a.is_zero() or b.is_zero() or a.exponent + b.exponent > zero_exponent + 1

  claim a.times(b, direction).approximates(x.times(y), direction, parts)

  product_is_a_bound(a, b, x, y, direction)
  product_is_rounded(a, b, direction)
  fraction.errors_multiply(a.value(), b.value(), x, y, j, k)
  fraction.errors_add(
    a.times(b, direction).value(),
    a.value().times(b.value()),
    x.times(y),
    1,
    j + k,
    parts,
  )
}

proof fn one_is_a_power_of_ten(direction: Direction) { claim one.is_power_of_ten(0, direction) }

proof fn next_powers_of_ten(total: Magnitude, n: Int, direction: Direction) {
  require total.is_power_of_ten(n, direction), 0 <= 2 * n <= largest_power_of_ten

  square = total.times(total, direction)
  claim if n > 0 { square.is_power_of_ten(2 * n, direction) }
  claim square.times(Magnitude.of(10), direction).is_power_of_ten(2 * n + 1, direction)

  (ten, power, parts) = (Magnitude.of(10), whole(pow10(n)), max(3 * n - 1, 0))
  whole_number_is_exact(10)
  fraction.is_near_itself(whole(10))
  pow10_of_sum(n, n)
  fraction.wholes_multiply(pow10(n), pow10(n))
  fraction.wholes_multiply(pow10(2 * n), 10)
  product_adds_errors(total, total, power, power, direction, parts, parts, 2 * parts + 1)
  product_adds_errors(
    square,
    ten,
    whole(pow10(2 * n)),
    whole(10),
    direction,
    2 * parts + 1,
    0,
    6 * n + 2,
  )
}
