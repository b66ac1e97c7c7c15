// The laws of fractions, proved from those of whole numbers. The prover applies a lemma that has an
// `about` line by itself.
part of fraction

// Euclid's algorithm.
spec fn lowest_terms(n: Int, d: Int) -> (Int, Int) {
  opaque

  require d > 0
  decreases d

  claim result.1 > 0 and result.0 * d == n * result.1

  (count, rest) = divide(n, d)
  if rest == 0 { return (count, 1) }

  (a, b) = lowest_terms(d, rest)
  (count * a + b, a)
}

spec fn divide(n: Int, d: Int) -> (Int, Int) {
  opaque

  require d > 0

  claim n == result.0 * d + result.1 and 0 <= result.1 < d

  if n % d < 0 { (n / d - 1, n % d + d) } else { (n / d, n % d) }
}

proof fn lowest_terms_are_unique(n: Int, d: Int, m: Int, e: Int) {
  require d > 0, e > 0, n * e == m * d
  decreases d

  claim lowest_terms(n, d) == lowest_terms(m, e)

  (q, r) = divide(n, d)
  (p, s) = divide(m, e)
  prove (q - p) * (d * e) == s * d - r * e
  prove q == p
  if r > 0 { lowest_terms_are_unique(d, r, e, s) }
}

pub proof fn is_a_quotient(x: Fraction) { claim x == quotient(x.numerator, x.denominator) }

pub proof fn quotients_compare(n: Int, d: Int, m: Int, e: Int) {
  require d > 0, e > 0

  about quotient(n, d).is_at_most(quotient(m, e))

  claim quotient(n, d).is_at_most(quotient(m, e)) == (n * e <= m * d)

  (x, y) = (quotient(n, d), quotient(m, e))
  (a, b) = (x.numerator * y.denominator, y.numerator * x.denominator)
  prove (a - b) * (d * e) == (n * e - m * d) * (x.denominator * y.denominator)
}

pub proof fn quotients_are_equal(n: Int, d: Int, m: Int, e: Int) {
  require d > 0, e > 0, n * e == m * d

  claim quotient(n, d) == quotient(m, e)

  lowest_terms_are_unique(n, d, m, e)
}

pub proof fn quotients_multiply(n: Int, d: Int, m: Int, e: Int) {
  require d > 0, e > 0

  claim quotient(n, d).times(quotient(m, e)) == quotient(n * m, d * e)

  (x, y) = (quotient(n, d), quotient(m, e))
  quotients_are_equal(x.numerator * y.numerator, x.denominator * y.denominator, n * m, d * e)
}

pub proof fn quotients_add(n: Int, d: Int, m: Int, e: Int) {
  require d > 0, e > 0

  claim quotient(n, d).plus(quotient(m, e)) == quotient(n * e + m * d, d * e)

  (x, y) = (quotient(n, d), quotient(m, e))
  sum = x.numerator * y.denominator + y.numerator * x.denominator
  quotients_are_equal(sum, x.denominator * y.denominator, n * e + m * d, d * e)
}

pub proof fn quotient_complement(n: Int, d: Int) {
  require d > 0

  claim quotient(n, d).complement() == quotient(d - n, d)

  x = quotient(n, d)
  quotients_are_equal(x.denominator - x.numerator, x.denominator, d - n, d)
}

pub proof fn order_is_total(x: Fraction, y: Fraction) {
  about x.is_at_most(y)

  claim x.is_at_most(y) or y.is_at_most(x)
  claim (x.is_at_most(y) and y.is_at_most(x)) == (x == y)

  if x.is_at_most(y) and y.is_at_most(x) {
    lowest_terms_are_unique(x.numerator, x.denominator, y.numerator, y.denominator)
  }
}

pub proof fn order_is_transitive(x: Fraction, y: Fraction, z: Fraction) {
  about x.is_at_most(y), y.is_at_most(z)

  claim if x.is_at_most(y) and y.is_at_most(z) { x.is_at_most(z) }
}

pub proof fn complement_undoes_itself(x: Fraction) {
  about x.complement()

  claim x.complement().complement() == x

  quotient_complement(x.numerator, x.denominator)
}

pub proof fn complement_reverses_order(x: Fraction, y: Fraction) {
  claim y.complement().is_at_most(x.complement()) == x.is_at_most(y)

  quotients_compare(
    y.denominator - y.numerator,
    y.denominator,
    x.denominator - x.numerator,
    x.denominator,
  )
}

pub proof fn complement_of_ends() {
  claim whole(0).complement() == whole(1) and whole(1).complement() == whole(0)
  claim quotient(1, 2).complement() == quotient(1, 2)
}

pub proof fn binary_of_zero(power: Int) { claim binary(0, power) == whole(0) }

// Bits can be moved between a number and its exponent.
pub proof fn binary_shifts(n: Int, shift: Int, power: Int) {
  require shift >= 0

  claim binary(n << shift, power) == binary(n, power + shift)

  pow2_is_shift(shift)
  pow2_splits(power, shift)
  quotients_are_equal(
    (n << shift) * pow2(power),
    pow2(-power),
    n * pow2(power + shift),
    pow2(-power - shift),
  )
}

proof fn pow2_splits(a: Int, b: Int) {
  claim pow2(a) * pow2(b) * pow2(-a - b) == pow2(a + b) * pow2(-a) * pow2(-b)

  pow2_of_sum(max(a, 0), max(b, 0))
  pow2_of_sum(max(a, 0) + max(b, 0), max(-a - b, 0))
  pow2_of_sum(max(-a, 0), max(-b, 0))
  pow2_of_sum(max(-a, 0) + max(-b, 0), max(a + b, 0))
}

pub proof fn binaries_compare(n: Int, m: Int, power: Int) {
  claim binary(n, power).is_at_most(binary(m, power)) == (n <= m)

  quotients_compare(n * pow2(power), pow2(-power), m * pow2(power), pow2(-power))
}

pub proof fn binary_is_quotient(n: Int, power: Int) {
  require power <= 0

  claim binary(n, power) == quotient(n, 1 << -power)

  pow2_is_shift(-power)
}

pub proof fn binaries_multiply(n: Int, a: Int, m: Int, b: Int) {
  claim binary(n, a).times(binary(m, b)) == binary(n * m, a + b)

  pow2_splits(a, b)
  quotients_multiply(n * pow2(a), pow2(-a), m * pow2(b), pow2(-b))
  quotients_are_equal(
    n * pow2(a) * (m * pow2(b)),
    pow2(-a) * pow2(-b),
    n * m * pow2(a + b),
    pow2(-a - b),
  )
}

pub proof fn binaries_add(n: Int, m: Int, power: Int) {
  claim binary(n, power).plus(binary(m, power)) == binary(n + m, power)

  (up, down) = (pow2(power), pow2(-power))
  quotients_add(n * up, down, m * up, down)
  quotients_are_equal(n * up * down + m * up * down, down * down, (n + m) * up, down)
}

pub proof fn quotients_are_near(n: Int, m: Int, d: Int, parts: Int) {
  require d > 0, n >= 0, m >= 0
  require (n - m) * (1 << 63) <= parts * n, (m - n) * (1 << 63) <= parts * m

  claim quotient(n, d).is_near(quotient(m, d), parts)

  kept = (1 << 63) - parts
  quotients_multiply(n, d, kept, 1 << 63)
  quotients_multiply(m, d, kept, 1 << 63)
  quotients_compare(n * kept, d * (1 << 63), m, d)
  quotients_compare(m * kept, d * (1 << 63), n, d)
  quotients_compare(0, 1, m, d)
}

pub proof fn binaries_are_near(n: Int, m: Int, power: Int) {
  require n >= 0, m >= 0, (n - m) * (1 << 63) <= n, (m - n) * (1 << 63) <= m

  claim binary(n, power).is_near(binary(m, power), 1)

  quotients_are_near(n * pow2(power), m * pow2(power), pow2(-power), 1)
}

pub proof fn addition_commutes(x: Fraction, y: Fraction) { claim x.plus(y) == y.plus(x) }

pub proof fn multiplication_commutes(x: Fraction, y: Fraction) { claim x.times(y) == y.times(x) }

pub proof fn multiplying_by_ends(x: Fraction) {
  claim x.times(whole(1)) == x and x.times(whole(0)) == whole(0)

  is_a_quotient(x)
  quotients_multiply(x.numerator, x.denominator, 0, 1)
}

proof fn sign_is_in_numerator(x: Fraction) { claim whole(0).is_at_most(x) == (x.numerator >= 0) }

pub proof fn scaling_keeps_order(x: Fraction, y: Fraction, factor: Fraction) {
  require x.is_at_most(y), whole(0).is_at_most(factor)

  claim x.times(factor).is_at_most(y.times(factor))

  (n, d) = (factor.numerator, factor.denominator)
  sign_is_in_numerator(factor)
  quotients_compare(x.numerator * n, x.denominator * d, y.numerator * n, y.denominator * d)
}

pub proof fn products_keep_order(a: Fraction, b: Fraction, x: Fraction, y: Fraction) {
  require whole(0).is_at_most(a), whole(0).is_at_most(b), a.is_at_most(x), b.is_at_most(y)

  claim a.times(b).is_at_most(x.times(y))

  scaling_keeps_order(a, x, b)
  scaling_keeps_order(b, y, x)
  multiplication_commutes(x, b)
}

proof fn adding_keeps_order(x: Fraction, y: Fraction, term: Fraction) {
  require x.is_at_most(y)

  claim x.plus(term).is_at_most(y.plus(term))

  (n, d) = (term.numerator, term.denominator)
  mul_monotonic(x.numerator * y.denominator, y.numerator * x.denominator, d * d)
  quotients_compare(
    x.numerator * d + n * x.denominator,
    x.denominator * d,
    y.numerator * d + n * y.denominator,
    y.denominator * d,
  )
}

pub proof fn sums_keep_order(a: Fraction, b: Fraction, x: Fraction, y: Fraction) {
  require a.is_at_most(x), b.is_at_most(y)

  claim a.plus(b).is_at_most(x.plus(y))

  adding_keeps_order(a, x, b)
  adding_keeps_order(b, y, x)
}

pub proof fn complement_is_a_chance(x: Fraction) {
  claim x.complement().is_chance() == x.is_chance()

  complement_reverses_order(whole(0), x)
}

// 1 - (1 - x)(1 - y) = x + y(1 - x)
pub proof fn complement_of_product(x: Fraction, y: Fraction) {
  claim x.complement().times(y.complement()).complement() == x.plus(y.times(x.complement()))

  (n, d, m, e) = (x.numerator, x.denominator, y.numerator, y.denominator)
  quotients_multiply(d - n, d, e - m, e)
  quotient_complement((d - n) * (e - m), d * e)
  quotients_multiply(m, e, d - n, d)
  quotients_add(n, d, m * (d - n), e * d)
  quotients_are_equal(d * e - (d - n) * (e - m), d * e, n * (e * d) + m * (d - n) * d, d * (e * d))
}

pub proof fn power_of_quotient(n: Int, d: Int, count: Int) {
  require d > 0
  decreases max(count, 0)

  claim quotient(n, d).power(count) == quotient(n.power(count), d.power(count))

  if count > 0 {
    power_of_quotient(n, d, count - 1)
    quotients_multiply(n.power(count - 1), d.power(count - 1), n, d)
  }
}

pub proof fn first_powers(x: Fraction, count: Int) {
  about x.power(count)

  claim if count == 0 { x.power(count) == whole(1) } else if count == 1 { x.power(count) == x }

  multiplying_by_ends(x)
}

// The steps by which a power is worked out from the bits of its exponent.
pub proof fn square_and_multiply(x: Fraction, count: Int) {
  require count >= 0

  claim x.power(2 * count) == x.power(count).times(x.power(count))
  claim x.power(2 * count + 1) == x.power(2 * count).times(x)

  (n, d) = (x.numerator, x.denominator)
  is_a_quotient(x)
  power_of_quotient(n, d, count)
  power_of_quotient(n, d, 2 * count)
  power_of_sum(n, count, count)
  power_of_sum(d, count, count)
  quotients_multiply(n.power(count), d.power(count), n.power(count), d.power(count))
}

proof fn quotients_blend(n: Int, d: Int, a: Int, e: Int, b: Int, f: Int) {
  require d > 0, e > 0, f > 0

  claim quotient(n, d).blend(quotient(a, e), quotient(b, f))
    == quotient(n * a * f + (d - n) * b * e, d * e * f)

  quotient_complement(n, d)
  quotients_multiply(d - n, d, b, f)
  quotients_add(n * a, d * e, (d - n) * b, d * f)
  quotients_are_equal(
    n * a * (d * f) + (d - n) * b * (d * e),
    d * e * (d * f),
    n * a * f + (d - n) * b * e,
    d * e * f,
  )
}

pub proof fn blend_of_equals(p: Fraction, x: Fraction) {
  claim p.blend(x, x) == x

  (n, d, a, e) = (p.numerator, p.denominator, x.numerator, x.denominator)
  is_a_quotient(p)
  quotients_blend(n, d, a, e, a, e)
  quotients_are_equal(n * a * e + (d - n) * a * e, d * e * e, a, e)
}

pub proof fn blend_of_complements(p: Fraction, x: Fraction, y: Fraction) {
  claim p.blend(x.complement(), y.complement()) == p.blend(x, y).complement()

  (n, d, a, e, b, f) =
    (p.numerator, p.denominator, x.numerator, x.denominator, y.numerator, y.denominator)
  quotients_blend(n, d, a, e, b, f)
  quotients_blend(n, d, e - a, e, f - b, f)
  quotient_complement(n * a * f + (d - n) * b * e, d * e * f)
}

pub proof fn blend_swaps(p: Fraction, x: Fraction, y: Fraction) {
  claim p.complement().blend(y, x) == p.blend(x, y)

  unfold p.blend(x, y)
  unfold p.complement().blend(y, x)
}

pub proof fn blends_keep_order(p: Fraction, a: Fraction, b: Fraction, x: Fraction, y: Fraction) {
  require p.is_chance(), a.is_at_most(x), b.is_at_most(y)

  claim p.blend(a, b).is_at_most(p.blend(x, y))

  unfold p.blend(a, b)
  unfold p.blend(x, y)
  complement_is_a_chance(p)
  scaling_keeps_order(a, x, p)
  scaling_keeps_order(b, y, p.complement())
  multiplication_commutes(p, a)
  multiplication_commutes(p.complement(), b)
  sums_keep_order(p.times(a), p.complement().times(b), p.times(x), p.complement().times(y))
}

// More weight on the larger number gives a larger blend.
pub proof fn blend_grows(p: Fraction, q: Fraction, x: Fraction, y: Fraction) {
  require p.is_at_most(q), y.is_at_most(x)

  claim p.blend(x, y).is_at_most(q.blend(x, y))

  (n, d, m, c) = (p.numerator, p.denominator, q.numerator, q.denominator)
  (a, e, b, f) = (x.numerator, x.denominator, y.numerator, y.denominator)
  (less, more) = (n * a * f + (d - n) * b * e, m * a * f + (c - m) * b * e)
  mul_nonnegative(m * d - n * c, a * f - b * e)
  quotients_compare(less, d * e * f, more, c * e * f)
  quotients_blend(n, d, a, e, b, f)
  quotients_blend(m, c, a, e, b, f)
  is_a_quotient(p)
  is_a_quotient(x)
  is_a_quotient(y)
}

// More weight on the smaller number gives a smaller blend.
pub proof fn blend_shrinks(p: Fraction, q: Fraction, x: Fraction, y: Fraction) {
  require p.is_at_most(q), x.is_at_most(y)

  claim q.blend(x, y).is_at_most(p.blend(x, y))

  complement_reverses_order(p, q)
  blend_grows(q.complement(), p.complement(), y, x)
  blend_swaps(p, x, y)
  blend_swaps(q, x, y)
}

pub proof fn blend_by_ends(x: Fraction, y: Fraction) {
  claim whole(1).blend(x, y) == x and whole(0).blend(x, y) == y

  (a, e, b, f) = (x.numerator, x.denominator, y.numerator, y.denominator)
  is_a_quotient(x)
  is_a_quotient(y)
  quotients_blend(1, 1, a, e, b, f)
  quotients_blend(0, 1, a, e, b, f)
  quotients_are_equal(a * f, e * f, a, e)
  quotients_are_equal(b * e, e * f, b, f)
}

pub proof fn multiplies_out(x: Fraction, n: Int, d: Int) {
  require d > 0

  claim x.is_at_most(quotient(n, d)) == x.times(whole(d)).is_at_most(whole(n))
  claim quotient(n, d).is_at_most(x) == whole(n).is_at_most(x.times(whole(d)))

  quotients_multiply(x.numerator, x.denominator, d, 1)
  quotients_compare(x.numerator * d, x.denominator, n, 1)
}

pub proof fn multiplication_associates(x: Fraction, y: Fraction, z: Fraction) {
  claim x.times(y).times(z) == x.times(y.times(z))

  (a, b, c) = (x.numerator, y.numerator, z.numerator)
  (d, e, f) = (x.denominator, y.denominator, z.denominator)
  is_a_quotient(x)
  quotients_multiply(a * b, d * e, c, f)
  quotients_multiply(a, d, b * c, e * f)
}

pub proof fn product_is_not_negative(x: Fraction, y: Fraction) {
  require whole(0).is_at_most(x), whole(0).is_at_most(y)

  claim whole(0).is_at_most(x.times(y))

  products_keep_order(whole(0), whole(0), x, y)
}

// Losing `parts` at once leaves no more than losing j and then k.
proof fn losses_add(x: Fraction, j: Int, k: Int, parts: Int) {
  require whole(0).is_at_most(x), 0 <= j, 0 <= k, j + k <= parts

  claim x.times(all_but(parts)).is_at_most(x.times(all_but(j)).times(all_but(k)))

  all = 1 << 63
  quotients_multiply(all - j, all, all - k, all)
  quotients_compare(all - parts, all, (all - j) * (all - k), all * all)
  scaling_keeps_order(all_but(parts), all_but(j).times(all_but(k)), x)
  multiplication_associates(x, all_but(j), all_but(k))
}

pub proof fn is_near_itself(x: Fraction) {
  require whole(0).is_at_most(x)

  claim x.is_near(x, 0)
}

pub proof fn errors_add(x: Fraction, y: Fraction, z: Fraction, j: Int, k: Int, parts: Int) {
  require x.is_near(y, j), y.is_near(z, k), 0 <= j, 0 <= k, j + k <= parts <= 1 << 63

  claim x.is_near(z, parts)

  quotients_compare(0, 1, (1 << 63) - j, 1 << 63)
  quotients_compare(0, 1, (1 << 63) - k, 1 << 63)
  scaling_keeps_order(x.times(all_but(j)), y, all_but(k))
  scaling_keeps_order(z.times(all_but(k)), y, all_but(j))
  losses_add(x, j, k, parts)
  losses_add(z, k, j, parts)
}

proof fn scaling_keeps_error(x: Fraction, y: Fraction, factor: Fraction, parts: Int) {
  require x.is_near(y, parts), whole(0).is_at_most(factor)

  claim x.times(factor).is_near(y.times(factor), parts)

  kept = all_but(parts)
  unfold x.is_near(y, parts)
  product_is_not_negative(x, factor)
  scaling_keeps_order(x.times(kept), y, factor)
  multiplication_commutes(kept, factor)
  multiplication_associates(x, kept, factor)
  multiplication_associates(x, factor, kept)
  multiplication_associates(y, kept, factor)
  multiplication_associates(y, factor, kept)
}

pub proof fn errors_multiply(a: Fraction, b: Fraction, x: Fraction, y: Fraction, j: Int, k: Int) {
  require a.is_near(x, j), b.is_near(y, k), 0 <= j, 0 <= k, j + k <= 1 << 63

  claim a.times(b).is_near(x.times(y), j + k)

  scaling_keeps_error(b, y, x, k)
  multiplication_commutes(x, b)
  errors_add(a.times(b), x.times(b), x.times(y), j, k, j + k)
}

pub proof fn wholes_multiply(n: Int, m: Int) { claim whole(n).times(whole(m)) == whole(n * m) }

pub proof fn scientific_is_quotient(n: Int, power: Int) {
  claim scientific(n, power)
    == if power <= 0 { quotient(n, pow10(-power)) } else { whole(n * pow10(power)) }
}

// Zeros can be moved between a number and its exponent.
pub proof fn scientific_shifts(n: Int, shift: Int, power: Int) {
  require shift >= 0

  claim scientific(n * pow10(shift), power) == scientific(n, power + shift)

  if power >= 0 {
    pow10_of_sum(power, shift)
  } else if power + shift >= 0 {
    pow10_of_sum(-power, power + shift)
  } else {
    pow10_of_sum(shift, -power - shift)
  }

  quotients_are_equal(
    n * pow10(shift) * pow10(power),
    pow10(-power),
    n * pow10(power + shift),
    pow10(-power - shift),
  )
}

pub proof fn scientifics_compare(n: Int, m: Int, power: Int) {
  claim scientific(n, power).is_at_most(scientific(m, power)) == (n <= m)

  quotients_compare(n * pow10(power), pow10(-power), m * pow10(power), pow10(-power))
}

pub proof fn sign_of_scientific(n: Int, power: Int) {
  claim scientific(n, power).is_at_most(whole(0)) == (n <= 0)
  claim whole(0).is_at_most(scientific(n, power)) == (n >= 0)

  quotients_compare(n * pow10(power), pow10(-power), 0, 1)
}

// A number that's near a whole one is at least its share of it.
pub proof fn is_above_share(x: Fraction, n: Int, parts: Int, m: Int) {
  require x.is_near(whole(n), parts), m * (1 << 63) <= n * ((1 << 63) - parts)

  claim whole(m).is_at_most(x)

  quotients_multiply(n, 1, (1 << 63) - parts, 1 << 63)
  quotients_compare(m, 1, n * ((1 << 63) - parts), 1 << 63)
}

// What's known of a number whose error is at most a quarter.
pub proof fn is_within_quarter(x: Fraction, y: Fraction, parts: Int, n: Int) {
  require x.is_near(y, parts), 0 <= parts <= 1 << 61

  claim if quotient(4 * n, 3).is_at_most(y) { whole(n).is_at_most(x) }
  claim if y.is_at_most(quotient(3 * n, 4)) { x.is_at_most(whole(n)) }

  allows_more_error(x, y, parts, 1 << 61)
  quotients_are_equal(3 << 61, 1 << 63, 3, 4)
  if quotient(4 * n, 3).is_at_most(y) {
    scaling_keeps_order(quotient(4 * n, 3), y, quotient(3, 4))
    quotients_multiply(4 * n, 3, 3, 4)
    quotients_are_equal(12 * n, 12, n, 1)
  }

  is_a_quotient(x)
  quotients_multiply(x.numerator, x.denominator, 3, 4)
  quotients_compare(x.numerator * 3, x.denominator * 4, 3 * n, 4)
  quotients_compare(x.numerator, x.denominator, n, 1)
}

proof fn multiplication_distributes(x: Fraction, y: Fraction, factor: Fraction) {
  claim x.plus(y).times(factor) == x.times(factor).plus(y.times(factor))

  (a, b, c) = (x.numerator, y.numerator, factor.numerator)
  (d, e, f) = (x.denominator, y.denominator, factor.denominator)
  is_a_quotient(factor)
  quotients_multiply(a * e + b * d, d * e, c, f)
  quotients_add(a * c, d * f, b * c, e * f)
  quotients_are_equal(
    (a * e + b * d) * c,
    d * e * f,
    a * c * (e * f) + b * c * (d * f),
    d * f * (e * f),
  )
}

// Nothing cancels in a sum of numbers that aren't negative.
pub proof fn sums_keep_error(a: Fraction, b: Fraction, x: Fraction, y: Fraction, parts: Int) {
  require a.is_near(x, parts), b.is_near(y, parts)

  claim a.plus(b).is_near(x.plus(y), parts)

  kept = all_but(parts)
  unfold a.is_near(x, parts)
  unfold b.is_near(y, parts)
  quotients_add(0, 1, 0, 1)
  multiplication_distributes(a, b, kept)
  multiplication_distributes(x, y, kept)
  sums_keep_order(x.times(kept), y.times(kept), a, b)
}

proof fn have_common_denominator(x: Fraction, y: Fraction) {
  d = x.denominator * y.denominator
  claim x == quotient(x.numerator * y.denominator, d)
    and y == quotient(y.numerator * x.denominator, d)

  quotients_are_equal(x.numerator, x.denominator, x.numerator * y.denominator, d)
  quotients_are_equal(y.numerator, y.denominator, y.numerator * x.denominator, d)
}

proof fn near_quotients_differ(n: Int, m: Int, d: Int, parts: Int) {
  require d > 0, quotient(n, d).is_near(quotient(m, d), parts)

  claim (n - m) * (1 << 63) <= parts * n and (m - n) * (1 << 63) <= parts * m

  kept = (1 << 63) - parts
  quotients_multiply(n, d, kept, 1 << 63)
  quotients_multiply(m, d, kept, 1 << 63)
  quotients_compare(n * kept, d * (1 << 63), m, d)
  quotients_compare(m * kept, d * (1 << 63), n, d)
}

// Taking a number up to 3/4 from 1 magnifies its error four times at most.
pub proof fn complement_keeps_error(x: Fraction, y: Fraction) {
  require x.is_near(y, 4), x.is_at_most(whole(1)), y.is_at_most(quotient(3, 4))

  claim x.is_near(y, 16) and x.complement().is_near(y.complement(), 16)

  (n, m, d) =
    (x.numerator * y.denominator, y.numerator * x.denominator, x.denominator * y.denominator)
  have_common_denominator(x, y)
  near_quotients_differ(n, m, d, 4)
  quotients_compare(m, d, 3, 4)
  quotient_complement(n, d)
  quotient_complement(m, d)
  quotients_are_near(n, m, d, 16)
  quotients_are_near(d - n, d - m, d, 16)
}

pub proof fn allows_more_error(x: Fraction, y: Fraction, parts: Int, more: Int) {
  require x.is_near(y, parts), 0 <= parts <= more <= 1 << 63

  claim x.is_near(y, more)

  is_near_itself(y)
  errors_add(x, y, y, parts, 0, more)
}
