// What each operation on probabilities does to their exact values.
part of point

internal proof fn value_from_tail(p: Probability) {
  claim p.stored_value() == p.tail().value()
  claim p.value() == if p.is_likely() { p.tail().value().complement() } else { p.tail().value() }
  claim whole(0).is_at_most(p.tail().value()) and p.tail().value().is_at_most(quotient(1, 2))
  claim p.is_likely() == quotient(1, 2).is_below(p.value())
  claim p.value().is_chance()

  magnitude.values_of_constants()
  magnitude.is_never_negative(p.tail())
  magnitude.compares_by_value(magnitude.half, p.tail())
  magnitude.compares_by_value(p.tail(), magnitude.half)
  fraction.complement_of_ends()
  fraction.complement_reverses_order(whole(0), p.tail().value())
}

internal proof fn values_of_ends() {
  claim Probability.zero().value() == whole(0) and Probability.one().value() == whole(1)

  magnitude.values_of_constants()
}

internal proof fn complement_is_exact(p: Probability) {
  claim p.complement().value() == p.value().complement()

  prove p.complement().tail() == p.tail()

  value_from_tail(p)
  value_from_tail(p.complement())
  magnitude.values_of_constants()
  fraction.complement_of_ends()
}

internal proof fn compares_by_value(a: Probability, b: Probability) {
  claim a.is_below(b) == a.value().is_below(b.value())

  value_from_tail(a)
  value_from_tail(b)
  magnitude.compares_by_value(a.tail(), b.tail())
  magnitude.compares_by_value(b.tail(), a.tail())
  fraction.complement_reverses_order(a.tail().value(), b.tail().value())
}

internal proof fn has_one_form(a: Probability, b: Probability) {
  claim (a == b) == (a.value() == b.value())

  compares_by_value(a, b)
  compares_by_value(b, a)
}

internal proof fn storing_is_exact(chance: Magnitude) {
  require not magnitude.one.is_below(chance)

  claim Probability.of(chance).value() == chance.value()

  if magnitude.half.is_below(chance) { magnitude.difference_is_exact(chance) }
}

internal proof fn chance_is_a_bound(p: Probability, direction: Direction) {
  claim direction.leads(p.value(), to: p.chance(direction).value())

  value_from_tail(p)
  magnitude.difference_is_rounded(p.tail(), direction)
}

// The complement of a bound is a bound on the complement, from the other side.
internal proof fn complement_is_a_bound(p: Probability, x: Fraction, direction: Direction) {
  claim direction.leads(x.complement(), to: p.complement().value())
    == direction.opposite().leads(x, to: p.value())

  complement_is_exact(p)
  fraction.complement_reverses_order(x, p.value())
}

// A product of bounds is a bound on the product.
internal proof fn product_is_a_bound(
  a: Probability,
  b: Probability,
  x: Fraction,
  y: Fraction,
  direction: Direction,
) {
  require x.is_chance(), y.is_chance()
  require direction.leads(x, to: a.value()), direction.leads(y, to: b.value())

  claim direction.leads(x.times(y), to: a.times(b, direction).value())

  product_is_rounded(a, b, direction)
  value_from_tail(a)
  value_from_tail(b)
  if direction is :up { fraction.products_keep_order(x, y, a.value(), b.value()) }
}

internal proof fn products_are_in_order(
  a: Probability,
  b: Probability,
  c: Probability,
  d: Probability,
) {
  require not c.is_below(a), not d.is_below(b)

  claim not c.times(d, :up).is_below(a.times(b, :down))

  value_from_tail(a)
  value_from_tail(b)
  compares_by_value(c, a)
  compares_by_value(d, b)
  product_is_rounded(a, b, :down)
  product_is_a_bound(c, d, a.value(), b.value(), :up)
  compares_by_value(c.times(d, :up), a.times(b, :down))
}

proof fn product_is_rounded(a: Probability, b: Probability, direction: Direction) {
  claim direction.leads(a.value().times(b.value()), to: a.times(b, direction).value())

  value_from_tail(a)
  value_from_tail(b)
  if not (a.is_likely() and b.is_likely()) {
    chance_is_a_bound(a, direction)
    magnitude.product_is_a_bound(
      a.chance(direction),
      b.chance(direction),
      a.value(),
      b.value(),
      direction,
    )
    product = a.chance(direction).times(b.chance(direction), direction)
    prove a.times(b, direction).tail() == product and not a.times(b, direction).is_likely()
  } else if a.tail().is_below(b.tail()) {
    fraction.multiplication_commutes(a.value(), b.value())
    likely_product_is_a_bound(b.tail(), a.tail(), direction)
  } else {
    likely_product_is_a_bound(a.tail(), b.tail(), direction)
  }
}

proof fn likely_product_is_a_bound(x: Magnitude, y: Magnitude, direction: Direction) {
  require x.is_below(magnitude.half), y.is_below(magnitude.half)

  reversed = direction.opposite()
  part = y.times(x.from_one(reversed), reversed)
  sum = x.plus(part, reversed)
  truth = x.value().complement().times(y.value().complement())
  claim not magnitude.one.is_below(sum)
  claim direction.leads(truth, to: Probability.of(sum).complement().value())

  magnitude.difference_is_rounded(x, reversed)

  magnitude.product_is_a_bound(y, x.from_one(reversed), y.value(), x.value().complement(), reversed)
  magnitude.sum_is_a_bound(x, part, x.value(), y.value().times(x.value().complement()), reversed)
  fraction.complement_of_product(x.value(), y.value())
  storing_is_exact(sum)
  complement_is_a_bound(Probability.of(sum), truth.complement(), direction)
}

internal proof fn complement_reverses_order(a: Probability, b: Probability) {
  claim a.complement().is_below(b) == b.complement().is_below(a)
  claim b.complement().is_below(a.complement()) == a.is_below(b)
}

proof fn weighted_sum_is_a_bound(
  weight: Magnitude,
  rare: Magnitude,
  usual: Magnitude,
  x: Fraction,
  direction: Direction,
) {
  require not magnitude.half.is_below(weight), not magnitude.half.is_below(usual)
  require not magnitude.one.is_below(rare), x.is_chance(), direction.leads(x, to: rare.value())

  claim direction.leads(
    weight.value().blend(x, usual.value()),
    to: weighted_sum(weight, rare, usual, direction).value(),
  )

  (w, rest) = (weight.value(), weight.from_one(direction))
  (rare_part, usual_part) = (weight.times(rare, direction), rest.times(usual, direction))
  magnitude.is_never_negative(weight)
  magnitude.is_never_negative(usual)
  magnitude.difference_is_rounded(weight, direction)
  magnitude.product_is_a_bound(weight, rare, w, x, direction)
  magnitude.product_is_a_bound(rest, usual, w.complement(), usual.value(), direction)
  magnitude.sum_is_a_bound(
    rare_part,
    usual_part,
    w.times(x),
    w.complement().times(usual.value()),
    direction,
  )
  magnitude.two_halves_fit(rare_part, usual_part, direction)
  storing_is_exact(rare_part.plus(usual_part, direction))
}

proof fn blend_is_rounded(
  p: Probability,
  if_so: Probability,
  if_not: Probability,
  direction: Direction,
) {
  claim direction.leads(
    p.value().blend(if_so.value(), if_not.value()),
    to: p.blend(if_so, if_not, direction).value(),
  )

  (rare, usual) = if p.is_likely() { (if_not, if_so) } else { (if_so, if_not) }
  weight = p.tail().value()
  value_from_tail(p)
  value_from_tail(usual)
  fraction.blend_swaps(weight, rare.value(), usual.value())
  if usual.is_likely() {
    reversed = direction.opposite()
    missed = rare.complement().chance(reversed)
    sum = weighted_sum(p.tail(), missed, usual.tail(), reversed)
    value_from_tail(rare.complement())
    complement_is_exact(rare)
    chance_is_a_bound(rare.complement(), reversed)
    weighted_sum_is_a_bound(p.tail(), missed, usual.tail(), rare.value().complement(), reversed)
    fraction.blend_of_complements(weight, rare.value(), usual.value())
    complement_is_a_bound(sum, weight.blend(rare.value(), usual.value()).complement(), direction)
  } else {
    value_from_tail(rare)
    weighted_sum_is_a_bound(p.tail(), rare.chance(direction), usual.tail(), rare.value(), direction)
  }
}

// A blend of bounds is a bound on the blend.
internal proof fn blend_is_a_bound(
  p: Probability,
  if_so: Probability,
  if_not: Probability,
  x: Fraction,
  y: Fraction,
  direction: Direction,
) {
  require direction.leads(x, to: if_so.value()), direction.leads(y, to: if_not.value())

  claim direction.leads(p.value().blend(x, y), to: p.blend(if_so, if_not, direction).value())

  blend_is_rounded(p, if_so, if_not, direction)
  value_from_tail(p)
  if direction is :up {
    fraction.blends_keep_order(p.value(), x, y, if_so.value(), if_not.value())
  }
}

internal proof fn product_keeps_digits(a: Probability, b: Probability, direction: Direction) {
  require a.is_clear_of_underflow(), b.is_clear_of_underflow()

  claim a.times(b, direction).keeps_digits_of(a.value().times(b.value()))

  value_from_tail(a)
  value_from_tail(b)
  if not (a.is_likely() and b.is_likely()) {
    unlikely_product_keeps_digits(a, b, direction)
  } else if a.tail().is_below(b.tail()) {
    fraction.multiplication_commutes(a.value(), b.value())
    likely_product_keeps_digits(b.tail(), a.tail(), direction)
  } else {
    likely_product_keeps_digits(a.tail(), b.tail(), direction)
  }
}

proof fn chance_is_rounded(p: Probability, direction: Direction) {
  claim p.chance(direction).is_rounded_from(p.value(), direction)

  value_from_tail(p)
  magnitude.difference_is_rounded(p.tail(), direction)
  fraction.is_near_itself(p.value())
  fraction.allows_more_error(p.value(), p.value(), 0, 1)
}

proof fn unlikely_product_keeps_digits(a: Probability, b: Probability, direction: Direction) {
  require a.is_clear_of_underflow(),
    b.is_clear_of_underflow(),
    not (a.is_likely() and b.is_likely())

  (x, y) = (a.value(), b.value())
  claim a.times(b, direction).keeps_digits_of(x.times(y))

  product = a.chance(direction).times(b.chance(direction), direction)
  prove a.times(b, direction).tail() == product and not a.times(b, direction).is_likely()
  value_from_tail(a)
  value_from_tail(b)
  value_from_tail(a.times(b, direction))
  chance_is_rounded(b, direction)
  magnitude.product_adds_errors(a.chance(direction), b.chance(direction), x, y, direction, 1, 1, 4)
  prove x.times(y).is_at_most(quotient(1, 2)) by {
    fraction.multiplying_by_ends(quotient(1, 2))
    fraction.multiplication_commutes(x, y)
    if a.is_likely() {
      fraction.products_keep_order(y, x, quotient(1, 2), whole(1))
    } else {
      fraction.products_keep_order(x, y, quotient(1, 2), whole(1))
    }
  }

  fraction.complement_keeps_error(product.value(), x.times(y))
}

proof fn likely_product_keeps_digits(x: Magnitude, y: Magnitude, direction: Direction) {
  require x.is_below(magnitude.half), y.is_below(magnitude.half)
  require y.is_zero() or y.exponent > -(1 << 60)

  reversed = direction.opposite()
  part = y.times(x.from_one(reversed), reversed)
  sum = x.plus(part, reversed)
  (p, q) = (x.value().complement(), y.value().complement())
  claim not magnitude.one.is_below(sum)
  claim Probability.of(sum).complement().keeps_digits_of(p.times(q))

  magnitude.is_never_negative(x)
  magnitude.is_never_negative(y)
  fraction.is_near_itself(x.value())
  fraction.allows_more_error(x.value(), x.value(), 0, 2)
  magnitude.difference_is_rounded(x, reversed)
  magnitude.product_adds_errors(y, x.from_one(reversed), y.value(), p, reversed, 0, 1, 2)
  fraction.sums_keep_error(x.value(), part.value(), x.value(), y.value().times(p), 2)
  magnitude.sum_is_rounded(x, part, reversed)
  fraction.complement_of_product(x.value(), y.value())
  fraction.errors_add(sum.value(), x.value().plus(part.value()), p.times(q).complement(), 1, 2, 4)
  prove p.times(q).complement().is_at_most(quotient(3, 4)) by {
    complement_is_over_half(x)
    fraction.products_keep_order(quotient(1, 2), quotient(1, 2), p, q)
    fraction.quotients_multiply(1, 2, 1, 2)
    fraction.quotient_complement(1, 4)
    fraction.complement_reverses_order(quotient(1, 4), p.times(q))
  }

  storing_is_exact(sum)
  value_from_tail(Probability.of(sum))
  complement_is_exact(Probability.of(sum))
  fraction.complement_keeps_error(sum.value(), p.times(q).complement())
}

proof fn complement_is_over_half(x: Magnitude) {
  require x.is_below(magnitude.half)

  claim quotient(1, 2).is_at_most(x.value().complement())

  magnitude.compares_by_value(x, magnitude.half)
  fraction.complement_reverses_order(x.value(), quotient(1, 2))
}

internal proof fn union_keeps_digits(a: Probability, b: Probability, direction: Direction) {
  require a.is_clear_of_underflow(), b.is_clear_of_underflow()

  neither = a.complement().times(b.complement(), direction)
  claim neither.complement().keeps_digits_of(a.value().either(b.value()))

  product_keeps_digits(a.complement(), b.complement(), direction)
  complement_is_exact(a)
  complement_is_exact(b)
  complement_is_exact(neither)
}
