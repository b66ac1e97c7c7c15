// This file is only here for its proofs. It has no "pub module" line, so users can't import it.
import ./probability { Bounds, Probability }

// Taking the complement twice returns identical bits.
pub proof fn complement_undoes_itself(chance: Probability, event: Bounds) {
  claim chance.complement().complement().words() == chance.words()
  claim event.complement().complement().lower.words() == event.lower.words()
  claim event.complement().complement().upper.words() == event.upper.words()
}

// Proofs have only whole numbers, so they count a probability in units of 2^-(scale + 64). Every
// probability is a whole number of those if the scale is at least this.
const finest_scale = 1 << 61

spec fn units_in_one(scale: Int) -> Int { (1 << 64) * power_of_two(scale) }

spec fn power_of_two(n: Int) -> Int {
  if n < 0 { 0 } else { 1 << n }
}

spec fn exponent_of(chance: Probability) -> Int { chance.words().0 % (1 << 63) - finest_scale }

spec fn stored_units(chance: Probability, scale: Int) -> Int {
  chance.words().1 * power_of_two(scale + exponent_of(chance))
}

// What a probability's bits mean.
spec fn units(chance: Probability, scale: Int) -> Int {
  stored = stored_units(chance, scale)
  if chance.words().0 >= 1 << 63 { units_in_one(scale) - stored } else { stored }
}

// What's stored is never more than a half, so it's the smaller of the chance and its complement.
pub proof fn stores_the_smaller_side(chance: Probability, scale: Int) {
  require scale >= finest_scale

  claim 0 <= 2 * stored_units(chance, scale) <= units_in_one(scale)
  claim if chance.is_likely() { 2 * stored_units(chance, scale) < units_in_one(scale) }

  if exponent_of(chance) < 0 {
    lower_exponent_is_less(chance.words().1, scale + exponent_of(chance), 1 << 63, scale)
  }
}

// A probability and its complement add up to exactly 1.
pub proof fn complement_is_exact(event: Bounds, scale: Int) {
  require scale >= finest_scale

  claim units(event.complement().lower, scale) + units(event.upper, scale) == units_in_one(scale)
  claim units(event.complement().upper, scale) + units(event.lower, scale) == units_in_one(scale)
}

// One event is ranked below another exactly when its upper bound is less than the other's lower.
pub proof fn ranks_only_without_overlap(a: Bounds, b: Bounds, scale: Int) {
  require scale >= finest_scale

  spec is_a_below = units(a.upper, scale) < units(b.lower, scale)
  spec is_b_below = units(b.upper, scale) < units(a.lower, scale)
  claim match a.rank(b) {
    :less_likely => is_a_below
    :more_likely => is_b_below
    :overlapping => not is_a_below and not is_b_below
  }

  compares_by_value(a.upper, b.lower, scale)
  compares_by_value(b.upper, a.lower, scale)
}

// The operations' claims use these two methods, so this says what they mean.
pub proof fn sure_events_have_sure_values(event: Bounds, scale: Int) {
  require scale >= finest_scale

  claim event.is_impossible() == (units(event.upper, scale) == 0)
  claim event.is_certain() == (units(event.lower, scale) == units_in_one(scale))

  stores_the_smaller_side(event.lower, scale)
  stores_the_smaller_side(event.upper, scale)
}

pub proof fn compares_by_value(a: Probability, b: Probability, scale: Int) {
  require scale >= finest_scale

  claim a.is_below(b) == (units(a, scale) < units(b, scale))

  stores_the_smaller_side(a, scale)
  stores_the_smaller_side(b, scale)
  compares_tails_by_value(a, b, scale)
  compares_tails_by_value(b, a, scale)
}

proof fn compares_tails_by_value(a: Probability, b: Probability, scale: Int) {
  require scale >= finest_scale

  claim a.tail().is_below(b.tail()) == (stored_units(a, scale) < stored_units(b, scale))

  (m, n) = (scale + exponent_of(a), scale + exponent_of(b))
  if m < n { lower_exponent_is_less(a.words().1, m, b.words().1, n) }
  if n < m { lower_exponent_is_less(b.words().1, n, a.words().1, m) }
}

proof fn lower_exponent_is_less(a: Int, m: Int, b: Int, n: Int) {
  require 0 <= a < 1 << 64, b >= 1 << 63, 0 <= m < n

  claim a * power_of_two(m) < b * power_of_two(n)
}
