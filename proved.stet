// This file is only here for its proofs. It has no "pub module" line, so users can't import it.
import ./fraction { Fraction, quotient, whole }
import ./point
import ./probability { Bounds, Outcome, Probability, is_safest, safest, written_value }

// Taking the complement twice returns identical bits.
pub proof fn complement_undoes_itself(chance: Probability, event: Bounds) {
  claim chance.complement().complement().words() == chance.words()
  claim event.complement().complement().lower.words() == event.lower.words()
  claim event.complement().complement().upper.words() == event.upper.words()
}

// The words are laid out as README.md says, and give back the probability that they came from.
pub proof fn words_read_back(chance: Probability) {
  (head, digits) = (chance.words().0, chance.words().1)
  claim chance.stored_value() == fraction.binary(digits, head % (1 << 63) - (1 << 61) - 64)
  claim chance.is_likely() == (head >= 1 << 63)
  claim Probability.from_words(head, digits) == chance
}

// What's stored is never more than a half, so it's the smaller of the chance and its complement.
pub proof fn stores_the_smaller_side(chance: Probability) {
  claim whole(0).is_at_most(chance.stored_value())
  claim chance.stored_value().is_at_most(quotient(1, 2))
  claim if chance.is_likely() { chance.stored_value().is_below(quotient(1, 2)) }

  point.value_from_tail(chance)
}

// A probability and its complement add up to exactly 1.
pub proof fn complement_is_exact(event: Bounds) {
  claim event.complement().lower.value() == event.upper.value().complement()
  claim event.complement().upper.value() == event.lower.value().complement()

  point.complement_is_exact(event.lower)
  point.complement_is_exact(event.upper)
}

// One event is ranked below another exactly when its upper bound is less than the other's lower.
pub proof fn ranks_only_without_overlap(a: Bounds, b: Bounds) {
  spec is_a_below = a.upper.value().is_below(b.lower.value())
  spec is_b_below = b.upper.value().is_below(a.lower.value())
  claim match a.rank(b) {
    :less_likely => is_a_below
    :more_likely => is_b_below
    :overlapping => not is_a_below and not is_b_below
  }

  compares_by_value(a.upper, b.lower)
  compares_by_value(b.upper, a.lower)
}

// A design is never ranked as safer unless it truly is.
pub proof fn ranking_is_true(a: Bounds, b: Bounds, x: Fraction, y: Fraction) {
  require a.encloses(x), b.encloses(y)

  claim if a.rank(b) is :less_likely { x.is_below(y) }
  claim if a.rank(b) is :more_likely { y.is_below(x) }

  ranks_only_without_overlap(a, b)
}

// Whatever the true chances are within their bounds, the design that's picked is truly safer than
// any other.
pub proof fn the_safest_is_truly_safest(
  chances: [Bounds],
  of: Outcome,
  other: Size,
  x: Fraction,
  y: Fraction,
) {
  require other < chances.size, chances[other].encloses(y)

  claim if safest(chances, of) returns picked {
    if picked != other and chances[picked].encloses(x) {
      if of is :failing { x.is_below(y) } else { y.is_below(x) }
    }
  }

  prove every chance in chances {
    if chance.encloses(x) {
      (if chance.upper.is_below(chances[other].lower) { x.is_below(y) })
        and (if chances[other].upper.is_below(chance.lower) { y.is_below(x) })
    }
  } by {
    ranking_is_true(chance, chances[other], x, y)
  }
}

// Chances of failing and their complements, as chances of holding, get the same answer or the same
// refusal.
pub proof fn picks_the_same_either_way(risks: [Bounds], holds: [Bounds]) {
  require holds == risks.map(risk => risk.complement())

  claim if safest(risks, :failing) returns picked {
    safest(holds, :holding) returns same and same == picked
  }

  claim if safest(holds, :holding) returns picked {
    safest(risks, :failing) returns same and same == picked
  }

  claim (safest(risks, :failing) fails :no_designs) == (safest(holds, :holding) fails :no_designs)

  prove every position in 0..risks.size {
    is_safest(risks, position, :failing) == is_safest(holds, position, :holding)
  } by {
    prove every at in 0..risks.size {
      risks[position].upper.is_below(risks[at].lower)
        == holds[at].upper.is_below(holds[position].lower)
    } by {
      point.complement_reverses_order(risks[position].upper, risks[at].lower)
    }
  }
}

// A lower bound is never above its upper one, so no claim about what bounds enclose is empty.
pub proof fn bounds_enclose_their_ends(event: Bounds) {
  claim event.encloses(event.lower.value()) and event.encloses(event.upper.value())

  compares_by_value(event.upper, event.lower)
}

// A possible event is never reported as impossible, or an unsure one as certain.
pub proof fn sure_events_are_truly_sure(event: Bounds, x: Fraction) {
  require event.encloses(x)

  claim if event.is_impossible() { x == whole(0) }
  claim if event.is_certain() { x == whole(1) }
}

// Written bounds still enclose the true chance. So a possible event's upper bound is never written
// as 0, or an unsure one's lower bound as 1.
pub proof fn decimals_enclose(event: Bounds, digits: probability.Digits, x: Fraction) {
  require event.encloses(x)

  claim if event.to_decimals(digits) returns (lower, upper) {
    written_value(lower) is some(least)
      and least.is_at_most(x)
      and written_value(upper) is some(most)
      and x.is_at_most(most)
  }
}

// Enclosing the truth isn't enough, since bounds of 0 and 1 always do. A tiny risk also keeps its
// digits, whether it's a chance of failing or of holding.
pub proof fn combining_keeps_digits(a: Bounds, b: Bounds) {
  require a.lower.is_clear_of_underflow(), a.upper.is_clear_of_underflow()
  require b.lower.is_clear_of_underflow(), b.upper.is_clear_of_underflow()

  claim a.both(b).lower.keeps_digits_of(a.lower.value().times(b.lower.value()))
  claim a.both(b).upper.keeps_digits_of(a.upper.value().times(b.upper.value()))
  claim a.either(b).lower.keeps_digits_of(a.lower.value().either(b.lower.value()))
  claim a.either(b).upper.keeps_digits_of(a.upper.value().either(b.upper.value()))

  point.product_keeps_digits(a.lower, b.lower, :down)
  point.product_keeps_digits(a.upper, b.upper, :up)
  point.union_keeps_digits(a.lower, b.lower, :up)
  point.union_keeps_digits(a.upper, b.upper, :down)
}

// The operations' claims use these two methods, so this says what they mean.
pub proof fn sure_events_have_sure_values(event: Bounds) {
  claim event.is_impossible() == (event.upper.value() == whole(0))
  claim event.is_certain() == (event.lower.value() == whole(1))

  point.has_one_form(event.upper, Probability.zero())
  point.has_one_form(event.lower, Probability.one())
}

pub proof fn compares_by_value(a: Probability, b: Probability) {
  claim a.is_below(b) == a.value().is_below(b.value())
  claim (a == b) == (a.value() == b.value())

  point.compares_by_value(a, b)
  point.has_one_form(a, b)
}
