// What each operation on probabilities does to their exact values.
part of point

internal proof fn value_from_tail(p: Probability) {
  claim p.stored_value() == p.tail().value()
  claim p.value() == if p.is_likely() { p.tail().value().complement() } else { p.tail().value() }
  claim whole(0).is_at_most(p.tail().value()) and p.tail().value().is_at_most(quotient(1, 2))
  claim p.is_likely() == quotient(1, 2).is_below(p.value())
  claim p.value().is_chance()

  unfold p.value()
  magnitude.values_of_constants()
  magnitude.is_never_negative(p.tail())
  magnitude.compares_by_value(magnitude.half, p.tail())
  magnitude.compares_by_value(p.tail(), magnitude.half)
  fraction.complement_of_ends()
  fraction.complement_reverses_order(whole(0), p.tail().value())
  fraction.complement_reverses_order(quotient(1, 2), p.tail().value())
  prove whole(0).is_at_most(quotient(1, 2)) and quotient(1, 2).is_at_most(whole(1))
}

internal proof fn values_of_ends() {
  claim Probability.zero().value() == whole(0) and Probability.one().value() == whole(1)

  value_from_tail(Probability.zero())
  value_from_tail(Probability.one())
  magnitude.values_of_constants()
  fraction.complement_of_ends()
}

internal proof fn complement_is_exact(p: Probability) {
  claim p.complement().value() == p.value().complement()

  prove p.complement().tail() == p.tail()

  value_from_tail(p)
  value_from_tail(p.complement())
  magnitude.values_of_constants()
  fraction.complement_of_ends()
}

internal proof fn compares_by_value(a: Probability, b: Probability) {
  claim a.is_below(b) == a.value().is_below(b.value())

  value_from_tail(a)
  value_from_tail(b)
  magnitude.compares_by_value(a.tail(), b.tail())
  magnitude.compares_by_value(b.tail(), a.tail())
  fraction.complement_reverses_order(a.tail().value(), b.tail().value())
}

internal proof fn has_one_form(a: Probability, b: Probability) {
  claim (a == b) == (a.value() == b.value())

  compares_by_value(a, b)
  compares_by_value(b, a)
}
