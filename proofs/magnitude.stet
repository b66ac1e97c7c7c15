// What each operation on magnitudes does to their exact values.
part of magnitude

internal proof fn compares_by_value(a: Magnitude, b: Magnitude) {
  claim a.is_below(b) == a.value().is_below(b.value())

  if a.exponent < b.exponent {
    lower_exponent_is_less(a, b)
  } else if b.exponent < a.exponent {
    lower_exponent_is_less(b, a)
  } else {
    fraction.binaries_compare(b.fraction, a.fraction, a.exponent - 64)
  }
}

proof fn lower_exponent_is_less(a: Magnitude, b: Magnitude) {
  require a.exponent < b.exponent

  claim a.value().is_below(b.value())

  shift = b.exponent - a.exponent
  fraction.binary_shifts(b.fraction, shift, a.exponent - 64)
  fraction.binaries_compare(Int(b.fraction) << shift, a.fraction, a.exponent - 64)
}

internal proof fn values_of_constants() {
  claim zero.value() == whole(0) and half.value() == quotient(1, 2) and one.value() == whole(1)

  fraction.binary_of_zero(zero_exponent - 64)
  fraction.binary_is_quotient(1 << 63, -64)
  fraction.quotients_are_equal(1 << 63, 1 << 64, 1, 2)
  fraction.binary_is_quotient(1 << 63, -63)
  fraction.quotients_are_equal(1 << 63, 1 << 63, 1, 1)
}

internal proof fn is_never_negative(a: Magnitude) {
  claim whole(0).is_at_most(a.value())
  claim (a.value() == whole(0)) == a.is_zero()

  fraction.binary_of_zero(a.exponent - 64)
  fraction.binaries_compare(0, a.fraction, a.exponent - 64)
  fraction.binaries_compare(a.fraction, 0, a.exponent - 64)
}
