// Why `parse` encloses what's written.
part of probability

proof fn sure_events_stand_for_ends() {
  claim impossible().stands_for(whole(0)) and certain().stands_for(whole(1))

  point.values_of_ends()
}

// How 0.digits / 10^zeros compares with a half and with 1.
proof fn size_of_decimal(digits: [u8], zeros: Int) {
  require is_trimmed(digits)

  x = after_point(digits, zeros)
  claim number(digits) > 0
  claim (x == whole(1)) == (zeros == -1 and digits == "1")
  claim x.is_below(whole(1)) == (zeros >= 0)
  claim if zeros >= 0 {
    (2 * number(digits) < pow10(zeros + digits.size)) == (zeros > 0 or digits[0] < '5')
  }

  (n, places) = (number(digits), zeros + digits.size)
  unit = pow10(digits.size - 1)
  first_digit_decides(digits)
  prove pow10(digits.size) == 10 * unit and unit <= n < 10 * unit
  prove (n == unit) == (digits == "1")

  fraction.scientific_is_quotient(n, -places)
  if places >= 0 {
    if zeros > 0 { pow10_grows(digits.size + 1, places) }
    if zeros < -1 { pow10_grows(places + 1, digits.size - 1) }
    fraction.quotients_compare(n, pow10(places), 1, 1)
  }
}

proof fn complement_of_decimal(digits: [u8], rest: [u8]) {
  require rest.size == digits.size, number(rest) + number(digits) == pow10(digits.size)

  claim after_point(rest, 0).complement() == after_point(digits, 0)

  fraction.scientific_is_quotient(number(rest), -rest.size)
  fraction.scientific_is_quotient(number(digits), -digits.size)
  fraction.quotient_complement(number(rest), pow10(rest.size))
}

// Cutting digits off the end of a number leaves it within one of its last remaining digit.
proof fn leading_digits_enclose(digits: [u8], zeros: Int, start: Int, end: Int) {
  require are_digits(digits), zeros >= 0, 0 < 2 * number(digits) <= pow10(zeros + digits.size)
  require start == digits.skip(0, "0"), end == min(start + digits_in_word, digits.size)

  least = number(digits[start..end])
  most = least + Int(end < digits.size)
  divisor = pow10(zeros + end)
  claim start < end and most <= 10_000_000_000_000_000_000 and 5 * most <= 3 * divisor
  claim quotient(least, divisor).is_at_most(after_point(digits, zeros))
  claim after_point(digits, zeros).is_at_most(quotient(most, divisor))

  (dropped, power) = (digits.size - end, -zeros - digits.size)
  digits_fit(digits[..start])
  digits_fit(digits[start..end])
  digits_fit(digits[end..])
  digits_split(digits, end)
  digits_split(digits[..end], start)
  prove least * pow10(dropped) <= number(digits) <= most * pow10(dropped)
  pow10_of_sum(zeros + end, dropped)
  pow10_grows(end - start, 19)
  fraction.scientific_shifts(least, dropped, power)
  fraction.scientific_shifts(most, dropped, power)
  fraction.scientifics_compare(least * pow10(dropped), number(digits), power)
  fraction.scientifics_compare(number(digits), most * pow10(dropped), power)
  fraction.scientific_is_quotient(least, -zeros - end)
}

proof fn quotients_enclose(
  least: u64,
  most: u64,
  places: Int,
  smaller: Magnitude,
  larger: Magnitude,
) {
  require smaller.is_power_of_ten(places, :down), larger.is_power_of_ten(places, :up)
  require 0 <= places <= magnitude.largest_power_of_ten,
    least <= most,
    5 * most <= 3 * pow10(places)

  (lower, upper) = (Magnitude.of(least).over(larger, :down), Magnitude.of(most).over(smaller, :up))
  claim lower.value().is_at_most(quotient(least, pow10(places)))
  claim quotient(most, pow10(places)).is_at_most(upper.value())
  claim not upper.is_below(lower) and not magnitude.one.is_below(upper)
  claim if places >= vanishing_zeros { lower == magnitude.zero }

  (divisor, parts) = (pow10(places), max(3 * places - 1, 0))
  magnitude.quotient_is_a_bound(least, larger, divisor, :down)
  magnitude.quotient_is_a_bound(most, smaller, divisor, :up)
  fraction.is_above_share(smaller.value(), divisor, parts, most)
  mul_monotonic(least, most, divisor)
  fraction.quotients_compare(least, divisor, most, divisor)
  magnitude.compares_by_value(upper, lower)
}

proof fn complement_stands_for(x: Fraction) {
  claim x.complement().is_chance() == x.is_chance()
  claim (x.complement() == whole(0)) == (x == whole(1))
  claim (x.complement() == whole(1)) == (x == whole(0))

  fraction.complement_is_a_chance(x)
}

proof fn negative_is_no_chance(n: Int, power: Int) {
  claim (scientific(n, power) == whole(0)) == (n == 0)
  claim if n >= 0 { scientific(-n, power).is_chance() == (n == 0) }
  claim whole(0).is_chance()

  fraction.sign_of_scientific(-n, power)
}

// Why an exponent can be cut back to the farthest one.
proof fn far_exponents_agree(n: Int, power: Int, true_power: Int) {
  require n >= 0

  (x, truth) = (scientific(n, power), scientific(n, true_power))
  claim (x == whole(0)) == (truth == whole(0)) and whole(0).is_at_most(truth)
  claim if true_power < power { truth.is_at_most(x) }
  claim if 0 < power < true_power { x == truth or not (x.is_chance() or truth.is_chance()) }

  fraction.sign_of_scientific(n, power)
  fraction.sign_of_scientific(n, true_power)
  if true_power < power {
    fraction.scientific_shifts(n, power - true_power, true_power)
    fraction.scientifics_compare(n, n * pow10(power - true_power), true_power)
  } else if 0 < power and n > 0 {
    fraction.scientific_is_quotient(n, power)
    fraction.scientific_is_quotient(n, true_power)
    mul_monotonic(1, n, pow10(power))
    mul_monotonic(1, n, pow10(true_power))
    fraction.quotients_compare(n * pow10(power), 1, 1, 1)
    fraction.quotients_compare(n * pow10(true_power), 1, 1, 1)
  }
}
