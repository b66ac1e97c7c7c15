// Why the decimals that are written enclose the bounds.
part of probability

import ../magnitude { Direction }

// The exponents of one huge power of ten give log2(10) closely enough to check `log10_of_two`.
// The build works them out, and their type tells the prover what they are.
const huge = PowerOfTen(1 << 60)

type PowerOfTen { n: Int, above: Magnitude, below: Magnitude }
  claim @above.is_power_of_ten(@n, :up) and @below.is_power_of_ten(@n, :down)

fn PowerOfTen.new(n: Int) -> PowerOfTen {
  require 0 <= n <= magnitude.largest_power_of_ten

  PowerOfTen { n, above: magnitude.power_of_ten(n, :up), below: magnitude.power_of_ten(n, :down) }
}

proof fn powers_are_powers(n: Int) {
  decreases max(n, 0)

  claim pow2(n) == Int(2).power(n) and pow10(n) == Int(10).power(n)

  if n > 0 { powers_are_powers(n - 1) }
}

proof fn power_is_strict(low: Int, high: Int, n: Int) {
  require 1 <= low < high, n > 0

  claim low.power(n) < high.power(n)
}

// If a^p <= b^q, then a^x <= b^y wherever x / y <= p / q.
proof fn logarithms_compare(a: Int, p: Int, b: Int, q: Int, x: Int, y: Int) {
  require a >= 1, b >= 1, p > 0, q >= 0, x >= 0, y >= 0, a.power(p) <= b.power(q), x * q <= y * p

  claim a.power(x) <= b.power(y)

  power_grows_with_base(a.power(p), b.power(q), x)
  power_of_power(a, x, p)
  power_grows_with_exponent(b, q * x, y * p)
  if b.power(y) < a.power(x) { power_is_strict(b.power(y), a.power(x), p) }
}

proof fn measures_logarithm(measure: PowerOfTen, bits: Int, places: Int) {
  (power, above, below) = (measure.n, measure.above, measure.below)

  require power > 0, bits >= 0, places >= 0
  require places * above.exponent <= (bits + 1) * power
  require bits * power <= (places + 2) * (below.exponent - 1)

  claim pow10(places) <= pow2(bits + 1) and pow2(bits) <= pow10(places + 2)

  magnitude.exponent_gives_size(above, pow10(power))
  magnitude.exponent_gives_size(below, pow10(power))
  powers_are_powers(power)
  logarithms_compare(10, power, 2, above.exponent, places, bits + 1)
  logarithms_compare(2, below.exponent - 1, 10, power, bits, places + 2)
}

proof fn logarithm_is_right(bits: Int) {
  require 0 <= bits <= 1 << 61

  places = bits * log10_of_two / (1 << 64)
  claim pow10(places) <= pow2(bits + 1) and pow2(bits) <= pow10(places + 2)

  measures_logarithm(huge, bits, places)
}

// Whether units / 10^places is a bound on the tail, and is above 0 and well below 1.
spec fn are_units_of(tail: Magnitude, units: Int, places: Int, direction: Direction) -> Bool {
  places > 0
    and 0 < units <= 7 * pow10(places - 1)
    and units < 1 << 63
    and direction.leads(tail.value(), to: scientific(units, -places))
}

// The tail times its power of ten is large enough to have a digit, and small enough to fit in a
// word and to stay below that power, with room for an error of a quarter.
proof fn size_of_scaled_tail(tail: Magnitude, places: Int) {
  require not tail.is_zero(), not magnitude.half.is_below(tail)
  require places == 18 + (1 - tail.exponent) * log10_of_two / (1 << 64)

  truth = tail.value().times(whole(pow10(places)))
  claim quotient(4, 3).is_at_most(truth) and truth.is_at_most(quotient(3 * (1 << 63) - 3, 4))
  claim truth.is_at_most(quotient(21 * pow10(places - 1), 4))

  (bits, f) = (1 - tail.exponent, Int(tail.fraction))
  (two, ten) = (pow2(bits), pow10(places - 18))
  logarithm_is_right(bits)
  prove pow10(places) == 1_000_000_000_000_000_000 * ten by { pow10_of_sum(18, places - 18) }
  prove pow10(places - 16) == 100 * ten
  (n, d) = (f * pow10(places), (1 << 63) * two)
  prove truth == quotient(n, d) by {
    fraction.binary_is_quotient(f, -bits - 63)
    shift_of_sum(63, bits)
    pow2_is_shift(bits)
    fraction.quotients_multiply(f, d, pow10(places), 1)
  }

  mul_monotonic(1 << 63, f, ten)
  mul_monotonic(f, 1 << 64, ten)
  fraction.quotients_compare(4, 3, n, d)
  fraction.quotients_compare(n, d, 3 * (1 << 63) - 3, 4)
  prove 2 * f <= d

  fraction.quotients_compare(n, d, 21 * pow10(places - 1), 4)
}

proof fn scaled_tail_fits(tail: Magnitude, places: Int, power: Magnitude, direction: Direction) {
  require not tail.is_zero(), not magnitude.half.is_below(tail)
  require places == 18 + (1 - tail.exponent) * log10_of_two / (1 << 64)
  require power.is_power_of_ten(places, direction)

  scaled = tail.times(power, direction)
  claim scaled.exponent <= 63
  claim are_units_of(tail, scaled.in_units_of(0, direction), places, direction)

  (ten, most) = (whole(pow10(places)), min(7 * pow10(places - 1), (1 << 63) - 1))
  truth = tail.value().times(ten)
  magnitude.is_never_negative(tail)
  fraction.is_near_itself(tail.value())
  magnitude.product_adds_errors(
    tail,
    power,
    tail.value(),
    ten,
    direction,
    0,
    3 * places - 1,
    3 * places,
  )
  size_of_scaled_tail(tail, places)
  fraction.is_within_quarter(scaled.value(), truth, 3 * places, 1)
  fraction.is_within_quarter(scaled.value(), truth, 3 * places, most)
  if scaled.exponent > 63 {
    magnitude.exponent_gives_size(scaled, most)
    pow2_grows(63, scaled.exponent - 1)
  }

  magnitude.units_stay_between(scaled, most, direction)
  units = scaled.in_units_of(0, direction)
  fraction.scientific_is_quotient(units, -places)
  fraction.multiplies_out(tail.value(), units, pow10(places))
}

proof fn digit_is_dropped(tail: Magnitude, units: Int, places: Int, direction: Direction) {
  require are_units_of(tail, units, places, direction), units >= 10

  fewer = if direction is :up { (units + 9) / 10 } else { units / 10 }
  claim are_units_of(tail, fewer, places - 1, direction)

  fraction.scientific_shifts(fewer, 1, -places)
  fraction.scientifics_compare(units, 10 * fewer, -places)
}

proof fn units_are_written(units: Int, places: Int) {
  require places > 0, 0 < units <= 7 * pow10(places - 1), units < 1 << 63

  all = decimal(units)
  digits = all.trim_chars("0")
  claim is_trimmed(digits) and digits.size <= all.size <= min(places, 19)
  claim after_point(digits, places - all.size) == scientific(units, -places)

  number_reads_back(units, 0)
  trimming_zeros(all, -places)
  first_digit_decides(all)
  if all.size > places { pow10_grows(places, all.size - 1) }
  prove all.skip(0, "0") == 0
}

spec fn on_side(x: Fraction, is_complement: Bool) -> Fraction {
  if is_complement { x.complement() } else { x }
}

proof fn tail_gives_bound(chance: Probability, digits: [u8], zeros: Int, direction: Direction) {
  tail = after_point(digits, zeros)

  require is_trimmed(digits), zeros >= 0
  require (if chance.is_likely() { direction.opposite() } else { direction }).leads(
    chance.tail().value(),
    to: tail,
  )

  x = on_side(tail, chance.is_likely())
  claim x.is_chance() and direction.leads(chance.value(), to: x)

  size_of_decimal(digits, zeros)
  fraction.sign_of_scientific(number(digits), -zeros - digits.size)
  fraction.complement_is_a_chance(tail)
  fraction.complement_reverses_order(tail, chance.tail().value())
}

proof fn padding_adds_zeros(padded: [u8], digits: [u8], zeros: Int) {
  require is_trimmed(digits), zeros >= 0, padded.size == zeros + digits.size
  require padded[zeros..] == digits, every i in 0..zeros { padded[i] == '0' }

  claim are_digits(padded) and after_point(padded, 0) == after_point(digits, zeros)

  digits_split(padded, zeros)
  digits_fit(padded[..zeros])
}

proof fn cuts_between(before: [u8], mark: u8, after: [u8]) {
  require not before.has(mark)

  claim (before + [mark] + after).cut(mark) == (before, some(after))
}

// Text that begins and ends with a digit has no spaces to trim, and no sign.
proof fn is_unsigned(text: [u8]) {
  require text.size > 0, '0' <= text[0] <= '9', '0' <= text[text.size - 1] <= '9'

  claim text.trim() == text and (" " + text).trim() == text
  claim if digits_and_power(text) is some((n, power)) { signed_value(text) == scientific(n, power) }
}

proof fn ends_are_spelled(chance: Probability, direction: Direction) {
  claim if chance.tail().is_zero() {
    spells_bound(if chance.is_likely() { "1" } else { "0" }, chance, direction)
  }

  digit_reads_back('0')
  digit_reads_back('1')
  point.value_from_tail(chance)
}

proof fn digit_reads_back(digit: u8) {
  require '0' <= digit <= '9'

  claim written_value([digit]) == whole(digit - '0')

  prove digits_and_power([digit]) == (digit - '0', 0)

  fraction.scientific_is_quotient(digit - '0', 0)
}

proof fn plain_text_reads_back(digits: [u8]) {
  require are_digits(digits), digits.size > 0

  text = "0." + digits
  claim written_value(text) == after_point(digits, 0)

  digits_join("0", digits)
  prove digits_and_power(text) == (number(digits), -digits.size)

  is_unsigned(text)
}

proof fn exponent_text_reads_back(leading: [u8], digits: [u8], zeros: Int) {
  require is_trimmed(digits), zeros >= 0
  require leading == if digits.size > 1 { digits[..1] + "." + digits[1..] } else { digits }

  text = leading + "e-" + decimal(zeros + 1)
  claim written_value(text) == after_point(digits, zeros)
  claim written_value("1 - " + text) == after_point(digits, zeros).complement()

  exponent = decimal(zeros + 1)
  prove every byte in leading { byte == '.' or '0' <= byte <= '9' }
  prove leading + ['e'] + ("-" + exponent) == text
  prove parsed_int("-" + exponent) == -zeros - 1

  prove digits_and_power(text) == (number(digits), -zeros - digits.size)

  is_unsigned(text)
  cuts_between(leading + "e", '-', exponent)
  prove (leading + "e").trim() == leading + "e"
  cuts_between("1 ", '-', " " + text)
  prove "1 " + ['-'] + (" " + text) == "1 - " + text
}
