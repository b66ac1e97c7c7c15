import random
import ../exact { Exact }
import ../probability { Probability, certain, impossible, parse, ratio }
import ../samples

// Reads what was written without the package's own reader.
fn value_of(text: Str) -> Exact {
  if text.strip_prefix("1 - ") is some(risk) { return value_of(risk).complement() }

  (number, exponent) = text.cut('e')
  shift = (exponent else "0").to_int() else panic("{text} has a bad exponent")
  fraction = number.cut('.').1 else ""
  exact.decimal(number.replace(".", ""), places: fraction.size - shift)
}

expect "{impossible().spanning(certain())}" == "[0, 1]"
expect "{ratio(1, 2)}" == "[0.5, 0.5]"
expect "{ratio(1, 3)}" == "[0.333333, 0.333334]"
expect "{ratio(2, 3)}" == "[0.666666, 0.666667]"
expect "{ratio(511, 512)}" == "[0.99804687, 0.99804688]"
expect "{ratio(1, 1024)}" == "[9.76562e-4, 9.76563e-4]"
expect "{parse("1 - 1.2345678e-400")}" == "[1 - 1.23457e-400, 1 - 1.23456e-400]"
expect parse("9.9999e-3").to_decimals(1) == ("0.009", "0.01")
expect ratio(1, 3).to_decimals(17) == ("0.33333333333333333", "0.33333333333333334")

test "the decimals enclose the bounds, and are right to about their last digit" (
  seed: u64,
  digits: probability.Digits,
) {
  var rng = random.new(seed)
  for _ in 0..10 {
    bounds = samples.bounds(edit rng)
    (lower, upper) = bounds.to_decimals(digits)
    expect value_of(lower).is_at_most(exact.of(bounds.lower))
    expect exact.of(bounds.upper).is_at_most(value_of(upper))

    // Each digit after the first is worth over three bits.
    expect exact.of(bounds.lower).agrees_with(parse(lower).lower, bits: 3 * (digits - 1))
    expect exact.of(bounds.upper).agrees_with(parse(upper).upper, bits: 3 * (digits - 1))
  }
}

// Expects the smaller side to have no more digits than were asked for, and to be off by less than
// two in the last of those places. That's one for rounding, and one for the power of ten.
fn expect_digits(text: Str, chance: Probability, digits: probability.Digits) {
  (written, truth) = if chance.is_likely() {
    (value_of(text).complement(), exact.of(chance).complement())
  } else {
    (value_of(text), exact.of(chance))
  }

  size = "{written.numerator}".size
  expect size <= digits

  last_place = exact.decimal("1", places: "{written.denominator}".size - 1 + digits - size)
  margin = last_place.plus(last_place)
  expect not truth.plus(margin).is_at_most(written) and not written.plus(margin).is_at_most(truth)
}

test "the decimals have the digits that were asked for, and no more" (seed: u64) {
  var rng = random.new(seed)
  bounds = samples.bounds(edit rng)
  for digits in 1..=17 {
    (lower, upper) = bounds.to_decimals(digits)
    expect_digits(lower, bounds.lower, digits)
    expect_digits(upper, bounds.upper, digits)
  }
}

// The true values are from Python's decimal module: 2.1677979676e-301029996 and
// 2.9171375202e-694127911065419642.
test "exponents that are too wide for exact fractions are written" {
  expect "{ratio(1, 2).every_time_in(1_000_000_000)}" == "[2.16779e-301029996, 2.1678e-301029996]"

  smallest = ratio(1, 2).every_time_in(1 << 61)
  expect smallest.to_decimals(2) == ("2.9e-694127911065419642", "3e-694127911065419642")
}

test "writing and reading never loses the bounds, at any exponent" (seed: u64) {
  var rng = random.new(seed)
  bounds = samples.bounds(edit rng).every_time_in(Int(rng.next() >> rng.between(1, 63)))
  (lower, upper) = bounds.to_decimals(17)
  expect not bounds.upper.is_below(bounds.lower)
  expect not bounds.lower.is_below(parse(lower).lower)
    and not parse(upper).upper.is_below(bounds.upper)
  expect (upper == "0") == bounds.is_impossible()
}

// Only here is the error in the power of ten large enough to reach the digits that are written.
test "all 17 digits are rounded outward when the exponent is large" (seed: u64) {
  var rng = random.new(seed)
  bounds = samples.bounds(edit rng).both(ratio(1, 2).every_time_in(rng.between(1000, 10_000)))
  (lower, upper) = bounds.to_decimals(17)
  expect value_of(lower).is_at_most(exact.of(bounds.lower))
  expect exact.of(bounds.upper).is_at_most(value_of(upper))
}
