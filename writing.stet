// Writes bounds as decimal text that still encloses the true chance.
part of probability

import ./magnitude { Direction }

// A count of significant digits. A 64-bit fraction has little to say past 17.
pub type Digits = Int where 1 <= it <= 17

// log10(2) * 2^64, rounded down.
const log10_of_two: u64 = 0x4d10_4d42_7de7_fbcc

// With more zeros than this after the point, a number is easier to read with an exponent.
const most_plain_zeros = 2

// Shows bounds as in "[0.333333, 0.333334]" or "[1 - 3.33334e-20, 1 - 3.33333e-20]".
pub Bounds is Shown {
  fn text(self) -> Text {
    (lower, upper) = @to_decimals()
    "[{lower}, {upper}]"
  }
}

// Returns the lower bound rounded down and the upper one rounded up, in forms that `parse` reads.
// Above a half, it's the complement that has this many significant digits.
pub fn Bounds.to_decimals(self, digits: Digits = 6) -> (Text, Text) {
  claim spells_bound(result.0, @lower, :down) and spells_bound(result.1, @upper, :up)
  claim never panics
  claim terminates

  (decimal_text(@lower, digits, :down), decimal_text(@upper, digits, :up))
}

// Whether the text is a number from 0 to 1 that's on this side of the chance.
spec fn spells_bound(text: [u8], chance: Probability, direction: Direction) -> Bool {
  written_value(text) is some(x) and x.is_chance() and direction.leads(chance.value(), to: x)
}

fn decimal_text(chance: Probability, count: Digits, direction: Direction) -> Text {
  claim spells_bound(result, chance, direction)

  proof ends_are_spelled(chance, direction)
  is_likely = chance.is_likely()
  if chance.tail().is_zero() {
    return if is_likely { "1" } else { "0" }
  }

  (digits, zeros) =
    leading_digits(chance.tail(), count, if is_likely { direction.opposite() } else { direction })
  proof tail_gives_bound(chance, digits, zeros, direction)
  if zeros <= most_plain_zeros {
    plain_text(digits, zeros, is_likely)
  } else {
    exponent_text(digits, zeros, is_likely)
  }
}

// Both of these write 0.digits / 10^zeros, or its complement.
fn plain_text(digits: Str, zeros: Int, is_complement: Bool) -> Text {
  proved require is_trimmed(digits), digits.size <= 19, 0 <= zeros <= most_plain_zeros

  claim written_value(result) == on_side(after_point(digits, zeros), is_complement)

  padded = "0".repeat(zeros) + digits
  proof padding_adds_zeros(padded, digits, zeros)
  proof plain_text_reads_back(padded)
  if not is_complement { return "0." + padded }

  rest = digits_from_one(padded)
  proof complement_of_decimal(rest, padded)
  proof plain_text_reads_back(rest)
  "0." + rest
}

fn exponent_text(digits: Str, zeros: Int, is_complement: Bool) -> Text {
  proved require is_trimmed(digits), digits.size <= 19, 0 <= zeros < Int.max_value()

  claim written_value(result) == on_side(after_point(digits, zeros), is_complement)

  var leading = copy digits
  if leading.size > 1 { leading.insert(1, ".") }
  proof exponent_text_reads_back(leading, digits, zeros)
  if is_complement { "1 - {leading}e-{zeros + 1}" } else { "{leading}e-{zeros + 1}" }
}

// Rounds a tail that isn't 0 to 0.digits / 10^zeros. The digits don't begin or end with 0.
fn leading_digits(tail: Magnitude, count: Digits, direction: Direction) -> (Text, Int) {
  proved require not tail.is_zero(), not magnitude.half.is_below(tail)

  claim is_trimmed(result.0)
    and result.0.size <= 19
    and 0 <= result.1 <= magnitude.largest_power_of_ten
  claim direction.leads(tail.value(), to: after_point(result.0, result.1))
  claim never panics
  claim terminates

  // This power of ten takes the tail to between 7e16 and 3e18, which fits in a word.
  var places = 18 + Int(u64(1 - tail.exponent).mul_high(log10_of_two))
  power = magnitude.power_of_ten(places, direction)
  proof scaled_tail_fits(tail, places, power, direction)

  var units = tail.times(power, direction).in_units_of(0, direction)
  while units >= u64(10).pow(count) {
    invariant are_units_of(tail, units, places, direction) and places <= 700_000_000_000_000_000
    decreases units

    proof digit_is_dropped(tail, units, places, direction)
    units = if direction is :up { units.ceil_div(10) } else { units / 10 }
    places -= 1
  }

  digits = "{units}"
  proof units_are_written(units, places)
  (digits.trim_chars("0"), places - digits.size)
}
