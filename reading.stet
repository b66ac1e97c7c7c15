// Reads a probability from decimal text.
part of probability

// Every number with this many digits fits in a u64.
const digits_in_word = 19

// A larger exponent gives the same answer as this one, since either puts the number far above 1 or
// far below the smallest probability, however many digits come before it.
const farthest_exponent = 1_000_000_000_000_000_000

// With this many zeros after its point, a number is below the smallest probability.
const vanishing_zeros = 900_000_000_000_000_000

// Reads a decimal such as "0.25", "3e-400" or "0.9999999999999999999999", or a complement such as
// "1 - 1e-30". It may have any number of digits, and the bounds enclose exactly what's written.
pub fn parse(text: Str) -> Bounds fails Invalid {
  claim if written_value(text) is some(truth) {
    if truth.is_chance() { succeeds and result.stands_for(truth) } else { fails :out_of_range }
  } else {
    fails :not_a_number
  }

  claim never panics
  claim terminates

  (before, after) = text.cut('-')
  if before.trim() == "1" and after is some(risk) {
    proof if signed_value(risk.trim()) is some(x) { complement_stands_for(x) }
    return parse_signed(risk.trim()).complement()
  }

  parse_signed(text.trim())
}

// The number that some text spells, whether or not it's a chance.
internal spec fn written_value(text: [u8]) -> Fraction? {
  (before, after) = text.cut('-')
  if before.trim() == "1" and after is some(risk) {
    return (try signed_value(risk.trim())).complement()
  }

  signed_value(text.trim())
}

spec fn signed_value(text: [u8]) -> Fraction? {
  opaque
  is_negative = text.starts_with("-")
  (n, power) = try digits_and_power(text[Int(is_negative or text.starts_with("+"))..])
  scientific(if is_negative { -n } else { n }, power)
}

// For example, "2.50e-7" is 250 * 10^-9.
spec fn digits_and_power(text: [u8]) -> (Int, Int)? {
  opaque
  (decimal, exponent) = text.cut(if text.has('E') { 'E' } else { 'e' })
  (before, after) = decimal.cut('.')
  digits = before + (after else [])
  if digits.size == 0 or not are_digits(digits) { return none }

  power = if exponent is some(written) { try parsed_int(written) } else { 0 }
  (number(digits), power - (after else []).size)
}

fn parse_signed(text: Str) -> Bounds fails Invalid {
  claim if signed_value(text) is some(truth) {
    if truth.is_chance() { succeeds and result.stands_for(truth) } else { fails :out_of_range }
  } else {
    fails :not_a_number
  }

  (is_negative, unsigned) = split_sign(text)
  proof if digits_and_power(unsigned) is some((n, power)) { negative_is_no_chance(n, power) }
  bounds = parse_unsigned(unsigned)
  if is_negative and not bounds.is_impossible() { fail :out_of_range }
  bounds
}

fn parse_unsigned(text: Str) -> Bounds fails Invalid {
  claim if digits_and_power(text) is some((n, power)) {
    n >= 0
      and if scientific(n, power).is_chance() {
        succeeds and result.stands_for(scientific(n, power))
      } else {
        fails :out_of_range
      }
  } else {
    fails :not_a_number
  }

  proof unfold digits_and_power(text)
  (decimal, exponent_text) = if text.has('E') { text.cut('E') } else { text.cut('e') }
  exponent = if exponent_text is some(written) { parse_exponent(written) } else { 0 }
  (before, after) = decimal.cut('.')
  all_digits = before + (after else "")
  if not is_digits(all_digits) { fail :not_a_number }

  power = exponent - (after else "").size
  proof if digits_and_power(text) is some((n, true_power)) {
    far_exponents_agree(n, power, true_power)
  }

  enclose_scientific(all_digits, power)
}

// Encloses all_digits * 10^power.
fn enclose_scientific(all_digits: Str, power: Int) -> Bounds fails Invalid {
  proved require are_digits(all_digits), power.abs() <= farthest_exponent + all_digits.size

  spec truth = scientific(number(all_digits), power)
  claim if truth.is_chance() { succeeds and result.stands_for(truth) } else { fails :out_of_range }
  claim if succeeds and power + all_digits.size <= -vanishing_zeros {
    result.lower == Probability.zero()
  }

  claim never panics

  digits = all_digits.trim_chars("0")
  proof trimming_zeros(all_digits, power)
  proof fraction.sign_of_scientific(number(all_digits), power)
  proof sure_events_stand_for_ends()
  if digits.is_empty() { return impossible() }

  // The number is 0.digits, with this many zeros after the point.
  zeros = all_digits.bytes.skip(0, "0") - all_digits.size - power
  proof size_of_decimal(digits, zeros)
  if zeros == -1 and digits == "1" { return certain() }
  if zeros < 0 { fail :out_of_range }

  // The digits are subtracted from 1 before anything is rounded, so a run of nines loses nothing.
  if zeros == 0 and digits[0] >= '5' {
    rest = digits_from_one(digits)
    proof complement_of_decimal(digits, rest)
    return enclose_digits(rest, 0).complement()
  }

  enclose_digits(digits, zeros)
}

fn parse_exponent(text: Str) -> Int fails Invalid {
  claim if parsed_int(text) is some(n) {
    succeeds and result == max(-farthest_exponent, min(n, farthest_exponent))
  } else {
    fails :not_a_number
  }

  (is_negative, digits) = split_sign(text)
  if not is_digits(digits) { fail :not_a_number }

  size = if digits.to_int() is some(n) and n < farthest_exponent { n } else { farthest_exponent }
  if is_negative { -size } else { size }
}

fn split_sign(text: Str) -> (Bool, Str) {
  claim result.0 == text.starts_with("-")
  claim result.1 == text.bytes[Int(result.0 or text.starts_with("+"))..]

  if text.strip_prefix("-") is some(rest) { (true, rest) } else { (false, text.trim_prefix("+")) }
}

fn is_digits(text: Str) -> Bool {
  not text.is_empty() and text.bytes.all(byte => byte.is_digit())
}

// Returns the digits of 1 - 0.digits, given that the last one isn't 0.
fn digits_from_one(digits: Str) -> Text {
  spec is_decimal = are_digits(digits) and digits.size > 0 and digits[digits.size - 1] != '0'
  claim if is_decimal {
    are_digits(result)
      and result.size == digits.size
      and number(result) + number(digits) == pow10(digits.size)
  }

  var rest = ""
  for at, digit in digits.bytes {
    invariant if is_decimal {
      are_digits(rest)
        and rest.size == at
        and number(rest) + number(digits.bytes[..at]) == pow10(at) - Int(at < digits.size)
    }

    from = if at == digits.size - 1 { 10 } else { 9 }
    rest.add_int(from - Int(digit - '0'))
  }

  rest
}

// Encloses 0.digits / 10^zeros, given that it's above 0 and at most a half.
fn enclose_digits(digits: Str, zeros: Int) -> Bounds {
  proved require zeros >= 0, zeros + digits.size <= magnitude.largest_power_of_ten
  proved require are_digits(digits), 0 < 2 * number(digits) <= pow10(zeros + digits.size)

  claim result.encloses(after_point(digits, zeros))
  claim if zeros >= vanishing_zeros { result.lower == Probability.zero() }
  claim never panics

  start = digits.bytes.skip(0, "0")
  end = min(start + digits_in_word, digits.size)
  proof leading_digits_enclose(digits, zeros, start, end)
  least = digits.slice(start, end)?.to_u64() else panic("up to 19 digits fit in a word")
  most = least + u64(end < digits.size)
  larger = magnitude.power_of_ten(zeros + end, :up)
  smaller = magnitude.power_of_ten(zeros + end, :down)
  proof quotients_enclose(least, most, zeros + end, smaller, larger)
  enclosing(Magnitude.of(least).over(larger, :down), Magnitude.of(most).over(smaller, :up))
}
