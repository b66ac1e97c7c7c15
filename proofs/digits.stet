// What strings of decimal digits are worth.
part of probability

spec fn are_digits(text: [u8]) -> Bool {
  every byte in text { '0' <= byte <= '9' }
}

spec fn is_trimmed(digits: [u8]) -> Bool {
  are_digits(digits) and digits.size > 0 and digits[0] != '0' and digits[digits.size - 1] != '0'
}

spec fn number(digits: [u8]) -> Int { value_of_digits(digits, 10) }

// Returns 0.digits / 10^zeros.
spec fn after_point(digits: [u8], zeros: Int) -> Fraction {
  scientific(number(digits), -zeros - digits.size)
}

proof fn digits_join(a: [u8], b: [u8]) {
  decreases b.size

  claim number(a + b) == number(a) * pow10(b.size) + number(b)

  if b.size > 0 { digits_join(a, b[..b.size - 1]) }
}

proof fn digits_split(digits: [u8], at: Int) {
  require 0 <= at <= digits.size

  claim number(digits) == number(digits[..at]) * pow10(digits.size - at) + number(digits[at..])
}

proof fn digits_fit(digits: [u8]) {
  require are_digits(digits)
  decreases digits.size

  claim number(digits) < pow10(digits.size)
  claim (number(digits) == 0) == every digit in digits { digit == '0' }

  if digits.size > 0 { digits_fit(digits[..digits.size - 1]) }
}

proof fn first_digit_decides(digits: [u8]) {
  require are_digits(digits), digits.size > 0

  unit = pow10(digits.size - 1)
  claim (digits[0] - '0') * unit <= number(digits) < (digits[0] - '0' + 1) * unit
}

// Trimming zeros off a number's digits only changes its exponent.
proof fn trimming_zeros(all: [u8], power: Int) {
  require are_digits(all)

  digits = all.trim_chars("0")
  claim are_digits(digits) and (digits.size == 0) == (number(all) == 0)
  claim if digits.size > 0 {
    digits[0] != '0'
      and digits[digits.size - 1] != '0'
      and scientific(number(all), power) == after_point(digits, all.skip(0, "0") - all.size - power)
  }

  end = all.skip_back("0")
  start = all[..end].skip(0, "0")
  prove digits == all[start..end]
  digits_fit(all)
  if digits.size > 0 {
    digits_split(all, end)
    digits_fit(all[end..])
    digits_split(all[..end], start)
    digits_fit(all[..start])
    prove number(all) == number(digits) * pow10(all.size - end)
    fraction.scientific_shifts(number(digits), all.size - end, power)
  }
}
