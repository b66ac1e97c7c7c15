import random { Rng }
import ../exact
import ../probability { Bounds, certain, impossible, parse, ratio }

const digit_set = ascii_set("0123456789")

test "each way to write a quarter is read exactly" {
  text = each(
    "0.25",
    ".25",
    "+0.25",
    " 0.25\n",
    "00.2500",
    "25e-2",
    "25.E-2",
    "0.0025e+2",
    "1 - 0.75",
    "1-75e-2",
  )
  expect parse(text) == ratio(1, 4)
}

test "the ends and the middle are exact" {
  expect parse(each("0", "-0.0", "0e99999999999999999999", "1 - 1")) == impossible()
  expect parse(each("1", "1.000", "10e-1", "0.01e2", "1 - 0")) == certain()
  expect parse(each("0.5", "1 - 0.5")) == ratio(1, 2)
}

test "what isn't a decimal is refused" {
  text = each(
    "",
    ".",
    "e5",
    "1e",
    "1e-",
    "1e--5",
    "1e-5e1",
    "1e1E1",
    "0.1.2",
    "0,5",
    "0. 5",
    "nan",
    "5%",
    "--0",
    "1 -",
    "1 - 1 - 0",
    "½",
  )
  expect parse(text) fails :not_a_number
}

// The claims of `parse` cut text where it does. This reads from left to right instead.
fn is_spelled_well(text: Str) -> Bool {
  var rest = text.trim()
  if rest.strip_prefix("1")?.trim_start().strip_prefix("-") is some(risk) {
    rest = risk.trim_start()
  }

  start = Int(rest.get(0) is some('+' | '-'))
  point = rest.bytes.skip(start, digit_set)
  has_point = rest.get(point) == '.'
  end = if has_point { rest.bytes.skip(point + 1, digit_set) } else { point }
  if end - start == Int(has_point) { return false }
  if rest.get(end) is not some('e' | 'E') { return end == rest.size }

  exponent = end + 1 + Int(rest.get(end + 1) is some('+' | '-'))
  exponent < rest.size and rest.bytes.skip(exponent, digit_set) == rest.size
}

test "every short text is called a number exactly if it's spelled as one" {
  alphabet = "01.eE+- "
  size = each(0..=6)
  for choice in 0..alphabet.size.pow(size) {
    var text = ""
    for at in 0..size {
      text.push(alphabet[choice / alphabet.size.pow(at) % alphabet.size])
    }

    var is_number = true
    _ = parse(text) catch e { is_number = e is not :not_a_number }
    expect (text, is_number) == (text, is_spelled_well(text))
  }
}

test "what isn't between 0 and 1 is refused" {
  text = each(
    "2",
    "10",
    "1.0000000000000000000000000001",
    "0.2e1",
    "-1e-400",
    "1 - 2",
    "1 - -0.1",
    "1e99999999999999999999",
  )
  expect parse(text) fails :out_of_range
}

test "a refusal says what's wrong with the text" {
  expect ("{parse("1.0 - 1e-30")}" catch e { "{e}" }) == "the probability isn't a number"
  expect ("{parse("1.5")}" catch e { "{e}" }) == "the probability isn't between 0 and 1"
}

test "no text makes it panic" (text: Text) {
  _ = parse(text) catch _ { return }
}

// Any text at all is seldom a number, so these are the pieces that numbers are made of.
table Piece    | text: Str {
  zero         | "0"
  one          | "1"
  five         | "5"
  nine         | "9"
  zeros        | "000000000000000000"
  nines        | "9999999999999999999"
  almost_half  | "49999999999999999999"
  largest_word | "18446744073709551615"
  largest_int  | "9223372036854775807"
  vanishing    | "694127911065419642"
  point        | "."
  exponent     | "e"
  small        | "E-"
  minus        | "-"
  plus         | "+"
  from_one     | "1 - "
  space        | " "
  not_ascii    | "٣"
}

test "text that's nearly a number is refused, or gives bounds that can be written" (
  pieces: List<Piece>,
) {
  var text = each("", "0.", "1e-", "1 - 0.", "1 - 9e-")
  for piece in pieces {
    text.add(piece.text)
    bounds = parse(text) catch _ { continue }
    (lower, upper) = bounds.to_decimals(17)
    expect parse(lower).spanning(parse(upper)).spanning(bounds)
      == parse(lower).spanning(parse(upper))
  }
}

// Often nothing but zeros, or a lone 1 among them, which are where a number is 0 or 1.
fn any_digits(edit rng: Rng) -> Text {
  alphabet = ["0", "0001", "09", "0459", "0123456789"][rng.below(5)]
  var digits = ""
  for _ in 0..rng.between(0, [1, 3, 25][rng.below(3)]) {
    digits.push(alphabet[rng.below(alphabet.size)])
  }

  digits
}

test "a number is accepted exactly if it's from 0 to 1, wherever its point is" (seed: u64) {
  var rng = random.new(seed)
  for _ in 0..50 {
    (before, after) = (any_digits(edit rng), any_digits(edit rng))
    (sign, power) = (["", "", "+", "-"][rng.below(4)], rng.between(-before.size - 3, 3))
    text = "{sign}{before}.{after}{["e", "E"][rng.below(2)]}{power}"
    if before.is_empty() and after.is_empty() {
      expect parse(text) fails :not_a_number
      continue
    }

    truth = exact.decimal(before + after + "000", places: after.size + 3 - power)
    if not truth.is_at_most(exact.ratio(u64(sign != "-"), 1)) {
      expect parse(text) fails :out_of_range
      continue
    }

    exact.expect_tight(parse(text), truth, truth, bits: 57)
    expect parse(text).is_impossible() == truth.equals(exact.ratio(0, 1))
    expect parse(text).is_certain() == truth.equals(exact.ratio(1, 1))
  }
}

// The error in 10^n grows with n, and 400 places cost about five bits.
test "a decimal of any length is enclosed tightly" (seed: u64) {
  var rng = random.new(seed)
  var digits = ["0", "9", "4"][rng.below(3)].repeat(rng.between(0, [1, 30, 300][rng.below(3)]))
  for _ in 0..rng.between(1, 45) { digits.add_int(rng.below(10)) }

  shift = if rng.chance(0.5) { 0 } else { rng.between(1, 50) }
  truth = exact.decimal(digits, places: digits.size + shift)
  for text in ["0.{digits}e-{shift}", "{digits}e-{digits.size + shift}"] {
    exact.expect_tight(parse(text), truth, truth, bits: 57)
    expect parse("1 - {text}") == parse(text).complement()
  }
}

test "a long run of nines keeps its risk" {
  expect parse("0." + "9".repeat(400)) == parse("1e-400").complement()
}

test "a number just beside a half is enclosed" {
  digits = each("4" + "9".repeat(30), "5" + "0".repeat(29) + "1")
  truth = exact.decimal(digits, places: 31)
  exact.expect_tight(parse("0.{digits}"), truth, truth, bits: 60)
}

test "a number that's too small to hold is still possible" {
  smallest = ratio(1, 2).every_time_in(1 << 61)
  text = each("1e-700000000000000000", "1e-9223372036854775807", "1e-99999999999999999999999")
  expect parse(text) == impossible().spanning(smallest)
}
