import random
import ./exact
import ./samples

expect impossible().is_impossible() and not impossible().is_certain()
expect certain().is_certain() and not certain().is_impossible()
expect ratio(0, 7) == impossible() and ratio(7, 7) == certain()
expect ratio(1, 2).complement() == ratio(1, 2)
expect ratio(3, 4).lower == ratio(3, 4).upper

expect ratio(0, 0) fails :not_a_number
expect ratio(-1, 5) fails :out_of_range
expect ratio(6, 5) fails :out_of_range
expect ratio(-1, -5) fails :out_of_range
expect ("{ratio(-1, 0)}" catch e { "{e}" }) == "the probability isn't a number"
expect ("{ratio(1, -5)}" catch e { "{e}" }) == "the probability isn't between 0 and 1"

test "a ratio keeps its digits on both sides" (a: Int, b: Int) {
  (count, total) = (min(a, b), max(a, b))
  if count < 0 or total == 0 {
    expect ratio(count, total) fails _
    return
  }

  truth = exact.ratio(u64(count), u64(total))
  exact.expect_tight(ratio(count, total), truth, truth, bits: 63)
}

test "ratios of the largest numbers keep their digits" {
  total = Int.max_value()
  count = each(1, total / 2, total / 2 + 1, total - 1)
  truth = exact.ratio(u64(count), u64(total))
  exact.expect_tight(ratio(count, total), truth, truth, bits: 63)
}

test "a span covers two estimates, in either order" {
  (low, high) = (ratio(1, 1000), ratio(9, 10))
  expect low.spanning(high) == Bounds { lower: low.lower, upper: high.upper }
  expect high.spanning(low) == low.spanning(high)

  unknown = impossible().spanning(certain())
  expect not unknown.is_impossible() and not unknown.is_certain()
}

test "the complement of bounds is exact, and undoes itself" (seed: u64) {
  var rng = random.new(seed)
  event = samples.bounds(edit rng)
  expect exact.of(event.complement().lower).equals(exact.of(event.upper).complement())
  expect exact.of(event.complement().upper).equals(exact.of(event.lower).complement())
  expect event.complement().complement() == event
}

test "both and either enclose the true chance tightly" (seed: u64) {
  var rng = random.new(seed)
  for _ in 0..30 {
    (a, b) = (samples.bounds(edit rng), samples.bounds(edit rng))
    (least_a, least_b) = (exact.of(a.lower), exact.of(b.lower))
    (most_a, most_b) = (exact.of(a.upper), exact.of(b.upper))
    exact.expect_tight(a.both(b), least_a.times(least_b), most_a.times(most_b), bits: 60)
    exact.expect_tight(a.either(b), least_a.either(least_b), most_a.either(most_b), bits: 60)
  }
}

test "the order of two events doesn't matter, and a sure one changes nothing" (seed: u64) {
  var rng = random.new(seed)
  for _ in 0..30 {
    (a, b) = (samples.bounds(edit rng), samples.bounds(edit rng))
    expect a.both(b) == b.both(a) and a.either(b) == b.either(a)
    expect a.both(certain()) == a and a.either(impossible()) == a
    expect a.both(impossible()) == impossible() and a.either(certain()) == certain()
  }
}

test "a risk that floats would erase survives being stated as a chance of holding" {
  holds = ratio(1, 1_000_000_000_000_000_000).complement()
  any_holds = holds.either(holds).either(holds)
  risk = exact.ratio(1, 1_000_000_000_000_000_000)
  truth = risk.times(risk).times(risk)
  exact.expect_tight(any_holds.complement(), truth, truth, bits: 60)
}

test "a risk that's too small for the exponent is still possible" {
  var risk = ratio(1, 3)
  for _ in 0..100 { risk = risk.both(risk) }

  expect risk.lower == Probability.zero() and risk.upper.tail() == magnitude.smallest
  expect not risk.is_impossible() and not risk.complement().is_certain()
}

test "two events are ranked exactly when their bounds don't overlap" (seed: u64) {
  var rng = random.new(seed)
  for _ in 0..30 {
    (a, b) = (samples.bounds(edit rng), samples.bounds(edit rng))
    expect (a.rank(b) == :overlapping)
      == (exact.of(a.lower).is_within(b) or exact.of(b.lower).is_within(a))
    expect (a.rank(b) == :less_likely) == not exact.of(b.lower).is_at_most(exact.of(a.upper))
    expect (a.rank(b) == :less_likely) == (b.rank(a) == :more_likely)
  }
}

test "bounds that only touch aren't ranked" {
  below = ratio(1, 8).spanning(ratio(1, 4))
  above = ratio(1, 4).spanning(ratio(1, 2))
  expect below.rank(above) == :overlapping and above.rank(below) == :overlapping
  expect certain().rank(certain()) == :overlapping
}

test "equal chances aren't ranked by their rounding errors" {
  ninth = ratio(1, 3).both(ratio(1, 3))
  expect ninth != ratio(1, 9)
  expect ninth.rank(ratio(1, 9)) == :overlapping
}

test "chances that would both be 1.0 as floats are ranked" {
  good = ratio(1, 100_000_000_000_000_000).complement()
  better = ratio(1, 100_000_000_000_000_001).complement()
  expect good.rank(better) == :less_likely and certain().rank(better) == :more_likely
}

// Raising to the power n magnifies any error n times, so 40 years may cost six more bits.
test "repeating an event encloses the true chance tightly" (seed: u64) {
  var rng = random.new(seed)
  (event, years) = (samples.bounds(edit rng), rng.between(0, 40))
  (least, most) = (exact.of(event.lower), exact.of(event.upper))
  exact.expect_tight(event.every_time_in(years), least.power(years), most.power(years), bits: 55)
  exact.expect_tight(
    event.at_least_once_in(years),
    least.complement().power(years).complement(),
    most.complement().power(years).complement(),
    bits: 55,
  )
}

// The expected digits are 1 - (1 - 1/n)^years, from Python's decimal module at 120 digits.
test "a rare event keeps its digits over very many years" {
  (n, years, digits) = each(
    (10_000, 100, "9950661308629184746497101559192702691"),
    (Int(10).pow(18), 1_000_000_000, "999999999500000000666666666125"),
    (Int(10).pow(18), Int(10).pow(18), "632120558828557678588415950424260293428"),
    (Int.max_value(), Int.max_value(), "632120558828557678424419014305080687023"),
  )

  truth = exact.decimal(digits, places: 39)
  exact.expect_tight(ratio(1, n).at_least_once_in(years), truth, truth, bits: 54)
}

// Here the complement is about e^-9.2, which magnifies the yearly chance's relative error 9.2
// times.
test "an event that's expected nine times keeps nearly as many digits" {
  truth = exact.decimal("999901294712038415708013581439815031638", places: 39)
  bounds = ratio(1, Int(10).pow(18)).at_least_once_in(Int.max_value())
  exact.expect_tight(bounds, truth, truth, bits: 53)
}

test "in no years nothing happens, and in one year the chance is unchanged" {
  event = each(impossible(), ratio(1, 3), ratio(2, 3), certain())
  expect event.at_least_once_in(0) == impossible() and event.every_time_in(0) == certain()
  expect event.at_least_once_in(1) == event and event.every_time_in(1) == event
}

test "no number of years makes a possible event impossible, or an unsure one certain" {
  event = each(ratio(1, Int.max_value()), ratio(1, 2), ratio(999, 1000))
  expect not event.every_time_in(Int.max_value()).is_impossible()
  expect not event.at_least_once_in(Int.max_value()).is_certain()
  expect impossible().at_least_once_in(Int.max_value()) == impossible()
  expect certain().every_time_in(Int.max_value()) == certain()
}

test "powers of a half are exact down to the smallest probability" {
  smallest = Probability.of(magnitude.smallest)
  expect ratio(1, 2).every_time_in(1 << 61) == Bounds.exactly(smallest)
  expect ratio(1, 2).every_time_in((1 << 61) + 1) == impossible().spanning(Bounds.exactly(smallest))
}

test "a blend's bounds are the least and greatest that its inputs allow" (seed: u64) {
  var rng = random.new(seed)
  for _ in 0..10 {
    event = samples.bounds(edit rng)
    (if_so, if_not) = (samples.bounds(edit rng), samples.bounds(edit rng))
    var corners = List<exact.Exact>()
    for p in [event.lower, event.upper] {
      corners.push(exact.of(p).blend(exact.of(if_so.lower), exact.of(if_not.lower)))
      corners.push(exact.of(p).blend(exact.of(if_so.upper), exact.of(if_not.upper)))
    }

    (least, most) = exact.extremes(corners)
    exact.expect_tight(event.blend(if_so, if_not), least, most, bits: 59)
  }
}
