import random
import ./exact
import ./samples

expect impossible().is_impossible() and not impossible().is_certain()
expect certain().is_certain() and not certain().is_impossible()
expect ratio(0, 7) == impossible() and ratio(7, 7) == certain()
expect ratio(1, 2).complement() == ratio(1, 2)
expect ratio(3, 4).lower == ratio(3, 4).upper

expect ratio(0, 0) fails :not_a_number
expect ratio(-1, 5) fails :out_of_range
expect ratio(6, 5) fails :out_of_range
expect ratio(-1, -5) fails :out_of_range

test "a ratio keeps its digits on both sides" (a: Int, b: Int) {
  (count, total) = (min(a, b), max(a, b))
  if count < 0 or total == 0 {
    expect ratio(count, total) fails _
    return
  }

  truth = exact.ratio(u64(count), u64(total))
  exact.expect_tight(ratio(count, total), truth, truth, bits: 63)
}

test "ratios of the largest numbers keep their digits" {
  total = Int.max_value()
  count = each(1, total / 2, total / 2 + 1, total - 1)
  truth = exact.ratio(u64(count), u64(total))
  exact.expect_tight(ratio(count, total), truth, truth, bits: 63)
}

test "a span covers two estimates, in either order" {
  (low, high) = (ratio(1, 1000), ratio(9, 10))
  expect low.spanning(high) == Bounds { lower: low.lower, upper: high.upper }
  expect high.spanning(low) == low.spanning(high)

  unknown = impossible().spanning(certain())
  expect not unknown.is_impossible() and not unknown.is_certain()
}

test "the complement of bounds is exact, and undoes itself" (seed: u64) {
  var rng = random.new(seed)
  event = samples.bounds(edit rng)
  expect exact.of(event.complement().lower).equals(exact.of(event.upper).complement())
  expect exact.of(event.complement().upper).equals(exact.of(event.lower).complement())
  expect event.complement().complement() == event
}

test "both and either enclose the true chance tightly" (seed: u64) {
  var rng = random.new(seed)
  for _ in 0..30 {
    (a, b) = (samples.bounds(edit rng), samples.bounds(edit rng))
    (least_a, least_b) = (exact.of(a.lower), exact.of(b.lower))
    (most_a, most_b) = (exact.of(a.upper), exact.of(b.upper))
    exact.expect_tight(a.both(b), least_a.times(least_b), most_a.times(most_b), bits: 60)
    exact.expect_tight(a.either(b), least_a.either(least_b), most_a.either(most_b), bits: 60)
  }
}

test "the order of two events doesn't matter, and a sure one changes nothing" (seed: u64) {
  var rng = random.new(seed)
  for _ in 0..30 {
    (a, b) = (samples.bounds(edit rng), samples.bounds(edit rng))
    expect a.both(b) == b.both(a) and a.either(b) == b.either(a)
    expect a.both(certain()) == a and a.either(impossible()) == a
    expect a.both(impossible()) == impossible() and a.either(certain()) == certain()
  }
}

test "a risk that floats would erase survives being stated as a chance of holding" {
  holds = ratio(1, 1_000_000_000_000_000_000).complement()
  any_holds = holds.either(holds).either(holds)
  risk = exact.ratio(1, 1_000_000_000_000_000_000)
  truth = risk.times(risk).times(risk)
  exact.expect_tight(any_holds.complement(), truth, truth, bits: 60)
}

test "a risk that's too small for the exponent is still possible" {
  var risk = ratio(1, 3)
  for _ in 0..100 { risk = risk.both(risk) }

  expect risk.lower == Probability.zero() and risk.upper.tail() == magnitude.smallest
  expect not risk.is_impossible() and not risk.complement().is_certain()
}
