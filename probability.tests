import random
import ./exact
import ./samples

expect impossible().is_impossible() and not impossible().is_certain()
expect certain().is_certain() and not certain().is_impossible()
expect ratio(0, 7) == impossible() and ratio(7, 7) == certain()
expect ratio(1, 2).complement() == ratio(1, 2)
expect ratio(3, 4).lower == ratio(3, 4).upper

expect ratio(0, 0) fails :not_a_number
expect ratio(-1, 5) fails :out_of_range
expect ratio(6, 5) fails :out_of_range
expect ratio(-1, -5) fails :out_of_range

test "a ratio keeps its digits on both sides" (a: Int, b: Int) {
  (count, total) = (min(a, b), max(a, b))
  if count < 0 or total == 0 {
    expect ratio(count, total) fails _
    return
  }

  truth = exact.ratio(u64(count), u64(total))
  exact.expect_tight(ratio(count, total), truth, truth, bits: 63)
}

test "ratios of the largest numbers keep their digits" {
  total = Int.max_value()
  count = each(1, total / 2, total / 2 + 1, total - 1)
  truth = exact.ratio(u64(count), u64(total))
  exact.expect_tight(ratio(count, total), truth, truth, bits: 63)
}

test "a span covers two estimates, in either order" {
  (low, high) = (ratio(1, 1000), ratio(9, 10))
  expect low.spanning(high) == Bounds { lower: low.lower, upper: high.upper }
  expect high.spanning(low) == low.spanning(high)

  unknown = impossible().spanning(certain())
  expect not unknown.is_impossible() and not unknown.is_certain()
}

test "the complement of bounds is exact, and undoes itself" (seed: u64) {
  var rng = random.new(seed)
  event = samples.bounds(edit rng)
  expect exact.of(event.complement().lower).equals(exact.of(event.upper).complement())
  expect exact.of(event.complement().upper).equals(exact.of(event.lower).complement())
  expect event.complement().complement() == event
}
