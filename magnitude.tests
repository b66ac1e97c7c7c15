import random
import ./exact { Exact }
import ./samples

fn Magnitude.exact(self) -> Exact {
  if @fraction == 0 { exact.ratio(0, 1) } else { exact.binary(@fraction, @exponent - 64) }
}

fn Magnitude.next(self) -> Magnitude {
  require not @is_zero()

  if @fraction == u64.max_value() {
    return Magnitude { exponent: @exponent + 1, fraction: top_bit }
  }

  Magnitude { exponent: @exponent, fraction: @fraction + 1 }
}

// An operation has to give the true value if it can be held, and otherwise its two neighbors.
fn expect_nearest(truth: Exact, operation: fn(Direction) -> Magnitude) {
  (below, above) = (operation(:down), operation(:up))
  expect below == zero or below.fraction >= top_bit
  expect below.exact().is_at_most(truth) and truth.is_at_most(above.exact())

  is_exact = below.exact().equals(truth) or above.exact().equals(truth)
  expect above == if is_exact { below } else { below.next() }
}

test "a whole number is held exactly" (n: u64) {
  expect_nearest(exact.ratio(n, 1), _ => Magnitude.of(n))
}

test "products and sums are rounded to the nearest number in each direction" (seed: u64) {
  var rng = random.new(seed)
  for _ in 0..50 {
    (a, b) = (samples.up_to_half(edit rng), samples.up_to_half(edit rng))
    expect_nearest(a.exact().times(b.exact()), direction => a.times(b, direction))
    expect_nearest(a.exact().plus(b.exact()), direction => a.plus(b, direction))
    expect a.is_below(b) == not b.exact().is_at_most(a.exact())
  }
}

test "a quotient is rounded to the nearest number in each direction" (seed: u64) {
  var rng = random.new(seed)
  for _ in 0..50 {
    (a, b) = (samples.fraction(edit rng) >> rng.below(64), samples.fraction(edit rng))
    expect_nearest(exact.ratio(a, b), direction => Magnitude.of(a).over(Magnitude.of(b), direction))
  }
}

test "subtracting from 1 is rounded, and subtracting that from 1 is exact" (seed: u64) {
  var rng = random.new(seed)
  for _ in 0..50 {
    a = samples.up_to_half(edit rng)
    expect_nearest(a.exact().complement(), direction => a.from_one(direction))

    large = a.from_one(:up)
    expect_nearest(large.exact().complement(), _ => large.exactly_from_one())
  }
}

test "rounding up carries into the exponent" {
  almost_one = Magnitude { exponent: 0, fraction: u64.max_value() }
  expect almost_one.plus(smallest, :up) == one
  expect almost_one.plus(smallest, :down) == almost_one

  // (2^63 + 1) * (2^64 - 2) is 2^127 - 2.
  a = Magnitude { exponent: 0, fraction: top_bit + 1 }
  b = Magnitude { exponent: 0, fraction: u64.max_value() - 1 }
  expect a.times(b, :up) == half
}

test "a product that's too small to hold lies between 0 and the smallest number" {
  factor = each(half, smallest)
  expect smallest.times(factor, :down) == zero
  expect smallest.times(factor, :up) == smallest
  expect smallest.times(one, :down) == smallest
  expect smallest.times(zero, :up) == zero
}
