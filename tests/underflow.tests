// Near the smallest probability, 2^-(2^61), an exact fraction wouldn't fit in memory. So these
// tests multiply a tiny number by a power of two before they compare it.
import random { Rng }
import ../exact { Exact }
import ../probability { Bounds, Probability, at_least, parse }
import ../samples

// Multiplied by 2^full_scale, the smallest probability is 1.
const full_scale = 1 << 61

// Returns an exact chance from 2^-scale up to 2^(bits - scale).
fn tiny(edit rng: Rng, scale: Int, bits: Int) -> Bounds {
  head = u64(full_scale - scale + rng.between(1, bits))
  chance = Probability.from_words(head, samples.fraction(edit rng)) else panic("it's normalized")
  Bounds.exactly(chance)
}

fn near_smallest(edit rng: Rng) -> Bounds { tiny(edit rng, full_scale, [1, 3, 70][rng.below(3)]) }

// Reads chance * 2^scale straight from its bits.
fn scaled(chance: Probability, scale: Int) -> Exact {
  expect not chance.is_likely()
  (head, fraction) = chance.words()
  if fraction == 0 { return exact.ratio(0, 1) }
  exact.binary(fraction, Int(head) - full_scale + scale - 64)
}

// The truth is in units of the smallest probability. Each bound has to be right to 55 bits, apart
// from one such unit for each product that may have underflowed.
fn expect_close(bounds: Bounds, truth: Exact, products: Int) {
  (lower, upper) = (scaled(bounds.lower, full_scale), scaled(bounds.upper, full_scale))
  expect lower.is_at_most(truth) and truth.is_at_most(upper)

  margin = truth.times(exact.binary(1, -55)).plus(exact.ratio(u64(products), 1))
  expect truth.is_at_most(lower.plus(margin)) and upper.is_at_most(truth.plus(margin))
}

// The chance of any of several tiny risks is below their sum, by far less than any bound can show.
fn expect_just_under(bounds: Bounds, sum: Exact, products: Int) {
  expect_close(bounds, sum, products)
  expect not sum.is_at_most(scaled(bounds.lower, full_scale))
}

test "a product of two tiny risks is enclosed as it underflows" (seed: u64) {
  var rng = random.new(seed)
  for _ in 0..30 {
    scale = rng.between(full_scale / 4, full_scale / 2)
    (a, b) = (tiny(edit rng, scale + 4, 4), tiny(edit rng, full_scale - scale, 4))
    truth = scaled(a.lower, scale).times(scaled(b.lower, full_scale - scale))
    expect_close(a.both(b), truth, products: Int(not exact.ratio(1, 1).is_at_most(truth)))
    expect a.complement().either(b.complement()) == a.both(b).complement()
  }
}

test "a safeguard on one of the smallest risks is enclosed" (seed: u64) {
  var rng = random.new(seed)
  for _ in 0..30 {
    (risk, other) = (near_smallest(edit rng), samples.point(edit rng))
    truth = scaled(risk.lower, full_scale).times(exact.of(other))
    expect_close(risk.both(Bounds.exactly(other)), truth, products: 1)
  }
}

test "the smallest risks add up, over events and over years" (seed: u64) {
  var rng = random.new(seed)
  for _ in 0..30 {
    (a, b, years) = (near_smallest(edit rng), near_smallest(edit rng), rng.between(2, 40))
    (x, y) = (scaled(a.lower, full_scale), scaled(b.lower, full_scale))
    expect_just_under(a.either(b), x.plus(y), products: 1)
    expect_just_under(at_least(1, [a, b, a]), x.plus(y).plus(x), products: 2)
    expect_just_under(a.at_least_once_in(years), x.times(exact.ratio(u64(years), 1)), years - 1)
  }
}

test "a power is enclosed as it underflows" (seed: u64) {
  var rng = random.new(seed)
  for _ in 0..30 {
    years = rng.between(2, 20)
    scale = full_scale / years
    risk = tiny(edit rng, scale + 1, 3)
    truth = scaled(risk.lower, scale).power(years).times(exact.binary(1, full_scale % years))
    expect_close(risk.every_time_in(years), truth, products: 1)
  }
}

test "needing every event is enclosed when one is among the smallest risks" (seed: u64) {
  var rng = random.new(seed)
  for _ in 0..10 {
    risk = near_smallest(edit rng)
    var events = List.filled_by(rng.between(1, 4), _ => Bounds.exactly(samples.point(edit rng)))
    var truth = scaled(risk.lower, full_scale)
    for event in events { truth = truth.times(exact.of(event.lower)) }

    events.insert(rng.between(0, events.size), risk)
    expect_close(at_least(events.size, events), truth, products: events.size)
  }
}

test "the smallest risks stay possible as floats and as text" (
  seed: u64,
  digits: probability.Digits,
) {
  var rng = random.new(seed)
  risk = near_smallest(edit rng)
  expect risk.to_floats() == (0.0, F64.from_bits(1))

  event = each(risk, risk.complement())
  (lower, upper) = event.to_decimals(digits)
  expect not event.lower.is_below(parse(lower).lower)
    and not parse(upper).upper.is_below(event.upper)
  expect not parse(upper).is_impossible() and not parse(lower).is_certain()
}

// From Python's decimal module, the smallest probability is 2.9171375202e-694127911065419642.
test "a decimal near the smallest probability is enclosed" {
  digits = each(1, 29, 30, 58, 59, 1000, 999_999)
  bounds = parse("{digits}e-694127911065419643")
  expect scaled(bounds.lower, full_scale).is_at_most(exact.ratio(u64(digits) * 10_000, 291_713))
  expect exact.ratio(u64(digits) * 10_000, 291_714).is_at_most(scaled(bounds.upper, full_scale))
  expect (bounds.lower == Probability.zero()) == (digits < 30)
}
