import random
import ../exact { Exact }
import ../probability { certain, from_float, impossible, ratio }
import ../samples

const smallest_float = F64.from_bits(1)

// Reads a float's value straight from its bits.
fn value_of(x: F64) -> Exact {
  (biased, fraction) = (Int(x.abs().bits() >> 52), x.bits() % (1 << 52))
  if biased == 0 { return exact.binary(fraction, -1074) }
  exact.binary(fraction + (1 << 52), biased - 1075)
}

expect from_float(0.0) == impossible() and from_float(-0.0) == impossible()
expect from_float(1.0) == certain() and from_float(0.75) == ratio(3, 4)
expect from_float(F64.nan()) fails :not_a_number
expect from_float(F64.infinity()) fails :out_of_range
expect from_float(1.0 + F64.epsilon()) fails :out_of_range
expect from_float(-smallest_float) fails :out_of_range

test "a float is read exactly, and comes back unchanged" (seed: u64) {
  var rng = random.new(seed)
  any_size = F64.from_bits(rng.next() % (1.0).bits())
  subnormal = F64.from_bits(rng.next() >> rng.between(12, 63))
  for x in [rng.float(), any_size, subnormal, smallest_float, 1.0 - F64.epsilon() / 2.0] {
    bounds = from_float(x)
    expect bounds.lower == bounds.upper and exact.of(bounds.lower).equals(value_of(x))
    expect bounds.to_floats() == (x, x)
  }
}

test "bounds become the nearest floats that enclose them" (seed: u64) {
  var rng = random.new(seed)
  for _ in 0..30 {
    bounds = samples.bounds(edit rng)
    (least, most) = (exact.of(bounds.lower), exact.of(bounds.upper))
    (low, high) = bounds.to_floats()
    expect 0.0 <= low and high <= 1.0
    expect value_of(low).is_at_most(least) and most.is_at_most(value_of(high))
    expect not value_of(low.nextafter(2.0)).is_at_most(least)
    expect high == 0.0 or not most.is_at_most(value_of(high.nextafter(0.0)))
  }
}

test "a risk that's too small for a float doesn't become impossible" {
  risk = ratio(1, 2).every_time_in(each(1075, 5000, 1 << 61, Int.max_value()))
  expect risk.to_floats() == (0.0, smallest_float)
  expect risk.complement().to_floats() == (1.0 - F64.epsilon() / 2.0, 1.0)
}
