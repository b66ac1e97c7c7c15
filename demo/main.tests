import big { Nat }
import ../exact { Exact }

// Adds up every combination of working and broken parts in which too few gates open. Each part
// appears once in a combination, so this doesn't depend on how `design` groups them into events.
fn plain_spillway_fails(needed: Int, gates: Int) -> Exact {
  // The parts are the mains, the generator and then the gates, and each fails one time in this
  // many.
  var one_in: List<u64> = [1000, 50]
  one_in.grow_by(gates, 100_000)

  var failures = Nat.zero(), total = Nat.zero()
  for working in 0..1 << one_in.size {
    var ways = Nat.from_u64(1)
    for part, n in one_in {
      if ((working >> part) & 1) == 1 { ways = ways.mul(Nat.from_u64(n - 1)) }
    }

    has_power = (working & 0b11) != 0
    opened = if has_power { (working >> 2).count_ones() } else { 0 }
    if opened < needed { failures = failures.add(ways) }
    total = total.add(ways)
  }

  Exact { numerator: failures, denominator: total }
}

test "a design's bounds enclose the true chance that it's overtopped" {
  gates = each(0..=7)
  needed = each(0..=gates + 1)
  in_one_year = exact.ratio(1, 1000).times(plain_spillway_fails(needed, gates))
  truth = in_one_year.complement().power(100).complement()
  exact.expect_tight(design(needed, gates).overtops, truth, truth, bits: 54)
}

// The mains and the generator both fail with a chance of 2e-5, and a flood comes with one of 1e-3.
// Over 100 years that alone is a risk of nearly 2e-6.
test "more gates are no help when the power is out" {
  expect design(2, 6).overtops.rank(parse("1.9e-6")) == :more_likely
}
