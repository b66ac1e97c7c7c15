import big { Nat }
import random
import ../exact { Exact }
import ../probability { Bounds, NeedsScratch, Probability, at_least, at_least_using, ratio }
import ../samples

// The plain version adds up the chance of every outcome in which enough of the events happen.
fn plain_at_least(needed: Int, chances: [Exact]) -> Exact {
  var numerator = Nat.zero(), denominator = Nat.from_u64(1)
  for chance in chances { denominator = denominator.mul(chance.denominator) }

  for outcome in 0..1 << chances.size {
    if outcome.count_ones() < needed { continue }

    var ways = Nat.from_u64(1)
    for at, chance in chances {
      has_happened = ((outcome >> at) & 1) == 1
      ways = ways.mul(if has_happened { chance.numerator } else { chance.complement().numerator })
    }

    numerator = numerator.add(ways)
  }

  Exact { numerator, denominator }
}

// The binomial formula, for `count` events that each have a chance of 1 in `n`.
fn plain_binomial(needed: Int, count: Int, n: u64) -> Exact {
  var numerator = Nat.zero(), term = Nat.from_u64(n - 1).pow(count)
  for k in 0..=count {
    if k >= needed { numerator = numerator.add(term) }
    division = term.mul(Nat.from_u64(u64(count - k))).div_rem(Nat.from_u64(u64(k + 1) * (n - 1)))
    term = division?.quotient else panic("n has to be above 1")
  }

  Exact { numerator, denominator: Nat.from_u64(n).pow(count) }
}

test "at least several encloses the true chance tightly" (seed: u64) {
  var rng = random.new(seed), events = List<Bounds>()
  for _ in 0..rng.between(0, 7) { events.push(samples.bounds(edit rng)) }

  for needed in 0..=events.size + 1 {
    least = plain_at_least(needed, events.map(event => exact.of(event.lower)))
    most = plain_at_least(needed, events.map(event => exact.of(event.upper)))
    exact.expect_tight(at_least(needed, events), least, most, bits: 57)
  }
}

test "many events keep their digits, on both sides of the expected count" {
  (needed, n) = (each(1, 8, 9, 33, 50, 51, 92, 93, 100), each(2, 3, 1_000_000))
  truth = plain_binomial(needed, 100, u64(n))
  events = List.filled(100, ratio(1, n))
  exact.expect_tight(at_least(needed, events), truth, truth, bits: 53)

  opposites = events.map(event => event.complement())
  exact.expect_tight(at_least(101 - needed, opposites).complement(), truth, truth, bits: 53)
}

test "sure events give sure answers" {
  events = [probability.certain(), probability.impossible(), ratio(1, 3), probability.certain()]
  expect at_least(2, events).is_certain() and at_least(4, events).is_impossible()
  expect at_least(3, events) == ratio(1, 3)
  expect at_least(0, []).is_certain() and at_least(Int.max_value(), events).is_impossible()
}

test "the smallest risks are still possible together" {
  events = List.filled(5, ratio(1, 2).every_time_in(1 << 61))
  needed = each(1..=5)
  expect not at_least(needed, events).is_impossible()
  expect not at_least(needed, events.map(event => event.complement())).is_certain()
}

// All but one of the events that are needed are certain, so the only unsure one decides.
test "the largest questions that fit on the stack are answered" {
  (needed, count) = each((1024, 2048), (1025, 2048), (1024, 2100), (1077, 2100))
  var events = List.filled(count, probability.impossible())
  events[..needed].fill(probability.certain())
  events[0] = ratio(1, 3)
  expect at_least(needed, events) == ratio(1, 3)
}

test "a question that's too large for the stack says how much space it needs" {
  events = List.filled(2049, ratio(1, 2))
  expect at_least(1025, events) fails NeedsScratch { size: 1025 }

  message = "{at_least(1025, events)}" catch e { "{e}" }
  expect message == "this needs at_least_using, with scratch space for 1025 probabilities"

  var scratch = List.filled(1024, Probability.zero())
  expect at_least_using(1025, events, edit scratch) fails NeedsScratch { size: 1025 }

  // By symmetry, a majority of an odd number of fair coins has a chance of a half.
  scratch.push(Probability.zero())
  half = exact.ratio(1, 2)
  exact.expect_tight(at_least_using(1025, events, edit scratch), half, half, bits: 51)
}

test "what the scratch space held before doesn't matter" (seed: u64) {
  var rng = random.new(seed), events = List<Bounds>(), scratch = List<Probability>()
  for _ in 0..20 {
    events.push(samples.bounds(edit rng))
    scratch.push(samples.point(edit rng))
  }

  needed = rng.between(0, 21)
  expect at_least_using(needed, events, edit scratch) == at_least(needed, events)
}
