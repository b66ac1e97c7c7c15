import random
import ./exact
import ./samples

expect exact.of(Probability.zero()).equals(exact.ratio(0, 1))
expect exact.of(Probability.one()).equals(exact.ratio(1, 1))

test "the complement is exact, and taking it twice gives the same bits" (seed: u64) {
  var rng = random.new(seed)
  for _ in 0..50 {
    p = samples.point(edit rng)
    expect exact.of(p.complement()).equals(exact.of(p).complement())
    expect p.complement().complement().words() == p.words()
  }
}

test "probabilities are compared by their values" (seed: u64) {
  var rng = random.new(seed)
  for _ in 0..50 {
    (a, b) = (samples.point(edit rng), samples.point(edit rng))
    expect a.is_below(b) == not exact.of(b).is_at_most(exact.of(a))
    expect (a == b) == exact.of(a).equals(exact.of(b))
    expect a.is_likely() == not exact.of(a).is_at_most(exact.ratio(1, 2))
  }
}

test "a number above a half is stored as its complement" {
  p = Probability.of(Magnitude(0, 7 << 61))
  expect p.is_likely() and p.tail() == Magnitude(-2, top_bit)
  expect Probability.of(magnitude.one) == Probability.one()
}

test "a probability's words read back" (seed: u64) {
  var rng = random.new(seed)
  p = samples.point(edit rng)
  (head, fraction) = p.words()
  expect Probability.from_words(head, fraction) == p
}

test "words that no probability has are refused" {
  half_head: u64 = 1 << 61
  expect Probability.from_words(half_head, top_bit) == Probability.of(magnitude.half)
  expect Probability.from_words(half_head + top_bit, top_bit) is none  // A half, on the wrong side.
  expect Probability.from_words(half_head, top_bit + 1) is none        // Above a half.
  expect Probability.from_words(half_head + 1, top_bit) is none
  expect Probability.from_words(5, top_bit - 1) is none  // The top bit isn't set.
  expect Probability.from_words(5, 0) is none
  expect Probability.from_words(0, top_bit) is none
}

// In a whole at_least, the slack from other steps can hide one that's rounded the wrong way.
test "a single blend is rounded in the direction that's asked for" (seed: u64) {
  var rng = random.new(seed)
  for _ in 0..50 {
    (p, a, b) = (samples.point(edit rng), samples.point(edit rng), samples.point(edit rng))
    truth = exact.of(p).times(exact.of(a)).plus(exact.of(p).complement().times(exact.of(b)))
    (below, above) = (p.blend(a, b, :down), p.blend(a, b, :up))
    expect exact.of(below).is_at_most(truth) and truth.is_at_most(exact.of(above))
    expect truth.agrees_with(below, bits: 59) and truth.agrees_with(above, bits: 59)
  }
}
