// A single probability in two words. Only this module knows how the words are laid out.

part proofs/point

import ./fraction { Fraction, binary, quotient, whole }
import ./magnitude { Direction, Magnitude, top_bit, zero_exponent }

// An exact number from 0 to 1. What's stored is its *tail*, which is the smaller of the chance and
// its complement.
//
// The head's top bit is the side flag, which is set if the tail is the complement. Its other bits
// are the tail's exponent, counted up from zero's. A half is always stored as the chance, so each
// number has only one form, and == compares values.
pub type Probability { head: u64, fraction: u64 }
  claim are_valid_words(@head, @fraction)

pub Probability is Equal

// The number that the two words stand for.
internal spec fn Probability.value(self) -> Fraction {
  opaque
  if @head >= 1 << 63 { @stored_value().complement() } else { @stored_value() }
}

internal spec fn Probability.stored_value(self) -> Fraction {
  binary(@fraction, @head % (1 << 63) - (1 << 61) - 64)
}

pub fn Probability.zero() -> Probability { Probability.of_tail(magnitude.zero, is_likely: false) }

pub fn Probability.one() -> Probability { Probability.of_tail(magnitude.zero, is_likely: true) }

// Returns 1 minus this probability, exactly.
pub fn Probability.complement(self) -> Probability {
  claim (result == Probability.zero()) == (self == Probability.one())
  claim (result == Probability.one()) == (self == Probability.zero())

  if @tail() == magnitude.half { return self }
  Probability { head: @head ^ top_bit, fraction: @fraction }
}

pub fn Probability.is_below(self, other: Probability) -> Bool {
  if @is_likely() != other.is_likely() { return other.is_likely() }
  if @is_likely() { other.tail().is_below(@tail()) } else { @tail().is_below(other.tail()) }
}

// Whether it's above a half, so that the complement is what's stored.
pub fn Probability.is_likely(self) -> Bool { @head >= top_bit }

// Returns the stored bits: the side flag and the exponent, and then the fraction.
pub fn Probability.words(self) -> (u64, u64) { (@head, @fraction) }

// Undoes `words`. Returns none if no probability has these bits.
pub fn Probability.from_words(head: u64, fraction: u64) -> Probability? {
  if are_valid_words(head, fraction) { Probability { head, fraction } } else { none }
}

// Rounded up to a whole number, a probability is 1 if it's possible. Rounded down, if it's certain.
internal spec fn Probability.rounds_to_one(self, direction: Direction) -> Bool {
  if direction is :up { self != Probability.zero() } else { self == Probability.one() }
}

// Whether both the chance and its complement are right to one part in 2^59, which is 17 digits.
internal spec fn Probability.keeps_digits_of(self, truth: Fraction) -> Bool {
  @value().is_near(truth, parts: 16)
    and @value().complement().is_near(truth.complement(), parts: 16)
}

// Whether the tail is 0 or at least 2^-(2^60), so that a product of two of them can't underflow.
internal spec fn Probability.is_clear_of_underflow(self) -> Bool {
  @tail().is_zero() or @tail().exponent > -(1 << 60)
}

// The product of two probabilities, rounded in this direction.
internal inline fn Probability.times(
  self,
  other: Probability,
  direction: Direction,
) -> Probability {
  claim result.rounds_to_one(direction)
    == (@rounds_to_one(direction) and other.rounds_to_one(direction))
  claim not @is_below(result) and not other.is_below(result)

  if not (@is_likely() and other.is_likely()) {
    product = @chance(direction).times(other.chance(direction), direction)
    return Probability.of_tail(product, is_likely: false)
  }

  // With tails x and y, the product's complement is x + y(1 - x), in which nothing cancels. Taking
  // the larger as x keeps the rounded sum from falling below either of them.
  (x, y) = if @tail().is_below(other.tail()) {
    (other.tail(), @tail())
  } else {
    (@tail(), other.tail())
  }

  reversed = direction.opposite()
  Probability.of(x.plus(y.times(x.from_one(reversed), reversed), reversed)).complement()
}

// With this probability as p, returns p * if_so + (1 - p) * if_not, rounded in this direction.
internal inline fn Probability.blend(
  self,
  if_so: Probability,
  if_not: Probability,
  direction: Direction,
) -> Probability {
  claim if if_so.rounds_to_one(direction) == if_not.rounds_to_one(direction) {
    result.rounds_to_one(direction) == if_not.rounds_to_one(direction)
  } else if if_so.rounds_to_one(direction) {
    result.rounds_to_one(direction) == @rounds_to_one(direction)
  } else {
    result.rounds_to_one(direction) == @complement().rounds_to_one(direction)
  }

  claim never panics

  (rare, usual) = if @is_likely() { (if_not, if_so) } else { (if_so, if_not) }

  // Blending the complements gives the complement. The usual case has at least half of the weight,
  // so on its smaller side the sum is at most 3/4, and can be taken from 1 without canceling.
  if usual.is_likely() {
    reversed = direction.opposite()
    weighted_sum(@tail(), rare.complement().chance(reversed), usual.tail(), reversed).complement()
  } else {
    weighted_sum(@tail(), rare.chance(direction), usual.tail(), direction)
  }
}

// Returns weight * rare + (1 - weight) * usual.
inline fn weighted_sum(
  weight: Magnitude,
  rare: Magnitude,
  usual: Magnitude,
  direction: Direction,
) -> Probability {
  proved require not magnitude.half.is_below(weight) and not magnitude.half.is_below(usual)
  proved require not magnitude.one.is_below(rare)

  claim if direction is :up {
    (result == Probability.zero()) == (usual.is_zero() and (weight.is_zero() or rare.is_zero()))
  } else if usual.is_below(magnitude.half) {
    result != Probability.one()
  }

  rare_part = weight.times(rare, direction)
  usual_part = weight.from_one(direction).times(usual, direction)
  Probability.of(rare_part.plus(usual_part, direction))
}

// Stores a number from 0 to 1 on whichever side is smaller. Nothing is rounded.
internal inline fn Probability.of(chance: Magnitude) -> Probability {
  proved require not magnitude.one.is_below(chance)

  if magnitude.half.is_below(chance) {
    return Probability.of_tail(chance.exactly_from_one(), is_likely: true)
  }

  Probability.of_tail(chance, is_likely: false)
}

internal fn Probability.tail(self) -> Magnitude { Magnitude(exponent_in(@head), @fraction) }

// Numbers the probabilities in order, with a half as 0. Each exponent has 2^63 of them.
internal fn Probability.position(self) -> i128 {
  below_half = (1 - i128(exponent_in(@head))) * i128(top_bit) - i128(@fraction)
  if @is_likely() { below_half } else { -below_half }
}

// Returns the chance itself. Near 1 that loses the tail's digits, so it's only fit to be a factor
// or a term in a sum, and mustn't be subtracted from anything.
internal inline fn Probability.chance(self, direction: Direction) -> Magnitude {
  claim not magnitude.one.is_below(result)
  claim result.is_zero() == (self == Probability.zero())

  if @is_likely() { @tail().from_one(direction) } else { @tail() }
}

fn Probability.of_tail(tail: Magnitude, is_likely: Bool) -> Probability {
  proved require tail.is_below(magnitude.half) or (tail == magnitude.half and not is_likely)

  side = if is_likely { top_bit } else { 0 }
  Probability { head: side + u64(tail.exponent - zero_exponent), fraction: tail.fraction }
}

fn exponent_in(head: u64) -> Int { Int(head % top_bit) + zero_exponent }

fn are_valid_words(head: u64, fraction: u64) -> Bool {
  exponent = exponent_in(head)
  is_half = exponent == 0 and fraction == top_bit and head < top_bit
  is_half or (exponent < 0 and magnitude.is_normalized(exponent, fraction))
}
