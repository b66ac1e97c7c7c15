// Probabilities that keep their digits close to 0 and close to 1.
//
// An event's chance is a Bounds: two Probability values that the true chance lies between. Every
// operation rounds the lower one down and the upper one up.

pub module

must not panic

part several
part picking
part floats
part reading
part writing
part system
part asking
part walk
part reach
part plan
part tally
part groups
part ranges
part proofs/blending
part proofs/several
part proofs/digits
part proofs/reading
part proofs/writing

import ./fraction { Fraction, quotient, scientific, whole }
import ./magnitude { Direction, Magnitude }
import ./point

pub type Probability = point.Probability

// The true chance of an event is at least `lower` and at most `upper`.
pub type Bounds { pub readonly lower: Probability, pub readonly upper: Probability }
  claim not @upper.is_below(@lower)

// A number of years, trials or events.
pub type Count = Int where it >= 0

// How one event's chance compares with another's.
pub type Ranking = less_likely | more_likely | overlapping

// Why some input isn't a probability.
pub type Invalid = not_a_number | out_of_range

pub Invalid is Shown {
  fn text(self) -> Text {
    match self {
      :not_a_number => "the probability isn't a number"
      :out_of_range => "the probability isn't between 0 and 1"
    }
  }
}

// Whether `chance` could be this event's true chance. Each operation claims that whichever true
// chances its inputs enclose, its result encloses the true answer. That's what the next operation
// needs, so it holds through a calculation of any length.
internal spec fn Bounds.encloses(self, chance: Fraction) -> Bool {
  opaque

  claim if result { chance.is_chance() }
  claim if result and @is_impossible() { chance == whole(0) }
  claim if result and @is_certain() { chance == whole(1) }

  point.values_of_ends()
  point.value_from_tail(@lower)
  point.value_from_tail(@upper)
  @lower.value().is_at_most(chance) and chance.is_at_most(@upper.value())
}

// Whether these bounds enclose the chance, and say "impossible" or "certain" exactly if it is.
internal spec fn Bounds.stands_for(self, chance: Fraction) -> Bool {
  @encloses(chance)
    and @is_impossible() == (chance == whole(0))
    and @is_certain() == (chance == whole(1))
}

pub fn Bounds.exactly(chance: Probability) -> Bounds { Bounds { lower: chance, upper: chance } }

pub fn impossible() -> Bounds { Bounds.exactly(Probability.zero()) }

pub fn certain() -> Bounds { Bounds.exactly(Probability.one()) }

// The chance of `count` in `total`, such as 1 in 10,000.
pub fn ratio(count: Int, total: Int) -> Bounds fails Invalid {
  claim succeeds == (0 <= count <= total and total > 0)
  claim if succeeds { result.encloses(quotient(count, total)) }
  claim if succeeds {
    result.is_impossible() == (count == 0) and result.is_certain() == (count == total)
  }

  claim never allocates
  claim never panics
  claim terminates

  if total == 0 { fail :not_a_number }
  if not (0 <= count <= total) { fail :out_of_range }

  rest = total - count
  bounds = enclose_ratio(u64(min(count, rest)), u64(total))
  proof fraction.quotient_complement(rest, total)
  if rest < count { bounds.complement() } else { bounds }
}

fn enclose_ratio(count: u64, total: u64) -> Bounds {
  proved require count < total

  claim result.encloses(quotient(count, total))
  claim result.is_impossible() == (count == 0) and not result.is_certain()
  claim never panics

  (dividend, divisor) = (Magnitude.of(count), Magnitude.of(total))
  (least, most) = (dividend.over(divisor, :down), dividend.over(divisor, :up))
  proof {
    magnitude.whole_number_is_exact(total)
    magnitude.quotient_is_a_bound(count, divisor, total, :down)
    magnitude.quotient_is_a_bound(count, divisor, total, :up)
    magnitude.compares_by_value(most, least)
    fraction.quotients_compare(1, 1, count, total)
    fraction.quotients_compare(count, total, 0, 1)
    point.values_of_ends()
    fraction.quotients_compare(count, 1, total, 1)
  }

  enclosing(least, most)
}

// Returns the narrowest bounds that cover both of these, for a chance that's only known to lie
// between two estimates.
pub fn Bounds.spanning(self, other: Bounds) -> Bounds {
  claim every x: Fraction {
    if @encloses(x) or other.encloses(x) { result.encloses(x) }
  } by {
    point.compares_by_value(other.lower, @lower)
    point.compares_by_value(@upper, other.upper)
  }

  claim not @lower.is_below(result.lower) and not other.lower.is_below(result.lower)
  claim not result.upper.is_below(@upper) and not result.upper.is_below(other.upper)
  claim result.lower == @lower or result.lower == other.lower
  claim result.upper == @upper or result.upper == other.upper
  claim never allocates
  claim never panics
  claim terminates

  Bounds {
    lower: if other.lower.is_below(@lower) { other.lower } else { @lower },
    upper: if @upper.is_below(other.upper) { other.upper } else { @upper },
  }
}

// Whether the event is known never to happen. A lower bound of 0 doesn't say that.
pub fn Bounds.is_impossible(self) -> Bool { @upper == Probability.zero() }

// Whether the event is known always to happen. An upper bound of 1 doesn't say that.
pub fn Bounds.is_certain(self) -> Bool { @lower == Probability.one() }

// Whether nothing about the event is left to chance.
fn Bounds.is_sure(self) -> Bool { @is_impossible() or @is_certain() }

// The chance that the event doesn't happen. Nothing is rounded.
pub fn Bounds.complement(self) -> Bounds {
  claim every x: Fraction { result.encloses(x.complement()) == @encloses(x) } by {
    // Each bound comes from the opposite one.
    point.complement_is_a_bound(@lower, x, :up)
    point.complement_is_a_bound(@upper, x, :down)
  }

  claim never allocates
  claim never panics
  claim terminates

  Bounds { lower: @upper.complement(), upper: @lower.complement() }
}

// The chance that two independent events both happen.
pub fn Bounds.both(self, other: Bounds) -> Bounds {
  claim every x: Fraction {
    every y: Fraction {
      if @encloses(x) and other.encloses(y) { result.encloses(x.times(y)) }
    }
  } by {
    point.product_is_a_bound(@lower, other.lower, x, y, :down)
    point.product_is_a_bound(@upper, other.upper, x, y, :up)
  }

  claim result.is_impossible() == (@is_impossible() or other.is_impossible())
  claim result.is_certain() == (@is_certain() and other.is_certain())

  // Adding a safeguard never makes the reported risk worse, even by a rounding error.
  claim not @upper.is_below(result.upper) and not other.upper.is_below(result.upper)
  claim never allocates
  claim never panics
  claim terminates

  proof point.products_are_in_order(@lower, other.lower, @upper, other.upper)
  Bounds { lower: @lower.times(other.lower, :down), upper: @upper.times(other.upper, :up) }
}

// The chance that at least one of two independent events happens.
pub fn Bounds.either(self, other: Bounds) -> Bounds {
  claim every x: Fraction {
    every y: Fraction {
      if @encloses(x) and other.encloses(y) { result.encloses(x.either(y)) }
    }
  }

  claim result.is_impossible() == (@is_impossible() and other.is_impossible())
  claim result.is_certain() == (@is_certain() or other.is_certain())

  // Adding another way to fail never makes the reported risk better.
  claim not result.upper.is_below(@upper) and not result.upper.is_below(other.upper)
  claim never allocates
  claim never panics
  claim terminates

  neither = @complement().both(other.complement())
  proof point.complement_reverses_order(neither.lower, @upper)
  proof point.complement_reverses_order(neither.lower, other.upper)
  neither.complement()
}

// The chance of something that has the chance `if_so` when this event happens, and `if_not` when it
// doesn't.
fn Bounds.blend(self, if_so: Bounds, if_not: Bounds) -> Bounds {
  claim every p: Fraction {
    every x: Fraction {
      every y: Fraction {
        if @encloses(p) and if_so.encloses(x) and if_not.encloses(y) {
          result.encloses(p.blend(x, y))
        }
      }
    }
  } by {
    blend_encloses(self, if_so, if_not, p, x, y)
  }

  claim result.is_impossible()
    == ((@is_impossible() or if_so.is_impossible()) and (@is_certain() or if_not.is_impossible()))
  claim result.is_certain()
    == ((@is_impossible() or if_so.is_certain()) and (@is_certain() or if_not.is_certain()))
  claim never panics

  if @is_certain() or if_so == if_not { return if_so }
  if @is_impossible() { return if_not }

  proof blends_are_in_order(self, if_so, if_not)
  Bounds {
    lower: @blend_toward(if_so.lower, if_not.lower, :down),
    upper: @blend_toward(if_so.upper, if_not.upper, :up),
  }
}

// The event has one true chance, which weighs both cases. So a bound takes one end of its range:
// the one that gives more weight to the case that's further in this direction.
inline fn Bounds.blend_toward(
  self,
  if_so: Probability,
  if_not: Probability,
  direction: Direction,
) -> Probability {
  weight = if if_so.is_below(if_not) == (direction is :down) { @upper } else { @lower }
  weight.blend(if_so, if_not, direction)
}

// The chance that the event happens in every one of this many independent years, or other trials.
// That's certain if there are none.
pub fn Bounds.every_time_in(self, years: Count) -> Bounds {
  claim every x: Fraction {
    if @encloses(x) { result.encloses(x.power(years)) }
  }

  claim result.is_impossible() == (years > 0 and @is_impossible())
  claim result.is_certain() == (years == 0 or @is_certain())
  claim never allocates
  claim never panics
  claim terminates

  proof point.values_of_ends()
  if years == 0 { return certain() }

  // Square and multiply, so there's a step for each bit of the count and not for each year.
  var total = self
  for bit in reverse 0..u64(years).bit_width() - 1 {
    // The bits that are done so far spell the number of years that `total` covers.
    invariant every x: Fraction {
      if @encloses(x) { total.encloses(x.power(years >> bit)) }
    }

    prove years >> bit == 2 * (years >> (bit + 1)) + ((years >> bit) & 1)
    total = total.both(total)
    if ((years >> bit) & 1) == 1 { total = total.both(self) }
    prove every x: Fraction {
      if @encloses(x) { total.encloses(x.power(years >> bit)) }
    } by {
      fraction.square_and_multiply(x, years >> (bit + 1))
    }
  }

  total
}

// The chance that the event happens at least once in this many independent years, or other trials.
pub fn Bounds.at_least_once_in(self, years: Count) -> Bounds {
  claim every x: Fraction {
    if @encloses(x) { result.encloses(x.complement().power(years).complement()) }
  }

  claim result.is_impossible() == (years == 0 or @is_impossible())
  claim result.is_certain() == (years > 0 and @is_certain())
  claim never allocates
  claim never panics
  claim terminates

  @complement().every_time_in(years).complement()
}

// Compares this event with another, such as the failures of two designs. If their bounds share even
// one value, they aren't ranked.
pub fn Bounds.rank(self, other: Bounds) -> Ranking {
  claim never allocates
  claim never panics
  claim terminates

  if @upper.is_below(other.lower) { return :less_likely }
  if other.upper.is_below(@lower) { return :more_likely }
  :overlapping
}

fn enclosing(least: Magnitude, most: Magnitude) -> Bounds {
  require not most.is_below(least) and not magnitude.one.is_below(most)

  claim result.lower.value() == least.value() and result.upper.value() == most.value()
  claim result.is_impossible() == most.is_zero()
  claim if least.is_zero() { result.lower == Probability.zero() }

  proof {
    point.storing_is_exact(most)
    magnitude.compares_by_value(most, least)
    point.compares_by_value(Probability.of(most), Probability.of(least))
  }

  Bounds { lower: Probability.of(least), upper: Probability.of(most) }
}
