// Why `tally` finds the chance that at least several events happen.
part of probability

import ../magnitude { Direction }

// The sum of the counted chances, with each rounded to 0 or 1.
spec fn rounded_total(events: [Bounds], counts_misses: Bool, direction: Direction) -> Int {
  events.count(event => counted_chance(event, counts_misses, direction).rounds_to_one(direction))
}

proof fn rounded_totals_count_sure_events(events: [Bounds]) {
  spec possible_count = events.count(event => not event.is_impossible())
  spec certain_count = events.count(event => event.is_certain())
  claim rounded_total(events, false, :up) == possible_count
  claim rounded_total(events, false, :down) == certain_count
  claim rounded_total(events, true, :up) == events.size - certain_count
  claim rounded_total(events, true, :down) == events.size - possible_count

  if not events.is_empty() { rounded_totals_count_sure_events(events[..events.size - 1]) }
}

spec fn counted_values(events: [Bounds], counts_misses: Bool, direction: Direction) -> [Fraction] {
  opaque

  claim result.size == events.size
  claim every i in 0..events.size {
    result[i] == counted_chance(events[i], counts_misses, direction).value()
  }

  events.map(event => counted_chance(event, counts_misses, direction).value())
}

// Whether p is a bound, in this direction, on the chance that `chance_of_at_least` gives.
spec fn is_tally(
  p: Probability,
  needed: Int,
  chances: [Fraction],
  count: Int,
  direction: Direction,
) -> Bool {
  opaque
  0 <= count <= chances.size
    and direction.leads(chance_of_at_least(needed, chances, count), to: p.value())
}

proof fn sure_counts_are_bounds(
  p: Probability,
  needed: Int,
  chances: [Fraction],
  count: Int,
  direction: Direction,
) {
  about is_tally(p, needed, chances, count, direction)

  claim if 0 <= count <= chances.size
      and ((needed == 0 and p == Probability.one())
        or (needed > count and p == Probability.zero())) {
    is_tally(p, needed, chances, count, direction)
  }

  point.values_of_ends()
  if 0 <= count <= chances.size { sure_counts(needed, chances, count) }
}

proof fn sure_counts(needed: Int, chances: [Fraction], count: Int) {
  require 0 <= count <= chances.size
  decreases count

  claim if needed <= 0 { chance_of_at_least(needed, chances, count) == whole(1) }
  claim if needed > count { chance_of_at_least(needed, chances, count) == whole(0) }

  if count > 0 {
    sure_counts(needed - 1, chances, count - 1)
    sure_counts(needed, chances, count - 1)
    fraction.blend_of_equals(chances[count - 1], whole(0))
  }
}

// The rule in `chance_of_at_least` holds even when none are needed.
proof fn last_event_blends(needed: Int, chances: [Fraction], count: Int) {
  require 0 < count <= chances.size

  claim chance_of_at_least(needed, chances, count) == chances[count - 1].blend(
    chance_of_at_least(needed - 1, chances, count - 1),
    chance_of_at_least(needed, chances, count - 1),
  )

  if needed <= 0 { fraction.blend_of_equals(chances[count - 1], whole(1)) }
}

proof fn blend_counts_one_more(
  chance: Probability,
  one_fewer: Probability,
  before: Probability,
  needed: Int,
  chances: [Fraction],
  at: Int,
  direction: Direction,
) {
  require 0 <= at < chances.size, chances[at] == chance.value()
  require is_tally(one_fewer, needed - 1, chances, at, direction)
  require is_tally(before, needed, chances, at, direction)

  claim is_tally(chance.blend(one_fewer, before, direction), needed, chances, at + 1, direction)

  (x, y) = (chance_of_at_least(needed - 1, chances, at), chance_of_at_least(needed, chances, at))
  point.blend_is_a_bound(chance, one_fewer, before, x, y, direction)
  last_event_blends(needed, chances, at + 1)
}

proof fn needing_more_is_less_likely(needed: Int, chances: [Fraction], count: Int) {
  require 0 <= count <= chances.size, every i in 0..count { chances[i].is_chance() }
  decreases count

  claim chance_of_at_least(needed, chances, count)
    .is_at_most(chance_of_at_least(needed - 1, chances, count))

  if count == 0 { return }

  needing_more_is_less_likely(needed, chances, count - 1)
  needing_more_is_less_likely(needed - 1, chances, count - 1)
  last_event_blends(needed, chances, count)
  middle = chance_of_at_least(needed - 1, chances, count - 1)
  fraction.blends_keep_order(
    chances[count - 1],
    middle,
    chance_of_at_least(needed, chances, count - 1),
    chance_of_at_least(needed - 2, chances, count - 1),
    middle,
  )
}

proof fn likelier_events_raise_the_answer(
  needed: Int,
  less: [Fraction],
  more: [Fraction],
  count: Int,
) {
  require 0 <= count <= less.size, count <= more.size
  require every i in 0..count {
    less[i].is_chance() and more[i].is_chance() and less[i].is_at_most(more[i])
  }

  decreases count

  claim chance_of_at_least(needed, less, count).is_at_most(chance_of_at_least(needed, more, count))

  if count == 0 { return }

  last = count - 1
  likelier_events_raise_the_answer(needed - 1, less, more, last)
  likelier_events_raise_the_answer(needed, less, more, last)
  needing_more_is_less_likely(needed, more, last)
  (a, b) = (chance_of_at_least(needed - 1, less, last), chance_of_at_least(needed, less, last))
  (x, y) = (chance_of_at_least(needed - 1, more, last), chance_of_at_least(needed, more, last))
  fraction.blends_keep_order(less[last], a, b, x, y)
  fraction.blend_grows(less[last], more[last], x, y)
}

// At least `needed` happen exactly if fewer than count - needed + 1 miss.
proof fn misses_give_the_complement(needed: Int, hits: [Fraction], misses: [Fraction], count: Int) {
  require 0 <= count <= hits.size, count <= misses.size
  require every i in 0..count { misses[i] == hits[i].complement() }
  decreases count

  claim chance_of_at_least(count - needed + 1, misses, count)
    == chance_of_at_least(needed, hits, count).complement()

  if count == 0 { return }

  last = count - 1
  misses_give_the_complement(needed - 1, hits, misses, last)
  misses_give_the_complement(needed, hits, misses, last)
  last_event_blends(needed, hits, count)
  last_event_blends(count - needed + 1, misses, count)
  (x, y) = (chance_of_at_least(needed - 1, hits, last), chance_of_at_least(needed, hits, last))
  fraction.blend_of_complements(hits[last], x, y)
}

proof fn sure_answers_enclose(needed: Int, events: [Bounds]) {
  claim if needed == 0 { encloses_at_least(certain(), needed, events) }
  claim if needed > events.size { encloses_at_least(impossible(), needed, events) }

  point.values_of_ends()
  prove every chances: List<Fraction> {
    if chances.size == events.size and needed == 0 {
      chance_of_at_least(needed, chances, events.size) == whole(1)
    }
  } by {
    sure_counts(needed, chances, events.size)
  }

  prove every chances: List<Fraction> {
    if chances.size == events.size and needed > events.size {
      chance_of_at_least(needed, chances, events.size) == whole(0)
    }
  }
}

spec fn counted_event(event: Bounds, counts_misses: Bool) -> Bounds {
  if counts_misses { event.complement() } else { event }
}

// Whether these are what `tally` gives in its two directions.
spec fn are_tallies(
  lower: Probability,
  upper: Probability,
  size: Int,
  events: [Bounds],
  counts_misses: Bool,
) -> Bool {
  is_tally(lower, size, counted_values(events, counts_misses, :down), events.size, :down)
    and is_tally(upper, size, counted_values(events, counts_misses, :up), events.size, :up)
}

// `counted` is the true chances of what's being counted, whether that's hits or misses.
proof fn tallies_bound_the_truth(
  lower: Probability,
  upper: Probability,
  size: Int,
  events: [Bounds],
  counts_misses: Bool,
  counted: [Fraction],
) {
  require are_tallies(lower, upper, size, events, counts_misses), counted.size == events.size
  require every i in 0..events.size { counted_event(events[i], counts_misses).encloses(counted[i]) }

  truth = chance_of_at_least(size, counted, events.size)
  claim lower.value().is_at_most(truth) and truth.is_at_most(upper.value())

  least = counted_values(events, counts_misses, :down)
  most = counted_values(events, counts_misses, :up)
  prove every i in 0..events.size {
    least[i].is_chance()
      and most[i].is_chance()
      and least[i].is_at_most(counted[i])
      and counted[i].is_at_most(most[i])
  } by {
    event = counted_event(events[i], counts_misses)
    point.value_from_tail(event.lower)
    point.value_from_tail(event.upper)
  }

  likelier_events_raise_the_answer(size, least, counted, events.size)
  likelier_events_raise_the_answer(size, counted, most, events.size)
}

proof fn tallies_are_in_order(
  lower: Probability,
  upper: Probability,
  size: Int,
  events: [Bounds],
  counts_misses: Bool,
) {
  require are_tallies(lower, upper, size, events, counts_misses)

  claim not upper.is_below(lower)

  least = counted_values(events, counts_misses, :down)
  prove every i in 0..events.size {
    counted_event(events[i], counts_misses).encloses(least[i])
  } by {
    event = counted_event(events[i], counts_misses)
    point.compares_by_value(event.upper, event.lower)
  }

  tallies_bound_the_truth(lower, upper, size, events, counts_misses, least)
  point.compares_by_value(upper, lower)
}

proof fn tallies_enclose(counted: Bounds, needed: Int, events: [Bounds], counts_misses: Bool) {
  size = if counts_misses { events.size - needed + 1 } else { needed }

  require are_tallies(counted.lower, counted.upper, size, events, counts_misses)

  answer = counted_event(counted, counts_misses)
  claim encloses_at_least(answer, needed, events)

  prove every chances: List<Fraction> {
    if are_enclosed(chances, events) {
      answer.encloses(chance_of_at_least(needed, chances, events.size))
    }
  } by {
    if counts_misses {
      misses = chances.map(x => x.complement())
      tallies_bound_the_truth(counted.lower, counted.upper, size, events, true, misses)
      unfold counted.encloses(chance_of_at_least(size, misses, events.size))
      misses_give_the_complement(needed, chances, misses, events.size)
    } else {
      tallies_bound_the_truth(counted.lower, counted.upper, size, events, false, chances)
    }
  }
}
