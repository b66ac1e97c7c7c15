// The chance that at least several of some independent events happen.
part of probability

import ./magnitude { Direction }

// The most working space that `at_least` puts on the stack, which comes to 16 KB.
pub const stack_scratch_size = 1024

// Clearing the whole of that would take longer than answering most questions.
const small_scratch_size = 8

// The question needs this much working space. Lend it to `at_least_using`.
pub data NeedsScratch { size: Size }

pub NeedsScratch is Shown {
  fn text(self) -> Text {
    "this needs at_least_using, with scratch space for {@size} probabilities"
  }
}

// The chance that at least `needed` of these independent events happen.
//
// It fails if `scratch_size` is over `stack_scratch_size`, which takes more than 2,048 events.
pub fn at_least(needed: Count, events: [Bounds]) -> Bounds fails NeedsScratch {
  claim never allocates
  claim never panics
  claim terminates
  claim fails == (scratch_size(needed, events.size) > stack_scratch_size)

  // These are the sizes that callers are promised, so they don't come from the code's own limits.
  claim if events.size <= 2048 or needed <= 1024 or events.size - needed < 1024 { succeeds }
  claim if succeeds { knows_when_sure(result, needed, events) }
  claim if succeeds { encloses_at_least(result, needed, events) }

  if scratch_size(needed, events.size) <= small_scratch_size {
    var scratch = [Probability.zero(); small_scratch_size]
    at_least_using(needed, events, edit scratch)
  } else {
    var scratch = [Probability.zero(); stack_scratch_size]
    at_least_using(needed, events, edit scratch)
  }
}

// Like `at_least`, for a question of any size. It fails if `scratch` is shorter than
// `scratch_size`. What that holds beforehand doesn't matter, so one list can serve for every call.
pub fn at_least_using(needed: Count, events: [Bounds], edit scratch: [Probability]) -> Bounds
    fails NeedsScratch {
  claim never allocates
  claim never panics
  claim terminates
  claim fails == (scratch.size < scratch_size(needed, events.size))
  claim if scratch.size >= needed or scratch.size > events.size - needed { succeeds }
  claim if succeeds { knows_when_sure(result, needed, events) }
  claim if succeeds { encloses_at_least(result, needed, events) }

  proof sure_answers_enclose(needed, events)
  if needed == 0 { return certain() }
  if needed > events.size { return impossible() }

  size = scratch_size(needed, events.size)
  if scratch.size < size { fail NeedsScratch { size } }

  // If most of the events are needed, it takes less space to count the few that don't happen.
  counts_misses = size < needed

  // The answer only grows with each event's chance, so each of its bounds comes from theirs alone.
  lower = tally(events, counts_misses, :down, edit scratch[..size])
  upper = tally(events, counts_misses, :up, edit scratch[..size])
  proof rounded_totals_count_sure_events(events)
  proof tallies_are_in_order(lower, upper, size, events, counts_misses)
  proof tallies_enclose(Bounds { lower, upper }, needed, events, counts_misses)
  if counts_misses { Bounds { lower, upper }.complement() } else { Bounds { lower, upper } }
}

// How many probabilities of working space it takes to ask for `needed` of this many events.
pub fn scratch_size(needed: Count, event_count: Size) -> Size {
  if needed > event_count { 0 } else { min(needed, event_count - needed + 1) }
}

// The answer is impossible exactly if too few events are possible, and is certain exactly if enough
// of them are certain.
spec fn knows_when_sure(answer: Bounds, needed: Int, events: [Bounds]) -> Bool {
  answer.is_impossible() == (events.count(event => not event.is_impossible()) < needed)
    and answer.is_certain() == (events.count(event => event.is_certain()) >= needed)
}

// Whichever true chances the events have, the answer encloses the chance that enough of them
// happen.
spec fn encloses_at_least(answer: Bounds, needed: Int, events: [Bounds]) -> Bool {
  opaque
  every chances: List<Fraction> {
    if are_enclosed(chances, events) {
      answer.encloses(chance_of_at_least(needed, chances, events.size))
    }
  }
}

spec fn are_enclosed(chances: [Fraction], events: [Bounds]) -> Bool {
  chances.size == events.size and every i in 0..events.size { events[i].encloses(chances[i]) }
}

// The true chance that at least `needed` of the first `count` events happen. If the last of those
// happens, then one fewer is needed from the rest.
spec fn chance_of_at_least(needed: Int, chances: [Fraction], count: Int) -> Fraction {
  opaque

  require 0 <= count <= chances.size
  decreases count

  if needed <= 0 { return whole(1) }
  if count == 0 { return whole(0) }

  chances[count - 1].blend(
    if_so: chance_of_at_least(needed - 1, chances, count - 1),
    if_not: chance_of_at_least(needed, chances, count - 1),
  )
}

// Bounds the chance that at least `reached.size` of the events happen, or that at least that many
// miss. As it goes, reached[j] is the chance that more than j of the events so far have done so.
inline fn tally(
  events: [Bounds],
  counts_misses: Bool,
  direction: Direction,
  edit reached: [Probability],
) -> Probability {
  require 1 <= reached.size <= events.size

  spec chances = counted_values(events, counts_misses, direction)
  claim is_tally(result, reached.size, chances, events.size, direction)
  claim result.rounds_to_one(direction)
    == (rounded_total(events, counts_misses, direction) >= reached.size)

  reached.fill(Probability.zero())
  spare = events.size - reached.size
  for at, event in events {
    invariant every k in max(at - spare - 1, 0)..reached.size {
      reached[k].rounds_to_one(direction)
        == (k < rounded_total(events[..at], counts_misses, direction))
    }

    invariant every k in at..reached.size { reached[k] == Probability.zero() }
    invariant every k in max(at - spare - 1, 0)..reached.size {
      is_tally(reached[k], k + 1, chances, at, direction)
    }

    chance = counted_chance(event, counts_misses, direction)
    spec so_far = rounded_total(events[..at], counts_misses, direction)
    spec with_this = so_far + Int(chance.rounds_to_one(direction))

    // A lower count can't catch up with the events that are left, and a higher one is still 0.
    first = max(at - spare, 0)
    var one_fewer = if first == 0 { Probability.one() } else { reached[first - 1] }
    for j in first..min(at + 1, reached.size) {
      invariant one_fewer.rounds_to_one(direction) == (j <= so_far)
      invariant every k in first..j { reached[k].rounds_to_one(direction) == (k < with_this) }
      invariant every k in first..j { is_tally(reached[k], k + 1, chances, at + 1, direction) }

      // This is the count below j, as it was before this event.
      invariant is_tally(one_fewer, j, chances, at, direction)

      // The counts that are still to come don't include this event yet.
      invariant every k in j..reached.size { is_tally(reached[k], k + 1, chances, at, direction) }
      invariant every k in j..reached.size { reached[k].rounds_to_one(direction) == (k < so_far) }

      before = reached[j]
      proof blend_counts_one_more(chance, one_fewer, before, j + 1, chances, at, direction)
      reached[j] = chance.blend(one_fewer, before, direction)
      one_fewer = before
    }
  }

  reached[reached.size - 1]
}

inline fn counted_chance(event: Bounds, counts_misses: Bool, direction: Direction) -> Probability {
  counted = if counts_misses { event.complement() } else { event }
  if direction is :up { counted.upper } else { counted.lower }
}
