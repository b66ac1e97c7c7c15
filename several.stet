// The chance that at least several of some independent events happen.
part of probability

import ./magnitude { Direction }

// The most working space that `at_least` puts on the stack, which comes to 16 KB.
pub const stack_scratch_size = 1024

// Clearing the whole of that would take longer than answering most questions.
const small_scratch_size = 8

// The question needs this much working space. Lend it to `at_least_using`.
pub data NeedsScratch { size: Size }

pub NeedsScratch is Shown {
  fn text(self) -> Text {
    "this needs at_least_using, with scratch space for {@size} probabilities"
  }
}

// The chance that at least `needed` of these independent events happen.
//
// It fails if `scratch_size` is over `stack_scratch_size`, which takes more than 2,048 events.
pub fn at_least(needed: Count, events: [Bounds]) -> Bounds fails NeedsScratch {
  claim never allocates
  claim fails == (scratch_size(needed, events.size) > stack_scratch_size)

  if scratch_size(needed, events.size) <= small_scratch_size {
    var scratch = [Probability.zero(); small_scratch_size]
    at_least_using(needed, events, edit scratch)
  } else {
    var scratch = [Probability.zero(); stack_scratch_size]
    at_least_using(needed, events, edit scratch)
  }
}

// Like `at_least`, for a question of any size. It fails if `scratch` is shorter than
// `scratch_size`. What that holds beforehand doesn't matter, so one list can serve for every call.
pub fn at_least_using(needed: Count, events: [Bounds], edit scratch: [Probability]) -> Bounds
    fails NeedsScratch {
  claim never allocates
  claim fails == (scratch.size < scratch_size(needed, events.size))

  if needed == 0 { return certain() }
  if needed > events.size { return impossible() }

  size = scratch_size(needed, events.size)
  if scratch.size < size { fail NeedsScratch { size } }

  // If most of the events are needed, it takes less space to count the few that don't happen.
  if size < needed {
    tally_bounds(events, event => event.complement(), edit scratch[..size]).complement()
  } else {
    tally_bounds(events, event => event, edit scratch[..size])
  }
}

// How many probabilities of working space it takes to ask for `needed` of this many events.
pub fn scratch_size(needed: Count, event_count: Size) -> Size {
  if needed > event_count { 0 } else { min(needed, event_count - needed + 1) }
}

// The answer only grows with each event's chance, so each of its bounds comes from theirs alone.
inline fn tally_bounds(
  events: [Bounds],
  counted: fn(Bounds) -> Bounds,
  edit reached: [Probability],
) -> Bounds {
  require 1 <= reached.size <= events.size

  lower = tally(events, event => counted(event).lower, edit reached, :down)
  upper = tally(events, event => counted(event).upper, edit reached, :up)
  Bounds { lower, upper }
}

// Returns the chance that at least `reached.size` of the events happen. As it goes, reached[j] is
// the chance that more than j of the events so far have happened.
inline fn tally(
  events: [Bounds],
  chance_of: fn(Bounds) -> Probability,
  edit reached: [Probability],
  direction: Direction,
) -> Probability {
  require 1 <= reached.size <= events.size

  reached.fill(Probability.zero())
  spare = events.size - reached.size
  for at, event in events {
    chance = chance_of(event)

    // A lower count can't catch up with the events that are left, and a higher one is still 0.
    first = max(at - spare, 0)
    var one_fewer = if first == 0 { Probability.one() } else { reached[first - 1] }
    for j in first..min(at + 1, reached.size) {
      before = reached[j]
      reached[j] = chance.blend(one_fewer, before, direction)
      one_fewer = before
    }
  }

  reached[reached.size - 1]
}
