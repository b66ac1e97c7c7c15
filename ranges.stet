// Gives a range one true chance, even if more of it both raises and lowers the answer.
//
// `Bounds.blend` takes whichever end of a range pushes a bound further out. For a range that's only
// used one way, that's always the same end. For one that's used both ways it can differ from one
// combination to the next, and no true chance does that.
part of probability

// The most ranges used both ways that a self-contained part holds to one chance. Each may double
// its time.
const max_held = 4

// A range that's no wider than this many steps can't change an answer's first 13 digits.
const negligible_width = 1 << 16

// The first `count` of `ids` are self-contained nodes, from the widest down.
type Held { ids: [Size; max_held], chances: [Bounds; max_held], count: Size }
  claim @count <= max_held

// Works out a self-contained part. Its chance is linear in each range's, so it's least and greatest
// where each of them is at one of its ends.
fn Plan.extremes_of_part(edit self, system: System, reach: Reach, id: Size) -> Bounds {
  proved require reach.size() == @size(), reach.can_plan(system, id)

  claim @size() == (old self).size()
  claim never panics

  for inner in reach.inside(id) { @chances[inner] = @known_chance(system, inner) }
  held = @widest_ranges(reach, id)
  if held.count == 0 { return @chance_of_part(system, reach, id) }

  var outcomes = [impossible(); 1 << max_held]
  for outcome in 0..1 << held.count {
    for bit in 0..held.count {
      @chances[held.ids[bit]] = if has_bit(u32(outcome), bit) { certain() } else { impossible() }
    }

    outcomes[outcome] = @chance_of_part(system, reach, id)
  }

  var extremes = held.blend(outcomes, at_upper: 0)
  for ends in 1..1 << held.count {
    extremes = extremes.spanning(held.blend(outcomes, u32(ends)))
  }

  extremes
}

// Blends the answers for each outcome of the ranges, with some at their upper ends and the rest at
// their lower ones.
fn Held.blend(self, take outcomes: [Bounds; 1 << max_held], at_upper: Bits) -> Bounds {
  for bit in reverse 0..@count {
    range = @chances[bit]
    end = Bounds.exactly(if has_bit(at_upper, bit) { range.upper } else { range.lower })
    for without in 0..1 << bit {
      outcomes[without] = end.blend(outcomes[without + (1 << bit)], outcomes[without])
    }
  }

  outcomes[0]
}

// Bounds don't say whether they're a range or one number that's been rounded, so this takes those
// that rounding explains least.
fn Plan.widest_ranges(self, reach: Reach, id: Size) -> Held {
  proved require reach.size() == @size(), id < @size()

  claim every held in result.ids { held < @size() }

  var held = Held { ids: [0; max_held], chances: [impossible(); max_held], count: 0 }
  for inner in reach.inside(id) {
    finding = reach.findings[inner]
    if finding.is_self_contained() and finding.ways.are_both() and @chances[inner].is_range() {
      held.offer(inner, @chances[inner])
    }
  }

  held
}

// Puts a range in its place, and drops the narrowest if there are then too many.
fn Held.offer(edit self, id: Size, chance: Bounds) {
  var at = @count
  while at > 0 and @chances[at - 1].scaled_width() < chance.scaled_width() {
    at -= 1
    if at + 1 < max_held { (@ids[at + 1], @chances[at + 1]) = (@ids[at], @chances[at]) }
  }

  if at < max_held { (@ids[at], @chances[at]) = (id, chance) }
  @count = min(@count + 1, max_held)
}

fn Bounds.is_range(self) -> Bool { @width() > negligible_width }

// How many steps it is from the lower bound to the upper, where a step is to the next probability.
fn Bounds.width(self) -> i128 { @upper.steps_from_half() - @lower.steps_from_half() }

// Reading a decimal or taking a power rounds by more steps the larger the result's exponent is, so
// this allows for that.
fn Bounds.scaled_width(self) -> i128 {
  @width() / (1 + min(@lower.tail().exponent.abs(), @upper.tail().exponent.abs()))
}
