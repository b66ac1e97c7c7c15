// Keeps the bounds tight for ranges that are used both ways, where more of one both raises and
// lowers the answer.
//
// `Bounds.blend` takes whichever end of a range pushes a bound further out. For a range that's only
// used one way, that's always the same end. For one that's used both ways it can differ from one
// combination to the next, and no true chance does that. There are two remedies:
// - A tied part holds its four widest to one chance each, by `extremes_of_part`.
// - The rest may still widen the bounds, but are blended last to limit that, by `unheld_ranges`.
part of probability

// The most ranges used both ways that a tied part holds to one chance. Each may double its time.
const max_held = 4

// A range whose `width` is no more than this can't change an answer's first 13 digits.
const negligible_width = 1 << 16

// The ranges that a tied part holds. The first `count` of `ids` are self-contained nodes, from the
// widest down.
type Held { ids: [Size; max_held], chances: [Bounds; max_held], count: Size }
  claim @count <= max_held

// Some of the held ranges, with a bit for each position in `Held`.
type HeldSet = Int where 0 <= it < 1 << max_held

fn has_position(set: HeldSet, at: Size) -> Bool {
  proved require at < max_held

  ((set >> at) & 1) == 1
}

// Returns the chance that a held range has in one outcome, which is the set of those that are taken
// to happen. Returns none for a node that isn't held.
inline fn Held.supposed_chance(self, id: Size, outcome: HeldSet) -> Bounds? {
  at = try @ids[..@count].find(id)
  if has_position(outcome, at) { certain() } else { impossible() }
}

// Works out a tied part. Its chance is linear in each range's, so it's least and greatest where
// each of them is at one of its ends.
fn Plan.extremes_of_part(
  edit self,
  system: System,
  reach: Reach,
  id: Size,
  tally: Tally,
) -> Bounds {
  proved require reach.size() == @size(), reach.can_plan(system, id), system.is_tally_of(id, tally)

  claim @size() == (old self).size()
  claim never panics

  held = @widest_ranges(system, reach, id)
  var answers = [impossible(); 1 << max_held]
  for outcome in 0..1 << held.count {
    @link_inside(system, reach, id, held, outcome)
    started = @count_fixed(tally, system.members_of(id))
    answers[outcome] = @count_groups(started, change_least: @unheld_ranges())
  }

  var extremes = held.blend(answers, at_upper: 0)
  for at_upper in 1..1 << held.count { extremes = extremes.spanning(held.blend(answers, at_upper)) }
  extremes
}

// Blends the answers for each outcome of the ranges, with some at their upper ends and the rest at
// their lower ones.
fn Held.blend(self, take answers: [Bounds; 1 << max_held], at_upper: HeldSet) -> Bounds {
  for at in reverse 0..@count {
    range = @chances[at]
    end = Bounds.exactly(if has_position(at_upper, at) { range.upper } else { range.lower })
    for without in 0..1 << at {
      answers[without] = end.blend(answers[without + (1 << at)], answers[without])
    }
  }

  answers[0]
}

// Bounds don't say whether they're a range or one number that's been rounded, so this takes those
// that rounding explains least.
fn Plan.widest_ranges(self, system: System, reach: Reach, id: Size) -> Held {
  proved require reach.size() == @size(), reach.can_plan(system, id)

  var held = Held { ids: [0; max_held], chances: [impossible(); max_held], count: 0 }
  for inner in reach.inside(id) {
    finding = reach.findings[inner]
    if not (finding.is_self_contained() and finding.ways.are_both()) { continue }

    chance = @known_chance(system, inner)
    if chance.is_range() { held.offer(inner, chance) }
  }

  held
}

// Puts a range in its place, and drops the narrowest if there are then too many.
fn Held.offer(edit self, id: Size, chance: Bounds) {
  var at = @count
  while at > 0 and @chances[at - 1].scaled_width() < chance.scaled_width() {
    at -= 1
    if at + 1 < max_held { (@ids[at + 1], @chances[at + 1]) = (@ids[at], @chances[at]) }
  }

  if at < max_held { (@ids[at], @chances[at]) = (id, chance) }
  @count = min(@count + 1, max_held)
}

// The shared nodes that are still ranges and are used both ways, with those that they depend on.
// Each may take a different end for each combination of the bits that change less often. So they
// widen the bounds least if they're the ones that change least.
fn Plan.unheld_ranges(self) -> Bits {
  var bits: Bits = 0
  for node in @shared[..@shared_count] {
    if node.ways.are_both() and (node.link.if_so.is_range() or node.link.if_not.is_range()) {
      bits |= node.depends_on
    }
  }

  bits
}

fn Bounds.is_range(self) -> Bool { @width() > negligible_width }

// How many gaps between neighboring probabilities there are from the lower bound to the upper.
fn Bounds.width(self) -> i128 { @upper.position() - @lower.position() }

// Reading a decimal or taking a power rounds by more gaps the larger the result's exponent is, so
// this allows for that.
fn Bounds.scaled_width(self) -> i128 {
  @width() / (1 + min(@lower.tail().exponent.abs(), @upper.tail().exponent.abs()))
}
