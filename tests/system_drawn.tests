// Compares the answers about random systems with the plain version's.
import random
import ../exact { Exact }
import ../probability { Probability, Workspace }
import ./system_model { Item, corners, describe, routes_from, true_chances }
import ./system_samples { random_groups, random_items, random_two_way_items }

fn difference(larger: Exact, smaller: Exact) -> Exact {
  larger.complement().plus(smaller).complement()
}

// Returns the widths of the ranges that are reached through both kinds of route.
fn two_way_widths(items: [Item], asked: Int) -> List<Exact> {
  var widths = List<Exact>()
  for id, (even, odd) in routes_from(items, asked) {
    if even > 0 and odd > 0 and items[id] is :event(chance) and chance.lower != chance.upper {
      widths.push(difference(exact.of(chance.upper), exact.of(chance.lower)))
    }
  }

  widths
}

// Expects a bound to be the truth, apart from rounding and what those ranges may add.
fn expect_near(bound: Probability, truth: Exact, widths: [Exact]) {
  smaller_side = exact.extremes([truth, truth.complement()]).0
  var margin = smaller_side.times(exact.binary(1, -54))
  for width in widths { margin = margin.plus(width) }
  expect exact.of(bound).is_at_most(truth.plus(margin))
  expect truth.is_at_most(exact.of(bound).plus(margin))

  // 44 bits are 13 digits.
  if widths.size <= 4 { expect truth.agrees_with(bound, bits: 44) }
}

fn expect_answers(items: [Item], edit workspace: Workspace) {
  system = describe(items)
  truths = corners(items).map(chances => true_chances(items, chances))
  for id in reverse 0..items.size {
    answer = system.chance_of("{id}", edit workspace)
    (least, most) = exact.extremes(truths.map(chances => chances[id]))
    expect least.is_within(answer) and most.is_within(answer)
    expect answer.is_impossible() == most.equals(exact.ratio(0, 1))
    expect answer.is_certain() == least.equals(exact.ratio(1, 1))

    widths = two_way_widths(items, id)
    expect_near(answer.lower, least, widths)
    expect_near(answer.upper, most, widths)
  }
}

test "every answer is the least and greatest chance that the events allow" (seed: u64) {
  set_time_limit(120s)

  // One workspace serves for every question, so each finds what the last one left in it.
  var rng = random.new(seed), workspace = Workspace(200)
  for max_events in [2, 4, 7] {
    expect_answers(random_items(edit rng, max_events, max_ranges: 3), edit workspace)
  }
}

test "up to four ranges that are used both ways don't widen an answer" (seed: u64) {
  set_time_limit(120s)

  var rng = random.new(seed), workspace = Workspace(200)
  expect_answers(random_two_way_items(edit rng), edit workspace)
}

// The workspace is the smallest that will do, so a wide tally has to be blended in batches.
test "members that fall into separate groups get the same answers" (seed: u64) {
  set_time_limit(120s)

  var rng = random.new(seed)
  items = random_groups(edit rng)
  var workspace = describe(items).workspace()
  expect_answers(items, edit workspace)
}
