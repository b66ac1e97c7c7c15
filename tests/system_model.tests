// Compares random systems with a plain version, which adds up every outcome of all the events.
import big { Nat }
import random { Rng }
import ../exact { Exact }
import ../probability { Bounds, Probability, System, Workspace, ratio }
import ../samples

// A system is a list of these. A member is a position in the list, which is also its name.
type Item =
  | event(Bounds)
  | all(List<Int>)
  | any(List<Int>)
  | several(Int, List<Int>)
  | opposite(Int)

fn Item.members(self) -> List<Int> {
  match self {
    :event(_) => []
    :all(members) | :any(members) | :several(_, members) => members
    :opposite(member) => [member]
  }
}

fn names(ids: [Int]) -> List<Text> { ids.map(id => "{id}") }

fn describe(items: [Item]) -> System {
  var system = System()
  for id, item in items {
    match item {
      :event(chance) => system.add_event("{id}", chance)
      :all(members) => system.add_all("{id}", names(members))
      :any(members) => system.add_any("{id}", names(members))
      :several(needed, members) => system.add_at_least("{id}", needed, names(members))
      :opposite(member) => system.add_complement("{id}", "{member}")
    }
  }

  system
}

// Members are often ones that nothing has used yet, or nearly every event would be shared.
fn random_items(edit rng: Rng, max_events: Int, max_ranges: Int) -> List<Item> {
  var items = List<Item>(), unused = List<Int>(), events = 0, ranges = 0
  reuse = [0.1, 0.3, 0.7][rng.below(3)]
  for _ in 0..2 * max_events + 2 {
    var members = List<Int>()
    if items.is_empty() or (events < max_events and rng.chance(0.5)) {
      chance = if ranges < max_ranges { samples.bounds(edit rng) } else { exactly(edit rng) }
      events += 1
      ranges += Int(chance.lower != chance.upper)
      items.push(:event(chance))
    } else {
      for _ in 0..[0, 1, 1, 2, 2, 2, 3, 3, 4, 6][rng.below(10)] {
        is_reused = unused.is_empty() or rng.chance(reuse)
        members.push(if is_reused { rng.below(items.size) } else { unused.remove(0) })
      }

      items.push(match rng.below(4) {
        0 => :all(members)
        1 => :any(members)
        _ if members.size == 1 => :opposite(members[0])
        else => :several(rng.between(0, members.size + 1), members)
      })
    }

    unused.push(items.size - 1)
  }

  items
}

fn exactly(edit rng: Rng) -> Bounds { Bounds.exactly(samples.point(edit rng)) }

// Says whether each item happens. The outcome has a bit for each event, from the lowest up.
fn what_happens(items: [Item], outcome: Int) -> List<Bool> {
  var happens = List<Bool>(), bits = outcome
  for item in items {
    happens.push(match item {
      :event(_) => (bits & 1) == 1
      :all(members) => members.all(id => happens[id])
      :any(members) => members.any(id => happens[id])
      :several(needed, members) => members.count(id => happens[id]) >= needed
      :opposite(member) => not happens[member]
    })

    if item is :event(_) { bits >>= 1 }
  }

  happens
}

// Returns each item's true chance, given each event's.
fn true_chances(items: [Item], chances: [Exact]) -> List<Exact> {
  var weights: List<Nat> = [Nat.from_u64(1)], denominator = Nat.from_u64(1)
  for chance in chances {
    misses = chance.complement().numerator
    weights = weights.map(w => w.mul(misses)) + weights.map(w => w.mul(chance.numerator))
    denominator = denominator.mul(chance.denominator)
  }

  var totals = List.filled(items.size, Nat.zero())
  for outcome, weight in weights {
    for id, happens in what_happens(items, outcome) {
      if happens { totals[id] = totals[id].add(weight) }
    }
  }

  totals.map(numerator => Exact { numerator, denominator })
}

// An answer is linear in each event's chance, so it's least and greatest at ends of their ranges.
fn corners(items: [Item]) -> List<List<Exact>> {
  var found: List<List<Exact>> = [[]]
  for item in items {
    :event(chance) = item else continue
    var ends: List<Exact> = [exact.of(chance.lower)]
    if chance.upper != chance.lower { ends.push(exact.of(chance.upper)) }
    found = found.flat_map(corner => ends.map(end => corner + [end]))
  }

  found
}

// Counts the routes from one item to each, through an even and an odd number of complements.
fn routes_from(items: [Item], asked: Int) -> List<(Int, Int)> {
  var routes = List.filled(items.size, (0, 0))
  routes[asked] = (1, 0)
  for id, item in reverse items {
    (even, odd) = if item is :opposite(_) { (routes[id].1, routes[id].0) } else { routes[id] }
    for member in item.members() {
      routes[member] = (routes[member].0 + even, routes[member].1 + odd)
    }
  }

  routes
}

fn difference(larger: Exact, smaller: Exact) -> Exact {
  larger.complement().plus(smaller).complement()
}

// Returns the widths of the ranges that are reached through both kinds of route.
fn two_way_widths(items: [Item], asked: Int) -> List<Exact> {
  var widths = List<Exact>()
  for id, (even, odd) in routes_from(items, asked) {
    if even > 0 and odd > 0 and items[id] is :event(chance) and chance.lower != chance.upper {
      widths.push(difference(exact.of(chance.upper), exact.of(chance.lower)))
    }
  }

  widths
}

// Expects a bound to be the truth, apart from rounding and what those ranges may add.
fn expect_near(bound: Probability, truth: Exact, widths: [Exact]) {
  smaller_side = exact.extremes([truth, truth.complement()]).0
  var margin = smaller_side.times(exact.binary(1, -54))
  for width in widths { margin = margin.plus(width) }
  expect exact.of(bound).is_at_most(truth.plus(margin))
  expect truth.is_at_most(exact.of(bound).plus(margin))

  // 44 bits are 13 digits.
  if widths.size <= 4 { expect truth.agrees_with(bound, bits: 44) }
}

fn expect_answers(items: [Item], edit workspace: Workspace) {
  system = describe(items)
  truths = corners(items).map(chances => true_chances(items, chances))
  for id in reverse 0..items.size {
    answer = system.chance_of("{id}", edit workspace)
    (least, most) = exact.extremes(truths.map(chances => chances[id]))
    expect least.is_within(answer) and most.is_within(answer)
    expect answer.is_impossible() == most.equals(exact.ratio(0, 1))
    expect answer.is_certain() == least.equals(exact.ratio(1, 1))

    widths = two_way_widths(items, id)
    expect_near(answer.lower, least, widths)
    expect_near(answer.upper, most, widths)
  }
}

test "every answer is the least and greatest chance that the events allow" (seed: u64) {
  set_time_limit(120s)

  // One workspace serves for every question, so each finds what the last one left in it.
  var rng = random.new(seed), workspace = Workspace(200)
  for max_events in [2, 4, 7] {
    expect_answers(random_items(edit rng, max_events, max_ranges: 3), edit workspace)
  }
}

// Most events are ranges, and most members have a complement that's as likely to be used.
fn random_two_way_items(edit rng: Rng) -> List<Item> {
  var items = List<Item>()
  for _ in 0..rng.between(3, 6) {
    ends = List.filled_by(2, _ => ratio(rng.between(0, 16), 16))
    items.push(
      :event(if rng.chance(0.8) { ends[0].spanning(ends[1]) } else { samples.bounds(edit rng) })
    )
    items.push(:opposite(items.size - 1))
  }

  for _ in 0..8 {
    members = List.filled_by(rng.between(2, 5), _ => rng.below(items.size))
    items.push(:several(rng.between(1, members.size), members))
    items.push(:opposite(items.size - 1))
  }

  items
}

test "up to four ranges that are used both ways don't widen an answer" (seed: u64) {
  set_time_limit(120s)

  var rng = random.new(seed), workspace = Workspace(200)
  expect_answers(random_two_way_items(edit rng), edit workspace)
}

// Returns a few groups of events and parts, and then a part that lists many of them in any order.
fn random_groups(edit rng: Rng) -> List<Item> {
  var items = List<Item>(), members = List<Int>()
  shapes: List<List<Int>> = [[1, 1, 1, 1], [1, 2, 3], [4, 4]]
  for events in shapes[rng.below(3)] {
    group = List.filled_by(events, i => items.size + i)
    items.push(:event(samples.bounds(edit rng)))
    for _ in 1..events { items.push(:event(exactly(edit rng))) }
    items.push(:several(rng.between(1, events), group))
    items.push(:opposite(group[0] + rng.below(events + 1)))
    kinds = events + rng.between(1, 2)
    for _ in 0..[1, 3, 100, 100][rng.below(4)] { members.push(group[0] + rng.below(kinds)) }
  }

  rng.shuffle(edit members)
  items + [:several(rng.between(1, members.size), members)]
}

// The workspace is the smallest that will do, so a wide tally has to be blended in batches.
test "members that fall into separate groups get the same answers" (seed: u64) {
  set_time_limit(120s)

  var rng = random.new(seed)
  items = random_groups(edit rng)
  var workspace = describe(items).workspace()
  expect_answers(items, edit workspace)
}

fn route_counts(items: [Item], asked: Int) -> List<Int> {
  routes_from(items, asked).map(((even, odd)) => even + odd)
}

// Counts the events that are reached by more than one route, within the part that's asked about. A
// self-contained part further down counts as a single event.
fn plain_shared_count(items: [Item], asked: Int) -> Int {
  total = route_counts(items, asked)
  var is_inside = List.filled(items.size, false), count = 0
  for id in reverse 0..asked {
    if total[id] == 0 or is_inside[id] { continue }

    inner = route_counts(items, id)
    beneath = List.filled_by(id, i => i).filter(i => inner[i] > 0)
    if beneath.all(i => total[i] == total[id] * inner[i]) {
      for i in beneath { is_inside[i] = true }
      count += Int(total[id] > 1)
    }
  }

  count
}

// Counts the places in the whole question where routes meet, apart from those that leave nothing
// more to chance. A question with few enough of these is answered too.
fn meeting_count(items: [Item], asked: Int) -> Int {
  total = route_counts(items, asked)
  var uses = List.filled(items.size, 0), is_settled = List<Bool>(), count = 0
  for id, item in items {
    for member in item.members() { uses[member] += Int(total[id] > 0) }
  }

  for id, item in items {
    is_decided = if item is :event(chance) {
      chance.is_impossible() or chance.is_certain()
    } else {
      item.members().all(member => is_settled[member])
    }

    is_settled.push(is_decided or uses[id] > 1)
    count += Int(uses[id] > 1 and not is_decided)
  }

  count
}

// With 21 more shared events, a question is refused, and the failure says how many it found.
test "no more events are counted as shared than the routes call for" (seed: u64) {
  var rng = random.new(seed), items = random_items(edit rng, max_events: 12, max_ranges: 12)
  drawn = List.filled_by(rng.below(6), _ => rng.below(items.size)) + [items.size - 1]
  extra = List.filled_by(21, i => items.size + i)
  items.grow_by(21, :event(ratio(1, 3)))
  items.push(:all(extra + extra + drawn))

  (system, asked) = (describe(items), items.size - 1)
  var workspace = system.workspace(), found = 0
  _ = system.chance_of("{asked}", edit workspace) catch :too_many_shared(count) { found = count }
  expect 21 <= found <= min(plain_shared_count(items, asked), meeting_count(items, asked))
}
