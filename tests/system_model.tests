// The plain version of a system, which adds up every outcome of all the events. It has no tests of
// its own, and shares no code with what it checks.
import big { Nat }
import ../exact { Exact }
import ../probability { Bounds, System }

// A system is a list of these. A member is a position in the list, which is also its name.
pub type Item =
  | event(Bounds)
  | all(List<Int>)
  | any(List<Int>)
  | several(Int, List<Int>)
  | opposite(Int)

pub fn Item.members(self) -> List<Int> {
  match self {
    :event(_) => []
    :all(members) | :any(members) | :several(_, members) => members
    :opposite(member) => [member]
  }
}

fn names(ids: [Int]) -> List<Text> { ids.map(id => "{id}") }

pub fn describe(items: [Item]) -> System {
  var system = System()
  for id, item in items {
    match item {
      :event(chance) => system.add_event("{id}", chance)
      :all(members) => system.add_all("{id}", names(members))
      :any(members) => system.add_any("{id}", names(members))
      :several(needed, members) => system.add_at_least("{id}", needed, names(members))
      :opposite(member) => system.add_complement("{id}", "{member}")
    }
  }

  system
}

// Says whether each item happens. The outcome has a bit for each event, from the lowest up.
fn what_happens(items: [Item], outcome: Int) -> List<Bool> {
  var happens = List<Bool>(), bits = outcome
  for item in items {
    happens.push(match item {
      :event(_) => (bits & 1) == 1
      :all(members) => members.all(id => happens[id])
      :any(members) => members.any(id => happens[id])
      :several(needed, members) => members.count(id => happens[id]) >= needed
      :opposite(member) => not happens[member]
    })

    if item is :event(_) { bits >>= 1 }
  }

  happens
}

// Returns each item's true chance, given each event's.
pub fn true_chances(items: [Item], chances: [Exact]) -> List<Exact> {
  var weights: List<Nat> = [Nat.from_u64(1)], denominator = Nat.from_u64(1)
  for chance in chances {
    misses = chance.complement().numerator
    weights = weights.map(w => w.mul(misses)) + weights.map(w => w.mul(chance.numerator))
    denominator = denominator.mul(chance.denominator)
  }

  var totals = List.filled(items.size, Nat.zero())
  for outcome, weight in weights {
    for id, happens in what_happens(items, outcome) {
      if happens { totals[id] = totals[id].add(weight) }
    }
  }

  totals.map(numerator => Exact { numerator, denominator })
}

// An answer is linear in each event's chance, so it's least and greatest at ends of their ranges.
pub fn corners(items: [Item]) -> List<List<Exact>> {
  var found: List<List<Exact>> = [[]]
  for item in items {
    :event(chance) = item else continue
    var ends: List<Exact> = [exact.of(chance.lower)]
    if chance.upper != chance.lower { ends.push(exact.of(chance.upper)) }
    found = found.flat_map(corner => ends.map(end => corner + [end]))
  }

  found
}

// Counts the routes from one item to each, through an even and an odd number of complements.
pub fn routes_from(items: [Item], asked: Int) -> List<(Int, Int)> {
  var routes = List.filled(items.size, (0, 0))
  routes[asked] = (1, 0)
  for id, item in reverse items {
    (even, odd) = if item is :opposite(_) { (routes[id].1, routes[id].0) } else { routes[id] }
    for member in item.members() {
      routes[member] = (routes[member].0 + even, routes[member].1 + odd)
    }
  }

  routes
}
