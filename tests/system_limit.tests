// The limit on shared events: how they're counted, and which questions are refused.
import random
import ../exact
import ../fixtures/answers { ask }
import ../fixtures/wirings { add_events }
import ../probability { System, Workspace, certain, impossible, ratio }
import ./system_model { Item, describe, routes_from }
import ./system_samples { random_items }

// The part needs 3 members, and lists each of 21 events twice.
fn one_over_the_limit() -> System {
  var system = System()
  events = add_events(edit system, "event", 21, ratio(1, 2))
  system.add_at_least("part", 3, events + events)
  system
}

test "a question is checked for its name, then for space, and then for shared events" {
  system = one_over_the_limit()
  var too_small = Workspace(each(0, 41)), enough = Workspace(42)
  expect system.chance_of("no such part", edit too_small) fails :undeclared
  expect system.chance_of("part", edit too_small) fails :needs_workspace(42)
  expect system.chance_of("part", edit enough) fails :too_many_shared(21)
}

test "an event doesn't count toward the limit while it's impossible or certain" {
  var system = one_over_the_limit(), workspace = Workspace(42)
  expect system.chance_of("part", edit workspace) fails :too_many_shared(21)

  for (chance, risk) in [
    (impossible(), exact.decimal("2002716064453125", 20)),
    (certain(), exact.decimal("95367431640625", 20)),
  ] {
    system.set_chance("event 0", chance)
    truth = risk.complement()
    exact.expect_tight(system.chance_of("part", edit workspace), truth, truth, bits: 50)
  }

  system.set_chance("event 0", ratio(1, 2))
  expect system.chance_of("part", edit workspace) fails :too_many_shared(21)
}

test "a refusal gives the count of the self-contained part that's furthest over the limit" {
  var system = System()
  for count in [3, 21, 25] {
    supplies = add_events(edit system, "supply of {count}", count, ratio(1, 3))
    system.add_at_least("{count}", 3, supplies + supplies)
  }

  members: List<Text> = ["3", "21", "25", "3"]
  system.add_any("any", each(members, members.reversed()))
  expect ask(system, "any") fails :too_many_shared(25)
}

test "too many shared events are refused, but only if the question reaches them" {
  var dam = System()
  count = each(21, 64, 1000)
  supplies = add_events(edit dam, "supply", count, ratio(1, 3))
  dam.add_any("any", supplies)
  dam.add_all("all", supplies)
  dam.add_any("any or all", ["any", "all"])
  dam.add_all("first twice", ["supply 0", "supply 0"])

  // What one question shared doesn't count against the next.
  var workspace = dam.workspace()
  expect dam.chance_of("any or all", edit workspace) fails :too_many_shared(count)
  expect dam.chance_of("first twice", edit workspace) == ratio(1, 3)

  truth = exact.ratio(1, 3).power(count)
  exact.expect_tight(ask(dam, "all"), truth, truth, bits: 50)
}

// There are 2^1000 routes to the event.
test "parts that only repeat a shared event don't add to the count" {
  var system = System()
  system.add_event("0", ratio(1, 3))
  for i in 0..1000 { system.add_all("{i + 1}", ["{i}", "{i}"]) }
  expect ask(system, "1000") == ratio(1, 3)
}

fn route_counts(items: [Item], asked: Int) -> List<Int> {
  routes_from(items, asked).map(((even, odd)) => even + odd)
}

// Counts shared events as README.md's limit does: those that the part that's asked about reaches by
// more than one route, with a self-contained part further down as a single event.
fn plain_shared_count(items: [Item], asked: Int) -> Int {
  total = route_counts(items, asked)
  var is_inside = List.filled(items.size, false), count = 0
  for id in reverse 0..asked {
    if total[id] == 0 or is_inside[id] { continue }

    inner = route_counts(items, id)
    beneath = List.filled_by(id, i => i).filter(i => inner[i] > 0)
    if beneath.all(i => total[i] == total[id] * inner[i]) {
      for i in beneath { is_inside[i] = true }
      count += Int(total[id] > 1)
    }
  }

  count
}

// Counts the meeting places of the whole question. They're defined in NOTES.md, by the rule that a
// question with no more than 20 is answered even if it's over README.md's limit.
fn meeting_count(items: [Item], asked: Int) -> Int {
  total = route_counts(items, asked)
  var uses = List.filled(items.size, 0), is_settled = List<Bool>(), count = 0
  for id, item in items {
    for member in item.members() { uses[member] += Int(total[id] > 0) }
  }

  for id, item in items {
    is_decided = if item is :event(chance) {
      chance.is_impossible() or chance.is_certain()
    } else {
      item.members().all(member => is_settled[member])
    }

    is_settled.push(is_decided or uses[id] > 1)
    count += Int(uses[id] > 1 and not is_decided)
  }

  count
}

// With 21 more shared events, a question is refused, and the failure says how many it found.
test "no more events are counted as shared than the routes call for" (seed: u64) {
  var rng = random.new(seed), items = random_items(edit rng, max_events: 12, max_ranges: 12)
  drawn = List.filled_by(rng.below(6), _ => rng.below(items.size)) + [items.size - 1]
  extra = List.filled_by(21, i => items.size + i)
  items.grow_by(21, :event(ratio(1, 3)))
  items.push(:all(extra + extra + drawn))

  (system, asked) = (describe(items), items.size - 1)
  var workspace = system.workspace(), found = 0
  _ = system.chance_of("{asked}", edit workspace) catch :too_many_shared(count) { found = count }
  expect 21 <= found <= plain_shared_count(items, asked)
  expect found <= meeting_count(items, asked)
}
