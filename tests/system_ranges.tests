// Ranges that are reached through both an odd and an even number of complements.
import ../exact
import ../fixtures/answers { ask, range }
import ../fixtures/wirings { add_events }
import ../probability { Bounds, System, parse, ratio, safest }

// Declares events in one of their orders, which are numbered up to the factorial of their count.
fn declared_in(order: Int, take events: List<(Text, Bounds)>) -> System {
  var system = System(), left = order
  while not events.is_empty() {
    count = events.size
    (name, chance) = events.remove(left % count)
    system.add_event(name, chance)
    left /= count
  }

  system
}

// Asks about a dam that fails on x in a large flood, on y in a small one, and on x and y in either.
fn risk_of_floods(take dam: System) -> Bounds {
  dam.add_complement("small", "large")
  dam.add_all("large and x", ["large", "x"])
  dam.add_all("small and y", ["small", "y"])
  dam.add_all("x and y", ["x", "y"])
  ways: List<Text> = ["large and x", "small and y", "x and y"]
  dam.add_any("fails", each(ways, ways.reversed()))
  ask(dam, "fails")
}

fn floods(order: Int, y: Str) -> Bounds {
  risk_of_floods(declared_in(order, [
    ("large", range("0.1", "0.9")),
    ("x", parse("1e-6")),
    ("y", parse(y)),
  ]))
}

test "a risk that's the same wherever a range lies is one number, in any order" {
  risk = floods(each(0..6), y: "1e-6")
  exact.expect_tight(risk, exact.decimal("1", 6), exact.decimal("1", 6), bits: 50)
  expect safest([parse("1.5e-6"), risk], of: :failing) == 1
}

test "a risk that depends on a range has its least and greatest values, in any order" {
  risk = floods(each(0..6), y: "2e-6")
  exact.expect_tight(risk, exact.decimal("11", 7), exact.decimal("19", 7), bits: 50)
}

test "the ranges of a self-contained part count as one in the part above" {
  var dam = declared_in(0, [("x", parse("1e-6")), ("y", parse("2e-6"))])
  dam.add_any("large", add_events(edit dam, "cause", 5, range("0.1", "0.2")))
  (least, most) = (exact.decimal("132768", 11), exact.decimal("159049", 11))
  exact.expect_tight(risk_of_floods(dam), least, most, bits: 50)
}

fn add_exactly_one(edit system: System, name: Str, first: Str, second: Str) {
  system.add_complement("not {first}", first)
  system.add_complement("not {second}", second)
  system.add_all("only {first}", [first, "not {second}"])
  system.add_all("only {second}", [second, "not {first}"])
  system.add_any(name, ["only {first}", "only {second}"])
}

fn four_ranges() -> List<(Text, Bounds)> {
  [
    ("a", range("0.1", "0.9")),
    ("b", range("0.4", "0.7")),
    ("c", range("0.2", "0.3")),
    ("d", range("0.1", "0.25")),
  ]
}

// Declares a dam that fails on x if an odd number of the four ranges happen. Each of its names,
// including those of the events that it's made of, starts with the prefix.
fn add_dam_on_four_ranges(edit system: System, prefix: Str) {
  for (name, first, second) in [("u", "a", "b"), ("v", "c", "d"), ("w", "u", "v")] {
    add_exactly_one(edit system, prefix + name, prefix + first, prefix + second)
  }

  system.add_all("{prefix}fails", ["{prefix}w", "{prefix}x"])
}

test "four ranges give the least and greatest answers, in any order" {
  var dam = declared_in(each(0..120), four_ranges() + [("x", parse("1e-6"))])
  add_dam_on_four_ranges(edit dam, prefix: "")
  exact.expect_tight(
    ask(dam, "fails"),
    exact.decimal("4232", 10),
    exact.decimal("5768", 10),
    bits: 50,
  )
}

test "each self-contained part has four ranges of its own" {
  var system = System()
  for prefix in ["east ", "west "] {
    for (name, chance) in four_ranges() { system.add_event(prefix + name, chance) }
    system.add_event("{prefix}x", parse("1e-6"))
    add_dam_on_four_ranges(edit system, prefix)
  }

  system.add_all("both fail", ["east fails", "west fails"])
  (least, most) = (exact.decimal("17909824", 20), exact.decimal("33269824", 20))
  exact.expect_tight(ask(system, "both fail"), least, most, bits: 50)
}

// The chance that an odd number of these events happen.
fn odd_number_of(events: List<(Text, Bounds)>) -> Bounds {
  var system = declared_in(0, events)
  system.add_any("odd 0", [])
  for i, (name, _) in events { add_exactly_one(edit system, "odd {i + 1}", "odd {i}", name) }

  // This part never happens, but it keeps the others from being self-contained.
  system.add_all("never", events.map(((name, _)) => name) + ["odd 0"])
  system.add_any("odd", ["odd {events.size}", "never"])
  ask(system, "odd")
}

// The last two roundings are wider than the narrow range, as a share of their own size.
test "a chance that's only rounded doesn't use up one of the four" {
  (rounded, factor) = each(
    (ratio(1, 3), exact.ratio(1, 81)),
    (ratio(1, 2).at_least_once_in(1_000_000), exact.ratio(1, 1)),
    (parse("1e-1000000000000000"), exact.ratio(1, 1)),
    (ratio(1, 2).every_time_in(1 << 62), exact.ratio(1, 1)),
  )

  var events = List.filled_by(4, i => ("rounded {i}", rounded)) + four_ranges()
  events[7] = ("narrow", range("0.3", "0.3000001"))
  if each(false, true) { events.reverse() }

  // It's a half, less half the product of each 1 - 2p. For the ranges that's up to 0.0768 either
  // way.
  most = exact.ratio(1, 2).plus(exact.decimal("384", 4).times(factor))
  exact.expect_tight(odd_number_of(events), most.complement(), most, bits: 50)
}

// The dam fails on x if all five ranges happen, and on y if not, so none of them matters.
test "a fifth range isn't given a different chance for each outcome of the other events" {
  ranges = List.filled_by(5, i => ("range {i}", range("0.1", "0.9")))
  names = ranges.map(((name, _)) => name)
  var dam = declared_in(0, ranges + [("x", parse("1e-6")), ("y", parse("1e-6"))])
  for name in names { dam.add_complement("not {name}", name) }
  dam.add_any("some don't", names.map(name => "not {name}"))
  dam.add_all("all and x", names + ["x"])
  dam.add_all("not all and y", ["some don't", "y"])
  dam.add_all("x and y", ["x", "y"])
  ways: List<Text> = ["all and x", "not all and y", "x and y"]
  dam.add_any("fails", each(ways, ways.reversed()))
  exact.expect_tight(ask(dam, "fails"), exact.decimal("1", 6), exact.decimal("1", 6), bits: 50)
}
