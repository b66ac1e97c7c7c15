// Wide and deep systems, and the limit on shared events. test/largest.stet has the slowest ones.
import ../exact
import ../probability { Bounds, System, at_least, parse, ratio }

fn ask(system: System, name: Str) -> Bounds {
  var workspace = system.workspace()
  system.chance_of(name, edit workspace)
}

// Declares this many events, and returns their names.
fn add_events(edit system: System, kind: Str, count: Size, chance: Bounds) -> List<Text> {
  names = List.filled_by(count, i => "{kind} {i}")
  for name in names { system.add_event(name, chance) }
  names
}

// Declares gates that fail if they jam or the power is out, and returns their names.
fn add_gates(edit system: System, count: Size, jams: Bounds) -> List<Text> {
  add_events(edit system, "jam", count, jams).map(jam => {
    system.add_any("gate with {jam}", [jam, "power out"])
    "gate with {jam}"
  })
}

test "sixteen supplies in a ring are each shared by two gates" {
  var dam = System(), gates = List<Text>()
  supplies = add_events(edit dam, "supply", 16, parse("1e-3"))
  for i, jam in add_events(edit dam, "jam", 16, parse("1e-4")) {
    dam.add_all("dark {i}", [supplies[i], supplies[(i + 1) % 16]])
    dam.add_any("gate {i}", [jam, "dark {i}"])
    gates.push("gate {i}")
  }

  dam.add_at_least("three fail", 3, gates)
  answer = ask(dam, "three fail")
  expect answer.rank(parse("6.14803807032679e-10")) == :more_likely
  expect answer.rank(parse("6.14803807032680e-10")) == :less_likely
}

test "a shared part with a thousand events of its own is one shared event" {
  var dam = System()
  dam.add_any("power out", add_events(edit dam, "cable", 1000, parse("1e-9")))
  dam.add_all("all fail", add_gates(edit dam, 3, parse("1e-2")))
  answer = ask(dam, "all fail")
  expect answer.rank(parse("1.99999850050066e-6")) == :more_likely
  expect answer.rank(parse("1.99999850050067e-6")) == :less_likely
}

test "too many shared events are refused, but only if the question reaches them" {
  var dam = System()
  count = each(21, 64, 1000)
  supplies = add_events(edit dam, "supply", count, ratio(1, 3))
  dam.add_any("any", supplies)
  dam.add_all("all", supplies)
  dam.add_any("any or all", ["any", "all"])
  dam.add_all("first twice", ["supply 0", "supply 0"])

  // What one question shared doesn't count against the next.
  var workspace = dam.workspace()
  expect dam.chance_of("any or all", edit workspace) fails :too_many_shared(count)
  expect dam.chance_of("first twice", edit workspace) == ratio(1, 3)

  truth = exact.ratio(1, 3).power(count)
  exact.expect_tight(ask(dam, "all"), truth, truth, bits: 50)
}

// There are 2^1000 routes to the event.
test "parts that only repeat a shared event don't add to the count" {
  var system = System()
  system.add_event("0", ratio(1, 3))
  for i in 0..1000 { system.add_all("{i + 1}", ["{i}", "{i}"]) }
  expect ask(system, "1000") == ratio(1, 3)
}

// 40 bits are 12 digits. There are 2,501 events and 7,500 uses.
test "a wide system keeps 12 digits" {
  (needed, one_in) = each((1, 1_000_000), (1, 3), (2500, 3))
  var dam = System()
  dam.add_event("power out", ratio(1, 7))
  dam.add_at_least("fails", needed, add_gates(edit dam, 2500, ratio(1, one_in)))

  jams = exact.ratio(1, u64(one_in))
  enough_jam = if needed == 1 {
    jams.complement().power(2500).complement()
  } else {
    jams.power(2500)
  }

  truth = exact.ratio(1, 7).either(enough_jam)
  exact.expect_tight(ask(dam, "fails"), truth, truth, bits: 40)
}

test "a majority of many gates agrees with at_least, when that's given the power once" {
  var dam = System()
  (power_out, jams) = (parse("1e-30"), ratio(1, 3))
  dam.add_event("power out", power_out)
  gates = add_gates(edit dam, 200, jams)
  dam.add_at_least("fails", 250, gates + add_events(edit dam, "hoist", 300, jams))

  (with_power, without) =
    (at_least(250, List.filled(500, jams)), at_least(50, List.filled(300, jams)))
  truth = exact.of(power_out.lower).blend(exact.of(without.lower), exact.of(with_power.lower))
  answer = ask(dam, "fails")
  expect truth.agrees_with(answer.lower, bits: 45) and truth.agrees_with(answer.upper, bits: 45)
}

// Each level is the complement of a complement, or else its own fault.
test "a deep system keeps 12 digits" {
  var dam = System()
  dam.add_event("power out", ratio(1, 7))
  var last: Text = "power out"
  for i, fault in add_events(edit dam, "fault", 2000, ratio(1, 3000)) {
    dam.add_complement("holds {i}", last)
    dam.add_complement("fails {i}", "holds {i}")
    dam.add_any("level {i}", ["fails {i}", fault])
    last = "level {i}"
  }

  dam.add_complement("has power", "power out")
  dam.add_all("fails with power", [last, "has power"])
  truth = exact.ratio(6, 7).times(exact.ratio(2999, 3000).power(2000).complement())
  exact.expect_tight(ask(dam, "fails with power"), truth, truth, bits: 40)
}
