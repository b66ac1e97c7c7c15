// Wide and deep systems whose answers are known. The scripts in test/ have larger ones.
import ../exact
import ../fixtures/answers { ask, is_between }
import ../fixtures/wirings { Ring, add_events, add_gates, add_ring }
import ../probability { System, at_least, parse, ratio }

// Declares dams of two gates, one on each of these supplies, and returns their names.
fn add_dams(edit system: System, supplies: [Text]) -> List<Text> {
  dams = List.filled_by(supplies.size, i => "dam {i}")
  for i, dam in dams {
    for (gate, jams) in [("A", "1e-2"), ("B", "1e-3")] {
      system.add_event("{dam} {gate} jams", parse(jams))
      system.add_any("{dam} {gate} fails", ["{dam} {gate} jams", supplies[i]])
    }

    system.add_all(dam, ["{dam} A fails", "{dam} B fails"])
  }

  dams
}

test "sixteen supplies in a ring are each shared by two gates" {
  var dam = System()
  add_ring(edit dam, Ring { name: "three fail", supplies: 16, gates: 16, needed: 3 })
  expect is_between(ask(dam, "three fail"), "6.14803807032679e-10", "6.14803807032680e-10")
}

test "three rings with no event in common each have the limit to themselves" {
  var dam = System()
  rings: List<Text> = ["east", "middle", "west"]
  for name in rings {
    add_ring(edit dam, Ring { name, supplies: 16, gates: 16, needed: 3 })
  }

  dam.add_at_least("two fail", 2, rings)
  expect is_between(ask(dam, "two fail"), "1.13395116296085e-18", "1.13395116296086e-18")
}

test "21 dams that each have their own supply are answered" {
  var system = System()
  supplies = add_events(edit system, "power out", 21, parse("1e-4"))
  system.add_any("any fails", add_dams(edit system, supplies))
  expect is_between(ask(system, "any fails"), "2.30743981550560e-3", "2.30743981550561e-3")
}

test "100 dams can share a flood, and two of them a supply" {
  (second_supply, below, above) = each(
    (1, "1.09402207329500e-5", "1.09402207329501e-5"),
    (0, "1.08413048634364e-5", "1.08413048634365e-5"),
  )

  var system = System(), supplies = add_events(edit system, "power out", 100, parse("1e-4"))
  supplies[1] = "power out {second_supply}"
  system.add_event("flood", parse("1e-3"))
  dams = add_dams(edit system, supplies)
  for dam in dams { system.add_all("{dam} is overtopped", [dam, "flood"]) }
  system.add_any("any is overtopped", dams.map(dam => "{dam} is overtopped"))
  expect is_between(ask(system, "any is overtopped"), below, above)
}

test "a shared part with a thousand events of its own is one shared event" {
  var dam = System()
  dam.add_any("power out", add_events(edit dam, "cable", 1000, parse("1e-9")))
  dam.add_all("all fail", add_gates(edit dam, "gate", 3, parse("1e-2"), ["power out"]))
  expect is_between(ask(dam, "all fail"), "1.99999850050066e-6", "1.99999850050067e-6")
}

// 40 bits are 12 digits. There are 2,501 events and 7,500 uses.
test "a wide system keeps 12 digits" {
  (needed, one_in) = each((1, 1_000_000), (1, 3), (2500, 3))
  var dam = System()
  dam.add_event("power out", ratio(1, 7))
  gates = add_gates(edit dam, "gate", 2500, ratio(1, one_in), ["power out"])
  dam.add_at_least("fails", needed, gates)

  jams = exact.ratio(1, u64(one_in))
  enough_jam = if needed == 1 {
    jams.complement().power(2500).complement()
  } else {
    jams.power(2500)
  }

  truth = exact.ratio(1, 7).either(enough_jam)
  exact.expect_tight(ask(dam, "fails"), truth, truth, bits: 40)
}

test "a majority of many gates agrees with at_least, when that's given the power once" {
  var dam = System()
  (power_out, jams) = (parse("1e-30"), ratio(1, 3))
  dam.add_event("power out", power_out)
  gates = add_gates(edit dam, "gate", 200, jams, ["power out"])
  dam.add_at_least("fails", 250, gates + add_events(edit dam, "hoist", 300, jams))

  (with_power, without) =
    (at_least(250, List.filled(500, jams)), at_least(50, List.filled(300, jams)))
  truth = exact.of(power_out.lower).blend(exact.of(without.lower), exact.of(with_power.lower))
  answer = ask(dam, "fails")
  expect truth.agrees_with(answer.lower, bits: 45) and truth.agrees_with(answer.upper, bits: 45)
}

// Each level is the complement of a complement, or else its own fault.
test "a deep system keeps 12 digits" {
  var dam = System()
  dam.add_event("power out", ratio(1, 7))
  var last: Text = "power out"
  for i, fault in add_events(edit dam, "fault", 2000, ratio(1, 3000)) {
    dam.add_complement("holds {i}", last)
    dam.add_complement("fails {i}", "holds {i}")
    dam.add_any("level {i}", ["fails {i}", fault])
    last = "level {i}"
  }

  dam.add_complement("has power", "power out")
  dam.add_all("fails with power", [last, "has power"])
  truth = exact.ratio(6, 7).times(exact.ratio(2999, 3000).power(2000).complement())
  exact.expect_tight(ask(dam, "fails with power"), truth, truth, bits: 40)
}
