// Times questions about systems, from the smallest to ones at the limit on shared events.
import probability { Count, System, parse }

// Declares this many events, and returns their names.
fn add_events(edit system: System, kind: Str, count: Size, chance: Str) -> List<Text> {
  names = List.filled_by(count, i => "{kind} {i}")
  for name in names { system.add_event(name, parse(chance)) }
  names
}

// Each gate fails if it jams, or if both of the supplies beside it fail.
fn ring(supply_count: Size, gate_count: Size, needed: Count) -> System {
  var dam = System(), gates = List<Text>()
  supplies = add_events(edit dam, "supply", supply_count, "1e-3")
  for i, jams in add_events(edit dam, "jam", gate_count, "1e-4") {
    dam.add_all("dark {i}", [supplies[i % supply_count], supplies[(i + 1) % supply_count]])
    dam.add_any("gate {i}", [jams, "dark {i}"])
    gates.push("gate {i}")
  }

  dam.add_at_least("fails", needed, gates)
  dam
}

// Each gate fails if it jams, or if any of the cables does.
fn cables(cable_count: Size) -> System {
  var dam = System(), gates = List<Text>()
  dam.add_any("power out", add_events(edit dam, "cable", cable_count, "1e-9"))
  for i, jams in add_events(edit dam, "jam", 3, "1e-2") {
    dam.add_any("gate {i}", [jams, "power out"])
    gates.push("gate {i}")
  }

  dam.add_all("fails", gates)
  dam
}

// Each gate fails if it jams, or if its one supply fails along with any backup that it has.
fn fed(supply_count: Size, gate_count: Size, needed: Count, has_backup: Bool = false) -> System {
  var dam = System(), gates = List<Text>()
  supplies = add_events(edit dam, "supply", supply_count, "1e-3")
  for i, jams in add_events(edit dam, "jam", gate_count, "1e-4") {
    backups = add_events(edit dam, "backup of {i}", Int(has_backup), "1e-2")
    dam.add_all("dark {i}", backups + [supplies[i % supply_count]])
    dam.add_any("gate {i}", [jams, "dark {i}"])
    gates.push("gate {i}")
  }

  dam.add_at_least("fails", needed, gates)
  dam.add_any("fails or has no supply 0", ["fails", "supply 0"])
  dam
}

fn time_once(title: Str, system: System, name: Str = "fails") {
  var workspace = system.workspace()
  start = Clock.monotonic()
  bounds = system.chance_of(name, edit workspace)
  Console.print("{title} took {Clock.monotonic() - start}: {bounds}")
}

fn main() {
  time_once("3 gates on 1,000 cables", cables(1000))
  time_once("3 gates on a million cables", cables(1_000_000))
  time_once("3 of 16 gates on 16 supplies", ring(16, 16, needed: 3))
  time_once("3 of 20 gates on 20 supplies", ring(20, 20, needed: 3))

  var deep = ring(20, 20, needed: 3), last: Text = "fails"
  for i, fault in add_events(edit deep, "fault", 1_000_000, "1e-18") {
    deep.add_any("level {i}", [last, fault])
    last = "level {i}"
  }

  time_once("That under a chain of a million parts", deep, last)
  time_once("3 of 1,000 gates on 20 supplies", ring(20, 1000, needed: 3))
  time_once("500 of 1,000 gates on 10 supplies", ring(10, 1000, needed: 500))
  time_once("200 of 400 gates with one supply each", fed(20, 400, needed: 200))
  time_once("3 of 1,000 such gates with backups", fed(20, 1000, needed: 3, has_backup: true))
  time_once("5,000 of 10,000 gates with one supply each", fed(20, 10_000, needed: 5000))
  time_once(
    "200 of 400 gates on 12 supplies, or else one of those supplies",
    fed(12, 400, needed: 200),
    "fails or has no supply 0",
  )
}
