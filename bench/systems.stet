// Times questions about systems, from the smallest to ones at the limit on shared events.
import probability { Count, System, parse }
import ../fixtures/wirings { Ring, add_backups, add_events, add_gates, add_ring }

fn ring(supplies: Size, gates: Size, needed: Count) -> System {
  var dam = System()
  add_ring(edit dam, Ring { name: "fails", supplies, gates, needed })
  dam
}

// Each gate fails if it jams, or if any of the cables does.
fn cables(cable_count: Size) -> System {
  var dam = System()
  dam.add_any("power out", add_events(edit dam, "cable", cable_count, parse("1e-9")))
  dam.add_all("fails", add_gates(edit dam, "gate", 3, parse("1e-2"), ["power out"]))
  dam
}

// Each gate fails if it jams, or if its one supply fails along with any backup that it has.
fn fed(supply_count: Size, gate_count: Size, needed: Count, has_backup: Bool = false) -> System {
  var dam = System(), power = add_events(edit dam, "supply", supply_count, parse("1e-3"))
  if has_backup {
    power = add_backups(edit dam, gate_count, parse("1e-2"), power)
  }

  dam.add_at_least("fails", needed, add_gates(edit dam, "gate", gate_count, parse("1e-4"), power))
  dam.add_any("fails or has no supply 0", ["fails", "supply 0"])
  dam
}

fn time_once(title: Str, system: System, name: Str = "fails") {
  var workspace = system.workspace()
  start = Clock.monotonic()
  bounds = system.chance_of(name, edit workspace)
  Console.print("{title} took {Clock.monotonic() - start}: {bounds}")
}

fn main() {
  time_once("3 gates on 1,000 cables", cables(1000))
  time_once("3 gates on a million cables", cables(1_000_000))
  time_once("3 of 16 gates on 16 supplies", ring(16, 16, needed: 3))
  time_once("3 of 20 gates on 20 supplies", ring(20, 20, needed: 3))

  var deep = ring(20, 20, needed: 3), last: Text = "fails"
  for i, fault in add_events(edit deep, "fault", 1_000_000, parse("1e-18")) {
    deep.add_any("level {i}", [last, fault])
    last = "level {i}"
  }

  time_once("That under a chain of a million parts", deep, last)
  time_once("3 of 1,000 gates on 20 supplies", ring(20, 1000, needed: 3))
  time_once("500 of 1,000 gates on 10 supplies", ring(10, 1000, needed: 500))
  time_once("200 of 400 gates with one supply each", fed(20, 400, needed: 200))
  time_once("3 of 1,000 such gates with backups", fed(20, 1000, needed: 3, has_backup: true))
  time_once("5,000 of 10,000 gates with one supply each", fed(20, 10_000, needed: 5000))
  time_once(
    "200 of 400 gates on 12 supplies, or else one of those supplies",
    fed(12, 400, needed: 200),
    "fails or has no supply 0",
  )
}
