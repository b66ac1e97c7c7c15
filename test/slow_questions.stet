// Questions about systems that are easy to answer slowly. Those of each kind have to be right to 12
// digits, and take under 5 seconds together.
import probability { Bounds, System, parse, ratio }
import ../fixtures/answers { is_between }
import ../fixtures/wirings { add_backups, add_events, add_gates }

// Asks about each of these names, whose true chance is between `below` and `above`.
fn answers_in_time(title: Str, system: System, names: [Text], below: Str, above: Str) -> Bool {
  var workspace = system.workspace(), answers = List<Bounds>()
  start = Clock.monotonic()
  for name in names { answers.push(system.chance_of(name, edit workspace)) }
  elapsed = Clock.monotonic() - start
  Console.print("{title} took {elapsed}: {answers[0]}")

  elapsed < 5s and answers.all(answer => is_between(answer, below, above))
}

// Each question reaches 19 names of the 1.7 million.
fn each_dam_of_an_inventory() -> Bool {
  var inventory = System(), dams = List<Text>()
  (mains, generator, is_free) = (parse("0.999"), parse("0.98"), parse("0.99999"))
  for dam in 0..90_000 {
    inventory.add_event("{dam} mains", mains)
    inventory.add_event("{dam} generator", generator)
    inventory.add_any("{dam} power", ["{dam} mains", "{dam} generator"])
    for gate in 0..6 {
      inventory.add_event("{dam} free {gate}", is_free)
      inventory.add_all("{dam} opens {gate}", ["{dam} free {gate}", "{dam} power"])
    }

    inventory.add_at_least("{dam} enough", 2, List.filled_by(6, gate => "{dam} opens {gate}"))
    inventory.add_complement("{dam} too few", "{dam} enough")
    inventory.add_event("{dam} flood", ratio(1, 1000))
    inventory.add_all("{dam} overtopped", ["{dam} flood", "{dam} too few"])
    dams.push("{dam} overtopped")
  }

  answers_in_time("90,000 dams", inventory, dams, "1.9999999999999e-8", "2.0000000000001e-8")
}

// A spillway's 200 gates use two supplies, and a ring beside it uses 18 others.
fn spillway_beside_a_ring(is_ring_first: Bool) -> Bool {
  var dam = System(), pairs = List<Text>()
  own: List<Text> = ["mains", "generator"]
  others = List.filled_by(18, i => "supply {i}")
  for supply in if is_ring_first { others + own } else { own + others } {
    dam.add_event(supply, parse("1e-3"))
  }

  gates = add_gates(edit dam, "gate", 200, parse("1e-2"), own)
  for i in 0..18 {
    dam.add_all("pair {i}", [others[i], others[(i + 1) % 18]])
    pairs.push("pair {i}")
  }

  dam.add_at_least("spillway", 120, gates)
  dam.add_any("ring", pairs)
  dam.add_any("spillway or ring", ["spillway", "ring"])
  dam.add_any("ring or spillway", ["ring", "spillway"])
  names: List<Text> = ["spillway or ring", "ring or spillway"]
  answers_in_time("A spillway and a ring", dam, names, "1.8981865252328e-5", "1.8981865252329e-5")
}

fn half_of_the_gates() -> Bool {
  var dam = System()
  supplies = add_events(edit dam, "supply", 20, parse("1e-3"))
  dam.add_at_least("half", 200, add_gates(edit dam, "gate", 400, parse("1e-4"), supplies))
  answers_in_time("200 of 400", dam, ["half"], "1.8308331132328e-25", "1.8308331132329e-25")
}

fn gates_with_backups() -> Bool {
  var dam = System()
  supplies = add_events(edit dam, "supply", 20, parse("1e-3"))
  power = add_backups(edit dam, 2000, parse("1e-2"), supplies)
  gates = add_gates(edit dam, "gate", 2000, parse("1e-4"), power)
  dam.add_at_least("three", 3, gates[..1000])
  dam.add_any("any", gates)
  answers_in_time("3 of 1,000", dam, ["three"], "6.1173026851487e-4", "6.1173026851488e-4")
    and answers_in_time("Any of 2,000", dam, ["any"], "0.19159602366300", "0.19159602366301")
}

fn main() -> u8 {
  passed = [
    each_dam_of_an_inventory(),
    spillway_beside_a_ring(is_ring_first: false),
    spillway_beside_a_ring(is_ring_first: true),
    half_of_the_gates(),
    gates_with_backups(),
  ]

  u8(passed.has(false))
}
