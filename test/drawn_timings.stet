// Draws systems, and checks what the time of a question may depend on. Each time is compared with
// another from the same run, so the machine's speed doesn't matter.
import probability { System, ratio }
import random { Rng }
import ../fixtures/wirings { Ring, add_ring_on_supplies }

// The quickest of three tries, since a busy machine only ever adds time.
fn time_of(system: System, name: Str, repeats: Int = 1) -> Duration {
  var workspace = system.workspace(), quickest = 24h
  for _ in 0..3 {
    start = Clock.monotonic()
    for _ in 0..repeats { _ = system.chance_of(name, edit workspace) }
    quickest = min(quickest, Clock.monotonic() - start)
  }

  quickest
}

fn is_about(title: Str, taken: Duration, expected: Duration) -> Bool {
  passed = taken < expected * 4 + 20ms
  if not passed {
    Console.print("{title} took {taken}, and should take about {expected}")
  }

  passed
}

// Declares an event, or a part made of some of these names.
fn add_drawn(edit system: System, edit rng: Rng, name: Str, names: [Text]) {
  if names.is_empty() or rng.chance(0.4) { return system.add_event(name, ratio(1, 100)) }

  members = List.filled_by(rng.between(1, 4), _ => names[rng.below(names.size)])
  if members.size == 1 { return system.add_complement(name, members[0]) }
  system.add_at_least(name, rng.between(1, members.size), members)
}

// What isn't reached comes before, among and after what is, and may use it.
fn ignores_what_is_not_reached(edit rng: Rng) -> Bool {
  var alone = System(), crowded = System(), names = List<Text>()
  for i in 0..=16 {
    for other in 0..rng.below(20_000) { add_drawn(edit crowded, edit rng, "{i} {other}", names) }

    var same_draws = copy rng
    add_drawn(edit alone, edit same_draws, "{i}", names)
    add_drawn(edit crowded, edit rng, "{i}", names)
    names.push("{i}")
  }

  names.all(name => {
    is_about("Among others, {name}", time_of(crowded, name, 500), time_of(alone, name, 500))
  })
}

// One has much work on a few supplies, and the other has a little on many.
fn draw_rings(edit rng: Rng) -> List<Ring> {
  (gates, supplies) = (rng.between(60, 90), rng.between(11, 13))
  [
    Ring { name: "wide", supplies: rng.between(2, 3), gates, needed: rng.between(20, 40) },
    Ring { name: "long", supplies, gates: supplies, needed: rng.between(1, 3) },
  ]
}

// Declares the rings' supplies in a drawn order, and then the rings.
fn describe(edit rng: Rng, rings: [Ring]) -> System {
  var system = System()
  var supplies = rings.flat_map(ring => ring.supply_names())
  rng.shuffle(edit supplies)
  for supply in supplies { system.add_event(supply, ratio(1, 1000)) }
  for ring in rings { add_ring_on_supplies(edit system, ring, jams: ratio(1, 100)) }
  system
}

// The rings are used once or twice each, as they are or through a complement.
fn adds_the_times_of_separate_parts(edit rng: Rng) -> Bool {
  rings = draw_rings(edit rng)
  var system = describe(edit rng, rings), members = List<Text>()
  for ring in rings {
    system.add_complement("not {ring.name}", ring.name)
    for _ in 0..rng.between(1, 2) {
      members.push(if rng.chance(0.5) { ring.name } else { "not {ring.name}" })
    }
  }

  needed = rng.between(1, members.size)
  system.add_at_least("forward", needed, members)
  system.add_at_least("backward", needed, members.reversed())
  sum = time_of(system, "wide") + time_of(system, "long")
  is_about("Separate parts", max(time_of(system, "forward"), time_of(system, "backward")), sum)
}

// A third part uses a supply of each ring, so they can't be worked out apart.
fn takes_as_long_in_any_order(edit rng: Rng) -> Bool {
  rings = draw_rings(edit rng)
  var times = List<Duration>(), members: List<Text> = ["wide", "tie", "long"]
  for _ in 0..2 {
    var system = describe(edit rng, rings)
    system.add_all("tie", ["wide supply 0", "long supply 0"])
    system.add_any("fails", members)
    times.push(time_of(system, "fails"))
    members.reverse()
  }

  is_about("Tied parts", max(times[0], times[1]), min(times[0], times[1]))
}

// Each member is a chain of drawn parts that starts from one supply, or from none.
fn members_on_one_supply_each(seed: u64, supplies: Size) -> System {
  var rng = random.new(seed), system = System(), members = List<Text>()
  for i in 0..supplies {
    system.add_event("supply {i} cut", ratio(1, 1000))
    system.add_event("supply {i} out", ratio(1, 1000))
    system.add_any("supply {i}", ["supply {i} cut", "supply {i} out"])
  }

  for i in 0..rng.between(60, 100) {
    system.add_event("own {i}", ratio(1, 100))
    start: Text = if rng.chance(0.9) { "supply {i % supplies}" } else { "own {i}" }
    var last = start
    for link in 0..rng.below(4) {
      name = "member {i} {link}"
      system.add_event("{name} fault", ratio(1, 100))
      members_here: List<Text> = [last, "{name} fault", "supply {i % supplies}"]
      if rng.chance(0.3) {
        system.add_complement(name, last)
      } else {
        system.add_at_least(name, rng.between(1, 2), members_here[..rng.between(2, 3)])
      }

      last = name
    }

    members.push(last)
  }

  system.add_at_least("part", rng.between(1, members.size), members)
  system.add_event("flood", ratio(1, 1000))
  system.add_all("fails", ["part", "flood"])
  system
}

fn takes_as_long_on_more_supplies(seed: u64) -> Bool {
  (few, many) = (members_on_one_supply_each(seed, 2), members_on_one_supply_each(seed, 16))
  is_about("Members on 16 supplies", time_of(many, "fails"), time_of(few, "fails"))
}

// Each ring's gates are counted by two members of one part, so neither member is self-contained.
fn adds_the_times_of_separate_members(edit rng: Rng) -> Bool {
  var rings = List<Ring>(), members = List<Text>()
  for name in ["east", "west"] {
    rings.push(Ring { name, supplies: 7, gates: rng.between(30, 40), needed: rng.between(10, 20) })
  }

  var system = describe(edit rng, rings)
  for ring in rings {
    system.add_all("{ring.name} ends", ["{ring.name} gate 0", "{ring.name} gate 4"])
    system.add_any("{ring.name} alone", [ring.name, "{ring.name} ends"])
    members.extend([ring.name, "{ring.name} ends"])
  }

  rng.shuffle(edit members)
  system.add_at_least("fails", rng.between(1, 4), members)
  sum = time_of(system, "east alone") + time_of(system, "west alone")
  is_about("Separate members", time_of(system, "fails"), sum)
}

fn main() -> u8 {
  var passed = true
  for seed in 0..4 {
    var rng = random.new(u64(seed))
    if not ignores_what_is_not_reached(edit rng) { passed = false }
    if not adds_the_times_of_separate_parts(edit rng) { passed = false }
    if not takes_as_long_in_any_order(edit rng) { passed = false }
    if not takes_as_long_on_more_supplies(rng.next()) { passed = false }
    if not adds_the_times_of_separate_members(edit rng) { passed = false }
  }

  u8(not passed)
}
