// Draws systems, and checks what the time of a question may depend on. Each time is compared with
// another from the same run, so the machine's speed doesn't matter.
import probability { System, ratio }
import random { Rng }

// The quickest of three tries, since a busy machine only ever adds time.
fn time_of(system: System, name: Str, repeats: Int = 1) -> Duration {
  var workspace = system.workspace(), quickest = 24h
  for _ in 0..3 {
    start = Clock.monotonic()
    for _ in 0..repeats { _ = system.chance_of(name, edit workspace) }
    quickest = min(quickest, Clock.monotonic() - start)
  }

  quickest
}

fn is_about(title: Str, taken: Duration, expected: Duration) -> Bool {
  passed = taken < expected * 4 + 20ms
  if not passed {
    Console.print("{title} took {taken}, and should take about {expected}")
  }

  passed
}

// Declares an event, or a part made of some of these names.
fn add_drawn(edit system: System, edit rng: Rng, name: Str, names: [Text]) {
  if names.is_empty() or rng.chance(0.4) { return system.add_event(name, ratio(1, 100)) }

  members = List.filled_by(rng.between(1, 4), _ => names[rng.below(names.size)])
  if members.size == 1 { return system.add_complement(name, members[0]) }
  system.add_at_least(name, rng.between(1, members.size), members)
}

// What isn't reached comes before, among and after what is, and may use it.
fn ignores_what_is_not_reached(edit rng: Rng) -> Bool {
  var alone = System(), crowded = System(), names = List<Text>()
  for i in 0..=16 {
    for other in 0..rng.below(20_000) { add_drawn(edit crowded, edit rng, "{i} {other}", names) }

    var same_draws = copy rng
    add_drawn(edit alone, edit same_draws, "{i}", names)
    add_drawn(edit crowded, edit rng, "{i}", names)
    names.push("{i}")
  }

  names.all(name => {
    is_about("Among others, {name}", time_of(crowded, name, 500), time_of(alone, name, 500))
  })
}

fn main() -> u8 {
  var passed = true
  for seed in 0..4 {
    var rng = random.new(u64(seed))
    if not ignores_what_is_not_reached(edit rng) { passed = false }
  }

  u8(not passed)
}
