// Asks about a system with 20 shared events, among many others and under many parts. If the rest of
// it were worked out again for each combination of those, this would take hours.
import probability { System, parse, ratio }
import ../fixtures/answers { is_between }
import ../fixtures/wirings { add_events }

const others = 100_000

fn main() -> u8 {
  var dam = System(), members = List<Text>()
  (supply_fails, fault) = (ratio(1, 1000), parse("1e-12"))

  // Each supply is listed twice, and one of those uses is at the end of a chain of its own.
  for supply in 0..20 {
    dam.add_event("supply {supply} at 0", supply_fails)
    for i in 0..others / 20 {
      dam.add_any("supply {supply} at {i + 1}", ["supply {supply} at {i}"])
    }

    members.extend(["supply {supply} at 0", "supply {supply} at {others / 20}"])
  }

  // A fault is listed once, so five members take three supplies, two and a fault, and so on.
  members.extend(add_events(edit dam, "fault", others, fault))
  dam.add_at_least("level 0", 5, members)
  for i, leak in add_events(edit dam, "leak", others, fault) {
    dam.add_any("level {i + 1}", ["level {i}", leak])
  }

  var workspace = dam.workspace()
  start = Clock.monotonic()
  answer = dam.chance_of("level {others}", edit workspace)
  Console.print("{answer} took {Clock.monotonic() - start}")

  // The true chance was found by summing the binomial terms to 80 digits.
  u8(not is_between(answer, "1.225576180893e-6", "1.225576180894e-6"))
}
