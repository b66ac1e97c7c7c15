// Compares designs for a dam's spillway, by the chance that a flood finds too few gates open in 100
// years. The figures are made up, and every failure is taken to be independent of the others.
import probability { Bounds, at_least, parse, ratio }

const years = 100

data Design { name: Text, overtops: Bounds }

// Enough gates open if that many aren't jammed, and the mains or the generator can drive them.
fn design(needed: probability.Count, gates: Size) -> Design {
  require needed > 0

  // All the gates share the power, so it's used once. Making it part of each gate's chance would
  // give every gate a supply of its own, and hide the risk of a blackout.
  has_power = parse("0.999").either(parse("0.98"))
  enough_are_free = at_least(needed, List.filled(gates, parse("0.99999")))
  spillway_works = has_power.both(enough_are_free)
  in_one_year = ratio(1, 1000).both(spillway_works.complement())
  Design { name: "{needed} of {gates} gates", overtops: in_one_year.at_least_once_in(years) }
}

fn verdict(a: Design, b: Design) -> Text {
  match a.overtops.rank(b.overtops) {
    :less_likely => "{a.name} is safer than {b.name}"
    :more_likely => "{b.name} is safer than {a.name}"
    :overlapping => "{a.name} and {b.name} can't be ranked"
  }
}

fn main() {
  (small, medium, large) = (design(2, 3), design(2, 6), design(3, 7))
  for each_design in [small, medium, large] {
    Console.print("{each_design.name} holds with chance {each_design.overtops.complement()}")
  }

  Console.print(verdict(small, medium))

  // With this many gates to spare, a blackout is all but the whole risk of either design.
  Console.print(verdict(medium, large))

  // The bounds also carry what isn't known about the inputs.
  survey = Design { name: "the old spillway", overtops: parse("1e-7").spanning(parse("1e-4")) }
  Console.print(verdict(small, survey))
}
