// Compares designs for a dam's spillway, by the chance that a flood finds too few gates open in 100
// years. The figures are made up. All the gates share one power supply.
import probability { Bounds, System, parse, ratio }

const years = 100

data Design { name: Text, overtops: Bounds }

// A gate opens if it isn't jammed, and the mains or the generator can drive it.
fn design(needed: probability.Count, gate_count: Size) -> Design {
  var dam = System()
  dam.add_event("the mains work", parse("0.999"))
  dam.add_event("the generator works", parse("0.98"))
  dam.add_any("there's power", ["the mains work", "the generator works"])

  var gates = List<Text>()
  for gate in 1..=gate_count {
    dam.add_event("gate {gate} is free", parse("0.99999"))
    dam.add_all("gate {gate} opens", ["gate {gate} is free", "there's power"])
    gates.push("gate {gate} opens")
  }

  dam.add_at_least("enough open", needed, gates)
  dam.add_complement("too few open", "enough open")
  dam.add_event("a flood comes", ratio(1, 1000))
  dam.add_all("it's overtopped", ["a flood comes", "too few open"])

  var workspace = dam.workspace()
  in_one_year = dam.chance_of("it's overtopped", edit workspace)
  Design { name: "{needed} of {gate_count} gates", overtops: in_one_year.at_least_once_in(years) }
}

fn verdict(a: Design, b: Design) -> Text {
  match a.overtops.rank(b.overtops) {
    :less_likely => "{a.name} is safer than {b.name}"
    :more_likely => "{b.name} is safer than {a.name}"
    :overlapping => "{a.name} and {b.name} can't be ranked"
  }
}

fn main() {
  (small, medium, large) = (design(2, 3), design(2, 6), design(3, 7))
  for each_design in [small, medium, large] {
    Console.print("{each_design.name} holds with chance {each_design.overtops.complement()}")
  }

  Console.print(verdict(small, medium))

  // With this many gates to spare, a blackout is all but the whole risk of either design.
  Console.print(verdict(medium, large))

  // The bounds also carry what isn't known about the inputs.
  survey = Design { name: "the old spillway", overtops: parse("1e-7").spanning(parse("1e-4")) }
  Console.print(verdict(small, survey))
}
