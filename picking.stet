// Picking the safest of a list of designs.
part of probability

// What a list of designs gives the chances of.
pub type Outcome = failing | holding

// Why no design is the safest.
pub type NoSafest = no_designs | overlapping

pub NoSafest is Shown {
  fn text(self) -> Text {
    match self {
      :no_designs => "there are no designs to pick from"
      :overlapping => "no design is the safest, since the bounds of the best ones overlap"
    }
  }
}

// Returns the position of the design that's ranked as safer than every other. That's the least
// likely to fail, or the most likely to hold. The others may overlap each other.
pub fn safest(chances: [Bounds], of: Outcome) -> Size fails NoSafest {
  claim never allocates

  if chances.is_empty() { fail :no_designs }

  // If there's a safest design, it takes the lead when it's reached, and nothing takes it back.
  var leader = 0
  for at, chance in chances {
    if chance.is_safer_than(chances[leader], of) { leader = at }
  }

  // The leader may still overlap a design that it didn't displace, or never met.
  for at, chance in chances {
    if at != leader and not chances[leader].is_safer_than(chance, of) { fail :overlapping }
  }

  leader
}

fn Bounds.is_safer_than(self, other: Bounds, of: Outcome) -> Bool {
  match of {
    :failing => @rank(other) is :less_likely
    :holding => @rank(other) is :more_likely
  }
}
