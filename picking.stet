// Picking the safest of a list of designs.
part of probability

// What a list of designs gives the chances of.
pub type Outcome = failing | holding

// Why no design is the safest.
pub type NoSafest = no_designs | overlapping

pub NoSafest is Shown {
  fn text(self) -> Text {
    match self {
      :no_designs => "there are no designs to pick from"
      :overlapping => "no design is the safest, since the bounds of the best ones overlap"
    }
  }
}

// Whether there's a design at this position, whose bounds are wholly on the safe side of every
// other's.
internal spec fn is_safest(chances: [Bounds], position: Int, of: Outcome) -> Bool {
  0 <= position < chances.size and every at, other in chances {
    at == position or match of {
      :failing => chances[position].upper.is_below(other.lower)
      :holding => other.upper.is_below(chances[position].lower)
    }
  }
}

// Returns the position of the design that's ranked as safer than every other. That's the least
// likely to fail, or the most likely to hold. The others may overlap each other.
pub fn safest(chances: [Bounds], of: Outcome) -> Size fails NoSafest {
  claim if succeeds { is_safest(chances, result, of) }
  claim every position in 0..chances.size {
    if is_safest(chances, position, of) { succeeds and result == position }
  }

  claim (fails :no_designs) == chances.is_empty()
  claim never allocates
  claim never panics
  claim terminates

  if chances.is_empty() { fail :no_designs }

  // If there's a safest design, it takes the lead when it's reached, and nothing takes it back.
  var leader = 0
  for at, chance in chances {
    invariant every position in 0..at {
      if is_safest(chances, position, of) { leader == position }
    }

    if chance.is_safer_than(chances[leader], of) { leader = at }
  }

  // The leader may still overlap a design that it didn't displace, or never met.
  for at, chance in chances {
    if at != leader and not chances[leader].is_safer_than(chance, of) { fail :overlapping }
  }

  leader
}

fn Bounds.is_safer_than(self, other: Bounds, of: Outcome) -> Bool {
  match of {
    :failing => @rank(other) is :less_likely
    :holding => @rank(other) is :more_likely
  }
}
