// Random systems, in the plain version's terms.
import random { Rng }
import ../probability { Bounds, ratio }
import ../samples
import ./system_model { Item }

// Members are often ones that nothing has used yet, or nearly every event would be shared.
pub fn random_items(edit rng: Rng, max_events: Int, max_ranges: Int) -> List<Item> {
  var items = List<Item>(), unused = List<Int>(), events = 0, ranges = 0
  reuse = [0.1, 0.3, 0.7][rng.below(3)]
  for _ in 0..2 * max_events + 2 {
    var members = List<Int>()
    if items.is_empty() or (events < max_events and rng.chance(0.5)) {
      chance = if ranges < max_ranges { samples.bounds(edit rng) } else { exactly(edit rng) }
      events += 1
      ranges += Int(chance.lower != chance.upper)
      items.push(:event(chance))
    } else {
      for _ in 0..[0, 1, 1, 2, 2, 2, 3, 3, 4, 6][rng.below(10)] {
        is_reused = unused.is_empty() or rng.chance(reuse)
        members.push(if is_reused { rng.below(items.size) } else { unused.remove(0) })
      }

      items.push(match rng.below(4) {
        0 => :all(members)
        1 => :any(members)
        _ if members.size == 1 => :opposite(members[0])
        else => :several(rng.between(0, members.size + 1), members)
      })
    }

    unused.push(items.size - 1)
  }

  items
}

fn exactly(edit rng: Rng) -> Bounds { Bounds.exactly(samples.point(edit rng)) }

// Most events are ranges, and most members have a complement that's as likely to be used.
pub fn random_two_way_items(edit rng: Rng) -> List<Item> {
  var items = List<Item>()
  for _ in 0..rng.between(3, 6) {
    ends = List.filled_by(2, _ => ratio(rng.between(0, 16), 16))
    items.push(
      :event(if rng.chance(0.8) { ends[0].spanning(ends[1]) } else { samples.bounds(edit rng) })
    )
    items.push(:opposite(items.size - 1))
  }

  for _ in 0..8 {
    members = List.filled_by(rng.between(2, 5), _ => rng.below(items.size))
    items.push(:several(rng.between(1, members.size), members))
    items.push(:opposite(items.size - 1))
  }

  items
}

// Returns a few groups of events and parts, and then a part that lists many of them in any order.
pub fn random_groups(edit rng: Rng) -> List<Item> {
  var items = List<Item>(), members = List<Int>()
  shapes: List<List<Int>> = [[1, 1, 1, 1], [1, 2, 3], [4, 4]]
  for events in shapes[rng.below(3)] {
    group = List.filled_by(events, i => items.size + i)
    items.push(:event(samples.bounds(edit rng)))
    for _ in 1..events { items.push(:event(exactly(edit rng))) }
    items.push(:several(rng.between(1, events), group))
    items.push(:opposite(group[0] + rng.below(events + 1)))
    kinds = events + rng.between(1, 2)
    for _ in 0..[1, 3, 100, 100][rng.below(4)] { members.push(group[0] + rng.below(kinds)) }
  }

  rng.shuffle(edit members)
  items + [:several(rng.between(1, members.size), members)]
}
