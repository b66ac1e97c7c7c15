// Why `Bounds.blend` encloses the true chance.
part of probability

import ../magnitude { Direction }

proof fn blend_toward_is_a_bound(
  event: Bounds,
  if_so: Probability,
  if_not: Probability,
  p: Fraction,
  x: Fraction,
  y: Fraction,
  direction: Direction,
) {
  require event.encloses(p)
  require direction.leads(x, to: if_so.value()), direction.leads(y, to: if_not.value())

  claim direction.leads(p.blend(x, y), to: event.blend_toward(if_so, if_not, direction).value())

  (a, b) = (if_so.value(), if_not.value())
  (least, most) = (event.lower.value(), event.upper.value())
  point.compares_by_value(if_so, if_not)
  if direction is :up {
    fraction.blends_keep_order(p, x, y, a, b)
  } else {
    fraction.blends_keep_order(p, a, b, x, y)
  }

  if if_so.is_below(if_not) {
    fraction.blend_shrinks(least, p, a, b)
    fraction.blend_shrinks(p, most, a, b)
  } else {
    fraction.blend_grows(least, p, a, b)
    fraction.blend_grows(p, most, a, b)
  }

  point.blend_is_a_bound(event.lower, if_so, if_not, a, b, direction)
  point.blend_is_a_bound(event.upper, if_so, if_not, a, b, direction)
}

proof fn blend_encloses(
  event: Bounds,
  if_so: Bounds,
  if_not: Bounds,
  p: Fraction,
  x: Fraction,
  y: Fraction,
) {
  require event.encloses(p), if_so.encloses(x), if_not.encloses(y)

  truth = p.blend(x, y)
  claim event.blend_toward(if_so.lower, if_not.lower, :down).value().is_at_most(truth)
  claim truth.is_at_most(event.blend_toward(if_so.upper, if_not.upper, :up).value())
  claim if event.is_certain() or if_so == if_not { if_so.encloses(truth) }
  claim if event.is_impossible() { if_not.encloses(truth) }

  blend_toward_is_a_bound(event, if_so.lower, if_not.lower, p, x, y, :down)
  blend_toward_is_a_bound(event, if_so.upper, if_not.upper, p, x, y, :up)
  fraction.blend_by_ends(x, y)
  if if_so == if_not {
    (least, most) = (if_so.lower.value(), if_so.upper.value())
    fraction.blends_keep_order(p, least, least, x, y)
    fraction.blends_keep_order(p, x, y, most, most)
    fraction.blend_of_equals(p, least)
    fraction.blend_of_equals(p, most)
  }
}

proof fn blends_are_in_order(event: Bounds, if_so: Bounds, if_not: Bounds) {
  lower = event.blend_toward(if_so.lower, if_not.lower, :down)
  upper = event.blend_toward(if_so.upper, if_not.upper, :up)
  claim not upper.is_below(lower)

  (p, x, y) = (event.lower.value(), if_so.lower.value(), if_not.lower.value())
  point.compares_by_value(event.upper, event.lower)
  point.compares_by_value(if_so.upper, if_so.lower)
  point.compares_by_value(if_not.upper, if_not.lower)
  blend_toward_is_a_bound(event, if_so.lower, if_not.lower, p, x, y, :down)
  blend_toward_is_a_bound(event, if_so.upper, if_not.upper, p, x, y, :up)
  point.compares_by_value(upper, lower)
}
