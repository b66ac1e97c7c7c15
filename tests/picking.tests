import random
import ../exact
import ../fixtures/answers { ask, range }
import ../probability { Bounds, Outcome, System, certain, impossible, parse, ratio, safest }
import ../samples

fn complements(chances: [Bounds]) -> List<Bounds> { chances.map(chance => chance.complement()) }

// These two ask both ways: with the chances of failing, and with their complements.
fn expect_safest(risks: [Bounds], position: Int) {
  expect safest(risks, of: :failing) == position
  expect safest(complements(risks), of: :holding) == position
}

fn expect_overlapping(risks: [Bounds]) {
  expect safest(risks, of: :failing) fails :overlapping
  expect safest(complements(risks), of: :holding) fails :overlapping
}

fn each_order() -> [Int; 3] {
  each([0, 1, 2], [0, 2, 1], [1, 0, 2], [1, 2, 0], [2, 0, 1], [2, 1, 0])
}

fn expect_second_is_safest_in_each_order(risks: [Bounds; 3]) {
  order = each_order()
  expect_safest(order.map(at => risks[at]), order.find(1) else panic("each order has a 1"))
}

test "the least likely to fail is the safest, in any order" {
  expect_second_is_safest_in_each_order([parse("1e-4"), parse("1e-6"), parse("1e-5")])
}

test "the most likely to hold is the safest, even if each would be 1.0 as a float" {
  chances = [parse("1 - 1e-20"), parse("1 - 1e-30"), parse("1 - 1e-25")]
  expect safest(chances, of: :holding) == 1
  expect safest(chances, of: :failing) == 0
}

test "risks that are too small for a float are told apart, and from no risk at all" {
  risks: List<Bounds> = [parse("1e-400"), parse("1e-500"), parse("1e-450")]
  expect_safest(risks, 1)
  expect_safest(risks + [impossible()], 3)
}

test "the safest of ranges that don't overlap is picked" {
  risks = [range("1e-3", "1e-2"), range("1e-7", "1e-6"), range("1e-5", "1e-4")]
  expect_second_is_safest_in_each_order(risks)
}

// The chance that at least `jammed` of a spillway's gates jam in the same year, in a century.
fn spillway(jammed: probability.Count, gate_count: Size) -> Bounds {
  var dam = System()
  gates = List.filled_by(gate_count, gate => "gate {gate} jams")
  for gate in gates { dam.add_event(gate, parse("1e-2")) }
  dam.add_at_least("it fails", jammed, gates)
  ask(dam, "it fails").at_least_once_in(100)
}

test "the safest of some systems is picked" {
  risks = [spillway(2, 2), spillway(2, 3), spillway(3, 4)]
  about = [
    range("9.945e-3", "9.955e-3"),
    range("2.935e-2", "2.945e-2"),
    range("3.965e-4", "3.975e-4"),
  ]
  for at, risk in risks { expect about[at].spanning(risk) == about[at] }
  expect_safest(risks, 2)
}

test "the only design is the safest, and an empty list has none" {
  outcome = each(Outcome.all)
  expect safest([each(certain(), impossible(), range("0", "1"))], outcome) == 0
  expect safest([], outcome) fails :no_designs
  expect ("{safest([], outcome)}" catch e { "{e}" }) == "there are no designs to pick from"
}

test "no design is the safest if the best ones overlap, touch or tie" {
  (a, b) = each(
    (range("1e-7", "1e-5"), range("1e-6", "1e-4")),
    (range("1e-7", "1e-4"), range("1e-6", "1e-5")),
    (range("0.125", "0.25"), range("0.25", "0.5")),
    (parse("1e-6"), parse("1e-6")),
    (ratio(1, 3).both(ratio(1, 3)), ratio(1, 9)),
    (impossible(), impossible()),
    (impossible(), ratio(1, 2).every_time_in(Int.max_value())),
  )

  risks = [a, b, parse("0.9")]
  expect_overlapping(each_order().map(at => risks[at]))
}

test "a wide range stops a design from being the safest, wherever it is in the list" {
  risks = [range("1e-9", "1e-1"), parse("1e-4"), parse("1e-6")]
  expect_overlapping(each_order().map(at => risks[at]))
}

test "designs that overlap each other don't stop a safer one from being picked" {
  expect_second_is_safest_in_each_order([range("1e-5", "1e-3"), parse("1e-6"), parse("1e-4")])
}

// The plain version tries each design against every other, in exact fractions.
fn plain_safest(risks: [Bounds]) -> Int? {
  for at, risk in risks {
    rivals = risks[..at] + risks[at + 1..]
    if not rivals.any(rival => exact.of(rival.lower).is_at_most(exact.of(risk.upper))) { return at }
  }

  none
}

test "a design is picked exactly when its worst case beats every other's best" (seed: u64) {
  var rng = random.new(seed)
  for _ in 0..20 {
    risks = List.filled_by(rng.between(1, 6), _ => samples.bounds(edit rng))
    match plain_safest(risks) {
      some(position) => expect_safest(risks, position)
      none => expect_overlapping(risks)
    }
  }
}
