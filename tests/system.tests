import ../probability { Misnamed, System, parse }

// Two gates on one power supply.
fn two_gates() -> System {
  var dam = System()
  dam.add_event("power out", parse("1e-4"))
  dam.add_event("A jams", parse("1e-2"))
  dam.add_event("B jams", parse("1e-3"))
  dam.add_any("A fails", ["A jams", "power out"])
  dam.add_any("B fails", ["B jams", "power out"])
  dam.add_all("both fail", ["A fails", "B fails"])
  dam
}

test "a change with a wrong name is refused, and leaves the system as it was" {
  var dam = two_gates()
  half = parse("0.5")
  expect dam.add_event("power out", half) fails :already_declared("power out")
  expect dam.add_event("A fails", half) fails :already_declared("A fails")
  expect dam.add_all("A jams", ["C jams"]) fails :already_declared("A jams")
  expect dam.add_any("C fails", ["power out", "C jams", "D jams"]) fails :undeclared("C jams")
  expect dam.add_at_least("C fails", 0, ["C fails"]) fails :undeclared("C fails")
  expect dam.add_complement("C works", "c fails") fails :undeclared("c fails")
  expect dam.set_chance("C jams", half) fails :undeclared("C jams")
  expect dam.set_chance("A fails", half) fails :not_an_event("A fails")
  expect dam.add_any("C fails", ["power out"]) succeeds
}

expect "{Misnamed.already_declared("a")}" == `"a" is already declared`
expect "{Misnamed.undeclared("a")}" == `"a" isn't declared`
expect "{Misnamed.not_an_event("a")}" == `"a" is a part, so its chance comes from its members`
