import ../exact { Exact }
import ../fixtures/answers { ask, is_between }
import ../probability { Bounds, Misnamed, System, Unanswered, Workspace, parse }

// 50 bits are 15 digits.
fn expect_is(bounds: Bounds, truth: Exact) { exact.expect_tight(bounds, truth, truth, bits: 50) }

// Two gates on one power supply.
fn two_gates() -> System {
  var dam = System()
  dam.add_event("power out", parse("1e-4"))
  dam.add_event("A jams", parse("1e-2"))
  dam.add_event("B jams", parse("1e-3"))
  dam.add_any("A fails", ["A jams", "power out"])
  dam.add_any("B fails", ["B jams", "power out"])
  dam.add_all("both fail", ["A fails", "B fails"])
  dam
}

test "two gates that share their power fail together when it's out" {
  expect_is(ask(two_gates(), "both fail"), exact.decimal("109999", 9))
  expect ask(two_gates(), "power out") == parse("1e-4")
}

test "an event can be given a new chance" {
  var dam = two_gates(), workspace = dam.workspace()
  dam.set_chance("power out", parse("1e-5").spanning(parse("1e-3")))
  (least, most) = (exact.decimal("199999", 10), exact.decimal("100999", 8))
  exact.expect_tight(dam.chance_of("both fail", edit workspace), least, most, bits: 50)

  dam.set_chance("power out", probability.certain())
  expect dam.chance_of("both fail", edit workspace).is_certain()

  dam.set_chance("power out", probability.impossible())
  expect_is(dam.chance_of("both fail", edit workspace), exact.decimal("1", 5))
}

test "a copy of a system changes by itself, and can share a workspace with the original" {
  original = two_gates()
  var changed = copy original, workspace = original.workspace()
  changed.set_chance("power out", parse("1e-6"))
  for _ in 0..2 {
    expect_is(original.chance_of("both fail", edit workspace), exact.decimal("109999", 9))
    expect_is(changed.chance_of("both fail", edit workspace), exact.decimal("1099999", 11))
  }
}

test "a spillway's chance can be taken over years" {
  var dam = System(), gates = List<Text>()
  dam.add_event("mains", parse("0.999"))
  dam.add_event("generator", parse("0.98"))
  dam.add_any("power", ["mains", "generator"])
  for gate in 0..6 {
    dam.add_event("{gate} is free", parse("0.99999"))
    dam.add_all("{gate} opens", ["{gate} is free", "power"])
    gates.push("{gate} opens")
  }

  dam.add_at_least("two open", 2, gates)
  dam.add_complement("too few open", "two open")
  dam.add_event("flood", probability.ratio(1, 1000))
  dam.add_all("overtopped", ["flood", "too few open"])
  in_a_century = ask(dam, "overtopped").at_least_once_in(100)
  expect is_between(in_a_century, "1.999998020001293e-6", "1.999998020001294e-6")
}

test "a tiny risk that's used twice is one risk" {
  var system = System()
  system.add_event("a", parse("1e-400"))
  system.add_event("b", parse("1e-400"))
  system.add_all("a and a", ["a", "a"])
  system.add_at_least("two of a, a and b", 2, ["a", "a", "b"])
  system.add_all("a and b", ["a", "b"])
  expect_is(ask(system, "a and a"), exact.decimal("1", 400))
  expect_is(ask(system, "two of a, a and b"), exact.decimal("1", 400))
  expect_is(ask(system, "a and b"), exact.decimal("1", 800))
}

test "an event and its complement never both happen, and one of them always does" {
  var system = System()
  system.add_event("a", each(parse("1e-400"), parse("0.2").spanning(parse("0.7"))))
  system.add_complement("not a", "a")
  system.add_all("both", ["a", "not a"])
  system.add_any("either", ["a", "not a"])
  expect ask(system, "both").is_impossible() and ask(system, "either").is_certain()
}

test "a bridge network keeps the digits of its risk" {
  var bridge = System()
  paths: List<Text> = ["ab", "cd", "aed", "ceb"]
  for link in "abcde".chars { bridge.add_event("{link}", parse("1 - 1e-30")) }
  for path in paths { bridge.add_all(path, path.char_list().map(link => "{link}")) }
  bridge.add_any("holds", paths)

  // 1 - (2q^2 + 2q^3 - 5q^4 + 2q^5)
  (q, two) = (exact.decimal("1", 30), exact.ratio(2, 1))
  added = two.times(q.power(2).plus(q.power(3)).plus(q.power(5)))
  expect_is(ask(bridge, "holds"), added.complement().plus(exact.ratio(5, 1).times(q.power(4))))
}

test "an event can choose between two ways to fail" {
  var dam = System()
  for (name, chance) in [("flood", "1e-3"), ("large", "0.1"), ("x", "0.5"), ("y", "0.01")] {
    dam.add_event(name, parse(chance))
  }

  dam.add_complement("small", "large")
  dam.add_all("large flood", ["flood", "large", "x"])
  dam.add_all("small flood", ["flood", "small", "y"])
  dam.add_any("fails", ["large flood", "small flood"])
  expect_is(ask(dam, "fails"), exact.decimal("59", 6))
}

test "parts have the same edges as at_least" {
  var dam = two_gates()
  dam.add_all("all of nothing", [])
  dam.add_any("any of nothing", [])
  dam.add_at_least("none needed", 0, ["A fails", "B fails"])
  dam.add_at_least("too many needed", each(3, Int.max_value()), ["A fails", "B fails"])
  expect ask(dam, "all of nothing").is_certain() and ask(dam, "none needed").is_certain()
  expect ask(dam, "any of nothing").is_impossible() and ask(dam, "too many needed").is_impossible()
}

test "what's possible stays possible below the smallest probability" {
  var dam = two_gates()
  tiny = probability.ratio(1, 2).every_time_in(1 << 61)
  for name in ["power out", "A jams", "B jams"] { dam.set_chance(name, tiny) }
  dam.add_all("everything", ["both fail", "A jams", "B jams", "power out"])
  dam.add_complement("not everything", "everything")
  expect not ask(dam, "everything").is_impossible() and not ask(dam, "not everything").is_certain()
}

test "too little space is refused, and what's asked for is enough" {
  var dam = two_gates(), workspace = Workspace(each(0, 5))
  expect dam.chance_of("both fail", edit workspace) fails :needs_workspace(6)

  workspace = Workspace(6)
  dam.add_any("declared later", ["A jams", "B jams", "power out"])
  expect_is(dam.chance_of("both fail", edit workspace), exact.decimal("109999", 9))
  expect dam.chance_of("declared later", edit workspace) fails :needs_workspace(9)
}

test "any text is a name, and names that only look alike are different" {
  var system = System()
  names: List<Text> = ["", "gate", "Gate", "gate ", "\u{e9}", "e\u{301}"]
  for name in names { system.add_event(name, parse("0.5")) }
  system.add_all("all six", names)
  expect ask(system, "all six") == probability.ratio(1, 64)
}

test "a change with a wrong name is refused, and leaves the system as it was" {
  var dam = two_gates()
  half = parse("0.5")
  expect dam.add_event("power out", half) fails :already_declared("power out")
  expect dam.add_event("A fails", half) fails :already_declared("A fails")
  expect dam.add_all("A jams", ["C jams"]) fails :already_declared("A jams")
  expect dam.add_any("C fails", ["power out", "C jams", "D jams"]) fails :undeclared("C jams")
  expect dam.add_at_least("C fails", 0, ["C fails"]) fails :undeclared("C fails")
  expect dam.add_complement("C works", "c fails") fails :undeclared("c fails")
  expect dam.set_chance("C jams", half) fails :undeclared("C jams")
  expect dam.set_chance("A fails", half) fails :not_an_event("A fails")
  expect ask(dam, "C jams") fails :undeclared
  expect_is(ask(dam, "both fail"), exact.decimal("109999", 9))
  expect dam.add_any("C fails", ["power out"]) succeeds
}

expect "{Misnamed.already_declared("a")}" == `"a" is already declared`
expect "{Misnamed.undeclared("a")}" == `"a" isn't declared`
expect "{Misnamed.not_an_event("a")}" == `"a" is a part, so its chance comes from its members`
expect "{Unanswered.undeclared}" == "the name that was asked about isn't declared"
expect "{Unanswered.needs_workspace(6)}" == "this needs a workspace of size 6"
expect "{Unanswered.too_many_shared(21)}" == "this has 21 shared events, and the limit is 20"
