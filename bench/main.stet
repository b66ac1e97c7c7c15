// Times each operation, on chances that are mixed at random so that branches can't be learned.
import probability { Bounds, Probability, at_least, at_least_using, ratio }
import random { Rng }
import extra/timing

fn risk(edit rng: Rng) -> Bounds { ratio(rng.between(1, 1000), 1 << rng.between(11, 50)) }

fn either_side(edit rng: Rng) -> Bounds {
  chance = risk(edit rng)
  if rng.chance(0.5) { chance } else { chance.complement() }
}

fn main() {
  var rng = random.new(1)
  risks = timing.inputs(List.filled_by(20_000, _ => (risk(edit rng), risk(edit rng))))
  mixed = timing.inputs(List.filled_by(20_000, _ => (either_side(edit rng), either_side(edit rng))))
  sets = timing.inputs(List.filled_by(2000, _ => List.filled_by(5, _ => risk(edit rng))))
  hundreds = timing.inputs(List.filled_by(20, _ => List.filled_by(100, _ => either_side(edit rng))))

  report = timing.run((edit bench) => {
    bench.time("both, of risks", risks, ((a, b)) => a.both(b))
    bench.time("either, of risks", risks, ((a, b)) => a.either(b))
    bench.time("both, mixed", mixed, ((a, b)) => a.both(b))
    bench.time("rank, mixed", mixed, ((a, b)) => a.rank(b))
    bench.time("100 years", risks, ((a, _)) => a.at_least_once_in(100))
    bench.time("2^63 - 1 years", risks, ((a, _)) => a.at_least_once_in(Int.max_value()))
    bench.time("3 of 5", sets, events => at_least(3, events))
    bench.time("50 of 100", hundreds, events => at_least(50, events))
  })

  Console.print(report.text())

  many = List.filled_by(1_000_000, _ => either_side(edit rng))
  time_once(10, many)
  time_once(10_000, many[..20_000])
}

fn time_once(needed: probability.Count, events: [Bounds]) {
  var scratch = List.filled(probability.scratch_size(needed, events.size), Probability.zero())
  start = Clock.monotonic()
  bounds = at_least_using(needed, events, edit scratch)
  Console.print("{needed} of {events.size} took {Clock.monotonic() - start}: {bounds}")
}
