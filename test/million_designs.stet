// Picks the safest of a million designs, which has to take under a second.
import probability { Bounds, Outcome, ratio, safest }

const designs = 1_000_000

fn picks_in_time(chances: [Bounds], of: Outcome, expected: Int) -> Bool {
  start = Clock.monotonic()
  picked = safest(chances, of)
  elapsed = Clock.monotonic() - start
  Console.print("By the chances of {of}, picking {picked} took {elapsed}")
  picked == expected and elapsed < 1s
}

fn main() -> u8 {
  risks = List.filled_by(designs, at => ratio(1, at + 2))
  holds = risks.map(risk => risk.complement())
  passed = picks_in_time(risks, :failing, designs - 1)
    and picks_in_time(risks.reversed(), :failing, 0)
    and picks_in_time(holds, :holding, designs - 1)
    and picks_in_time(holds.reversed(), :holding, 0)
  u8(not passed)
}
