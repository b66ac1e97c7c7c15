# probability
This Stet package works out very small risks, such as the chance that all of a dam's gates fail in the same flood. Ordinary floats lose those: as an F64, a chance of 1 - 1e-20 is just 1, and the risk is gone. This package stores whichever is smaller, the chance or its complement, and gives every answer as a lower and an upper bound.

You can describe a system gate by gate and ask how likely it is to fail, combine independent events directly, and pick the safest of several designs.

## A first program
You need `stet` on your PATH. In an empty folder, run these commands, with the path of this package's folder in place of `../probability`.

```sh
stet new . tool empty
stet add ../probability dams/probability
```

Replace src/main.stet with this program. It describes two gates that share a power supply, and asks for the chance that both fail.

```stet
import dams/probability { System, parse }

fn main() {
  var dam = System()
  dam.add_event("power out", parse("1e-4"))
  dam.add_event("A jams", parse("1e-2"))
  dam.add_event("B jams", parse("1e-3"))
  dam.add_any("A fails", ["A jams", "power out"])
  dam.add_any("B fails", ["B jams", "power out"])
  dam.add_all("both fail", ["A fails", "B fails"])

  var workspace = dam.workspace()
  risk = dam.chance_of("both fail", edit workspace)
  Console.print("In one year: {risk}")
  Console.print("In 100 years: {risk.at_least_once_in(100)}")

  // A chance can be a range, if it's only known to lie between two estimates.
  dam.set_chance("power out", parse("1e-5").spanning(parse("1e-3")))
  Console.print("With unsure power: {dam.chance_of("both fail", edit workspace)}")
}
```

Then run it.

```sh
stet run
```

It prints each answer as two bounds, which the true chance lies between.

```text
In one year: [1.09998e-4, 1.1e-4]
In 100 years: [0.0109402, 0.0109403]
With unsure power: [1.99998e-5, 0.00101]
```

For a longer example, run `stet run demo/main.stet` in this package's folder. It compares several spillways.

## How far you can trust an answer
Stet proves, for every input, that reading a chance, combining independent events and writing the result as decimals give bounds that enclose the true chance. It also proves that those calls never report a possible event as impossible, and that a design is only ranked ahead or picked if its bounds don't overlap the others'.

There are two gaps to know about:
- **The chances that a system gives are only tested,** including those in the program above. They're compared with exact sums and known answers. So whatever you combine, rank or pick from them is only as sure as they are.
- **The calls that combine events are only proved right for independent events,** and nothing checks that yours are.

How close together the bounds are is also mostly tested, and not proved. The full lists of [what's proved](#whats-proved-in-full) and [what's only tested](#whats-only-tested-in-full) are below.

## Systems
In a `System`, events and parts have names, and a name is the same event or part wherever it's used. That's how the first program's gates share their power. A question may be refused if one part ties together more than 20 shared events, and some wirings are slow, as [the fine print](#the-fine-print-on-systems) explains.

| Call | What it does |
|-|-|
| `add_event(name, chance)` | Declares an event, which is independent of every other |
| `add_all(name, members)`, `add_any(name, members)`, `add_at_least(name, needed, members)` | Declares a part made of earlier events and parts. A member that's listed twice counts twice |
| `add_complement(name, member)` | Declares a part that happens if its member doesn't |
| `set_chance(name, chance)` | Gives an event a new chance |
| `workspace()` | Makes the space to ask about anything that's been declared so far |
| `chance_of(name, edit workspace)` | Gives the `Bounds` of an event or a part, without allocating |

A change fails with `Misnamed` and leaves the system as it was, if a name is `:already_declared` or `:undeclared`, or if what's given a new chance is `:not_an_event`. A question fails with `Unanswered`, which is `:undeclared`, `:too_many_shared(count)` or `:needs_workspace(size)`. `Workspace(size)` makes one of that size, at about 390 bytes for each name or each use, whichever there are more of. One workspace can serve for any number of questions and systems.

An answer is ordinary bounds, so the other calls take it as independent. That's right for years that are each a fresh trial, but combine two parts of a system by declaring a third.

## Combining independent events
An event's chance is a `Bounds`, which is a lower and an upper bound on the true chance. **These calls take their inputs to be independent,** so `a.both(a)` means two separate events with the same chance. An event that's used twice gives tight bounds on the wrong number. If there's a common cause, such as a shared power supply, describe a [system](#systems).

```stet
import dams/probability { at_least, parse, ratio }

fn main() {
  gate_opens = parse("0.999999999")
  spillway_works = at_least(2, [gate_opens, gate_opens, gate_opens, gate_opens])
  flood = ratio(1, 1000)
  overtops = flood.both(spillway_works.complement()).at_least_once_in(100)

  Console.print("{overtops}")  // [3.99999e-28, 4e-28]
  Console.print("{overtops.complement()}")  // [1 - 4e-28, 1 - 3.99999e-28]
  Console.print("{overtops.rank(parse("1e-27"))}")  // less_likely
}
```

| Call | What it gives |
|-|-|
| `parse(text)` | Bounds on a decimal of any length, such as `0.25`, `3e-400` or `1 - 1e-30` |
| `ratio(count, total)`, `from_float(x)` | Bounds on a fraction, or a float's exact value |
| `impossible()`, `certain()` | 0 and 1 |
| `a.spanning(b)` | A chance that's only known to lie between two estimates |
| `a.complement()` | The chance that it doesn't happen |
| `a.both(b)`, `a.either(b)` | The chance that both happen, or at least one |
| `at_least(needed, events)` | The chance that at least that many of the events happen |
| `a.at_least_once_in(years)`, `a.every_time_in(years)` | The chance over that many years, or other trials |
| `a.rank(b)` | `:less_likely`, `:more_likely` or `:overlapping` |
| `safest(chances, of: :failing)`, `safest(chances, of: :holding)` | The position of the [safest design](#picking-the-safest-design) in a list |
| `a.is_impossible()`, `a.is_certain()` | Whether the upper bound is 0, or the lower bound is 1 |
| `"{a}"`, `a.to_decimals(digits)`, `a.to_floats()` | The bounds, rounded outward |

`parse`, `ratio` and `from_float` fail with `Invalid` unless they're given a number from 0 to 1. Of these calls, only reading and writing text allocates.

`at_least` works on the stack. That's enough for any question about 2,048 events, and for any number of events if at most 1,024 are needed, or fewer than 1,024 can be spared. Past that it fails with `NeedsScratch`. Make a `List.filled(scratch_size(needed, events.size), Probability.zero())` once, and lend it to `at_least_using(needed, events, edit scratch)`.

## Picking the safest design
`safest` takes a chance for each design, and gives the position of the one that's least likely to fail. With `of: :holding` it takes the chances of holding, and gives the most likely.

```stet
import dams/probability { parse, safest }

fn main() {
  names = ["two gates", "four gates", "three gates"]
  risks = [parse("1e-4"), parse("1e-6"), parse("1e-5")]
  Console.print(names[safest(risks, of: :failing)])  // four gates

  holds = risks.map(risk => risk.complement())
  Console.print(names[safest(holds, of: :holding)])  // four gates

  unsure = [parse("1e-6"), parse("1e-7").spanning(parse("1e-5"))]
  verdict = "design {safest(unsure, of: :failing)}" catch e { "{e}" }
  Console.print(verdict)  // no design is the safest, since the bounds of the best ones overlap
}
```

**A design is only the safest if `rank` puts it ahead of every other.** So `safest` fails with `NoSafest`, which is `:overlapping` if the best designs' bounds overlap, touch or are equal, even if they can't fail, and `:no_designs` for an empty list. Designs that are worse than the safest may overlap each other.

## The fine print on systems
These rules matter once a system has ranges, many shared events or many gates.

### Ranges
An event that's given a range has one true chance, the same everywhere. With up to 10,000 events and uses, each bound is the least or greatest answer that the events allow, to 12 digits of its smaller side. Bounds near the smallest probability may be wider.

A range is *used both ways* if it's reached through both an odd and an even number of complements, as when it chooses between a large flood and a small one. The bounds are that tight with up to four of those, in any order of declarations. A chance that's one number, rounded outward, isn't one of the four. With more, each may widen each bound by up to the width of its own range, and then the order in which you describe the system, such as that of a part's members, can matter.

### The limit on shared events
The limit is 20 shared events in each self-contained part. A part is *self-contained* if the question reaches everything beneath it only through it, as with a dam that has its own supplies. The part that's asked about is one too. An event is *shared* if the part reaches it by more than one route, and a self-contained part further down counts there as a single event. Whatever the question doesn't reach doesn't count. Within that limit, a question is always answered. Past it, it may be refused with the largest count, before any chance is worked out. [NOTES.md](NOTES.md) says which of those questions are answered all the same.

### How long a question takes
A question's time depends on what it reaches, and not on what else is declared, or in what order. Self-contained parts take the sum of their times. So do the members of such a part, if they fall into groups that share nothing with each other. So it's quick to have many gates that each depend on at most one shared event, if nothing else uses those events.

Shared events that are tied together each double the time. What's doubled is the work on the places where they meet, since other events and chains of parts are worked out once. These wirings are still slow, if they have both many supplies and many gates:
- Each gate uses two or more shared events, which tie them all together, as in a ring. One flood or operator that's listed in every gate ties them too, so list it once, in a part above the gates.
- Each gate has one supply, but something outside the part that counts the gates also uses a supply or a gate. Half of 400 gates takes seconds on 12 supplies, so it would take a quarter of an hour on 20.
- Two large parts have their own supplies, but a third uses a supply of each.

Each of the four ranges that are used both ways can also double the time of the self-contained part that it's in. [bench/README.md](bench/README.md) has measured times, for systems and for the other calls.

## How a probability is stored
`a.lower` and `a.upper` are each a `Probability`, which is an exact number in 16 bytes. It has `complement`, `is_below` and `==`, and `Bounds.exactly(p)` makes it an event. `words` and `Probability.from_words` give its bits and take them back.

| Word | Bits | Holds |
|-|-|-|
| First | 63 | The side flag, which is set if the complement is what's stored |
| First | 0 to 62 | The exponent plus 2^61 |
| Second | 0 to 63 | The fraction, whose top bit is set unless the number is 0 |

The stored number is fraction × 2^(exponent - 64), and is at most a half. The smallest above 0 is about 3e-694127911065419642. A smaller risk gets a lower bound of 0 and an upper bound above 0, so it's still possible.

One `both` or `either` keeps about 18 digits of the smaller side. Long calculations, high powers and decimal exponents in the thousands keep fewer, and the bounds widen to show it. Reading or writing a decimal loses about one more digit for each further digit in its exponent, so six are still right near 1e-1000000000000.

## What's proved, in full
These hold for every input, down to the smallest probability, unless a rule says otherwise. A true chance is any exact fraction. The [two gaps](#how-far-you-can-trust-an-answer) above run through them.

**The bounds enclose the true chance.**
- `ratio` encloses its fraction, and `from_float` gives exactly the number that the float's bits stand for. `parse` encloses the decimal that's written, however long it is. `parse` and `from_float` accept a number exactly if it's from 0 to 1, and `ratio` accepts any count from 0 up to a positive total.
- Whichever true chances the inputs enclose, `complement`, `both`, `either`, `at_least`, `at_least_using` and the two calls over years enclose the true answer. So a whole calculation with those calls does too. `spanning` gives the narrowest bounds that cover both estimates.
- The floats from `to_floats`, and the numbers that the text from `to_decimals` spells, are from 0 to 1 and enclose the bounds.
- A lower bound is never above its upper one.
- `at_least` answers every question of the sizes given above, and `at_least_using` any that it's lent `scratch_size` for.

**A possible event is never reported as impossible, or an unsure one as certain.**
- `parse`, `ratio`, `from_float`, `both`, `either`, `at_least`, `at_least_using` and the two calls over years say "impossible" or "certain" exactly when their inputs make it so.
- A possible event's upper bound never comes out as 0, and an unsure one's lower bound never comes out as 1, as a float or as a decimal.

**Ranking is true.** An event is ranked as less likely exactly when its upper bound is below the other's lower bound, so its true chance is the smaller. If neither is below the other in that way, they're called overlapping, so bounds that only touch aren't ranked, and nor are two equal chances.

**The design that's picked is truly the safest.**
- `safest` picks a design exactly when its bounds are wholly on the safe side of every other's. So it's safer than each of them, whichever true chances they enclose. It says `:no_designs` exactly if the list is empty.
- Chances of failing, and their complements as chances of holding, get the same design or the same refusal.

**A tiny risk keeps its digits.** This is proved for storing it, for its complement, and for one `both` or `either`. For `parse`, `ratio`, `at_least`, the calls over years and printing, it's only tested.
- What's stored is the smaller side. Taking the complement twice returns identical bits, and a probability and its complement add up to exactly 1.
- One `both` or `either` rounds each bound, and its complement, by at most one part in 2^59, which keeps 17 digits. That leaves out inputs within 2^-(2^60) of 0 or 1 that aren't exactly 0 or 1, since their products can underflow.
- Adding a safeguard with `both` never raises the upper bound, and adding a way to fail with `either` never lowers it.

**A system keeps its description, and asking never allocates.**
- A declaration is refused exactly if its name is taken or a member isn't declared. This is proved of the function behind the five `add_` calls. That each of them hands it the right name, members and rule is only tested.
- `set_chance` is refused exactly if the name isn't an event's.
- A refused change leaves the system as it was. One that's accepted leaves every other event and part as it was declared.
- `chance_of` always ends, though it may take hours, and the compiler checks that it never allocates.
- A question is only refused for an undeclared name, too little space or too many shared events. The space that a refusal asks for is enough, and so is the space from `workspace()`. That a question within the limit is always answered is only tested.

**Nothing panics** unless it's given a negative count or size, or a number of digits outside 1 to 17, or memory runs out. Making bounds, combining them, ranking them, picking the safest, `to_floats` and `to_decimals` always end. The compiler checks that `ratio`, `from_float`, `spanning`, `complement`, `to_floats`, combining, ranking and picking never allocate.

The proofs rest on these definitions, which are worth reading: the arithmetic and the layout of a float in fraction.stet, `Probability.value` in point.stet, `Bounds.encloses` in probability.stet, `chance_of_at_least` in several.stet, and `written_value` in reading.stet. The tests compare with exact fractions that share none of them.

## What's only tested, in full
- **A system's answers** are tested to enclose the true chance, say impossible or certain exactly when it's so, and keep their digits. The one step that they're rounded in, `Bounds.blend`, is proved to enclose and to know when it's sure, but how the steps are put together isn't. Random systems of up to 8 events are compared with an exact sum over every outcome, at each end of their ranges, and larger ones with known answers. That includes ranges that are used both ways, and that one question leaves nothing in a workspace that changes the next.
- Tests check that shared events are counted as [the limit](#the-limit-on-shared-events) says, so that a question within it isn't refused. They also check what a question's time depends on.
- **How tight the other bounds are** is tested for `ratio`, `parse`, `at_least` and the two calls over years, and for `both` and `either` near the smallest probability. They're compared with exact fractions on random inputs, with binary exponents down to about -1200, and on chosen cases beyond that. Combining is also compared on random inputs near the smallest probability.
- Which spellings `parse` takes for a number is only tested, since its claims cut up the text in the same way that it does.
- Tests check that `to_floats` gives the nearest floats, and that `to_decimals` gives the digits that were asked for, right to about the last one. That's for binary exponents down to about -1200. With decimal exponents in the thousands, the last digits are only a bound.
- Tests check that `"{a}"` puts the two decimals in brackets, with the lower one first.
