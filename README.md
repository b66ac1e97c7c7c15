# probability
Probabilities that keep their digits close to 0 and close to 1. As an F64, a chance of 1 - 1e-20 is just 1, and the risk is gone. This package stores whichever is smaller, the chance or its complement, and gives every answer as a lower and an upper bound.

Add it with `stet add DIR dams/probability`, where DIR is this folder.

```stet
import dams/probability { at_least, parse, ratio }

fn main() {
  gate_opens = parse("0.999999999")
  spillway_works = at_least(2, [gate_opens, gate_opens, gate_opens, gate_opens])
  flood = ratio(1, 1000)
  overtops = flood.both(spillway_works.complement()).at_least_once_in(100)

  Console.print("{overtops}")  // [3.99999e-28, 4e-28]
  Console.print("{overtops.complement()}")  // [1 - 4e-28, 1 - 3.99999e-28]
  Console.print("{overtops.rank(parse("1e-27"))}")  // less_likely
}
```

demo/main.stet compares some spillway designs whose gates share a power supply. Build and run it with `stet run demo/main.stet`.

## Calls
An event's chance is a `Bounds`. **Events are always taken to be independent,** so `a.both(a)` means two separate events with the same chance. Model a common cause, such as a shared power supply, as an event of its own, and use it once, as the demo does. Nothing can check this for you, and an event that's used twice gives tight bounds on the wrong number.

| Call | What it gives |
|-|-|
| `parse(text)` | Bounds on a decimal of any length, such as `0.25`, `3e-400` or `1 - 1e-30` |
| `ratio(count, total)`, `from_float(x)` | Bounds on a fraction, or a float's exact value |
| `impossible()`, `certain()` | 0 and 1 |
| `a.spanning(b)` | A chance that's only known to lie between two estimates |
| `a.complement()` | The chance that it doesn't happen |
| `a.both(b)`, `a.either(b)` | The chance that both happen, or at least one |
| `at_least(needed, events)` | The chance that at least that many of the events happen |
| `a.at_least_once_in(years)`, `a.every_time_in(years)` | The chance over that many years, or other trials |
| `a.rank(b)` | `:less_likely`, `:more_likely` or `:overlapping` |
| `a.is_impossible()`, `a.is_certain()` | Whether the upper bound is 0, or the lower bound is 1 |
| `"{a}"`, `a.to_decimals(digits)`, `a.to_floats()` | The bounds, rounded outward |

`parse`, `ratio` and `from_float` fail with `Invalid` unless they're given a number from 0 to 1. Only reading and writing text allocates.

`at_least` works on the stack. That's enough for any question about 2,048 events, and for any number of events if at most 1,024 are needed, or fewer than 1,024 can be spared. Past that it fails with `NeedsScratch`. Make a `List.filled(scratch_size(needed, events.size), Probability.zero())` once, and lend it to `at_least_using(needed, events, edit scratch)`.

## The two words
`a.lower` and `a.upper` are each a `Probability`, which is an exact number in 16 bytes. It has `complement`, `is_below` and `==`, and `Bounds.exactly(p)` makes it an event. `words` and `Probability.from_words` give its bits and take them back.

| Word | Bits | Holds |
|-|-|-|
| First | 63 | The side flag, which is set if the complement is what's stored |
| First | 0 to 62 | The exponent plus 2^61 |
| Second | 0 to 63 | The fraction, whose top bit is set unless the number is 0 |

The stored number is fraction × 2^(exponent - 64), and is at most a half. The smallest above 0 is about 3e-694127911065419642. A smaller risk gets a lower bound of 0 and an upper bound above 0, so it's still possible.

One `both` or `either` keeps about 18 digits of the smaller side. Long calculations, high powers and decimal exponents in the thousands keep fewer, and the bounds widen to show it. Reading or writing a decimal loses about one more digit for each further digit in its exponent, so six are still right near 1e-1000000000000.

## Speed
These are from bench/main.stet, on one core of a busy Xeon server, for both bounds together.

| Operation | Time |
|-|-|
| `both`, `either`, `rank` | 20 to 60 ns |
| 100 years, and 2^63 - 1 years | 0.3 µs and 3 µs |
| At least 3 of 5, and 50 of 100 | 0.4 µs and 0.1 ms |
| At least 10 of a million, and 10,000 of 20,000 | 0.5 s and 4 s |

## What's proved
These hold for every input, down to the smallest probability. A true chance is any exact fraction.

**The bounds enclose the true chance.**
- `ratio` encloses its fraction, and `from_float` gives exactly the number that the float's bits stand for. `parse` encloses the decimal that's written, however long it is. `parse` and `from_float` accept a number exactly if it's from 0 to 1, and `ratio` accepts any count from 0 up to a positive total.
- Whichever true chances the inputs enclose, `complement`, `both`, `either`, `at_least`, `at_least_using` and the two calls over years enclose the true answer. So a whole calculation does too. `spanning` gives the narrowest bounds that cover both estimates.
- The floats from `to_floats`, and the numbers that the text from `to_decimals` spells, are from 0 to 1 and enclose the bounds.
- A lower bound is never above its upper one.
- `at_least` answers every question of the sizes given above, and `at_least_using` any that it's lent `scratch_size` for.

**A possible event is never reported as impossible, or an unsure one as certain.**
- `parse`, `ratio`, `from_float`, `both`, `either`, `at_least`, `at_least_using` and the two calls over years say "impossible" or "certain" exactly when their inputs make it so.
- A possible event's upper bound never comes out as 0, and an unsure one's lower bound never comes out as 1, as a float or as a decimal.

**Ranking is true.** One event is ranked below another only if its upper bound is less than the other's lower bound, so its true chance is the smaller. They're called overlapping only if neither is.

**A tiny risk keeps its digits.**
- What's stored is the smaller side. Taking the complement twice returns identical bits, and a probability and its complement add up to exactly 1.
- One `both` or `either` gets each bound, and its complement, right to one part in 2^59, which is 17 digits. That leaves out inputs within 2^-(2^60) of 0 or 1 that aren't exactly 0 or 1, since their products can underflow.
- Adding a safeguard with `both` never raises the upper bound, and adding a way to fail with `either` never lowers it.

**Nothing panics** unless it's given a negative count, or a number of digits outside 1 to 17. Making bounds, combining them, ranking them, `to_floats` and `to_decimals` always end. The compiler checks that `ratio`, `from_float`, `spanning`, `complement`, `to_floats`, combining and ranking never allocate.

The proofs take the events to be independent. They rest on these definitions, which are worth reading: the arithmetic and the layout of a float in fraction.stet, `Probability.value` in point.stet, `Bounds.encloses` in probability.stet, `chance_of_at_least` in several.stet, and `written_value` in reading.stet. The tests compare with exact fractions that share none of them.

## What's only tested
- **How tight the other bounds are:** those of `ratio`, `parse`, `at_least` and the two calls over years, and of `both` and `either` near the smallest probability. They're compared with exact fractions on random inputs, with binary exponents down to about -1200, and on chosen cases beyond that. Combining is also compared on random inputs near the smallest probability.
- Which spellings `parse` takes for a number. Its claims cut up the text in the same way that it does.
- That `to_floats` gives the nearest floats, and that `to_decimals` gives the digits that were asked for, right to about the last one. That's for binary exponents down to about -1200. With decimal exponents in the thousands, the last digits are only a bound.
- That `"{a}"` puts the two decimals in brackets, with the lower one first.
