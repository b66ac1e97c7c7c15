# Notes

## Rules that must always hold
1. The true chance is always between the bounds that I'm given, including when they're printed or turned into floats. In a system, an event is one event however often I use it, and in whatever order I declare things.
2. What can happen is never reported as impossible, and what can fail to happen is never reported as certain.
3. Taking the complement twice gives me back identical bits.
4. Two designs are ranked only when their bounds don't overlap, even if a cause that they share is what makes them overlap.
5. A tiny risk keeps its digits, by itself or in a system, whether I state it as a chance of failing or as a chance of holding.
6. Combining events, asking a system for a chance and picking the safest design never allocate.
7. One question never changes the answer to the next.
8. The same design is picked whether I give the chances of failing, or their complements as the chances of holding.

## Other rules
- In 0 years, "at least once" is impossible and "every time" is certain. At least 0 events is certain, and more than there are is impossible. A negative count is the caller's mistake, and panics. A system's parts have the same edges.
- Bounds can be very wide near the smallest probability: the smallest risk over a million years gets bounds that are a million times apart.
- `parse` ignores surrounding spaces, and accepts a sign and either `e` or `E`. A complement has to start with a plain 1, so "1.0 - 1e-30" isn't a number. A negative zero is 0, there and in `from_float`. `ratio` with a total of 0 fails as not a number, and otherwise a negative count or total is out of range, even if both are.
- Bounds are written with six significant digits of the smaller side unless more or fewer are asked for, up to 17. Within 0.001 of 0 or 1 they have an exponent.
- A system's events and parts share one set of names. Any text is a name, and names are compared byte for byte. A part can't list itself, since it isn't declared yet.
- A declaration with a name that's taken fails for that, even if it also lists an undeclared member. Otherwise the first such member is reported.
- A question is checked for an undeclared name, then for too little space, and then for too many shared events.
- A question that's over the limit on shared events is answered all the same if it has no more than 20 *meeting places* in all. A meeting place is an event or a part that's listed more than once among the parts that the question reaches, unless it's *decided*. An event is decided if it's impossible or certain, and a part is if each of its members is decided or is a meeting place. A refusal never counts more shared events than there are meeting places.
- Bounds don't record whether they're a range or one rounded number. If their ends agree to about 14 digits of the smaller side, they're taken as one number. Of the others that are used both ways, the four that are kept tight are those that rounding explains least. Each self-contained part has four of its own, and one further down counts there as one range.
- The space that a question needs may cover whatever was declared before the name that's asked about, reached or not. Later declarations never add to it.
