# Notes

## Open questions
- **With more than four ranges that are used both ways, may a bound be wider than it was before self-contained parts?** It may. The ticket lets those bounds "widen as today", and also says that a system's bounds may only get narrower. I took the first to mean the old allowance, which is the width of each such range. Shared events are no longer tried in the order that they were declared, since that order could take minutes, so a few such answers are a little wider than they were.

## Rules that must always hold
1. The true chance is always between the bounds that I'm given, including when they're printed or turned into floats.
2. An event that can happen is never reported as impossible, and one that can fail to happen is never reported as certain.
3. Taking the complement twice gives me back identical bits.
4. Two designs are ranked only when their bounds don't overlap.
5. A tiny risk keeps its digits, whether I state it as a chance of failing or as a chance of holding.
6. Combining events never allocates.
7. An event is one event however often my system uses it, and the true chance is between the bounds, in whatever order I declare things.
8. What can happen in my system is never called impossible, and a tiny risk keeps its digits.
9. Asking for a chance never allocates, and one question never changes the answer to the next.
10. The same design is picked whether I give the chances of failing, or their complements as the chances of holding.
11. Picking never allocates.

## Other rules
- Bounds that only touch count as overlapping, so two equal chances aren't ranked.
- Designs whose bounds overlap aren't ranked, even if a cause that they share is what makes them overlap.
- A design is the safest only if it's ranked as safer than every other in the list. The others may overlap each other. Designs that tie or overlap for best get no pick, even two that can't fail.
- In 0 years, "at least once" is impossible and "every time" is certain. At least 0 events is certain, and more than there are is impossible. A negative count is the caller's mistake, and panics. A system's parts have the same edges.
- Bounds can be very wide near the smallest probability: the smallest risk over a million years gets bounds that are a million times apart.
- `parse` ignores surrounding spaces, and accepts a sign and either `e` or `E`. A complement has to start with a plain 1, so "1.0 - 1e-30" isn't a number. A negative zero is 0, there and in `from_float`. `ratio` with a total of 0 fails as not a number, and otherwise a negative count or total is out of range, even if both are.
- Bounds are written with six significant digits of the smaller side unless more or fewer are asked for, up to 17. Within 0.001 of 0 or 1 they have an exponent.
- A system's events and parts share one set of names. Any text is a name, and names are compared byte for byte. A part can't list itself, since it isn't declared yet.
- A declaration with a name that's taken fails for that, even if it also lists an undeclared member. Otherwise the first such member is reported.
- A question is checked for an undeclared name, then for too little space, and then for too many shared events.
- Bounds don't record whether they're a range or one rounded number. If their ends agree to about 14 digits of the smaller side, they're taken as one number. Of the others that are used both ways, the four that are kept tight are those that rounding explains least. Each self-contained part has four of its own, and one further down counts there as one range.
- The space that a question needs may cover whatever was declared before the name that's asked about, reached or not. Later declarations never add to it.
