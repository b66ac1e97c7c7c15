# Notes

## Open questions
- **Does "repeated over many years" mean at least once, or every year?** Both are offered, under names that say which.
- **What is a possible event's chance when it's too small even for the exponent?** Its lower bound is 0, and its upper bound is at least the smallest probability above 0. So the bounds still hold, and only an upper bound of 0 means "impossible". Bounds can be very wide there: the smallest risk over a million years gets bounds that are a million times apart.
- **How can "at least several" take any number of events without allocating?** Its working space grows with the question. So it uses the stack as far as that's safe, and past that the caller lends it space, which can be used again.
- **Do designs that share a common cause have to be ranked?** Every event is taken to be independent, so the caller uses a shared one once in each design. If that leaves the designs' risks equal to 18 digits, they overlap, as two of the demo's do. Ranking only the parts that differ tells them apart. The alternative is to track which events are the same, which two words can't hold.
- **Do decimals need all 17 digits at any exponent?** Past exponents of about -1000, reading and writing lose digits, though the bounds still hold. Keeping them would take wider arithmetic for powers of ten.
- **Should `parse` read "1.0 - 1e-30"?** A complement has to start with a plain 1, so that's refused as not a number.

## Rules that must always hold
1. The true chance is always between the bounds that I'm given, including when they're printed or turned into floats.
2. An event that can happen is never reported as impossible, and one that can fail to happen is never reported as certain.
3. Taking the complement twice gives me back identical bits.
4. Two designs are ranked only when their bounds don't overlap.
5. A tiny risk keeps its digits, whether I state it as a chance of failing or as a chance of holding.
6. Combining events never allocates.

## Other rules
- Bounds that only touch count as overlapping, so two equal chances aren't ranked.
- In 0 years, "at least once" is impossible and "every time" is certain. At least 0 events is certain, and more than there are is impossible. A negative count is the caller's mistake, and panics.
- `parse` ignores surrounding spaces, and accepts a sign and either `e` or `E`. A negative zero is 0, there and in `from_float`. `ratio` with a total of 0 fails as not a number, and otherwise a negative count or total is out of range.
- Bounds are written with six significant digits of the smaller side unless more or fewer are asked for, up to 17. Within 0.001 of 0 or 1 they have an exponent.
