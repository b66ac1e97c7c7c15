# Notes

## Open questions
- **Does "repeated over many years" mean at least once, or every year?** Both are offered, under names that say which.
- **What is a possible event's chance when it's too small even for the exponent?** Its lower bound is 0, and its upper bound is the smallest probability above 0. So the bounds still hold, and only an upper bound of 0 means "impossible".
- **How can "at least several" take any number of events without allocating?** Its working space grows with the question. So it uses the stack as far as that's safe, and past that the caller lends it space, which can be used again.

## Rules that must always hold
1. The true chance is always between the bounds that I'm given, including when they're printed or turned into floats.
2. An event that can happen is never reported as impossible, and one that can fail to happen is never reported as certain.
3. Taking the complement twice gives me back identical bits.
4. Two designs are ranked only when their bounds don't overlap.
5. A tiny risk keeps its digits, whether I state it as a chance of failing or as a chance of holding.
6. Combining events never allocates.

## Other rules
- Bounds that only touch count as overlapping, so two equal chances aren't ranked.
- In 0 years, "at least once" is impossible and "every time" is certain. At least 0 events is certain, and more than there are is impossible. A negative count is the caller's mistake, and panics.
- `parse` ignores surrounding spaces, and accepts a sign and either `e` or `E`. A negative zero is 0, there and in `from_float`. `ratio` with a total of 0 fails as not a number, and otherwise a negative count or total is out of range.
- Bounds are written with six significant digits of the smaller side unless more or fewer are asked for, up to 17. Within 0.001 of 0 or 1 they have an exponent.
