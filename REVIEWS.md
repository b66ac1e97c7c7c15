# Reviews

## 2027-01-08, at cebebcb
I found one bug, which is about speed. I saw no wrong answer, and no panic on allowed input.

### What I tried
All of it went through a separate program that adds the package, and was checked against Python's exact fractions or 80-digit decimals.
- 24,000 questions about 6,000 random systems of up to 10 events, with ranges, complements, repeated members and empty parts. Every answer enclosed the truth, and was impossible or certain exactly when it should be. All kept 17 digits, apart from 9 of the kind in point 1 below.
- Systems of 2,500 gates with known answers, which kept 15 digits. Empty and Unicode names. One workspace for 3,000 systems, with new chances and refused changes between questions.
- 3,000 random cases each of `parse`, `ratio`, `both`, `either`, `at_least` and the calls over years, and 20,000 of `to_decimals` and `to_floats`. Also 3 million digits, 2^63 - 1 years, the smallest probability and the edge of `at_least`'s stack.
- `safest` on 5,000 lists full of ties and ranges, asked both ways, and on a million designs (3 to 6 ms).
- README.md's three examples, which print what they show.

### Bug: a system of a few hundred gates can take minutes
**Input.** There are 20 supplies and 400 gates, so it's within the limit on shared events. A gate fails if it jams or its own supply is out.
- Events `s0` to `s19` have the chance 1e-3, and `j0` to `j399` have 1e-4.
- For each i from 0 to 399, `add_any("g{i}", ["j{i}", "s{i % 20}"])`.
- `add_at_least("t", 200, gates)` over all 400, and then `chance_of("t", edit workspace)`.

**The right answer** is 1.83083311e-25, in seconds at most. A sum over how many supplies are out gives it in 13 ms in Python. The ticket for systems sets no time for this size, but README.md only warns of slowness with "thousands of gates".

**What it did.** An optimized build gave the right bounds after 309 s. Half of 200 gates took 94 s, and half of 100 took 26 s.

Two other systems on those 20 supplies were slow too. In both, a gate fails if it jams, or if its supply and a backup of its own (1e-2) both fail.
- At least 3 of 1,000 gates took 80 s. README.md's table has 8 to 13 s for that question, without saying that it depends on the wiring. The benchmark's wiring took 6 s here.
- Any of 2,000 gates took 60 s. The same question took 0.65 s when it was declared as any of 20 parts, one for each supply's gates.

### For the owner to decide
README.md or NOTES.md allows each of these, but they could hurt a user.
1. **The order of declarations can decide whether a design is picked.** Let `large` be the range from 0.1 to 0.9, and let `x` and `y` be 1e-6. The dam fails on `large` and `x`, on the complement of `large` and `y`, or on `x` and `y`. That's 1e-6 wherever `large` lies. With `large` declared first the answer is [9.99999e-7, 1.00001e-6], and `safest` picks it over a design of 1.5e-6. With it declared last the answer is [2e-7, 1.8e-6], and `safest` fails with `:overlapping`. README.md allows widening by the range's width, 0.8, which says nothing about a tiny risk, and it doesn't mention the order.
2. **A tie leaves a report with no design.** `safest` fails with `:overlapping` on 1e-6, 1e-6 and 1e-3, and on two designs that can't fail. It doesn't say which ones tied, so the caller is back to writing a loop. This is the open question in NOTES.md.
3. **A shared range hides a design that's always safer.** Power is out with 1e-5 to 1e-3, and each gate jams with 1e-2. One design fails if the power is out or both of its gates jam, and another if it's out or all three of its gates do. The second is safer whatever the power's chance is, but `safest` fails with `:overlapping`.
4. **Separate dams use up one limit.** Take 21 of README.md's two-gate dams, each with its own power supply. Asking whether any of them fails is refused for 21 shared events, though the dams share nothing with each other. With 20 it takes 54 ms.
5. **Using an event twice outside a system understates the risk, with no warning.** For a power supply of 1e-4, `power.both(power)` is tight around 1e-8. README.md says so in bold.

## 2027-01-08, a second look, at 5883a64
I found two more bugs, both about speed. I saw no wrong answer, and no panic. The code hasn't changed since the review above, so its bug and its five points still stand.

### What I tried
I looked where that review didn't, through separate programs that add the package. Times are from optimized builds.
- 400 random systems of 170 to 730 names, with 10 to 20 shared events and parts, ranges and complements, against a sum in C over every outcome of what's shared. None was refused. Each bound was the least or greatest answer to 14 digits, apart from the widening that README.md allows. In 181 of them the upper bound was just 0 or 1.
- 300 parts of up to 300 unshared events, with ranges that cross a half or reach 0 or 1. They agreed with `at_least` to 14 digits.
- Reading and writing decimals whose exponents have 3 to 18 digits, which lose no more than README.md says. Text that only resembles a chance, such as `1-3`, `1e-3%` and `1e-3-1e-2`, is refused. 3,000 tiny risks over enough years to make them large kept 15 digits.
- Changing a copy of a system, asking from 200 tasks, saving bounds as words and reading them back, and `stet release` of a caller.
- A caller built for JavaScript and a native one, which gave the same bits, decimals and floats on 3,000 random inputs.
- The times for one system declared in two orders, and for many questions about one system.

### Bug 1: the order of two declarations turns 0.4 s into 219 s
**Input.** A spillway's 200 gates use 2 supplies, and a small ring uses 18 others, so there are 20 shared events.
1. Declare the events `s0` to `s17`, and then `mains` and `generator`, each with 1e-3.
2. For each i from 0 to 199, declare `j{i}` with 1e-2, and `g{i}` as any of `j{i}` and its supply. That's `mains` if i is even, and `generator` if it's odd.
3. `spillway` is at least 120 of the 200 gates.
4. For each i from 0 to 17, `d{i}` is all of `s{i}` and `s{(i + 1) % 18}`. `ring` is any of those.
5. `t` is any of `spillway` and `ring`. Ask for `t`.

**The right answer** is 1.8981865252e-5, by exact fractions, in under a second. The package itself takes 0.37 s if `mains` and `generator` are declared before `s0`, and that's the same system.

**What it did.** It gave the right bounds after 219 s. With 60 of 100 gates it took 54 s, against 0.36 s. Unlike in the bug above, the gates use only two of the shared events. README.md doesn't say that the order matters, so a user wouldn't know to try another.

### Bug 2: asking about each dam of a large inventory takes minutes
**Input.** One system holds 90,000 separate dams, about as many as a large country has, declared one after another. Each is the demo's "2 of 6 gates" design, with 19 names of its own and one shared part. Make one workspace, and ask for each dam's "it's overtopped".

**The right answer** is about 2e-8 for each, in a second or so altogether. Each question reaches only 19 names. With a new system for each dam, declaring and asking them all takes 1.0 s.

**What it did.** It gave the right bounds, but the questions took 153 s. They took 17 s for 30,000 dams, and 2.4 s for 10,000. Asking about the first dam takes 4 µs, and the same question about the last takes 3.5 ms. NOTES.md lets a question's *space* cover what it doesn't reach, but nothing says that its time does. README.md says, of the limit on shared events, that "whatever the question doesn't reach doesn't count".

### For the owner to decide
The tickets set no time for either size. I count both as bugs because the package gives the same answers in about a second when they're declared another way.
