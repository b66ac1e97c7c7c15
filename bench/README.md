# Measured times
These were measured on one core of a busy Xeon server. To measure your own, build a program with optimizations and run it, as in `stet build bench/systems.stet -o tmp/systems && tmp/systems` from the package's folder.

## Combining events
These are from bench/main.stet, for both bounds together.

| Operation | Time |
|-|-|
| `both`, `either`, `rank` | 20 to 60 ns |
| 100 years, and 2^63 - 1 years | 0.3 µs and 3 µs |
| At least 3 of 5, and 50 of 100 | 0.4 µs and 0.1 ms |
| At least 10 of a million, and 10,000 of 20,000 | 0.5 s and 4 s |

Picking the safest of a million designs takes about 10 ms, in test/million_designs.stet.

## Questions about systems
In these timings a gate fails if it jams, or if it has no power. They're from bench/systems.stet and test/slow_questions.stet.

| Question | A gate has no power if | Shared | Time |
|-|-|-|-|
| All of 3 gates, with 1,000 cables, and a million | Any cable fails | 1 | 0.1 ms and 0.1 s |
| At least 200 of 400 gates, and 5,000 of 10,000 | Its one supply fails | 20 | 3 ms and 2 s |
| At least 3 of 1,000 gates | Its one supply and its own backup both fail | 20 | 1 ms |
| At least 200 of 400 gates, or else the first supply | Its one supply fails | 12 | 4 s |
| At least 3 of 16 gates | Both supplies beside it in a ring fail | 16 | 0.1 s |
| At least 3 of 20 gates, with or without a chain of a million parts above them | Both supplies beside it in a ring fail | 20 | 1 to 2 s |
| At least 3 of 1,000 gates | Both supplies beside it in a ring fail | 20 | 8 to 15 s |
| At least 500 of 1,000 gates | Both supplies beside it in a ring fail | 10 | 5 to 10 s |
| At least 120 of 200 gates, or else any two neighbors in a ring of 18 other supplies | Its one supply fails | 2 and 18 | 0.1 s |
| Each of 90,000 dams in one system, which need 2 of 6 gates in a flood | Its dam's mains and generator both fail | 1 in each | 0.4 s in all |
