# Reviews

## 2027-01-08, at 78c12bd
I found no wrong answer and no panic. There's one bug of speed.

### What I tried
Each trial was a built program that imports the package. The machine took two to three times as long as README.md's packing times.
- A separate model in Python agreed on 14,400 turns in place, 2,000 canonical forms with their orientations and symmetries, about 1,000 lists of placements, and about 2,000 puzzles, with both lists of packings, with and without a limit. They had Text labels and markings, random groups of turns, empty shapes, repeated pieces, cells at the edge of the range, and tests that depend on position or on which side comes first.
- A million cells, with and without huge gaps, were turned in place and back by all 48 turns.
- I asked for one packing of each of about 1,900 puzzles, most of them cut from a known answer. For some slow ones, I changed the order of the pieces, their labels, and how the tray lies.
- slow/importer.sh passes.

### Bug: one packing of a small, easy puzzle can take over five minutes, depending on the order of the pieces
Each call is `tray.packings(pieces, squares, (_, _) => true, (_, _) => true, limit: 1)`. Each shape is a rectangle with no markings and its low corner at the origin, given as x by y.

| Tray | Pieces, in order | Labels | What it did | With the list reversed |
|-|-|-|-|-|
| 6 by 8 | 15 of 1 by 2, then 2 of 3 by 3 | Each piece's index | No answer in 300 s, when I stopped it. Nor had `distinct_packings`. | A packing in 1 ms |
| 13 by 9 | 21 of 1 by 1, then 14 of 2 by 2, then 5 of 2 by 4 | All the same | No answer in 300 s | A packing in 4 ms |

The right answer is one packing, within seconds, since both can be solved at a glance. In the first, the squares go side by side and the dominoes fill the 6 by 5 that's left. In the second, the larger pieces fill 12 by 8, and the single squares go along two edges. README.md warns that packing is a hard problem, but these aren't hard puzzles, and listing a kit from its smallest piece is natural. Of 500 random lists of plain bricks that fill a tray with sides of 8 to 13, 10 took over 5 s, and 486 took under 1 s.

### For the owner to decide
README.md or NOTES.md names each of these, and I saw each one.
- **Should `distinct_packings` need gigabytes for one large piece?** One square of 100 by 100 in a tray of 200 by 200 has 2,551 distinct packings under `squares`. They took 90 s and 5.3 GB.
- **Should a limit make a large container cheap?** With `limit: 1`, the seven Soma pieces in a box with sides of 64 took 18 s and 3.1 GB, and 45,000 dominoes in 300 by 300 took 157 s.
- **Should a turn in place go the other half cell at the edge of the range?** A quarter turn about z fails for a domino at (10^18, 0) and (10^18, 1), but works for one at x = -10^18. This is NOTES.md's open question. I'd leave it, since going the other way would let a shape drift.
