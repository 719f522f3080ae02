# Reviews

## 2027-01-08, at 78c12bd
I found no wrong answer and no panic. There's one bug of speed.

### What I tried
Each trial was a built program that imports the package. The machine took two to three times as long as README.md's packing times.
- A separate model in Python agreed on 14,400 turns in place, 2,000 canonical forms with their orientations and symmetries, about 1,000 lists of placements, and about 2,000 puzzles, with both lists of packings, with and without a limit. They had Text labels and markings, random groups of turns, empty shapes, repeated pieces, cells at the edge of the range, and tests that depend on position or on which side comes first.
- A million cells, with and without huge gaps, were turned in place and back by all 48 turns.
- I asked for one packing of each of about 1,900 puzzles, most of them cut from a known answer. For some slow ones, I changed the order of the pieces, their labels, and how the tray lies.
- slow/importer.sh passes.

### Bug: one packing of a small, easy puzzle can take over five minutes, depending on the order of the pieces
Each call is `tray.packings(pieces, squares, (_, _) => true, (_, _) => true, limit: 1)`. Each shape is a rectangle with no markings and its low corner at the origin, given as x by y.

| Tray | Pieces, in order | Labels | What it did | With the list reversed |
|-|-|-|-|-|
| 6 by 8 | 15 of 1 by 2, then 2 of 3 by 3 | Each piece's index | No answer in 300 s, when I stopped it. Nor had `distinct_packings`. | A packing in 1 ms |
| 13 by 9 | 21 of 1 by 1, then 14 of 2 by 2, then 5 of 2 by 4 | All the same | No answer in 300 s | A packing in 4 ms |

The right answer is one packing, within seconds, since both can be solved at a glance. In the first, the squares go side by side and the dominoes fill the 6 by 5 that's left. In the second, the larger pieces fill 12 by 8, and the single squares go along two edges. README.md warns that packing is a hard problem, but these aren't hard puzzles, and listing a kit from its smallest piece is natural. Of 500 random lists of plain bricks that fill a tray with sides of 8 to 13, 10 took over 5 s, and 486 took under 1 s.

### For the owner to decide
README.md or NOTES.md names each of these, and I saw each one.
- **Should `distinct_packings` need gigabytes for one large piece?** One square of 100 by 100 in a tray of 200 by 200 has 2,551 distinct packings under `squares`. They took 90 s and 5.3 GB.
- **Should a limit make a large container cheap?** With `limit: 1`, the seven Soma pieces in a box with sides of 64 took 18 s and 3.1 GB, and 45,000 dominoes in 300 by 300 took 157 s.
- **Should a turn in place go the other half cell at the edge of the range?** A quarter turn about z fails for a domino at (10^18, 0) and (10^18, 1), but works for one at x = -10^18. This is NOTES.md's open question. I'd leave it, since going the other way would let a shape drift.

## 2027-01-08, at 8aed5b2 (second review)
I found no wrong answer and no panic. There are two more bugs of speed. In both, the pieces are all identical, so no order of the pieces helps, as it does in the bug above.

### What I tried
Each trial was a built program that imports the package, with up to four running at once.
- On 1,000 random pairs of shapes, ten other types of label and marking gave the same symmetries, placements and distinct packings as Ints, and the same canonical forms if they have an order. They included Decimal, i128, Frozen, Box, optionals, records and variants that hold values.
- `poses_onto` and its poses' inverses moved 1,000 shapes between opposite corners of the range. Cells spaced by powers of two, up to 2^55, didn't slow placements or packings.
- The published counts agree for the pentominoes in 3 by 20, in 8 by 8 without its center, in 2 by 3 by 10 and in 2 by 5 by 6, and for the Slothouber-Graatsma cube.
- I asked for one packing of each of about 1,200 puzzles: trays with holes, doorways, separate parts or spare room, jigsaws, and colors that mustn't touch.
- `stet release` passes.

Each call below is `tray.packings(pieces, squares, (_, _) => true, (_, _) => true, limit: 1)`, with one label and no markings, unless it says otherwise. Sizes are x by y.

### Bug: filling a U-shaped tray with dominoes takes over five minutes, depending on how the tray lies
- **Input.** The pieces are 83 dominoes. The tray is two rooms of 9 by 9, joined at one side by a passage of 2 by 2: `List.filled_by(180, i => Point(i % 9, i / 9)).filter(p => p.x < 2 or p.y < 9 or p.y > 10)`.
- **The right answer** is one packing, within seconds. Three dominoes cover the passage and one corner of each room, and the rest go in rows.
- **What it did.** It had no answer in 300 s, when I stopped it, nor had `distinct_packings` in 120 s. After a quarter turn of the tray, it took under 1 ms, and that packing fills the first tray when it's turned back. Six of the tray's eight turns and mirrors are that quick.
- **A smaller case.** With rooms of 7 by 7 and 51 dominoes, it took 7 s, or under 1 ms when turned.

### Bug: a small part of a tray that can't be filled takes over five minutes to rule out, depending on which side it's on
- **Input.** The pieces are 39 bent ones of three squares. The tray is 9 by 12 with its low corner at (0, 0), and a separate 3 by 3 with its low corner at (20, 0).
- **The right answer** is no packings, within seconds. Every cell has to be filled, and bent pieces can't fill 3 by 3, as the package says in under 1 ms of that part alone.
- **What it did.** It had no answer in 300 s. With the small part at (-20, 0), it gave none in under 1 ms.

### For the owner to decide
README.md promises no time for these, and warns that packing is hard.
- **Should `positions` be quick for a large piece?** A square of 1,000 by 1,000 took 69 s to get its one position in a tray of the same size. One of 200 by 200 took 133 s in 400 by 400. A block with sides of 20 and 24 orientations took 100 s in a box with sides of 40. README.md gives no sizes for `positions`.
- **Should a jigsaw be quick?** One of 20 by 20 single squares took 72 s. Each inner edge had a marking of its own, and `fits` asked for equal markings that aren't blank. It took 2 s when `suits` also kept the blank edges on the border.
- **Should the search see that a chessboard without two opposite corners can't be filled with dominoes?** It took 0.8 s for 8 by 8, and had no answer in 290 s for 10 by 10. I'd leave it, since general searches are known to be slow at this.
