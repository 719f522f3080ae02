# orientations
Exact quarter turns and mirrors for shapes made of labeled squares or cubes, for building kits, block editors and packing puzzles. It gives a shape's canonical form, its distinct orientations and its symmetries, and lists every way that two shapes can meet, or that pieces can be packed into a tray or a box. There's no floating point.

Add it to a Stet project with `stet add DIR blocks/orientations`, where DIR is this folder.

```stet
import blocks/orientations { Cell, Marks, Point, Shape, cubes, squares, squares_with_mirrors }

test "S and Z are the same tile only if mirrors are allowed" {
  s = Shape<(), ()>.filled([Point(0, 0), Point(1, 0), Point(1, 1), Point(2, 1)], ())
  z = Shape<(), ()>.filled([Point(0, 1), Point(1, 1), Point(1, 0), Point(2, 0)], ())
  expect s.canonical(squares) != z.canonical(squares)
  expect s.canonical(squares_with_mirrors) == z.canonical(squares_with_mirrors)
  expect s.orientations(squares).size == 2 and s.symmetries(squares).size == 2
}

type Plug = stud | socket
type Part = Shape<Text, Plug>

test "a lamp is turned so that its socket meets the stud" {
  base = Part.new([Cell { at: Point(0, 0, 0), label: "base", marks: Marks { up: :stud } }])
  lamp = Part.new([Cell { at: Point(0, 0, 0), label: "lamp", marks: Marks { east: :socket } }])
  poses =
    base.placements(lamp, cubes, (ours, theirs) => ours.mark == :stud and theirs.mark == :socket)
  expect poses.size == 1

  built = base.joined(lamp.moved(poses[0]))
  expect built.get(Point(0, 0, 1))?.marks == Marks { down: :socket }
}
```
demo/main.stet is a whole program. It draws a tile's orientations, and finds the 46 ways to snap two toy bricks together.

## Shapes
A `Shape<Label, Mark>` is a set of cells. Each has a position, a label, and an optional marking on each of its faces: `east` and `west` (+x and -x), `north` and `south` (y), and `up` and `down` (z). You choose both types, and can use `()` for one that you don't need. A `Pose` is a turn about the origin, and then a shift.

| Call | What it returns |
|-|-|
| `Shape.new(cells)`, `Shape.filled(points, label)` | A shape. It fails if two cells share a position. |
| `moved(pose)` | The shape turned and shifted, with its labels and markings |
| `turned_in_place(turn)`, `pose_in_place(turn)` | The shape turned where it stands, or the pose that takes it there |
| `oriented(turn)` | The shape turned, with the low corner of its bounds at the origin |
| `canonical(moves)`, `canonical_pose(moves)` | The one orientation that stands for the shape, or a pose that takes it there |
| `orientations(moves)` | Each distinct orientation, as a `shape` and a `pose` |
| `symmetries(moves)` | The poses that leave the shape as it is |
| `poses_onto(other, moves)` | The poses that make it identical to another shape |
| `placements(piece, moves, fits)` | The poses in which `piece` touches it, doesn't overlap it, and passes `fits` at every contact |
| `contacts(other)`, `overlaps(other)`, `joined(other)` | Where two shapes touch, whether they overlap, or both as one shape |
| `relabeled(new_label, new_mark)` | The shape with other labels and markings |
| `cells`, `get(point)`, `has(point)`, `bounds()` | What's in it |

`fits` gets the fixed shape's `Side` and then the piece's, each with its `at`, `face`, `label` and `mark`. It's asked about blank faces too. For a rule about a whole placement, such as "at least two studs", filter the poses by their `contacts`.

A canonical form needs labels and markings that have `<`. A variant doesn't, so write `shape.relabeled(label => label, plug => Int(plug)).canonical(cubes)`.

## Turns
Make a `Turn` with `Turn.identity()`, `Turn.about(axis, quarters)` or `Turn.mirror(axis)`. Compose and invert with `a.then(b)` and `a.inverse()`, and apply one with `point` or `face`. These are the `moves` that you can allow, and `moves.turns` lists their turns.

| Moves | Turns |
|-|-|
| `cubes`, `cubes_with_mirrors` | 24, 48 |
| `squares`, `squares_with_mirrors` | 4, 8. Squares lie at z = 0, and meet only at their edges. |
| `Moves.generated_by(grid, turns)` | Any other group. `Moves.generated_by(:cubes, [Turn.about(:z)])` keeps bricks upright. |

## Turning in place
`turned_in_place` takes any of the 48 turns, and keeps the shape's middle, the center of its bounds, where it was. To move other things along with the shape, use `pose_in_place`.

```stet
import blocks/orientations { Point, Shape, Turn }

test "a bar turns about its middle, and takes a handle along" {
  bar = Shape<(), ()>.filled([Point(10, 20), Point(11, 20), Point(12, 20)], ())
  expect bar.turned_in_place(Turn.about(:z))
    == Shape<(), ()>.filled([Point(11, 19), Point(11, 20), Point(11, 21)], ())

  handle = Point(13, 20)
  expect bar.pose_in_place(Turn.about(:z)).point(handle) == Point(11, 22)
}
```

- If the cells would fall between grid positions along an axis, the middle moves half a cell along it. The way is chosen so that the middle still rounds down to the same position. So a domino at (0, 0) and (1, 0) covers (0, 0) however it's turned.
- A shape never drifts. Four quarter turns about an axis, or a turn and its inverse, put it back where it began.
- `turned_in_place` fails with `:out_of_range` if a cell would be out of range, even if half a cell the other way would have fit. `pose_in_place` never fails.
- A shape with no cells stays empty, and its pose has no shift.

## Packing
A container is any shape, whose cells are the room to fill. It may have holes or separate parts. This solves the Soma cube:

```stet
import blocks/orientations { Point, Shape, cubes, cubes_with_mirrors }

fn block(points: [Point]) -> Shape<(), ()> { Shape<(), ()>.filled(points, ()) }

test "the Soma cube has 240 solutions" {
  box = block(List.filled_by(27, i => Point(i % 3, i / 3 % 3, i / 9)))

  // Each other piece is the bent one with a fourth cube.
  bent = block([Point(0, 0), Point(1, 0), Point(0, 1)])
  fourth = [Point(2, 0), Point(-1, 0), Point(1, -1), Point(0, 0, 1), Point(1, 0, 1), Point(0, 1, 1)]
  pieces = fourth.map(at => bent.joined(block([at]))) + [bent]

  // The pieces can only be rotated, but a solution and its mirror image count as one.
  solutions =
    box.distinct_packings(pieces, cubes, cubes_with_mirrors, (_, _) => true, (_, _) => true)
  expect solutions.size == 240

  var built = block([])
  for i, pose in solutions[0] { built = built.joined(pieces[i].moved(pose)) }
  expect built == box
}
```

| Call on a container | What it returns |
|-|-|
| `positions(piece, moves, suits)` | The poses that put every cell of `piece` on a cell of the container, and pass `suits` there |
| `packings(pieces, moves, suits, fits, limit)` | The ways to put every piece in one of its positions, with no overlap, so that each contact between two pieces passes `fits` both ways round. Each has one pose for each piece, as it was given. |
| `distinct_packings(pieces, moves, compared_by, suits, fits, limit)` | One packing from each family. Two are in the same family if one of the container's `symmetries(compared_by)` takes one's placed pieces onto the other's, with their labels and markings. |

- `suits` gets the container's `Cell`, and then the piece's as it would be after the move.
- Cells may stay empty, pieces needn't touch, and the container makes no contacts.
- Poses that leave a piece identical count as one, and so do packings that leave the same set of placed pieces. To tell two identical pieces apart, give them different labels.
- `limit` is optional. With `limit: 5`, you get the first five of the whole list, and the search stops there. The order is the same on every run, but may change in a later version.
- These calls fail only with `:not_flat`, if some of the moves are for squares, and the container or a piece isn't at z = 0.

## Sizes
A cell can be up to 10^18 from the origin and from its shape's other cells, along each axis. A call that would put one farther fails. Arithmetic on bare Points and Poses panics if it overflows, as an Int's does. So does a coordinate that's the lowest Int, which has no mirror image.

No call searches empty space. `canonical` sorts the cells once for each turn, which took 2 s for a million cells. `pose_in_place` makes one pass over the cells, and `turned_in_place` also sorts them once, which took 0.2 s for a million.

`placements` is meant for shapes of up to a few thousand cells each. It looks at each pair of cells, and each pair of uncovered faces, in each orientation of the piece. So thin or scattered shapes take longer than solid ones. It holds all of those orientations at once, so make the smaller shape the piece. For one orientation at a time, it also holds each shift at which some contact passes `fits`, even if another contact rules it out. These were measured with 24 orientations:

| Shapes | What fits | Placements | Time | Memory |
|-|-|-|-|-|
| Blocks of 1,000 and 9 cells | Anything | 5,520 | 3 ms | Under 15 MB |
| Two blocks of 1,000 | Anything | 51,984 | 0.3 s | Under 15 MB |
| Two blocks of 8,000 | Anything | 219,024 | 18 s | 30 MB |
| Two rods of 1,000 | Anything | 32 million | 13 s | 1.1 GB |
| Two rods of 8,000 | One face of each | 3 | 60 s | 23 MB |
| Two strips of 2 by 4,000 | One row of faces on each | 8,001 | 90 s | 1.6 GB |

`positions` tries each orientation of the piece at each cell of the container, and soon drops a place where it sticks out. A square of 1,000 by 1,000 took 1 s in a tray of the same size.

Both lists of packings first find and hold every position of every different piece, even with a limit. `distinct_packings` makes the same search as `packings`. It also holds the orientations of each piece, and a few numbers for each placed piece that it meets. These were measured with tests that accept everything, on a machine about half as fast as the one above:

| Puzzle | Packings | Time | Memory | Distinct, with mirrors | Time | Memory |
|-|-|-|-|-|-|-|
| The Soma cube | 11,520 | 0.7 s | 4 MB | 240 | 0.8 s | 3 MB |
| The 12 pentominoes in 6 by 10, or 10 by 6, with mirrors | 9,356 | 30 s | 5 MB | 2,339 | 30 s | 3 MB |
| 28 dominoes in 7 by 8 | 1,292,697 | 4 s | 1.4 GB | 324,617 | 6 s | 350 MB |
| One domino in 1,000 by 1,000 | 1,998,000 | 1 s | 560 MB | 250,000 | 6 s | 1.2 GB |
| Two squares of 30 by 30 in 64 by 64 | 36,300 | 1 s | 17 MB | 4,599 | 1 s | 13 MB |
| One square of 50 by 50 in 100 by 100 | 2,601 | 0.5 s | 85 MB | 351 | 0.5 s | 85 MB |
| One square of 100 by 100 in 200 by 200 | 10,201 | 10 s | 1.3 GB | 1,326 | 10 s | 1.3 GB |

Until it has a first packing, the search also tries fresh starts, with other pieces first and in other parts of the container. So the order of the pieces, and how the container lies, seldom matter. With `limit: 1`, nearly all of 6,000 kits of bricks cut from trays with sides of 8 to 13 took under 0.1 s. So did rooms joined by passages and filled with dominoes, and trays with a small part that can't be filled. The slowest took 0.5 s.

### What can be slow
No search is quick on every puzzle, so even one packing can take very long to find or to rule out. To give up after a while, make the call inside `tasks.isolated`, with a limit on its time or memory.

| Puzzle | What it takes | What you can do |
|-|-|-|
| One that's impossible for a reason such as coloring | Dominoes on a chessboard without two opposite corners take 1 s to rule out. On 10 by 10, expect no answer. | Check such a rule yourself first. Here, count the black and white cells. |
| A jigsaw of hundreds of pieces | Seconds to minutes or more | Have `suits` refuse what you know is wrong, such as a blank edge that isn't on the border. |
| A huge container, even with a limit | The Soma pieces in a box with sides of 64 took 14 s and 3 GB. | Pass just a part of the container that's large enough. |
| Thousands of pieces | Time grows with the square of their number. 5,000 dominoes took 1.5 s, and 45,000 take minutes. | Fill the container a part at a time. |
| A large piece with very many positions | Each position costs time for each cell of the piece, and memory too in a packing. `positions` took two minutes for 200 by 200 in 400 by 400. | Use larger cells, or trim the container to where the piece may go. |
| Many pieces that differ only in their labels | Each dead end is tried with each of them. Ruling out 39 bent pieces for a separate 3 by 3 took 1 s and not 4 ms, and a larger part takes far longer. | If your tests don't read the labels, give those pieces one label. You still get a pose for each. |
| More than one packing | Fresh starts only help with the first, so a later one can take much longer. | Use `limit: 1` if one will do. |

## What's proved
Placements and positions count as one here if they leave the piece identical, and packings do if they leave the same set of placed pieces.

- **Turns.** Two turns in a row move every point and face as their composition does, and an inverse undoes its turn. The same holds of poses, and composing two can't overflow if some cell is in range before, between and after them. `about` turns counterclockwise, `mirror` reverses one axis, and `is_mirrored` says whether a turn makes a mirror image.
- **Moves.** Every `Moves` is a group: combining or undoing its turns gives another of them. The identity is first, no turn is listed twice, and moves for squares never stand them on edge. `generated_by` gives the smallest group that has your turns. The four standard `Moves` have the right grid, and just their 24, 48, 4 or 8 turns.
- **Building.** `new`, `filled` and `joined` keep every cell, with its label and markings. They fail just when two cells share a position, or a cell is too far from the origin or from another cell. If `new` or `joined` reports an overlap, it names such a position. `relabeled` replaces each label and marking in its place. `get` and `has` find a cell just where there is one, and `bounds` is the smallest box that holds them all.
- **Moving.** Moving a shape loses and adds no cell. Each label stays with its cell, and each marking with its face. It fails just when a cell would be out of range.
- **Turning in place.** `pose_in_place` has your turn, and no shift for an empty shape. `turned_in_place` gives the shape moved by that pose, and fails just when a cell would be out of range. The shape's middle moves by at most half a cell along each axis, and not at all where the grid allows. Rounded down, the middle is the same before and after. Two turns in a row that both succeed have the same pose and result as their composition, and a turn's inverse always puts the shape back.
- **Canonical forms.** Two shapes share one exactly when an allowed turn and a shift make them identical, and `canonical_pose` leads to it. It's the least orientation in the order that NOTES.md gives, so saved forms stay valid as long as your labels and markings keep their order.
- **Symmetry.** `orientations` lists each orientation once, and `symmetries` each allowed pose that changes nothing. Both start with the identity, and their sizes multiply to the number of allowed turns. `poses_onto` lists each allowed pose that makes two shapes identical. For an empty shape, which any shift suits, those two list one pose for each turn.
- **Contacts.** `contacts` lists each pair of faces that are pressed together once, and nothing else. `overlaps` is true just when two cells share a position.
- **Placements.** Each pose that `placements` returns is allowed, touches, doesn't overlap, and passes your face test at all contacts. Every such placement is listed exactly once. It fails just when squares aren't at z = 0, or when such a placement is out of range.
- **Positions.** Each pose that `positions` returns is allowed, and puts every cell of the piece on a cell of the container that passes your cell test. Every such position is listed exactly once.
- **Packings.** Each packing that `packings` or `distinct_packings` lists has an allowed pose for each piece, which puts it in one of its positions. No two pieces overlap, and each contact between two passes your face test both ways round. `packings` lists no set of placed pieces twice, and leaves none out unless it has reached the limit. Neither list is longer than its limit. Both lists, and `positions`, fail just when squares aren't at z = 0.
- **Distinct packings.** `distinct_packings` never lists two packings from one family, and leaves no family out unless it has reached the limit.
- **No panics.** The calls on shapes and containers in the tables above, and `generated_by`, always end and never panic, if the same is true of the functions that you pass them.

Where the proofs stop:
- The proofs about shapes are checked for Int labels and markings, with any face test, cell test or relabeling that has no effects, and for the calls in the demo and the scripts in test/. They aren't checked for every type. If a claim of yours relies on one, your `stet prove` checks it for your types. slow/importer.sh does that for `()`, Text and a variant, so run it after changing a proof.
- Nothing is proved about how much time or memory a call needs, and the proofs assume that neither runs out.
- The proofs take the claims of Stet's standard library as given.
- Other arithmetic on bare Points and Poses is checked for overflow at run time. What's proved of it covers the calls that return.

These are only tested:
- That `placements` needs little memory for thin or scattered shapes, if few contacts fit.
- That `positions` is quick for a piece as large as its container, and that a large piece's distinct packings need at most twice the memory of all its packings.
- That easy puzzles get their first packing, or none, within two seconds: kits of bricks in any order, rooms with dominoes however they lie, and trays with a small part that can't be filled.
- That a limit gives the start of the unlimited list of packings, and that a distinct packing is the first of its family.
- That the search stops at its limit, and doesn't start if the pieces have too many cells.
- What an argument means if you leave it out: that `Turn.about(axis)` is one quarter turn, `Point(x, y)` is at z = 0, and no `limit` gives the whole list.
- That the range is 10^18. The proofs use whatever `max_distance` is.
- Other types of label and marking, and the text of turns, points and failures.

The tests also compare the package with a slow model, with canonical forms that are written out, and with the published counts of polyominoes, polycubes and packings. test/large.stet checks the answers for a million cells, and for the placements of two blocks of 1,000, and that the positions of a square of 1,000 by 1,000 take under ten seconds. test/puzzles.stet counts the pentominoes' packings of 4 by 15, and checks that 5 packings of 50 dominoes take under a second. slow/pentominoes.sh checks that a built program makes each list for 6 by 10, either way round, in under a minute. `stet test` doesn't run that one, so run it after changing the search. No test checks the megabytes above, or the times more closely.
