# orientations
This Stet package turns and mirrors shapes made of labeled squares or cubes, exactly and without floating point. It's for building kits, block editors and packing puzzles. It tells you whether two shapes are the same after a turn, and lists a shape's distinct orientations, the ways that two shapes can meet, and the ways that pieces can be packed into a tray or a box.

## Getting started
In your project, run `stet add DIR blocks/orientations`, where DIR is this folder. Then save this program as src/main.stet, and run it with `stet run src/main.stet`.

```stet
import blocks/orientations { Cell, Marks, Point, Shape, cubes, squares, squares_with_mirrors }

type Tile = Shape<(), ()>
type Plug = stud | socket
type Part = Shape<Text, Plug>

fn main() {
  // Two shapes have the same canonical form if an allowed turn and a shift make them identical.
  s = Tile.filled([Point(0, 0), Point(1, 0), Point(1, 1), Point(2, 1)], ())
  z = Tile.filled([Point(0, 1), Point(1, 1), Point(1, 0), Point(2, 0)], ())
  Console.print("S has {s.orientations(squares).size} orientations.")
  for moves in [squares, squares_with_mirrors] {
    is_same = s.canonical(moves) == z.canonical(moves)
    Console.print("With {moves.turns.size} turns, S is Z: {is_same}")
  }

  // Your face test says which faces may touch. Here the lamp's socket has to meet the stud.
  base = Part.new([Cell { at: Point(0, 0, 0), label: "base", marks: Marks { up: :stud } }])
  lamp = Part.new([Cell { at: Point(5, 5, 5), label: "lamp", marks: Marks { east: :socket } }])
  poses =
    base.placements(lamp, cubes, (ours, theirs) => ours.mark == :stud and theirs.mark == :socket)
  placed = lamp.moved(poses[0])
  Console.print("The lamp fits in {poses.size} way, at {placed.cells[0].at}.")
}
```

It prints:

```text
S has 2 orientations.
With 4 turns, S is Z: false
With 8 turns, S is Z: true
The lamp fits in 1 way, at (0, 0, 1).
```

## Shapes
A `Shape<Label, Mark>` is a set of cells. Each has a position, a label, and an optional marking on each of its faces: `east` and `west` (+x and -x), `north` and `south` (y), and `up` and `down` (z). You choose both types, and can use `()` for one that you don't need. A `Pose` is a turn about the origin, and then a shift.

| Call | What it returns |
|-|-|
| `Shape.new(cells)`, `Shape.filled(points, label)` | A shape. It fails if two cells share a position. |
| `moved(pose)` | The shape turned and shifted, with its labels and markings |
| `turned_in_place(turn)`, `pose_in_place(turn)` | The shape turned where it stands, or the pose that takes it there |
| `oriented(turn)` | The shape turned, with the low corner of its bounds at the origin |
| `canonical(moves)`, `canonical_pose(moves)` | The one orientation that stands for the shape, or a pose that takes it there |
| `orientations(moves)` | Each distinct orientation, as a `shape` and a `pose` |
| `symmetries(moves)` | The poses that leave the shape as it is |
| `poses_onto(other, moves)` | The poses that make it identical to another shape |
| `placements(piece, moves, fits)` | The poses in which `piece` touches it, doesn't overlap it, and passes `fits` at every contact |
| `contacts(other)`, `overlaps(other)`, `joined(other)` | Where two shapes touch, whether they overlap, or both as one shape |
| `relabeled(new_label, new_mark)` | The shape with other labels and markings |
| `cells`, `get(point)`, `has(point)`, `bounds()` | What's in it |

The face test `fits` gets the fixed shape's `Side` and then the piece's, each with its `at`, `face`, `label` and `mark`. It's asked about blank faces too. Poses that leave the piece with the same labels and markings in the same places count as one. For a rule about a whole placement, such as "at least two studs", filter the poses by their `contacts`.

A canonical form needs labels and markings that have `<`. A variant doesn't, so write `shape.relabeled(label => label, plug => Int(plug)).canonical(cubes)`.

## Turns
Make a `Turn` with `Turn.identity()`, `Turn.about(axis, quarters)` or `Turn.mirror(axis)`. Compose and invert turns with `a.then(b)` and `a.inverse()`, and apply one with `point` or `face`. A `Moves` says which turns you allow, and lists them in `turns`. The identity comes first there, and in `orientations` and `symmetries`.

| Moves | Turns |
|-|-|
| `cubes`, `cubes_with_mirrors` | 24, 48 |
| `squares`, `squares_with_mirrors` | 4, 8. Squares lie at z = 0, and meet only at their edges. |
| `Moves.generated_by(grid, turns)` | Any other group. `Moves.generated_by(:cubes, [Turn.about(:z)])` keeps bricks upright. |

`turned_in_place` takes any of the 48 turns, and keeps the shape's middle, the center of its bounds, where it was. To take a handle along with the shape, write `shape.pose_in_place(turn).point(handle)`.
- If the cells would fall between grid positions, the middle moves half a cell, so that it still rounds down to the same position. So a domino at (0, 0) and (1, 0) covers (0, 0) however it's turned, and a shape never drifts.
- It fails with `:out_of_range` if a cell would be out of range, even if half a cell the other way would have fit. `pose_in_place` never fails.
- A shape with no cells stays empty, and its pose has no shift.

## Packing
A container is any shape, whose cells are the room to fill. It may have holes or separate parts. This program prints "The Soma cube has 240 solutions."

```stet
import blocks/orientations { Point, Shape, cubes, cubes_with_mirrors }

fn block(points: [Point]) -> Shape<(), ()> { Shape<(), ()>.filled(points, ()) }

fn main() {
  box = block(List.filled_by(27, i => Point(i % 3, i / 3 % 3, i / 9)))

  // Each other piece is the bent one with a fourth cube.
  bent = block([Point(0, 0), Point(1, 0), Point(0, 1)])
  fourth = [Point(2, 0), Point(-1, 0), Point(1, -1), Point(0, 0, 1), Point(1, 0, 1), Point(0, 1, 1)]
  pieces = fourth.map(at => bent.joined(block([at]))) + [bent]

  // The pieces can only be rotated, but a solution and its mirror image count as one.
  solutions =
    box.distinct_packings(pieces, cubes, cubes_with_mirrors, (_, _) => true, (_, _) => true)
  Console.print("The Soma cube has {solutions.size} solutions.")
}
```

| Call on a container | What it returns |
|-|-|
| `positions(piece, moves, suits)` | The poses that put every cell of `piece` on a cell of the container, and pass `suits` there |
| `packings(pieces, moves, suits, fits, limit)` | The ways to put every piece in one of its positions, with no overlap, so that each contact between two pieces passes `fits` both ways round |
| `distinct_packings(pieces, moves, compared_by, suits, fits, limit)` | The first of each family, in the order of `packings`. Two are in one family if one of the container's `symmetries(compared_by)` takes one's placed pieces onto the other's, with their labels and markings. |

- A packing has one pose for each piece, so `pieces[i].moved(packing[i])` puts a piece in its place.
- The cell test `suits` gets the container's `Cell`, and then the piece's as it would be after the move.
- Cells may stay empty, pieces needn't touch, and the container makes no contacts.
- Poses that leave a piece identical count as one, and so do packings that leave the same set of placed pieces. To tell two identical pieces apart, give them different labels.
- `limit` is optional. With `limit: 5`, you get the first five of the whole list, and the search stops there. The order is the same on every run, but may change in a later version.
- These calls fail only with `:not_flat`, if some of the moves are for squares, and the container or a piece isn't at z = 0.

## Limits
A cell can be up to 10^18 from the origin and from its shape's other cells, along each axis. A call that would put one farther fails. Arithmetic on bare Points and Poses panics if it overflows, and so does a coordinate that's the lowest Int, which has no mirror image.

Empty space costs nothing. The times below all come from one machine, with an optimized build. Unless it says otherwise, labels are Ints and the caller's tests accept everything.
- `canonical` sorts the cells once for each turn. A million cells, each with its own label, took 5 s with Int labels and 24 turns, and 19 s with Text labels and 48 turns. `canonical_pose` takes as long, so if you need both, call it and then `moved`. Turning those cells in place took 0.3 s.
- `placements` is meant for shapes of up to a few thousand cells each, since it looks at each pair of cells in each orientation. It holds all the piece's orientations, so make the smaller shape the piece. With 24 of them, two blocks of 1,000 cells took 0.4 s, and two of 8,000 took 20 s and 30 MB. Thin or scattered shapes cost more, and need memory for each shift at which any contact fits. Two rods of 1,000 took 14 s and 1.1 GB.
- `distinct_packings` makes the same search as `packings`, so it saves no time. All of the Soma cube's 11,520 packings took 1 s, and the 9,356 of the pentominoes in 6 by 10 took 44 s. With `limit: 1`, the order of the pieces and how the container lies seldom matter, and over 99% of 6,000 kits of bricks took under 0.1 s.

No search is quick on every puzzle, so even one packing can take very long to find or to rule out. To give up after a while, make the call inside `tasks.isolated`, with a limit on its time or memory.

| What can be slow | What it takes | What you can do |
|-|-|-|
| A puzzle that's impossible for a reason such as coloring | Dominoes on a chessboard without two opposite corners took 2 s to rule out. On 10 by 10, expect no answer. | Check such a rule yourself first. |
| A jigsaw of hundreds of pieces | It can take minutes or more. | Have `suits` refuse what you know is wrong, such as a blank edge that isn't on the border. |
| A huge container | Every position is held, even with a limit. The Soma pieces in a box with sides of 64 took 24 s and 3 GB. | Pass just a part that's large enough. |
| A large piece with many positions | `positions` took 140 s for 200 by 200 in 400 by 400. Packing 100 by 100 in 200 by 200 took 11 s and 1.3 GB. | Use larger cells, or trim the container. |
| Thousands of pieces | One packing of 5,000 dominoes took 2 s, and of 45,000 took 210 s. | Fill the container a part at a time. |
| Many pieces that differ only in their labels | Ruling out 39 bent pieces for a separate 3 by 3 took 2 s and not 4 ms. A larger part takes far longer. | If your tests don't read the labels, give those pieces one label. |
| More than one packing | A later one can take much longer than the first. All 1.3 million of 28 dominoes in 7 by 8 took 1.4 GB. | Give a limit, of 1 if that will do. |

## What's proved
- **Turns.** Two turns or poses in a row do what their composition does, and an inverse undoes one. Composing two poses can't overflow if some cell stays in range. `about` turns counterclockwise, `mirror` reverses one axis, and `is_mirrored` tells a mirror image. Every `Moves` is a group that starts with the identity and has no repeats, the four standard ones have just their turns, and `generated_by` gives the smallest group that has yours.
- **Shapes.** Building, joining and moving keep every cell, with its label and markings, and fail just when cells overlap or are too far. An overlap that `new` or `joined` reports is a real one. `relabeled` leaves each cell in its place, `get`, `has` and `overlaps` find a cell just where there is one, and `bounds` is the smallest box. `contacts` lists each pair of touching faces once, and nothing else.
- **Turning in place.** The shape gets your turn and a shift. Its middle moves by at most half a cell along each axis, and not at all where the grid allows. Two turns in a row that succeed do what their composition does, and a turn's inverse puts the shape back.
- **Canonical forms.** Two shapes share one exactly when an allowed turn and a shift make them identical, and `canonical_pose` leads to it. It's the least orientation in the order that NOTES.md gives, so saved forms stay valid while your labels and markings keep their order.
- **Symmetry.** `orientations`, `symmetries` and `poses_onto` list each answer once, and nothing else. For an empty shape, which any shift suits, the last two list one pose for each turn. Orientations times symmetries equals the number of allowed turns.
- **Placements, positions and packings.** Each one that's listed has allowed turns, has no overlap and passes your tests. A placement touches the fixed shape, and the others are inside the container. None is listed twice, and none is left out unless the limit was reached. The same holds of the families in `distinct_packings`, and no list is longer than its limit. These calls fail just when squares aren't at z = 0, except that `placements` also fails as a whole if a placement that fits is out of range.
- **No panics.** The calls on shapes and containers in the tables, and `generated_by`, always end and never panic, if the same is true of the functions that you pass them.

The proofs are checked for Int labels and markings, with any test or relabeling that has no effects, and for the calls in the demo and the scripts. If a claim of yours relies on one, your `stet prove` checks it for your types. They take Stet's standard library as given, and assume that time and memory don't run out. On bare Points and Poses, they cover the calls that don't overflow.

## What's only tested
- A limit gives the start of the unlimited list and ends the search, and a distinct packing is the first of its family. Pieces with too many cells start no search.
- Easy puzzles get their first packing, or none, within two seconds. `positions` is quick for a piece as large as its container, and the scripts put loose limits on a few other times.
- `placements` needs little memory if few contacts fit, and a large piece's distinct packings need at most twice the memory of all its packings. No test checks the figures above more closely.
- The range is 10^18, and an argument that's left out means one quarter turn, z = 0 or no limit.
- Other types of label and marking give the same answers, and turns, points and failures print as they should.

The tests also compare the package with a slow model, with canonical forms that are written out, and with the published counts of polyominoes, polycubes and packings.

## What's where
- orientations.stet is the module that you import, and src/ has its code and claims.
- proofs/ has the lemmas behind those claims, which `stet prove` checks.
- tests/ has the tests and the slow model, which `stet test` runs.
- test/ has scripts that try large inputs, which `stet test --scripts` adds.
- slow/ has two checks to run by hand. Run pentominoes.sh after changing the search. Run importer.sh after changing a proof, to see that a program with other types can still rely on the claims.
- demo/ has a program that draws a tile's orientations, and snaps two toy bricks together.
- NOTES.md has the rules that must always hold, and the finer points.
