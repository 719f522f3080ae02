# Notes

## Open questions about the spec
None.

## Rules that must always hold
1. Turns are exact. Two turns in a row do what their composition does, and a turn's inverse undoes it.
2. Moving or joining shapes loses nothing. Each label stays with its cell, and each marking with its face.
3. Two shapes share a canonical form exactly when an allowed turn and a shift make them identical.
4. Distinct orientations times symmetries equals the number of allowed turns.
5. Every listed placement touches, doesn't overlap, and passes the caller's face test at all contacts.
6. No placement is listed twice, and none is left out.
7. Every listed position and packing can really be made: its turns are allowed, it's inside the container, nothing overlaps, and the caller's tests pass.
8. Without a limit, no position or packing is left out. None is ever listed twice.
9. Without a limit, every packing is alike to exactly one listed distinct packing.
10. A limit gives the start of the unlimited list, whose order is the same on every run.
11. A shape turned in place is what the turn alone makes of it, only shifted.
12. Its middle moves by at most half a cell along each axis, and not at all where the grid allows.
13. Turning in place never makes a shape drift. Two turns in a row leave it where their composition does, and a turn's inverse puts it back.

## Other rules
- A marking doesn't point anywhere. It goes with its face, and its value never changes, even in a mirror.
- Two placements or positions are the same when they leave the same labels and markings in the same places. So a symmetry of the moving shape adds no placement, but the six sides of a fixed plain cube are six placements.
- A shape needn't be in one piece, or have any cells.
- Squares can't be stacked. Tiles that stack are cubes.
- There's no format for saving shapes and poses. A caller copies what it needs into records of its own.
- `placements` is meant for shapes of up to a few thousand cells each.
- A shape's cells are listed by x, then y, then z.
- The canonical form is the least orientation. The first cell that differs decides: by position, then label, then the markings in the order east, west, north, south, up, down, with a blank face first. Callers may save these forms, so the order mustn't change.
- A positive quarter turn is counterclockwise as seen from the positive end of its axis, and the axes are right-handed.
- The identity comes first in a `Moves`, in `orientations` and in `symmetries`.
- `squares_with_mirrors` keeps a square's top on top. To turn tiles over, generate the moves from `Turn.about(:z)` and `Turn.about(:x, 2)`.
- `placements`, `positions` and both lists of packings refuse squares that aren't at z = 0, and `Moves.generated_by` refuses a turn that would stand squares on edge. The other calls accept any shape with any `Moves`, and shift it along z too.
- `placements` may ask the face test about a contact twice, and about the contacts of a pose that it then drops for overlapping.
- If a placement that fits would be out of range, `placements` fails as a whole, and doesn't just leave that one out. One that doesn't fit can't make it fail.
- A shape with no cells has one orientation, one symmetry for each turn, and no placements or positions. So a list of pieces that has one has no packings.
- A container or piece off z = 0 is refused if either set of moves is for squares. That comes before any other answer, even with a limit of zero, no pieces or too many.
- The cell test may be asked about a cell more than once, and about a pose that turns out not to be inside the container. In a packing, the face test may be asked about a contact many times, and about contacts that are in no packing.
- A listed distinct packing is the first of its family in the order of `packings`.
