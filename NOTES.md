# Notes

## Rules that must always hold
1. Turns are exact. Two turns in a row do what their composition does, and a turn's inverse undoes it.
2. Moving or joining shapes loses nothing. Each label stays with its cell, and each marking with its face.
3. Two shapes share a canonical form exactly when an allowed turn and a shift make them identical.
4. Distinct orientations times symmetries equals the number of allowed turns.
5. Every listed placement, position and packing can really be made. Its turns are allowed, nothing overlaps, and the caller's tests pass at every contact and cell. A placement touches the fixed shape, and the others are inside the container.
6. No placement, position or packing is listed twice, and without a limit none is left out.
7. Without a limit, every packing is alike to exactly one listed distinct packing.
8. A limit gives the start of the unlimited list, whose order is the same on every run.
9. A shape turned in place is what the turn alone makes of it, only shifted. Its middle moves by at most half a cell along each axis, and not at all where the grid allows.
10. Turning in place never makes a shape drift. Two turns in a row leave it where their composition does, and a turn's inverse puts it back.

## Other rules
- A shape's cells are listed by x, then y, then z.
- The canonical form is the least orientation. The first cell that differs decides: by position, then label, then the markings in the order east, west, north, south, up, down, with a blank face first. Callers may save these forms, so the order mustn't change.
- There's no format for saving shapes and poses. A caller copies what it needs into records of its own.
- A marking doesn't point anywhere, so its value never changes, even in a mirror.
- A positive quarter turn is counterclockwise as seen from the positive end of its axis, and the axes are right-handed.
- `squares_with_mirrors` keeps a square's top on top. To turn tiles over, generate the moves from `Turn.about(:z)` and `Turn.about(:x, 2)`.
- Squares can't be stacked, so tiles that stack are cubes. `Moves.generated_by` refuses a turn that would stand squares on edge. Only `placements`, `positions` and the lists of packings refuse squares that aren't at z = 0, and that comes before any other answer, even with a limit of zero, no pieces or too many. The other calls accept any shape with any `Moves`, and shift it along z too.
- A shape needn't be in one piece, or have any cells. One with no cells has one orientation, and no placements or positions. So a list of pieces that has one has no packings.
- The fixed shape's symmetries don't make two placements the same, so the six sides of a plain cube are six placements.
- The face test and the cell test may be asked the same question more than once, and about a pose or a contact that's in no answer, such as one that overlaps or sticks out of the container.
