# Notes

## Open questions about the spec
- **Can a marking point somewhere, as an arrow or a screw thread does?** Taken as no. A marking goes with its face, and its value never changes, even in a mirror.
- **When are two placements the same?** Taken as when they leave the same labels and markings in the same places. So a symmetry of the moving shape adds no placement, but the six sides of a fixed plain cube are six placements.
- **Must a shape be in one piece, or have any cells?** Taken as no, since an editor's selection needn't.
- **Can squares be stacked?** Taken as no. They lie in the plane z = 0 and meet at their edges. Tiles that stack are cubes.
- **Should the package have a format for saving shapes and poses?** Taken as no. Shape, Cell, Point, Pose and Turn can't be written as JSON, so a caller copies what it needs into records of its own. A format would have to be kept for good.
- **How large can two shapes be in `placements`?** Taken as a few thousand cells each. Its time grows with the pairs of cells, and so does its memory if many shifts have a contact that fits, even if few of them are placements. Searching the shifts in batches would bound that memory, but would change the order of the poses.

## Rules that must always hold
1. Turns are exact. Two turns in a row do what their composition does, and a turn's inverse undoes it.
2. Moving or joining shapes loses nothing. Each label stays with its cell, and each marking with its face.
3. Two shapes share a canonical form exactly when an allowed turn and a shift make them identical.
4. Distinct orientations times symmetries equals the number of allowed turns.
5. Every listed placement touches, doesn't overlap, and passes the caller's face test at all contacts.
6. No placement is listed twice, and none is left out.

## Other rules
- A shape's cells are listed by x, then y, then z.
- The canonical form is the least orientation. The first cell that differs decides: by position, then label, then the markings in the order east, west, north, south, up, down, with a blank face first. Callers may save these forms, so the order mustn't change.
- A positive quarter turn is counterclockwise as seen from the positive end of its axis, and the axes are right-handed.
- The identity comes first in a `Moves`, in `orientations` and in `symmetries`.
- `squares_with_mirrors` keeps a square's top on top. To turn tiles over, generate the moves from `Turn.about(:z)` and `Turn.about(:x, 2)`.
- `placements` refuses squares that aren't at z = 0, and `Moves.generated_by` refuses a turn that would stand squares on edge. The other calls accept any shape with any `Moves`, and shift it along z too.
- `placements` may ask the face test about a contact twice, and about the contacts of a pose that it then drops for overlapping.
- If a placement that fits would be out of range, `placements` fails as a whole, and doesn't just leave that one out. One that doesn't fit can't make it fail.
- A shape with no cells has one orientation, one symmetry for each turn, and no placements.
