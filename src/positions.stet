// Every way to put one shape inside another.

part of orientations

// Returns the allowed poses that put every cell of `piece` on a cell of this container, with
// `suits(ours, theirs)` true at each. Poses that would leave the piece identical count as one.
//
// `suits` gets the container's cell and then the piece's, as it would be after the move. This fails
// with `:not_flat` if squares aren't at z = 0.
pub fn Shape.positions(
  self,
  piece: Shape<Label, Mark>,
  moves: Moves,
  suits: pure fn(Cell<Label, Mark>, Cell<Label, Mark>) -> Bool,
) -> List<Pose> fails ShapeError {
  if moves.grid == :squares and not (@is_flat() and piece.is_flat()) { fail :not_flat }
  if piece.cells.is_empty() { return [] }

  var poses = List<Pose>()
  for turned in piece.orientations(moves) {
    poses.append(piece.poses_at(turned, @inner_corners(turned.shape, suits)))
  }

  poses
}

// Returns where a piece can have its low corner, if it isn't turned any further. Its first cell has
// to be on one of the container's, so the gaps are never searched.
fn Shape.inner_corners(
  self,
  piece: Shape<Label, Mark>,
  suits: pure fn(Cell<Label, Mark>, Cell<Label, Mark>) -> Bool,
) -> List<Point> {
  var corners = List<Point>()
  for ours in @cells {
    shift = ours.at.minus(piece.cells[0].at)
    if piece.cells.all(cell => @accepts(Cell { ..cell, at: cell.at.plus(shift) }, suits)) {
      corners.push(shift)
    }
  }

  corners
}

fn Shape.accepts(
  self,
  theirs: Cell<Label, Mark>,
  suits: pure fn(Cell<Label, Mark>, Cell<Label, Mark>) -> Bool,
) -> Bool {
  @get(theirs.at) is some(ours) and suits(ours, theirs)
}
