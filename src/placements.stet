// Every way to put one shape against another.
//
// Two faces that look at each other are pressed together by just one shift. So one pass over those
// pairs finds each shift that touches, and all of its contacts, with no search of the empty space.

part of orientations

// Returns the allowed poses that put `piece` against this shape, with at least one contact, no
// overlap, and `fits(ours, theirs)` true at every contact. Poses that would leave the piece
// identical count as one.
//
// `fits` gets this shape's side and then the piece's, as it would be after the move. This fails
// with `:not_flat` if squares aren't at z = 0, or `:out_of_range` if a placement would be.
pub fn Shape.placements(
  self,
  piece: Shape<Label, Mark>,
  moves: Moves,
  fits: pure fn(Side<Label, Mark>, Side<Label, Mark>) -> Bool,
) -> List<Pose> fails ShapeError {
  if moves.grid == :squares and not (@is_flat() and piece.is_flat()) { fail :not_flat }

  surface = @surface(moves.grid)
  var poses = List<Pose>()
  for turned in piece.orientations(moves) {
    overlapping = @overlapping_shifts(turned.shape)
    shifts = Side.fitting_shifts(surface, turned.shape.surface(moves.grid), overlapping, fits)
    poses.append(turned.poses_at(shifts))
  }

  poses
}

fn Shape.is_flat(self) -> Bool { @cells.all(cell => cell.at.z == 0) }

// Returns the sides that another shape could touch without overlapping this one.
fn Shape.surface(self, grid: Grid) -> List<Side<Label, Mark>> {
  var sides = List<Side<Label, Mark>>()
  for face in Face.all {
    if not grid.meets_at(face) { continue }
    for cell in @cells {
      if not @has(cell.at.plus(face.step())) { sides.push(cell.side(face)) }
    }
  }

  sides
}

fn Grid.meets_at(self, face: Face) -> Bool { self == :cubes or face.axis != :z }

// Returns the shifts that put a cell of the piece on a cell of this shape.
fn Shape.overlapping_shifts(self, piece: Shape<Label, Mark>) -> Set<Point> {
  var shifts = Set<Point>()
  for ours in @cells {
    for theirs in piece.cells { shifts.add(ours.at.minus(theirs.at)) }
  }

  shifts
}

// Returns the shifts that press a moving side against a fixed one, apart from those that overlap or
// that make a contact which doesn't fit.
fn Side.fitting_shifts(
  fixed: [Side<Label, Mark>],
  moving: [Side<Label, Mark>],
  overlapping: Set<Point>,
  fits: pure fn(Side<Label, Mark>, Side<Label, Mark>) -> Bool,
) -> List<Point> {
  var touching = Set<Point>(), refused = Set<Point>()
  for theirs in moving {
    for ours in fixed {
      if ours.face != theirs.face.opposite() { continue }
      at = ours.at.plus(ours.face.step())
      shift = at.minus(theirs.at)
      if overlapping.has(shift) { continue }
      if fits(ours, Side { ..theirs, at }) { touching.add(shift) } else { refused.add(shift) }
    }
  }

  touching.difference(refused).keys()
}

// Returns the poses that give this orientation with its low corner at each of the points.
fn Orientation.poses_at(self, corners: [Point]) -> List<Pose> fails ShapeError {
  if @shape.bounds() is some(box)
      and not corners.all(low => is_in_range(low) and is_in_range(low.plus(box.high))) {
    fail :out_of_range
  }

  corners.map(corner => Pose { turn: @pose.turn, shift: @pose.shift.plus(corner) })
}
