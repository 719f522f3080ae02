// Finding the shifts that put one shape against another, by comparing their surfaces.
//
// Two faces that look at each other are pressed together by just one shift. So one pass over those
// pairs finds each shift that touches, and all of its contacts, with no search of the empty space.

part of orientations

// Returns where a piece can have its low corner, if it isn't turned any further.
fn Shape.fitting_corners(
  self,
  surface: [Side<Label, Mark>],
  piece: Shape<Label, Mark>,
  grid: Grid,
  fits: pure fn(Side<Label, Mark>, Side<Label, Mark>) -> Bool,
) -> List<Point> {
  proved require @has_surface(surface, grid) and piece.is_at_origin()
  claim result.all_distinct(corner => corner)
  claim every shift: Point {
    result.has(shift) == @meets_after(piece, Pose { shift }, grid, fits)
  }

  claim every placed: Shape<Label, Mark> {
    if placed.oriented(Turn.identity()) == piece {
      result.has(placed.corner()) == @meets(placed, grid, fits)
    }
  }

  moving = piece.surface(grid)
  corners = Side.fitting_shifts(surface, moving, @overlapping_shifts(piece), fits)
  prove every shift: Point {
    corners.has(shift) == @meets_after(piece, Pose { shift }, grid, fits)
  } by {
    @surfaces_decide(piece, shift, surface, moving, grid, fits)
  }

  prove every placed: Shape<Label, Mark> {
    if placed.oriented(Turn.identity()) == piece {
      corners.has(placed.corner()) == @meets(placed, grid, fits)
    }
  } by {
    placed.is_shifted_to_its_corner()
    @meets_once_moved(piece, placed, Pose { shift: placed.corner() }, grid, fits)
  }

  corners
}

// Returns the sides that another shape could touch without overlapping this one.
fn Shape.surface(self, grid: Grid) -> List<Side<Label, Mark>> {
  claim @has_surface(result, grid)

  var sides = List<Side<Label, Mark>>()
  for face in Face.all {
    if grid.meets_at(face) { sides.append(@bare_sides(face)) }
  }

  sides
}

fn Shape.bare_sides(self, face: Face) -> List<Side<Label, Mark>> {
  claim every side in result {
    side.face == face and any cell in @cells { side == cell.side(face) }
  }

  claim every cell in @cells { @covers(cell.at, face) or result.has(cell.side(face)) }

  @cells.filter_map(cell => if @has(cell.at.plus(face.step())) { none } else { cell.side(face) })
}

fn Grid.meets_at(self, face: Face) -> Bool { self == :cubes or face.axis != :z }

// Returns the shifts that put a cell of the piece on a cell of this shape.
fn Shape.overlapping_shifts(self, piece: Shape<Label, Mark>) -> Set<Point> {
  claim every shift: Point { result.has(shift) == @overlaps_after(piece, shift) }

  var shifts = Set<Point>()
  for ours in @cells {
    for theirs in piece.cells { shifts.add(ours.at.minus(theirs.at)) }
  }

  shifts
}

// Returns the shifts that press a moving side against a fixed one, apart from those that overlap or
// that make a contact which doesn't fit.
fn Side.fitting_shifts(
  fixed: [Side<Label, Mark>],
  moving: [Side<Label, Mark>],
  overlapping: Set<Point>,
  fits: pure fn(Side<Label, Mark>, Side<Label, Mark>) -> Bool,
) -> List<Point> {
  proved require every side in fixed { is_near(side.at, origin) }
  claim result.all_distinct(shift => shift)
  claim every shift: Point {
    result.has(shift) == (not overlapping.has(shift) and Side.fit_after(fixed, moving, shift, fits))
  }

  var touching = Set<Point>(), refused = Set<Point>()
  for i, theirs in moving {
    invariant every shift: Point {
      if overlapping.has(shift) {
        not touching.has(shift)
      } else {
        touching.has(shift) == (any k in 0..i { moving[k].touches(fixed, shift) })
          and refused.has(shift) == (any k in 0..i { moving[k].clashes(fixed, shift, fits) })
      }
    }

    spec was_touching = touching
    spec was_refused = refused
    for j, ours in fixed {
      invariant every shift: Point {
        if overlapping.has(shift) {
          not touching.has(shift)
        } else {
          touching.has(shift) == (was_touching.has(shift) or theirs.touches(fixed[..j], shift))
            and refused.has(shift)
              == (was_refused.has(shift) or theirs.clashes(fixed[..j], shift, fits))
        }
      }

      if ours.face != theirs.face.opposite() { continue }
      at = ours.at.plus(ours.face.step())
      shift = at.minus(theirs.at)
      if overlapping.has(shift) { continue }
      touching.add(shift)
      if not fits(ours, Side { ..theirs, at }) { refused.add(shift) }
    }
  }

  touching.difference(refused).keys()
}
