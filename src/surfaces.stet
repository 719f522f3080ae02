// Finding the shifts that put one shape against another, by comparing their surfaces.
//
// Two faces that look at each other are pressed together by just one shift. So those pairs give
// each shift that touches, and all of its contacts, with no search of the empty space.

part of orientations

// Returns where a piece can have its low corner, if it isn't turned any further.
fn Shape.fitting_corners(
  self,
  surface: [Side<Label, Mark>],
  piece: Shape<Label, Mark>,
  grid: Grid,
  fits: pure fn(Side<Label, Mark>, Side<Label, Mark>) -> Bool,
) -> List<Point> {
  proved require @has_surface(surface, grid) and piece.is_at_origin()
  claim result.all_distinct(corner => corner)
  claim every shift: Point {
    result.has(shift) == @meets_after(piece, Pose { shift }, grid, fits)
  }

  claim every placed: Shape<Label, Mark> {
    if placed.oriented(Turn.identity()) == piece {
      result.has(placed.corner()) == @meets(placed, grid, fits)
    }
  }

  moving = piece.surface(grid)
  corners = @fitting_shifts(piece, surface, moving, fits)
  prove every shift: Point {
    corners.has(shift) == @meets_after(piece, Pose { shift }, grid, fits)
  } by {
    @surfaces_decide(piece, shift, surface, moving, grid, fits)
  }

  prove every placed: Shape<Label, Mark> {
    if placed.oriented(Turn.identity()) == piece {
      corners.has(placed.corner()) == @meets(placed, grid, fits)
    }
  } by {
    placed.is_shifted_to_its_corner()
    @meets_once_moved(piece, placed, Pose { shift: placed.corner() }, grid, fits)
  }

  corners
}

// Returns the sides that another shape could touch without overlapping this one.
fn Shape.surface(self, grid: Grid) -> List<Side<Label, Mark>> {
  claim @has_surface(result, grid)

  var sides = List<Side<Label, Mark>>()
  for face in Face.all {
    if grid.meets_at(face) { sides.append(@bare_sides(face)) }
  }

  sides
}

fn Shape.bare_sides(self, face: Face) -> List<Side<Label, Mark>> {
  claim every side in result {
    side.face == face and any cell in @cells { side == cell.side(face) }
  }

  claim every cell in @cells { @covers(cell.at, face) or result.has(cell.side(face)) }

  @cells.filter_map(cell => if @has(cell.at.plus(face.step())) { none } else { cell.side(face) })
}

// Returns the shifts that press a moving side against a fixed one, apart from those that overlap or
// that make a contact which doesn't fit.
fn Shape.fitting_shifts(
  self,
  piece: Shape<Label, Mark>,
  fixed: [Side<Label, Mark>],
  moving: [Side<Label, Mark>],
  fits: pure fn(Side<Label, Mark>, Side<Label, Mark>) -> Bool,
) -> List<Point> {
  proved require every side in fixed { is_near(side.at, origin) }
  proved require every side in moving { is_near(side.at, origin) }
  claim result.all_distinct(shift => shift)
  claim every shift: Point {
    result.has(shift)
      == (not @overlaps_after(piece, shift) and Side.fit_after(fixed, moving, shift, fits))
  }

  // Thin or scattered shapes have a different shift for almost every pair of cells, which would be
  // too many to store. So clashes and overlaps are only looked for where some contact fits.
  candidates = Side.pressing_shifts(fixed, moving, (_, ours, theirs) => fits(ours, theirs))
  if candidates.is_empty() { return [] }

  clashing = Side.pressing_shifts(
    fixed,
    moving,
    (shift, ours, theirs) => candidates.has(shift) and not fits(ours, theirs),
  )

  overlapping = @overlapping_shifts(piece, candidates)
  candidates.keys().filter(shift => not clashing.has(shift) and not overlapping.has(shift))
}

// Returns those of the candidates that put a cell of the piece on a cell of this shape.
fn Shape.overlapping_shifts(self, piece: Shape<Label, Mark>, candidates: Set<Point>) -> Set<Point> {
  claim every shift: Point {
    result.has(shift) == (candidates.has(shift) and @overlaps_after(piece, shift))
  }

  var shifts = Set<Point>()
  for ours in @cells {
    for theirs in piece.cells {
      shift = ours.at.minus(theirs.at)
      if candidates.has(shift) { shifts.add(shift) }
    }
  }

  shifts
}

// Returns the shifts that press a moving side against a fixed one, in a contact that's wanted.
// `is_wanted` gets the shift, the fixed side, and the moving side as it would be after the shift.
fn Side.pressing_shifts(
  fixed: [Side<Label, Mark>],
  moving: [Side<Label, Mark>],
  is_wanted: pure fn(Point, Side<Label, Mark>, Side<Label, Mark>) -> Bool,
) -> Set<Point> {
  proved require every side in fixed { is_near(side.at, origin) }
  proved require every side in moving { is_near(side.at, origin) }
  claim every shift: Point {
    result.has(shift) == any theirs in moving { theirs.presses(fixed, shift, is_wanted) }
  }

  var shifts = Set<Point>()
  for i, theirs in moving {
    invariant every shift: Point {
      shifts.has(shift) == any k in 0..i { moving[k].presses(fixed, shift, is_wanted) }
    }

    spec earlier = shifts
    for j, ours in fixed {
      invariant every shift: Point {
        shifts.has(shift) == (earlier.has(shift) or theirs.presses(fixed[..j], shift, is_wanted))
      }

      if ours.face != theirs.face.opposite() { continue }
      at = ours.at.plus(ours.face.step())
      shift = at.minus(theirs.at)
      if is_wanted(shift, ours, Side { ..theirs, at }) { shifts.add(shift) }
    }
  }

  shifts
}
