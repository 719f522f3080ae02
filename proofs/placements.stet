// Why comparing two surfaces finds just the placements that are wanted.

part of orientations

// A contact with a side that isn't on the surface would be an overlap too.
proof fn Shape.surfaces_decide(
  self,
  piece: Shape<Label, Mark>,
  shift: Point,
  fixed: [Side<Label, Mark>],
  moving: [Side<Label, Mark>],
  grid: Grid,
  fits: pure fn(Side<Label, Mark>, Side<Label, Mark>) -> Bool,
) {
  require @has_surface(fixed, grid), piece.has_surface(moving, grid)
  claim @meets_after(piece, Pose { shift }, grid, fits)
    == (not @overlaps_after(piece, shift) and Side.fit_after(fixed, moving, shift, fits))

  prove every cell in piece.cells { cell.marks.turned(Turn.identity()) == cell.marks }

  if @overlaps_after(piece, shift) { return }

  prove every a in @cells {
    every b in piece.cells {
      every face: Face {
        if grid.meets_at(face) and a.side(face).is_met_by(b.side(face.opposite()), shift) {
          fixed.has(a.side(face)) and moving.has(b.side(face.opposite()))
        }
      }
    }
  }

  // Without this step, the search for the next one only just succeeds.
  prove every a in @cells {
    every b in piece.cells {
      every face: Face {
        if grid.meets_at(face) and b.lands_beside(a, face, Pose { shift }) {
          moving.has(b.side(face.opposite()))
            and b.side(face.opposite()).touches(fixed, shift)
            and (fits(a.side(face), b.side_beside(a, face, Turn.identity()))
              or b.side(face.opposite()).clashes(fixed, shift, fits))
        }
      }
    }
  }

  prove every theirs in moving {
    if theirs.clashes(fixed, shift, fits) { not @meets_after(piece, Pose { shift }, grid, fits) }
  } by {
    @clash_prevents_meeting(piece, shift, fixed, theirs, grid, fits)
  }

  prove if Side.fit_after(fixed, moving, shift, fits) {
    @meets_after(piece, Pose { shift }, grid, fits)
  }

  prove if @meets_after(piece, Pose { shift }, grid, fits) {
    Side.fit_after(fixed, moving, shift, fits)
  }
}

// A clash between two sides is a contact between their cells that doesn't fit.
proof fn Shape.clash_prevents_meeting(
  self,
  piece: Shape<Label, Mark>,
  shift: Point,
  fixed: [Side<Label, Mark>],
  theirs: Side<Label, Mark>,
  grid: Grid,
  fits: pure fn(Side<Label, Mark>, Side<Label, Mark>) -> Bool,
) {
  require @has_surface(fixed, grid), theirs.clashes(fixed, shift, fits)
  require any cell in piece.cells { theirs == cell.side(theirs.face) }
  claim not @meets_after(piece, Pose { shift }, grid, fits)

  face = theirs.face.opposite()
  b = piece.cells.first_where(cell => theirs == cell.side(theirs.face)) else return
  prove any a in @cells {
    b.lands_beside(a, face, Pose { shift })
      and not fits(a.side(face), b.side_beside(a, face, Turn.identity()))
  }
}

// Where the moved piece is in range, `meets_after` says the same as `meets`.
proof fn Shape.meets_once_moved(
  self,
  piece: Shape<Label, Mark>,
  placed: Shape<Label, Mark>,
  pose: Pose,
  grid: Grid,
  fits: pure fn(Side<Label, Mark>, Side<Label, Mark>) -> Bool,
) {
  require piece.moves_onto(placed, pose)
  claim @meets(placed, grid, fits) == @meets_after(piece, pose, grid, fits)

  prove every a in @cells {
    every b in piece.cells {
      every c in placed.cells {
        every face: Face {
          if b.moves_onto(c, pose) {
            are_neighbors(a.at, c.at, face, grid)
                == (grid.meets_at(face) and b.lands_beside(a, face, pose))
              and if b.lands_beside(a, face, pose) {
                c.side(face.opposite()) == b.side_beside(a, face, pose.turn)
              }
          }
        }
      }
    }
  }

  // Each direction follows from pairing each cell with where it lands.
  prove if @meets(placed, grid, fits) { @meets_after(piece, pose, grid, fits) }
  prove if @meets_after(piece, pose, grid, fits) { @meets(placed, grid, fits) }
}

spec fn Shape.has_surface(self, sides: [Side<Label, Mark>], grid: Grid) -> Bool {
  (every side in sides {
    grid.meets_at(side.face) and any cell in @cells { side == cell.side(side.face) }
  })
    and every cell in @cells {
      every face: Face {
        if grid.meets_at(face) and not @covers(cell.at, face) { sides.has(cell.side(face)) }
      }
    }
}

spec fn Shape.covers(self, at: Point, face: Face) -> Bool {
  @cells.any(cell => is_sum(cell.at, at, face.step()))
}

spec fn Shape.overlaps_after(self, piece: Shape<Label, Mark>, shift: Point) -> Bool {
  any ours in @cells {
    any theirs in piece.cells { is_sum(ours.at, theirs.at, shift) }
  }
}

spec fn Side.fit_after(
  fixed: [Side<Label, Mark>],
  moving: [Side<Label, Mark>],
  shift: Point,
  fits: pure fn(Side<Label, Mark>, Side<Label, Mark>) -> Bool,
) -> Bool {
  (any theirs in moving { theirs.touches(fixed, shift) })
    and not any theirs in moving { theirs.clashes(fixed, shift, fits) }
}

spec fn Side.touches(self, fixed: [Side<Label, Mark>], shift: Point) -> Bool {
  any ours in fixed { ours.is_met_by(self, shift) }
}

spec fn Side.clashes(
  self,
  fixed: [Side<Label, Mark>],
  shift: Point,
  fits: pure fn(Side<Label, Mark>, Side<Label, Mark>) -> Bool,
) -> Bool {
  any ours in fixed {
    is_near(ours.at, origin)
      and ours.is_met_by(self, shift)
      and not fits(ours, Side { ..self, at: ours.at.plus(ours.face.step()) })
  }
}

spec fn Side.presses(
  self,
  fixed: [Side<Label, Mark>],
  shift: Point,
  is_wanted: pure fn(Point, Side<Label, Mark>, Side<Label, Mark>) -> Bool,
) -> Bool {
  any ours in fixed {
    is_near(ours.at, origin)
      and ours.is_met_by(self, shift)
      and is_wanted(shift, ours, Side { ..self, at: ours.at.plus(ours.face.step()) })
  }
}

spec fn Side.is_met_by(self, other: Side<Label, Mark>, shift: Point) -> Bool {
  step = @face.step()
  @face == other.face.opposite()
    and @at.x + step.x == other.at.x + shift.x
    and @at.y + step.y == other.at.y + shift.y
    and @at.z + step.z == other.at.z + shift.z
}
