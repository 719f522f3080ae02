// Every way to put one shape against another.

part of orientations

// Returns the allowed poses that put `piece` against this shape, with at least one contact, no
// overlap, and `fits(ours, theirs)` true at every contact. Poses that would leave the piece
// identical count as one.
//
// `fits` gets this shape's side and then the piece's, as it would be after the move. This fails
// with `:not_flat` if squares aren't at z = 0, or with `:out_of_range` if one of the placements is
// too far from the origin.
pub fn Shape.placements(
  self,
  piece: Shape<Label, Mark>,
  moves: Moves,
  fits: pure fn(Side<Label, Mark>, Side<Label, Mark>) -> Bool,
) -> List<Pose> fails ShapeError {
  // Each pose is allowed, and `moved` accepts it.
  claim if succeeds {
    every pose in result { moves.turns.has(pose.turn) and piece.stays_in_range(pose) }
  }

  // Each way for the piece to meet this shape is listed once, and nothing else is listed.
  claim if succeeds {
    every placed: Shape<Label, Mark> {
      piece.times_listed(placed, result)
        == Int(piece.can_become(placed, moves) and @meets(placed, moves.grid, fits))
    }
  }

  claim (fails :not_flat)
    == (moves.grid == :squares and (@cells + piece.cells).any(cell => cell.at.z != 0))

  // Otherwise it fails just when a placement that it should list is out of range.
  claim if not fails :not_flat {
    if (any turn in moves.turns { @meets_out_of_range(piece, turn, moves.grid, fits) }) {
      fails :out_of_range
    } else {
      succeeds
    }
  }

  // So shapes that are nowhere near the limit are never refused for their range, whatever their
  // size.
  claim if @is_within(max_distance / 4) and piece.is_within(max_distance / 4) {
    never fails :out_of_range
  }

  claim never panics
  claim terminates

  if moves.grid == :squares and not (@is_flat() and piece.is_flat()) { fail :not_flat }
  if piece.cells.is_empty() { return [] }

  surface = @surface(moves.grid)
  orientations = piece.orientations(moves)
  var poses = List<Pose>()
  for done, turned in orientations {
    invariant every i in 0..done {
      not @meets_out_of_range(orientations[i].shape, Turn.identity(), moves.grid, fits)
    }

    invariant every placed: Shape<Label, Mark> {
      piece.times_listed(placed, poses) == Int(
        orientations[..done].any(earlier => earlier.shape == placed.oriented(Turn.identity()))
          and @meets(placed, moves.grid, fits)
      )
    }

    corners = @fitting_corners(surface, turned.shape, moves.grid, fits)
    prove every corner in corners { corner.is_within(2 * max_distance + 1) } by {
      @meeting_limits_shift(turned.shape, Pose { shift: corner }, moves.grid, fits)
    }

    proof @orienting_keeps_out_of_range(piece, turned.pose.turn, moves.grid, fits)
    poses.append(piece.poses_at(turned, corners))
  }

  prove every placed: Shape<Label, Mark> {
    piece.can_become(placed, moves)
      == orientations.any(found => found.shape == placed.oriented(Turn.identity()))
  } by {
    piece.can_become_its_orientations(placed, moves)
  }

  // Each allowed turn gives one of the orientations, and none of those went out of range.
  prove every turn in moves.turns { not @meets_out_of_range(piece, turn, moves.grid, fits) } by {
    // Orienting the piece first only changes which shift gives each placement.
    @orienting_keeps_out_of_range(piece, turn, moves.grid, fits)
  }

  poses
}

// The shapes touch, don't overlap, and pass the face test at every contact.
pub spec fn Shape.meets(
  self,
  other: Shape<Label, Mark>,
  grid: Grid,
  fits: pure fn(Side<Label, Mark>, Side<Label, Mark>) -> Bool,
) -> Bool {
  (every a in @cells {
    every b in other.cells { a.at != b.at }
  })
    and (any a in @cells {
      any b in other.cells {
        any face: Face { are_neighbors(a.at, b.at, face, grid) }
      }
    })
    and every a in @cells {
      every b in other.cells {
        every face: Face {
          if are_neighbors(a.at, b.at, face, grid) { fits(a.side(face), b.side(face.opposite())) }
        }
      }
    }
}

// After this turn, some shift makes the piece meet this shape, with a cell that's out of range.
pub spec fn Shape.meets_out_of_range(
  self,
  piece: Shape<Label, Mark>,
  turn: Turn,
  grid: Grid,
  fits: pure fn(Side<Label, Mark>, Side<Label, Mark>) -> Bool,
) -> Bool {
  any shift: Point {
    @meets_after(piece, Pose { turn, shift }, grid, fits)
      and not piece.stays_in_range(Pose { turn, shift })
  }
}

// This is `meets` for a piece that's still to be moved, since no Shape is out of range.
spec fn Shape.meets_after(
  self,
  piece: Shape<Label, Mark>,
  pose: Pose,
  grid: Grid,
  fits: pure fn(Side<Label, Mark>, Side<Label, Mark>) -> Bool,
) -> Bool {
  (every a in @cells {
    every b in piece.cells { not is_sum(a.at, pose.turn.point(b.at), pose.shift) }
  })
    and (any a in @cells {
      any b in piece.cells {
        any face: Face { grid.meets_at(face) and b.lands_beside(a, face, pose) }
      }
    })
    and every a in @cells {
      every b in piece.cells {
        every face: Face {
          if grid.meets_at(face) and b.lands_beside(a, face, pose) {
            fits(a.side(face), b.side_beside(a, face, pose.turn))
          }
        }
      }
    }
}

// Each cell of a shape is near the origin. Saying so here shows that `plus` can't overflow.
spec fn Cell.lands_beside(self, fixed: Cell<Label, Mark>, face: Face, pose: Pose) -> Bool {
  is_near(fixed.at, origin) and is_sum(fixed.at.plus(face.step()), pose.turn.point(@at), pose.shift)
}

spec fn Cell.side_beside(
  self,
  fixed: Cell<Label, Mark>,
  face: Face,
  turn: Turn,
) -> Side<Label, Mark> {
  Side {
    at: fixed.at.plus(face.step()),
    face: face.opposite(),
    label: @label,
    mark: @marks.turned(turn).on(face.opposite()),
  }
}
