// Why shifting each orientation finds just the placements that are out of range.

part of orientations

proof fn Shape.orienting_keeps_out_of_range(
  self,
  piece: Shape<Label, Mark>,
  turn: Turn,
  grid: Grid,
  fits: pure fn(Side<Label, Mark>, Side<Label, Mark>) -> Bool,
) {
  claim @meets_out_of_range(piece, turn, grid, fits)
    == @meets_out_of_range(piece.oriented(turn), Turn.identity(), grid, fits)

  turned = piece.oriented(turn)
  start = piece.pose_at_origin(turn).shift
  prove every shift: Point {
    if @meets_after(piece, Pose { turn, shift }, grid, fits)
        and not piece.stays_in_range(Pose { turn, shift }) {
      @meets_out_of_range(turned, Turn.identity(), grid, fits)
    }
  } by {
    @meeting_limits_shift(piece, Pose { turn, shift }, grid, fits)
    @orienting_keeps_meeting(piece, Pose { turn, shift }, shift.minus(start), grid, fits)
    piece.orienting_keeps_range(Pose { turn, shift }, shift.minus(start))
  }

  prove every shift: Point {
    if @meets_after(turned, Pose { shift }, grid, fits)
        and not turned.stays_in_range(Pose { shift }) {
      @meets_out_of_range(piece, turn, grid, fits)
    }
  } by {
    @meeting_limits_shift(turned, Pose { shift }, grid, fits)
    @orienting_keeps_meeting(piece, Pose { turn, shift: start.plus(shift) }, shift, grid, fits)
    piece.orienting_keeps_range(Pose { turn, shift: start.plus(shift) }, shift)
  }
}

proof fn Shape.meeting_limits_shift(
  self,
  piece: Shape<Label, Mark>,
  pose: Pose,
  grid: Grid,
  fits: pure fn(Side<Label, Mark>, Side<Label, Mark>) -> Bool,
) {
  require @meets_after(piece, pose, grid, fits)
  claim pose.shift.is_within(2 * max_distance + 1)
}

proof fn Shape.orienting_keeps_meeting(
  self,
  piece: Shape<Label, Mark>,
  pose: Pose,
  corner: Point,
  grid: Grid,
  fits: pure fn(Side<Label, Mark>, Side<Label, Mark>) -> Bool,
) {
  require is_sum(pose.shift, piece.pose_at_origin(pose.turn).shift, corner)
  claim @meets_after(piece, pose, grid, fits)
    == @meets_after(piece.oriented(pose.turn), Pose { shift: corner }, grid, fits)

  turned = piece.oriented(pose.turn)
  prove every cell in turned.cells { cell.marks.turned(Turn.identity()) == cell.marks }
  prove every a in @cells {
    every b in piece.cells {
      every c in turned.cells {
        every face: Face {
          if b.moves_onto(c, piece.pose_at_origin(pose.turn)) {
            b.lands_beside(a, face, pose) == c.lands_beside(a, face, Pose { shift: corner })
              and b.side_beside(a, face, pose.turn) == c.side_beside(a, face, Turn.identity())
          }
        }
      }
    }
  }

  prove if @meets_after(piece, pose, grid, fits) {
    @meets_after(turned, Pose { shift: corner }, grid, fits)
  }

  prove if @meets_after(turned, Pose { shift: corner }, grid, fits) {
    @meets_after(piece, pose, grid, fits)
  }
}
