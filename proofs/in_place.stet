// Lemmas about the middle of a shape that's moved.

part of orientations

// The middle of the moved shape is where the pose takes the middle of the original.
proof fn Shape.moving_moves_middle(self, moved: Shape<Label, Mark>, pose: Pose) {
  require @moves_onto(moved, pose)
  claim if @bounds() is some(before) {
    moved.bounds() is some(after)
      and after.twice_middle(:east) == before.twice_middle(pose.turn.to_east) + 2 * pose.shift.x
      and after.twice_middle(:north) == before.twice_middle(pose.turn.to_north) + 2 * pose.shift.y
      and after.twice_middle(:up) == before.twice_middle(pose.turn.to_up) + 2 * pose.shift.z
  }

  if @bounds() is some(before) and moved.bounds() is some(after) {
    @moving_moves_middle_along(moved, pose, before, after, :east)
    @moving_moves_middle_along(moved, pose, before, after, :north)
    @moving_moves_middle_along(moved, pose, before, after, :up)
  }
}

proof fn Shape.moving_moves_middle_along(
  self,
  moved: Shape<Label, Mark>,
  pose: Pose,
  before: Bounds,
  after: Bounds,
  face: Face,
) {
  require @moves_onto(moved, pose),
    Cell.just_fit_in(@cells, before),
    Cell.just_fit_in(moved.cells, after)
  claim after.twice_middle(face)
    == before.twice_middle(pose.turn.source_of(face)) + 2 * pose.shift.along(face)

  @starts_at_bounds(before, pose.turn.source_of(face))
  @starts_at_bounds(before, pose.turn.source_of(face.opposite()))
  moved.starts_at_bounds(after, face)
  moved.starts_at_bounds(after, face.opposite())
  @moving_moves_start(moved, pose, face, before.start(pose.turn.source_of(face)), after.start(face))
  @moving_moves_start(
    moved,
    pose,
    face.opposite(),
    before.start(pose.turn.source_of(face.opposite())),
    after.start(face.opposite()),
  )
}

spec fn Bounds.start(self, direction: Face) -> Int {
  min(@low.along(direction), @high.along(direction))
}

proof fn Shape.starts_at_bounds(self, box: Bounds, direction: Face) {
  require Cell.just_fit_in(@cells, box)
  claim @starts_at(direction, box.start(direction))
}

proof fn Shape.moving_moves_start(
  self,
  moved: Shape<Label, Mark>,
  pose: Pose,
  face: Face,
  before: Int,
  after: Int,
) {
  require @moves_onto(moved, pose), not @cells.is_empty()
  require @starts_at(pose.turn.source_of(face), before), moved.starts_at(face, after)
  claim after == before + pose.shift.along(face)

  prove every from in @cells {
    every to in moved.cells {
      if from.moves_onto(to, pose) {
        to.at.along(face) == from.at.along(pose.turn.source_of(face)) + pose.shift.along(face)
      }
    }
  }
}
