// Lemmas about the middle of a shape that's moved.

part of orientations

// The middle of the moved shape is where the pose takes the middle of the original.
proof fn Shape.moving_moves_middle(self, moved: Shape<Label, Mark>, pose: Pose) {
  require @moves_onto(moved, pose)
  claim if @bounds() is some(before) {
    moved.bounds() is some(after) and before.middle_moves_onto(after, pose)
  }

  if @bounds() is some(before) and moved.bounds() is some(after) {
    @moving_moves_middle_along(moved, pose, before, after, :east)
    @moving_moves_middle_along(moved, pose, before, after, :north)
    @moving_moves_middle_along(moved, pose, before, after, :up)
  }
}

proof fn Shape.moving_moves_middle_along(
  self,
  moved: Shape<Label, Mark>,
  pose: Pose,
  before: Bounds,
  after: Bounds,
  face: Face,
) {
  require @moves_onto(moved, pose),
    Cell.just_fit_in(@cells, before),
    Cell.just_fit_in(moved.cells, after)
  claim after.twice_middle(face)
    == before.twice_middle(pose.turn.source_of(face)) + 2 * pose.shift.along(face)

  @moving_moves_start(moved, pose, face, before.start(pose.turn.source_of(face)), after.start(face))
  @moving_moves_start(
    moved,
    pose,
    face.opposite(),
    before.start(pose.turn.source_of(face.opposite())),
    after.start(face.opposite()),
  )
}

spec fn Bounds.start(self, direction: Face) -> Int {
  min(@low.along(direction), @high.along(direction))
}

proof fn Shape.moving_moves_start(
  self,
  moved: Shape<Label, Mark>,
  pose: Pose,
  face: Face,
  before: Int,
  after: Int,
) {
  require @moves_onto(moved, pose), not @cells.is_empty()
  require @starts_at(pose.turn.source_of(face), before), moved.starts_at(face, after)
  claim after == before + pose.shift.along(face)
}

// Both ways keep the middle cell, and only one shift does that after a given turn.
proof fn Shape.poses_in_place_compose(self, turned: Shape<Label, Mark>, first: Turn, second: Turn) {
  require @moves_onto(turned, @pose_in_place(first))
  claim is_sum(
    @pose_in_place(first.then(second)).shift,
    second.point(@pose_in_place(first).shift),
    turned.pose_in_place(second).shift,
  )

  @moving_moves_middle(turned, @pose_in_place(first))
  prove @cells.is_empty() == turned.cells.is_empty()
  if @bounds() is some(before) and turned.bounds() is some(after) {
    before.middle_cell_decides_shift(
      after,
      @pose_in_place(first),
      turned.pose_in_place(second),
      @pose_in_place(first.then(second)),
    )
  }
}

proof fn Bounds.middle_cell_decides_shift(
  self,
  after: Bounds,
  first: Pose,
  second: Pose,
  both: Pose,
) {
  require @middle_moves_onto(after, first), both.turn == first.turn.then(second.turn)
  require @keeps_middle_cell(first), after.keeps_middle_cell(second), @keeps_middle_cell(both)
  claim is_sum(both.shift, second.turn.point(first.shift), second.shift)

  @middle_moves_along(after, first, second.turn.to_east)
  @middle_moves_along(after, first, second.turn.to_north)
  @middle_moves_along(after, first, second.turn.to_up)
  one_shift_fits(
    @twice_middle(both.turn.to_east),
    both.shift.x,
    first.shift.along(second.turn.to_east) + second.shift.x,
  )
  one_shift_fits(
    @twice_middle(both.turn.to_north),
    both.shift.y,
    first.shift.along(second.turn.to_north) + second.shift.y,
  )
  one_shift_fits(
    @twice_middle(both.turn.to_up),
    both.shift.z,
    first.shift.along(second.turn.to_up) + second.shift.z,
  )
}

proof fn one_shift_fits(halves: Int, a: Int, b: Int) {
  require (halves + 2 * a).floor_div(2) == (halves + 2 * b).floor_div(2)
  claim a == b
}

proof fn Bounds.middle_moves_along(self, after: Bounds, pose: Pose, face: Face) {
  require @middle_moves_onto(after, pose)
  claim after.twice_middle(face)
    == @twice_middle(pose.turn.source_of(face)) + 2 * pose.shift.along(face)
}

spec fn Bounds.middle_moves_onto(self, other: Bounds, pose: Pose) -> Bool {
  other.twice_middle(:east) == @twice_middle(pose.turn.to_east) + 2 * pose.shift.x
    and other.twice_middle(:north) == @twice_middle(pose.turn.to_north) + 2 * pose.shift.y
    and other.twice_middle(:up) == @twice_middle(pose.turn.to_up) + 2 * pose.shift.z
}
