// Turning a shape where it stands.

part of orientations

// Returns the shape turned, and then shifted so that the center of its bounds is where it was, or
// as near as the grid allows. It fails with `:out_of_range` if that would take a cell too far from
// the origin.
pub fn Shape.turned_in_place(self, turn: Turn) -> Shape<Label, Mark> fails ShapeError {
  claim succeeds == @stays_in_range(@pose_in_place(turn))
  claim if succeeds { @moves_onto(result, @pose_in_place(turn)) }
  claim succeeds or fails :out_of_range
  claim if succeeds and @bounds() is some(before) {
    result.bounds() is some(after) and before.has_middle_near(after)
  }

  claim never panics
  claim terminates

  pose = @pose_in_place(turn)
  turned = @moved(pose)
  proof @moving_moves_middle(turned, pose)
  turned
}

// Returns the pose that `turned_in_place` puts the shape in, even if that's out of range.
pub fn Shape.pose_in_place(self, turn: Turn) -> Pose {
  claim result.turn == turn
  claim if @cells.is_empty() { result.shift == origin }
  claim if @bounds() is some(box) { box.keeps_middle_cell(result) }
  claim never panics
  claim terminates

  box = @bounds() else return Pose { turn }

  // Each middle is rounded before they're subtracted. Rounding their difference would make a domino
  // creep a little farther with each quarter turn.
  before = middle_cell(box.low, box.high)
  after = middle_cell(turn.point(box.low), turn.point(box.high))
  Pose { turn, shift: before.minus(after) }
}

// Returns the position halfway between two opposite corners of a box, rounded down.
fn middle_cell(a: Point, b: Point) -> Point {
  Point((a.x + b.x).floor_div(2), (a.y + b.y).floor_div(2), (a.z + b.z).floor_div(2))
}

// A middle may be between cells, so this is twice how far it is from the origin in a direction.
spec fn Bounds.twice_middle(self, direction: Face) -> Int {
  @low.along(direction) + @high.along(direction)
}

// The middles are at most half a cell apart along each axis, and they're level if some shift of
// whole cells could make them so.
spec fn Bounds.has_middle_near(self, other: Bounds) -> Bool {
  every face: Face {
    halves = other.twice_middle(face) - @twice_middle(face)
    -1 <= halves <= 1 and if halves % 2 == 0 { halves == 0 }
  }
}

// The box's middle rounds down to the same position after the pose as before it.
spec fn Bounds.keeps_middle_cell(self, pose: Pose) -> Bool {
  Pose { turn, shift } = pose
  (@twice_middle(turn.to_east) + 2 * shift.x).floor_div(2) == @twice_middle(:east).floor_div(2)
    and (@twice_middle(turn.to_north) + 2 * shift.y).floor_div(2)
      == @twice_middle(:north).floor_div(2)
    and (@twice_middle(turn.to_up) + 2 * shift.z).floor_div(2) == @twice_middle(:up).floor_div(2)
}
