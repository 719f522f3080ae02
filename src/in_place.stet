// Turning a shape where it stands.

part of orientations

// Returns the shape turned, and then shifted so that the center of its bounds is where it was, or
// as near as the grid allows. It fails with `:out_of_range` if that would take a cell too far from
// the origin.
pub fn Shape.turned_in_place(self, turn: Turn) -> Shape<Label, Mark> fails ShapeError {
  @moved(@pose_in_place(turn))
}

// Returns the pose that `turned_in_place` puts the shape in, even if that's out of range.
pub fn Shape.pose_in_place(self, turn: Turn) -> Pose {
  box = @bounds() else return Pose { turn }

  // Each middle is rounded before they're subtracted. Rounding their difference would make a domino
  // creep a little farther with each quarter turn.
  before = middle_cell(box.low, box.high)
  after = middle_cell(turn.point(box.low), turn.point(box.high))
  Pose { turn, shift: before.minus(after) }
}

// Returns the position halfway between two opposite corners of a box, rounded down.
fn middle_cell(a: Point, b: Point) -> Point {
  Point((a.x + b.x).floor_div(2), (a.y + b.y).floor_div(2), (a.z + b.z).floor_div(2))
}
