// The 48 ways to map a cube onto itself: 24 rotations, and the mirror image of each.

part of orientations

// A rotation or a mirroring about the center of the cell at the origin. Each field is the face that
// ends up looking that way, so each turn has just one value.
pub type Turn { to_east: Face, to_north: Face, to_up: Face }
  where to_east.axis != to_north.axis and to_north.axis != to_up.axis and to_up.axis != to_east.axis

Turn is Equal

// A turn is shown as where it takes the point (x, y, z), as in "(-y, x, z)".
pub Turn is Shown {
  fn text(self) -> Text {
    "({signed_axis(@to_east)}, {signed_axis(@to_north)}, {signed_axis(@to_up)})"
  }
}

fn signed_axis(face: Face) -> Text { "{if face.is_positive { "" } else { "-" }}{face.axis}" }

// Returns the turn that changes nothing.
pub fn Turn.identity() -> Turn { Turn { to_east: :east, to_north: :north, to_up: :up } }

// Returns some quarter turns about an axis. They are counterclockwise as seen from its positive
// end, or clockwise if the number is negative.
pub fn Turn.about(axis: Axis, quarters: Int = 1) -> Turn {
  claim every p: Point {
    result.point(p) == match axis {
      :x => Point(p.x, spun(p.y, p.z, quarters).0, spun(p.y, p.z, quarters).1)
      :y => Point(spun(p.z, p.x, quarters).1, p.y, spun(p.z, p.x, quarters).0)
      :z => Point(spun(p.x, p.y, quarters).0, spun(p.x, p.y, quarters).1, p.z)
    }
  }

  quarter = match axis {
    :x => Turn { to_east: :east, to_north: :down, to_up: :north }
    :y => Turn { to_east: :up, to_north: :north, to_up: :west }
    :z => Turn { to_east: :south, to_north: :east, to_up: :up }
  }

  var turn = Turn.identity()
  for _ in 0..quarters.floor_mod(4) { turn = turn.then(quarter) }
  turn
}

// Returns the mirror that reverses one axis.
pub fn Turn.mirror(axis: Axis) -> Turn {
  claim every face: Face {
    result.face(face) == if face.axis == axis { face.opposite() } else { face }
  }

  match axis {
    :x => Turn { to_east: :west, to_north: :north, to_up: :up }
    :y => Turn { to_east: :east, to_north: :south, to_up: :up }
    :z => Turn { to_east: :east, to_north: :north, to_up: :down }
  }
}

// Returns where the turn takes a point.
pub fn Turn.point(self, point: Point) -> Point {
  Point(point.along(@to_east), point.along(@to_north), point.along(@to_up))
}

// Returns where the turn takes a face.
pub fn Turn.face(self, face: Face) -> Face {
  claim @source_of(result) == face

  if face.axis == @to_east.axis {
    if face == @to_east { :east } else { :west }
  } else if face.axis == @to_north.axis {
    if face == @to_north { :north } else { :south }
  } else {
    if face == @to_up { :up } else { :down }
  }
}

// Returns the face that the turn takes to this one.
fn Turn.source_of(self, face: Face) -> Face {
  match face {
    :east => @to_east
    :west => @to_east.opposite()
    :north => @to_north
    :south => @to_north.opposite()
    :up => @to_up
    :down => @to_up.opposite()
  }
}

// Returns the one turn that does this turn and then the next.
pub fn Turn.then(self, next: Turn) -> Turn {
  claim every point: Point { result.point(point) == next.point(@point(point)) }
  claim every face: Face { result.face(face) == next.face(@face(face)) }

  Turn {
    to_east: @source_of(next.to_east),
    to_north: @source_of(next.to_north),
    to_up: @source_of(next.to_up),
  }
}

// Returns the turn that undoes this one.
pub fn Turn.inverse(self) -> Turn {
  claim @then(result) == Turn.identity() and result.then(self) == Turn.identity()

  Turn { to_east: @face(:east), to_north: @face(:north), to_up: @face(:up) }
}

// Says whether the turn swaps left and right hands, which no real rotation can do.
pub fn Turn.is_mirrored(self) -> Bool {
  claim result != is_right_handed(@face(:east).step(), @face(:north).step(), @face(:up).step())

  swaps_axes = Int(@to_north.axis) != (Int(@to_east.axis) + 1) % 3
  reversed_axes = [@to_east, @to_north, @to_up].count(face => not face.is_positive)
  swaps_axes != (reversed_axes % 2 == 1)
}

// Where some counterclockwise quarter turns take a point of a plane.
spec fn spun(right: Int, up: Int, quarters: Int) -> (Int, Int) {
  match quarters.floor_mod(4) {
    0 => (right, up)
    1 => (-up, right)
    2 => (-right, -up)
    else => (up, -right)
  }
}

// The third direction is the cross product of the first two.
spec fn is_right_handed(a: Point, b: Point, c: Point) -> Bool {
  c.x == a.y * b.z - a.z * b.y and c.y == a.z * b.x - a.x * b.z and c.z == a.x * b.y - a.y * b.x
}

// The identity moves nothing.
claim every point: Point { Turn.identity().point(point) == point }

// Faces and points turn together, so a face still looks at the same neighbor afterward.
claim every turn: Turn {
  every face: Face { turn.face(face).step() == turn.point(face.step()) }
}

// A point is as far along each face as before, wherever that face now looks.
claim every turn: Turn {
  every point: Point {
    every face: Face {
      turn.point(point).along(turn.face(face)) == point.along(face)
    }
  }
}
