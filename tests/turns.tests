import orientations { Axis, Point, Turn }

// No two turns take this point to the same place.
const probe = Point(1, 2, 3)

test "quarter turns are counterclockwise from the positive end of their axis" {
  expect Turn.about(:x).point(probe) == Point(1, -3, 2)
  expect Turn.about(:y).point(probe) == Point(3, 2, -1)
  expect Turn.about(:z).point(probe) == Point(-2, 1, 3)
  expect Turn.about(:z).face(:east) == :north
}

test "a mirror reverses one axis" {
  expect Turn.mirror(:x).point(probe) == Point(-1, 2, 3)
  expect Turn.mirror(:y).point(probe) == Point(1, -2, 3)
  expect Turn.mirror(:z).point(probe) == Point(1, 2, -3)
}

test "quarter turns add up" (axis: Axis, first: i32, second: i32) {
  expect Turn.about(axis, first).then(Turn.about(axis, second))
    == Turn.about(axis, Int(first) + second)
}

test "any number of quarters is a turn" {
  axis = each(Axis.all)
  expect Turn.about(axis, -1) == Turn.about(axis).inverse()
  expect Turn.about(axis, Int.min_value()) == Turn.identity()
  expect Turn.about(axis, Int.max_value()) == Turn.about(axis, 3)
}

test "the turn before `then` is done first" {
  expect Turn.about(:z).then(Turn.about(:x)).face(:east) == :up
  expect Turn.about(:x).then(Turn.about(:z)).face(:east) == :north
}

test "a mirror changes hands, and a rotation doesn't" (turn: Turn, axis: Axis) {
  expect not Turn.identity().is_mirrored()
  expect turn.then(Turn.about(axis)).is_mirrored() == turn.is_mirrored()
  expect turn.then(Turn.mirror(axis)).is_mirrored() != turn.is_mirrored()
}

expect "{Turn.about(:z)} takes {probe}" == "(-y, x, z) takes (1, 2, 3)"
