import orientations { Cell, Marks, Point, Pose, Turn, cubes, cubes_with_mirrors, origin, squares }
import ./model
import ./samples { MovesSketch, Sample, Sketch }

fn marked_cube(marks: Marks<Int>) -> Sample { Sample.new([Cell { at: origin, label: 0, marks }]) }

test "markings break a cube's symmetry" {
  expect marked_cube(Marks {}).orientations(cubes).size == 1
  expect marked_cube(Marks { up: 1, down: 1 }).orientations(cubes).size == 3
  expect marked_cube(Marks { up: 1, down: 2 }).orientations(cubes).size == 6
  expect marked_cube(Marks { up: 1, east: 1, north: 1 }).orientations(cubes).size == 8
}

test "only a mirror makes a left-handed die from a right-handed one" {
  right = marked_cube(Marks { east: 1, west: 6, north: 2, south: 5, up: 3, down: 4 })
  left = marked_cube(Marks { east: 6, west: 1, north: 2, south: 5, up: 3, down: 4 })
  expect right.orientations(cubes).size == 24 and right.orientations(cubes_with_mirrors).size == 48
  expect right.poses_onto(left, cubes).is_empty()
  expect right.poses_onto(left, cubes_with_mirrors) == [Pose { turn: Turn.mirror(:x) }]
}

test "a symmetry includes the shift that puts the shape back" {
  domino = Sample.filled([Point(5, 1), Point(6, 1)], 0)
  expect domino.symmetries(squares)
    == [Pose {}, Pose { turn: Turn.about(:z, 2), shift: Point(11, 2) }]
}

test "a shape with no cells has one orientation, and every symmetry" {
  expect Sample.new([]).orientations(cubes).size == 1
  expect Sample.new([]).symmetries(cubes).size == 24
}

test "two poses take a domino onto another, and bring it down to the plane" {
  raised = Sample.filled([Point(3, 4, 7), Point(4, 4, 7)], 0)
  expect raised.poses_onto(Sample.filled([origin, Point(1, 0)], 0), squares)
    == [Pose { shift: Point(-3, -4, -7) }, Pose { turn: Turn.about(:z, 2), shift: Point(4, 4, -7) }]
}

test "each turn takes a shape with no cells onto another, and none onto a domino" {
  (empty, domino) = (Sample.new([]), Sample.filled([origin, Point(1, 0)], 0))
  expect empty.poses_onto(empty, squares) == squares.turns.map(turn => Pose { turn })
  expect empty.poses_onto(domino, squares).is_empty()
  expect domino.poses_onto(empty, squares).is_empty()
}

test "orientations agree with the model" (sketch: Sketch, allowed: MovesSketch) {
  (shape, moves) = (sketch.shape(), allowed.moves())
  found = shape.orientations(moves)
  expected = model.orientations_of(model.body(shape), moves.turns)
  expect found.size == expected.size
  for i, orientation in found {
    expect model.is_shift_of(model.body(orientation.shape), expected[i])
    expect shape.moved(orientation.pose) == orientation.shape
  }

  expect found.size * shape.symmetries(moves).size == moves.turns.size
}

test "the identity comes first" (sketch: Sketch, allowed: MovesSketch) {
  (shape, moves) = (sketch.shape(), allowed.moves())
  expect moves.turns[0] == Turn.identity()
  expect shape.orientations(moves)[0].pose.turn == Turn.identity()
  expect shape.symmetries(moves)[0] == Pose {}
}

test "symmetries agree with the model" (sketch: Sketch, allowed: MovesSketch) {
  (shape, moves) = (sketch.shape(), allowed.moves())
  (found, body) = (shape.symmetries(moves), model.body(shape))
  expect found.map(pose => pose.turn) == model.turns_onto(body, body, moves.turns)
  expect found.all(pose => model.posed(body, pose) == body)
}

test "the poses from one shape onto another agree with the model" (
  sketch: Sketch,
  turn: Turn,
  allowed: MovesSketch,
) {
  (shape, moves) = (sketch.shape(), allowed.moves())
  other = shape.moved(Pose { turn, shift: Point(7, -3, 2) })
  poses = shape.poses_onto(other, moves)
  expect poses.map(pose => pose.turn)
    == model.turns_onto(model.body(shape), model.body(other), moves.turns)
  expect poses.all(pose => shape.moved(pose) == other)
}
