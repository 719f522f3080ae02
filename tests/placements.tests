import orientations {
  Cell, Marks, Moves, Point, Pose, Shape, Turn, cubes, max_distance, origin, squares,
}
import ./helpers { FaceTest, any_face, plain }
import ./model
import ./samples { MovesSketch, Sample, Sketch }

test "a cube has six neighbors, and a square has four" {
  one = plain([origin])
  expect one.placements(one, cubes, any_face).size == 6
  expect one.placements(one, squares, any_face).size == 4
}

type Plug = stud | socket

test "a stud goes into a socket, wherever the piece starts" {
  base = Shape<(), Plug>.new([Cell { at: Point(5, 5), label: (), marks: Marks { up: :stud } }])
  cap = Shape<(), Plug>.new([Cell { at: Point(-9, 2), label: (), marks: Marks { east: :socket } }])
  poses =
    base.placements(cap, cubes, (ours, theirs) => ours.mark == :stud and theirs.mark == :socket)
  expect poses.size == 1
  expect cap.moved(poses[0]).cells
    == [Cell { at: Point(5, 5, 1), label: (), marks: Marks { down: :socket } }]
}

test "one bad contact rules out a placement, whichever is seen first" {
  good = each(-1, 1)
  walls =
    Sample.new([Cell { at: Point(good, 0), label: 0 }, Cell { at: Point(-good, 0), label: 1 }])
  poses = walls.placements(plain([origin]), squares, (ours, theirs) => ours.label == theirs.label)
  expect Set.of(poses.map(pose => pose.shift))
    == Set.of([Point(2 * good, 0), Point(good, 1), Point(good, -1)])
}

test "a piece can be placed in a sealed hollow" {
  ring = plain([Point(1, 0), Point(-1, 0), Point(0, 1), Point(0, -1)])
  expect ring.placements(plain([origin]), squares, any_face).count(pose => pose == Pose {}) == 1
}

test "a tile that's turned over stays in the plane" {
  tile = Sample.new([Cell { at: origin, label: 0, marks: Marks { up: 1 } }])
  poses = tile.placements(tile, Moves.generated_by(:squares, [Turn.about(:x, 2)]), any_face)
  expect poses.size == 8 and poses.all(pose => pose.shift.z == 0)
}

test "nothing touches a shape that has no cells" {
  expect plain([]).placements(plain([origin]), cubes, any_face).is_empty()
  expect plain([origin]).placements(plain([]), cubes, any_face).is_empty()
}

test "squares outside the plane are refused" {
  (flat, raised) = (plain([origin]), plain([origin, Point(0, 0, each(-1, 1))]))
  expect flat.placements(raised, squares, any_face) fails :not_flat
  expect raised.placements(flat, squares, any_face) fails :not_flat
}

test "the space between cells costs nothing, and the edge of the range is reported" {
  (one, turn) = (plain([origin]), each(cubes.turns))
  expect plain([origin, turn.point(Point(max_distance - 1, 0))])
      .placements(one, cubes, any_face).size
    == 12
  expect plain([turn.point(Point(max_distance, 0))])
    .placements(one, cubes, any_face) fails :out_of_range
  expect one.placements(
    plain([origin, turn.point(Point(max_distance, 0))]),
    cubes,
    any_face,
  ) fails :out_of_range
}

test "thousands of placements in one orientation are all listed" {
  plate = plain(List.filled_by(60 * 60, i => Point(i / 60, i % 60)))
  poses = plate.placements(plain([origin]), cubes, any_face)
  expect poses.size == 2 * 60 * 60 + 4 * 60 and Set.of(poses).size == poses.size
}

test "at the edge of the range, only a placement that fits can be too far" {
  turn = each(cubes.turns)
  (edge, one) = (plain([turn.point(Point(max_distance, 0))]), plain([origin]))
  outward = turn.face(:east)
  expect edge.placements(one, cubes, (ours, _) => ours.face != outward).size == 5
  expect edge.placements(one, cubes, (ours, _) => ours.face == outward) fails :out_of_range
}

test "a piece can be brought from one end of the range to the other" {
  turn = each(cubes.turns)
  fixed = plain([turn.point(Point(max_distance - 2, 0))])
  domino = plain([Point(-max_distance, -max_distance), Point(1 - max_distance, -max_distance)])
  poses = fixed.placements(domino, cubes, any_face)
  expect poses.size == 30 and poses.all(pose => fixed.contacts(domino.moved(pose)).size == 1)
}

// Each face test gets shapes of its own.
test "placements agree with the model" (cases: [(Sketch, Sketch, MovesSketch); 9]) {
  face_test = each(FaceTest.all)
  (first, second, allowed) = cases[Int(face_test)]
  moves = allowed.moves()
  (fixed, piece) = (first.shape(moves.grid), second.shape(moves.grid))
  poses = fixed.placements(piece, moves, (ours, theirs) => face_test.passes(ours, theirs))
  expected = model.placements(
    model.body(fixed),
    model.body(piece),
    moves,
    (ours, theirs) => face_test.passes(ours, theirs),
  )
  expect poses.all(pose => moves.turns.has(pose.turn))
  expect in_order(poses.map(pose => model.posed(model.body(piece), pose))) == in_order(expected)
}

fn in_order(bodies: [model.Body]) -> List<List<(model.Vector, Int)>> {
  bodies.map(body => body.map((at, value) => (at, value)).sorted()).sorted()
}
