import orientations { Cell, Face, Marks, Point, Pose, Shape, Turn, max_distance }
import ./model
import ./samples { Sample, Sketch }

data SmallPose { turn: Turn, x: i32, y: i32, z: i32 }

fn SmallPose.pose(self) -> Pose { Pose { turn: @turn, shift: Point(@x, @y, @z) } }

test "labels and markings are carried along" {
  oven = Shape<Text, Text>.new([
    Cell { at: Point(2, 0), label: "oven", marks: Marks { east: "door", up: "hob" } },
  ])
  expect oven.moved(Pose { turn: Turn.about(:z), shift: Point(0, 0, 5) }).cells
    == [Cell { at: Point(0, 2, 5), label: "oven", marks: Marks { north: "door", up: "hob" } }]
  expect oven.moved(Pose { turn: Turn.mirror(:x) }).cells
    == [Cell { at: Point(-2, 0), label: "oven", marks: Marks { west: "door", up: "hob" } }]
}

test "moving agrees with the model" (sketch: Sketch, move: SmallPose) {
  shape = sketch.shape()
  expect model.body(shape.moved(move.pose())) == model.posed(model.body(shape), move.pose())
}

test "poses compose and invert" (sketch: Sketch, first: SmallPose, second: SmallPose) {
  shape = sketch.shape()
  moved = shape.moved(first.pose())
  expect moved.moved(second.pose()) == shape.moved(first.pose().then(second.pose()))
  expect moved.moved(first.pose().inverse()) == shape
}

test "a shape can cross the whole range, but not leave it" {
  turn = each(orientations.cubes.turns)
  shape = Sample.filled([turn.point(Point(-max_distance, 0))], 0)
  expect shape.moved(Pose { shift: turn.point(Point(2 * max_distance, 0)) })
    == Sample.filled([turn.point(Point(max_distance, 0))], 0)

  too_far = each(-1, 2 * max_distance + 1, Int.max_value(), -Int.max_value())
  expect shape.moved(Pose { shift: turn.point(Point(too_far, 0)) }) fails :out_of_range
}

test "poses that cross the whole range compose and invert" {
  corner = Point(max_distance, max_distance, max_distance)
  shape = Sample.filled([corner], 0)
  across = Pose { shift: corner.plus(corner) }.inverse()
  turn = each(orientations.cubes_with_mirrors.turns)
  back = Pose { turn, shift: corner.plus(turn.point(corner)) }
  expect shape.moved(across).moved(back) == shape
  expect shape.moved(across.then(back)) == shape
}
