import orientations { Cell, Marks, Point, Pose, Shape, Turn, cubes_with_mirrors, max_distance }
import ./model
import ./samples { Sample, Sketch }

type Plug = stud | socket
type Part = Shape<Text, Plug>

fn plain(points: [Point]) -> Part { Part.filled(points, "") }

// Labels the points a, b and c, in order.
fn lettered(points: [Point]) -> Part {
  Part.new(List.filled_by(points.size, i => Cell<Text, Plug> {
    at: points[i],
    label: ["a", "b", "c"][i],
  }))
}

fn brick(low: Point, high: Point, marks: Marks<Plug>) -> Part {
  var cells = List<Cell<Text, Plug>>()
  for x in low.x..=high.x {
    for y in low.y..=high.y {
      for z in low.z..=high.z { cells.push(Cell { at: Point(x, y, z), label: "", marks }) }
    }
  }

  Part.new(cells)
}

test "a bar turns about its middle square" {
  bar = lettered([Point(10, 20), Point(11, 20), Point(12, 20)])
  turn = Turn.about(:z)
  expect bar.turned_in_place(turn) == lettered([Point(11, 19), Point(11, 20), Point(11, 21)])
  expect bar.pose_in_place(turn) == Pose { turn, shift: Point(31, 9, 0) }
}

test "a brick turns about a middle that's between its cells" {
  (low, high) = (Point(-7, 3, 5), Point(-4, 4, 5))
  start = brick(low, high, Marks { up: :stud })
  expect start.turned_in_place(Turn.about(:z))
    == brick(Point(-6, 2, 5), Point(-5, 5, 5), Marks { up: :stud })
  expect start.turned_in_place(Turn.about(:x, 2)) == brick(low, high, Marks { down: :stud })
}

test "mirrors and half turns keep an L in its bounds" {
  l = plain([Point(4, 4), Point(5, 4), Point(6, 4), Point(4, 5)])
  expect l.turned_in_place(Turn.mirror(:x))
    == plain([Point(4, 4), Point(5, 4), Point(6, 4), Point(6, 5)])
  expect l.turned_in_place(Turn.about(:z, 2))
    == plain([Point(4, 5), Point(5, 5), Point(6, 5), Point(6, 4)])
  expect l.turned_in_place(Turn.about(:x, 2))
    == plain([Point(4, 5), Point(5, 5), Point(6, 5), Point(4, 4)])
  expect l.turned_in_place(Turn.identity()) == l
  expect l.pose_in_place(Turn.identity()) == Pose {}
}

test "two separate cubes turn about the gap between them" {
  expect lettered([Point(0, 0, 0), Point(4, 2, 6)]).turned_in_place(Turn.about(:x))
    == lettered([Point(0, 4, 2), Point(4, -2, 4)])
}

test "a cube turns in a corner of the range" {
  at = Point(max_distance, -max_distance, max_distance)
  expect brick(at, at, Marks { east: :stud }).turned_in_place(Turn.about(:z))
    == brick(at, at, Marks { north: :stud })
}

test "a bar can't turn out of range, but still has a pose" {
  bar = plain([Point(max_distance, 0), Point(max_distance, 1), Point(max_distance, 2)])
  turn = Turn.about(:z)
  expect bar.turned_in_place(turn) fails :out_of_range
  expect bar.pose_in_place(turn)
    == Pose { turn, shift: Point(max_distance + 1, 1 - max_distance, 0) }
}

test "an empty shape stays empty, with no shift" {
  turn = Turn.about(:y)
  expect plain([]).turned_in_place(turn) == plain([])
  expect plain([]).pose_in_place(turn) == Pose { turn, shift: Point(0, 0, 0) }
}

test "a domino keeps its lower square, and is back after four quarter turns" {
  (x, y) = (each(-8, -1, 0, 5), each(-3, -1, 0, 6))
  (corner, east, north) = (Point(x, y), Point(x + 1, y), Point(x, y + 1))
  var domino = lettered([corner, east])
  for next in [[corner, north], [east, corner], [north, corner], [corner, east]] {
    domino = domino.turned_in_place(Turn.about(:z))
    expect domino == lettered(next)
  }
}

test "the edge of the range doesn't change which way a domino goes" {
  (east, west) = (max_distance, -max_distance)
  expect plain([Point(east, 0), Point(east, 1)]).turned_in_place(Turn.about(:z)) fails :out_of_range
  expect plain([Point(west, 0), Point(west, 1)]).turned_in_place(Turn.about(:z))
    == plain([Point(west, 0), Point(west + 1, 0)])
}

test "the widest shape turns in each corner of the range" {
  corner = Point(max_distance, max_distance, max_distance)
  shape = lettered([Point(0, 0, 0), each(cubes_with_mirrors.turns).point(corner)])
  turn = each(cubes_with_mirrors.turns)
  expect shape.turned_in_place(turn).bounds() == shape.bounds()
}

// A sample, somewhere near the origin.
data Placed { sketch: Sketch, x: Offset, y: Offset, z: Offset }
type Offset = Int where -5 <= it <= 5

fn Placed.shape(self) -> Sample { @sketch.shape().moved(Pose { shift: Point(@x, @y, @z) }) }

test "turning in place agrees with the model" (placed: Placed, turn: Turn) {
  shape = placed.shape()
  wanted = model.turned_in_place(model.body(shape), turn)
  expect model.body(shape.turned_in_place(turn)) == wanted
  expect model.posed(model.body(shape), shape.pose_in_place(turn)) == wanted
  expect shape.pose_in_place(turn).turn == turn
}

test "the middle moves by half a cell at most" (placed: Placed, turn: Turn) {
  shape = placed.shape()
  before = model.middle(model.body(shape)) else return
  after = model.middle(model.body(shape.turned_in_place(turn))) else panic("no cells are left")

  // The model's lengths are in quarters of a cell.
  for axis in 0..3 {
    is_possible = (after[axis] - before[axis]) % 4 == 0
    expect (after[axis] - before[axis]).abs() == if is_possible { 0 } else { 2 }
  }
}

test "turns in a row don't make a shape drift" (placed: Placed, turns: List<Turn>) {
  start = placed.shape()
  var shape = start, pose = Pose {}
  for turn in turns {
    pose = pose.then(shape.pose_in_place(turn))
    shape = shape.turned_in_place(turn)
  }

  expect shape == start.turned_in_place(pose.turn)
  expect pose == start.pose_in_place(pose.turn)
  expect shape.turned_in_place(pose.turn.inverse()) == start
}
