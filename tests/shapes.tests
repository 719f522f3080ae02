import orientations {
  Bounds, Cell, Marks, Point, Pose, Shape, ShapeError, cubes, max_distance, origin,
}
import ./model
import ./samples { Sample, Sketch }

type Letters = Shape<Char, ()>

test "the order of the cells doesn't matter, but their labels do" {
  shape = Letters.filled([Point(1, 0), Point(0, 5)], 'a')
  expect shape == Letters.filled([Point(0, 5), Point(1, 0)], 'a')
  expect shape != Letters.filled([Point(0, 5), Point(1, 0)], 'b')
}

test "two cells can't share a position, even if they're alike" {
  expect Letters.filled([Point(1, 2), origin, Point(1, 2)], 'a') fails :overlap(Point {
    x: 1,
    y: 2,
    z: 0,
  })

  expect "{ShapeError.overlap(Point(1, 2))}" == "there are two cells at (1, 2, 0)"
}

test "a shape can reach the limits, but not pass them" {
  turn = each(cubes.turns)
  far = turn.point(Point(max_distance, 0))
  expect Letters.filled([origin, far], 'a').cells.size == 2
  expect Letters.filled([turn.point(Point(-1, 0)), far], 'a') fails :too_wide
  expect Letters.filled([turn.point(Point(max_distance + 1, 0))], 'a') fails :out_of_range
  expect Letters.filled([turn.point(Point(Int.max_value(), 0))], 'a') fails :out_of_range
}

test "joining keeps both shapes' labels, and refuses an overlap" {
  left = Letters.filled([origin], 'a')
  both = left.joined(Letters.filled([Point(1, 0)], 'b'))
  expect both.cells.map(cell => cell.label) == ['a', 'b']
  expect both.joined(left) fails :overlap(_)
}

test "a cell is found just where there is one" {
  points = [Point(1, 0, 1), Point(0, 1, 0), Point(0, 1, 1), Point(1, 1, 0)]
  at = Point(each(-1..3), each(-1..3), each(-1..3))
  expect Letters.filled(points, 'a').get(at)?.at == if points.has(at) { some(at) } else { none }
}

test "the bounds are the smallest box around the cells" {
  shape = Letters.filled([Point(-2, 5, 1), Point(3, -4, 2), Point(0, 0, 9)], 'a')
  expect shape.bounds() == Bounds { low: Point(-2, -4, 1), high: Point(3, 5, 9) }
  expect Letters.new([]).bounds() is none
}

test "two shapes can be too far apart to join" {
  (west, east) =
    (Letters.filled([Point(-1, 0)], 'a'), Letters.filled([Point(max_distance, 0)], 'a'))
  expect west.joined(east) fails :too_wide
}

// The other tests and the claims take the limit from the code, and this takes it from README.md.
expect max_distance == 10.pow(18)

test "each failure has its own message" {
  expect "{ShapeError.out_of_range}" == "a cell is more than 1000000000000000000 from the origin"
  expect "{ShapeError.too_wide}" == "two cells are more than 1000000000000000000 apart"
  expect "{ShapeError.not_flat}" == "a square isn't in the plane z = 0"
}

test "joining keeps the markings of both shapes, even where they touch" {
  marks = Marks<Text> { east: "e", west: "w", north: "n", south: "s", up: "u", down: "d" }
  lower = Cell { at: Point(0, 0, 0), label: "red", marks }
  upper = Cell { at: Point(0, 0, 1), label: "blue", marks }
  (first, second) = each((lower, upper), (upper, lower))
  expect Shape.new([first]).joined(Shape.new([second])).cells == [lower, upper]
}

test "joining agrees with the model" (first: Sketch, second: Sketch, gap: samples.Small) {
  (ours, theirs) = (first.shape(), second.shape().moved(Pose { shift: Point(2 * gap, 0) }))
  (a, b) = (model.body(ours), model.body(theirs))
  if model.overlaps(a, b) {
    expect ours.joined(theirs) fails :overlap(at) and ours.has(at) and theirs.has(at)
    return
  }

  var both = copy a
  for at, value in b { both[at] = value }
  expect model.body(ours.joined(theirs)) == both
}

test "each cell is found whole" (sketch: Sketch) {
  shape = sketch.shape()
  expect shape.cells.all(cell => shape.get(cell.at) == cell)
}

test "cells are listed by x, then y, then z" {
  points = [Point(-1, 9, 9), Point(0, -1, 9), Point(0, 0, -1), Point(0, 0, 0)]
  expect Sample.filled(points.reversed(), 7).cells
    == points.map(at => Cell<Int, Int> { at, label: 7 })
}

test "relabeling leaves everything in its place" (sketch: Sketch) {
  shape = sketch.shape()
  expected = Map.of_pairs(model.body(shape).map((at, value) => (at, value + 5)))
  expect model.body(shape.relabeled(label => label + 5, mark => mark + 5)) == expected
}
