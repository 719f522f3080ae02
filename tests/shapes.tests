import orientations { Cell, Marks, Point, Pose, Shape }
import ./model
import ./samples { Sample, Sketch }

test "joining keeps the markings of both shapes, even where they touch" {
  marks = Marks<Text> { east: "e", west: "w", north: "n", south: "s", up: "u", down: "d" }
  lower = Cell { at: Point(0, 0, 0), label: "red", marks }
  upper = Cell { at: Point(0, 0, 1), label: "blue", marks }
  (first, second) = each((lower, upper), (upper, lower))
  expect Shape.new([first]).joined(Shape.new([second])).cells == [lower, upper]
}

test "joining agrees with the model" (first: Sketch, second: Sketch, gap: samples.Small) {
  (ours, theirs) = (first.shape(), second.shape().moved(Pose { shift: Point(2 * gap, 0) }))
  (a, b) = (model.body(ours), model.body(theirs))
  if model.overlaps(a, b) {
    expect ours.joined(theirs) fails :overlap(at) and ours.has(at) and theirs.has(at)
    return
  }

  var both = copy a
  for at, value in b { both[at] = value }
  expect model.body(ours.joined(theirs)) == both
}

test "each cell is found whole" (sketch: Sketch) {
  shape = sketch.shape()
  expect shape.cells.all(cell => shape.get(cell.at) == cell)
}

test "cells are listed by x, then y, then z" {
  points = [Point(-1, 9, 9), Point(0, -1, 9), Point(0, 0, -1), Point(0, 0, 0)]
  expect Sample.filled(points.reversed(), 7).cells
    == points.map(at => Cell<Int, Int> { at, label: 7 })
}
