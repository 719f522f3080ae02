import orientations {
  Cell, Marks, Point, Pose, Shape, Turn, cubes, cubes_with_mirrors, max_distance, origin, squares,
  squares_with_mirrors,
}
import ./model
import ./samples { MovesSketch, Sample, Sketch }

test "S and Z are one shape only if mirrors are allowed, or they can be turned over" {
  s = Sample.filled([Point(0, 0), Point(1, 0), Point(1, 1), Point(2, 1)], 0)
  z = Sample.filled([Point(0, 1), Point(1, 1), Point(1, 0), Point(2, 0)], 0)
  expect s.canonical(squares) != z.canonical(squares)
  expect s.canonical(squares_with_mirrors) == z.canonical(squares_with_mirrors)
  expect s.canonical(cubes) == z.canonical(cubes)
}

test "the first cell that differs decides, by position, label and then markings" {
  shape = Shape<Text, Text>.new([
    Cell { at: Point(4, 4), label: "b" },
    Cell { at: Point(5, 4), label: "a", marks: Marks { up: "q", down: "p" } },
  ])

  expect shape.canonical(cubes).cells == [
    Cell { at: origin, label: "a", marks: Marks { up: "p", down: "q" } },
    Cell { at: Point(0, 1), label: "b" },
  ]
}

test "a canonical form is at the origin, even if the shape is above the plane" {
  domino = Sample.filled([Point(3, 4, 7), Point(4, 4, 7)], 0)
  expect domino.canonical(squares) == Sample.filled([origin, Point(0, 1)], 0)
}

test "a shape with no cells is its own canonical form" {
  expect Sample.new([]).canonical(squares) == Sample.new([])
}

// Callers save canonical forms, so a change to any answer in these three tests would lose their
// data.
test "a saved die is still canonical" {
  saved = Sample.new([
    Cell {
      at: origin,
      label: 0,
      marks: Marks { east: 1, west: 6, north: 2, south: 5, up: 3, down: 4 },
    },
  ])

  expect saved.oriented(each(cubes_with_mirrors.turns)).canonical(cubes_with_mirrors) == saved
}

test "a single marking ends up on the last face that it can reach" {
  cube = Sample.new([Cell { at: origin, label: 0, marks: Marks { east: -1 } }])
  expect cube.canonical(cubes).cells[0].marks == Marks { down: -1 }
  expect cube.canonical(squares).cells[0].marks == Marks { south: -1 }
}

test "a lower position beats a lower label" {
  saved = Sample.new([
    Cell { at: Point(0, 0), label: 9 },
    Cell { at: Point(0, 1), label: 5 },
    Cell { at: Point(1, 1), label: 1 },
    Cell { at: Point(2, 1), label: 0 },
    Cell { at: Point(1, 2), label: 0 },
  ])

  expect saved.oriented(each(squares.turns)).canonical(squares) == saved
}

test "the canonical form is the model's least orientation" (sketch: Sketch, allowed: MovesSketch) {
  (shape, moves) = (sketch.shape(), allowed.moves())
  expect model.rows(model.body(shape.canonical(moves)))
    == model.canonical_rows(model.body(shape), moves.turns)
}

// With one cell, positions and labels always tie, so the markings have to decide.
test "a single marked cube has the model's canonical form" (
  marks: [samples.Kind?; 6],
  allowed: MovesSketch,
) {
  [east, west, north, south, up, down] = marks
  cube =
    Sample.new([Cell { at: origin, label: 0, marks: Marks { east, west, north, south, up, down } }])
  moves = allowed.moves()
  expect model.rows(model.body(cube.canonical(moves)))
    == model.canonical_rows(model.body(cube), moves.turns)
}

test "forms match just when the model can move one shape onto the other" (
  first: Sketch,
  second: Sketch?,
  turn: Turn,
  allowed: MovesSketch,
) {
  (shape, moves) = (first.shape(), allowed.moves())
  other = (second else first).shape().moved(Pose { turn, shift: Point(-4, 9, 1) })
  can_match = not model.turns_onto(model.body(shape), model.body(other), moves.turns).is_empty()
  expect (shape.canonical(moves) == other.canonical(moves)) == can_match
  expect shape.moved(shape.canonical_pose(moves)) == shape.canonical(moves)
}

test "the widest shape has a canonical form" {
  far = Point(max_distance, -max_distance, max_distance)
  shape = Sample.filled([origin, far, Point(1, -2, 3)], 0)
  turned = shape.moved(Pose { turn: each(cubes_with_mirrors.turns) })
  expect turned.canonical(cubes_with_mirrors) == shape.canonical(cubes_with_mirrors)
}

type Color = red | blue
type Plug = stud | socket

test "variants are ordered by what they're relabeled as" {
  shape = Shape<Color, Plug>.new([
    Cell { at: origin, label: :blue, marks: Marks { up: :stud, down: :socket } },
    Cell { at: Point(1, 0), label: :red },
  ]).oriented(each(cubes.turns))

  pose = shape.relabeled(color => Int(color), plug => Int(plug)).canonical_pose(cubes)
  expect shape.moved(pose).cells == [
    Cell { at: origin, label: :red },
    Cell { at: Point(0, 0, 1), label: :blue, marks: Marks { north: :stud, south: :socket } },
  ]
}
