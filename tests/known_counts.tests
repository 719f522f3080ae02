// Grows every shape of a few cells, and compares how many there are with the published counts in
// the On-Line Encyclopedia of Integer Sequences. Unlike the model, those share no beliefs with us.
import orientations {
  Moves, Shape, cubes, cubes_with_mirrors, origin, squares, squares_with_mirrors,
}

fn counts(moves: Moves, max_cells: Int) -> List<Int> {
  one = Shape<(), ()>.filled([origin], ())
  var shapes = Set.of([one]), sizes: List<Int> = [1]
  for _ in 1..max_cells {
    var larger = Set<Shape<(), ()>>()
    for shape in shapes {
      for pose in shape.placements(one, moves, (_, _) => true) {
        larger.add(shape.joined(one.moved(pose)).canonical(moves))
      }
    }

    sizes.push(larger.size)
    shapes = larger
  }

  sizes
}

test "free, one-sided and fixed polyominoes (A000105, A000988, A001168)" {
  expect counts(squares_with_mirrors, 8) == [1, 1, 2, 5, 12, 35, 108, 369]
  expect counts(squares, 8) == [1, 1, 2, 7, 18, 60, 196, 704]
  expect counts(Moves.generated_by(:squares, []), 7) == [1, 2, 6, 19, 63, 216, 760]
}

test "free, one-sided and fixed polycubes (A038119, A000162, A001931)" {
  expect counts(cubes_with_mirrors, 6) == [1, 1, 2, 7, 23, 112]
  expect counts(cubes, 7) == [1, 1, 2, 8, 29, 166, 1023]
  expect counts(Moves.generated_by(:cubes, []), 5) == [1, 3, 15, 86, 534]
}
