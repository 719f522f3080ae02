import orientations {
  Cell, Marks, Moves, Point, Shape, cubes, cubes_with_mirrors, max_distance, origin, squares,
  squares_with_mirrors,
}
import ./puzzles {
  any_cell, any_face, box, labeled, plain, plugs_meet, soma_pieces, stud, stud_and_socket,
  stud_then_socket, three_dominoes,
}
import ./samples { Sample }

// Counts the families without mirrors, and then with them.
fn counts(container: Sample, pieces: [Sample]) -> List<Int> {
  [squares, squares_with_mirrors].map(
    moves => container.distinct_packings(pieces, squares, moves, any_cell, any_face).size
  )
}

test "the pieces' labels tell packings apart" {
  expect counts(box(2, 3), three_dominoes()) == [2, 2]
  expect counts(box(2, 3), three_dominoes([0, 1, 2])) == [9, 6]
}

test "the container's labels and markings tell packings apart" {
  expect counts(box(3, 3), [box(2, 1)]) == [3, 2]
  expect counts(labeled(box(3, 3), at => Int(at == origin)), [box(2, 1)]) == [12, 6]

  marked = Sample.new(box(3, 3).cells.map(cell => Cell { ..cell, marks: Marks { north: 1 } }))
  expect counts(marked, [box(2, 1)]) == [12, 7]
}

test "a family is listed even if the tests refuse the rest of it" {
  (upright, pieces) = (box(1, 1, 2), stud_and_socket())
  expect upright.distinct_packings(pieces, cubes, cubes, any_cell, any_face).size == 12
  expect upright.distinct_packings(pieces, cubes, cubes, any_cell, plugs_meet).size == 1
  expect upright.distinct_packings(pieces, cubes, cubes, any_cell, stud_then_socket).is_empty()

  refused = each(orientations.Face.up, :down)
  found = upright.distinct_packings(
    pieces,
    cubes,
    cubes,
    (_, cell) => cell.marks.on(refused) != stud,
    plugs_meet,
  )
  expect found.size == 1
  expect pieces[0].moved(found[0][0]).cells[0].marks.on(refused.opposite()) == stud
}

test "the Soma cube has 480 solutions, or 240 if mirror images are alike" {
  (cube, pieces) = (box(3, 3, 3), soma_pieces())
  expect cube.distinct_packings(pieces, cubes, cubes, any_cell, any_face).size == 480
  expect cube.distinct_packings(pieces, cubes, cubes_with_mirrors, any_cell, any_face).size == 240
}

test "a limit counts the distinct packings, and ends the search" {
  (tray, pieces) = (box(10, 10), List.filled(50, box(2, 1)))
  five = tray.distinct_packings(pieces, squares, squares, any_cell, any_face, limit: 5)
  expect five.size == 5
  expect tray.distinct_packings(pieces, squares, squares, any_cell, any_face, limit: 2) == five[..2]
  expect tray.distinct_packings(pieces, squares, squares, any_cell, any_face, limit: each(0, -1))
    .is_empty()
  expect counts(tray, pieces + [box(2, 1)]) == [0, 0]
}

test "no pieces make one family" { expect counts(box(each(0, 2), 2), []) == [1, 1] }

test "a symmetry can swap the ends of the range" {
  container = plain([origin, Point(max_distance, 0)])
  cube = plain([Point(-max_distance, 0)])
  sizes = [0, 1, 2, 3].map(
    n => container.distinct_packings(List.filled(n, cube), cubes, cubes, any_cell, any_face).size
  )
  expect sizes == [1, 1, 1, 0]
}

test "squares outside the plane are refused if either set of moves is for squares" {
  (moves, compared_by) = each((squares, cubes), (cubes, squares))
  (flat, raised) = (box(2, 2), plain([Point(0, 0, 1)]))
  limit: Int? = each(none, 0)
  expect flat.distinct_packings(
    [raised],
    moves,
    compared_by,
    any_cell,
    any_face,
    limit,
  ) fails :not_flat
  expect raised.distinct_packings([], moves, compared_by, any_cell, any_face, limit) fails :not_flat
}

type Wood = oak | ash | elm

fn wooden(shape: Sample) -> Shape<Wood, Wood> {
  shape.relabeled(label => Wood.all[label], mark => Wood.all[mark])
}

test "labels and markings need no order" {
  pieces = three_dominoes([0, 1, 2]).map(piece => wooden(piece))
  expect wooden(box(2, 3))
      .distinct_packings(pieces, squares, squares, (_, _) => true, (_, _) => true).size
    == 9
}
