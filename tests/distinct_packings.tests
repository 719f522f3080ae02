import orientations {
  Cell, Marks, Moves, Point, Shape, Turn, cubes, cubes_with_mirrors, max_distance, origin, squares,
  squares_with_mirrors,
}
import ./helpers {
  any_cell, any_face, box, drawn, labeled, pentominoes, plain, plugs_meet, soma_pieces, stud,
  stud_and_socket, stud_then_socket, three_dominoes,
}
import ./samples { Sample }

// Counts the families without mirrors, and then with them.
fn counts(container: Sample, pieces: [Sample]) -> List<Int> {
  [squares, squares_with_mirrors].map(
    moves => container.distinct_packings(pieces, squares, moves, any_cell, any_face).size
  )
}

test "the pieces' labels tell packings apart" {
  expect counts(box(2, 3), three_dominoes()) == [2, 2]
  expect counts(box(2, 3), three_dominoes([0, 1, 2])) == [9, 6]
}

test "the container's labels and markings tell packings apart" {
  expect counts(box(3, 3), [box(2, 1)]) == [3, 2]
  expect counts(labeled(box(3, 3), at => Int(at == origin)), [box(2, 1)]) == [12, 6]

  marked = Sample.new(box(3, 3).cells.map(cell => Cell { ..cell, marks: Marks { north: 1 } }))
  expect counts(marked, [box(2, 1)]) == [12, 7]
}

test "a family is listed even if the tests refuse the rest of it" {
  (upright, pieces) = (box(1, 1, 2), stud_and_socket())
  expect upright.distinct_packings(pieces, cubes, cubes, any_cell, any_face).size == 12
  expect upright.distinct_packings(pieces, cubes, cubes, any_cell, plugs_meet).size == 1
  expect upright.distinct_packings(pieces, cubes, cubes, any_cell, stud_then_socket).is_empty()

  refused = each(orientations.Face.up, :down)
  found = upright.distinct_packings(
    pieces,
    cubes,
    cubes,
    (_, cell) => cell.marks.on(refused) != stud,
    plugs_meet,
  )
  expect found.size == 1
  expect pieces[0].moved(found[0][0]).cells[0].marks.on(refused.opposite()) == stud
}

test "the Soma cube has 480 solutions, or 240 if mirror images are alike" {
  (cube, pieces) = (box(3, 3, 3), soma_pieces())
  expect cube.distinct_packings(pieces, cubes, cubes, any_cell, any_face).size == 480
  expect cube.distinct_packings(pieces, cubes, cubes_with_mirrors, any_cell, any_face).size == 240
}

test "a calendar puzzle has 79 solutions for one date, and no two are alike" {
  tray = drawn(".#####/######/#######/.######/#######/#######/###")
  pieces = [box(2, 3)] + "LNPUVYZ".bytes.map(name => pentomino(name))
  moves = squares_with_mirrors
  found = tray.packings(pieces, moves, any_cell, any_face)
  expect found.size == 79
  expect tray.distinct_packings(pieces, moves, moves, any_cell, any_face) == found
}

fn pentomino(name: u8) -> Sample {
  pentominoes()["FILNPTUVWXYZ".find(name) else panic("not a pentomino")]
}

test "six blocks go in a cube in one way, which leaves a diagonal empty" {
  (cube, blocks) = (box(3, 3, 3), List.filled(6, box(1, 2, 2)))
  found = cube.packings(blocks, cubes, any_cell, any_face)
  expect found.size == 8
  for compared_by in [cubes, cubes_with_mirrors] {
    expect cube.distinct_packings(blocks, cubes, compared_by, any_cell, any_face).size == 1
  }

  for poses in found {
    placed = poses.map(pose => blocks[0].moved(pose))
    empty = cube.cells.map(cell => cell.at).filter(at => not placed.any(block => block.has(at)))
    corner = empty[0]
    expect [corner.x, corner.y, corner.z].all(along => along != 1)
    expect empty == [corner, Point(1, 1, 1), Point(2, 2, 2).minus(corner)]
  }
}

test "packings can be compared by more or fewer turns than the pieces make" {
  (cube, dominoes) = (box(2, 2, 2), List.filled(4, box(2, 1)))
  upright = Moves.generated_by(:cubes, [Turn.about(:z)])
  (moves, all, by_upright, by_any) = each((upright, 4, 2, 2), (cubes, 9, 4, 2))
  expect cube.packings(dominoes, moves, any_cell, any_face).size == all
  expect cube.distinct_packings(dominoes, moves, upright, any_cell, any_face).size == by_upright
  expect cube.distinct_packings(dominoes, moves, cubes, any_cell, any_face).size == by_any
}

test "mirrors only make packings alike if each piece's mirror image is there too" {
  (tray, l, j) = (box(4, 4), drawn("###/#.."), drawn("###/..#"))
  kits: List<List<Sample>> = [[l], [l, l], [l, j]]
  expect kits.map(kit => tray.packings(kit, squares, any_cell, any_face).size) == [24, 86, 156]
  expect kits.map(kit => counts(tray, kit)) == [[6, 6], [24, 24], [39, 22]]
}

test "a limit counts the distinct packings, and ends the search" {
  (tray, pieces) = (box(10, 10), List.filled(50, box(2, 1)))
  five = tray.distinct_packings(pieces, squares, squares, any_cell, any_face, limit: 5)
  expect five.size == 5
  expect tray.distinct_packings(pieces, squares, squares, any_cell, any_face, limit: 2) == five[..2]
  expect tray.distinct_packings(pieces, squares, squares, any_cell, any_face, limit: each(0, -1))
    .is_empty()
  expect counts(tray, pieces + [box(2, 1)]) == [0, 0]
}

test "no pieces make one family" { expect counts(box(each(0, 2), 2), []) == [1, 1] }

test "a symmetry can swap the ends of the range" {
  container = plain([origin, Point(max_distance, 0)])
  cube = plain([Point(-max_distance, 0)])
  sizes = [0, 1, 2, 3].map(
    n => container.distinct_packings(List.filled(n, cube), cubes, cubes, any_cell, any_face).size
  )
  expect sizes == [1, 1, 1, 0]
}

test "squares outside the plane are refused if either set of moves is for squares" {
  (moves, compared_by) = each((squares, cubes), (cubes, squares))
  (flat, raised) = (box(2, 2), plain([Point(0, 0, 1)]))
  limit: Int? = each(none, 0)
  expect flat.distinct_packings(
    [raised],
    moves,
    compared_by,
    any_cell,
    any_face,
    limit,
  ) fails :not_flat
  expect raised.distinct_packings([], moves, compared_by, any_cell, any_face, limit) fails :not_flat
}

type Wood = oak | ash | elm

fn wooden(shape: Sample) -> Shape<Wood, Wood> {
  shape.relabeled(label => Wood.all[label], mark => Wood.all[mark])
}

test "labels and markings need no order" {
  pieces = three_dominoes([0, 1, 2]).map(piece => wooden(piece))
  expect wooden(box(2, 3))
      .distinct_packings(pieces, squares, squares, (_, _) => true, (_, _) => true).size
    == 9
}
