import orientations { Point, cubes, max_distance, origin, squares, squares_with_mirrors }
import ./helpers {
  any_cell, any_face, box, checkered, drawn, labeled, pentominoes, plain, plugs_meet, shifted,
  soma_pieces, stud, stud_and_socket, stud_then_socket, three_dominoes, two_rooms,
}
import ./samples { Sample }

fn count(container: Sample, pieces: [Sample]) -> Int {
  container.packings(pieces, squares, any_cell, any_face).size
}

test "swapping identical pieces adds no packing, however they were lying" {
  expect count(box(2, 3), three_dominoes()) == 3
  expect count(box(2, 3), three_dominoes([0, 1, 2])) == 18
}

test "each pose is for its own piece, as it was given" {
  (tray, pieces) = (box(2, 3), three_dominoes())
  for poses in tray.packings(pieces, squares, any_cell, any_face) {
    var built = plain([])
    for i, piece in pieces { built = built.joined(piece.moved(poses[i])) }
    expect built == tray
  }
}

test "cells may stay empty" {
  expect count(box(3, 3), [box(2, 1)]) == 12
  expect count(box(5, 5), List.filled(23, box(1, 1))) == 25 * 24 / 2
}

test "dominoes can reach from one room into the passage to another" {
  expect count(two_rooms(3), List.filled(11, box(2, 1))) == 16
  expect count(two_rooms(3), List.filled(10, box(2, 1))) == 1501
}

test "pieces are shared out among a tray's separate parts" {
  (tray, bent) = (box(3, 3).joined(shifted(box(2, 3), 20, 0)), drawn("##/#."))
  expect count(tray, List.filled(4, bent)) == 44
  expect count(tray, List.filled(5, bent)) == 0
  expect count(tray, List.filled(4, bent) + [box(1, 3)]) == 16
  expect count(tray, List.filled(3, bent) + List.filled(3, box(2, 1))) == 16
}

test "black and white dominoes can be made to match the tray" {
  (tray, pieces) = (checkered(box(2, 3)), List.filled(3, checkered(box(2, 1))))
  expect count(tray, pieces) == 24
  expect tray.packings(pieces, squares, (ours, theirs) => ours.label == theirs.label, any_face).size
    == 3
}

test "a contact has to pass the face test both ways round" {
  (upright, pieces) = (box(1, 1, 2), stud_and_socket())
  expect upright.packings(pieces, cubes, any_cell, any_face).size == 72
  expect upright.packings(pieces, cubes, any_cell, plugs_meet).size == 2
  expect upright.packings(pieces, cubes, (_, cell) => cell.marks.up != stud, plugs_meet).size == 1
  expect upright.packings(pieces, cubes, (_, cell) => cell.marks.down != stud, plugs_meet).size == 1
  expect upright.packings(pieces, cubes, any_cell, stud_then_socket).is_empty()
}

test "a piece makes no contact with the container or with itself" {
  expect box(5, 1).packings([box(2, 1), box(2, 1)], squares, any_cell, (_, _) => false).size == 1
}

test "the published counts of packings" {
  expect box(3, 3, 3).packings(soma_pieces(), cubes, any_cell, any_face).size == 11_520
  expect box(3, 20).packings(pentominoes(), squares_with_mirrors, any_cell, any_face).size == 8
  expect count(box(6, 6), List.filled(18, box(2, 1))) == 6728  // A004003
}

// There are 258,584,046,368 of them.
test "a limit gives the start of the list, and ends the search" {
  (tray, pieces) = (box(10, 10), List.filled(50, box(2, 1)))
  five = tray.packings(pieces, squares, any_cell, any_face, limit: 5)
  expect five.size == 5
  expect tray.packings(pieces, squares, any_cell, any_face, limit: 2) == five[..2]
  expect tray.packings(pieces, squares, any_cell, any_face, limit: each(0, -1, Int.min_value()))
    .is_empty()
}

test "pieces with too many cells make no packing, and nothing is tried" {
  pieces = List.filled(51, box(2, 1))
  expect box(10, 10).packings(pieces, squares, (_, _) => panic("it searched"), any_face).is_empty()
}

// Trying the dominoes first would take days.
test "a piece with no position, or a cell that can't be filled, ends the search at once" {
  dominoes = List.filled(40, box(2, 1))
  expect count(box(10, 10), dominoes + [box(each(0, 11), 1)]) == 0
  expect count(box(9, 9).joined(plain([Point(20, 20)])), dominoes + [box(2, 1)]) == 0
}

test "there's no packing if no piece has a position" {
  expect count(box(2, 2), List.filled(each(1, 2), drawn("#..#"))) == 0
}

test "no pieces make one empty packing, unless the limit is zero" {
  container = box(each(0, 2), 2)
  expect container.packings([], squares, any_cell, any_face) == [[]]
  expect container.packings([], squares, any_cell, any_face, limit: 0).is_empty()
}

test "pieces are packed across the whole range" {
  container = plain([origin, Point(max_distance, 0)])
  cube = plain([Point(-max_distance, 0)])
  counts =
    [0, 1, 2, 3].map(n => container.packings(List.filled(n, cube), cubes, any_cell, any_face).size)
  expect counts == [1, 2, 1, 0]
  expect container.packings([cube, plain([])], cubes, any_cell, any_face).is_empty()

  poses = container.packings([cube, cube], cubes, any_cell, any_face)[0]
  expect cube.moved(poses[0]).joined(cube.moved(poses[1])) == container
}

test "packings refuses squares outside the plane, whatever the limit or the room" {
  (flat, raised) = (box(each(0, 2), 2), plain([Point(0, 0, 1)]))
  limit: Int? = each(none, 0, 1)
  expect flat.packings([plain([]), raised], squares, any_cell, any_face, limit) fails :not_flat
  expect raised.packings([], squares, any_cell, any_face, limit) fails :not_flat
}
