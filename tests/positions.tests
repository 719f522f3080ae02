import orientations { Point, cubes, max_distance, origin, squares, squares_with_mirrors }
import ./model
import ./helpers { CellTest, any_cell, box, checkered, drawn, labeled, pentominoes, plain }
import ./samples { MovesSketch, Sample, Sketch }

test "the pentominoes have 2,056 positions in a 6 by 10 tray" {
  counts =
    pentominoes().map(piece => box(6, 10).positions(piece, squares_with_mirrors, any_cell).size)
  expect counts.sum() == 2056
  (i, p, x) = (counts[1], counts[4], counts[9])
  expect (i, p, x) == (56, 304, 32)
}

test "a cell test halves the positions of a black and white domino" {
  (tray, domino) = (checkered(box(2, 3)), checkered(box(2, 1)))
  expect tray.positions(domino, squares, any_cell).size == 14
  expect tray.positions(domino, squares, (ours, theirs) => ours.label == theirs.label).size == 7
}

test "one dot on a large piece decides its position" {
  dot = each(Point(1, 1), Point(2, 0), Point(4, 4))
  tray = labeled(box(10, 10), at => Int(at == dot))
  piece = labeled(box(8, 8), at => Int(at == origin))
  expect tray.positions(piece, squares, any_cell).size == 36

  poses = tray.positions(piece, squares, (ours, theirs) => ours.label == theirs.label)
  expect poses.size == Int(dot != Point(4, 4))
  expect poses.all(pose => pose.point(origin) == dot)
  expect poses.all(pose => piece.moved(pose).bounds()?.low == dot)
}

test "a piece can reach across a hole, but can't cover it" {
  ring = drawn("###/#.#/###")
  expect ring.positions(drawn("###"), squares, any_cell).size == 4
  expect ring.positions(drawn("#.#"), squares, any_cell).size == 6
}

test "there are no positions if the piece or the container has no cells" {
  expect box(each(0, 2), 2).positions(plain([]), cubes, any_cell).is_empty()
  expect plain([]).positions(box(1, 1), cubes, any_cell).is_empty()
}

test "positions refuses squares outside the plane" {
  (flat, raised) = (box(each(0, 1), 1), plain([Point(0, 0, each(-1, 1))]))
  expect flat.positions(raised, squares, any_cell) fails :not_flat
  expect raised.positions(flat, squares, any_cell) fails :not_flat
}

test "a piece as wide as the range has a position at its far end" {
  turn = each(cubes.turns)
  far = max_distance
  container = plain([turn.point(Point(0, far, far)), turn.point(Point(far, far, far))])
  piece = plain([Point(-far, -far, -far), Point(-far, 0, -far)])
  expect container.positions(piece, cubes, any_cell).map(pose => piece.moved(pose)) == [container]
}

test "positions agree with the model" (
  first: Sketch,
  second: Sketch,
  allowed: MovesSketch,
  cell_test: CellTest,
) {
  moves = allowed.moves()
  (container, whole) = (first.shape(moves.grid), second.shape(moves.grid))

  // One sample seldom fits in another, so parts of both are tried.
  for size in 1..=3 {
    for source in [whole, container] {
      piece = Sample.new(source.cells.first_items(size))
      poses = container.positions(piece, moves, (ours, theirs) => cell_test.passes(ours, theirs))
      expected = model.positions(
        model.body(container),
        model.body(piece),
        moves,
        (ours, theirs) => cell_test.passes(ours, theirs),
      )
      expect poses.all(pose => moves.turns.has(pose.turn))
      expect poses.map(pose => model.rows(model.posed(model.body(piece), pose))).sorted()
        == expected.map(body => model.rows(body)).sorted()
    }
  }
}
