// The distinct packings of a large piece need at most twice the memory of all its packings.
import orientations {
  Bounds, Cell, Marks, Moves, Point, Pose, Shape, squares, squares_with_mirrors,
}
import sim
import tasks
import ./helpers { box }
import ./samples { Sample, Sketch }

type Tile = Shape<Text, Text>

fn worded(shape: Sample) -> Tile { shape.relabeled(label => "{label}", mark => "{mark}") }

fn count_within(
  bytes: Int,
  solve: concurrent fn() -> List<List<Pose>> fails orientations.ShapeError,
) -> Int? {
  sim.allow_panics(1)
  tasks.isolated(
    limits: tasks.Limits { memory: bytes },
    () => solve().size,
  ) catch tasks.StopReport(_) {
    none
  }
}

fn count_all(tray: Tile, piece: Tile, moves: Moves, bytes: Int) -> Int? {
  count_within(bytes, () => tray.packings([piece], moves, (_, _) => true, (_, _) => true))
}

// Returns a number of bytes that's too few to list all the packings, by about 3% at most.
fn nearly_enough(tray: Tile, piece: Tile, moves: Moves) -> Int {
  var too_few = 0, enough = 1 << 20
  while count_all(tray, piece, moves, enough) is none { (too_few, enough) = (enough, 4 * enough) }
  while enough - too_few > enough / 32 {
    bytes = (too_few + enough) / 2
    if count_all(tray, piece, moves, bytes) is none { too_few = bytes } else { enough = bytes }
  }

  too_few
}

fn count_distinct(tray: Tile, piece: Tile, moves: Moves, compared_by: Moves, bytes: Int) -> Int? {
  count_within(
    bytes,
    () => tray.distinct_packings([piece], moves, compared_by, (_, _) => true, (_, _) => true),
  )
}

test "a square of 50 by 50 in a tray of 100 by 100" {
  set_time_limit(120s)
  (tray, piece) = (worded(box(100, 100)), worded(box(50, 50)))
  bytes = 60 << 20
  expect count_all(tray, piece, squares, bytes) is none
  expect count_all(tray, piece, squares, 2 * bytes) == 2601
  expect count_distinct(tray, piece, squares, squares, 2 * bytes) == 651
  expect count_distinct(tray, piece, squares, squares_with_mirrors, 2 * bytes) == 351
}

// Each of the sketch's cells becomes a block of 12 by 12, with the same label and markings.
fn enlarged(sketch: Sketch) -> Sample {
  Sample.new(sketch.shape(:squares).cells.flat_map(cell => box(12, 12).cells.map(part => Cell {
    ..cell,
    at: Point(12 * cell.at.x + part.at.x, 12 * cell.at.y + part.at.y),
  })))
}

fn expect_at_most_twice(tray: Tile, piece: Tile, moves: Moves, compared_by: Moves) {
  bytes = nearly_enough(tray, piece, moves)
  expect count_distinct(tray, piece, moves, compared_by, 2 * bytes) is not none
}

// This comes closest, since `packings` is done with the orientations before it holds the positions.
test "a piece whose orientations need as much memory as its positions" {
  marked = box(12, 12).cells.map(cell => Cell { ..cell, marks: Marks { west: 1, south: 0 } })
  expect_at_most_twice(
    worded(box(15, 15)),
    worded(Sample.new(marked)),
    squares_with_mirrors,
    squares,
  )
}

type Margin = Int where 0 <= it <= 8

test "a large piece of any form, with any room around it" (
  sketch: Sketch,
  margin: Margin,
  can_flip: Bool,
  is_compared_with_mirrors: Bool,
) {
  set_time_limit(120s)
  piece = worded(enlarged(sketch))
  Bounds { low, high } = piece.bounds() else return
  side = max(high.x - low.x, high.y - low.y) + 1 + margin
  tray = worded(box(side, side))
  moves = if can_flip { squares_with_mirrors } else { squares }
  compared_by = if is_compared_with_mirrors { squares_with_mirrors } else { squares }
  expect_at_most_twice(tray, piece, moves, compared_by)
}
