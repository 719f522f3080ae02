// The distinct packings of a large piece need at most twice the memory of all its packings.
import orientations { Bounds, Cell, Moves, Point, Pose, Shape, squares, squares_with_mirrors }
import sim
import tasks
import ./puzzles { box }
import ./samples { Sample, Sketch }

type Tile = Shape<Text, Text>

fn worded(shape: Sample) -> Tile { shape.relabeled(label => "{label}", mark => "{mark}") }

fn count_within(
  bytes: Int,
  solve: concurrent fn() -> List<List<Pose>> fails orientations.ShapeError,
) -> Int? {
  sim.allow_panics(1)
  tasks.isolated(
    limits: tasks.Limits { memory: bytes },
    () => solve().size,
  ) catch tasks.StopReport(_) {
    none
  }
}

// Returns the number of packings, and about the most bytes that are too few to list them.
fn measure_all(tray: Tile, piece: Tile, moves: Moves, first_try: Int) -> (Int, Int) {
  var too_few = 0, bytes = first_try
  loop {
    found = count_within(bytes, () => tray.packings([piece], moves, (_, _) => true, (_, _) => true))
    if found is some(count) { return (count, too_few) }
    too_few = bytes
    bytes += bytes / 3
  }
}

fn count_distinct(tray: Tile, piece: Tile, moves: Moves, compared_by: Moves, bytes: Int) -> Int? {
  count_within(
    bytes,
    () => tray.distinct_packings([piece], moves, compared_by, (_, _) => true, (_, _) => true),
  )
}

test "a square of 50 by 50 in a tray of 100 by 100" {
  set_time_limit(120s)
  (tray, piece) = (worded(box(100, 100)), worded(box(50, 50)))
  (count, bytes) = measure_all(tray, piece, squares, first_try: 40 << 20)
  expect count == 2601
  expect count_distinct(tray, piece, squares, squares, 2 * bytes) == 651
  expect count_distinct(tray, piece, squares, squares_with_mirrors, 2 * bytes) == 351
}

// Each of the sketch's cells becomes a block of 12 by 12, with the same label and markings.
fn enlarged(sketch: Sketch) -> Sample {
  Sample.new(sketch.shape(:squares).cells.flat_map(cell => box(12, 12).cells.map(part => Cell {
    ..cell,
    at: Point(12 * cell.at.x + part.at.x, 12 * cell.at.y + part.at.y),
  })))
}

type Margin = Int where 0 <= it <= 8

test "a large piece of any form, with any room around it" (
  sketch: Sketch,
  margin: Margin,
  can_flip: Bool,
  is_compared_with_mirrors: Bool,
) {
  set_time_limit(120s)
  piece = worded(enlarged(sketch))
  Bounds { low, high } = piece.bounds() else return
  side = max(high.x - low.x, high.y - low.y) + 1 + margin
  tray = worded(box(side, side))
  moves = if can_flip { squares_with_mirrors } else { squares }
  compared_by = if is_compared_with_mirrors { squares_with_mirrors } else { squares }

  (_, bytes) = measure_all(tray, piece, moves, first_try: 512 * piece.cells.size)
  expect count_distinct(tray, piece, moves, compared_by, 2 * bytes) is not none
}
