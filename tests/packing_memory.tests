// The distinct packings of a large piece need at most twice the memory of all its packings.
import orientations { Moves, Pose, Shape, squares, squares_with_mirrors }
import sim
import tasks
import ./puzzles { box }
import ./samples { Sample }

type Tile = Shape<Text, Text>

fn worded(shape: Sample) -> Tile { shape.relabeled(label => "{label}", mark => "{mark}") }

fn count_within(
  bytes: Int,
  solve: concurrent fn() -> List<List<Pose>> fails orientations.ShapeError,
) -> Int? {
  sim.allow_panics(1)
  tasks.isolated(
    limits: tasks.Limits { memory: bytes },
    () => solve().size,
  ) catch tasks.StopReport(_) {
    none
  }
}

// Returns the number of packings, and about the most bytes that are too few to list them.
fn measure_all(tray: Tile, piece: Tile, moves: Moves, first_try: Int) -> (Int, Int) {
  var too_few = 0, bytes = first_try
  loop {
    found = count_within(bytes, () => tray.packings([piece], moves, (_, _) => true, (_, _) => true))
    if found is some(count) { return (count, too_few) }
    too_few = bytes
    bytes += bytes / 3
  }
}

fn count_distinct(tray: Tile, piece: Tile, moves: Moves, compared_by: Moves, bytes: Int) -> Int? {
  count_within(
    bytes,
    () => tray.distinct_packings([piece], moves, compared_by, (_, _) => true, (_, _) => true),
  )
}

test "a square of 50 by 50 in a tray of 100 by 100" {
  set_time_limit(120s)
  (tray, piece) = (worded(box(100, 100)), worded(box(50, 50)))
  (count, bytes) = measure_all(tray, piece, squares, first_try: 40 << 20)
  expect count == 2601
  expect count_distinct(tray, piece, squares, squares, 2 * bytes) == 651
  expect count_distinct(tray, piece, squares, squares_with_mirrors, 2 * bytes) == 351
}
