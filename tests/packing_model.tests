// Compares the packings of small puzzles with the model's.
import orientations {
  Cell, Grid, Marks, Moves, Point, Pose, squares_with_mirrors, cubes_with_mirrors,
}
import random
import ./model
import ./helpers { CellTest, FaceTest, box }
import ./samples { MovesSketch, Sample }

data Case {
  container: Sample,
  pieces: List<Sample>,
  moves: Moves,
  cells: CellTest,
  faces: FaceTest,
}

// Unrelated shapes seldom pack, so the pieces are cut from the container, and then turned and
// moved. Most cells are plain, so that symmetries and identical pieces are common.
fn Case.new(seed: u64, moves: Moves, grid: Grid, cells: CellTest, faces: FaceTest) -> Case {
  // Each face test gets puzzles of its own.
  var rng = random.new(seed +% u64(Int(faces)) *% 1_000_003)
  whole = if grid == :cubes and rng.below(2) == 0 {
    box(2, 2, 2)
  } else {
    box(2 + rng.below(2), 2 + rng.below(2))
  }

  var room = copy whole.cells
  rng.shuffle(edit room)
  room.truncate(room.size - rng.below(2) * rng.below(3))

  container = decorated(room, edit rng)
  turns = if grid == :cubes { cubes_with_mirrors.turns } else { squares_with_mirrors.turns }
  var pieces = List<Sample>()
  while not room.is_empty() and pieces.size < 2 + rng.below(3) {
    piece = decorated(room.split_off(max(room.size - 1 - rng.below(3), 0)), edit rng)
    pose = Pose { turn: turns[rng.below(turns.size)], shift: Point(rng.below(9), -rng.below(9)) }
    pieces.push(piece.moved(pose))
  }

  Case { container, pieces, moves, cells, faces }
}

fn decorated(take cells: List<Cell<Int, Int>>, edit rng: random.Rng) -> Sample {
  match rng.below(8) {
    0 => cells[0].label = 1
    1 => cells[0].marks = Marks { north: 1 }
    2 if cells.size > 1 => cells[0].marks = Marks { east: 0, up: 1 }
    else => {}
  }

  Sample.new(cells)
}

fn Case.packings(self, limit: Int? = none) -> List<List<Pose>> {
  @container.packings(
    @pieces,
    @moves,
    (a, b) => @cells.passes(a, b),
    (a, b) => @faces.passes(a, b),
    limit,
  )
}

fn Case.distinct_packings(self, compared_by: Moves, limit: Int? = none) -> List<List<Pose>> {
  @container.distinct_packings(
    @pieces,
    @moves,
    compared_by,
    (a, b) => @cells.passes(a, b),
    (a, b) => @faces.passes(a, b),
    limit,
  )
}

fn Case.model_packings(self) -> List<List<model.Body>> {
  model.packings(
    model.body(@container),
    @pieces.map(piece => model.body(piece)),
    @moves,
    (a, b) => @cells.passes(a, b),
    (a, b) => @faces.passes(a, b),
  )
}

fn Case.placed(self, poses: [Pose]) -> List<model.Body> {
  List.filled_by(poses.size, i => model.posed(model.body(@pieces[i]), poses[i]))
}

type Limit = Int where 0 <= it <= 20

test "packings agree with the model" (
  seed: u64,
  allowed: MovesSketch,
  cells: CellTest,
  limit: Limit,
) {
  moves = allowed.moves()
  case = Case.new(seed, moves, moves.grid, cells, each(FaceTest.all))
  found = case.packings()
  expect found.all(poses => poses.all(pose => moves.turns.has(pose.turn)))
  expect found.map(poses => model.picture(case.placed(poses))).sorted()
    == case.model_packings().map(placed => model.picture(placed)).sorted()
  expect case.packings(limit) == found.first_items(limit)
}

test "the distinct packings are the first of each of the model's families" (
  seed: u64,
  allowed: MovesSketch,
  comparing: MovesSketch,
  cells: CellTest,
  limit: Limit,
) {
  (moves, compared_by) = (allowed.moves(), comparing.moves())
  grid = if compared_by.grid == :squares { compared_by.grid } else { moves.grid }
  case = Case.new(seed, moves, grid, cells, each(FaceTest.all))

  var expected = List<List<Pose>>(), seen = Set<model.Picture>()
  for poses in case.packings() {
    placed = case.placed(poses)
    if seen.has(model.picture(placed)) { continue }
    seen.add_all(model.family(model.body(case.container), placed, compared_by.turns))
    expected.push(poses)
  }

  expect case.distinct_packings(compared_by) == expected
  expect case.distinct_packings(compared_by, limit) == expected.first_items(limit)
}
