// Flat puzzles, and a check of their packings.
import orientations { Pose, Shape, ShapeError, squares_with_mirrors }
import ./checks { check, rectangle, timed }

pub type Tile = Shape<Text, ()>

pub fn tray(width: Size, depth: Size) -> Tile { rectangle(width, depth, "") }

// The pieces are cut from one of the solutions.
pub fn pentominoes() -> List<Tile> {
  rows = ["UUXIIIIINNNFTWYYYYZV", "UXXXPPLNNFFFTWWYZZZV", "UUXPPPLLLLFTTTWWZVVV"]
  points = tray(20, 3).cells.map(cell => cell.at)
  "FILNPTUVWXYZ".bytes.map(
    name => Tile.filled(points.filter(at => rows[at.y][at.x] == name), "{Char(name)}")
  )
}

pub fn all(container: Tile, pieces: [Tile], limit: Int? = none) -> List<List<Pose>> {
  container.packings(pieces, squares_with_mirrors, (_, _) => true, (_, _) => true, limit)
}

pub fn distinct(container: Tile, pieces: [Tile], limit: Int? = none) -> List<List<Pose>> {
  moves = squares_with_mirrors
  container.distinct_packings(pieces, moves, moves, (_, _) => true, (_, _) => true, limit)
}

// Checks that a call gives this many different packings, in the time that's allowed.
pub fn check_packings(
  what: Str,
  expected: Int,
  allowed: Duration,
  solve: fn() -> List<List<Pose>> fails ShapeError,
) {
  (found, took) = timed(solve)
  check(
    "{what} gave {found.size} packings in {took}",
    found.size == expected and Set.of(found).size == expected and took <= allowed,
  )
}
