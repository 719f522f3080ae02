// Solves puzzles that are too large for the tests, in the times that the package promises.
import orientations { Point, Pose, Shape, squares, squares_with_mirrors }

type Tile = Shape<Text, ()>
data Wrong { what: Text }

fn check(
  what: Str,
  expected: Int,
  allowed: Duration,
  solve: fn() -> List<List<Pose>> fails orientations.ShapeError,
) {
  start = Clock.monotonic()
  found = solve()
  took = Clock.monotonic() - start
  if found.size != expected or Set.of(found).size != expected or took > allowed {
    Log.line("wrong: {what} gave {found.size} packings in {took}")
    fail Wrong { what }
  }
}

fn tray(width: Size, depth: Size) -> Tile {
  Tile.filled(List.filled_by(width * depth, i => Point(i % width, i / width)), "")
}

// The pieces are cut from one of the solutions.
fn pentominoes() -> List<Tile> {
  rows = ["UUXIIIIINNNFTWYYYYZV", "UXXXPPLNNFFFTWWYZZZV", "UUXPPPLLLLFTTTWWZVVV"]
  points = tray(20, 3).cells.map(cell => cell.at)
  "FILNPTUVWXYZ".bytes.map(
    name => Tile.filled(points.filter(at => rows[at.y][at.x] == name), "{Char(name)}")
  )
}

fn all(container: Tile, pieces: [Tile], limit: Int? = none) -> List<List<Pose>> {
  container.packings(pieces, squares_with_mirrors, (_, _) => true, (_, _) => true, limit)
}

fn distinct(container: Tile, pieces: [Tile], limit: Int? = none) -> List<List<Pose>> {
  moves = squares_with_mirrors
  container.distinct_packings(pieces, moves, moves, (_, _) => true, (_, _) => true, limit)
}

fn dominoes(count: Size) -> List<Tile> { List.filled(count, tray(2, 1)) }

fn main() {
  // slow/pentominoes.sh asks for these, which can take over a minute together.
  if Env.args() is ["slow"] {
    for container in [tray(6, 10), tray(10, 6)] {
      check("the pentominoes", 9356, 1m, () => all(container, pentominoes()))
      check("the distinct pentominoes", 2339, 1m, () => distinct(container, pentominoes()))
    }

    return
  }

  check("a narrow tray", 1472, 1m, () => all(tray(4, 15), pentominoes()))
  check("a distinct narrow tray", 368, 1m, () => distinct(tray(15, 4), pentominoes()))

  check("50 dominoes", 5, 1s, () => all(tray(10, 10), dominoes(50), limit: 5))
  check("50 distinct dominoes", 5, 1s, () => distinct(tray(10, 10), dominoes(50), limit: 5))
  check("51 dominoes", 0, 1s, () => all(tray(10, 10), dominoes(51)))

  check("5,000 dominoes", 5, 1m, () => distinct(tray(100, 100), dominoes(5000), limit: 5))
  check("one domino", 2 * 999 * 1000, 1m, () => all(tray(1000, 1000), dominoes(1)))
  check("two large squares", 4599, 20s, () => distinct(tray(64, 64), [tray(30, 30), tray(30, 30)]))
}
