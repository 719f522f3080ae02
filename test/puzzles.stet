// Solves puzzles that are too large for the tests, in the times that the package promises.
import ./support/tiles { Tile, all, check_packings, distinct, pentominoes, tray }

fn dominoes(count: Size) -> List<Tile> { List.filled(count, tray(2, 1)) }

fn main() {
  check_packings("a narrow tray", 1472, 1m, () => all(tray(4, 15), pentominoes()))
  check_packings("a distinct narrow tray", 368, 1m, () => distinct(tray(15, 4), pentominoes()))

  check_packings("50 dominoes", 5, 1s, () => all(tray(10, 10), dominoes(50), limit: 5))
  check_packings(
    "50 distinct dominoes",
    5,
    1s,
    () => distinct(tray(10, 10), dominoes(50), limit: 5),
  )
  check_packings("51 dominoes", 0, 1s, () => all(tray(10, 10), dominoes(51)))

  check_packings("5,000 dominoes", 5, 1m, () => distinct(tray(100, 100), dominoes(5000), limit: 5))
  check_packings("one domino", 2 * 999 * 1000, 1m, () => all(tray(1000, 1000), dominoes(1)))
  check_packings("two large squares", 4599, 20s, () => distinct(tray(64, 64), [
    tray(30, 30),
    tray(30, 30),
  ]))
}
