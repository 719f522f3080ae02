// Runs the package at the sizes that README.md gives. The generated tests only reach a few cells.
import orientations { Bounds, Cell, Marks, Point, Pose, Shape, Turn, cubes, squares }
import random
import ./support/checks { check, rectangle, timed }

type Block = Shape<Int, Int>

// Each cell has its own label, so a block has no symmetry. Its low corner has the least.
fn block(side: Int) -> Block {
  Block.new(List.filled_by(side * side * side, i => Cell<Int, Int> {
    at: Point(i / (side * side), i / side % side, i % side),
    label: i,
    marks: Marks { up: 1 },
  }))
}

fn check_a_million_cells() {
  lower = block(100)
  turned = lower.moved(Pose { turn: Turn.about(:x).then(Turn.about(:y)), shift: Point(7, -9, 3) })
  check("the canonical form", turned.canonical(cubes) == lower)

  upper = lower.moved(Pose { shift: Point(0, 0, 100) })
  check("the contacts", lower.contacts(upper).size == 100 * 100)

  tower = lower.joined(upper)
  check("the joined cells", tower.cells.count(cell => cell.marks.up == 1) == 2_000_000)

  fallen = tower.turned_in_place(Turn.about(:x))
  check(
    "the turned bounds",
    fallen.bounds() == Bounds { low: Point(0, -50, 50), high: Point(99, 149, 149) },
  )
  check("the turn back", fallen.turned_in_place(Turn.about(:x, -1)) == tower)
}

// On each of six sides, two faces of 10 by 10 can overlap in 19 by 19 ways.
fn check_placements() {
  piece = block(10)
  poses = piece.placements(piece, cubes, (_, _) => true)
  check("the number of placements", poses.size == 24 * 6 * 19 * 19)
  check("the repeated placements", Set.of(poses).size == poses.size)
}

fn check_positions() {
  piece: Block = rectangle(1000, 1000, 0)
  for (width, depth, expected) in [(1000, 1000, 1), (1001, 1000, 2), (999, 1002, 0)] {
    tray: Block = rectangle(width, depth, 0)
    (found, took) = timed(() => tray.positions(piece, squares, (_, _) => true))
    check("{found.size} positions in {width} by {depth}", found.size == expected)
    check("the positions in {width} by {depth} took {took}", took < 10s)
  }
}

// Draws some squares of a grid of 4 by 4, and enlarges them. They may have holes or separate parts.
fn large_tile(edit rng: random.Rng) -> Block {
  is_filled = List.filled_by(16, i => i == 0 or rng.below(4) > 0)
  (width, depth) = [(125, 125), (25, 625), (625, 25)][rng.below(3)]
  whole: Block = rectangle(4 * width, 4 * depth, 0)
  Block.new(whole.cells.filter(cell => is_filled[cell.at.x / width * 4 + cell.at.y / depth]))
}

// `orientations` only sorts the cells for each turn, so it shows how fast this machine is.
fn check_positions_of_any_form() {
  var rng = random.new(1)
  for _ in 0..8 {
    piece = large_tile(edit rng)
    stray_cells = List.filled(rng.below(2), Point(-900, 9000))
    tray = piece.joined(Block.filled(stray_cells, 0))
    (_, sorting) = timed(() => piece.orientations(squares).size)
    (found, took) = timed(() => tray.positions(piece, squares, (_, _) => true))
    check("{found.size} positions in its own outline", found.size == 1)
    check("the positions took {took}, and the orientations {sorting}", took < 20 * sorting)
  }
}

fn main() {
  check_a_million_cells()
  check_placements()
  check_positions()
  check_positions_of_any_form()
}
