// Puzzles that are solved at a glance get their answer at once, however they're given.
import graph
import orientations { Point, Pose, squares, squares_with_mirrors }
import random
import tasks
import ./helpers { any_cell, any_face, box, drawn, labeled, shifted, two_rooms }
import ./samples { Sample }

// Expects the first packing and the first distinct one, or that there are none, within two seconds
// each. A test measures that time in steps, so it's the same on every machine.
fn expect_answer(tray: Sample, pieces: [Sample], has_packing: Bool) {
  limits = tasks.Limits { cpu: :total(2s) }
  found = tasks.isolated(limits, () => tray.packings(pieces, squares, any_cell, any_face, limit: 1))
  expect found.size == Int(has_packing)
  expect found == tasks.isolated(
    limits,
    () => tray.distinct_packings(pieces, squares, squares, any_cell, any_face, limit: 1),
  )

  for poses in found {
    var built = box(0, 0)
    for i, piece in pieces { built = built.joined(piece.moved(poses[i])) }
    expect built.cells.all(cell => tray.has(cell.at))
  }
}

fn each_labeled(pieces: [Sample]) -> List<Sample> {
  List.filled_by(pieces.size, i => labeled(pieces[i], _ => i))
}

fn any_way_round(tray: Sample) -> Sample {
  tray.moved(Pose { turn: each(squares_with_mirrors.turns) })
}

// As listed, reversed, or shuffled in one of two ways.
fn in_any_order(take pieces: List<Sample>) -> List<Sample> {
  match each(0..4) {
    0 => {}
    1 => pieces.reverse()
    seed => {
      var rng = random.new(seed)
      rng.shuffle(edit pieces)
    }
  }

  pieces
}

test "15 dominoes and two large squares, in any order" {
  pieces = each_labeled(List.filled(15, box(1, 2)) + List.filled(2, box(3, 3)))
  expect_answer(any_way_round(box(6, 8)), in_any_order(pieces), has_packing: true)
}

fn kit_for_13_by_9() -> List<Sample> {
  List.filled(21, box(1, 1)) + List.filled(14, box(2, 2)) + List.filled(5, box(2, 4))
}

test "a kit of three sizes, in any order" {
  expect_answer(any_way_round(box(13, 9)), in_any_order(kit_for_13_by_9()), has_packing: true)
}

// Fills a tray with bricks of a few sizes, and single squares where none of those fits.
fn bricks_cut_from(tray: Sample, edit rng: random.Rng) -> List<Sample> {
  sizes = List.filled_by(2 + rng.below(4), _ => (1 + rng.below(4), 2 + rng.below(3)))
  bricks = sizes.flat_map(((a, b)) => [box(a, b), box(b, a)])
  var free = Set.of(tray.cells.map(cell => cell.at)), pieces = List<Sample>()
  for corner in tray.cells {
    if not free.has(corner.at) { continue }
    fitting = bricks.filter(brick => brick.cells.all(cell => free.has(cell.at.plus(corner.at))))
    brick = rng.choice(fitting) else box(1, 1)
    for cell in brick.cells { free.swap_remove(cell.at.plus(corner.at)) }
    pieces.push(brick)
  }

  pieces
}

test "any bricks that were cut from a tray go back in" {
  var rng = random.new(each(0..100))
  tray = box(8 + rng.below(6), 8 + rng.below(6))
  var pieces = bricks_cut_from(tray, edit rng)
  rng.shuffle(edit pieces)

  // Some kits leave cells empty, and in some each piece has its own label.
  if rng.below(4) == 0 { pieces.retain(piece => piece.cells.size > 1) }
  if rng.below(4) == 0 { pieces = each_labeled(pieces) }
  expect_answer(tray, pieces, has_packing: true)
}

test "two rooms are filled with dominoes, however the tray lies" {
  side = each(7, 9)
  tray = two_rooms(side)
  expect tray.cells.size == if side == 7 { 2 * 51 } else { 2 * 83 }
  expect_answer(any_way_round(tray), List.filled(tray.cells.size / 2, box(2, 1)), has_packing: true)
}

// Two to four square rooms in a row, with a passage somewhere between each and the next.
fn rooms_in_a_row(edit rng: random.Rng) -> Sample {
  var tray = box(0, 0), y = 0
  for room in 0..2 + rng.below(3) {
    if room > 0 {
      (width, length) = (1 + rng.below(3), 1 + rng.below(3))
      tray = tray.joined(shifted(box(width, length), rng.below(6 - width), y))
      y += length
    }

    side = 5 + rng.below(5)
    tray = tray.joined(shifted(box(side, side), 0, y))
    y += side
  }

  tray
}

// A matching pairs up as many neighbors as can be, with no search.
fn most_dominoes(tray: Sample) -> Size {
  points = tray.cells.map(cell => cell.at)
  var neighbors = List<(Int, Int)>()
  for i, at in points {
    for step in [Point(1, 0), Point(0, 1)] {
      if points.find(at.plus(step)) is some(j) { neighbors.push((i, j)) }
    }
  }

  network = graph.Network.undirected(points.size, neighbors) else panic("each end is a cell")
  network.maximum_matching().count(partner => partner is not none) / 2
}

test "any row of rooms takes as many dominoes as it has room for" {
  var rng = random.new(each(0..60))
  tray = rooms_in_a_row(edit rng).oriented(squares_with_mirrors.turns[rng.below(8)])
  expect_answer(tray, List.filled(most_dominoes(tray), box(2, 1)), has_packing: true)
}

test "bent pieces can fill a separate 2 by 3, but not 3 by 3, whichever side it's on" {
  width = each(2, 3)
  tray = box(9, 12).joined(shifted(box(width, 3), 20, 0))
  pieces = List.filled(36 + width, drawn("##/#."))
  expect_answer(any_way_round(tray), pieces, has_packing: width == 2)
}

// Any of these pieces can fill the large part, so the small one decides how many fit.
test "any small part takes as many pieces beside a large one as it does alone" {
  var rng = random.new(each(0..100))
  piece = drawn(["##", "###", "##/#.", "##/##", "###/#..", "###/.#."][rng.below(6)])

  // Its size alone doesn't show whether it can be filled.
  cells = box(2 + rng.below(4), 3 + rng.below(3)).cells
  small = Sample.new(cells[cells.size % piece.cells.size..])
  var most = 0
  while small.packings(List.filled(most + 1, piece), squares, any_cell, any_face, limit: 1).size
      > 0 {
    most += 1
  }

  tray = box(8, 12).joined(shifted(small, 20, 0)).oriented(squares.turns[rng.below(4)])
  count = 8 * 12 / piece.cells.size + most
  expect_answer(tray, List.filled(count, piece), has_packing: true)
  expect_answer(tray, List.filled(count + 1, piece), has_packing: false)
}

test "separate rooms of odd sizes can't be filled with dominoes" {
  (first, second) = (box(9, 9), box(each(3, 7, 11), 5))
  pieces = List.filled((first.cells.size + second.cells.size) / 2, box(2, 1))
  expect_answer(any_way_round(first.joined(shifted(second, 20, 0))), pieces, has_packing: false)
}

// Each piece has to be tried in the small part, with each of the others.
test "a small part is ruled out even if each piece has its own label" {
  tray = box(6, 9).joined(shifted(box(3, 3), 20, 0))
  expect_answer(
    any_way_round(tray),
    each_labeled(List.filled(21, drawn("##/#."))),
    has_packing: false,
  )
}

// In these, it's a scout that finds the first packing, and goes on to the rest.
test "a limit gives the start of the list, whichever search found it" {
  (tray, pieces) = each((two_rooms(7), List.filled(51, box(2, 1))), (box(13, 9), kit_for_13_by_9()))

  many = tray.packings(pieces, squares, any_cell, any_face, limit: 30)
  distinct = tray.distinct_packings(pieces, squares, squares, any_cell, any_face, limit: 10)
  expect Set.of(many).size == 30 and distinct.size == 10
  expect many.filter(poses => distinct.has(poses)) == distinct

  limit = each(1, 2, 7)
  expect tray.packings(pieces, squares, any_cell, any_face, limit) == many[..limit]
  expect tray.distinct_packings(pieces, squares, squares, any_cell, any_face, limit)
    == distinct[..limit]
}
