// A slow, plain version of the package. It calls none of the package's geometry: a turn is a
// matrix that's read from the turn's text, and a marking is a point between two cells.
import orientations { Cell, Contact, Face, Marks, Moves, Point, Pose, Side, Turn }
import ./samples { Sample }

pub type Vector = [Int; 3]
pub type Matrix = List<Vector>

// Lengths are in quarters of a cell. A label is at its cell's center, and a marking is one quarter
// from there, so moving a shape only has to move points.
pub type Body = Map<Vector, Int>

const directions: [Vector; 6] = [
  [1, 0, 0],
  [-1, 0, 0],
  [0, 1, 0],
  [0, -1, 0],
  [0, 0, 1],
  [0, 0, -1],
]

pub fn body(shape: Sample) -> Body {
  var points = Body()
  for cell in shape.cells {
    center = [cell.at.x * 4, cell.at.y * 4, cell.at.z * 4]
    points[center] = cell.label
    marks = cell.marks
    for i, mark in [marks.east, marks.west, marks.north, marks.south, marks.up, marks.down] {
      if mark is some(value) { points[add(center, directions[i])] = value }
    }
  }

  points
}

pub fn posed(points: Body, pose: Pose) -> Body {
  shifted(turned(points, pose.turn), [pose.shift.x * 4, pose.shift.y * 4, pose.shift.z * 4])
}

// Returns the turns after which some shift makes the first body identical to the second.
pub fn turns_onto(from: Body, to: Body, turns: [Turn]) -> List<Turn> {
  turns.filter(turn => is_shift_of(turned(from, turn), to))
}

pub fn orientations_of(points: Body, turns: [Turn]) -> List<Body> {
  var distinct = List<Body>()
  for turn in turns {
    next = turned(points, turn)
    if not distinct.any(earlier => is_shift_of(earlier, next)) { distinct.push(next) }
  }

  distinct
}

pub fn is_shift_of(a: Body, b: Body) -> Bool {
  start = centers(a).first() else return b.is_empty()
  centers(b).any(end => shifted(a, add(end, start, -1)) == b)
}

// A cell's x, y and z, its label, and its markings in the order that NOTES.md gives. A blank face
// is an empty list, which comes first.
pub type Row = (Vector, Int, List<List<Int>>)

pub fn rows(points: Body) -> List<Row> {
  centers(points)
    .sorted()
    .map(
      center => (
        center,
        points[center],
        directions.map(direction => as_list(points.get(add(center, direction)))),
      )
    )
}

fn as_list(mark: Int?) -> List<Int> {
  if mark is some(value) { [value] } else { [] }
}

// Writes out each turn of the body with its low corner at the origin, and returns the least.
pub fn canonical_rows(points: Body, turns: [Turn]) -> List<Row> {
  turns.map(turn => rows(at_origin(turned(points, turn)))).sorted()[0]
}

fn at_origin(points: Body) -> Body {
  low = [0, 1, 2].map(axis => centers(points).map(at => at[axis]).min() else 0)
  shifted(points, [-low[0], -low[1], -low[2]])
}

// Turns the body, and then slides it a cell at a time until its middle is in the same cell as
// before. A middle that's between two cells counts as in the lower one.
pub fn turned_in_place(points: Body, turn: Turn) -> Body {
  var placed = turned(points, turn)
  start = middle(points) else return placed
  for axis in 0..3 {
    lowest = start[axis] - start[axis].floor_mod(4)
    while middle(placed) is some(now) and not (lowest <= now[axis] < lowest + 4) {
      var step = [0, 0, 0]
      step[axis] = if now[axis] < lowest { 4 } else { -4 }
      placed = shifted(placed, step)
    }
  }

  placed
}

// Returns the center of the body's bounds, or none if it's empty.
pub fn middle(points: Body) -> Vector? {
  var center = [0, 0, 0]
  for axis in 0..3 {
    places = centers(points).map(at => at[axis])
    center[axis] = ((try places.min()) + (try places.max())) / 2
  }

  center
}

// Tries every shift that could bring two samples together, and returns where the piece can lie.
pub fn placements(
  fixed: Body,
  piece: Body,
  moves: Moves,
  fits: fn(Side<Int, Int>, Side<Int, Int>) -> Bool,
) -> List<Body> {
  reach = 3  // A sample's cells are within 1 of the origin.
  height = if moves.grid == :squares { 0 } else { reach }
  var found = List<Body>()
  for points in orientations_of(piece, moves.turns) {
    for x in -reach..=reach {
      for y in -reach..=reach {
        for z in -height..=height {
          placed = shifted(points, [x * 4, y * 4, z * 4])
          if meets(fixed, placed, fits) { found.push(placed) }
        }
      }
    }
  }

  found
}

fn meets(fixed: Body, placed: Body, fits: fn(Side<Int, Int>, Side<Int, Int>) -> Bool) -> Bool {
  var touches = false
  for center in centers(fixed) {
    if placed.has(center) { return false }
    for i, direction in directions {
      neighbor = add(center, direction, 4)
      if not placed.has(neighbor) { continue }
      if not fits(side(fixed, center, i), side(placed, neighbor, i ^ 1)) { return false }
      touches = true
    }
  }

  touches
}

// Returns each pair of sides that are pressed together.
pub fn contacts(ours: Body, theirs: Body) -> List<Contact<Int, Int>> {
  var found = List<Contact<Int, Int>>()
  for center in centers(ours) {
    for i, direction in directions {
      neighbor = add(center, direction, 4)
      if not theirs.has(neighbor) { continue }
      found.push(Contact { ours: side(ours, center, i), theirs: side(theirs, neighbor, i ^ 1) })
    }
  }

  found
}

pub fn overlaps(ours: Body, theirs: Body) -> Bool {
  centers(ours).any(center => theirs.has(center))
}

// Tries every turn, with every shift that puts some cell of the piece on one of the container's.
pub fn positions(
  container: Body,
  piece: Body,
  moves: Moves,
  suits: fn(Cell<Int, Int>, Cell<Int, Int>) -> Bool,
) -> List<Body> {
  var found = List<Body>()
  for turn in moves.turns {
    points = turned(piece, turn)
    for start in centers(points) {
      for end in centers(container) {
        placed = shifted(points, add(end, start, -1))
        if centers(placed)
            .all(at => container.has(at) and suits(cell_at(container, at), cell_at(placed, at))) {
          found.push_unique(placed)
        }
      }
    }
  }

  found
}

// Tries every position of each piece with every packing of those before it.
pub fn packings(
  container: Body,
  pieces: [Body],
  moves: Moves,
  suits: fn(Cell<Int, Int>, Cell<Int, Int>) -> Bool,
  fits: fn(Side<Int, Int>, Side<Int, Int>) -> Bool,
) -> List<List<Body>> {
  var found: List<List<Body>> = [[]]
  for piece in pieces {
    var longer = Map<Picture, List<Body>>()
    for placed in positions(container, piece, moves, suits) {
      for earlier in found {
        if earlier.all(other => can_both_be_placed(other, placed, fits)) {
          longer[picture(earlier + [placed])] = earlier + [placed]
        }
      }
    }

    found = longer.values()
  }

  found
}

fn can_both_be_placed(a: Body, b: Body, fits: fn(Side<Int, Int>, Side<Int, Int>) -> Bool) -> Bool {
  not overlaps(a, b)
    and contacts(a, b).all(both => fits(both.ours, both.theirs) and fits(both.theirs, both.ours))
}

// A set of placed pieces, written out in an order that depends on nothing else.
pub type Picture = List<List<Row>>

pub fn picture(placed: [Body]) -> Picture { placed.map(points => rows(points)).sorted() }

// Returns the images of a packing under each of the container's symmetries.
pub fn family(container: Body, placed: [Body], turns: [Turn]) -> Set<Picture> {
  var images = Set<Picture>()
  for turn in turns_onto(container, container, turns) {
    shift = add(centers(container).sorted()[0], centers(turned(container, turn)).sorted()[0], -1)
    images.add(picture(placed.map(points => shifted(turned(points, turn), shift))))
  }

  images
}

fn cell_at(points: Body, center: Vector) -> Cell<Int, Int> {
  [east, west, north, south, up, down] =
    directions.map(direction => points.get(add(center, direction))) else panic("not six faces")
  Cell {
    at: Point(center[0] / 4, center[1] / 4, center[2] / 4),
    label: points[center],
    marks: Marks { east, west, north, south, up, down },
  }
}

fn side(points: Body, center: Vector, direction: Int) -> Side<Int, Int> {
  Side {
    at: Point(center[0] / 4, center[1] / 4, center[2] / 4),
    face: Face.all[direction],
    label: points[center],
    mark: points.get(add(center, directions[direction])),
  }
}

fn centers(points: Body) -> List<Vector> { points.keys().filter(at => at.all(n => n % 4 == 0)) }

fn matrix(turn: Turn) -> Matrix {
  names = ["x", "-x", "y", "-y", "z", "-z"]
  text = "{turn}"
  text[1..text.size - 1].split(',')
    .map(name => directions[names.find(name.trim()) else panic("not an axis")])
}

fn turned(points: Body, turn: Turn) -> Body {
  rows = matrix(turn)
  Map.of_pairs(
    points.map((at, value) => ([dot(rows[0], at), dot(rows[1], at), dot(rows[2], at)], value))
  )
}

fn shifted(points: Body, shift: Vector) -> Body {
  Map.of_pairs(points.map((at, value) => (add(at, shift), value)))
}

fn add(a: Vector, b: Vector, times: Int = 1) -> Vector {
  [a[0] + b[0] * times, a[1] + b[1] * times, a[2] + b[2] * times]
}

fn dot(a: Vector, b: Vector) -> Int { a[0] * b[0] + a[1] * b[1] + a[2] * b[2] }
