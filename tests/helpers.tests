// The shapes, cell tests and face tests that several files of tests share.
import orientations { Cell, Marks, Point, Pose, Side, origin }
import ./samples { Sample }

pub fn plain(points: [Point]) -> Sample { Sample.filled(points, 0) }

pub fn box(width: Size, depth: Size, height: Size = 1) -> Sample {
  plain(
    List.filled_by(
      width * depth * height,
      i => Point(i % width, i / width % depth, i / (width * depth)),
    )
  )
}

pub fn shifted(shape: Sample, x: Int, y: Int) -> Sample { shape.moved(Pose { shift: Point(x, y) }) }

// Two squares, joined at one side by a passage of 2 by 2.
pub fn two_rooms(side: Size) -> Sample {
  Sample.new(
    box(side, 2 * side + 2).cells
      .filter(cell => cell.at.x < 2 or not (side <= cell.at.y < side + 2))
  )
}

pub fn labeled(shape: Sample, label_at: fn(Point) -> Int) -> Sample {
  Sample.new(shape.cells.map(cell => Cell { ..cell, label: label_at(cell.at) }))
}

pub fn checkered(shape: Sample) -> Sample { labeled(shape, at => (at.x + at.y) % 2) }

// Each # is a square, and each / starts a row.
pub fn drawn(picture: Str) -> Sample {
  var points = List<Point>()
  for y, row in picture.split('/').list() {
    for x, byte in row.bytes {
      if byte == '#' { points.push(Point(x, y)) }
    }
  }

  plain(points)
}

// In the order F, I, L, N, P, T, U, V, W, X, Y, Z.
pub fn pentominoes() -> List<Sample> {
  [
    ".##/##./.#.", "#####", "####/#...", "###./..##", "###/##.", "###/.#./.#.",
    "#.#/###", "###/#../#..", "#../##./.##", ".#./###/.#.", "####/.#..", "##./.#./.##",
  ].map(picture => drawn(picture))
}

pub fn soma_pieces() -> List<Sample> {
  bent = drawn("##/#.")
  ["##/#.", "###/#..", "###/.#.", "##./.##"].map(picture => drawn(picture))
    + bent.cells.map(cell => bent.joined(plain([Point(cell.at.x, cell.at.y, 1)])))
}

// The third lies differently from the others.
pub fn three_dominoes(labels: [Int; 3] = [0, 0, 0]) -> List<Sample> {
  dominoes = [box(2, 1), box(2, 1), plain([Point(7, -4), Point(7, -3)])]
  List.filled_by(3, i => labeled(dominoes[i], _ => labels[i]))
}

pub const stud = 1
pub const socket = 2

pub fn stud_and_socket() -> List<Sample> {
  [Marks { east: stud }, Marks { north: socket }].map(marks => Sample.new([
    Cell { at: origin, label: 0, marks },
  ]))
}

pub fn stud_then_socket(ours: Side<Int, Int>, theirs: Side<Int, Int>) -> Bool {
  ours.mark == stud and theirs.mark == socket
}

pub fn plugs_meet(ours: Side<Int, Int>, theirs: Side<Int, Int>) -> Bool {
  stud_then_socket(ours, theirs) or stud_then_socket(theirs, ours)
}

pub fn any_face(_ours: Side<Int, Int>, _theirs: Side<Int, Int>) -> Bool { true }

pub fn any_cell(_ours: Cell<Int, Int>, _theirs: Cell<Int, Int>) -> Bool { true }

// Between them, these read every field of both cells, and most treat the two differently.
pub type CellTest = anything | rising_labels | marks_on_marks | by_position

pub fn CellTest.passes(self, ours: Cell<Int, Int>, theirs: Cell<Int, Int>) -> Bool {
  match self {
    :anything => true
    :rising_labels => ours.label <= theirs.label
    :marks_on_marks => theirs.marks.east != 1 or ours.marks.north is not none
    :by_position => theirs.at.x != 1 or ours.at.y != 0
  }
}

// Between them, these read every field of both sides, and some treat the two sides differently. A
// packing asks both ways round, so it needs the ones that refuse less.
pub type FaceTest =
  | anything
  | nothing
  | same_marks
  | rising_labels
  | rising_to_north
  | marked_or_east
  | blank_or_east
  | in_one_quarter
  | outside_one_spot

pub fn FaceTest.passes(self, ours: Side<Int, Int>, theirs: Side<Int, Int>) -> Bool {
  match self {
    :anything => true
    :nothing => false
    :same_marks => ours.mark == theirs.mark
    :rising_labels => ours.label <= theirs.label
    :rising_to_north => ours.label <= theirs.label or ours.face != :north
    :marked_or_east => theirs.mark is not none or ours.face == :east
    :blank_or_east => theirs.mark is none or ours.face == :east
    :in_one_quarter => theirs.at.x >= 0 and ours.at.y <= 0 and theirs.face != :north
    :outside_one_spot => theirs.at.x != 1 or ours.at.y != 0 or theirs.face == :west
  }
}
