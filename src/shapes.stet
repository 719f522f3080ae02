// Shapes, and how they are built and read.

part of orientations

// No cell is farther than this along any axis from the origin, or from another cell of its shape.
// That leaves room in an Int for any shift between two shapes.
pub const max_distance = 1_000_000_000_000_000_000

// Some cells, each at a position of its own. They needn't be connected. Two shapes are equal if
// they have the same labels and markings in the same places.
pub type Shape<Label: Key + Copy + Owned, Mark: Key + Copy + Owned> {
  pub readonly cells: List<Cell<Label, Mark>>,
}
  // The cells are sorted by position, and no two share one.
  claim every j in 0..@cells.size {
    every i in 0..j { @cells[i].at < @cells[j].at }
  }
  claim every cell in @cells { is_near(cell.at, origin) }
  claim every a in @cells {
    every b in @cells { is_near(a.at, b.at) }
  }

Shape is Equal

pub type ShapeError = overlap(Point) | out_of_range | too_wide | not_flat

pub ShapeError is Shown {
  fn text(self) -> Text {
    match self {
      :overlap(at) => "there are two cells at {at}"
      :out_of_range => "a cell is more than {max_distance} from the origin"
      :too_wide => "two cells are more than {max_distance} apart"
      :not_flat => "a square isn't in the plane z = 0"
    }
  }
}

// Makes a shape from cells in any order.
pub fn Shape.new(cells: [Cell<Label, Mark>]) -> Shape<Label, Mark> fails ShapeError {
  claim succeeds == Shape.can_have(cells)
  claim if succeeds { is_permutation(result.cells, cells) }

  // The failure says what's wrong.
  claim (fails :out_of_range) == any cell in cells { not is_near(cell.at, origin) }
  claim if fails :too_wide {
    any a in cells {
      any b in cells { not is_near(a.at, b.at) }
    }
  }

  claim if fails :overlap(at) { cells.count(cell => cell.at == at) >= 2 }
  claim never fails :not_flat
  claim never panics
  claim terminates

  if not cells.all(cell => is_in_range(cell.at)) { fail :out_of_range }
  if Cell.bounds_of(cells) is some(box) and not is_in_range(box.high.minus(box.low)) {
    fail :too_wide
  }

  sorted = cells.sorted_by(cell => cell.at)
  for i in 1..sorted.size {
    if sorted[i - 1].at == sorted[i].at { fail :overlap(sorted[i].at) }
  }

  prove every j in 0..sorted.size {
    every i in 0..j { sorted[i].at < sorted[j].at }
  }

  proof permutation_distinct(sorted, cells, cell => cell.at)
  Shape { cells: sorted }
}

// Makes a shape whose cells all have one label and no markings.
pub fn Shape.filled(points: [Point], label: Label) -> Shape<Label, Mark> fails ShapeError {
  spec wanted = points.map(at => Cell<Label, Mark> { at, label, marks: Marks {} })
  claim succeeds == Shape.can_have(wanted)
  claim if succeeds { is_permutation(result.cells, wanted) }
  claim never panics
  claim terminates

  Shape.new(points.map(at => Cell<Label, Mark> { at, label }))
}

// Returns one shape with the cells of both. They needn't touch.
pub fn Shape.joined(self, other: Shape<Label, Mark>) -> Shape<Label, Mark> fails ShapeError {
  // Every cell is kept whole, with its label and markings.
  claim if succeeds { is_permutation(result.cells, @cells + other.cells) }
  claim succeeds == every ours in @cells {
    every theirs in other.cells { ours.at != theirs.at and is_near(ours.at, theirs.at) }
  }

  // An overlap is reported at a place where both shapes have a cell.
  claim if fails :overlap(at) { @has(at) and other.has(at) }
  claim succeeds or fails :overlap(_) or fails :too_wide
  claim if fails :too_wide {
    any ours in @cells {
      any theirs in other.cells { not is_near(ours.at, theirs.at) }
    }
  }

  claim never panics
  claim terminates

  Shape.new(@cells + other.cells)
}

// Returns the shape with each label and marking replaced. `_ => ()` ignores them, and
// `color => Int(color)` gives a variant the order that `canonical` needs.
pub fn Shape.relabeled<Label, Mark, NewLabel: Key + Copy + Owned, NewMark: Key + Copy + Owned>(
  self,
  new_label: fn(Label) -> NewLabel,
  new_mark: fn(Mark) -> NewMark,
) -> Shape<NewLabel, NewMark> {
  claim result.cells.size == @cells.size
  claim every i, cell in @cells {
    result.cells[i].at == cell.at
      and result.cells[i].label == new_label(cell.label)
      and every face: Face {
        result.cells[i].marks.on(face) == cell.marks.on(face).map(new_mark)
      }
  }

  claim never panics
  claim terminates

  Shape {
    cells: @cells.map(cell => Cell {
      at: cell.at,
      label: new_label(cell.label),
      marks: cell.marks.map(new_mark),
    }),
  }
}

// Returns the cell at a position.
pub fn Shape.get(self, at: Point) -> read Cell<Label, Mark>? {
  claim (result is none) == @cells.all(cell => cell.at != at)
  claim if result is some(found) { found.at == at and @cells.has(found) }
  claim never panics
  claim terminates

  cell = try @cells.get(@cells.partition_point(each => each.at < at))
  if cell.at == at { cell } else { none }
}

// Says whether there's a cell at a position.
pub fn Shape.has(self, at: Point) -> Bool {
  claim result == @cells.any(cell => cell.at == at)
  claim never panics
  claim terminates

  @get(at) is not none
}

// A box. Both of its corners are inside it.
pub data Bounds { low: Point, high: Point }

// Returns the smallest box that holds the shape, or none if it has no cells.
pub fn Shape.bounds(self) -> Bounds? {
  claim (result is none) == @cells.is_empty()
  claim if result is some(box) { Cell.just_fit_in(@cells, box) }
  claim never panics
  claim terminates

  Cell.bounds_of(@cells)
}

fn Cell.bounds_of(cells: [Cell<Label, Mark>]) -> Bounds? {
  claim (result is none) == cells.is_empty()
  claim if result is some(box) { Cell.just_fit_in(cells, box) }

  var low = (try cells.first()).at, high = low
  for cell in cells {
    low = Point(min(low.x, cell.at.x), min(low.y, cell.at.y), min(low.z, cell.at.z))
    high = Point(max(high.x, cell.at.x), max(high.y, cell.at.y), max(high.z, cell.at.z))
  }

  Bounds { low, high }
}

fn Shape.is_flat(self) -> Bool { @cells.all(cell => cell.at.z == 0) }

fn is_in_range(point: Point) -> Bool {
  point.x.abs() <= max_distance and point.y.abs() <= max_distance and point.z.abs() <= max_distance
}

spec fn is_near(a: Point, b: Point) -> Bool {
  -max_distance <= a.x - b.x <= max_distance
    and -max_distance <= a.y - b.y <= max_distance
    and -max_distance <= a.z - b.z <= max_distance
}

spec fn Shape.is_within(self, distance: Int) -> Bool {
  every cell in @cells { cell.at.is_within(distance) }
}

spec fn Shape.can_have(cells: [Cell<Label, Mark>]) -> Bool {
  cells.all_distinct(cell => cell.at)
    and (every cell in cells { is_near(cell.at, origin) })
    and every a in cells {
      every b in cells { is_near(a.at, b.at) }
    }
}

// The box holds every cell, and there's a cell against each of its sides.
spec fn Cell.just_fit_in(cells: [Cell<Label, Mark>], box: Bounds) -> Bool {
  Bounds { low, high } = box
  cells.all(cell => low.x <= cell.at.x <= high.x)
    and cells.all(cell => low.y <= cell.at.y <= high.y)
    and cells.all(cell => low.z <= cell.at.z <= high.z)
    and (cells.any(cell => cell.at.x == low.x) and cells.any(cell => cell.at.x == high.x))
    and (cells.any(cell => cell.at.y == low.y) and cells.any(cell => cell.at.y == high.y))
    and (cells.any(cell => cell.at.z == low.z) and cells.any(cell => cell.at.z == high.z))
}
