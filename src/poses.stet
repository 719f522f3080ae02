// Turning and shifting a shape.

part of orientations

// A turn about the origin, and then a shift.
pub data Pose { turn: Turn = Turn.identity(), shift: Point = origin }

// Returns where the pose takes a point.
pub fn Pose.point(self, point: Point) -> Point { @turn.point(point).plus(@shift) }

// Returns the one pose that does this pose and then the next.
pub fn Pose.then(self, next: Pose) -> Pose {
  Pose { turn: @turn.then(next.turn), shift: next.point(@shift) }
}

// Returns the pose that undoes this one.
pub fn Pose.inverse(self) -> Pose {
  turn = @turn.inverse()
  Pose { turn, shift: origin.minus(turn.point(@shift)) }
}

// Returns the shape in another pose, with its labels and markings. It fails with `:out_of_range` if
// that would take a cell too far from the origin.
pub fn Shape.moved(self, pose: Pose) -> Shape<Label, Mark> fails ShapeError {
  claim succeeds == @stays_in_range(pose)
  claim if succeeds { @moves_onto(result, pose) }
  claim succeeds or fails :out_of_range
  claim never panics
  claim terminates

  // Testing the shift first keeps the sums from overflowing.
  is_shift_possible = Face.all.all(face => pose.shift.along(face) <= 2 * max_distance)
  if not @cells.all(cell => is_shift_possible and is_in_range(pose.point(cell.at))) {
    fail :out_of_range
  }

  @moved_in_range(pose)
}

fn Shape.moved_in_range(self, pose: Pose) -> Shape<Label, Mark> {
  proved require @stays_in_range(pose)
  claim @moves_onto(result, pose) and result.cells.size == @cells.size
  claim never panics
  claim terminates

  var cells = @cells.map(cell => cell.moved(pose))
  spec unsorted = cells
  prove unsorted.all_distinct(cell => cell.at)
  prove every a in unsorted {
    every b in unsorted { is_near(a.at, b.at) }
  }

  cells.sort_by(cell => cell.at)
  proof permutation_distinct(cells, unsorted, cell => cell.at)
  proof permutation_has_same_items(cells, unsorted)
  Shape { cells }
}

fn Cell.moved(self, pose: Pose) -> Cell<Label, Mark> {
  claim @moves_onto(result, pose)

  Cell { at: pose.point(@at), label: @label, marks: @marks.turned(pose.turn) }
}

fn Marks.turned(self, turn: Turn) -> Marks<Mark> {
  claim every face: Face { result.on(turn.face(face)) == @on(face) }

  Marks {
    east: @on(turn.source_of(:east)),
    west: @on(turn.source_of(:west)),
    north: @on(turn.source_of(:north)),
    south: @on(turn.source_of(:south)),
    up: @on(turn.source_of(:up)),
    down: @on(turn.source_of(:down)),
  }
}

// An allowed turn and a shift make this shape identical to the other.
pub spec fn Shape.can_become(self, other: Shape<Label, Mark>, moves: Moves) -> Bool {
  any pose: Pose { moves.turns.has(pose.turn) and @moves_onto(other, pose) }
}

// The pose makes this shape identical to the other.
pub spec fn Shape.moves_onto(self, other: Shape<Label, Mark>, pose: Pose) -> Bool {
  (every from in @cells {
    any to in other.cells { from.moves_onto(to, pose) }
  })
    and every to in other.cells {
      any from in @cells { from.moves_onto(to, pose) }
    }
}

spec fn Cell.moves_onto(self, other: Cell<Label, Mark>, pose: Pose) -> Bool {
  is_sum(other.at, pose.turn.point(@at), pose.shift)
    and other.label == @label
    and other.marks == @marks.turned(pose.turn)
}

// The pose takes one point to the other. Unlike `point`, this has exact sums.
pub spec fn Pose.takes(self, from: Point, to: Point) -> Bool {
  is_sum(to, @turn.point(from), @shift)
}

spec fn Shape.stays_in_range(self, pose: Pose) -> Bool {
  back = Point { x: -pose.shift.x, y: -pose.shift.y, z: -pose.shift.z }
  every cell in @cells { is_near(pose.turn.point(cell.at), back) }
}
