// Lemmas about any turn or pose: moving one shape onto another can be undone and chained. Those
// that speak of an orientation or the origin are in orienting.stet.

part of orientations

proof fn turns_associate(a: Turn, b: Turn, c: Turn) { claim a.then(b).then(c) == a.then(b.then(c)) }

proof fn Marks.turns_compose(self, first: Turn, second: Turn) {
  claim @turned(first).turned(second) == @turned(first.then(second))

  prove every face: Face { @turned(first).on(face) == @on(first.source_of(face)) }
  prove every face: Face {
    first.then(second).source_of(face) == first.source_of(second.source_of(face))
  }
}

proof fn Marks.turned_from_source(self, turn: Turn, face: Face) {
  claim @turned(turn).on(face) == @on(turn.source_of(face))
}

proof fn Shape.stays_put(self) { claim @moves_onto(self, Pose {}) }

proof fn Shape.pose_decides_result(self, a: Shape<Label, Mark>, b: Shape<Label, Mark>, pose: Pose) {
  require @moves_onto(a, pose), @moves_onto(b, pose)
  claim a == b

  same_members_sorted(a.cells, b.cells, (first, second) => first.at < second.at)
}

proof fn Shape.result_decides_start(
  self,
  other: Shape<Label, Mark>,
  moved: Shape<Label, Mark>,
  pose: Pose,
) {
  require @moves_onto(moved, pose), other.moves_onto(moved, pose)
  claim self == other

  if moved.cells.is_empty() { return }

  @moves_back(moved, pose)
  moved.pose_decides_result(self, other, pose.inverse())
}

// After a given turn, only one shift puts a shape onto another.
proof fn Shape.turn_decides_shift(self, other: Shape<Label, Mark>, a: Pose, b: Pose) {
  require not @cells.is_empty(), a.turn == b.turn, @moves_onto(other, a), @moves_onto(other, b)
  claim a == b

  back = other.pose_at_origin(Turn.identity())
  target = other.oriented(Turn.identity())
  prove any to in other.cells { @cells[0].moves_onto(to, a) }
  prove any to in other.cells { @cells[0].moves_onto(to, b) }
  @poses_compose(other, target, a, back, a.then(back))
  @poses_compose(other, target, b, back, b.then(back))
  @one_place_at_origin(target, target, a.then(back), b.then(back))
}

proof fn Shape.moving_limits_shift(self, moved: Shape<Label, Mark>, pose: Pose) {
  require @moves_onto(moved, pose), not (@cells.is_empty() and moved.cells.is_empty())
  claim pose.shift.is_within(2 * max_distance) and @stays_in_range(pose)
  claim not @cells.is_empty() and not moved.cells.is_empty()
}

proof fn Shape.moves_back(self, moved: Shape<Label, Mark>, pose: Pose) {
  require @moves_onto(moved, pose)
  claim moved.moves_onto(self, pose.inverse())

  prove every cell in @cells {
    cell.marks.turned(pose.turn).turned(pose.turn.inverse()) == cell.marks
  } by {
    cell.marks.turns_compose(pose.turn, pose.turn.inverse())
  }

  prove every from in @cells {
    every to in moved.cells {
      if from.moves_onto(to, pose) { to.moves_onto(from, pose.inverse()) }
    }
  }
}

proof fn Shape.poses_compose(
  self,
  middle: Shape<Label, Mark>,
  end: Shape<Label, Mark>,
  first: Pose,
  second: Pose,
  both: Pose,
) {
  require @moves_onto(middle, first), middle.moves_onto(end, second)
  require both.turn == first.turn.then(second.turn)
  require is_sum(both.shift, second.turn.point(first.shift), second.shift)
  claim @moves_onto(end, both)

  prove every cell in @cells {
    cell.marks.turned(first.turn).turned(second.turn) == cell.marks.turned(both.turn)
  } by {
    cell.marks.turns_compose(first.turn, second.turn)
  }

  prove every a in @cells {
    every b in middle.cells {
      every c in end.cells {
        if a.moves_onto(b, first) and b.moves_onto(c, second) { a.moves_onto(c, both) }
      }
    }
  }
}

proof fn Shape.moves_on(
  self,
  middle: Shape<Label, Mark>,
  end: Shape<Label, Mark>,
  first: Pose,
  second: Pose,
) {
  require @moves_onto(middle, first), middle.moves_onto(end, second)
  require first.shift.is_within(2 * max_distance), second.shift.is_within(2 * max_distance)
  claim @moves_onto(end, first.then(second))

  @poses_compose(middle, end, first, second, first.then(second))
}

// Undoing one pose and doing the other takes the first result to the second.
proof fn Shape.moves_across(
  self,
  a: Shape<Label, Mark>,
  to_a: Pose,
  b: Shape<Label, Mark>,
  to_b: Pose,
  across: Pose,
) {
  require to_a.shift.is_within(2 * max_distance), to_b.shift.is_within(2 * max_distance)
  require @lands_on(a, to_a), @lands_on(b, to_b), across == to_a.inverse().then(to_b)
  claim a.lands_on(b, across)

  @moves_back(a, to_a)
  a.moves_on(self, b, to_a.inverse(), to_b)
}

// Shapes that an allowed pose makes identical can become the same shapes.
proof fn Shape.moving_keeps_reach(
  self,
  moved: Shape<Label, Mark>,
  pose: Pose,
  end: Shape<Label, Mark>,
  moves: Moves,
) {
  require moves.turns.has(pose.turn), @moves_onto(moved, pose), not @cells.is_empty()
  claim @can_become(end, moves) == moved.can_become(end, moves)

  @moves_back(moved, pose)
  @reaches_through(moved, pose, end, moves)
}

proof fn Shape.reaches_through(
  self,
  middle: Shape<Label, Mark>,
  first: Pose,
  end: Shape<Label, Mark>,
  moves: Moves,
) {
  require moves.turns.has(first.turn), @moves_onto(middle, first), not @cells.is_empty()
  claim if middle.can_become(end, moves) { @can_become(end, moves) }

  @moving_limits_shift(middle, first)
  prove every second: Pose {
    if moves.turns.has(second.turn) and middle.moves_onto(end, second) { @can_become(end, moves) }
  } by {
    middle.moving_limits_shift(end, second)
    @moves_on(middle, end, first, second)
  }
}

// If allowed poses take two shapes to the same place, one can become the other.
proof fn Shape.meeting_joins(
  self,
  ours: Pose,
  other: Shape<Label, Mark>,
  theirs: Pose,
  placed: Shape<Label, Mark>,
  moves: Moves,
) {
  require not @cells.is_empty(), moves.turns.has(ours.turn), @moves_onto(placed, ours)
  require not other.cells.is_empty(), moves.turns.has(theirs.turn), other.moves_onto(placed, theirs)
  claim @can_become(other, moves)

  other.stays_put()
  other.moving_keeps_reach(placed, theirs, other, moves)
  @moving_keeps_reach(placed, ours, other, moves)
}
