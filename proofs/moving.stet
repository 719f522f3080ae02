// Moving one shape onto another can be undone and chained.

part of orientations

proof fn Shape.stays_put(self) { claim @moves_onto(self, Pose {}) }

proof fn Shape.pose_decides_result(self, a: Shape<Label, Mark>, b: Shape<Label, Mark>, pose: Pose) {
  require @moves_onto(a, pose), @moves_onto(b, pose)
  claim a == b

  same_members_sorted(a.cells, b.cells, (first, second) => first.at < second.at)
}

proof fn Shape.moving_limits_shift(self, moved: Shape<Label, Mark>, pose: Pose) {
  require @moves_onto(moved, pose), not (@cells.is_empty() and moved.cells.is_empty())
  claim pose.shift.is_within(2 * max_distance) and @stays_in_range(pose)
  claim not @cells.is_empty() and not moved.cells.is_empty()
}

proof fn Shape.moves_back(self, moved: Shape<Label, Mark>, pose: Pose) {
  require @moves_onto(moved, pose)
  claim moved.moves_onto(self, pose.inverse())

  prove every cell in @cells {
    cell.marks.turned(pose.turn).turned(pose.turn.inverse()) == cell.marks
  } by {
    cell.marks.turns_compose(pose.turn, pose.turn.inverse())
  }

  prove every from in @cells {
    every to in moved.cells {
      if from.moves_onto(to, pose) { to.moves_onto(from, pose.inverse()) }
    }
  }
}

proof fn Shape.moves_on(
  self,
  middle: Shape<Label, Mark>,
  end: Shape<Label, Mark>,
  first: Pose,
  second: Pose,
) {
  require @moves_onto(middle, first), middle.moves_onto(end, second)
  require first.shift.is_within(2 * max_distance), second.shift.is_within(2 * max_distance)
  claim @moves_onto(end, first.then(second))

  @poses_compose(middle, end, first, second, first.then(second))
}

// Shapes that an allowed pose makes identical can become the same shapes.
proof fn Shape.moving_keeps_reach(
  self,
  moved: Shape<Label, Mark>,
  pose: Pose,
  end: Shape<Label, Mark>,
  moves: Moves,
) {
  require moves.turns.has(pose.turn), @moves_onto(moved, pose), not @cells.is_empty()
  claim @can_become(end, moves) == moved.can_become(end, moves)

  @moves_back(moved, pose)
  @reaches_through(moved, pose, end, moves)
}

proof fn Shape.reaches_through(
  self,
  middle: Shape<Label, Mark>,
  first: Pose,
  end: Shape<Label, Mark>,
  moves: Moves,
) {
  require moves.turns.has(first.turn), @moves_onto(middle, first), not @cells.is_empty()
  claim if middle.can_become(end, moves) { @can_become(end, moves) }

  @moving_limits_shift(middle, first)
  prove every second: Pose {
    if moves.turns.has(second.turn) and middle.moves_onto(end, second) { @can_become(end, moves) }
  } by {
    middle.moving_limits_shift(end, second)
    @moves_on(middle, end, first, second)
  }
}

proof fn Shape.result_decides_start(
  self,
  other: Shape<Label, Mark>,
  moved: Shape<Label, Mark>,
  pose: Pose,
) {
  require @moves_onto(moved, pose), other.moves_onto(moved, pose)
  claim self == other

  if moved.cells.is_empty() { return }

  @moves_back(moved, pose)
  moved.pose_decides_result(self, other, pose.inverse())
}

// If allowed poses take two shapes to the same place, one can become the other.
proof fn Shape.meeting_joins(
  self,
  ours: Pose,
  other: Shape<Label, Mark>,
  theirs: Pose,
  placed: Shape<Label, Mark>,
  moves: Moves,
) {
  require not @cells.is_empty(), moves.turns.has(ours.turn), @moves_onto(placed, ours)
  require not other.cells.is_empty(), moves.turns.has(theirs.turn), other.moves_onto(placed, theirs)
  claim @can_become(other, moves)

  other.stays_put()
  other.moving_keeps_reach(placed, theirs, other, moves)
  @moving_keeps_reach(placed, ours, other, moves)
}

proof fn Shape.is_already_oriented(self) {
  require @is_at_origin()
  claim @oriented(Turn.identity()) == self

  if @cells.is_empty() { return }
  @stays_put()
  @one_place_at_origin(self, @oriented(Turn.identity()), Pose {}, @pose_at_origin(Turn.identity()))
}
