// Lemmas about the order that chooses a canonical form.

part of orientations

// Moving a shape doesn't change which of its orientations is the least.
proof fn Shape.moving_keeps_least<Label: Ordered, Mark: Ordered>(
  self,
  moved: Shape<Label, Mark>,
  pose: Pose,
  ours: Shape<Label, Mark>,
  theirs: Shape<Label, Mark>,
  moves: Moves,
) {
  require moves.turns.has(pose.turn), @moves_onto(moved, pose)
  require @has_least(ours, moves), moved.has_least(theirs, moves)
  claim ours == theirs

  prove moves.turns.has(pose.turn.inverse())

  // Each orientation of the moved shape is one of the original's, and then the other way around.
  prove every turn in moves.turns { ours.is_at_most(moved.oriented(turn)) } by {
    // The original gets there by the pose's turn and then this one.
    @moving_keeps_orientations(moved, pose, turn)
    prove moves.turns.has(pose.turn.then(turn))
  }

  prove every turn in moves.turns { theirs.is_at_most(@oriented(turn)) } by {
    @moving_keeps_orientations(moved, pose, pose.turn.inverse().then(turn))
    turns_associate(pose.turn, pose.turn.inverse(), turn)
    prove moves.turns.has(pose.turn.inverse().then(turn))
  }

  // Otherwise `ours` would come before itself.
  if ours != theirs { ours.order_is_transitive(theirs, ours) }
}

proof fn Shape.order_is_transitive<Label: Ordered, Mark: Ordered>(
  self,
  middle: Shape<Label, Mark>,
  last: Shape<Label, Mark>,
) {
  require @precedes(middle), middle.is_at_most(last)
  claim @precedes(last)

  prove every i, cell in @cells {
    if cell.precedes(middle.cells[i]) and middle.cells[i].precedes(last.cells[i]) {
      cell.precedes(last.cells[i])
    }
  } by {
    cell.marks.order_is_transitive(middle.cells[i].marks, last.cells[i].marks)
  }
}

proof fn Marks.order_is_transitive<Mark: Ordered>(self, middle: Marks<Mark>, last: Marks<Mark>) {
  claim if @precedes(middle) and middle.precedes(last) { @precedes(last) }
}

proof fn Shape.order_is_total<Label: Ordered, Mark: Ordered>(self, other: Shape<Label, Mark>) {
  require @cells.size == other.cells.size
  claim @precedes(other) or other.is_at_most(self)

  if range_list(0, @cells.size).find_where(i => @cells[i] != other.cells[i]) is some(i) {
    prove @cells[i].precedes(other.cells[i]) or other.cells[i].precedes(@cells[i])
  }
}
