// The rules that compare several calls.

part of orientations

// Distinct orientations times symmetries equals the number of allowed turns.
pub proof fn Shape.orientations_times_symmetries(self, moves: Moves) {
  claim @orientations(moves).size * @symmetries(moves).size == moves.turns.size

  @count_turns_to(@orientations(moves), moves, @symmetries(moves).size)
}

// Two shapes share a canonical form exactly when an allowed turn and a shift make them identical.
pub proof fn Shape.canonical_forms_match<Label: Ordered, Mark: Ordered>(
  self,
  other: Shape<Label, Mark>,
  moves: Moves,
) {
  claim (@canonical(moves) == other.canonical(moves)) == @can_become(other, moves)

  ours = @canonical(moves)
  theirs = other.canonical(moves)
  prove every pose: Pose {
    if moves.turns.has(pose.turn) and @moves_onto(other, pose) { ours == theirs }
  } by {
    @moving_keeps_least(other, pose, ours, theirs, moves)
  }

  if ours == theirs
      and moves.turns.first_where(turn => ours == @oriented(turn)) is some(a)
      and moves.turns.first_where(turn => theirs == other.oriented(turn)) is some(b) {
    @shared_orientation_gives_pose(other, a, b, moves)
  }
}

// Two poses in a row move each point and face as their composition does, unless its shift
// overflows.
pub proof fn Pose.then_does_both(self, next: Pose, start: Point, middle: Point, end: Point) {
  require @takes(start, middle), next.takes(middle, end)
  claim if @then(next) returns both {
    both.takes(start, end) and both.turn == @turn.then(next.turn)
  }
}

// That shift doesn't overflow if the two poses take a point that's in range to another that is.
pub proof fn Pose.then_returns_in_range(self, next: Pose, start: Point, middle: Point, end: Point) {
  require @takes(start, middle), next.takes(middle, end)
  require is_near(start, origin), is_near(end, origin)
  claim @then(next) returns _
}

// A pose's inverse takes each point and face back.
pub proof fn Pose.inverse_undoes(self, start: Point, end: Point) {
  require @takes(start, end)
  claim @inverse().takes(end, start) and @inverse().turn == @turn.inverse()
}
