// The rules that compare several calls.

part of orientations

// Distinct orientations times symmetries equals the number of allowed turns.
pub proof fn Shape.orientations_times_symmetries(self, moves: Moves) {
  claim @orientations(moves).size * @symmetries(moves).size == moves.turns.size

  @count_turns_to(@orientations(moves), moves, @symmetries(moves).size)
}

// Two shapes share a canonical form exactly when an allowed turn and a shift make them identical.
pub proof fn Shape.canonical_forms_match<Label: Ordered, Mark: Ordered>(
  self,
  other: Shape<Label, Mark>,
  moves: Moves,
) {
  claim (@canonical(moves) == other.canonical(moves)) == @can_become(other, moves)

  ours = @canonical(moves)
  theirs = other.canonical(moves)
  prove every pose: Pose {
    if moves.turns.has(pose.turn) and @moves_onto(other, pose) { ours == theirs }
  } by {
    @moving_keeps_least(other, pose, ours, theirs, moves)
  }

  if ours == theirs
      and moves.turns.first_where(turn => ours == @oriented(turn)) is some(a)
      and moves.turns.first_where(turn => theirs == other.oriented(turn)) is some(b) {
    @shared_orientation_gives_pose(other, a, b, moves)
  }
}

// Two poses in a row move each point and face as their composition does, unless its shift
// overflows.
pub proof fn Pose.then_does_both(self, next: Pose, start: Point, middle: Point, end: Point) {
  require @takes(start, middle), next.takes(middle, end)
  claim if @then(next) returns both {
    both.takes(start, end) and both.turn == @turn.then(next.turn)
  }
}

// That shift doesn't overflow if the two poses take a point that's in range to another that is.
pub proof fn Pose.then_returns_in_range(self, next: Pose, start: Point, middle: Point, end: Point) {
  require @takes(start, middle), next.takes(middle, end)
  require is_near(start, origin), is_near(end, origin)
  claim @then(next) returns _
}

// A pose's inverse takes each point and face back.
pub proof fn Pose.inverse_undoes(self, start: Point, end: Point) {
  require @takes(start, end)
  claim @inverse().takes(end, start) and @inverse().turn == @turn.inverse()
}

// Turning in place never makes a shape drift. Two turns in a row have the pose of their
// composition, and give the same shape.
pub proof fn Shape.turns_in_place_compose(
  self,
  turned: Shape<Label, Mark>,
  first: Turn,
  second: Turn,
) {
  require @moves_onto(turned, @pose_in_place(first))
  claim @pose_in_place(first).then(turned.pose_in_place(second)) returns _
  claim @pose_in_place(first).then(turned.pose_in_place(second))
    == @pose_in_place(first.then(second))
  claim if turned.turned_in_place(second) returns end {
    @turned_in_place(first.then(second)) returns both and both == end
  }

  @poses_in_place_compose(turned, first, second)
  whole = @pose_in_place(first.then(second))
  if turned.turned_in_place(second) returns end {
    @poses_compose(turned, end, @pose_in_place(first), turned.pose_in_place(second), whole)
    prove @stays_in_range(whole)
    if @turned_in_place(first.then(second)) returns both { @pose_decides_result(end, both, whole) }
  }
}

// A turn's inverse puts the shape back where it was, and can't fail.
pub proof fn Shape.inverse_undoes_in_place(self, turned: Shape<Label, Mark>, turn: Turn) {
  require @moves_onto(turned, @pose_in_place(turn))
  claim turned.turned_in_place(turn.inverse()) returns back and back == self

  pose = @pose_in_place(turn)
  @poses_in_place_compose(turned, turn, turn.inverse())
  prove @pose_in_place(Turn.identity()) == Pose {}
  prove turned.pose_in_place(turn.inverse()) == pose.inverse()
  @moves_back(turned, pose)
  prove turned.stays_in_range(pose.inverse())
  if turned.turned_in_place(turn.inverse()) returns back {
    turned.pose_decides_result(self, back, pose.inverse())
  }
}
