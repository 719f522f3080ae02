// Lemmas about orientations: they tie `oriented`, the origin and a shape's corner to what poses do.

part of orientations

// Moving a shape first only changes which turn leads to each orientation.
proof fn Shape.moving_keeps_orientations(self, moved: Shape<Label, Mark>, pose: Pose, turn: Turn) {
  require @moves_onto(moved, pose)
  claim moved.oriented(turn) == @oriented(pose.turn.then(turn))

  both = pose.turn.then(turn)
  if @cells.is_empty() { return }

  second = moved.pose_at_origin(turn)
  @poses_compose(moved, moved.oriented(turn), pose, second, pose.then(second))
  @one_place_at_origin(
    moved.oriented(turn),
    @oriented(both),
    pose.then(second),
    @pose_at_origin(both),
  )
}

proof fn Shape.is_already_oriented(self) {
  require @is_at_origin()
  claim @oriented(Turn.identity()) == self

  if @cells.is_empty() { return }
  @stays_put()
  @one_place_at_origin(self, @oriented(Turn.identity()), Pose {}, @pose_at_origin(Turn.identity()))
}

// If a shape can be oriented like another, a further shift makes them identical.
proof fn Shape.same_orientation_gives_pose(self, other: Shape<Label, Mark>, pose: Pose) {
  require @oriented(pose.turn) == other.oriented(Turn.identity())
  require pose.shift
    == @pose_at_origin(pose.turn).shift.minus(other.pose_at_origin(Turn.identity()).shift)
  claim @moves_onto(other, pose)

  other.is_shifted_to_its_corner()
  @poses_compose(
    @oriented(pose.turn),
    other,
    @pose_at_origin(pose.turn),
    Pose { shift: other.corner() },
    pose,
  )
}

proof fn Shape.is_shifted_to_its_corner(self) {
  claim @oriented(Turn.identity()).moves_onto(self, Pose { shift: @corner() })
}

// A pose takes this shape onto just the one that has the pose's orientation and corner.
proof fn Shape.orientation_and_corner_decide(self, placed: Shape<Label, Mark>, pose: Pose) {
  spec is_alike = placed.oriented(Turn.identity()) == @oriented(pose.turn)
  spec is_at_corner = is_sum(pose.shift, @pose_at_origin(pose.turn).shift, placed.corner())
  claim if is_alike and is_at_corner { @moves_onto(placed, pose) }
  claim if @moves_onto(placed, pose) and not @cells.is_empty() { is_alike and is_at_corner }

  if @moves_onto(placed, pose) and not @cells.is_empty() {
    @moving_keeps_orientations(placed, pose, Turn.identity())
    prove any to in placed.cells { @cells[0].moves_onto(to, pose) }
    back = placed.pose_at_origin(Turn.identity())
    target = @oriented(pose.turn)
    @poses_compose(placed, target, pose, back, pose.then(back))
    @one_place_at_origin(target, target, pose.then(back), @pose_at_origin(pose.turn))
  }

  if is_alike and is_at_corner { @same_orientation_gives_pose(placed, pose) }
}

proof fn Shape.orienting_keeps_range(self, pose: Pose, corner: Point) {
  require is_sum(pose.shift, @pose_at_origin(pose.turn).shift, corner)
  claim @stays_in_range(pose) == @oriented(pose.turn).stays_in_range(Pose { shift: corner })
}

// If two shapes have an orientation in common, an allowed pose makes them identical.
proof fn Shape.shared_orientation_gives_pose(
  self,
  other: Shape<Label, Mark>,
  ours: Turn,
  theirs: Turn,
  moves: Moves,
) {
  require moves.turns.has(ours), moves.turns.has(theirs), @oriented(ours) == other.oriented(theirs)
  claim @can_become(other, moves)

  turn = ours.then(theirs.inverse())
  prove moves.turns.has(theirs.inverse())
  @moving_keeps_orientations(@oriented(ours), @pose_at_origin(ours), theirs.inverse())
  other.moving_keeps_orientations(@oriented(ours), other.pose_at_origin(theirs), theirs.inverse())
  shift = @pose_at_origin(turn).shift.minus(other.pose_at_origin(Turn.identity()).shift)
  @same_orientation_gives_pose(other, Pose { turn, shift })
}

proof fn Shape.can_become_its_orientations(self, other: Shape<Label, Mark>, moves: Moves) {
  claim @can_become(other, moves)
    == moves.turns.any(turn => @oriented(turn) == other.oriented(Turn.identity()))

  target = other.oriented(Turn.identity())
  prove every pose: Pose {
    if @moves_onto(other, pose) { @oriented(pose.turn) == target }
  } by {
    @moving_keeps_orientations(other, pose, Turn.identity())
  }

  if moves.turns.first_where(each => @oriented(each) == target) is some(turn) {
    @shared_orientation_gives_pose(other, turn, Turn.identity(), moves)
  }
}

// After a given turn, only one shift puts a shape at the origin.
proof fn Shape.one_place_at_origin(
  self,
  a: Shape<Label, Mark>,
  b: Shape<Label, Mark>,
  to_a: Pose,
  to_b: Pose,
) {
  require not @cells.is_empty(), to_a.turn == to_b.turn
  require @moves_onto(a, to_a), @moves_onto(b, to_b), a.is_at_origin(), b.is_at_origin()
  claim a == b and to_a == to_b

  @shift_to_origin_is_least(a, b, to_a, to_b)
  @shift_to_origin_is_least(b, a, to_b, to_a)
  prove every cell in a.cells { b.cells.has(cell) }
  prove every cell in b.cells { a.cells.has(cell) }

  same_members_sorted(a.cells, b.cells, (first, second) => first.at < second.at)
}

// With any smaller shift, the lowest cells of `a` would have a negative coordinate.
proof fn Shape.shift_to_origin_is_least(
  self,
  a: Shape<Label, Mark>,
  b: Shape<Label, Mark>,
  to_a: Pose,
  to_b: Pose,
) {
  require not @cells.is_empty(), to_a.turn == to_b.turn
  require @moves_onto(a, to_a), @moves_onto(b, to_b), a.is_at_origin(), b.is_at_origin()
  claim to_a.shift.x <= to_b.shift.x
    and to_a.shift.y <= to_b.shift.y
    and to_a.shift.z <= to_b.shift.z

  prove every cell in a.cells {
    cell.at.x + to_b.shift.x >= to_a.shift.x
      and cell.at.y + to_b.shift.y >= to_a.shift.y
      and cell.at.z + to_b.shift.z >= to_a.shift.z
  }

  prove any to in a.cells { @cells[0].moves_onto(to, to_a) }
}
