// The distinct orientations of a shape, and its symmetries.

part of orientations

// Returns the shape turned, and then shifted so that the low corner of its bounds is at the origin.
pub fn Shape.oriented(self, turn: Turn) -> Shape<Label, Mark> {
  claim @moves_onto(result, @pose_at_origin(turn)) and result.is_at_origin()
  claim result.cells.size == @cells.size
  claim never panics
  claim terminates

  @moved_in_range(@pose_at_origin(turn))
}

// Returns the pose that `oriented` puts the shape in.
pub fn Shape.pose_at_origin(self, turn: Turn) -> Pose {
  claim result.turn == turn and is_near(result.shift, origin)
  claim @stays_in_range(result) and @lands_at_origin(result)
  claim never panics
  claim terminates

  box = @bounds() else return Pose { turn }
  (a, b) = (turn.point(box.low), turn.point(box.high))
  Pose { turn, shift: Point(-min(a.x, b.x), -min(a.y, b.y), -min(a.z, b.z)) }
}

// A shape as `oriented` leaves it, and a pose that takes the original there.
pub data Orientation<Label: Key + Copy + Owned, Mark: Key + Copy + Owned> {
  pose: Pose,
  shape: Shape<Label, Mark>,
}

// Returns each way that the shape can look after an allowed turn, ignoring shifts. The first is
// the shape unturned.
pub fn Shape.orientations(self, moves: Moves) -> List<Orientation<Label, Mark>> {
  claim every found in result { @has_orientation(found, moves) }
  claim every turn in moves.turns {
    any found in result { found.shape == @oriented(turn) }
  }

  claim result.all_distinct(found => found.shape)
  claim result.size > 0 and result[0].pose.turn == Turn.identity()
  claim never panics
  claim terminates

  var distinct = List<Orientation<Label, Mark>>()
  for done, turn in moves.turns {
    invariant (done == 0) == distinct.is_empty()
    invariant distinct.is_empty() or distinct[0].pose.turn == Turn.identity()

    shape = @oriented(turn)
    if distinct.all(found => found.shape != shape) {
      distinct.push(Orientation { pose: @pose_at_origin(turn), shape })
    }
  }

  distinct
}

// Returns the allowed poses that make this shape identical to the other, one for each turn that
// can.
pub fn Shape.poses_onto(self, other: Shape<Label, Mark>, moves: Moves) -> List<Pose> {
  claim every pose in result { moves.turns.has(pose.turn) and @moves_onto(other, pose) }
  claim every pose: Pose {
    if moves.turns.has(pose.turn) and @moves_onto(other, pose) {
      result.any(found => found.turn == pose.turn and (found == pose or @cells.is_empty()))
    }
  }

  claim result.all_distinct(pose => pose.turn)
  claim if self == other { result.size > 0 and result[0] == Pose {} }
  claim result.size == moves.turns.count(turn => @oriented(turn) == other.oriented(Turn.identity()))
  claim never panics
  claim terminates

  target = other.oriented(Turn.identity())
  target_shift = other.pose_at_origin(Turn.identity()).shift
  turns = moves.turns.filter(turn => @oriented(turn) == target)
  poses = turns.map(turn => Pose { turn, shift: @pose_at_origin(turn).shift.minus(target_shift) })

  prove every pose in poses { @moves_onto(other, pose) } by {
    @same_orientation_gives_pose(other, pose)
  }

  prove every pose: Pose {
    if @moves_onto(other, pose) { @oriented(pose.turn) == target }
  } by {
    @moving_keeps_orientations(other, pose, Turn.identity())
  }

  prove every pose: Pose {
    every found in poses {
      if found.turn == pose.turn and @moves_onto(other, pose) and not @cells.is_empty() {
        found == pose
      }
    }
  } by {
    @turn_decides_shift(other, found, pose)
  }

  poses
}

// Returns the allowed poses that leave the shape as it is. The first is the identity.
pub fn Shape.symmetries(self, moves: Moves) -> List<Pose> {
  claim every pose in result { moves.turns.has(pose.turn) and @moves_onto(self, pose) }
  claim result.all_distinct(pose => pose.turn)
  claim result.size > 0 and result[0] == Pose {}

  // None is left out. Every shift leaves an empty shape as it is, so that gets one for each turn.
  claim every pose: Pose {
    if moves.turns.has(pose.turn) and @moves_onto(self, pose) {
      result.any(found => found.turn == pose.turn and (found == pose or @cells.is_empty()))
    }
  }

  claim never panics
  claim terminates

  @poses_onto(self, moves)
}

// The low corner of the shape's bounds is the origin.
pub spec fn Shape.is_at_origin(self) -> Bool {
  @cells.is_empty()
    or (@cells.all(cell => cell.at.x >= 0 and cell.at.y >= 0 and cell.at.z >= 0)
      and @cells.any(cell => cell.at.x == 0)
      and @cells.any(cell => cell.at.y == 0)
      and @cells.any(cell => cell.at.z == 0))
}

spec fn Shape.lands_at_origin(self, pose: Pose) -> Bool {
  @starts_at(pose.turn.to_east, -pose.shift.x)
    and @starts_at(pose.turn.to_north, -pose.shift.y)
    and @starts_at(pose.turn.to_up, -pose.shift.z)
}

spec fn Shape.starts_at(self, direction: Face, start: Int) -> Bool {
  @cells.all(cell => cell.at.along(direction) >= start)
    and (@cells.is_empty() or @cells.any(cell => cell.at.along(direction) == start))
}

pub spec fn Shape.has_orientation(self, found: Orientation<Label, Mark>, moves: Moves) -> Bool {
  turn = found.pose.turn
  moves.turns.has(turn) and found.pose == @pose_at_origin(turn) and found.shape == @oriented(turn)
}
