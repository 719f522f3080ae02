// An orientation and a low corner say where a piece lies. Placements and positions are both found
// in those terms, and then listed as poses.

part of orientations

// Returns the poses that give an orientation with its low corner at each of some points.
fn Shape.poses_at(self, turned: Orientation<Label, Mark>, corners: [Point]) -> List<Pose>
    fails ShapeError {
  proved require not @cells.is_empty() and corners.all_distinct(corner => corner)
  proved require turned.pose == @pose_at_origin(turned.pose.turn)
    and turned.shape == @oriented(turned.pose.turn)
  proved require every corner in corners { corner.is_within(2 * max_distance + 1) }
  claim succeeds or fails :out_of_range
  claim succeeds == every corner in corners { turned.shape.stays_in_range(Pose { shift: corner }) }
  claim if succeeds {
    every pose in result { pose.turn == turned.pose.turn and @stays_in_range(pose) }
  }

  claim if succeeds {
    every placed: Shape<Label, Mark> {
      @times_listed(placed, result)
        == Int(placed.oriented(Turn.identity()) == turned.shape and corners.has(placed.corner()))
    }
  }

  box = @bounds() else panic("a piece with no cells has no placements")
  var poses = List<Pose>()
  for done, corner in corners {
    invariant every i in 0..done { turned.shape.stays_in_range(Pose { shift: corners[i] }) }
    invariant every pose in poses { pose.turn == turned.pose.turn and @stays_in_range(pose) }
    invariant every placed: Shape<Label, Mark> {
      @times_listed(placed, poses) == Int(
        placed.oriented(Turn.identity()) == turned.shape and corners[..done].has(placed.corner())
      )
    }

    pose = Pose { turn: turned.pose.turn, shift: turned.pose.shift.plus(corner) }
    proof @orienting_keeps_range(pose, corner)
    if not (is_in_range(pose.point(box.low)) and is_in_range(pose.point(box.high))) {
      fail :out_of_range
    }

    prove @stays_in_range(pose)
    prove every placed: Shape<Label, Mark> {
      @moves_onto(placed, pose)
        == (placed.oriented(Turn.identity()) == turned.shape and placed.corner() == corner)
    } by {
      @orientation_and_corner_decide(placed, pose)
    }

    poses.push(pose)
  }

  poses
}

// The low corner of the shape's bounds.
spec fn Shape.corner(self) -> Point { origin.minus(@pose_at_origin(Turn.identity()).shift) }

pub spec fn Shape.times_listed(self, placed: Shape<Label, Mark>, poses: [Pose]) -> Int {
  poses.count(pose => @moves_onto(placed, pose))
}
