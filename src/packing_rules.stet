// The terms that the claims about packings use. They're written from the rules, and not the search.

part of orientations

// The poses are allowed, `moved` accepts them, and they make a packing.
pub spec fn Shape.can_be_packed(
  self,
  pieces: [Shape<Label, Mark>],
  poses: [Pose],
  moves: Moves,
  suits: pure fn(Cell<Label, Mark>, Cell<Label, Mark>) -> Bool,
  fits: pure fn(Side<Label, Mark>, Side<Label, Mark>) -> Bool,
) -> Bool {
  opaque
  poses.size == pieces.size
    and (every i, pose in poses {
      moves.turns.has(pose.turn) and pieces[i].stays_in_range(pose)
    })
    and @is_packed_with(Shape.each_after(pieces, poses), pieces, moves, suits, fits)
}

// Each piece is placed in one of its positions, and each admits all the others.
pub spec fn Shape.is_packed_with(
  self,
  placed: [Shape<Label, Mark>],
  pieces: [Shape<Label, Mark>],
  moves: Moves,
  suits: pure fn(Cell<Label, Mark>, Cell<Label, Mark>) -> Bool,
  fits: pure fn(Side<Label, Mark>, Side<Label, Mark>) -> Bool,
) -> Bool {
  opaque
  placed.size == pieces.size and every i, ours in placed {
    pieces[i].can_become(ours, moves)
      and @holds(ours, suits)
      and every j, theirs in placed { i == j or ours.admits(theirs, fits) }
  }
}

// The shapes don't overlap, and each contact passes the face test with this shape's side first.
pub spec fn Shape.admits(
  self,
  other: Shape<Label, Mark>,
  fits: pure fn(Side<Label, Mark>, Side<Label, Mark>) -> Bool,
) -> Bool {
  every ours in @cells {
    every theirs in other.cells { ours.admits(theirs, fits) }
  }
}

spec fn Cell.admits(
  self,
  other: Cell<Label, Mark>,
  fits: pure fn(Side<Label, Mark>, Side<Label, Mark>) -> Bool,
) -> Bool {
  opaque
  @at != other.at and every face: Face {
    if is_sum(other.at, @at, face.step()) { fits(@side(face), other.side(face.opposite())) }
  }
}

// This is `moves_onto`, for proofs that needn't look at the cells.
spec fn Shape.lands_on(self, other: Shape<Label, Mark>, pose: Pose) -> Bool {
  opaque
  @moves_onto(other, pose)
}

// One of the container's symmetries takes the first set of placed pieces onto the second.
pub spec fn Shape.are_alike(
  self,
  a: [Shape<Label, Mark>],
  b: [Shape<Label, Mark>],
  moves: Moves,
) -> Bool {
  opaque
  any pose: Pose {
    @has_symmetry(pose, moves) and Shape.all_move_onto(a, b, pose)
  }
}

spec fn Shape.has_symmetry(self, pose: Pose, moves: Moves) -> Bool {
  moves.turns.has(pose.turn) and @lands_on(self, pose)
}

spec fn Shape.all_move_onto(
  from: [Shape<Label, Mark>],
  to: [Shape<Label, Mark>],
  pose: Pose,
) -> Bool {
  opaque
  (every a in from {
    any b in to { a.lands_on(b, pose) }
  })
    and every b in to {
      any a in from { a.lands_on(b, pose) }
    }
}

pub spec fn Shape.times_alike(
  self,
  placed: [Shape<Label, Mark>],
  pieces: [Shape<Label, Mark>],
  packings: [List<Pose>],
  moves: Moves,
) -> Int {
  packings.count(poses => @are_alike(placed, Shape.each_after(pieces, poses), moves))
}

// The pieces as they lie after their poses.
pub spec fn Shape.each_after(pieces: [Shape<Label, Mark>], poses: [Pose]) -> [Shape<Label, Mark>] {
  opaque

  decreases pieces.size
  claim result.size == min(pieces.size, poses.size)
  claim every i in 0..min(pieces.size, poses.size) {
    i < result.size and result[i] == pieces[i].after(poses[i])
  }

  if pieces.is_empty() or poses.is_empty() { return [] }
  [pieces[0].after(poses[0])] + Shape.each_after(pieces[1..], poses[1..])
}

spec fn Shape.after(self, pose: Pose) -> Shape<Label, Mark> {
  opaque

  claim if @stays_in_range(pose) { @moves_onto(result, pose) }

  if @stays_in_range(pose) { @moved_in_range(pose) } else { self }
}

pub spec fn have_same_items<T: Exact>(a: [T], b: [T]) -> Bool {
  opaque
  (every item in a { b.has(item) }) and every item in b { a.has(item) }
}

spec fn is_under(size: Int, limit: Int?) -> Bool {
  if limit is some(most) { size < most } else { true }
}

spec fn Shape.leaves_plane(self, pieces: [Shape<Label, Mark>]) -> Bool {
  @cells.any(cell => cell.at.z != 0)
    or any piece in pieces { piece.cells.any(cell => cell.at.z != 0) }
}
