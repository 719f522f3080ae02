// Why an image has the same id as a position just when they're the same shape.

part of orientations

spec fn Images.is_for(self, puzzle: Puzzle<Label, Mark>) -> Bool {
  opaque
  puzzle.has_no_repeats()
    and @stand_ins.are_for(puzzle.kinds)
    and @stand_ins.has_positions_of(puzzle)
    and @has_ids_in_order()
    and every number: Size {
      every symmetry: Pose {
        if @by_position.get((number, symmetry)) is some(id) {
          number < puzzle.positions.size
            and puzzle.shape_at(number).stays_in_range(symmetry)
            and @has_id(puzzle.shape_at(number).after(symmetry), id, puzzle.kinds)
        }
      }
    }
}

spec fn Images.has_ids_in_order(self) -> Bool {
  every i, entry in @by_place.entry_list() { entry.value == i }
}

spec fn Images.has_id(
  self,
  image: Shape<Label, Mark>,
  id: Size,
  kinds: [Shape<Label, Mark>],
) -> Bool {
  any turned: TurnedKind {
    @by_place.get((turned, image.corner())) == id
      and @stand_ins.names(turned, image.oriented(Turn.identity()), kinds)
  }
}

spec fn StandIns.are_for(self, kinds: [Shape<Label, Mark>]) -> Bool {
  opaque
  (every shape, turned in @by_shape { turned.has_shape(shape, kinds) })
    and every own, found in @cache {
      own.kind < kinds.size
        and @names(found.0, kinds[own.kind].oriented(own.turn), kinds)
        and found.1 == kinds[own.kind].pose_at_origin(own.turn).shift
    }
}

spec fn StandIns.has_positions_of(self, puzzle: Puzzle<Label, Mark>) -> Bool {
  every position in puzzle.positions {
    @by_shape.has(puzzle.kinds[position.kind].oriented(position.pose.turn))
  }
}

// The turned kind has this shape, and is the one that's held for it, if any is.
spec fn StandIns.names(
  self,
  turned: TurnedKind,
  shape: Shape<Label, Mark>,
  kinds: [Shape<Label, Mark>],
) -> Bool {
  turned.has_shape(shape, kinds) and (@by_shape.get(shape) else turned) == turned
}

spec fn TurnedKind.has_shape<Label: Key + Copy + Owned, Mark: Key + Copy + Owned>(
  self,
  shape: Shape<Label, Mark>,
  kinds: [Shape<Label, Mark>],
) -> Bool {
  @kind < kinds.size and kinds[@kind].oriented(@turn) == shape
}

// The orientation and corner of a position's image follow from its kind and the two poses.
proof fn Puzzle.image_has_place(self, number: Size, symmetry: Pose) {
  require number < @positions.size, @shape_at(number).stays_in_range(symmetry)

  spec position = @positions[number]
  spec kind = @kinds[position.kind]
  spec image = @shape_at(number).after(symmetry)
  spec pose = position.pose.then(symmetry)
  claim position.pose.shift.is_within(2 * max_distance)
    and symmetry.shift.is_within(2 * max_distance)
  claim image.oriented(Turn.identity()) == kind.oriented(pose.turn)
  claim is_sum(pose.shift, kind.pose_at_origin(pose.turn).shift, image.corner())

  placed = @shape_at(number)
  kind.moving_limits_shift(placed, position.pose)
  placed.moving_limits_shift(image, symmetry)
  kind.moves_on(placed, image, position.pose, symmetry)
  kind.orientation_and_corner_decide(image, pose)
}

spec fn Images.extends(self, earlier: Images<Label, Mark>) -> Bool {
  every source: (Size, Pose) {
    if earlier.by_position.has(source) {
      @by_position.get(source) == earlier.by_position.get(source)
    }
  }
}

spec fn Images.has_key(self, key: [Size], solution: [Size], symmetry: Pose) -> Bool {
  opaque

  key.strictly_sorted((a, b) => a < b)
    and (every number in solution {
      any id in key { @by_position.get((number, symmetry)) == id }
    })
    and every id in key {
      any number in solution { @by_position.get((number, symmetry)) == id }
    }
}

// An id is given to just one orientation and corner.
proof fn Images.id_decides_shape(
  self,
  a: Shape<Label, Mark>,
  b: Shape<Label, Mark>,
  id: Size,
  kinds: [Shape<Label, Mark>],
) {
  require @has_ids_in_order(), @has_id(a, id, kinds), @has_id(b, id, kinds)
  claim a == b

  // No two entries of `by_place` have one id, so both shapes have the same entry.
  prove a.oriented(Turn.identity()) == b.oriented(Turn.identity()) and a.corner() == b.corner()

  a.orientation_and_corner_decide(b, Pose {})
  a.pose_decides_result(a, b, Pose {})
}

proof fn Images.ids_decide(
  self,
  puzzle: Puzzle<Label, Mark>,
  a: Size,
  pose_a: Pose,
  b: Size,
  pose_b: Pose,
) {
  require @is_for(puzzle), @by_position.has((a, pose_a)), @by_position.has((b, pose_b))
  claim puzzle.shape_at(a).stays_in_range(pose_a) and puzzle.shape_at(b).stays_in_range(pose_b)

  spec ours = puzzle.shape_at(a).after(pose_a)
  spec theirs = puzzle.shape_at(b).after(pose_b)
  spec is_same_id = @by_position.get((a, pose_a)) == @by_position.get((b, pose_b))
  claim if is_same_id { ours == theirs }
  claim if ours == theirs and @stand_ins.by_shape.has(ours.oriented(Turn.identity())) { is_same_id }

  if is_same_id and @by_position.get((a, pose_a)) is some(id) {
    @id_decides_shape(ours, theirs, id, puzzle.kinds)
  }
}

// A symmetry takes no two positions to the same shape.
proof fn Images.ids_differ(
  self,
  puzzle: Puzzle<Label, Mark>,
  ids: [Size],
  solution: [Size],
  symmetry: Pose,
) {
  require @is_for(puzzle), puzzle.has_no_repeats(), solution.all_distinct(number => number)
  require every number in solution { number < puzzle.positions.size }
  require ids.size == solution.size,
    every i, id in ids { @by_position.get((solution[i], symmetry)) == id }
  claim ids.all_distinct(id => id)

  prove every j in 0..ids.size {
    every i in 0..j {
      if ids[i] == ids[j] { solution[i] == solution[j] }
    }
  } by {
    @ids_decide(puzzle, solution[i], symmetry, solution[j], symmetry)
    puzzle.shape_at(solution[i]).result_decides_start(
      puzzle.shape_at(solution[j]),
      puzzle.shape_at(solution[i]).after(symmetry),
      symmetry,
    )
  }
}

proof fn Images.same_id_lands(
  self,
  puzzle: Puzzle<Label, Mark>,
  from: Size,
  symmetry: Pose,
  to: Size,
) {
  require @is_for(puzzle), @by_position.has((from, symmetry)), @by_position.has((to, Pose {}))
  claim (@by_position.get((from, symmetry)) == @by_position.get((to, Pose {})))
    == puzzle.shape_at(from).lands_on(puzzle.shape_at(to), symmetry)

  (a, b) = (puzzle.shape_at(from), puzzle.shape_at(to))
  @ids_decide(puzzle, from, symmetry, to, Pose {})
  puzzle.image_has_place(to, Pose {})
  b.pose_decides_result(b, b.after(Pose {}), Pose {})
  if a.lands_on(b, symmetry) { a.pose_decides_result(b, a.after(symmetry), symmetry) }
}

proof fn Images.same_key_takes(
  self,
  puzzle: Puzzle<Label, Mark>,
  image: [Size],
  from: [Size],
  symmetry: Pose,
  key: [Size],
  to: [Size],
) {
  require @is_for(puzzle), @has_key(image, from, symmetry), @has_key(key, to, Pose {})
  claim (image == key) == puzzle.takes(symmetry, from, to)

  prove every a in from {
    every b in to {
      (@by_position.get((a, symmetry)) == @by_position.get((b, Pose {})))
        == puzzle.shape_at(a).lands_on(puzzle.shape_at(b), symmetry)
    }
  } by {
    @same_id_lands(puzzle, a, symmetry, b)
  }

  if puzzle.takes(symmetry, from, to) { same_members_sorted(image, key, (a, b) => a < b) }
}
