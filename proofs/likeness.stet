// Why each packing is alike to just one that's listed.

part of orientations

// These are the container's symmetries, apart from the identity.
spec fn Shape.has_other_symmetries(self, symmetries: [Pose], moves: Moves) -> Bool {
  opaque
  every pose: Pose {
    symmetries.has(pose) == (pose != Pose {} and @has_symmetry(pose, moves))
  }
}

proof fn Shape.identity_keeps_items(a: [Shape<Label, Mark>], b: [Shape<Label, Mark>]) {
  claim Shape.all_move_onto(a, b, Pose {}) == have_same_items(a, b)

  prove every ours in a {
    every theirs in b { ours.lands_on(theirs, Pose {}) == (ours == theirs) }
  } by {
    if ours.lands_on(theirs, Pose {}) { ours.pose_decides_result(ours, theirs, Pose {}) }
  }
}

proof fn Puzzle.takes_layouts(self, symmetry: Pose, a: [Size], b: [Size]) {
  claim @takes(symmetry, a, b) == Shape.all_move_onto(@layout(a), @layout(b), symmetry)

  prove every i, number in a { @layout(a)[i] == @shape_at(number) }
}

proof fn Puzzle.like_is_alike(
  self,
  a: [Size],
  b: [Size],
  container: Shape<Label, Mark>,
  symmetries: [Pose],
  compared_by: Moves,
) {
  require @has_no_repeats(), container.has_other_symmetries(symmetries, compared_by)
  require (every number in a { number < @positions.size }),
    every number in b { number < @positions.size }
  claim @is_like(a, b, symmetries) == container.are_alike(@layout(a), @layout(b), compared_by)

  prove every symmetry: Pose {
    @takes(symmetry, a, b) == Shape.all_move_onto(@layout(a), @layout(b), symmetry)
  } by {
    @takes_layouts(symmetry, a, b)
  }

  prove container.has_symmetry(Pose {}, compared_by)

  Shape.identity_keeps_items(@layout(a), @layout(b))
  prove every i, number in a { @layout(a)[i] == @shape_at(number) }
  prove every i, number in b { @layout(b)[i] == @shape_at(number) }
  prove have_same_items(a, b) == have_same_items(@layout(a), @layout(b))
}

proof fn Shape.images_are_alike(
  self,
  start: [Shape<Label, Mark>],
  a: [Shape<Label, Mark>],
  to_a: Pose,
  b: [Shape<Label, Mark>],
  to_b: Pose,
  moves: Moves,
) {
  require not @cells.is_empty(), @has_symmetry(to_a, moves), @has_symmetry(to_b, moves)
  require Shape.all_move_onto(start, a, to_a), Shape.all_move_onto(start, b, to_b)
  claim @are_alike(a, b, moves)

  @moving_limits_shift(self, to_a)
  @moving_limits_shift(self, to_b)
  across = to_a.inverse().then(to_b)
  prove moves.turns.has(to_a.turn.inverse())
  @moves_across(self, to_a, self, to_b, across)
  prove every first in start {
    every ours in a {
      every theirs in b {
        if first.lands_on(ours, to_a) and first.lands_on(theirs, to_b) {
          ours.lands_on(theirs, across)
        }
      }
    }
  } by {
    first.moves_across(ours, to_a, theirs, to_b, across)
  }

  prove Shape.all_move_onto(a, b, across)
}

// Two packings that are alike to a third are alike to each other.
proof fn Shape.likeness_is_shared(
  self,
  start: [Shape<Label, Mark>],
  a: [Shape<Label, Mark>],
  b: [Shape<Label, Mark>],
  moves: Moves,
) {
  require not @cells.is_empty(), @are_alike(start, a, moves), @are_alike(start, b, moves)
  claim @are_alike(a, b, moves)

  prove every to_a: Pose {
    every to_b: Pose {
      if @has_symmetry(to_a, moves)
          and Shape.all_move_onto(start, a, to_a)
          and @has_symmetry(to_b, moves)
          and Shape.all_move_onto(start, b, to_b) {
        @are_alike(a, b, moves)
      }
    }
  } by {
    @images_are_alike(start, a, to_a, b, to_b, moves)
  }
}

proof fn Shape.likeness_ignores_order(
  self,
  start: [Shape<Label, Mark>],
  a: [Shape<Label, Mark>],
  b: [Shape<Label, Mark>],
  moves: Moves,
) {
  require have_same_items(a, b)
  claim @are_alike(start, a, moves) == @are_alike(start, b, moves)

  prove every pose: Pose {
    Shape.all_move_onto(start, a, pose) == Shape.all_move_onto(start, b, pose)
  }
}

// This is what `solutions` returns.
spec fn Puzzle.lists_families(
  self,
  found: [List<Size>],
  symmetries: [Pose],
  is_complete: Bool,
  fits: pure fn(Side<Label, Mark>, Side<Label, Mark>) -> Bool,
) -> Bool {
  opaque
  (every j, later in found {
    @is_solution(later, fits) and every i in 0..j { not @is_like(later, found[i], symmetries) }
  })
    and if is_complete {
      every solution: List<Size> {
        if @is_solution(solution, fits) {
          any each in found { @is_like(solution, each, symmetries) }
        }
      }
    }
}

proof fn Puzzle.one_solution_is_alike(
  self,
  solution: List<Size>,
  found: [List<Size>],
  container: Shape<Label, Mark>,
  symmetries: [Pose],
  compared_by: Moves,
  is_complete: Bool,
  fits: pure fn(Side<Label, Mark>, Side<Label, Mark>) -> Bool,
) {
  require @has_no_repeats(),
    not container.cells.is_empty(),
    container.has_other_symmetries(symmetries, compared_by)
  require @lists_families(found, symmetries, is_complete, fits), @is_solution(solution, fits)
  claim Int(is_complete)
    <= found.count(each => container.are_alike(@layout(solution), @layout(each), compared_by))
    <= 1

  placed = @layout(solution)

  prove every each in found {
    @is_like(solution, each, symmetries) == container.are_alike(placed, @layout(each), compared_by)
  } by {
    @like_is_alike(solution, each, container, symmetries, compared_by)
  }

  prove every j in 0..found.size {
    every i in 0..j {
      if container.are_alike(placed, @layout(found[j]), compared_by)
          and container.are_alike(placed, @layout(found[i]), compared_by) {
        @is_like(found[j], found[i], symmetries)
      }
    }
  } by {
    container.likeness_is_shared(placed, @layout(found[j]), @layout(found[i]), compared_by)
    @like_is_alike(found[j], found[i], container, symmetries, compared_by)
  }

  at_most_one(found, each => container.are_alike(placed, @layout(each), compared_by))
}

proof fn Puzzle.one_packing_is_alike(
  self,
  placed: [Shape<Label, Mark>],
  found: [List<Size>],
  packings: [List<Pose>],
  symmetries: [Pose],
  compared_by: Moves,
  is_complete: Bool,
  container: Shape<Label, Mark>,
  shapes: [Shape<Label, Mark>],
  moves: Moves,
  suits: pure fn(Cell<Label, Mark>, Cell<Label, Mark>) -> Bool,
  fits: pure fn(Side<Label, Mark>, Side<Label, Mark>) -> Bool,
) {
  require @describes(container, shapes, moves, suits),
    @has_no_repeats(),
    container.is_packed_with(placed, shapes, moves, suits, fits)
  require not container.cells.is_empty(), container.has_other_symmetries(symmetries, compared_by)
  require @lists_families(found, symmetries, is_complete, fits), packings.size == found.size
  require every i, poses in packings {
    have_same_items(Shape.each_after(shapes, poses), @layout(found[i]))
  }

  claim Int(is_complete) <= container.times_alike(placed, shapes, packings, compared_by) <= 1

  solution = placed.map(shape => @number_of(shape))
  @packing_is_solution(placed, solution, container, shapes, moves, suits, fits)
  @one_solution_is_alike(solution, found, container, symmetries, compared_by, is_complete, fits)
  prove every i, poses in packings {
    container.are_alike(placed, Shape.each_after(shapes, poses), compared_by)
      == container.are_alike(placed, @layout(found[i]), compared_by)
  } by {
    container.likeness_ignores_order(
      placed,
      Shape.each_after(shapes, poses),
      @layout(found[i]),
      compared_by,
    )
  }

  counts_pair_up(
    packings,
    poses => container.are_alike(placed, Shape.each_after(shapes, poses), compared_by),
    found,
    each => container.are_alike(placed, @layout(each), compared_by),
  )
}

// With no turns, the container's only symmetry is the identity.
proof fn Shape.alike_without_turns(
  self,
  a: [Shape<Label, Mark>],
  b: [Shape<Label, Mark>],
  moves: Moves,
) {
  require moves.turns.size == 1, a.is_empty() or not @cells.is_empty()
  claim @are_alike(a, b, moves) == have_same_items(a, b)

  Shape.identity_keeps_items(a, b)
  prove every pose: Pose {
    if @has_symmetry(pose, moves) and Shape.all_move_onto(a, b, pose) { have_same_items(a, b) }
  } by {
    if not @cells.is_empty() { @turn_decides_shift(self, pose, Pose {}) }
  }
}

proof fn Shape.nothing_is_alike(self, nothing: [Shape<Label, Mark>], moves: Moves) {
  require nothing.is_empty()
  claim every placed: List<Shape<Label, Mark>> {
    if placed.is_empty() { @are_alike(placed, nothing, moves) }
  }

  @stays_put()
}
