// Why a Puzzle's solutions are just the packings of the shapes that it describes.

part of orientations

// Each number stands for a position of its kind.
proof fn Puzzle.position_is_true(
  self,
  number: Size,
  container: Shape<Label, Mark>,
  shapes: [Shape<Label, Mark>],
  moves: Moves,
  suits: pure fn(Cell<Label, Mark>, Cell<Label, Mark>) -> Bool,
) {
  require @describes(container, shapes, moves, suits), number < @positions.size

  spec position = @positions[number]
  spec placed = @shape_at(number)
  claim moves.turns.has(position.pose.turn)
    and @kinds[position.kind].moves_onto(placed, position.pose)
  claim @kinds[position.kind].can_become(placed, moves) and container.holds(placed, suits)

  prove placed == @placed(number)
}

// A shape is a position of only one kind, and is listed for it once.
proof fn Puzzle.shape_decides_number(
  self,
  a: Size,
  b: Size,
  container: Shape<Label, Mark>,
  shapes: [Shape<Label, Mark>],
  moves: Moves,
  suits: pure fn(Cell<Label, Mark>, Cell<Label, Mark>) -> Bool,
) {
  require @describes(container, shapes, moves, suits),
    a < @positions.size,
    b < @positions.size,
    @shape_at(a) == @shape_at(b)
  claim a == b

  (first, second, placed) = (@positions[a], @positions[b], @shape_at(a))
  @position_is_true(b, container, shapes, moves, suits)
  @kinds[first.kind].meeting_joins(first.pose, @kinds[second.kind], second.pose, placed, moves)
  @kinds[second.kind].meeting_joins(second.pose, @kinds[first.kind], first.pose, placed, moves)
  prove first.kind == second.kind

  found = @positions.map(each => (each.kind, each.pose))
  prove found[a] == (first.kind, first.pose) and found[b] == (second.kind, second.pose)
  prove @kinds[first.kind].times_listed_as(first.kind, placed, found) <= 1
}

// The puzzle is fit for `solutions`.
proof fn Puzzle.can_be_compared(
  self,
  symmetries: [Pose],
  container: Shape<Label, Mark>,
  shapes: [Shape<Label, Mark>],
  moves: Moves,
  suits: pure fn(Cell<Label, Mark>, Cell<Label, Mark>) -> Bool,
) {
  require @describes(container, shapes, moves, suits),
    every symmetry in symmetries { container.lands_on(container, symmetry) }
  claim @pieces.size == shapes.size and @has_no_repeats()
  claim every symmetry in symmetries { @stays_in_range(symmetry) }

  prove every a in 0..@positions.size {
    every b in 0..@positions.size {
      if @shape_at(a) == @shape_at(b) { a == b }
    }
  } by {
    @shape_decides_number(a, b, container, shapes, moves, suits)
  }

  prove every symmetry in symmetries {
    every number in 0..@positions.size { @shape_at(number).stays_in_range(symmetry) }
  } by {
    @position_is_true(number, container, shapes, moves, suits)
    container.contents_stay_in_range(@shape_at(number), symmetry, suits)
  }
}

proof fn Shape.contents_stay_in_range(
  self,
  placed: Shape<Label, Mark>,
  symmetry: Pose,
  suits: pure fn(Cell<Label, Mark>, Cell<Label, Mark>) -> Bool,
) {
  require @holds(placed, suits), @moves_onto(self, symmetry)
  claim placed.stays_in_range(symmetry)
}

spec fn Puzzle.number_of(self, placed: Shape<Label, Mark>) -> Size {
  opaque
  range_list(0, @positions.size)
      .find_where(number => 0 <= number < @positions.size and @shape_at(number) == placed)
    else 0
}

// Each position of a piece has a number, and is of that piece's kind.
proof fn Puzzle.position_is_listed(
  self,
  piece: Size,
  placed: Shape<Label, Mark>,
  container: Shape<Label, Mark>,
  shapes: [Shape<Label, Mark>],
  moves: Moves,
  suits: pure fn(Cell<Label, Mark>, Cell<Label, Mark>) -> Bool,
) {
  require @describes(container, shapes, moves, suits),
    piece < shapes.size,
    shapes[piece].can_become(placed, moves),
    container.holds(placed, suits)

  spec number = @number_of(placed)
  claim piece < @pieces.size
    and number < @positions.size
    and @shape_at(number) == placed
    and @kind_of(number) == @pieces[piece].kind

  kind = @pieces[piece].kind
  shapes[piece].moving_limits_shift(@kinds[kind], @pieces[piece].pose)
  shapes[piece].moving_keeps_reach(@kinds[kind], @pieces[piece].pose, placed, moves)
  found = @positions.map(each => (each.kind, each.pose))
  prove @kinds[kind].times_listed_as(kind, placed, found) == 1
  if found.find_where(each => each.0 == kind and @kinds[kind].moves_onto(placed, each.1))
      is some(at) {
    @kinds[kind].pose_decides_result(placed, @shape_at(at), @positions[at].pose)
    prove range_list(0, @positions.size)[at] == at
    @shape_decides_number(at, number, container, shapes, moves, suits)
  }
}

// Each piece has the position at its own index, which is of its kind.
spec fn Puzzle.is_assignment(self, numbers: [Size]) -> Bool {
  numbers.size == @pieces.size and every i, number in numbers {
    number < @positions.size and @kind_of(number) == @pieces[i].kind
  }
}

proof fn Puzzle.packing_is_solution(
  self,
  placed: [Shape<Label, Mark>],
  numbers: [Size],
  container: Shape<Label, Mark>,
  shapes: [Shape<Label, Mark>],
  moves: Moves,
  suits: pure fn(Cell<Label, Mark>, Cell<Label, Mark>) -> Bool,
  fits: pure fn(Side<Label, Mark>, Side<Label, Mark>) -> Bool,
) {
  require @describes(container, shapes, moves, suits),
    container.is_packed_with(placed, shapes, moves, suits, fits)
  require numbers == placed.map(shape => @number_of(shape))
  claim @is_solution(numbers, fits) and @layout(numbers) == placed

  prove every i, number in numbers {
    number < @positions.size
      and @shape_at(number) == placed[i]
      and @kind_of(number) == @pieces[i].kind
  } by {
    @position_is_listed(i, placed[i], container, shapes, moves, suits)
  }

  prove every i, a in numbers {
    every j, b in numbers {
      if i != j { @are_compatible(a, b, fits) and a != b }
    }
  } by {
    @compatible_share_no_slot(a, b, fits)
  }
}

spec fn Puzzle.has_poses(self, numbers: [Size], poses: [Pose]) -> Bool {
  @is_assignment(numbers) and poses.size == numbers.size and every i, pose in poses {
    @pieces[i].pose.composes_to(@positions[numbers[i]].pose, pose)
  }
}

spec fn Pose.composes_to(self, next: Pose, both: Pose) -> Bool {
  opaque
  both.turn == @turn.then(next.turn) and is_sum(both.shift, next.turn.point(@shift), next.shift)
}

proof fn Puzzle.pose_reaches_position(
  self,
  piece: Size,
  number: Size,
  pose: Pose,
  container: Shape<Label, Mark>,
  shapes: [Shape<Label, Mark>],
  moves: Moves,
  suits: pure fn(Cell<Label, Mark>, Cell<Label, Mark>) -> Bool,
) {
  require @describes(container, shapes, moves, suits),
    piece < @pieces.size,
    number < @positions.size,
    @kind_of(number) == @pieces[piece].kind
  require @pieces[piece].pose.composes_to(@positions[number].pose, pose)
  claim piece < shapes.size
    and moves.turns.has(pose.turn)
    and shapes[piece].stays_in_range(pose)
    and shapes[piece].after(pose) == @shape_at(number)
    and shapes[piece].can_become(@shape_at(number), moves)
  claim container.holds(@shape_at(number), suits)

  (shape, placed) = (shapes[piece], @shape_at(number))
  (kind, first, second) =
    (@kinds[@pieces[piece].kind], @pieces[piece].pose, @positions[number].pose)
  @position_is_true(number, container, shapes, moves, suits)
  shape.poses_compose(kind, placed, first, second, pose)
  prove moves.turns.has(first.turn.then(second.turn))
  shape.moving_limits_shift(placed, pose)
  shape.pose_decides_result(placed, shape.after(pose), pose)
}

// The poses make a packing, whose placed pieces are those of the solution.
spec fn Puzzle.is_made_by(
  self,
  solution: [Size],
  poses: [Pose],
  container: Shape<Label, Mark>,
  shapes: [Shape<Label, Mark>],
  moves: Moves,
  suits: pure fn(Cell<Label, Mark>, Cell<Label, Mark>) -> Bool,
  fits: pure fn(Side<Label, Mark>, Side<Label, Mark>) -> Bool,
) -> Bool {
  container.can_be_packed(shapes, poses, moves, suits, fits)
    and have_same_items(Shape.each_after(shapes, poses), @layout(solution))
}

proof fn Puzzle.solution_is_packing(
  self,
  solution: [Size],
  numbers: [Size],
  poses: [Pose],
  container: Shape<Label, Mark>,
  shapes: [Shape<Label, Mark>],
  moves: Moves,
  suits: pure fn(Cell<Label, Mark>, Cell<Label, Mark>) -> Bool,
  fits: pure fn(Side<Label, Mark>, Side<Label, Mark>) -> Bool,
) {
  require @describes(container, shapes, moves, suits),
    @is_solution(solution, fits),
    @has_poses(numbers, poses)
  require numbers.all_distinct(number => number), have_same_items(numbers, solution)
  claim @is_made_by(solution, poses, container, shapes, moves, suits, fits)

  placed = Shape.each_after(shapes, poses)
  prove shapes.size == numbers.size
  prove every i, pose in poses {
    moves.turns.has(pose.turn)
      and shapes[i].stays_in_range(pose)
      and placed[i] == @shape_at(numbers[i])
      and shapes[i].can_become(placed[i], moves)
      and container.holds(placed[i], suits)
  } by {
    @pose_reaches_position(i, numbers[i], pose, container, shapes, moves, suits)
  }

  prove every i, a in numbers {
    every j, b in numbers {
      if i != j { placed[i].admits(placed[j], fits) }
    }
  } by {
    prove solution.has(a) and solution.has(b)
    prove @are_compatible(a, b, fits)
  }

  @layout_keeps_items(numbers, solution)
}

proof fn Puzzle.layout_keeps_items(self, a: [Size], b: [Size]) {
  require have_same_items(a, b)
  claim have_same_items(@layout(a), @layout(b))
}

// So pieces with too many cells, or with none, need no search.
proof fn Shape.packing_needs_room(
  self,
  placed: [Shape<Label, Mark>],
  pieces: [Shape<Label, Mark>],
  moves: Moves,
  suits: pure fn(Cell<Label, Mark>, Cell<Label, Mark>) -> Bool,
  fits: pure fn(Side<Label, Mark>, Side<Label, Mark>) -> Bool,
) {
  require @is_packed_with(placed, pieces, moves, suits, fits)
  claim every piece in pieces { not piece.cells.is_empty() }
  claim pieces.sum(piece => piece.cells.size) <= @cells.size

  prove every i, piece in pieces { piece.cells.size == placed[i].cells.size } by {
    piece.can_become_its_orientations(placed[i], moves)
  }

  parts = placed.map(shape => shape.points())
  prove every i, shape in placed {
    every at in parts[i] { @points().has(at) }
  } by {
    prove @holds(shape, suits)
  }

  prove every j in 0..parts.size {
    every i in 0..j {
      every at in parts[i] { not parts[j].has(at) }
    }
  } by {
    prove placed[i].admits(placed[j], fits)
  }

  parts_fit(parts, @points())
}

spec fn Shape.points(self) -> [Point] {
  claim result.all_distinct(at => at)

  @cells.map(cell => cell.at)
}
