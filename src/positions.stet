// Every way to put one shape inside another.

part of orientations

// Returns the allowed poses that put every cell of `piece` on a cell of this container, with
// `suits(ours, theirs)` true at each. Poses that would leave the piece identical count as one.
//
// `suits` gets the container's cell and then the piece's, as it would be after the move. This fails
// with `:not_flat` if squares aren't at z = 0.
pub fn Shape.positions(
  self,
  piece: Shape<Label, Mark>,
  moves: Moves,
  suits: pure fn(Cell<Label, Mark>, Cell<Label, Mark>) -> Bool,
) -> List<Pose> fails ShapeError {
  // Each pose is allowed, and `moved` accepts it.
  claim if succeeds {
    every pose in result { moves.turns.has(pose.turn) and piece.stays_in_range(pose) }
  }

  // Each way for the piece to lie in this container is listed once, and nothing else is listed.
  claim if succeeds {
    every placed: Shape<Label, Mark> {
      piece.times_listed(placed, result)
        == Int(piece.can_become(placed, moves) and @holds(placed, suits))
    }
  }

  claim fails == (moves.grid == :squares and (@cells + piece.cells).any(cell => cell.at.z != 0))
  claim succeeds or fails :not_flat
  claim never panics
  claim terminates

  if moves.grid == :squares and not (@is_flat() and piece.is_flat()) { fail :not_flat }
  if piece.cells.is_empty() { return [] }

  orientations = piece.orientations(moves)
  var poses = List<Pose>()
  for done, turned in orientations {
    invariant every placed: Shape<Label, Mark> {
      piece.times_listed(placed, poses) == Int(
        orientations[..done].any(earlier => earlier.shape == placed.oriented(Turn.identity()))
          and @holds(placed, suits)
      )
    }

    poses.append(piece.poses_at(turned, @inner_corners(turned.shape, suits)))
  }

  prove every placed: Shape<Label, Mark> {
    piece.can_become(placed, moves)
      == orientations.any(found => found.shape == placed.oriented(Turn.identity()))
  } by {
    piece.can_become_its_orientations(placed, moves)
  }

  poses
}

// Returns where a piece can have its low corner, if it isn't turned any further. Its first cell has
// to be on one of the container's, so the gaps are never searched.
fn Shape.inner_corners(
  self,
  piece: Shape<Label, Mark>,
  suits: pure fn(Cell<Label, Mark>, Cell<Label, Mark>) -> Bool,
) -> List<Point> {
  proved require not piece.cells.is_empty()
  claim result.all_distinct(corner => corner)
  claim every corner in result {
    corner.is_within(2 * max_distance) and piece.stays_in_range(Pose { shift: corner })
  }

  claim every placed: Shape<Label, Mark> {
    if placed.oriented(Turn.identity()) == piece {
      result.has(placed.corner()) == @holds(placed, suits)
    }
  }

  first = piece.cells[0].at
  sample = piece.sample()
  var corners = List<Point>()
  for done, ours in @cells {
    invariant every shift: Point {
      corners.has(shift)
        == (@holds_after(piece.cells, shift, suits)
          and any i in 0..done { is_sum(@cells[i].at, first, shift) })
    }

    corner = ours.at.minus(first)
    if @accepts(sample, corner, suits) and @accepts(piece.cells, corner, suits) {
      corners.push(corner)
    }
  }

  prove every placed: Shape<Label, Mark> {
    if placed.oriented(Turn.identity()) == piece {
      corners.has(placed.corner()) == @holds(placed, suits)
    }
  } by {
    placed.is_shifted_to_its_corner()
    @holds_once_shifted(piece, placed, placed.corner(), suits)
  }

  corners
}

// A sample has one cell in this many. So it adds about 3% to the work at a place where the piece
// fits, and a smaller piece, which is quick to test whole, has none.
const cells_per_sampled_cell = 32

// Returns a few cells from all over the shape. Neighbors tend to pass or fail together, so if a
// large piece sticks out, these show it much sooner than its cells do in order.
fn Shape.sample(self) -> List<Cell<Label, Mark>> {
  claim every cell in result { @cells.has(cell) }

  var rng = random.new(0)
  List.filled_by(@cells.size / cells_per_sampled_cell, _ => @cells[rng.below(@cells.size)])
}

fn Shape.accepts(
  self,
  cells: [Cell<Label, Mark>],
  shift: Point,
  suits: pure fn(Cell<Label, Mark>, Cell<Label, Mark>) -> Bool,
) -> Bool {
  proved require shift.is_within(2 * max_distance)
  proved require every cell in cells { is_near(cell.at, origin) }
  claim result == @holds_after(cells, shift, suits)
  claim never panics

  for cell in cells {
    ours = @get(cell.at.plus(shift)) else return false
    if not suits(ours, Cell { ..cell, at: ours.at }) { return false }
  }

  true
}

// The piece has cells, and each is on a cell of this container that it suits.
pub spec fn Shape.holds(
  self,
  placed: Shape<Label, Mark>,
  suits: pure fn(Cell<Label, Mark>, Cell<Label, Mark>) -> Bool,
) -> Bool {
  not placed.cells.is_empty() and every theirs in placed.cells {
    any ours in @cells { ours.at == theirs.at and suits(ours, theirs) }
  }
}

// This is `holds` for cells that are still to be shifted.
spec fn Shape.holds_after(
  self,
  cells: [Cell<Label, Mark>],
  shift: Point,
  suits: pure fn(Cell<Label, Mark>, Cell<Label, Mark>) -> Bool,
) -> Bool {
  every cell in cells {
    any ours in @cells {
      is_sum(ours.at, cell.at, shift) and suits(ours, Cell { ..cell, at: ours.at })
    }
  }
}
