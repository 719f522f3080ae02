// A container and its pieces, with everything numbered so that the search needs no geometry.

part of orientations

type Puzzle<Label: Key + Copy + Owned, Mark: Key + Copy + Owned> {
  pieces: List<Piece>,
  // Pieces that an allowed turn and a shift make identical are of one kind. The search only places
  // kinds, so it never tries swapping two such pieces.
  kinds: List<Shape<Label, Mark>>,
  positions: List<Position>,
  slots: List<Slot>,
}
  claim every kind, shape in @kinds {
    not shape.cells.is_empty() and any piece in @pieces { piece.kind == kind }
  }
  claim every piece in @pieces {
    piece.kind < @kinds.size and piece.pose.shift.is_within(2 * max_distance)
  }
  claim every position in @positions {
    position.kind < @kinds.size
      and @kinds[position.kind].stays_in_range(position.pose)
      and position.slots.size == @kinds[position.kind].cells.size
      and position.slots.all_distinct(slot => slot)
      and every slot in position.slots { slot < @slots.size }
  }
  claim Puzzle.has_true_slots(@kinds, @positions, @slots)

// The pose takes the piece, as it was given, onto its kind's shape.
type Piece { kind: Size, pose: Pose }

// A pose of a kind's shape, and the slot that it puts each of that shape's cells in.
type Position { kind: Size, pose: Pose, slots: List<Size> }

// A cell of the container that some position covers.
type Slot { at: Point, neighbors: List<Neighbor> }

type Neighbor { face: Face, slot: Size }

fn Puzzle.new(
  container: Shape<Label, Mark>,
  shapes: [Shape<Label, Mark>],
  moves: Moves,
  suits: pure fn(Cell<Label, Mark>, Cell<Label, Mark>) -> Bool,
) -> Puzzle<Label, Mark> fails ShapeError {
  proved require every shape in shapes { not shape.cells.is_empty() }
  proved require moves.grid == :cubes
    or (container.is_flat() and every shape in shapes { shape.is_flat() })
  claim succeeds and result.describes(container, shapes, moves, suits)

  (kinds, pieces) = Shape.sort_into_kinds(shapes, moves)
  found = container.positions_of_each(kinds, moves, suits)
  (positions, slots) = Shape.number_slots(kinds, found)
  Puzzle { pieces, kinds, positions, slots }
}

fn Shape.sort_into_kinds(
  shapes: [Shape<Label, Mark>],
  moves: Moves,
) -> (List<Shape<Label, Mark>>, List<Piece>) {
  proved require every shape in shapes { not shape.cells.is_empty() }
  claim Shape.are_kinds(result.0, moves) and result.1.size == shapes.size
  claim every kind in 0..result.0.size {
    any piece in result.1 { piece.kind == kind }
  }

  claim every i, piece in result.1 {
    shapes[i].is_piece(piece, result.0, moves) and is_near(piece.pose.shift, origin)
  }

  claim if (every shape in shapes { shape.is_flat() }) {
    every kind in result.0 { kind.is_flat() }
  }

  var kinds = List<Shape<Label, Mark>>(), pieces = List<Piece>()
  for done, shape in shapes {
    // No kind can become another, so a placed piece is of only one kind.
    invariant Shape.are_kinds(kinds, moves) and pieces.size == done

    invariant every kind in kinds { kind.is_at_origin() }

    if shape.as_one_of(kinds, moves) is some(piece) {
      pieces.push(piece)
    } else {
      (pose, kind) = (shape.pose_at_origin(Turn.identity()), shape.oriented(Turn.identity()))
      prove every other in kinds { not kind.can_become(other, moves) } by {
        shape.reaches_through(kind, pose, other, moves)
      }

      prove if shape.is_flat() { kind.is_flat() }
      pieces.push(Piece { kind: kinds.size, pose })
      kinds.push(kind)
    }
  }

  (kinds, pieces)
}

// Finds the kind that's one of this shape's orientations.
fn Shape.as_one_of(self, kinds: [Shape<Label, Mark>], moves: Moves) -> Piece? {
  proved require every kind in kinds { kind.is_at_origin() }
  claim if result is some(piece) {
    @is_piece(piece, kinds, moves) and is_near(piece.pose.shift, origin)
  }

  claim if result is none {
    every kind in kinds { not @can_become(kind, moves) }
  }

  for turned in @orientations(moves) {
    if kinds.find(turned.shape) is some(kind) { return Piece { kind, pose: turned.pose } }
  }

  prove every kind in kinds { not @can_become(kind, moves) } by {
    kind.is_already_oriented()
    @can_become_its_orientations(kind, moves)
  }

  none
}

// Returns the positions of all the kinds, each with the number of its kind.
fn Shape.positions_of_each(
  self,
  kinds: [Shape<Label, Mark>],
  moves: Moves,
  suits: pure fn(Cell<Label, Mark>, Cell<Label, Mark>) -> Bool,
) -> List<(Size, Pose)> fails ShapeError {
  proved require moves.grid == :cubes or (@is_flat() and every kind in kinds { kind.is_flat() })
  claim succeeds and @has_positions(result, kinds, kinds.size, moves, suits)
  claim if succeeds {
    every each in result {
      each.0 < kinds.size and moves.turns.has(each.1.turn) and kinds[each.0].stays_in_range(each.1)
    }
  }

  var found = List<(Size, Pose)>()
  for kind, shape in kinds {
    invariant @has_positions(found, kinds, kind, moves, suits)
    invariant every each in found {
      each.0 < kinds.size and moves.turns.has(each.1.turn) and kinds[each.0].stays_in_range(each.1)
    }

    found.append(@positions(shape, moves, suits).map(pose => (Size(kind), pose)))
  }

  found
}

// Numbers the cells that some positions cover, in the order that they're first covered.
fn Shape.number_slots(
  kinds: [Shape<Label, Mark>],
  found: [(Size, Pose)],
) -> (List<Position>, List<Slot>) {
  proved require every each in found {
    each.0 < kinds.size and kinds[each.0].stays_in_range(each.1)
  }

  claim result.0.map(position => (position.kind, position.pose)) == found
  claim Puzzle.has_true_slots(kinds, result.0, result.1)

  var positions = List<Position>(), numbers = Map<Point, Size>()
  for done, (kind, pose) in found {
    invariant is_numbering(numbers) and positions.size == done
    invariant every i, position in positions {
      (position.kind, position.pose) == found[i]
        and kinds[position.kind].has_slots(position.pose, position.slots, numbers.keys())
    }

    positions.push(Position { kind, pose, slots: kinds[kind].slots_in(pose, edit numbers) })
  }

  slots = numbers.keys().map(at => Slot.new(at, numbers))
  prove slots.map(slot => slot.at) == numbers.keys()
  (positions, slots)
}

fn Shape.slots_in(self, pose: Pose, edit numbers: Map<Point, Size>) -> List<Size> {
  proved require @stays_in_range(pose) and is_numbering(numbers)
  claim is_numbering(numbers) and (old numbers).keys().is_prefix_of(numbers.keys())
  claim @has_slots(pose, result, numbers.keys())

  var slots = List<Size>()
  for done, cell in @cells {
    invariant is_numbering(numbers) and (old numbers).keys().is_prefix_of(numbers.keys())
    invariant slots.size == done and every i, slot in slots {
      slot < numbers.size and pose.takes(@cells[i].at, numbers.keys()[slot])
    }

    slots.push(numbers.get_or_insert(pose.point(cell.at), numbers.size))
  }

  slots
}

fn Slot.new(at: Point, numbers: Map<Point, Size>) -> Slot {
  proved require is_numbering(numbers) and is_near(at, origin)
  claim result.at == at and result.has_neighbors(numbers.keys())

  neighbors =
    Face.all.filter_map(face => Neighbor { face, slot: try numbers.get(at.plus(face.step())) })
  Slot { at, neighbors }
}

// Returns a piece as it lies in one of the positions.
fn Puzzle.placed(self, number: Size) -> Shape<Label, Mark> {
  require number < @positions.size
  claim @kinds[@positions[number].kind].moves_onto(result, @positions[number].pose)
  claim never panics
  claim terminates

  position = @positions[number]
  @kinds[position.kind].moved_in_range(position.pose)
}

// Returns which cell of a placed piece is in each slot.
fn Puzzle.cells_by_slot(self, placed: Position) -> List<Size?> {
  proved require @positions.has(placed)
  claim result.size == @slots.size and placed.has_cells_in(result)

  var cell_in = List<Size?>.filled(@slots.size, none)
  for cell, slot in placed.slots { cell_in[slot] = cell }
  cell_in
}

// Says whether two positions don't overlap, and pass the face test both ways round.
fn Puzzle.can_join(
  self,
  position: Position,
  placed: Position,
  cell_in: [Size?],
  fits: pure fn(Side<Label, Mark>, Side<Label, Mark>) -> Bool,
) -> Bool {
  proved require @positions.has(position) and @positions.has(placed)
  proved require cell_in.size == @slots.size and placed.has_cells_in(cell_in)
  claim result == @slots_agree(position, placed, fits)

  if position.slots.any(slot => cell_in[slot] is not none) { return false }
  for cell in 0..position.slots.size {
    if not @cell_fits(position, cell, placed, cell_in, fits) { return false }
  }

  true
}

// Tests the contacts that one cell of a position has with the placed piece.
fn Puzzle.cell_fits(
  self,
  position: Position,
  cell: Size,
  placed: Position,
  cell_in: [Size?],
  fits: pure fn(Side<Label, Mark>, Side<Label, Mark>) -> Bool,
) -> Bool {
  proved require @positions.has(position) and @positions.has(placed)
  proved require cell_in.size == @slots.size and placed.has_cells_in(cell_in)
  proved require cell < position.slots.size and cell_in[position.slots[cell]] is none
  claim result == every j in 0..placed.slots.size { @cells_agree(position, cell, placed, j, fits) }

  slot = @slots[position.slots[cell]]
  prove slot.has_neighbors(@slots.map(each => each.at))

  // Without this step, an importer whose labels are a variant runs out of search.
  proof @neighbors_decide(position, cell, placed, cell_in, fits)
  for done, neighbor in slot.neighbors {
    // Each contact that has been tested fits.
    invariant every earlier in slot.neighbors[..done] {
      if cell_in[earlier.slot] is some(j) {
        @contact_fits(position, cell, earlier.face, placed, j, fits)
      }
    }

    touched = cell_in[neighbor.slot] else continue
    ours = @side(position, cell, neighbor.face)
    theirs = @side(placed, touched, neighbor.face.opposite())
    if not (fits(ours, theirs) and fits(theirs, ours)) { return false }
  }

  true
}

fn Puzzle.side(self, position: Position, cell: Size, face: Face) -> Side<Label, Mark> {
  proved require @positions.has(position) and cell < position.slots.size
  claim never panics

  unmoved = @kinds[position.kind].cells[cell]
  Side {
    at: @slots[position.slots[cell]].at,
    face,
    label: unmoved.label,
    mark: unmoved.marks.on(position.pose.turn.source_of(face)),
  }
}

// Puts a solution's positions in the order of the pieces, so that each has one of its kind.
fn Puzzle.assign(self, take numbers: List<Size>) -> List<Size> {
  proved require numbers.size == @pieces.size and numbers.all_distinct(number => number)
  proved require every number in numbers { number < @positions.size }
  proved require every kind in 0..@kinds.size { @supply(numbers, kind) == @demand(kind) }
  claim @is_assignment(result)
    and result.all_distinct(number => number)
    and have_same_items(result, old numbers)

  var assigned = List<Size>()
  for done, piece in @pieces {
    invariant assigned.size == done and is_permutation(assigned + numbers, old numbers)
    invariant every number in numbers { number < @positions.size }
    invariant every i, number in assigned {
      number < @positions.size and @kind_of(number) == @pieces[i].kind
    }

    invariant every kind in 0..@kinds.size {
      @supply(numbers, kind) == @pieces[done..].count(each => each.kind == kind)
    }

    prove @supply(numbers, piece.kind) > 0
    at = numbers.find_where(number => @positions[number].kind == piece.kind)
      else panic("each piece has a position")
    assigned.push(numbers.swap_remove(at))
  }

  prove assigned + numbers == assigned
  proof permutation_distinct(assigned, old numbers, number => number)
  proof permutation_has_same_items(assigned, old numbers)
  assigned
}

// Returns the poses that take the pieces, as they were given, to their positions.
fn Puzzle.poses(self, numbers: [Size]) -> List<Pose> {
  proved require @is_assignment(numbers)
  claim @has_poses(numbers, result)

  var poses = List<Pose>()
  for done, piece in @pieces {
    invariant poses.size == done and every i, pose in poses {
      @pieces[i].pose.composes_to(@positions[numbers[i]].pose, pose)
    }

    position = @positions[numbers[done]]
    prove position.pose.shift.is_within(2 * max_distance)

    poses.push(piece.pose.then(position.pose))
  }

  poses
}
