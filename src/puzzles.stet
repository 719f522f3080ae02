// A container and its pieces, with everything numbered so that the search needs no geometry.

part of orientations

type Puzzle<Label: Key + Copy + Owned, Mark: Key + Copy + Owned> {
  pieces: List<Piece>,
  // Pieces that an allowed turn and a shift make identical are of one kind. The search only places
  // kinds, so it never tries swapping two such pieces.
  kinds: List<Shape<Label, Mark>>,
  positions: List<Position>,
  slots: List<Slot>,
}

// The pose takes the piece, as it was given, onto its kind's shape.
type Piece { kind: Size, pose: Pose }

// A pose of a kind's shape, and the slot that it puts each of that shape's cells in.
type Position { kind: Size, pose: Pose, slots: List<Size> }

// A cell of the container that some position covers.
type Slot { at: Point, neighbors: List<Neighbor> }

type Neighbor { face: Face, slot: Size }

fn Puzzle.new(
  container: Shape<Label, Mark>,
  shapes: [Shape<Label, Mark>],
  moves: Moves,
  suits: pure fn(Cell<Label, Mark>, Cell<Label, Mark>) -> Bool,
) -> Puzzle<Label, Mark> fails ShapeError {
  (kinds, pieces) = Shape.sort_into_kinds(shapes, moves)
  var positions = List<Position>(), numbers = Map<Point, Size>()
  for kind, shape in kinds {
    for pose in container.positions(shape, moves, suits) {
      var slots = List<Size>()
      for cell in shape.cells {
        slots.push(numbers.get_or_insert(pose.point(cell.at), numbers.size))
      }

      positions.push(Position { kind, pose, slots })
    }
  }

  Puzzle { pieces, kinds, positions, slots: numbers.keys().map(at => Slot.new(at, numbers)) }
}

fn Shape.sort_into_kinds(
  shapes: [Shape<Label, Mark>],
  moves: Moves,
) -> (List<Shape<Label, Mark>>, List<Piece>) {
  var kinds = List<Shape<Label, Mark>>(), pieces = List<Piece>()
  for shape in shapes {
    if shape.as_one_of(kinds, moves) is some(piece) {
      pieces.push(piece)
    } else {
      pieces.push(Piece { kind: kinds.size, pose: shape.pose_at_origin(Turn.identity()) })
      kinds.push(shape.oriented(Turn.identity()))
    }
  }

  (kinds, pieces)
}

// Finds the kind that's one of this shape's orientations.
fn Shape.as_one_of(self, kinds: [Shape<Label, Mark>], moves: Moves) -> Piece? {
  for turned in @orientations(moves) {
    if kinds.find(turned.shape) is some(kind) { return Piece { kind, pose: turned.pose } }
  }

  none
}

fn Slot.new(at: Point, numbers: Map<Point, Size>) -> Slot {
  neighbors =
    Face.all.filter_map(face => Neighbor { face, slot: try numbers.get(at.plus(face.step())) })
  Slot { at, neighbors }
}

// Returns a piece as it lies in one of the positions.
fn Puzzle.placed(self, number: Size) -> Shape<Label, Mark> {
  position = @positions[number]
  @kinds[position.kind].moved_in_range(position.pose)
}

// Returns which cell of a placed piece is in each slot.
fn Puzzle.cells_by_slot(self, placed: Position) -> List<Size?> {
  var cell_in = List<Size?>.filled(@slots.size, none)
  for cell, slot in placed.slots { cell_in[slot] = cell }
  cell_in
}

// Says whether two positions don't overlap, and pass the face test both ways round.
fn Puzzle.can_join(
  self,
  position: Position,
  placed: Position,
  cell_in: [Size?],
  fits: pure fn(Side<Label, Mark>, Side<Label, Mark>) -> Bool,
) -> Bool {
  if position.slots.any(slot => cell_in[slot] is not none) { return false }
  for cell, slot in position.slots {
    for neighbor in @slots[slot].neighbors {
      touched = cell_in[neighbor.slot] else continue
      ours = @side(position, cell, neighbor.face)
      theirs = @side(placed, touched, neighbor.face.opposite())
      if not (fits(ours, theirs) and fits(theirs, ours)) { return false }
    }
  }

  true
}

fn Puzzle.side(self, position: Position, cell: Size, face: Face) -> Side<Label, Mark> {
  unmoved = @kinds[position.kind].cells[cell]
  Side {
    at: @slots[position.slots[cell]].at,
    face,
    label: unmoved.label,
    mark: unmoved.marks.on(position.pose.turn.source_of(face)),
  }
}

// Gives each piece one of the positions of its kind, and returns the poses that take them there.
fn Puzzle.poses(self, take chosen: List<Size>) -> List<Pose> {
  var poses = List<Pose>()
  for piece in @pieces {
    at = chosen.find_where(number => @positions[number].kind == piece.kind)
      else panic("each piece has a position")
    poses.push(piece.pose.then(@positions[chosen.swap_remove(at)].pose))
  }

  poses
}
