// What a Puzzle's numbers stand for.

part of orientations

// The puzzle has these pieces, and lists each position that they have in this container once.
spec fn Puzzle.describes(
  self,
  container: Shape<Label, Mark>,
  shapes: [Shape<Label, Mark>],
  moves: Moves,
  suits: pure fn(Cell<Label, Mark>, Cell<Label, Mark>) -> Bool,
) -> Bool {
  opaque
  @pieces.size == shapes.size
    and (every i, piece in @pieces { shapes[i].is_piece(piece, @kinds, moves) })
    and (every position in @positions { moves.turns.has(position.pose.turn) })
    and Shape.are_kinds(@kinds, moves)
    and container.has_positions(
      @positions.map(position => (position.kind, position.pose)),
      @kinds,
      @kinds.size,
      moves,
      suits,
    )
}

spec fn Shape.is_piece(self, piece: Piece, kinds: [Shape<Label, Mark>], moves: Moves) -> Bool {
  piece.kind < kinds.size
    and moves.turns.has(piece.pose.turn)
    and @moves_onto(kinds[piece.kind], piece.pose)
}

spec fn Shape.are_kinds(kinds: [Shape<Label, Mark>], moves: Moves) -> Bool {
  every j, later in kinds {
    not later.cells.is_empty() and every i in 0..j { not later.can_become(kinds[i], moves) }
  }
}

// The list has each position of the first few kinds once, and nothing else.
spec fn Shape.has_positions(
  self,
  found: [(Size, Pose)],
  kinds: [Shape<Label, Mark>],
  done: Int,
  moves: Moves,
  suits: pure fn(Cell<Label, Mark>, Cell<Label, Mark>) -> Bool,
) -> Bool {
  every kind in 0..kinds.size {
    every placed: Shape<Label, Mark> {
      kinds[kind].times_listed_as(kind, placed, found)
        == Int(kind < done and kinds[kind].can_become(placed, moves) and @holds(placed, suits))
    }
  }
}

spec fn Shape.times_listed_as(
  self,
  kind: Int,
  placed: Shape<Label, Mark>,
  found: [(Size, Pose)],
) -> Int {
  found.count(each => each.0 == kind and @moves_onto(placed, each.1))
}

// The pose takes each cell to the point of its slot.
spec fn Shape.has_slots(self, pose: Pose, slots: [Size], points: [Point]) -> Bool {
  slots.size == @cells.size and every i, slot in slots {
    slot < points.size and pose.takes(@cells[i].at, points[slot])
  }
}

spec fn is_numbering(numbers: Map<Point, Size>) -> Bool {
  every i, entry in numbers.entry_list() { entry.value == i and is_near(entry.key, origin) }
}

spec fn Slot.has_neighbors(self, points: [Point]) -> Bool {
  (every neighbor in @neighbors {
    neighbor.slot < points.size and is_sum(points[neighbor.slot], @at, neighbor.face.step())
  })
    and every slot, point in points {
      every face: Face {
        if is_sum(point, @at, face.step()) {
          any neighbor in @neighbors { neighbor.face == face and neighbor.slot == slot }
        }
      }
    }
}

// The slots have the geometry that `Position` and `Slot` say they do.
spec fn Puzzle.has_true_slots(
  kinds: [Shape<Label, Mark>],
  positions: [Position],
  slots: [Slot],
) -> Bool {
  opaque
  points = slots.map(slot => slot.at)
  points.all_distinct(at => at)
    and (every slot in slots { slot.has_neighbors(points) })
    and every position in positions {
      position.kind < kinds.size
        and kinds[position.kind].has_slots(position.pose, position.slots, points)
    }
}

spec fn Position.has_cells_in(self, cell_in: [Size?]) -> Bool {
  (every cell, slot in @slots { slot < cell_in.size and cell_in[slot] == cell })
    and every slot, found in cell_in {
      if found is some(cell) { cell < @slots.size and @slots[cell] == slot }
    }
}

// Two positions can be used together.
spec fn Puzzle.are_compatible(
  self,
  a: Size,
  b: Size,
  fits: pure fn(Side<Label, Mark>, Side<Label, Mark>) -> Bool,
) -> Bool {
  opaque
  a < @positions.size
    and b < @positions.size
    and @placed(a).admits(@placed(b), fits)
    and @placed(b).admits(@placed(a), fits)
}

// This is `are_compatible` in terms of slots.
spec fn Puzzle.slots_agree(
  self,
  a: Position,
  b: Position,
  fits: pure fn(Side<Label, Mark>, Side<Label, Mark>) -> Bool,
) -> Bool {
  require @positions.has(a), @positions.has(b)

  every i in 0..a.slots.size {
    every j in 0..b.slots.size { @cells_agree(a, i, b, j, fits) }
  }
}

spec fn Puzzle.cells_agree(
  self,
  a: Position,
  i: Size,
  b: Position,
  j: Size,
  fits: pure fn(Side<Label, Mark>, Side<Label, Mark>) -> Bool,
) -> Bool {
  opaque

  require @positions.has(a), i < a.slots.size, @positions.has(b), j < b.slots.size

  a.slots[i] != b.slots[j] and every face: Face {
    if is_sum(@slots[b.slots[j]].at, @slots[a.slots[i]].at, face.step()) {
      @contact_fits(a, i, face, b, j, fits)
    }
  }
}

spec fn Puzzle.contact_fits(
  self,
  a: Position,
  i: Size,
  face: Face,
  b: Position,
  j: Size,
  fits: pure fn(Side<Label, Mark>, Side<Label, Mark>) -> Bool,
) -> Bool {
  opaque

  require @positions.has(a), i < a.slots.size, @positions.has(b), j < b.slots.size

  (ours, theirs) = (@side(a, i, face), @side(b, j, face.opposite()))
  fits(ours, theirs) and fits(theirs, ours)
}

// The cells of `b` that touch a cell of `a` are just those in its slot's neighbors.
proof fn Puzzle.neighbors_decide(
  self,
  a: Position,
  i: Size,
  b: Position,
  cell_in: [Size?],
  fits: pure fn(Side<Label, Mark>, Side<Label, Mark>) -> Bool,
) {
  require @positions.has(a), i < a.slots.size, @positions.has(b)
  require cell_in.size == @slots.size, b.has_cells_in(cell_in), cell_in[a.slots[i]] is none
  require @slots[a.slots[i]].has_neighbors(@slots.map(slot => slot.at))
  claim (every j in 0..b.slots.size { @cells_agree(a, i, b, j, fits) })
    == every neighbor in @slots[a.slots[i]].neighbors {
      if cell_in[neighbor.slot] is some(j) { @contact_fits(a, i, neighbor.face, b, j, fits) }
    }
}

// The cells of a placed piece are just those that its slots and sides describe.
proof fn Puzzle.slots_are_cells(self, number: Size) {
  require number < @positions.size

  spec position = @positions[number]
  claim every i in 0..position.slots.size {
    any cell in @placed(number).cells { @has_cell(position, i, cell) }
  }

  claim every cell in @placed(number).cells {
    any i in 0..position.slots.size { @has_cell(position, i, cell) }
  }

  prove every i, from in @kinds[position.kind].cells {
    every cell in @placed(number).cells {
      if from.moves_onto(cell, position.pose) { @has_cell(position, i, cell) }
    }
  } by {
    @moved_cell_is_in_slot(position, i, cell)
  }
}

proof fn Puzzle.moved_cell_is_in_slot(self, position: Position, i: Size, cell: Cell<Label, Mark>) {
  require @positions.has(position), i < position.slots.size
  require @kinds[position.kind].cells[i].moves_onto(cell, position.pose)
  claim @has_cell(position, i, cell)

  from = @kinds[position.kind].cells[i]

  // Without this step, an importer whose markings are a variant runs out of search.
  prove every face: Face { cell.side(face) == @side(position, i, face) } by {
    from.marks.turned_from_source(position.pose.turn, face)
  }
}

spec fn Puzzle.has_cell(self, position: Position, i: Int, cell: Cell<Label, Mark>) -> Bool {
  opaque
  @positions.has(position)
    and 0 <= i < position.slots.size
    and cell.at == @slots[position.slots[i]].at
    and every face: Face { cell.side(face) == @side(position, i, face) }
}

proof fn Puzzle.slots_decide(
  self,
  a: Size,
  b: Size,
  fits: pure fn(Side<Label, Mark>, Side<Label, Mark>) -> Bool,
) {
  require a < @positions.size, b < @positions.size
  claim @are_compatible(a, b, fits) == @slots_agree(@positions[a], @positions[b], fits)

  (first, second) = (@positions[a], @positions[b])
  @slots_are_cells(a)
  @slots_are_cells(b)
  if @are_compatible(a, b, fits) {
    prove every i in 0..first.slots.size {
      every j in 0..second.slots.size { @cells_agree(first, i, second, j, fits) }
    } by {
      if @placed(a).cells.first_where(cell => @has_cell(first, i, cell)) is some(ours)
          and @placed(b).cells.first_where(cell => @has_cell(second, j, cell)) is some(theirs) {
        @cells_decide(first, i, ours, second, j, theirs, fits)
      }
    }
  }

  if @slots_agree(first, second, fits) {
    prove every ours in @placed(a).cells {
      every theirs in @placed(b).cells { ours.admits(theirs, fits) and theirs.admits(ours, fits) }
    } by {
      if range_list(0, first.slots.size).find_where(k => @has_cell(first, k, ours)) is some(i)
          and range_list(0, second.slots.size).find_where(k => @has_cell(second, k, theirs))
            is some(j) {
        @cells_decide(first, i, ours, second, j, theirs, fits)
      }
    }
  }
}

proof fn Puzzle.cells_decide(
  self,
  a: Position,
  i: Size,
  ours: Cell<Label, Mark>,
  b: Position,
  j: Size,
  theirs: Cell<Label, Mark>,
  fits: pure fn(Side<Label, Mark>, Side<Label, Mark>) -> Bool,
) {
  require @has_cell(a, i, ours), @has_cell(b, j, theirs)
  claim @cells_agree(a, i, b, j, fits) == (ours.admits(theirs, fits) and theirs.admits(ours, fits))

  prove (a.slots[i] == b.slots[j]) == (ours.at == theirs.at)
  prove every face: Face {
    is_sum(theirs.at, ours.at, face.step()) == is_sum(ours.at, theirs.at, face.opposite().step())
  }
}
