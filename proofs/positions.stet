// Why trying shifts finds just the positions that are wanted.

part of orientations

proof fn Shape.holds_once_shifted(
  self,
  piece: Shape<Label, Mark>,
  placed: Shape<Label, Mark>,
  shift: Point,
  suits: pure fn(Cell<Label, Mark>, Cell<Label, Mark>) -> Bool,
) {
  require not piece.cells.is_empty(), piece.moves_onto(placed, Pose { shift })
  claim @holds(placed, suits) == @holds_after(piece.cells, shift, suits)

  // A shift changes only a cell's position, so the cell test gets the same cells either way.
  prove every cell in piece.cells { cell.marks.turned(Turn.identity()) == cell.marks }
}
