// Every way to put some pieces in a container together.

part of orientations

// Returns the ways to put all the pieces in this container, each as one pose for each piece. Every
// piece is in one of its `positions`, no two overlap, and `fits` is true both ways round wherever
// two touch. Cells may stay empty. Packings that leave the same set of placed pieces count as one.
//
// A limit gives the start of the same list, and ends the search there. This fails with `:not_flat`
// if squares aren't at z = 0.
pub fn Shape.packings(
  self,
  pieces: [Shape<Label, Mark>],
  moves: Moves,
  suits: pure fn(Cell<Label, Mark>, Cell<Label, Mark>) -> Bool,
  fits: pure fn(Side<Label, Mark>, Side<Label, Mark>) -> Bool,
  limit: Int? = none,
) -> List<List<Pose>> fails ShapeError {
  if moves.grid == :squares and not @is_flat_with(pieces) { fail :not_flat }
  if limit is some(most) and most <= 0 { return [] }
  if pieces.is_empty() { return [[]] }
  if pieces.sum(piece => piece.cells.size) > @cells.size { return [] }

  puzzle = Puzzle.new(self, pieces, moves, suits)
  var search = Search.new(puzzle.positions.size)
  var packings = List<List<Pose>>()
  while limit != packings.size and puzzle.next_solution(edit search, fits) is some(chosen) {
    packings.push(puzzle.poses(chosen))
  }

  packings
}

fn Shape.is_flat_with(self, pieces: [Shape<Label, Mark>]) -> Bool {
  @is_flat() and pieces.all(piece => piece.is_flat())
}
