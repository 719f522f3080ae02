// Every way to put some pieces in a container together.

part of orientations

// Returns the ways to put all the pieces in this container, each as one pose for each piece. Every
// piece is in one of its `positions`, no two overlap, and `fits` is true both ways round wherever
// two touch. Cells may stay empty. Packings that leave the same set of placed pieces count as one.
//
// A limit gives the start of the same list, and ends the search there. This fails with `:not_flat`
// if squares aren't at z = 0.
pub fn Shape.packings(
  self,
  pieces: [Shape<Label, Mark>],
  moves: Moves,
  suits: pure fn(Cell<Label, Mark>, Cell<Label, Mark>) -> Bool,
  fits: pure fn(Side<Label, Mark>, Side<Label, Mark>) -> Bool,
  limit: Int? = none,
) -> List<List<Pose>> fails ShapeError {
  @distinct_packings(pieces, moves, no_turns, suits, fits, limit)
}

// Compared by these, a packing is alike only to itself.
const no_turns: Moves = generate(:cubes, [])

// Returns the first of the `packings` in each family of alike ones. Two are alike if one of the
// container's `symmetries(compared_by)` takes one's placed pieces onto the other's. Those moves may
// allow more or fewer turns than the pieces can make.
//
// A limit gives the start of the same list, and ends the search there. If either set of moves is
// for squares, this fails with `:not_flat` unless the container and the pieces are at z = 0.
pub fn Shape.distinct_packings(
  self,
  pieces: [Shape<Label, Mark>],
  moves: Moves,
  compared_by: Moves,
  suits: pure fn(Cell<Label, Mark>, Cell<Label, Mark>) -> Bool,
  fits: pure fn(Side<Label, Mark>, Side<Label, Mark>) -> Bool,
  limit: Int? = none,
) -> List<List<Pose>> fails ShapeError {
  are_squares = moves.grid == :squares or compared_by.grid == :squares
  if are_squares and not (@is_flat() and pieces.all(piece => piece.is_flat())) { fail :not_flat }
  if limit is some(most) and most <= 0 { return [] }
  if pieces.is_empty() { return [[]] }
  if pieces.any(piece => piece.cells.is_empty()) { return [] }
  if pieces.sum(piece => i128(piece.cells.size)) > @cells.size { return [] }

  puzzle = Puzzle.new(self, pieces, moves, suits)
  symmetries = @symmetries(compared_by).filter(pose => pose != Pose {})
  puzzle.solutions(symmetries, fits, limit).map(solution => puzzle.poses(solution))
}

// Returns the positions of each packing that none of the symmetries takes onto an earlier one.
fn Puzzle.solutions(
  self,
  symmetries: [Pose],
  fits: pure fn(Side<Label, Mark>, Side<Label, Mark>) -> Bool,
  limit: Int?,
) -> List<List<Size>> {
  proved require not @pieces.is_empty()
  claim every solution in result { @is_solution(solution, fits) }

  var search = Search.new(@positions.size), families = Families<Label, Mark> {}
  var found = List<List<Size>>()
  proof @search_can_start(search, fits)
  while limit != found.size {
    invariant @is_searched_by(search, fits)
    invariant every each in found { @is_solution(each, fits) }

    solution = @next_solution(edit search, fits) else break
    if symmetries.any(symmetry => families.has_image(self, solution, symmetry)) { continue }
    if not symmetries.is_empty() { families.add(self, solution) }
    found.push(solution)
  }

  found
}

// The shapes don't overlap, and each contact passes the face test with this shape's side first.
pub spec fn Shape.admits(
  self,
  other: Shape<Label, Mark>,
  fits: pure fn(Side<Label, Mark>, Side<Label, Mark>) -> Bool,
) -> Bool {
  every ours in @cells {
    every theirs in other.cells { ours.admits(theirs, fits) }
  }
}

spec fn Cell.admits(
  self,
  other: Cell<Label, Mark>,
  fits: pure fn(Side<Label, Mark>, Side<Label, Mark>) -> Bool,
) -> Bool {
  opaque
  @at != other.at and every face: Face {
    if is_sum(other.at, @at, face.step()) { fits(@side(face), other.side(face.opposite())) }
  }
}
