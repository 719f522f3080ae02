// Every way to put some pieces in a container together.

part of orientations

// Returns the ways to put all the pieces in this container, each as one pose for each piece. Every
// piece is in one of its `positions`, no two overlap, and `fits` is true both ways round wherever
// two touch. Cells may stay empty. Packings that leave the same set of placed pieces count as one.
//
// A limit gives the start of the same list, and ends the search there. This fails with `:not_flat`
// if squares aren't at z = 0.
pub fn Shape.packings(
  self,
  pieces: [Shape<Label, Mark>],
  moves: Moves,
  suits: pure fn(Cell<Label, Mark>, Cell<Label, Mark>) -> Bool,
  fits: pure fn(Side<Label, Mark>, Side<Label, Mark>) -> Bool,
  limit: Int? = none,
) -> List<List<Pose>> fails ShapeError {
  // Each packing can really be made.
  claim if succeeds {
    every poses in result { @can_be_packed(pieces, poses, moves, suits, fits) }
  }

  // No packing is listed twice, and none is left out unless the limit was reached.
  claim if succeeds {
    every placed: List<Shape<Label, Mark>> {
      if @is_packed_with(placed, pieces, moves, suits, fits) {
        Int(is_under(result.size, limit))
          <= result.count(poses => have_same_items(placed, Shape.each_after(pieces, poses)))
          <= 1
      }
    }
  }

  claim if succeeds and limit is some(most) { result.size <= max(most, 0) }
  claim fails == (moves.grid == :squares and @leaves_plane(pieces))
  claim succeeds or fails :not_flat
  claim never panics
  claim terminates

  found = @distinct_packings(pieces, moves, no_turns, suits, fits, limit)
  prove every placed: List<Shape<Label, Mark>> {
    if @is_packed_with(placed, pieces, moves, suits, fits) {
      found.count(poses => have_same_items(placed, Shape.each_after(pieces, poses)))
        == @times_alike(placed, pieces, found, no_turns)
    }
  } by {
    prove placed.is_empty() or any ours in @cells { ours.at == placed[0].cells[0].at }
    prove every poses in found {
      have_same_items(placed, Shape.each_after(pieces, poses))
        == @are_alike(placed, Shape.each_after(pieces, poses), no_turns)
    } by {
      @alike_without_turns(placed, Shape.each_after(pieces, poses), no_turns)
    }
  }

  found
}

// Compared by these, a packing is alike only to itself.
const no_turns: Moves = generate(:cubes, [])

// Returns the first of the `packings` in each family of alike ones. Two are alike if one of the
// container's `symmetries(compared_by)` takes one's placed pieces onto the other's. Those moves may
// allow more or fewer turns than the pieces can make.
//
// A limit gives the start of the same list, and ends the search there. If either set of moves is
// for squares, this fails with `:not_flat` unless the container and the pieces are at z = 0.
pub fn Shape.distinct_packings(
  self,
  pieces: [Shape<Label, Mark>],
  moves: Moves,
  compared_by: Moves,
  suits: pure fn(Cell<Label, Mark>, Cell<Label, Mark>) -> Bool,
  fits: pure fn(Side<Label, Mark>, Side<Label, Mark>) -> Bool,
  limit: Int? = none,
) -> List<List<Pose>> fails ShapeError {
  // Each packing can really be made.
  claim if succeeds {
    every poses in result { @can_be_packed(pieces, poses, moves, suits, fits) }
  }

  // No packing is alike to two that are listed, and each is alike to one unless the limit was
  // reached.
  claim if succeeds {
    every placed: List<Shape<Label, Mark>> {
      if @is_packed_with(placed, pieces, moves, suits, fits) {
        Int(is_under(result.size, limit)) <= @times_alike(placed, pieces, result, compared_by) <= 1
      }
    }
  }

  claim if succeeds and limit is some(most) { result.size <= max(most, 0) }
  claim fails
    == ((moves.grid == :squares or compared_by.grid == :squares) and @leaves_plane(pieces))
  claim succeeds or fails :not_flat
  claim never panics
  claim terminates

  are_squares = moves.grid == :squares or compared_by.grid == :squares
  if are_squares and not (@is_flat() and pieces.all(piece => piece.is_flat())) { fail :not_flat }
  if limit is some(most) and most <= 0 { return [] }
  if pieces.is_empty() {
    proof @nothing_is_alike(Shape.each_after(pieces, []), compared_by)
    return [[]]
  }

  prove every placed: List<Shape<Label, Mark>> {
    if @is_packed_with(placed, pieces, moves, suits, fits) { @might_hold(pieces) }
  } by {
    @packing_needs_room(placed, pieces, moves, suits, fits)
  }

  if not @might_hold(pieces) { return [] }
  @search_packings(pieces, moves, compared_by, suits, fits, limit)
}

fn Shape.might_hold(self, pieces: [Shape<Label, Mark>]) -> Bool {
  claim result
    == ((every piece in pieces { not piece.cells.is_empty() })
      and pieces.sum(piece => piece.cells.size) <= @cells.size)
  claim never panics

  pieces.all(piece => not piece.cells.is_empty())
    and pieces.sum(piece => i128(piece.cells.size)) <= @cells.size
}

fn Shape.search_packings(
  self,
  pieces: [Shape<Label, Mark>],
  moves: Moves,
  compared_by: Moves,
  suits: pure fn(Cell<Label, Mark>, Cell<Label, Mark>) -> Bool,
  fits: pure fn(Side<Label, Mark>, Side<Label, Mark>) -> Bool,
  limit: Int?,
) -> List<List<Pose>> fails ShapeError {
  proved require not @cells.is_empty()
    and not pieces.is_empty()
    and every piece in pieces { not piece.cells.is_empty() }
  proved require moves.grid == :cubes or not @leaves_plane(pieces)
  claim succeeds and every poses in result { @can_be_packed(pieces, poses, moves, suits, fits) }
  claim if succeeds {
    every placed: List<Shape<Label, Mark>> {
      if @is_packed_with(placed, pieces, moves, suits, fits) {
        Int(limit != result.size) <= @times_alike(placed, pieces, result, compared_by) <= 1
      }
    }
  }

  claim if succeeds and limit is some(most) and most >= 0 { result.size <= most }

  puzzle = Puzzle.new(self, pieces, moves, suits)
  symmetries = @other_symmetries(compared_by)
  proof puzzle.can_be_compared(symmetries, self, pieces, moves, suits)
  found = puzzle.solutions(symmetries, fits, limit)

  var packings = List<List<Pose>>()
  for done, solution in found {
    // Each packing has the placed pieces of the solution at its index.
    invariant packings.size == done and every i, poses in packings {
      puzzle.is_made_by(found[i], poses, self, pieces, moves, suits, fits)
    }

    proof puzzle.solution_meets_demand(solution, fits)
    numbers = puzzle.assign(solution)
    poses = puzzle.poses(numbers)
    proof puzzle.solution_is_packing(solution, numbers, poses, self, pieces, moves, suits, fits)
    packings.push(poses)
  }

  prove every placed: List<Shape<Label, Mark>> {
    if @is_packed_with(placed, pieces, moves, suits, fits) {
      Int(limit != found.size) <= @times_alike(placed, pieces, packings, compared_by) <= 1
    }
  } by {
    puzzle.one_packing_is_alike(
      placed,
      found,
      packings,
      symmetries,
      compared_by,
      limit != found.size,
      self,
      pieces,
      moves,
      suits,
      fits,
    )
  }

  packings
}

// Returns the positions of each packing that none of the symmetries takes onto an earlier one. With
// no symmetries, that's every packing.
fn Puzzle.solutions(
  self,
  symmetries: [Pose],
  fits: pure fn(Side<Label, Mark>, Side<Label, Mark>) -> Bool,
  limit: Int?,
) -> List<List<Size>> {
  proved require not @pieces.is_empty() and @has_no_repeats()
  proved require every symmetry in symmetries { @stays_in_range(symmetry) }
  claim @lists_families(result, symmetries, limit != result.size, fits)
  claim if limit is some(most) and most >= 0 { result.size <= most }

  var search = @start_search(fits) else return []
  var families = Families.new(self, symmetries), found = List<List<Size>>()
  while limit != found.size {
    decreases steps_left(search.open_counts)
    invariant @is_searched_by(search, fits) and @has_listed(found, search, symmetries, fits)
    invariant families.symmetries == symmetries and families.are_of(self, found)
    invariant if limit is some(most) and most >= 0 { found.size <= most }

    next = @next_solution(edit search, fits) else break
    prove have_same_items(next, next)
    prove every each in found {
      not have_same_items(each, next) and not have_same_items(next, each)
    }

    is_first = families.add(self, next, proof_only(found))
    prove is_first != any each in found { @is_like(next, each, symmetries) }
    prove every solution: List<Size> {
      every each in found {
        every symmetry in symmetries {
          if have_same_items(solution, next) and @takes(symmetry, next, each) {
            @takes(symmetry, solution, each)
          }
        }
      }
    } by {
      @order_is_ignored(symmetry, solution, next, each)
    }

    if is_first { found.push(next) }
  }

  found
}

fn Shape.other_symmetries(self, moves: Moves) -> List<Pose> {
  proved require not @cells.is_empty()
  claim @has_other_symmetries(result, moves) and every pose in result { @lands_on(self, pose) }

  @symmetries(moves).filter(pose => pose != Pose {})
}
