// Weeding out the packings that are alike to one that's already listed.

part of orientations

// Returns the positions of each packing that none of the symmetries takes onto an earlier one.
fn Puzzle.solutions(
  self,
  symmetries: [Pose],
  fits: pure fn(Side<Label, Mark>, Side<Label, Mark>) -> Bool,
  limit: Int?,
) -> List<List<Size>> {
  proved require not @pieces.is_empty() and @has_no_repeats()
  proved require every symmetry in symmetries { @stays_in_range(symmetry) }
  claim @lists_families(result, symmetries, limit != result.size, fits)
  claim if limit is some(most) and most >= 0 { result.size <= most }

  var search = Search.new(@positions.size), families = Families<Label, Mark> {}
  var found = List<List<Size>>()
  proof @search_can_start(search, fits)
  while limit != found.size {
    decreases steps_left(search.open_counts)
    invariant @is_searched_by(search, fits) and @has_listed(found, search, symmetries, fits)
    invariant families.images.is_for(self) and (symmetries.is_empty() or families.remembers(found))
    invariant if limit is some(most) and most >= 0 { found.size <= most }

    next = @next_solution(edit search, fits) else break
    prove have_same_items(next, next)
    prove every each in found {
      not have_same_items(each, next) and not have_same_items(next, each)
    }

    is_repeat =
      not symmetries.is_empty() and not families.add(self, next, symmetries, proof_only(found))
    prove is_repeat == any each in found { @is_like(next, each, symmetries) }
    prove every solution: List<Size> {
      every each in found {
        every symmetry in symmetries {
          if have_same_items(solution, next) and @takes(symmetry, next, each) {
            @takes(symmetry, solution, each)
          }
        }
      }
    } by {
      @order_is_ignored(symmetry, solution, next, each)
    }

    if not is_repeat { found.push(next) }
  }

  found
}

// The tests may accept a packing and refuse its image, and a mirror may take one piece onto
// another. So no family's packing can be chosen in advance, and the listed ones' keys are kept.
type Families<Label: Key + Copy + Owned, Mark: Key + Copy + Owned> {
  keys: Set<List<Size>> = Set(),
  images: Images<Label, Mark> = Images {},
}

// Adds a packing and returns true, unless a symmetry takes it onto one that's already listed.
fn Families.add(
  edit self,
  puzzle: Puzzle<Label, Mark>,
  solution: List<Size>,
  symmetries: [Pose],
  listed: ProofOnly<List<List<Size>>>,
) -> Bool {
  proved require @images.is_for(puzzle) and @remembers(listed)
  proved require every symmetry in symmetries { puzzle.stays_in_range(symmetry) }
  proved require solution.all_distinct(number => number)
    and every number in solution { number < puzzle.positions.size }
  claim result != any symmetry in symmetries {
    any each in listed { puzzle.takes(symmetry, solution, each) }
  }

  claim @images.is_for(puzzle)
  claim if result { @remembers(listed + [solution]) } else { @remembers(listed) }

  for done, symmetry in symmetries {
    invariant every i in 0..done {
      every each in listed { not puzzle.takes(symmetries[i], solution, each) }
    }

    spec earlier = self
    image = @images.key(puzzle, solution, symmetry)
    proof @new_ids_keep_keys(earlier, listed)
    proof @keys_decide(puzzle, listed, image, solution, symmetry)
    if @keys.has(image) { return false }
  }

  spec earlier = self
  key = @images.key(puzzle, solution, Pose {})
  proof @new_ids_keep_keys(earlier, listed)
  @keys.add(key)
  true
}

// An id for each shape that a symmetry has made of a position. Many packings share a position, so
// its cells are moved only once for each symmetry.
type Images<Label: Key + Copy + Owned, Mark: Key + Copy + Owned> {
  by_shape: Map<Shape<Label, Mark>, Size> = Map(),
  by_position: Map<(Size, Pose), Size> = Map(),
}

// Returns the ids of a packing's placed pieces after a symmetry, in order.
fn Images.key(
  edit self,
  puzzle: Puzzle<Label, Mark>,
  solution: [Size],
  symmetry: Pose,
) -> List<Size> {
  proved require @is_for(puzzle) and puzzle.stays_in_range(symmetry)
  proved require solution.all_distinct(number => number)
    and every number in solution { number < puzzle.positions.size }
  claim @is_for(puzzle) and @extends(old self) and @has_key(result, solution, symmetry)

  var ids = List<Size>()
  for done, number in solution {
    invariant ids.size == done
      and every i, id in ids { @by_position.get((solution[i], symmetry)) == id }

    ids.push(@id(puzzle, number, symmetry))
  }

  spec unsorted = ids
  proof @ids_differ(puzzle, unsorted, solution, symmetry)
  ids.sort()
  ids
}

fn Images.id(edit self, puzzle: Puzzle<Label, Mark>, number: Size, symmetry: Pose) -> Size {
  proved require @is_for(puzzle)
    and puzzle.stays_in_range(symmetry)
    and number < puzzle.positions.size
  claim @is_for(puzzle) and @extends(old self) and @by_position.get((number, symmetry)) == result

  if @by_position.get((number, symmetry)) is some(known) { return known }

  placed = puzzle.placed(number)
  prove placed == puzzle.shape_at(number)
  image = placed.moved_in_range(symmetry)
  prove image == placed.after(symmetry)
  id: Size = @by_shape.get_or_insert(image, @by_shape.size)
  @by_position[(number, symmetry)] = id
  id
}
