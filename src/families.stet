// Weeding out the packings that are alike to one that's already listed.

part of orientations

// Returns the positions of each packing that none of the symmetries takes onto an earlier one.
fn Puzzle.solutions(
  self,
  symmetries: [Pose],
  fits: pure fn(Side<Label, Mark>, Side<Label, Mark>) -> Bool,
  limit: Int?,
) -> List<List<Size>> {
  proved require not @pieces.is_empty() and @has_no_repeats()
  proved require every symmetry in symmetries { @stays_in_range(symmetry) }
  claim @lists_families(result, symmetries, limit != result.size, fits)
  claim if limit is some(most) and most >= 0 { result.size <= most }

  var search = Search.new(@positions.size), families = Families<Label, Mark> {}
  var found = List<List<Size>>()
  proof @search_can_start(search, fits)
  while limit != found.size {
    decreases steps_left(search.open_counts)
    invariant @is_searched_by(search, fits) and @has_listed(found, search, symmetries, fits)
    invariant families.is_for(self) and (symmetries.is_empty() or families.remembers(found))
    invariant if limit is some(most) and most >= 0 { found.size <= most }

    next = @next_solution(edit search, fits) else break
    prove have_same_items(next, next)
    prove every each in found {
      not have_same_items(each, next) and not have_same_items(next, each)
    }

    is_repeat = families.has_any_image(self, next, symmetries)
    prove every symmetry in symmetries {
      (any key in families.listed { @takes(symmetry, next, key) })
        == any each in found { @takes(symmetry, next, each) }
    } by {
      families.images_decide(self, found, next, symmetry)
    }

    prove is_repeat == any each in found { @is_like(next, each, symmetries) }
    prove every solution: List<Size> {
      every each in found {
        every symmetry in symmetries {
          if have_same_items(solution, next) and @takes(symmetry, next, each) {
            @takes(symmetry, solution, each)
          }
        }
      }
    } by {
      @order_is_ignored(symmetry, solution, next, each)
    }

    if is_repeat { continue }
    if not symmetries.is_empty() { families.add(self, next) }
    found.push(next)
  }

  found
}

// The tests may accept a packing and refuse its image, and a mirror may take one piece onto
// another. So no family's packing can be chosen in advance, and the listed ones are remembered.
type Families<Label: Key + Copy + Owned, Mark: Key + Copy + Owned> {
  // The positions of each listed packing, in order.
  listed: Set<List<Size>> = Set(),
  // Each placed piece in those packings, with the number of its position.
  numbers: Map<Shape<Label, Mark>, Size> = Map(),
}

fn Families.add(edit self, puzzle: Puzzle<Label, Mark>, solution: List<Size>) {
  proved require @is_for(puzzle) and puzzle.has_no_repeats()
  proved require solution.all_distinct(number => number)
    and every number in solution { number < puzzle.positions.size }
  claim @is_for(puzzle)
  claim every found: List<List<Size>> {
    if (old self).remembers(found) { @remembers(found + [solution]) }
  }

  for done, number in solution {
    invariant @is_for(puzzle)
    invariant every i in 0..done { @numbers.get(puzzle.shape_at(solution[i])) == solution[i] }

    prove puzzle.placed(number) == puzzle.shape_at(number)
    @numbers[puzzle.placed(number)] = number
  }

  key = solution.sorted()
  proof sorting_keeps_items(solution, key)
  @listed.add(key)
}

// Says whether a symmetry of the container takes a packing onto one that's listed.
fn Families.has_image(self, puzzle: Puzzle<Label, Mark>, solution: [Size], symmetry: Pose) -> Bool {
  proved require @is_for(puzzle) and puzzle.has_no_repeats() and puzzle.stays_in_range(symmetry)
  proved require solution.all_distinct(number => number)
    and every number in solution { number < puzzle.positions.size }
  claim result == any key in @listed { puzzle.takes(symmetry, solution, key) }

  var image = List<Size>()
  for done, number in solution {
    invariant image.size == done and every i, each in image {
      each < puzzle.positions.size
        and puzzle.shape_at(solution[i]).lands_on(puzzle.shape_at(each), symmetry)
    }

    placed = puzzle.placed(number)
    prove placed == puzzle.shape_at(number)
    moved = placed.moved_in_range(symmetry)
    prove every other: Shape<Label, Mark> {
      if placed.lands_on(other, symmetry) { other == moved }
    } by {
      placed.pose_decides_result(other, moved, symmetry)
    }

    image.push(@numbers.get(moved) else return false)
  }

  spec unsorted = image
  sorted = image.sorted()
  proof puzzle.image_decides(symmetry, solution, unsorted, sorted)
  proof sorting_keeps_items(unsorted, sorted)
  prove every key in @listed {
    if puzzle.takes(symmetry, solution, key) { key == sorted }
  } by {
    puzzle.image_decides(symmetry, solution, unsorted, key)
    same_members_sorted(key, sorted, (a, b) => a < b)
  }

  @listed.has(sorted)
}

// Says whether any of the symmetries does.
fn Families.has_any_image(
  self,
  puzzle: Puzzle<Label, Mark>,
  solution: [Size],
  symmetries: [Pose],
) -> Bool {
  proved require @is_for(puzzle)
    and puzzle.has_no_repeats()
    and every symmetry in symmetries { puzzle.stays_in_range(symmetry) }
  proved require solution.all_distinct(number => number)
    and every number in solution { number < puzzle.positions.size }
  claim result == any symmetry in symmetries {
    any key in @listed { puzzle.takes(symmetry, solution, key) }
  }

  for symmetry in symmetries {
    if @has_image(puzzle, solution, symmetry) { return true }
  }

  false
}
