// Why remembering the listed packings leaves one of each family.

part of orientations

// The placed pieces that some positions stand for.
spec fn Puzzle.layout(self, numbers: [Size]) -> [Shape<Label, Mark>] {
  numbers.map(number => @shape_at(number))
}

spec fn Puzzle.shape_at(self, number: Size) -> Shape<Label, Mark> {
  opaque
  if number < @positions.size { @placed(number) } else { Shape { cells: [] } }
}

spec fn Puzzle.has_no_repeats(self) -> Bool {
  every a in 0..@positions.size {
    every b in 0..@positions.size {
      if @shape_at(a) == @shape_at(b) { a == b }
    }
  }
}

spec fn Puzzle.stays_in_range(self, symmetry: Pose) -> Bool {
  every number in 0..@positions.size { @shape_at(number).stays_in_range(symmetry) }
}

// The pose takes the placed pieces of one list onto those of the other.
spec fn Puzzle.takes(self, symmetry: Pose, from: [Size], to: [Size]) -> Bool {
  opaque
  (every a in from {
    any b in to { @shape_at(a).lands_on(@shape_at(b), symmetry) }
  })
    and every b in to {
      any a in from { @shape_at(a).lands_on(@shape_at(b), symmetry) }
    }
}

spec fn Puzzle.is_like(self, a: [Size], b: [Size], symmetries: [Pose]) -> Bool {
  have_same_items(a, b) or any symmetry in symmetries { @takes(symmetry, a, b) }
}

spec fn Families.remembers(self, listed: [List<Size>]) -> Bool {
  opaque
  (every key in @keys {
    any solution in listed { @images.has_key(key, solution, Pose {}) }
  })
    and every solution in listed {
      any key in @keys { @images.has_key(key, solution, Pose {}) }
    }
}

// These are the families of the listed solutions.
spec fn Families.are_of(self, puzzle: Puzzle<Label, Mark>, listed: [List<Size>]) -> Bool {
  (every symmetry in @symmetries { puzzle.stays_in_range(symmetry) })
    and (@symmetries.is_empty() or (@images.is_for(puzzle) and @remembers(listed)))
}

proof fn Families.new_ids_keep_keys(self, earlier: Families<Label, Mark>, listed: [List<Size>]) {
  require earlier.remembers(listed), identical(@keys, earlier.keys), @images.extends(earlier.images)
  claim @remembers(listed)

  prove every key in @keys {
    every solution in listed {
      if earlier.images.has_key(key, solution, Pose {}) { @images.has_key(key, solution, Pose {}) }
    }
  }
}

proof fn Puzzle.order_is_ignored(self, symmetry: Pose, a: [Size], b: [Size], other: [Size]) {
  require have_same_items(a, b)
  claim @takes(symmetry, a, other) == @takes(symmetry, b, other)
}

// Every solution that the search has passed is like one that's listed, and no two of those are
// alike.
spec fn Puzzle.has_listed(
  self,
  found: [List<Size>],
  search: Search,
  symmetries: [Pose],
  fits: pure fn(Side<Label, Mark>, Side<Label, Mark>) -> Bool,
) -> Bool {
  (every j, later in found {
    @is_solution(later, fits)
      and not search.has_ahead(later)
      and every i in 0..j { not @is_like(later, found[i], symmetries) }
  })
    and every solution: List<Size> {
      if @is_solution(solution, fits) {
        search.has_ahead(solution) or any each in found { @is_like(solution, each, symmetries) }
      }
    }
}

proof fn Families.keys_decide(
  self,
  puzzle: Puzzle<Label, Mark>,
  listed: [List<Size>],
  image: List<Size>,
  solution: [Size],
  symmetry: Pose,
) {
  require @images.is_for(puzzle), @remembers(listed), @images.has_key(image, solution, symmetry)
  claim @keys.has(image) == any each in listed { puzzle.takes(symmetry, solution, each) }

  prove every key in @keys {
    every each in listed {
      if @images.has_key(key, each, Pose {}) {
        (image == key) == puzzle.takes(symmetry, solution, each)
      }
    }
  } by {
    @images.same_key_takes(puzzle, image, solution, symmetry, key, each)
  }
}
