// Why remembering the listed packings leaves one of each family.

part of orientations

// The placed pieces that some positions stand for.
spec fn Puzzle.layout(self, numbers: [Size]) -> [Shape<Label, Mark>] {
  numbers.map(number => @shape_at(number))
}

spec fn Puzzle.shape_at(self, number: Size) -> Shape<Label, Mark> {
  opaque
  if number < @positions.size { @placed(number) } else { Shape { cells: [] } }
}

spec fn Puzzle.has_no_repeats(self) -> Bool {
  every a in 0..@positions.size {
    every b in 0..@positions.size {
      if @shape_at(a) == @shape_at(b) { a == b }
    }
  }
}

spec fn Puzzle.stays_in_range(self, symmetry: Pose) -> Bool {
  every number in 0..@positions.size { @shape_at(number).stays_in_range(symmetry) }
}

// The pose takes the placed pieces of one list onto those of the other.
spec fn Puzzle.takes(self, symmetry: Pose, from: [Size], to: [Size]) -> Bool {
  opaque
  (every a in from {
    any b in to { @shape_at(a).lands_on(@shape_at(b), symmetry) }
  })
    and every b in to {
      any a in from { @shape_at(a).lands_on(@shape_at(b), symmetry) }
    }
}

spec fn Puzzle.is_like(self, a: [Size], b: [Size], symmetries: [Pose]) -> Bool {
  have_same_items(a, b) or any symmetry in symmetries { @takes(symmetry, a, b) }
}

spec fn Families.is_for(self, puzzle: Puzzle<Label, Mark>) -> Bool {
  opaque
  (every shape: Shape<Label, Mark> {
    if @numbers.get(shape) is some(number) {
      number < puzzle.positions.size and puzzle.shape_at(number) == shape
    }
  })
    and every key in @listed {
      key.strictly_sorted((a, b) => a < b)
        and every number in key { @numbers.get(puzzle.shape_at(number)) == number }
    }
}

spec fn Families.remembers(self, found: [List<Size>]) -> Bool {
  opaque
  (every key in @listed {
    any solution in found { have_same_items(key, solution) }
  })
    and every solution in found {
      any key in @listed { have_same_items(key, solution) }
    }
}

proof fn Puzzle.order_is_ignored(self, symmetry: Pose, a: [Size], b: [Size], other: [Size]) {
  require have_same_items(a, b)
  claim @takes(symmetry, a, other) == @takes(symmetry, b, other)
  claim @takes(symmetry, other, a) == @takes(symmetry, other, b)
}

// A symmetry takes some positions onto just those that are their images, and no two to the same
// one.
proof fn Puzzle.image_decides(self, symmetry: Pose, from: [Size], image: [Size], to: [Size]) {
  require @has_no_repeats(), image.size == from.size, from.all_distinct(number => number)
  require every number in from + image + to { number < @positions.size }
  require every i, number in from { @shape_at(number).lands_on(@shape_at(image[i]), symmetry) }
  claim @takes(symmetry, from, to) == have_same_items(image, to)
  claim image.all_distinct(number => number)

  prove every i, a in from {
    every b in to {
      if @shape_at(a).lands_on(@shape_at(b), symmetry) { b == image[i] }
    }
  } by {
    @shape_at(a).pose_decides_result(@shape_at(b), @shape_at(image[i]), symmetry)
  }

  prove every j in 0..from.size {
    every i in 0..j {
      if image[i] == image[j] { from[i] == from[j] }
    }
  } by {
    @shape_at(from[i]).result_decides_start(@shape_at(from[j]), @shape_at(image[i]), symmetry)
  }
}

proof fn sorting_keeps_items(numbers: [Size], sorted: [Size]) {
  require numbers.all_distinct(number => number), is_permutation(sorted, numbers)
  require every j in 0..sorted.size {
    every i in 0..j { sorted[i] <= sorted[j] }
  }

  claim sorted.strictly_sorted((a, b) => a < b) and have_same_items(sorted, numbers)

  permutation_distinct(sorted, numbers, number => number)
  permutation_has_same_items(sorted, numbers)
}

// Every solution that the search has passed is like one that's listed, and no two of those are
// alike.
spec fn Puzzle.has_listed(
  self,
  found: [List<Size>],
  search: Search,
  symmetries: [Pose],
  fits: pure fn(Side<Label, Mark>, Side<Label, Mark>) -> Bool,
) -> Bool {
  (every j, later in found {
    @is_solution(later, fits)
      and not search.has_ahead(later)
      and every i in 0..j { not @is_like(later, found[i], symmetries) }
  })
    and every solution: List<Size> {
      if @is_solution(solution, fits) {
        search.has_ahead(solution) or any each in found { @is_like(solution, each, symmetries) }
      }
    }
}

proof fn Families.images_decide(
  self,
  puzzle: Puzzle<Label, Mark>,
  found: [List<Size>],
  solution: [Size],
  symmetry: Pose,
) {
  require @remembers(found)
  claim (any key in @listed { puzzle.takes(symmetry, solution, key) })
    == any each in found { puzzle.takes(symmetry, solution, each) }

  prove every key in @listed {
    every each in found {
      if have_same_items(key, each) {
        puzzle.takes(symmetry, solution, key) == puzzle.takes(symmetry, solution, each)
      }
    }
  } by {
    puzzle.order_is_ignored(symmetry, key, each, solution)
  }
}
