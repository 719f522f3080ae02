// Weeding out the packings that are alike to one that's already listed.

part of orientations

// The tests may accept a packing and refuse its image, and a mirror may take one piece onto
// another. So no family's packing can be chosen in advance, and the listed ones are remembered.
type Families<Label: Key + Copy + Owned, Mark: Key + Copy + Owned> {
  // The positions of each listed packing, in order.
  listed: Set<List<Size>> = Set(),
  // Each placed piece in those packings, with the number of its position.
  numbers: Map<Shape<Label, Mark>, Size> = Map(),
}

fn Families.add(edit self, puzzle: Puzzle<Label, Mark>, solution: [Size]) {
  for number in solution { @numbers[puzzle.placed(number)] = number }
  @listed.add(solution.sorted())
}

// Says whether a symmetry of the container takes a packing onto one that's listed.
fn Families.has_image(self, puzzle: Puzzle<Label, Mark>, solution: [Size], symmetry: Pose) -> Bool {
  var image = List<Size>()
  for number in solution {
    image.push(@numbers.get(puzzle.placed(number).moved_in_range(symmetry)) else return false)
  }

  @listed.has(image.sorted())
}
