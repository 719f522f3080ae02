// Weeding out the packings that are alike to one that's already listed.
//
// A packing's key is the sorted ids of its placed pieces, which come from images.stet. A new
// packing is a repeat if one of the symmetries gives it the key of a listed one.

part of orientations

// The tests may accept a packing and refuse its image, and a mirror may take one piece onto
// another. So no family's packing can be chosen in advance, and the listed ones' keys are kept.
type Families<Label: Key + Copy + Owned, Mark: Key + Copy + Owned> {
  // The container's symmetries, apart from the identity.
  symmetries: List<Pose>,
  // The key of each listed packing, as it lies.
  keys: Set<List<Size>> = Set(),
  images: Images<Label, Mark> = Images {},
}

fn Families.new(puzzle: Puzzle<Label, Mark>, symmetries: [Pose]) -> Families<Label, Mark> {
  proved require puzzle.has_no_repeats()
  proved require every symmetry in symmetries { puzzle.stays_in_range(symmetry) }
  claim result.symmetries == symmetries and result.are_of(puzzle, [])

  // With no symmetries, each packing is a family by itself, and nothing has to be kept.
  if symmetries.is_empty() { return Families { symmetries: [] } }
  Families { symmetries: copy symmetries, images: Images { stand_ins: StandIns.new(puzzle) } }
}

// Adds a packing and returns true, unless a symmetry takes it onto one that's already listed.
fn Families.add(
  edit self,
  puzzle: Puzzle<Label, Mark>,
  solution: List<Size>,
  listed: ProofOnly<List<List<Size>>>,
) -> Bool {
  proved require @are_of(puzzle, listed)
  proved require solution.all_distinct(number => number)
    and every number in solution { number < puzzle.positions.size }
  claim result != any symmetry in @symmetries {
    any each in listed { puzzle.takes(symmetry, solution, each) }
  }

  claim @symmetries == old @symmetries
  claim if result { @are_of(puzzle, listed + [solution]) } else { @are_of(puzzle, listed) }

  if @symmetries.is_empty() { return true }
  for done, symmetry in @symmetries {
    invariant @images.is_for(puzzle) and @remembers(listed)
    invariant every i in 0..done {
      every each in listed { not puzzle.takes(@symmetries[i], solution, each) }
    }

    spec earlier = self
    image = @images.make_key(puzzle, solution, symmetry)
    proof @new_ids_keep_keys(earlier, listed)
    proof @keys_decide(puzzle, listed, image, solution, symmetry)
    if @keys.has(image) { return false }
  }

  spec earlier = self
  key = @images.make_key(puzzle, solution, Pose {})
  proof @new_ids_keep_keys(earlier, listed)
  @keys.add(key)
  true
}
