// Weeding out the packings that are alike to one that's already listed.

part of orientations

// The tests may accept a packing and refuse its image, and a mirror may take one piece onto
// another. So no family's packing can be chosen in advance, and the listed ones' keys are kept.
type Families<Label: Key + Copy + Owned, Mark: Key + Copy + Owned> {
  // The container's symmetries, apart from the identity.
  symmetries: List<Pose>,
  keys: Set<List<Size>> = Set(),
  images: Images<Label, Mark> = Images {},
}

fn Families.new(puzzle: Puzzle<Label, Mark>, symmetries: [Pose]) -> Families<Label, Mark> {
  proved require puzzle.has_no_repeats()
  proved require every symmetry in symmetries { puzzle.stays_in_range(symmetry) }
  claim result.symmetries == symmetries and result.are_of(puzzle, [])

  // With no symmetries, each packing is a family by itself, and nothing has to be kept.
  if symmetries.is_empty() { return Families { symmetries: [] } }
  Families { symmetries: copy symmetries, images: Images { forms: Forms.new(puzzle) } }
}

// Adds a packing and returns true, unless a symmetry takes it onto one that's already listed.
fn Families.add(
  edit self,
  puzzle: Puzzle<Label, Mark>,
  solution: List<Size>,
  listed: ProofOnly<List<List<Size>>>,
) -> Bool {
  proved require @are_of(puzzle, listed)
  proved require solution.all_distinct(number => number)
    and every number in solution { number < puzzle.positions.size }
  claim result != any symmetry in @symmetries {
    any each in listed { puzzle.takes(symmetry, solution, each) }
  }

  claim @symmetries == old @symmetries
  claim if result { @are_of(puzzle, listed + [solution]) } else { @are_of(puzzle, listed) }

  if @symmetries.is_empty() { return true }
  for done, symmetry in @symmetries {
    invariant @images.is_for(puzzle) and @remembers(listed)
    invariant every i in 0..done {
      every each in listed { not puzzle.takes(@symmetries[i], solution, each) }
    }

    spec earlier = self
    image = @images.key(puzzle, solution, symmetry)
    proof @new_ids_keep_keys(earlier, listed)
    proof @keys_decide(puzzle, listed, image, solution, symmetry)
    if @keys.has(image) { return false }
  }

  spec earlier = self
  key = @images.key(puzzle, solution, Pose {})
  proof @new_ids_keep_keys(earlier, listed)
  @keys.add(key)
  true
}

// An id for each shape that a symmetry has made of a position. Such a shape is told by its form and
// its low corner, so its cells aren't held.
type Images<Label: Key + Copy + Owned, Mark: Key + Copy + Owned> {
  forms: Forms<Label, Mark> = Forms {},
  by_place: Map<(Form, Point), Size> = Map(),
  by_position: Map<(Size, Pose), Size> = Map(),
}

// Returns the ids of a packing's placed pieces after a symmetry, in order.
fn Images.key(
  edit self,
  puzzle: Puzzle<Label, Mark>,
  solution: [Size],
  symmetry: Pose,
) -> List<Size> {
  proved require @is_for(puzzle) and puzzle.stays_in_range(symmetry)
  proved require solution.all_distinct(number => number)
    and every number in solution { number < puzzle.positions.size }
  claim @is_for(puzzle) and @extends(old self) and @has_key(result, solution, symmetry)

  var ids = List<Size>()
  for done, number in solution {
    invariant ids.size == done
      and every i, id in ids { @by_position.get((solution[i], symmetry)) == id }

    ids.push(@id(puzzle, number, symmetry))
  }

  spec unsorted = ids
  proof @ids_differ(puzzle, unsorted, solution, symmetry)
  ids.sort()
  ids
}

fn Images.id(edit self, puzzle: Puzzle<Label, Mark>, number: Size, symmetry: Pose) -> Size {
  proved require @is_for(puzzle)
    and puzzle.stays_in_range(symmetry)
    and number < puzzle.positions.size
  claim @is_for(puzzle) and @extends(old self) and @by_position.get((number, symmetry)) == result

  if @by_position.get((number, symmetry)) is some(known) { return known }

  position = puzzle.positions[number]
  proof puzzle.image_has_form(number, symmetry)
  pose = position.pose.then(symmetry)
  (form, to_origin) = @forms.get(puzzle.kinds, position.kind, pose.turn)
  corner = pose.shift.minus(to_origin)
  spec image = puzzle.shape_at(number).after(symmetry)
  prove corner == image.corner()
    and @forms.names(form, image.oriented(Turn.identity()), puzzle.kinds)
  id: Size = @by_place.get_or_insert((form, corner), @by_place.size)
  prove @has_id(image, id, puzzle.kinds)
  prove every shape: Shape<Label, Mark> {
    every known: Size {
      if (old self).has_id(shape, known, puzzle.kinds) { @has_id(shape, known, puzzle.kinds) }
    }
  }

  @by_position[(number, symmetry)] = id
  id
}

// The shape that `oriented` makes of a kind.
type Form { kind: Size, turn: Turn }

// Only the shapes of the positions' own forms are held. An image with any other is in no packing,
// so it doesn't matter which Form stands for it.
type Forms<Label: Key + Copy + Owned, Mark: Key + Copy + Owned> {
  by_shape: Map<Shape<Label, Mark>, Form> = Map(),
  by_turn: Map<Form, (Form, Point)> = Map(),
}

fn Forms.new(puzzle: Puzzle<Label, Mark>) -> Forms<Label, Mark> {
  claim result.are_for(puzzle.kinds) and result.has_positions_of(puzzle)

  var by_shape = Map<Shape<Label, Mark>, Form>(), seen = Set<Form>()
  for done, position in puzzle.positions {
    invariant every shape, form in by_shape { form.has_shape(shape, puzzle.kinds) }
    invariant every form in seen {
      form.kind < puzzle.kinds.size and by_shape.has(puzzle.kinds[form.kind].oriented(form.turn))
    }

    invariant every each in puzzle.positions[..done] {
      seen.has(Form { kind: each.kind, turn: each.pose.turn })
    }

    form = Form { kind: position.kind, turn: position.pose.turn }
    if seen.has(form) { continue }
    seen.add(form)
    by_shape[puzzle.kinds[form.kind].oriented(form.turn)] = form
  }

  Forms { by_shape }
}

// Returns the Form that stands for a turned kind, and the shift that takes that to the origin.
fn Forms.get(edit self, kinds: [Shape<Label, Mark>], kind: Size, turn: Turn) -> (Form, Point) {
  proved require @are_for(kinds) and kind < kinds.size
  claim @are_for(kinds) and identical(@by_shape, old @by_shape)
  claim @names(result.0, kinds[kind].oriented(turn), kinds)
    and result.1 == kinds[kind].pose_at_origin(turn).shift

  own = Form { kind, turn }
  if @by_turn.get(own) is some(known) { return known }

  form = @by_shape.get(kinds[kind].oriented(turn)) else own
  found = (form, kinds[kind].pose_at_origin(turn).shift)
  @by_turn[own] = found
  found
}
