// Numbering the shapes that symmetries make of a puzzle's positions, without holding their cells.
//
// Such an image is decided by its orientation and its low corner. `StandIns` gives the orientation
// a short name, and `Images` gives each pair of a name and a corner an id. So an image has the same
// id as a position just when they're the same shape. Both work out each answer once, when it's
// needed.

part of orientations

type Images<Label: Key + Copy + Owned, Mark: Key + Copy + Owned> {
  stand_ins: StandIns<Label, Mark> = StandIns {},
  // The id of each image that has been met, by its orientation's stand-in and its low corner.
  by_place: Map<(TurnedKind, Point), Size> = Map(),
  // The same ids, by a position's number and a symmetry. Many packings share each position.
  by_position: Map<(Size, Pose), Size> = Map(),
}

// Returns the ids of a packing's placed pieces after a symmetry, in order.
fn Images.make_key(
  edit self,
  puzzle: Puzzle<Label, Mark>,
  solution: [Size],
  symmetry: Pose,
) -> List<Size> {
  proved require @is_for(puzzle) and puzzle.stays_in_range(symmetry)
  proved require solution.all_distinct(number => number)
    and every number in solution { number < puzzle.positions.size }
  claim @is_for(puzzle) and @extends(old self) and @has_key(result, solution, symmetry)

  var ids = List<Size>()
  for done, number in solution {
    invariant ids.size == done
      and every i, id in ids { @by_position.get((solution[i], symmetry)) == id }

    ids.push(@assign_id(puzzle, number, symmetry))
  }

  spec unsorted = ids
  proof @ids_differ(puzzle, unsorted, solution, symmetry)
  ids.sort()
  ids
}

// Returns the id of a position's image, after giving it the next one if it has none yet.
fn Images.assign_id(edit self, puzzle: Puzzle<Label, Mark>, number: Size, symmetry: Pose) -> Size {
  proved require @is_for(puzzle)
    and puzzle.stays_in_range(symmetry)
    and number < puzzle.positions.size
  claim @is_for(puzzle) and @extends(old self) and @by_position.get((number, symmetry)) == result

  if @by_position.get((number, symmetry)) is some(known) { return known }

  position = puzzle.positions[number]
  proof puzzle.image_has_place(number, symmetry)
  pose = position.pose.then(symmetry)
  (stand_in, to_origin) = @stand_ins.get_or_cache(puzzle.kinds, position.kind, pose.turn)
  corner = pose.shift.minus(to_origin)
  spec image = puzzle.shape_at(number).after(symmetry)
  prove corner == image.corner()
    and @stand_ins.names(stand_in, image.oriented(Turn.identity()), puzzle.kinds)
  id: Size = @by_place.get_or_insert((stand_in, corner), @by_place.size)
  prove @has_id(image, id, puzzle.kinds)
  prove every shape: Shape<Label, Mark> {
    every known: Size {
      if (old self).has_id(shape, known, puzzle.kinds) { @has_id(shape, known, puzzle.kinds) }
    }
  }

  @by_position[(number, symmetry)] = id
  id
}

// A short name for the orientation that `oriented` makes of a kind.
type TurnedKind { kind: Size, turn: Turn }

// Several turned kinds can be the same shape, as when a mirror takes one kind onto another. So one
// of them stands in for the rest.
type StandIns<Label: Key + Copy + Owned, Mark: Key + Copy + Owned> {
  // This only has the orientations that some position has. An image with any other is in no
  // packing, so it doesn't matter what stands in for it.
  by_shape: Map<Shape<Label, Mark>, TurnedKind> = Map(),
  // What `get_or_cache` has returned for each turned kind, since turning a large one is slow.
  cache: Map<TurnedKind, (TurnedKind, Point)> = Map(),
}

fn StandIns.new(puzzle: Puzzle<Label, Mark>) -> StandIns<Label, Mark> {
  claim result.are_for(puzzle.kinds) and result.has_positions_of(puzzle)

  var by_shape = Map<Shape<Label, Mark>, TurnedKind>(), seen = Set<TurnedKind>()
  for done, position in puzzle.positions {
    invariant every shape, turned in by_shape { turned.has_shape(shape, puzzle.kinds) }
    invariant every turned in seen {
      turned.kind < puzzle.kinds.size
        and by_shape.has(puzzle.kinds[turned.kind].oriented(turned.turn))
    }

    invariant every each in puzzle.positions[..done] {
      seen.has(TurnedKind { kind: each.kind, turn: each.pose.turn })
    }

    turned = TurnedKind { kind: position.kind, turn: position.pose.turn }
    if seen.has(turned) { continue }
    seen.add(turned)
    by_shape[puzzle.kinds[turned.kind].oriented(turned.turn)] = turned
  }

  StandIns { by_shape }
}

// Returns the stand-in for a turned kind, and the shift that takes that kind to the origin after
// the turn.
fn StandIns.get_or_cache(
  edit self,
  kinds: [Shape<Label, Mark>],
  kind: Size,
  turn: Turn,
) -> (TurnedKind, Point) {
  proved require @are_for(kinds) and kind < kinds.size
  claim @are_for(kinds) and identical(@by_shape, old @by_shape)
  claim @names(result.0, kinds[kind].oriented(turn), kinds)
    and result.1 == kinds[kind].pose_at_origin(turn).shift

  own = TurnedKind { kind, turn }
  if @cache.get(own) is some(known) { return known }

  stand_in = @by_shape.get(kinds[kind].oriented(turn)) else own
  found = (stand_in, kinds[kind].pose_at_origin(turn).shift)
  @cache[own] = found
  found
}
