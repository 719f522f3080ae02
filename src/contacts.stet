// Where two shapes touch.

part of orientations

// One face of one cell.
pub data Side<Label: Key + Copy + Owned, Mark: Key + Copy + Owned> {
  at: Point,
  face: Face,
  label: Label,
  mark: Mark?,
}

pub fn Cell.side(self, face: Face) -> Side<Label, Mark> {
  // The claims about contacts and placements are in terms of this, so they can't check it.
  claim result.at == @at and result.face == face
  claim result.label == @label and result.mark == @marks.on(face)

  Side { at: @at, face, label: @label, mark: @marks.on(face) }
}

// Two faces that are pressed together. Sharing only an edge of a cube, or a corner, isn't a
// contact.
pub data Contact<Label: Key + Copy + Owned, Mark: Key + Copy + Owned> {
  ours: Side<Label, Mark>,
  theirs: Side<Label, Mark>,
}

// Returns every contact between this shape and another, as they stand.
pub fn Shape.contacts(self, other: Shape<Label, Mark>) -> List<Contact<Label, Mark>> {
  // Each pair of faces that are pressed together is listed once, and nothing else is listed.
  claim every theirs in other.cells {
    every face: Face { @lists_contact(theirs, face, result) }
  }

  claim every contact in result { contact.is_between(@cells, other.cells) }
  claim result.all_distinct(contact => contact)
  claim never panics
  claim terminates

  var contacts = List<Contact<Label, Mark>>()
  for done, theirs in other.cells {
    for faces_done, face in Face.all {
      invariant every tried: Face {
        if Int(tried) < faces_done { @lists_contact(theirs, tried, contacts) }
      }

      invariant every contact in contacts { contact.is_between(@cells, other.cells) }
      invariant every contact in contacts {
        (any i in 0..done { contact.theirs.at == other.cells[i].at })
          or (contact.theirs.at == theirs.at and Int(contact.ours.face) < faces_done)
      }

      invariant contacts.all_distinct(contact => contact)

      ours = @get(theirs.at.minus(face.step())) else continue
      contacts.push(Contact { ours: ours.side(face), theirs: theirs.side(face.opposite()) })
    }
  }

  contacts
}

// Says whether both shapes have a cell at some position.
pub fn Shape.overlaps(self, other: Shape<Label, Mark>) -> Bool {
  claim result == any ours in @cells {
    any theirs in other.cells { ours.at == theirs.at }
  }

  claim never panics
  claim terminates

  other.cells.any(cell => @has(cell.at))
}

// If `theirs` is against this face of one of the shape's cells, that contact is in the list.
spec fn Shape.lists_contact(
  self,
  theirs: Cell<Label, Mark>,
  face: Face,
  contacts: [Contact<Label, Mark>],
) -> Bool {
  every ours in @cells {
    if are_neighbors(ours.at, theirs.at, face, :cubes) { contacts.has(ours.contact(theirs, face)) }
  }
}

spec fn Contact.is_between(self, ours: [Cell<Label, Mark>], theirs: [Cell<Label, Mark>]) -> Bool {
  any a in ours {
    any b in theirs {
      are_neighbors(a.at, b.at, @ours.face, :cubes) and self == a.contact(b, @ours.face)
    }
  }
}

spec fn Cell.contact(self, neighbor: Cell<Label, Mark>, face: Face) -> Contact<Label, Mark> {
  Contact { ours: @side(face), theirs: neighbor.side(face.opposite()) }
}
