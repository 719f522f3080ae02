import orientations { Cell, Contact, Face, Marks, Moves, Point, Shape, Side, Turn, origin }
import ./helpers { socket, stud, stud_then_socket }
import ./model
import ./samples { Sample, Sketch }

type Kit = Shape<Text, Text>

test "a contact has the two faces that are pressed together" {
  marks = Marks<Text> { up: "stud", down: "socket" }
  lower = Kit.new([Cell { at: origin, label: "red", marks }])
  upper = Kit.new([Cell { at: Point(0, 0, 1), label: "blue", marks }])
  expect lower.contacts(upper) == [
    Contact {
      ours: Side { at: origin, face: :up, label: "red", mark: "stud" },
      theirs: Side { at: Point(0, 0, 1), face: :down, label: "blue", mark: "socket" },
    },
  ]
}

test "cubes touch only across a face, and overlap only in the same place" {
  at = Point(each(-2..=2), each(-2..=2), each(-2..=2))
  (cube, other) = (Kit.filled([origin], "a"), Kit.filled([at], "b"))
  distance = at.x.abs() + at.y.abs() + at.z.abs()
  expect cube.contacts(other).size == Int(distance == 1)
  expect cube.overlaps(other) == (distance == 0)
}

test "a cube in a hollow touches on all six sides" {
  hollow = Kit.filled(Face.all.map(face => face.step()), "wall")
  expect hollow.contacts(Kit.filled([origin], "core")).map(contact => contact.ours.face) == Face.all
}

test "contacts and overlaps agree with the model" (first: Sketch, second: Sketch) {
  (ours, theirs) = (first.shape(), second.shape())
  found = ours.contacts(theirs)
  expected = model.contacts(model.body(ours), model.body(theirs))
  expect found.size == expected.size and Set.of(found) == Set.of(expected)
  expect ours.overlaps(theirs) == model.overlaps(model.body(ours), model.body(theirs))
}

// The counts come from how two rectangles overlap. Side by side, that's in one of 3 widths and 7
// lengths, and crosswise in one of 5 and 5.
test "contacts count the studs that hold two 2x4 bricks together" {
  brick = Sample.new(List.filled_by(8, i => Cell<Int, Int> {
    at: Point(i / 2, i % 2),
    label: 0,
    marks: Marks { up: stud, down: socket },
  }))

  poses = brick.placements(brick, Moves.generated_by(:cubes, [Turn.about(:z)]), stud_then_socket)
  studs = poses.map(pose => brick.contacts(brick.moved(pose)).size)
  expect [1, 2, 3, 4, 6, 8].map(n => studs.count(each => each == n)) == [8, 18, 4, 13, 2, 1]
  expect studs.count(each => each >= 2) == 38
}
