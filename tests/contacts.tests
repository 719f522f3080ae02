import orientations { Cell, Marks, Moves, Point, Side, Turn }
import ./model
import ./samples { Sample, Sketch }

test "contacts and overlaps agree with the model" (first: Sketch, second: Sketch) {
  (ours, theirs) = (first.shape(), second.shape())
  found = ours.contacts(theirs)
  expected = model.contacts(model.body(ours), model.body(theirs))
  expect found.size == expected.size and Set.of(found) == Set.of(expected)
  expect ours.overlaps(theirs) == model.overlaps(model.body(ours), model.body(theirs))
}

const stud = 1
const socket = 2

fn is_on_top(ours: Side<Int, Int>, theirs: Side<Int, Int>) -> Bool {
  ours.mark == stud and theirs.mark == socket
}

// The counts come from how two rectangles overlap. Side by side, that's in one of 3 widths and 7
// lengths, and crosswise in one of 5 and 5.
test "contacts count the studs that hold two 2x4 bricks together" {
  brick = Sample.new(List.filled_by(8, i => Cell<Int, Int> {
    at: Point(i / 2, i % 2),
    label: 0,
    marks: Marks { up: stud, down: socket },
  }))

  poses = brick.placements(brick, Moves.generated_by(:cubes, [Turn.about(:z)]), is_on_top)
  studs = poses.map(pose => brick.contacts(brick.moved(pose)).size)
  expect [1, 2, 3, 4, 6, 8].map(n => studs.count(each => each == n)) == [8, 18, 4, 13, 2, 1]
  expect studs.count(each => each >= 2) == 38
}
