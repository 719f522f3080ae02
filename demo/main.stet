// A program that uses the package. It draws the orientations of a tile, and then counts the ways to
// snap two toy bricks together.
import orientations { Cell, Marks, Moves, Point, Shape, Side, Turn, squares_with_mirrors }

type Tile = Shape<Char, ()>

fn show_tile() {
  tile = Tile.new([
    Cell { at: Point(0, 0), label: 'a' },
    Cell { at: Point(1, 0), label: 'b' },
    Cell { at: Point(1, 1), label: 'b' },
    Cell { at: Point(2, 1), label: 'a' },
  ])

  found = tile.orientations(squares_with_mirrors)
  symmetries = tile.symmetries(squares_with_mirrors)
  Console.print("This tile has {found.size} orientations and {symmetries.size} symmetries:")
  for y in reverse 0..3 {
    Console.print(found.map(each => draw_row(each.shape, y)).join("   "))
  }
}

fn draw_row(tile: Tile, y: Int) -> Text {
  var row = ""
  for x in 0..3 { row.push_char(tile.get(Point(x, y))?.label else '.') }
  row
}

type Plug = stud | socket
type Bricks = Shape<Text, Plug>

// A brick that's 4 studs long and 2 wide.
fn brick(color: Str) -> Bricks {
  marks = Marks<Plug> { up: :stud, down: :socket }
  Bricks.new(List.filled_by(8, i => Cell<Text, Plug> {
    at: Point(i / 2, i % 2),
    label: color,
    marks,
  }))
}

fn is_on_top(ours: Side<Text, Plug>, theirs: Side<Text, Plug>) -> Bool {
  ours.mark == :stud and theirs.mark == :socket
}

fn show_bricks() {
  upright = Moves.generated_by(:cubes, [Turn.about(:z)])
  (red, blue) = (brick("red"), brick("blue"))
  poses = red.placements(blue, upright, is_on_top)

  var models = Set<Shape<Text, Int>>()
  for pose in poses {
    model = red.joined(blue.moved(pose))

    // A canonical form needs labels and markings that have an order, which a variant doesn't.
    models.add(model.relabeled(color => color, plug => Int(plug)).canonical(upright))
  }

  Console.print("A blue brick snaps onto a red one in {poses.size} ways.")
  Console.print("That makes {models.size} different models.")
}

fn main() {
  show_tile()
  show_bricks()
}
