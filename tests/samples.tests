// Shapes for generated tests. They're small and have few kinds of label and marking, so that
// symmetries, ties and overlaps are common.
import orientations { Cell, Grid, Marks, Moves, Point, Shape, Turn }

pub type Sample = Shape<Int, Int>
pub type Small = Int where -1 <= it <= 1
pub type Kind = Int where 0 <= it <= 1

pub data SketchedCell { x: Small, y: Small, z: Small, label: Kind, marks: [Kind?; 6] }

pub data Sketch { cells: List<SketchedCell>, is_labeled: Bool, is_marked: Bool }
  where cells.size <= 7

pub fn Sketch.shape(self, grid: Grid = :cubes) -> Sample {
  var cells = Map<Point, Cell<Int, Int>>()
  for cell in @cells {
    at = Point(cell.x, cell.y, if grid == :cubes { cell.z } else { 0 })
    [east, west, north, south, up, down] = cell.marks
    cells[at] = Cell {
      at,
      label: if @is_labeled { cell.label } else { 0 },
      marks: if @is_marked { Marks { east, west, north, south, up, down } } else { Marks {} },
    }
  }

  Sample.new(cells.values())
}

// One of the standard sets of turns, or any other group.
pub type MovesSketch =
  | cubes
  | cubes_with_mirrors
  | squares
  | squares_with_mirrors
  | other(Grid, Turn, Turn)

pub fn MovesSketch.moves(self) -> Moves {
  match self {
    :cubes => orientations.cubes
    :cubes_with_mirrors => orientations.cubes_with_mirrors
    :squares => orientations.squares
    :squares_with_mirrors => orientations.squares_with_mirrors
    :other(grid, a, b) =>
      Moves.generated_by(grid, [a, b].filter(turn => grid == :cubes or turn.face(:up).axis == :z))
  }
}
