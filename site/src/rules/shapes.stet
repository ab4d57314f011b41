// The shapes that a clock can have, and the cells that fit inside each.
import json { Json }
import ./drawing { Point, Step }

// A cell's width and height, in the units of every drawing.
pub const pitch = 100

// How many cells wide a clock can be.
pub const fewest_columns = 3
pub const most_columns = 40

// How far the plate should reach past each of its cells.
const spare = 8

// `height` is a percentage of the width, and `border` is how far the plate reaches past the grid.
pub table Shape | title: Str | height: Int | border: Int {
  square        | "Square"   | 100         | 70
  wide          | "Wide"     | 56          | 70
  tall          | "Tall"     | 150         | 70
  round         | "Round"    | 100         | 45
  heart         | "Heart"    | 90          | 45
  house         | "House"    | 105         | 45
}

pub Shape is Json

// A shape at one size. Its outline has the grid's top left corner at (0, 0).
pub data Plate { columns: Int, rows: Int, border: Int, outline: List<Point> }

pub fn Shape.plate(self, columns: Int) -> Plate {
  claim result.columns == columns

  rows = max(1, (columns * @height + 50) / 100)
  bare = Plate { columns, rows, border: @border, outline: [] }
  outline = drawing.follow(@steps()).map(corner => Point {
    x: corner.x / 100.0 * F64(bare.width()) - F64(@border),
    y: corner.y / F64(@height) * F64(bare.height()) - F64(@border),
  })

  Plate { ..bare, outline: Plate { ..bare, outline }.blunted_outline() }
}

// A notch, such as the one beside the chimney, can dip into a cell between the points that
// `has_cell` tries. This fills it in to just below the top ones, which leaves the cells as they
// are.
fn Plate.blunted_outline(self) -> List<Point> {
  var edge = List<Point>()
  for at, corner in @outline {
    neighbors = [at - 1, at + 1].map(other => @outline[other.floor_mod(@outline.size)])
    is_dip = neighbors.all(other => other.y <= corner.y)
    row = cell_holding(corner.y + F64(spare - 1))
    columns = [-spare, spare].map(shift => cell_holding(corner.x + F64(shift)))
    if is_dip and columns.any(column => @has_cell(row, column)) {
      level = F64(row * pitch - spare + 1)
      uphill = neighbors.filter(other => other.y < corner.y)
      edge.extend(uphill.map(other => drawing.crossing(corner, other, level)))
    } else {
      edge.push(corner)
    }
  }

  edge
}

fn cell_holding(length: F64) -> Int {
  (length / F64(pitch)).floor().to_int() else panic("an outline is finite")
}

pub fn Plate.width(self) -> Int { @columns * pitch + 2 * @border }
pub fn Plate.height(self) -> Int { @rows * pitch + 2 * @border }
pub fn Plate.view_box(self) -> Text { "{-@border} {-@border} {@width()} {@height()}" }

// A cell is used only if it's on the plate with a little to spare, so that no letter is cut close
// to the edge.
pub fn Plate.has_cell(self, row: Int, column: Int) -> Bool {
  offsets = [-spare, pitch / 2, pitch + spare]
  offsets.all(down => offsets.all(across => {
    drawing.encloses(@outline, drawing.point(column * pitch + across, row * pitch + down))
  }))
}

pub spec fn Plate.holds(self, row: Int, column: Int) -> Bool {
  0 <= row < @rows and 0 <= column < @columns and @has_cell(row, column)
}

// Each outline fills a box that's 100 wide, and as high as the shape's `height`.
fn Shape.steps(self) -> List<Step> {
  match self {
    :square | :wide | :tall => [
      :arc(3, 3, 3, 3, 180, 270),
      :arc(97, 3, 3, 3, 270, 360),
      :arc(97, @height - 3, 3, 3, 0, 90),
      :arc(3, @height - 3, 3, 3, 90, 180),
    ]
    // A circle this large needs shorter lines than one arc would give it.
    :round => List.filled_by(180, at => Step.arc(50, 50, 50, 50, 2 * at, 2 * at + 1))
    :heart => [
      :to(50, 13),
      :curve(55, 4, 63, 0, 73, 0),
      :curve(89, 0, 100, 12, 100, 29),
      :curve(100, 56, 72, 76, 50, 90),
      :curve(28, 76, 0, 56, 0, 29),
      :curve(0, 12, 11, 0, 27, 0),
      :curve(37, 0, 45, 4, 50, 13),
    ]
    :house => [
      :to(50, 0),
      :to(74, 16),
      :to(74, 7),
      :to(83, 7),
      :to(83, 22),
      :to(100, 33),
      :arc(97, 102, 3, 3, 0, 90),
      :arc(3, 102, 3, 3, 90, 180),
      :to(0, 33),
    ]
  }
}
