fn picture(plate: Plate) -> List<Text> {
  List.filled_by(plate.rows, row => {
    List
      .filled_by(plate.columns, column => if plate.has_cell(row, column) { "#" } else { "." })
      .join("")
  })
}

expect picture(Shape.square.plate(3)) == ["###", "###", "###"]
expect picture(Shape.wide.plate(7)) == ["#######", "#######", "#######", "#######"]
expect picture(Shape.tall.plate(2)) == ["##", "##", "##"]

test "a heart has two lobes and a point" {
  expect picture(Shape.heart.plate(11)).join("\n") == """
    ..##...##..
    .####.####.
    ###########
    ###########
    .#########.
    .#########.
    ..#######..
    ...#####...
    ....###....
    ...........
    """
}

test "a shape that has no chimney has the same cells on the left as on the right" {
  rows =
    picture(each(Shape.all.filter(shape => shape != :house)).plate(each(6, 9, 12, 13, 20, 31, 40)))
  expect rows.all(row => row.bytes == row.bytes.reversed())
}

// These two share nothing with `has_cell`, which tries just nine points of a cell.
fn winds_round(outline: [Point], spot: Point) -> Bool {
  var angle = 0.0
  for at, corner in outline {
    (a, b) = (corner.minus(spot), outline[(at + 1) % outline.size].minus(spot))
    angle += (a.x * b.y - a.y * b.x).atan2(a.x * b.x + a.y * b.y)
  }

  angle.abs() > 3.0
}

// The row and column of each cell that the edge comes within five hundredths of a cell of.
fn cells_on_edge(outline: [Point]) -> Set<(Int, Int)> {
  var cells = Set<(Int, Int)>()
  for at, corner in outline {
    side = outline[(at + 1) % outline.size].minus(corner)
    steps = side.x.hypot(side.y).ceil().to_int() else panic("it's finite")
    for step in 0..steps {
      spot = corner.plus(side.times(F64(step) / F64(steps)))
      for down in [-5.0, 5.0] {
        for across in [-5.0, 5.0] {
          cells.add((cell_at(spot.y + down), cell_at(spot.x + across)))
        }
      }
    }
  }

  cells
}

fn cell_at(length: F64) -> Int { (length / 100.0).floor().to_int() else panic("it's finite") }

test "on every plate that a clock can have, each cell is inside the edge with room to spare" {
  set_time_limit(120s)
  shape = each(Shape.all)
  for columns in 3..=40 {
    plate = shape.plate(columns)
    on_edge = cells_on_edge(plate.outline)
    var strays = List<(Int, Int)>()
    for row in 0..plate.rows {
      for column in 0..columns {
        if not plate.has_cell(row, column) { continue }
        middle = drawing.point(column * 100 + 50, row * 100 + 50)
        if on_edge.has((row, column)) or not winds_round(plate.outline, middle) {
          strays.push((row, column))
        }
      }
    }

    expect (columns, strays) == (columns, [])
  }
}

test "every plate fills the picture that it's drawn in, so a stencil is as wide as it says" {
  plate = each(Shape.all).plate(each(3, 16, 40))
  (xs, ys) = (plate.outline.map(corner => corner.x), plate.outline.map(corner => corner.y))
  (left, top) = (xs.min() else 0.0, ys.min() else 0.0)
  extent = [left, top, (xs.max() else 0.0) - left, (ys.max() else 0.0) - top]
  expect extent.map(length => length.to_fixed(0)).join(" ") == plate.view_box()
}
