import ./face { Layout }
import ./samples { grown_from, recipe_for }
import ./shapes { Shape }
import ./spelling { Letter }

test "a face is refused if it has a letter off its plate, or a cell with no letter" {
  grown = grown_from(recipe_for(["teatime"], shape: each(Shape.heart, :house)))
  (face, plate) = (grown.face, grown.plate)
  var wrong: List<Grid> = [
    Grid { rows: face.grid.rows + [face.grid.rows[3]] },
    Grid { rows: face.grid.rows.map(cells => cells + [some(Letter("X"))]) },
  ]
  for row, cells in face.grid.rows {
    for column, cell in cells {
      if face.is_lit(0, row, column) { continue }
      var grid = face.grid
      grid.rows[row][column] = if cell is none { "X" } else { none }
      wrong.push(grid)
    }
  }

  expect Grown.of(face, plate) is not none
  for grid in wrong {
    other = Face.of(Layout { grid, lit: face.lit, hidden: [] }, face.day, [])
    expect Grown.of(other else panic("it still reads right"), plate) is none
  }
}
