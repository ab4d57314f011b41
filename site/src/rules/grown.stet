// A face on its plate, whether it has just been grown or was kept.
import ./face { Face, Grid }
import ./shapes { Plate }

pub type Grown { pub readonly face: Face, pub readonly plate: Plate }
  claim fills(@face.grid, @plate)

// Returns none if the face has a letter that's off the plate, or leaves one of its cells empty.
pub fn Grown.of(take face: Face, take plate: Plate) -> Grown? {
  claim (result is not none) == fills(face.grid, plate)
  claim if result is some(grown) {
    identical(grown.face, face) and identical(grown.plate, plate)
  }

  if not fills(face.grid, plate) { return none }
  Grown { face, plate }
}

pub fn fills(grid: Grid, plate: Plate) -> Bool {
  if grid.rows.size != plate.rows { return false }
  for row, cells in grid.rows {
    if cells.size != plate.columns { return false }
    for column, cell in cells {
      if (cell is not none) != plate.has_cell(row, column) { return false }
    }
  }

  true
}
