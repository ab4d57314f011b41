// What the tests build their recipes and faces from.
import unicode
import ./examples
import ./face { Grid, Run }
import ./grown { Grown }
import ./recipe { Recipe }
import ./search/grow
import ./shapes { Shape }
import ./spelling { Letter }
import ./wording { Hourly, Wording }

// The sayings are hourly phrases, from :00, :01 and so on.
pub fn recipe_for(sayings: [Text], shape: Shape = :square, seed: u32 = 1) -> Recipe {
  hourly = List.filled_by(sayings.size, at => Hourly { from: at, saying: sayings[at] })
  wording = Wording { hourly, spans: [], hour_names: examples.english_hours }
  Recipe { wording, shape, names: [], seed }
}

pub fn grown_from(recipe: Recipe) -> Grown { grow.grow(recipe) else panic("it didn't fit") }

// A space ends each row of the picture, and a dot is a cell that the shape leaves out.
pub fn grid_of(picture: Str) -> Grid {
  rows = picture.split(' ').list().map(row => {
    unicode.graphemes(row).map(cell => if cell == "." { none } else { some(Letter(cell)) })
  })

  Grid { rows }
}

// Each row is on a line of its own, with a dot for a cell that the shape leaves out.
pub fn picture_of(grid: Grid) -> Text {
  grid.rows.map(row => row.map(cell => cell else ".").join("")).join("\n")
}

pub fn across(row: Int, column: Int, size: Int) -> Run {
  Run { row: u8(row), column: u8(column), size: u8(size) }
}

// Every character in one of Unicode's classes, as a regular expression would name it.
pub fn all_in(class: Str) -> List<Text> {
  ranges = unicode.property_ranges(class) else panic("there's no such class")
  var found = List<Text>()
  for range in ranges.chunks(2) {
    for code in range[0]..=range[1] { found.push("{Char.of(code) else continue}") }
  }

  found
}
