import ./examples { Example }
import ./wording { Hourly, Span }

fn recipe_for(sayings: [Text], shape: Shape = :square, seed: u32 = 1) -> Recipe {
  hourly = List.filled_by(sayings.size, at => Hourly { from: at, saying: sayings[at] })
  wording = Wording { hourly, spans: [], hour_names: examples.english_hours }
  Recipe { wording, shape, names: [], seed }
}

fn grown_from(recipe: Recipe) -> Grown { grow(recipe) else panic("it didn't fit") }

// Reads the face as a person would, a cell at a time. Only a dark letter or the end of a row ends a
// word, so words that touch, overlap or are out of order all come out wrong.
fn read_aloud(face: Face, minute: Int) -> Text {
  var seen = ""
  for row, cells in face.grid.rows {
    for column, cell in cells {
      letter = cell else continue
      if face.is_lit(minute, row, column) { seen.add(letter) } else { seen.add(" ") }
    }

    seen.add(" ")
  }

  seen.words().list().join(" ")
}

test "every example reads right all day in every shape" {
  set_time_limit(120s)
  wording = each(Example.all).wording()
  face = grown_from(Recipe { wording, shape: each(Shape.all), names: ["Zoë", "Al"], seed: 7 }).face
  for minute, phrase in wording.day() {
    expect read_aloud(face, minute) == spelling.text_of(phrase)
  }
}

test "words that are never lit together overlap" {
  // These 27 letters only fit in 16 cells as TONE, NEAT, and so on.
  sayings: List<Text> = ["ton", "one", "neat", "eat", "ten", "end", "tea", "ear", "at"]
  expect grown_from(recipe_for(sayings, seed: each(1, 2, 3))).plate.columns == 4
}

test "the usual English clock, which is sold as 11 by 10, fits in 10 by 10" {
  wording = Example.station.wording()
  grown = grown_from(Recipe { wording, shape: :square, names: [], seed: each(1, 2, 3) })
  expect grown.plate.columns == 10
}

test "a seed always grows the same face, and another seed grows another" {
  recipe = recipe_for(["about [hour]"])
  expect grown_from(recipe).face.grid == grown_from(recipe).face.grid
  expect grown_from(recipe).face.grid != grown_from(Recipe { ..recipe, seed: 2 }).face.grid
}

test "a face is refused if it has a letter off its plate, or a cell with no letter" {
  grown = grown_from(recipe_for(["teatime"], shape: each(Shape.heart, :house)))
  (face, plate) = (grown.face, grown.plate)
  var wrong: List<Grid> = [
    Grid { rows: face.grid.rows + [face.grid.rows[3]] },
    Grid { rows: face.grid.rows.map(cells => cells + [some(Letter("X"))]) },
  ]
  for row, cells in face.grid.rows {
    for column, cell in cells {
      if face.is_lit(0, row, column) { continue }
      var grid = face.grid
      grid.rows[row][column] = if cell is none { "X" } else { none }
      wrong.push(grid)
    }
  }

  expect Grown.of(face, plate) is not none
  for grid in wrong {
    other = Face.of(Layout { grid, lit: face.lit, hidden: [] }, face.day, [])
    expect Grown.of(other else panic("it still reads right"), plate) is none
  }
}

test "a word can be as wide as the largest plate, and no wider" {
  expect grown_from(recipe_for(["z".repeat(40)])).plate.columns == 40
  expect grow(recipe_for(["z".repeat(41)])) is none
}

test "a household with every line and name that's allowed reads right all day" {
  set_time_limit(120s)
  var recipe = recipe_for(List.filled_by(60, minute => "{minute} past [hour]"), shape: :heart)
  recipe.wording.spans =
    List.filled_by(48, at => Span { from: at * 30, until: at * 30 + 20, saying: "[time] job{at}" })
  recipe.names = List.filled_by(12, at => Name("Grandchild {at}"))
  face = grown_from(recipe).face
  for minute in 0..1440 {
    hour = examples.english_hours[minute / 60 % 12].upper_ascii()
    job = if minute % 30 < 20 { " JOB{minute / 30}" } else { "" }
    expect read_aloud(face, minute) == "{minute % 60} PAST {hour}{job}"
  }
}

// These overlap and contain each other in many ways.
type Token = a | an | on | no | one | anon | noon | neon

// A phrase has at most 60 characters, and the page says so when a household outgrows every plate.
type Tail = List<Token> where it.size <= 11
type Others = List<(Token, Tail)> where it.size <= 12

test "any small household gets a face that reads right" (
  first: Token,
  others: Others,
  shape: Shape,
  seed: u32,
) {
  set_time_limit(120s)
  sayings = [[first].list()].list() + others.map(((head, tail)) => [head].list() + tail)
  day = sayings.map(tokens => tokens.map(token => spelling.letters_of(token.name)))
  names = [spelling.letters_of("Anne")].list()
  (layout, _) = propose(day, names, shape, seed) else panic("it didn't fit")
  face = Face.of(layout, day, names) else panic("the layout was refused")
  for minute, phrase in day { expect read_aloud(face, minute) == spelling.text_of(phrase) }
}
