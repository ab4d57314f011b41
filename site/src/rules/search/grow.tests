import codec
import sha256
import ../by_hand { day_of, day_wired_from }
import ../examples { Example }
import ../recipe { most_names }
import ../samples { grown_from, picture_of, recipe_for }
import ../stencil
import ../wording { Hourly, Minute, MinutePast, Name, Span, Wording }

// Reads the face as a person would, a cell at a time. Only a dark letter or the end of a row ends a
// word, so words that touch, overlap or are out of order all come out wrong.
fn read_aloud(face: Face, minute: Int) -> Text {
  var seen = ""
  for row, cells in face.grid.rows {
    for column, cell in cells {
      letter = cell else continue
      if face.is_lit(minute, row, column) { seen.add(letter) } else { seen.add(" ") }
    }

    seen.add(" ")
  }

  seen.words().list().join(" ")
}

test "every example reads right all day in every shape" {
  set_time_limit(120s)
  wording = each(Example.all).wording()
  face = grown_from(Recipe { wording, shape: each(Shape.all), names: ["Zoë", "Al"], seed: 7 }).face
  for minute, phrase in wording.day() {
    expect read_aloud(face, minute) == spelling.text_of(phrase)
  }
}

test "words that are never lit together overlap" {
  // These 27 letters only fit in 16 cells as TONE, NEAT, and so on.
  sayings: List<Text> = ["ton", "one", "neat", "eat", "ten", "end", "tea", "ear", "at"]
  expect grown_from(recipe_for(sayings, seed: each(1, 2, 3))).plate.columns == 4
}

test "the usual English clock, which is sold as 11 by 10, fits in 10 by 10" {
  wording = Example.station.wording()
  grown = grown_from(Recipe { wording, shape: :square, names: [], seed: each(1, 2, 3) })
  expect grown.plate.columns == 10
}

test "a seed always grows the same face, and another seed grows another" {
  recipe = recipe_for(["about [hour]"])
  expect grown_from(recipe).face.grid == grown_from(recipe).face.grid
  expect grown_from(recipe).face.grid != grown_from(Recipe { ..recipe, seed: 2 }).face.grid
}

test "a word can be as wide as the largest plate, and no wider" {
  expect grown_from(recipe_for(["z".repeat(40)])).plate.columns == 40
  expect grow(recipe_for(["z".repeat(41)])) is none
}

test "a household with every line and name that's allowed reads right all day" {
  set_time_limit(120s)
  var recipe = recipe_for(List.filled_by(60, minute => "{minute} past [hour]"), shape: :heart)
  recipe.wording.spans =
    List.filled_by(48, at => Span { from: at * 30, until: at * 30 + 20, saying: "[time] job{at}" })
  recipe.names = List.filled_by(12, at => Name("Grandchild {at}"))
  face = grown_from(recipe).face
  for minute in 0..1440 {
    hour = examples.english_hours[minute / 60 % 12].upper_ascii()
    job = if minute % 30 < 20 { " JOB{minute / 30}" } else { "" }
    expect read_aloud(face, minute) == "{minute % 60} PAST {hour}{job}"
  }
}

test "a few words in many clashing orders still fit, with only just ample room" {
  set_time_limit(120s)
  (shape, words_in_phrase, letters_in_word) = each((Shape.wide, 12, 4), (Shape.heart, 3, 16))
  var rng = random.new(1)
  words = ["a", "b", "c", "d", "e", "f", "g"].map(letter => letter.repeat(letters_in_word))
  sayings =
    List.filled_by(60, _ => List.filled_by(words_in_phrase, _ => words[rng.below(7)]).join(" "))
  recipe = recipe_for(sayings, shape: shape)
  claim has_ample_room(recipe)
  expect grow(recipe) is not none
}

test "thirty tunes that each end on the hour fit a wide plate" {
  set_time_limit(120s)
  var rng = random.new(1)
  notes = ["do", "re", "mi", "fa", "so", "la", "ti"]
  tunes = List.filled_by(30, _ => List.filled_by(17, _ => notes[rng.below(7)]).join(" "))
  recipe = recipe_for(tunes.map(tune => "{tune} [hour]"), shape: :wide)
  claim has_ample_room(recipe)
  face = grown_from(recipe).face
  for minute, tune in tunes {
    expect read_aloud(face, minute) == "{tune.upper_ascii()} TWELVE"
  }

  // No link in already_cut/ has its words listed by position, so this pins one face that does.
  expect codec.hex(sha256.sha256("{picture_of(face.grid)}\n{stencil.lighting_plan(face)}"))
    == "2c402afb447d07958c633478f55dbaafe3e37a3668c9c66d71212d78d9423871"
}

fn made_up_word(size: Int, edit rng: Rng) -> Text {
  List.filled_by(size, _ => "{Char(u8('a' + rng.below(26)))}").join("")
}

// The fewer words there are to go round, the more the phrases disagree about their order.
test "any household that uses up its ample room gets a face" {
  set_time_limit(120s)
  (word_size, name_count) = (each(1..=16), each(0, most_names))
  seed = u32(word_size + name_count)
  var rng = random.new(seed)
  names = List.filled_by(name_count, _ => Name(made_up_word(1 + rng.below(16), edit rng)))

  // The hours take 63 of the 450 cells, and their blank takes 6 of a phrase's 60 characters.
  room = 450 - 63 - names.sum(name => name.size + 1)
  longest = 54 / (word_size + 1)
  length = longest - rng.below(longest.ceil_div(2))
  words = List.filled_by(room / (length * (word_size + 1)), _ => made_up_word(word_size, edit rng))
  blank_at = [0, rng.below(length), length][rng.below(3)]
  sayings = List.filled_by(60, _ => {
    var parts = List.filled_by(length, _ => words[rng.below(words.size)])
    parts.insert(blank_at, "[hour]")
    parts.join(" ")
  })

  // These two shapes have the fewest cells.
  recipe = Recipe { ..recipe_for(sayings, shape: each(Shape.wide, :heart), seed: seed), names }
  claim has_ample_room(recipe)
  expect grow(recipe) is not none
}

// These overlap and contain each other in many ways.
type Token = a | an | on | no | one | anon | noon | neon

// A phrase has at most 60 characters, and the page says so when a household outgrows every plate.
type Tail = List<Token> where it.size <= 11
type Others = List<(Token, Tail)> where it.size <= 12

test "any small household gets a face that reads right" (
  first: Token,
  others: Others,
  shape: Shape,
  seed: u32,
) {
  set_time_limit(120s)
  sayings = [[first].list()].list() + others.map(((head, tail)) => [head].list() + tail)
  day = sayings.map(tokens => tokens.map(token => spelling.letters_of(token.name)))
  names = [spelling.letters_of("Anne")].list()
  (layout, _) = propose(day, names, shape, seed) else panic("it didn't fit")
  face = Face.of(layout, day, names) else panic("the layout was refused")
  for minute, phrase in day { expect read_aloud(face, minute) == spelling.text_of(phrase) }
}

// Words that overlap, long ones, other alphabets, punctuation and the blanks.
table Part | text: Str {
  a        | "a"
  tea      | "tea"
  eat      | "EAT!"
  teatime  | "teatime"
  one      | "one"
  gone     | "gone"
  clock    | "o'clock"
  compound | "twenty-five"
  longest  | "Kaffeeklatschung"
  accented | "café"
  doubled  | "Straße"
  russian  | "чай,"
  digits   | "4 & 20"
  hour     | "[hour]"
  joined   | "[hour]ish"
  next     | "[next]"
  time     | "[time]"
}

type Parts = List<Part> where 1 <= it.size <= 3

table Person  | text: Str {
  initial     | "J"
  short       | "Al"
  like_a_word | "Tea"
  accented    | "Zoë"
  spaced      | "Mary Jo"
  russian     | "Женя"
  longest     | "Wolfeschlegelste"
}

data Household {
  hourly: List<(MinutePast, Parts)>,
  spans: List<(Minute, Minute, Parts)>,
  renamed_hours: List<(u8, Person)>,
  names: List<Person>,
} where 1 <= hourly.size <= 8 and spans.size <= 8 and renamed_hours.size <= 3 and names.size <= 12

// The editor refuses [time] in an hourly phrase, and a span that ends as it starts.
fn Household.wording(self) -> Wording {
  var hour_names = examples.english_hours
  for (hour, person) in @renamed_hours { hour_names[hour % 12] = person.text }

  hourly = @hourly.map(((from, parts)) => {
    Hourly { from, saying: saying_of(parts).replace("[time]", "time") }
  })

  spans = @spans
    .filter(((from, until, _)) => from != until)
    .map(((from, until, parts)) => Span { from, until, saying: saying_of(parts) })
  Wording { hourly, spans, hour_names }
}

fn saying_of(parts: [Part]) -> Text { parts.map(part => part.text).join(" ") }

// Looks along each row and down each column, at the letters that no minute lights.
fn hides(face: Face, name: Str) -> Bool {
  var rows = face.grid.rows.map(cells => cells.map(cell => cell else " "))
  for run in Set.of(face.lit.flat_map(runs => runs)) {
    for at in 0..run.size { rows[run.row][run.column + at] = " " }
  }

  columns = List.filled_by(rows[0].size, column => rows.map(cells => cells[column]))
  (rows + columns).any(line => line.join("").contains(spelling.letters_of(name).join("")))
}

test "any household with special times, blanks and names gets a clock that's right all day" (
  household: Household,
  shape: Shape,
  seed: u32,
) {
  set_time_limit(120s)
  (wording, names) = (household.wording(), household.names.map(person => Name(person.text)))
  face = grown_from(Recipe { wording, shape, names, seed }).face
  day = day_of(wording)
  for minute, phrase in day {
    is_unchanged =
      minute > 0 and phrase == day[minute - 1] and face.lit[minute] == face.lit[minute - 1]
    expect is_unchanged or read_aloud(face, minute) == spelling.text_of(phrase)
  }

  expect day_wired_from(stencil.lighting_plan(face), face.grid) == day
  expect names.filter(name => not hides(face, name)) == []
}
