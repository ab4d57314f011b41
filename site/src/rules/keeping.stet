// A face that has been kept. It's saved letter by letter, so it doesn't depend on the search.
import json { Json }
import ./entries { Refusal }
import ./face { Face, Grid, Layout, Run }
import ./grown { Grown }
import ./numbering
import ./recipe { Recipe }
import ./relighting
import ./shapes { Shape, fewest_columns, most_columns }
import ./spelling { Word }
import ./wording { Name, clock_time, minutes_in_day }

pub data Kept {
  grid: Grid,
  hidden: List<Run>,
  // Each place where a word was lit.
  words: List<Run>,
  // Each phrase that was said, as positions in `words`, which keeps a link short.
  phrases: List<List<Int>>,
} where phrases.size <= minutes_in_day

pub Kept is Json

pub fn Kept.new(face: Face) -> Kept {
  claim result.grid == face.grid and result.hidden == face.hidden

  var words = Map<Run, Int>()
  var phrases = List<List<Int>>()
  for runs in Set.of(face.lit) { phrases.push(numbering.numbers_for(runs, edit words)) }

  Kept { grid: face.grid, hidden: face.hidden, words: words.keys(), phrases }
}

// The kept letters, lit with the recipe's phrases. Fails with a Refusal if they can't say those.
pub fn Kept.clock(self, recipe: Recipe) -> Grown {
  claim if succeeds {
    result.face.grid == @grid
      and result.face.hidden == @hidden
      and identical(result.plate, recipe.shape.plate(@grid.rows[0].size))
      and result.face.day == recipe.wording.day()
      and result.face.names == recipe.names.map(name => spelling.letters_of(name))
  }

  // So a face that says one wording accepts any other for which its letters could be lit.
  claim if succeeds { @is_sound(recipe.shape, recipe.names) }
  claim every other: Face {
    if other.grid == @grid and other.hidden == @hidden and other.day == recipe.wording.day() {
      succeeds == @is_sound(recipe.shape, recipe.names)
    }
  }

  damaged = Refusal { message: "The kept face is damaged." }
  cut = @as_cut(recipe.names.map(name => spelling.letters_of(name))) else fail damaged
  face = relighting.relight(cut, recipe.wording.day()) catch gap {
    refusal = "At {clock_time(gap.minute)} this face can't say {spelling.text_of(gap.phrase)}."
    fail Refusal { message: "{refusal} There's no place for {gap.word.join("")}." }
  }

  columns = @grid.rows.first()?.size else 0
  if not fewest_columns <= columns <= most_columns { fail damaged }
  Grown.of(face, recipe.shape.plate(columns)) else fail damaged
}

// Nothing is wrong with the face itself, whatever it's asked to say.
spec fn Kept.is_sound(self, shape: Shape, names: [Name]) -> Bool {
  cut = @as_cut(names.map(name => spelling.letters_of(name))) else return false
  columns = @grid.rows.first()?.size else 0
  fewest_columns <= columns <= most_columns and Grown.of(cut, shape.plate(columns)) is not none
}

// The face with the phrases that it said when it was kept. A link can hold anything, so this is
// none if that breaks the rules.
fn Kept.as_cut(self, take names: List<Word>) -> Face? {
  claim if result is some(cut) {
    cut.grid == @grid and cut.hidden == @hidden and cut.names == names
  }

  cells = @grid.rows.flat_map(row => row.filter_map(cell => cell))
  if not cells.all(letter => spelling.is_one_letter(letter)) { return none }
  if not @phrases.all(phrase => phrase.all(word => 0 <= word < @words.size)) { return none }
  lit = @phrases.map(phrase => phrase.map(word => @words[word]))
  day = lit.map(runs => runs.map(run => letters_across(@grid, run)))
  Face.of(Layout { grid: @grid, lit, hidden: @hidden }, day, names)
}

fn letters_across(grid: Grid, run: Run) -> Word {
  var word = Word()
  for column in Int(run.column)..run.right() {
    word.push(grid.letter_at(run.row, column) else break)
  }

  word
}
