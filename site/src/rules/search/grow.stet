// Grows a clock from a household's words. The same recipe always grows the same clock.
//
// A face that isn't kept is saved only as its recipe, and people have cut such faces. So any change
// in this folder can rearrange a cut clock, down to the order in which random numbers are drawn.
// So can a change to what the search is given: the day's phrases (wording.stet), their letters
// (spelling.stet), a plate's cells (shapes.stet and drawing.stet) and numbering.stet.
// already_cut.tests pins some old faces.
import random { Rng }
import ../face { Face, Grid, Layout, Run, is_spare }
import ../grown { Grown, fills }
import ../numbering { is_numbering, numbers_for }
import ../recipe { Recipe }
import ../shapes { Plate, Shape, fewest_columns, most_columns }
import ../spelling { Letter, Phrase, Word }
import ./board { Board, Code, blocked }
import ./ordering { Order, picks_out }
import ./packing { Piece, Plan, agree, is_packing, is_place_for }

part proofs/grow

// How long the search keeps at one size. Each try costs the number of pieces times that of cells.
const effort = 60_000_000
const most_tries_per_piece = 300

// A plate, and the places on it of the words and then the names.
data Fit { plate: Plate, runs: List<Run> }

// Returns none if no way was found to fit the words on the largest plate.
pub fn grow(recipe: Recipe) -> Grown? {
  claim if result is some(grown) {
    grown.face.day == recipe.wording.day()
      and grown.face.names == recipe.names.map(name => spelling.letters_of(name))
      and is_plate_of(recipe.shape, grown.plate)
  }

  tested claim if has_ample_room(recipe) { result is not none }

  day = recipe.wording.day()
  names = recipe.names.map(name => spelling.letters_of(name))
  (layout, plate) = try propose(day, names, recipe.shape, recipe.seed)
  face = Face.of(layout, day, names) else panic("the search proposed a face that breaks the rules")
  Grown.of(face, plate) else panic("the search proposed a face that doesn't match its plate")
}

spec fn is_plate_of(shape: Shape, plate: Plate) -> Bool {
  opaque
  3 <= plate.columns <= 40 and identical(plate, shape.plate(plate.columns))
}

// With no search at all, a face could list every phrase's first word, then every second word, and
// so on. This says that such a list, with the names, would take about half of any largest plate.
spec fn has_ample_room(recipe: Recipe) -> Bool {
  day = recipe.wording.day()
  listed = Set.of(day.flat_map(phrase => List.filled_by(phrase.size, at => (at, phrase[at]))))
  sizes = listed.keys().map(((_, word)) => word.size)
    + recipe.names.map(name => spelling.letters_of(name).size)
  sizes.all(size => size <= 16) and sizes.sum(size => size + 1) <= 450
}

fn propose(day: [Phrase], names: [Word], shape: Shape, seed: u32) -> (Layout, Plate)? {
  require day.all(phrase => not phrase.is_empty() and phrase.all(word => not word.is_empty()))
  require names.all(name => not name.is_empty())

  // So neither of the checks in `grow` can fail.
  claim if result is some((layout, plate)) {
    layout.keeps_the_rules(day, names) and fills(layout.grid, plate) and is_plate_of(shape, plate)
  }

  var rng = random.new(seed)
  var phrases = Map<Phrase, Int>()
  numbers = numbers_for(day, edit phrases)

  // Any face that the first order finds may have been cut, so the second can't compete with it.
  shared = ordering.order(phrases.keys(), edit rng)
  if lay_out(shared, numbers, day, names, shape, edit rng) is some(found) { return found }
  lay_out(ordering.by_position(phrases.keys()), numbers, day, names, shape, edit rng)
}

// `numbers` says which of the order's phrases belongs to each minute.
fn lay_out(
  order: Order,
  numbers: [Int],
  day: [Phrase],
  names: [Word],
  shape: Shape,
  edit rng: Rng,
) -> (Layout, Plate)? {
  proved require day.all(
    phrase => not phrase.is_empty() and phrase.all(word => not word.is_empty())
  )
  proved require names.all(name => not name.is_empty())
  proved require says_the_day(order, numbers, day)
  claim if result is some((layout, plate)) {
    layout.keeps_the_rules(day, names) and fills(layout.grid, plate) and is_plate_of(shape, plate)
  }

  words = order.words + names
  pieces = pieces_of(order, words)
  Fit { plate, runs } = try smallest_fit(pieces, shape, edit rng)
  proof packing_can_be_written(order, words, pieces, runs, plate)
  layout = Layout {
    grid: write_out(words, runs, plate, edit rng),
    lit: numbers.map(number => order.phrases[number].map(word => runs[word])),
    hidden: runs[order.words.size..],
  }

  proof written_layout_keeps_the_rules(layout, day, names, order, numbers, runs, plate)
  (layout, plate)
}

// `words` has the order's own, and then the names.
fn pieces_of(order: Order, words: [Word]) -> List<Piece> {
  claim are_pieces_of(result, order, words)

  var alphabet = Map<Letter, Int>()
  var pieces = List<Piece>()
  for at, word in words {
    invariant is_numbering(alphabet) and pieces.size == at
    invariant every done in 0..at {
      stands_for(pieces[done], words[done], alphabet)
        and pieces[done].is_name == (done >= order.words.size)
    }

    codes = numbers_for(word, edit alphabet).map(number => Code(1 + number))
    pieces.push(Piece { codes, is_name: at >= order.words.size })
  }

  spec unlinked = pieces
  for phrase in order.phrases {
    for at in 1..phrase.size {
      invariant differ_only_in_links(pieces, unlinked) and are_linked(pieces, phrase, at)

      edit follows = pieces[phrase[at]].follows
      if not follows.has(phrase[at - 1]) { follows.push(phrase[at - 1]) }
    }
  }

  pieces
}

// Widens the plate until a short search fits everything, and then narrows it for as long as a full
// search still can.
fn smallest_fit(pieces: [Piece], shape: Shape, edit rng: Rng) -> Fit? {
  claim if result is some(fit) {
    is_plate_of(shape, fit.plate) and is_packed_on(fit.plate, fit.runs, pieces)
  }

  var plan = Plan(pieces, edit rng)
  var best: Fit? = none
  for columns in fewest_columns..=most_columns {
    best = fit_on(shape.plate(columns), pieces, effort / 100, edit plan, edit rng)
    if best is not none { break }
  }

  for columns in reverse fewest_columns..(best?.plate.columns else most_columns + 1) {
    best = fit_on(shape.plate(columns), pieces, effort, edit plan, edit rng) else break
  }

  best
}

fn fit_on(take plate: Plate, pieces: [Piece], work: Int, edit plan: Plan, edit rng: Rng) -> Fit? {
  proved require plan.suits(pieces)
  claim plan.suits(pieces)
  claim if result is some(fit) {
    identical(fit.plate, plate) and is_packed_on(plate, fit.runs, pieces)
  }

  if pieces.any(piece => piece.codes.size > max(plate.columns, plate.rows)) { return none }
  board = Board(plate)
  tries = min(work / (pieces.size * board.size()), most_tries_per_piece * pieces.size)
  runs = try plan.fit(pieces, board, tries, edit rng)
  Fit { plate, runs }
}

// Spare cells borrow their letters from the words, so that they blend in whatever the alphabet.
// They leave out the vowels, so that they seldom spell anything by chance.
fn write_out(words: [Word], runs: [Run], plate: Plate, edit rng: Rng) -> Grid {
  proved require can_be_written(words, runs, plate)
  claim is_shaped_like(result.rows, plate)
  claim every at in 0..runs.size { is_written(result.rows, runs[at], words[at], words[at].size) }

  spares = words.flat_map(word => word.filter(letter => not "AEIOUY&".contains(letter)))
  var rows = List.filled(plate.rows, List<Letter?>.filled(plate.columns, none))
  for row in 0..plate.rows {
    invariant is_filled_up_to(rows, plate, row, 0)

    for column in 0..plate.columns {
      invariant is_filled_up_to(rows, plate, row, column)

      if plate.has_cell(row, column) { rows[row][column] = rng.choice(spares) else "X" }
    }
  }

  for piece, run in runs {
    invariant is_shaped_like(rows, plate)
    invariant every done in 0..piece { is_written(rows, runs[done], words[done], words[done].size) }

    for at, letter in words[piece] {
      invariant is_shaped_like(rows, plate) and is_written(rows, run, words[piece], at)
      invariant every done in 0..piece {
        is_written(rows, runs[done], words[done], words[done].size)
      }

      (down, across) = if run.is_down { (at, 0) } else { (0, at) }
      prove run.covers(run.row + down, run.column + across)
        and run.place_of(run.row + down, run.column + across) == at
      rows[run.row + down][run.column + across] = letter
    }
  }

  Grid { rows }
}
