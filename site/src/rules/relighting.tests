import random { Rng }
import ./face { Grid }
import ./samples { across, grid_of }
import ./spelling { Letter }

// `said` has each phrase's places.
fn cut_face(picture: Str, take said: List<List<Run>>, take hidden: List<Run> = []) -> Face {
  face_on(grid_of(picture), said, hidden)
}

fn face_on(take grid: Grid, take lit: List<List<Run>>, take hidden: List<Run>) -> Face {
  day = lit.map(runs => runs.map(run => letters_in(grid, run)))
  names = hidden.map(run => letters_in(grid, run))
  Face.of(Layout { grid, lit, hidden }, day, names) else panic("it keeps the rules")
}

fn cells_of(run: Run) -> List<(Int, Int)> {
  (row, column) = (Int(run.row), Int(run.column))
  List.filled_by(run.size, at => if run.is_down { (row + at, column) } else { (row, column + at) })
}

fn letters_in(grid: Grid, run: Run) -> Word {
  cells_of(run).map(((row, column)) => grid.rows[row][column] else ".")
}

// Where each word starts, or else the word that has no place.
fn starts(cut: Face, saying: Str) -> Text {
  face = relight(cut, [spelling.phrase_of(saying)]) catch gap { return "no {gap.word.join("")}" }
  face.lit[0].map(run => "{run.row},{run.column}").join(" ")
}

test "a phrase keeps its old letters, or else its words' old places, or else goes anywhere" {
  (go, early_one, late_one) = (across(0, 0, 2), across(1, 0, 3), across(2, 0, 3))
  cut = cut_face("GOXONE ONEXXX ONETEA", [[go, late_one], [early_one]])
  expect starts(cut, "go one") == "0,0 2,0"
  expect starts(cut, "one one") == "1,0 2,0"
  expect starts(cut, "go one one") == "0,0 1,0 2,0"

  // One word that has no old place frees all of them.
  expect starts(cut, "one tea") == "0,3 2,3"
  expect starts(cut, "one one one") == "0,3 1,0 2,0"
  expect starts(cut, "one one one one") == "no ONE"
}

test "a word doesn't cross a notch or a name, and a notch doesn't part two words" {
  name = Run { row: 1, column: 3, size: 2, is_down: true }
  cut = cut_face("TO..BE ATEAXX XXXLXX", [[across(0, 0, 2)]], hidden: [name])
  expect starts(cut, "tobe") == "no TOBE"
  expect starts(cut, "to be") == "no BE"
  expect starts(cut, "t be") == "0,0 0,4"
  expect starts(cut, "tea") == "no TEA"
  expect starts(cut, "ate x") == "1,0 1,4"
  expect starts(cut, "a".repeat(300)) == "no {"A".repeat(300)}"
}

test "a refusal has the first minute, and the first word that can't be lit in any way" {
  cut = cut_face("ONEXTO ONEXXX", [[across(1, 0, 3)], [across(0, 4, 2)]])
  day = ["one", "one", "one to tea to", "tea"].map(saying => spelling.phrase_of(saying))
  expect relight(cut, day) fails NoPlace { minute: 2, word: ["T", "E", "A"], .. }
}

// The slow model tries every way to light a phrase, and lists them in reading order.
fn every_way(grid: Grid, hidden: [Run], phrase: [Word]) -> List<List<Run>> {
  dark = hidden.flat_map(name => cells_of(name))
  var ways: List<List<Run>> = [[]]
  for word in phrase {
    var places = List<Run>()
    for row, cells in grid.rows {
      for column in 0..=cells.size - word.size {
        run = across(row, column, word.size)
        if letters_in(grid, run) == word and not cells_of(run).any(cell => dark.has(cell)) {
          places.push(run)
        }
      }
    }

    ways = ways.flat_map(way => {
      places.filter(run => way.all(left => is_parted(grid, left, run))).map(run => way + [run])
    })
  }

  ways
}

fn is_parted(grid: Grid, left: Run, right: Run) -> Bool {
  end = left.column + left.size
  if left.row != right.row or end > right.column { return left.row < right.row }
  grid.rows[left.row][end..right.column].any(cell => cell is not none)
}

fn way_by_hand(cut: Face, phrase: Phrase) -> List<Run>? {
  ways = every_way(cut.grid, cut.hidden, phrase)
  ways.first_where(way => cut.lit.has(way))
    else ways.first_where(way => way.all(run => cut.lit.any(runs => runs.has(run))))
    else ways.first()
}

// With two letters, most words have several places.
fn drawn_phrase(edit rng: Rng) -> Phrase {
  List.filled_by(1 + rng.below(4), _ => {
    List.filled_by(1 + rng.below(3), _ => Letter(["A", "B"][rng.below(2)]))
  })
}

fn drawn_face(edit rng: Rng) -> Face {
  rows = List.filled_by(3, _ => List.filled_by(7, _ => "{Char("AAABBB."[rng.below(7)])}").join(""))
  grid = grid_of(rows.join(" "))
  name = Run { ..across(rng.below(2), rng.below(6), 2), is_down: rng.below(2) == 0 }
  hidden = [name].filter(run => not letters_in(grid, run).has("."))
  var said = Map<Phrase, List<Run>>()
  for _ in 0..12 {
    phrase = drawn_phrase(edit rng)
    said[phrase] = rng.choice(every_way(grid, hidden, phrase)) else continue
  }

  face_on(grid, said.values(), hidden)
}

test "any phrase on any face is lit, or refused, as it is by trying every way" (seed: u32) {
  var rng = random.new(seed)
  cut = drawn_face(edit rng)
  for phrase in cut.day + List.filled_by(20, _ => drawn_phrase(edit rng)) {
    if way_by_hand(cut, phrase) is some(way) {
      expect relight(cut, cut.day + [phrase, phrase]).lit == cut.lit + [way, way]
      continue
    }

    var at = 0
    while not every_way(cut.grid, cut.hidden, phrase[..at + 1]).is_empty() { at += 1 }

    refusal = NoPlace { minute: cut.day.size, phrase, word: phrase[at] }
    _ = relight(cut, cut.day + [phrase]) catch gap {
      expect gap == refusal
      continue
    }

    panic("it was accepted")
  }
}
