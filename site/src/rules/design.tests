import ./samples { grown_from }
import ./spelling
import ./wording { Hourly, Saying }

table Piece | text: Str {
  word      | "tea"
  space     | " "
  hour      | "[hour]"
  next      | "[next]"
  time      | "[time]"
  capital   | "[Hour]"
  open      | "["
  close     | "]"
  bare      | "next"
  wide      | "［time］"
}

type Pieces = List<Piece> where it.size <= 4
type Early = Int where 0 <= it < 4
type Typed = List<(Early, Pieces)> where 1 <= it.size <= 3

fn could_be_typed(hourly: [Hourly]) -> Bool {
  var wording = Example.hungry.wording()
  wording.hourly[0].from = 59
  for line in hourly {
    typed = lines.read_hourly("{line.from}", line.saying) catch _ { return false }
    wording = lines.with_line(wording, :added(typed)) catch _ { return false }
  }

  true
}

test "a link opens just if its hourly phrases could have been typed in" (typed: Typed) {
  var linked = first_design()
  linked.recipe.wording.hourly = typed.map(((from, pieces)) => Hourly {
    from,
    saying: Saying("a{pieces.map(piece => piece.text).join("")}"),
  })

  expect from_code(linked.code())
    == if could_be_typed(linked.recipe.wording.hourly) { some(linked) } else { none }
}

test "every example opens from its link" {
  var made = first_design()
  made.recipe.wording = each(Example.all).wording()
  expect from_code(made.code()) == made
}

// Letters, marks, joiners and what ends a word. Some of these make one cell together.
const signs: List<Text> = "F|4|&|ß|\u{fb06}|\u{301}|\u{fe0f}\u{20e3}|क|\u{94d}|ा|ᄀ|\u{1161}|ำ|\u{200d}|\u{ad}|\u{600}|'| |-|☕".split(
  '|'
)
  .list()
  .map(sign => Text(sign))

test "a kept face opens just if each cell has what the page would put in one" {
  set_time_limit(120s)
  var made = first_design()
  made.recipe.wording = Wording { ..Example.hungry.wording(), spans: [] }
  made.recipe.wording.hourly[0].saying = "tea"
  made.recipe.names = []
  face = grown_from(made.recipe).face
  spare_row = if face.is_lit(0, 0, 0) { 1 } else { 0 }
  first = each(signs)
  for second in [""] + signs {
    text = "{first}{second}"
    cells = spelling.letters_of(text)
    for cell in cells + [text] {
      var kept = Kept(face)
      kept.grid.rows[spare_row][0] = cell
      expect (cell, from_code(Design { ..made, kept }.code()) is not none)
        == (cell, cells.has(cell))
    }
  }
}
