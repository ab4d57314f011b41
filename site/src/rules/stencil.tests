import ./by_hand { day_of, day_wired_from }
import ./examples { Example }
import ./face { Grid, Layout, Run }
import ./recipe { Recipe }
import ./samples { all_in, grown_from }
import ./shapes { Shape }
import ./wording { Span, Wording }

// It says "hi Ж" for 61 minutes, and then "it".
fn tiny() -> Grown {
  grid = Grid { rows: [["H", "I", "T"], [none, "Ж", none]] }
  hello: List<Run> = [Run { row: 0, column: 0, size: 2 }, Run { row: 1, column: 1, size: 1 }]
  var lit = List.filled(61, hello), day = List.filled(61, spelling.phrase_of("hi ж"))
  lit.push([Run { row: 0, column: 1, size: 2 }])
  day.push(spelling.phrase_of("it"))
  face = Face.of(Layout { grid, lit, hidden: [] }, day, []) else panic("it keeps the rules")

  // The plate narrows to a point, so that its second row has only the middle cell.
  corners = [(-70, -70), (370, -70), (370, 110), (150, 270), (-70, 110)]
  outline = corners.map(((x, y)) => drawing.point(x, y))
  Grown.of(face, Plate { ..Shape.wide.plate(3), outline }) else panic("it fills the plate")
}

expect plain_letters(tiny().face) == ["Ж"]

expect lighting_plan(tiny().face)
  == "from,phrase,letters\n00:00,HI Ж,R1L1-L2 R2L1-L1\n01:01,IT,R1L2-L3\n"

test "the stencil is the size that was asked for, and has each letter in its cell" {
  file = svg(tiny(), Options { width: 220 })
  expect file.contains(`width="220mm" height="170.0mm" viewBox="-70 -70 440 340"`)
  expect file.contains(`transform="translate(0 0) scale(1 1)" fill="#fff" stroke="none"`)
  for column, letter in ["H", "I", "T"] {
    expect file.lines()[3 + column] == "<path d=\"{lettering.path(letter, 0, column) else ""}\"/>"
  }

  expect file.lines()[6].starts_with(`<text x="150`) and file.lines()[6].ends_with(">Ж</text>")
  expect file.lines()[7..] == ["</g>", "</svg>"]
}

test "a mirrored outline is flipped about the middle of the plate" {
  file = svg(tiny(), Options { style: :cuts, is_mirrored: true })
  expect file.contains(`transform="translate(300 0) scale(-1 1)" fill="none" stroke="#f00"`)
}

test "an empty row under a roof isn't counted" {
  grid = Grid { rows: [[none, none], ["A", "B"]] }
  expect place_of(Run { row: 1, column: 1, size: 1 }, grid) == "R1L2-L2"
}

test "newly lit letters are listed once each, in reading order, and counted as in the plan" {
  grid = Grid { rows: [[none, none, none, none], ["A", none, "B", "C"], [none, "D", "E", "F"]] }
  (bc, de) = (Run { row: 1, column: 2, size: 2 }, Run { row: 2, column: 1, size: 2 })
  (c, def) = (Run { row: 1, column: 3, size: 1 }, Run { ..de, size: 3 })
  day = ["def", "bc de", "c"].map(saying => spelling.phrase_of(saying))
  face = Face.of(Layout { grid, lit: [[def], [bc, de], [c]], hidden: [] }, day, [])
    else panic("it keeps the rules")
  expect newly_lit(face, [Run { row: 2, column: 2, size: 1 }]) == ["R1L2", "R1L3", "R2L1", "R2L3"]
  expect newly_lit(face, [def, bc]) == []
}

fn face_of(take wording: Wording, shape: Shape) -> Face {
  grown_from(Recipe { wording, shape, names: ["Zoë", "Al"], seed: 7 }).face
}

test "every example, wired from its plan, says the right thing all day in every shape" {
  set_time_limit(120s)
  wording = each(Example.all).wording()
  face = face_of(wording, each(Shape.all))
  expect day_wired_from(lighting_plan(face), face.grid) == day_of(wording)
}

test "the faces that are wired from their plans have a word past a notch, and an empty top row" {
  set_time_limit(120s)
  heart = face_of(Example.teatime.wording(), :heart)
  expect heart.lit.flat_map(runs => runs).any(run => {
    before = heart.grid.rows[run.row][..run.column]
    before.map(cell => if cell is none { "." } else { "#" }).join("").contains("#.")
  })

  expect face_of(Example.teatime.wording(), :house).grid.rows[0].all(cell => cell is none)
}

// Each of these letters joins the character before it, and shares its cell.
test "a cell with a comma or a quote in it doesn't break the plan's columns" {
  set_time_limit(120s)
  spans: List<Span> = [Span { from: 60, until: 90, saying: each("tea,ำ now", "\"ﾞ tea") }]
  wording = Wording { ..Example.vague.wording(), spans }
  face = face_of(wording, :square)
  expect day_wired_from(lighting_plan(face), face.grid) == day_of(wording)
}

// A picture keeps its own colors, so it can't be lit or darkened, and it can't be cut out.
test "no emoji, by itself or beside a letter, is drawn as a picture" {
  set_time_limit(120s)

  // The two at the end turn the character before them into a picture.
  pictures = Set.of(all_in("Emoji_Presentation") + ["\u{fe0f}", "\u{20e3}"])

  // The Malayalam letter shares its cell with whatever comes after it.
  (before, after) = (each("", "ж", "ж\u{200d}", "\u{d4e}"), each("", "\u{fe0f}", "\u{20e3}"))
  for emoji in all_in("Emoji") {
    for letter in spelling.letters_of("{before}{emoji}{after}") {
      drawn = cutout(letter, 0, 0).text()
      expect (letter, drawn.chars.any(c => pictures.has("{c}"))) == (letter, false)
      expect not drawn.contains("></text>")
    }
  }
}
