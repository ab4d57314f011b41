import ./face { Grid, Layout, Run }
import ./shapes { Shape }

// It says "hi Ж" for 61 minutes, and then "it".
fn tiny() -> Grown {
  grid = Grid { rows: [["H", "I", "T"], [none, "Ж", none]] }
  hello: List<Run> = [Run { row: 0, column: 0, size: 2 }, Run { row: 1, column: 1, size: 1 }]
  var lit = List.filled(61, hello), day = List.filled(61, spelling.phrase_of("hi ж"))
  lit.push([Run { row: 0, column: 1, size: 2 }])
  day.push(spelling.phrase_of("it"))
  face = Face.of(Layout { grid, lit, hidden: [] }, day, []) else panic("it keeps the rules")

  // The plate narrows to a point, so that its second row has only the middle cell.
  corners = [(-70, -70), (370, -70), (370, 110), (150, 270), (-70, 110)]
  outline = corners.map(((x, y)) => drawing.point(x, y))
  Grown.of(face, Plate { ..Shape.wide.plate(3), outline }) else panic("it fills the plate")
}

expect plain_letters(tiny().face) == ["Ж"]

expect lighting_plan(tiny().face)
  == "from,phrase,letters\n00:00,HI Ж,R1L1-L2 R2L1-L1\n01:01,IT,R1L2-L3\n"

test "the stencil is the size that was asked for, and has each letter in its cell" {
  file = svg(tiny(), Options { width: 220 })
  expect file.contains(`width="220mm" height="170.0mm" viewBox="-70 -70 440 340"`)
  expect file.contains(`transform="translate(0 0) scale(1 1)" fill="#fff" stroke="none"`)
  for column, letter in ["H", "I", "T"] {
    expect file.lines()[3 + column] == "<path d=\"{lettering.path(letter, 0, column) else ""}\"/>"
  }

  expect file.lines()[6].starts_with(`<text x="150`) and file.lines()[6].ends_with(">Ж</text>")
  expect file.lines()[7..] == ["</g>", "</svg>"]
}

test "a mirrored outline is flipped about the middle of the plate" {
  file = svg(tiny(), Options { style: :cuts, is_mirrored: true })
  expect file.contains(`transform="translate(300 0) scale(-1 1)" fill="none" stroke="#f00"`)
}

test "an empty row under a roof isn't counted" {
  grid = Grid { rows: [[none, none], ["A", "B"]] }
  expect place_of(Run { row: 1, column: 1, size: 1 }, grid) == "R1L2-L2"
}
