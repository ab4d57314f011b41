// A clock is saved and shared as its recipe, and people have cut and wired the faces that grew from
// those. Each file in already_cut/ has a link from the first version of the page, the face that it
// showed, and the SHA-256 of its lighting plan. If a test here fails, then someone's link no longer
// matches their clock, so mend the code and leave the files as they are.
import codec
import sha256
import test_tabs { BrowserTab, becomes_true, css, open_blank_tab }
import ./helpers { drawn, let_it_grow, open_at }
import ./rules/design
import ./rules/samples { grown_from, picture_of }
import ./rules/shapes { Shape }
import ./rules/stencil

const files = embed "already_cut/"

// In a picture, a dot is a cell that the shape leaves out.
data CutClock { link: Text, picture: Text, plan_digest: Text }

fn cut_clock(shape: Shape) -> CutClock {
  file = files.first_where(((name, _)) => name == "{shape.name}.txt") else panic("it has no file")
  text = file.1.utf8_lossy()
  [link, picture, plan_digest] =
    text.trim().split_text("\n\n").list() else panic("it has three parts")
  CutClock { link, picture, plan_digest }
}

// Writes the letters that the page shows on a blank picture of the same size.
fn picture_on(tab: BrowserTab, like: Str) -> Text {
  var rows = like.lines().map(row => List<Text>.filled(row.char_count(), "."))
  for cell in drawn(tab, ".face", ".cell") { rows[cell.row][cell.column] = cell.letter }

  rows.map(row => row.join("")).join("\n")
}

test "in each shape, an old link grows the same letters and lights them at the same times" {
  set_time_limit(120s)
  clock = cut_clock(each(Shape.all))
  shared = design.from_code(clock.link.cut('=').1 else "") else panic("the link can't be read")
  grown = grown_from(shared.recipe)
  expect picture_of(grown.face.grid) == clock.picture
  expect codec.hex(sha256.sha256(stencil.lighting_plan(grown.face))) == clock.plan_digest
}

// The page runs as JavaScript, and the test above doesn't.
test "an old link opens the same face on the page, in the same color" with test_tabs {
  set_time_limit(120s)
  (shape, color) = each(
    (Shape.square, "ink"),
    (Shape.wide, "paper"),
    (Shape.tall, "forest"),
    (Shape.round, "ocean"),
    (Shape.heart, "berry"),
    (Shape.house, "paper"),
  )
  clock = cut_clock(shape)
  tab = open_at(9, 0, address: clock.link)
  expect becomes_true(20s, () => tab.count(css(".face.finish-{color}")) == 1)
  expect picture_on(tab, clock.picture) == clock.picture
}

test "a design that the first version saved grows the same face" with test_tabs {
  set_time_limit(120s)
  clock = cut_clock(:house)

  // What it saved is the JSON that's in the link.
  saved = codec.from_base64(clock.link.cut('=').1 else "") else panic("it's base64")
  tab = open_blank_tab()
  tab.store(:local, "design", saved.utf8_lossy())
  tab.visit("/")
  let_it_grow(tab)
  expect picture_on(tab, clock.picture) == clock.picture
}

// The links above only meet a few sizes, and one cell more or less on any plate changes the search.
test "every plate has the cells that it had in the first version" {
  set_time_limit(120s)
  plates = Shape.all.flat_map(shape => List.filled_by(38, at => shape.plate(at + 3)))
  pictures = plates.map(plate => {
    rows = List.filled_by(plate.rows, row => {
      List.filled_by(plate.columns, column => if plate.has_cell(row, column) { "#" } else { "." })
    })

    rows.map(row => row.join("")).join("\n")
  })

  expect codec.hex(sha256.sha256(pictures.join("\n\n")))
    == "e3da0290a12e55cbfba0469c95d0fca8d28327707ec035dacabd970b1097fcc4"
}
