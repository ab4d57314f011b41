import random
import ./by_hand { day_of, day_wired_from }
import ./design { Design, first_design }
import ./examples { Example }
import ./samples { grown_from }
import ./stencil { Options }
import ./wording { Hourly, Span }

test "a face that's kept and saved has the same stencil and plan, in any shape and with new times" {
  set_time_limit(120s)
  wording = each(Example.vague, :german).wording()
  var recipe = Recipe { wording, shape: each(Shape.all), names: ["Zoë", "Al"], seed: 7 }
  grown = grown_from(recipe)
  kept = json.decode<Kept>(json.encode(Kept(grown.face)))
  expect kept.clock(recipe) == grown
  for edit span in recipe.wording.spans { span.until += 7 }

  recipe.wording.spans.push(Span { from: 0, until: 5, saying: "l" })
  recipe.wording.spans.push(Span { from: 1, until: 3, saying: "e e e" })
  moved = kept.clock(recipe)
  expect stencil.svg(moved, Options {}) == stencil.svg(grown, Options {})
  expect day_wired_from(stencil.lighting_plan(moved.face), grown.face.grid)
    == day_of(recipe.wording)
}

// Each of these words has many places, so a phrase's own are seldom the first that would do.
test "a household with every line and name that's allowed keeps the letters of each phrase" {
  set_time_limit(120s)
  var rng = random.new(1)
  tunes =
    List.filled_by(60, _ => List.filled_by(6, _ => ["do", "re", "mi"][rng.below(3)]).join(" "))
  var recipe = first_design().recipe
  recipe.names = List.filled_by(12, at => Name("Grandchild {at}"))
  recipe.wording.hourly =
    List.filled_by(60, at => Hourly { from: at, saying: "{tunes[at]} [hour]" })
  recipe.wording.spans =
    List.filled_by(48, at => Span { from: at * 30, until: at * 30 + 20, saying: "[time] job{at}" })
  grown = grown_from(recipe)
  shared = design.from_code(Design { recipe, finish: :ink, kept: Kept(grown.face) }.code())
  kept = shared?.kept else panic("the link has a kept face")
  expect kept.clock(recipe) == grown
}

// Some of these cells hold a mark, a comma or a quote along with their letter.
test "a face can be kept whatever its letters are" {
  var recipe = first_design().recipe
  recipe.wording.spans = []
  recipe.wording.hourly = [
    Hourly { from: 0, saying: each("tea,ำ now", "\"ﾞ tea", "6\u{fe0f}\u{20e3} & ǰ", "שרה ½ ß") },
  ]
  grown = grown_from(recipe)
  expect json.decode<Kept>(json.encode(Kept(grown.face))).clock(recipe) == grown
}

test "a kept face that breaks the rules has no clock" {
  recipe = Recipe { wording: Example.vague.wording(), shape: :heart, names: ["Al"], seed: 7 }
  face = grown_from(recipe).face
  var kept = Kept(face), other = recipe
  match each(0..12) {
    0 => kept.grid.rows = []
    1 => kept.grid.rows.push(copy kept.grid.rows[3])
    2 => kept.grid.rows[0][0] = "X"
    3 => for edit row in kept.grid.rows { row.grow_by(40, none) }
    4 => for row, cells in face.grid.rows {
      for column, cell in cells {
        is_used = kept.words.any(run => run.covers(row, column)) or face.is_in_name(row, column)
        if cell is not none and not is_used { kept.grid.rows[row][column] = "" }
      }
    }
    5 => kept.hidden = []
    6 => kept.words[0] = kept.hidden[0]
    7 => kept.words[0].column = 255
    8 => kept.phrases[0][0] = each(-1, kept.words.size)
    9 => kept.phrases[0].reverse()
    10 => other.shape = :round
    else => other.names = ["Jo"]
  }

  expect kept.clock(other) fails Refusal { message: "The kept face is damaged." }
}
