// The holes to cut for a letter. The clock on the screen draws the same ones, so it needs no font.
import unicode
import ./drawing { Point }
import ./shapes { pitch }
import ./strokes { Stroke }

const pen_radius = 6.5
const scale = 0.48
pub const font_size = 72

// The outline of each hole, in the cell at this row and column. It's none for a letter that the
// stencil alphabet doesn't have.
pub fn holes(letter: Str, row: Int, column: Int) -> List<List<Point>>? {
  middle = center_of(row, column)
  (try strokes_of(letter)).map(stroke => {
    edge = drawing.outline(drawing.follow(stroke), pen_radius)
    edge.map(corner => corner.minus(drawing.point(0, 50)).times(scale).plus(middle))
  })
}

pub fn path(letter: Str, row: Int, column: Int) -> Text? {
  (try holes(letter, row, column)).map(hole => drawing.path_of(hole)).join("")
}

// What's drawn for a cell. A symbol may have come with its letter, or the marks that make a digit
// into a picture of a key, and a font would draw those in colors that never go dark.
pub fn bare(letter: Str) -> Text {
  var kept = ""
  for character in letter.chars {
    is_symbol = character != '&' and unicode.is_punctuation_or_symbol(character)
    if not is_symbol and character is not '\u{fe0f}' | '\u{20e3}' { kept.push_char(character) }
  }

  kept
}

// Where a letter that's set in a font stands, so that it lines up with the others.
pub fn foot_of(row: Int, column: Int) -> Point { center_of(row, column).plus(drawing.point(0, 26)) }

fn center_of(row: Int, column: Int) -> Point {
  drawing.point(column * pitch + pitch / 2, row * pitch + pitch / 2)
}

// Two accents on one letter would be drawn over each other, so at most one is allowed.
fn strokes_of(letter: Str) -> List<Stroke>? {
  var found = List<Stroke>(), parts = 0
  apart = unicode.nfd(bare(letter))
  for character in apart.chars {
    more = if parts == 0 { strokes.letter(character) } else { strokes.mark(character) }
    parts += 1
    if more.is_empty() or parts > 2 { return none }
    found.extend(more)
  }

  found
}
