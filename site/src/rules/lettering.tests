const alphabet = "ABCDEFGHIJKLMNOPQRSTUVWXYZ0123456789&"
const marks = "\u{300}\u{301}\u{302}\u{303}\u{304}\u{307}\u{308}\u{30a}\u{30c}\u{327}"

// Every letter that can be drawn, with and without each accent.
fn every_letter() -> List<Text> {
  var letters = List<Text>()
  for base in alphabet.chars {
    letters.push("{base}")
    for mark in marks.chars { letters.push("{base}{mark}") }
  }

  letters
}

fn holes_of(letter: Str) -> List<List<Point>> { holes(letter, 0, 0) else panic("it's missing") }

fn sides(hole: [Point]) -> List<(Point, Point)> {
  List.filled_by(hole.size, at => (hole[at], hole[(at + 1) % hole.size]))
}

fn straddles(line: (Point, Point), other: (Point, Point)) -> Bool {
  along = line.1.minus(line.0)
  (a, b) = (other.0.minus(line.0), other.1.minus(line.0))
  (along.x * a.y - along.y * a.x) * (along.x * b.y - along.y * b.x) < 0.0
}

fn distance(spot: Point, side: (Point, Point)) -> F64 {
  (along, out) = (side.1.minus(side.0), spot.minus(side.0))
  share = (along.x * out.x + along.y * out.y) / (along.x * along.x + along.y * along.y)
  gap = out.minus(along.times(share.clamp(0.0, 1.0)))
  gap.x.hypot(gap.y)
}

test "no cut crosses itself or another, so no part of a letter falls out" {
  for letter in every_letter() {
    cuts = holes_of(letter).flat_map(hole => sides(hole))
    crossed = cuts.any(a => cuts.any(b => straddles(a, b) and straddles(b, a)))
    expect (letter, crossed) == (letter, false)
  }
}

test "the bridge between two holes is at least three hundredths of a cell wide" {
  thin = every_letter().filter(letter => {
    all = holes_of(letter)
    all.any(
      a => all.any(b => a != b and sides(b).any(side => a.any(spot => distance(spot, side) < 3.0)))
    )
  })

  expect thin == []
}

test "every letter stays inside its cell" {
  corners = every_letter().flat_map(letter => holes_of(letter)).flat_map(hole => hole)
  expect corners.all(corner => 2.0 < corner.x < 98.0 and 2.0 < corner.y < 98.0)
}

expect holes(each("Ж", "時", "Ệ"), 0, 0) is none
