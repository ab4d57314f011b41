import ./face { Grid, Layout }
import ./spelling

test "a small face is counted as it is by hand" {
  grid = Grid { rows: [["A", "T", "X", "J", "O"], ["T", "W", "O", "N", "E"], [none, "Z", none]] }
  at = Run { row: 0, column: 0, size: 2 }
  (two, one) = (Run { row: 1, column: 0, size: 3 }, Run { row: 1, column: 2, size: 3 })
  layout = Layout {
    grid,
    lit: [[at, one], [at, two], [at, one]],
    hidden: [Run { row: 0, column: 3, size: 2 }],
  }

  day = ["at one", "at two", "at one"].map(saying => spelling.phrase_of(saying))
  face = Face.of(layout, day, [["J", "O"]]) else panic("it keeps the rules")
  expect Survey(face)
    == Survey { phrase_count: 2, written_out: 10, reused: 8, overlapped: 7, in_names: 2, total: 11 }
  expect Survey(face).spare() == 2
  expect words(face).map(word => "{word.text} {word.phrase_count}") == ["AT 2", "TWO 1", "ONE 1"]
}
