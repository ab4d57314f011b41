import ./samples { across, grid_of }

fn accepts(grid: Str, phrase: Str, take runs: List<Run>) -> Bool {
  layout = Layout { grid: grid_of(grid), lit: [runs], hidden: [] }
  Face.of(layout, [spelling.phrase_of(phrase)], []) is not none
}

test "words are parted by a letter, or by the end of a row" {
  expect accepts("TOXTEN", "to ten", [across(0, 0, 2), across(0, 3, 3)])
  expect accepts("XTO TEN", "to ten", [across(0, 1, 2), across(1, 0, 3)])
  expect not accepts("TOTEN", "to ten", [across(0, 0, 2), across(0, 2, 3)])
  expect not accepts("TO..TEN", "to ten", [across(0, 0, 2), across(0, 4, 3)])
}

test "words that are out of order, or share a letter, are refused" {
  expect not accepts("TENXTO", "to ten", [across(0, 4, 2), across(0, 0, 3)])
  expect not accepts("TEN TOX", "to ten", [across(1, 0, 2), across(0, 0, 3)])
  expect not accepts("TONE", "to one", [across(0, 0, 2), across(0, 1, 3)])
}

test "a wrong, missing, broken or upright word is refused, and so is a minute with no words" {
  expect not accepts("TAN", "ten", [across(0, 0, 3)])
  expect not accepts("TENT", "ten", [across(0, 0, 4)])
  expect not accepts("TOXTEN", "to ten", [across(0, 0, 2)])
  expect not accepts("XTE NXX", "ten", [across(0, 1, 3)])
  expect not accepts("T O", "to", [Run { row: 0, column: 0, size: 2, is_down: true }])
  expect not accepts("TEN", "", [])
}

test "words of different minutes may share letters, but a name may not" {
  day = [spelling.phrase_of("two"), spelling.phrase_of("one")].list()
  lit: List<List<Run>> = [[across(0, 0, 3)], [across(0, 2, 3)]]
  grid = grid_of("TWONEA XXXXDL")
  al = Layout { grid, lit, hidden: [Run { row: 0, column: 5, size: 2, is_down: true }] }
  ed = Layout { grid, lit, hidden: [Run { row: 0, column: 4, size: 2, is_down: true }] }
  expect Face.of(al, day, [["A", "L"]]) is not none
  expect Face.of(al, day, [["J", "O"]]) is none
  expect Face.of(ed, day, [["E", "D"]]) is none
}
