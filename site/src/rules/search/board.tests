import ../shapes { Shape }

test "another word's letter will do as the dark one between two words" {
  var board = Board(Shape.square.plate(5))
  expect board.write_word([1, 2, 3], 0) == 0
  expect board.write_word([1, 2], 0) == 0
  expect board.start_after(2) == 3
}

test "the notch of a heart won't do as the dark letter between two words" {
  // Its top row is ..##...##..
  expect Board(Shape.heart.plate(11)).start_after(4) == 8
}
