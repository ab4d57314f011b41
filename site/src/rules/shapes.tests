fn picture(plate: Plate) -> List<Text> {
  List.filled_by(plate.rows, row => {
    List
      .filled_by(plate.columns, column => if plate.has_cell(row, column) { "#" } else { "." })
      .join("")
  })
}

expect picture(Shape.square.plate(3)) == ["###", "###", "###"]
expect picture(Shape.wide.plate(7)) == ["#######", "#######", "#######", "#######"]
expect picture(Shape.tall.plate(2)) == ["##", "##", "##"]

test "a heart has two lobes and a point" {
  expect picture(Shape.heart.plate(11)).join("\n") == """
    ..##...##..
    .####.####.
    ###########
    ###########
    .#########.
    .#########.
    ..#######..
    ...#####...
    ....###....
    ...........
    """
}

test "a shape that has no chimney has the same cells on the left as on the right" {
  rows =
    picture(each(Shape.all.filter(shape => shape != :house)).plate(each(6, 9, 12, 13, 20, 31, 40)))
  expect rows.all(row => row.bytes == row.bytes.reversed())
}
