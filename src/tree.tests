expect twigs.all(row => row.size == columns)

test "a square's name reads back as that square" (square: Square) {
  expect Square.parse("{square}") == square
}

test "a name that's off the grid isn't a square" {
  expect Square.parse("t36") == Square { row: 19, column: 35 }
  expect Square.parse(each("", "a", "a0", "a37", "u1", "a-1", "1a", "é1", "a99999999999999999999"))
    is none
}

test "a step can be retraced" (square: Square, direction: Direction) {
  next = square.next(direction) else return
  expect square.distance(next) == 1
  expect next.direction_to(square) == direction.opposite()
}
