// Reads a square's name, such as "B3".
pub fn at(name: Str) -> Square {
  Square { column: Int(name[0] - 'A'), row: Int(name[1] - '1') }
}

// Reads names such as "A1 B1 B2".
pub fn squares(names: Str) -> List<Square> { names.words().list().map(name => at(name)) }

test "a square is named by its column's letter and its row's number" {
  expect names_of([Square { column: 0, row: 0 }, Square { column: 7, row: 5 }]) == "A1, H6"
}

test "a square has four neighbors, or two in a corner" {
  expect at("C2").neighbors() == squares("C1 B2 C3 D2")
  expect at("A1").neighbors() == squares("A2 B1")
  expect at("H6").neighbors() == squares("H5 G6")
}
