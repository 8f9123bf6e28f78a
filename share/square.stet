// One square of a stage. A1 is the top left one, as the audience sees it.

pub const max_columns = 8
pub const max_rows = 6

pub type Column = Int where 0 <= it < max_columns
pub type Row = Int where 0 <= it < max_rows

pub data Square { column: Column, row: Row }

pub type Direction = up | left | down | right

table Direction.offset(self) -> (Int, Int) {
  :up    => (0, -1)
  :left  => (-1, 0)
  :down  => (0, 1)
  :right => (1, 0)
}

pub fn Square.name(self) -> Text { "{Char(u8('A') + u8(@column))}{@row + 1}" }

pub fn names_of(squares: [Square]) -> Text { squares.map(square => square.name()).join(", ") }

// Standing still counts as a step too.
pub fn Square.is_a_step_from(self, other: Square) -> Bool {
  claim result
    == ((@column == other.column and other.row - 1 <= @row <= other.row + 1)
      or (@row == other.row and other.column - 1 <= @column <= other.column + 1))

  (@column - other.column).abs() + (@row - other.row).abs() <= 1
}

// Returns none at the edge of the largest stage.
pub fn Square.toward(self, direction: Direction) -> Square? {
  (across, down) = direction.offset()
  Square { column: try Column.of(@column + across), row: try Row.of(@row + down) }
}

pub fn Square.neighbors(self) -> List<Square> {
  Direction.all.filter_map(direction => @toward(direction))
}
