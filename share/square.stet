// The squares of a grid. Column 0 is on the left, and row 0 is at the top.

pub const largest_side = 11

pub type Line = Int where 0 <= it < largest_side, "That square isn't on the grid."

pub data Square { column: Line, row: Line }

pub fn Square.new(column: Line, row: Line) -> Square { Square { column, row } }

// How many steps it takes to get to `other`.
pub fn Square.distance(self, other: Square) -> Int {
  (@column - other.column).abs() + (@row - other.row).abs()
}

pub fn column_letter(column: Line) -> Text { "{Char(u8('A' + column))}" }

// A name such as "C4".
pub fn Square.label(self) -> Text { "{column_letter(@column)}{@row + 1}" }

pub table Direction | columns: Int | rows: Int {
  up                | 0            | -1
  right             | 1            | 0
  down              | 0            | 1
  left              | -1           | 0
}

// This is none past the edge of the largest grid.
pub fn Square.toward(self, direction: Direction) -> Square? {
  Square(try Line.of(@column + direction.columns), try Line.of(@row + direction.rows))
}
