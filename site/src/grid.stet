// How the cells lie in the dish. They're listed a row at a time, from the bottom left.

pub const columns = 24
pub const most_rows = 14
pub const cell_count = columns * most_rows

// The height of the dish's rim, in the sizes that cells use.
pub const rim_height = 14_000

// The rules are stated by rows and columns, apart from the arithmetic that the code uses, so that
// one slip can't change both.
spec fn row_of(index: Size) -> Int { index / columns }

spec fn column_of(index: Size) -> Int { index % columns }

// One cell is a single step from the other: up, down, left or right.
pub spec fn share_a_wall(a: Size, b: Size) -> Bool {
  (row_of(a) - row_of(b)).abs() + (column_of(a) - column_of(b)).abs() == 1
}

pub spec fn is_in_last_row(index: Size, count: Size) -> Bool {
  row_of(index) == count / columns - 1
}

pub fn are_neighbors(a: Size, b: Size) -> Bool {
  claim result == share_a_wall(a, b)

  (a - b).abs() == columns or ((a - b).abs() == 1 and a / columns == b / columns)
}

// Whether a cell is in the top row, when the dish holds `count` cells.
pub fn is_on_top(index: Size, count: Size) -> Bool {
  claim if index < count and count % columns == 0 { result == is_in_last_row(index, count) }

  index >= count - columns
}

expect are_neighbors(0, 1) and are_neighbors(25, 1)
expect not are_neighbors(23, 24) and not are_neighbors(0, 25) and not are_neighbors(3, 3)
expect is_on_top(24, 48) and not is_on_top(23, 48)
