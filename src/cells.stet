// Places on a picture, in the terminal's cells from the top left. They may be off the picture.
pub data Cell { column: Int, row: Int }

pub fn Cell.new(column: Int, row: Int) -> Cell { Cell { column, row } }

// Some neighboring cells of one row.
pub data Strip { left: Int, row: Int, width: Int }

pub fn Strip.of(cell: Cell) -> Strip { Strip { left: cell.column, row: cell.row, width: 1 } }

// The cells that this text takes when it's centered on `middle`.
pub fn Strip.centered(middle: Cell, text: Str) -> Strip {
  width = text.char_count()
  Strip { left: middle.column - width / 2, row: middle.row, width }
}

expect Strip.centered(Cell(5, 2), "4.6") == Strip { left: 4, row: 2, width: 3 }
expect Strip.centered(Cell(5, 2), "0°") == Strip { left: 4, row: 2, width: 2 }

pub fn Strip.first(self) -> Cell { Cell(@left, @row) }

// The column of its last cell.
pub fn Strip.right(self) -> Int { @left + @width - 1 }

pub fn Strip.overlaps(self, other: Strip) -> Bool {
  @row == other.row and @left <= other.right() and other.left <= @right()
}

pub fn Strip.with_gaps(self) -> Strip { Strip { ..self, left: @left - 1, width: @width + 2 } }

test "strips that are side by side overlap only once one has its gaps" {
  (mark, next) = (Strip { left: 4, row: 2, width: 3 }, Strip.of(Cell(each(3, 7), 2)))
  expect not mark.overlaps(next) and mark.with_gaps().overlaps(next)
  expect not mark.with_gaps().overlaps(Strip { ..next, row: 3 })
}
