// The hillside is a grid of square cells, numbered in rows from the top left. A cell is about as
// wide as a person is tall when sitting, and rows count downward.

pub const columns = 80
pub const rows = 50
pub const cell_count = columns * rows

pub type Cell = Int where 0 <= it < cell_count

// One value for each cell.
pub type Layer<T> = List<T> where it.size == cell_count

pub fn at(column: Int, row: Int) -> Cell? {
  if 0 <= column < columns and 0 <= row < rows { row * columns + column } else { none }
}

pub fn column_of(cell: Cell) -> Int { cell % columns }
pub fn row_of(cell: Cell) -> Int { cell / columns }

// The cell that is `right` columns and `down` rows away, unless that's off the grid.
pub fn beside(cell: Cell, right: Int, down: Int) -> Cell? {
  at(column_of(cell) + right, row_of(cell) + down)
}

// The cells that share a side with this one.
pub fn neighbors(cell: Cell) -> List<Cell> {
  claim every other: Cell { result.has(other) == touch(cell, other) }

  [(-1, 0), (1, 0), (0, -1), (0, 1)].filter_map(((right, down)) => beside(cell, right, down))
}

// Whether two cells share a side. Cells that only meet at a corner don't touch.
pub fn touch(a: Cell, b: Cell) -> Bool {
  claim result == ((column_of(a) - column_of(b)).abs() + (row_of(a) - row_of(b)).abs() == 1)

  gap = (a - b).abs()
  gap == columns or (gap == 1 and max(a, b) % columns != 0)
}

// Whether one cell is on or beside another.
pub fn is_near(a: Cell, b: Cell) -> Bool { a == b or touch(a, b) }

pub spec fn is_within(cell: Cell, left: Int, top: Int, width: Int, height: Int) -> Bool {
  left <= cell % columns < left + width and top <= cell / columns < top + height
}

// The cells of a rectangle, without any that are off the grid.
pub fn rectangle(left: Int, top: Int, width: Int, height: Int) -> List<Cell> {
  claim every cell: Cell {
    result.has(cell) == is_within(cell, left, top, width, height)
  }

  var cells = List<Cell>()
  for row in top..top + height {
    for column in left..left + width {
      invariant every cell: Cell {
        cells.has(cell)
          == (is_within(cell, left, top, width, row - top)
            or is_within(cell, left, row, column - left, 1))
      }

      if at(column, row) is some(cell) { cells.push(cell) }
    }
  }

  cells
}

expect neighbors(0) == [1, columns]
expect rectangle(columns - 1, -1, 2, 3) == [columns - 1, 2 * columns - 1]
