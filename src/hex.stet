// The board: a hexagon of 127 cells, in rows that are each offset by half a cell.

pub const columns = 25
pub const rows = 13
const middle_column = 12
const middle_row = 6

// A column is half a cell wide, so neighbors in a row are two columns apart, and every cell is
// drawn right under its column's letter. Both numbers count from 0, at the top left.
pub data Cell { column: Int, row: Int }
  where 0 <= column < columns and 0 <= row < rows and is_on_board(column, row)

fn is_on_board(column: Int, row: Int) -> Bool {
  require 0 <= column < columns and 0 <= row < rows

  (column + row) % 2 == 0
    and (column - middle_column).abs() + (row - middle_row).abs() <= middle_column
}

pub fn cell_at(column: Int, row: Int) -> Cell? {
  if 0 <= column < columns and 0 <= row < rows and is_on_board(column, row) {
    Cell { column, row }
  } else {
    none
  }
}

// In reading order.
pub const all_cells: List<Cell> = list_cells()

// Whatever is counted over `all_cells` is counted once for each cell of the board.
pub proof fn each_cell_is_listed_once(cell: Cell) { claim all_cells.count_of(cell) == 1 }

fn list_cells() -> List<Cell> {
  claim every cell: Cell { result.count_of(cell) == 1 }

  var cells = List<Cell>()
  for row in 0..rows {
    for column in 0..columns {
      invariant every cell: Cell {
        cells.count_of(cell) == Int(cell.row < row or (cell.row == row and cell.column < column))
      }

      if cell_at(column, row) is some(cell) { cells.push(cell) }
    }
  }

  cells
}

// Whether two cells share a side.
pub fn Cell.touches(self, other: Cell) -> Bool {
  across = (@column - other.column).abs()
  down = (@row - other.row).abs()
  (across == 2 and down == 0) or (across == 1 and down == 1)
}

// Whether a cell has a side on the edge of the board.
pub spec fn Cell.is_on_rim(self) -> Bool {
  @row == 0
    or @row == rows - 1
    or (@column - middle_column).abs() + (@row - middle_row).abs() == middle_column
}

// ## Names

pub fn column_letter(column: Int) -> Char {
  require 0 <= column < columns

  Char(u8(Int('a') + column))
}

// A cell's name is its column's letter and its row's number, as in "m7".
pub Cell is Shown {
  fn text(self) -> Text { "{column_letter(@column)}{@row + 1}" }
}

pub fn parse_cell(name: Str) -> Cell? { all_cells.first_where(cell => "{cell}" == name) }

// For names that are written in the program.
pub fn cells(names: Str) -> List<Cell> {
  names.words().map(name => parse_cell(name) else panic("there's no such cell"))
}
