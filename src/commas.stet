// Doubts a figure that may have been split at its comma, as an unquoted 11,710 is in a CSV sheet.
// Under a spare column, such a row doesn't have too many cells, and would be read as 11.
import ./amount { Amount, Thousandths }
import ./conventions { Conventions }
import ./figures
import ./sheet { Column, Row, Sheet }
import ./unreadable { unreadable }

// Who wrote the sheet. The advice is for the hydrologist, who can only ask an operator to mend one.
pub table Author | advice: Str {
  operator       | "ask for it in quotes"
  hydrologist    | "put it in quotes"
}

// Without the limit, a small reservoir's wettest days would be refused, as in 850,120.
pub fn check_storage(
  cells: Sheet,
  row: Row,
  column: Column,
  conventions: Conventions,
  author: Author,
) {
  limit = Thousandths.units(2 * conventions.highest_target.units)
  check(cells, row, column, conventions.unit, limit, author)
}

// Without the limit, a small reservoir's lower and upper bands would be refused, as in 800,990.
pub fn check_lower_band(cells: Sheet, row: Row, column: Column, unit: Str, target: Amount) {
  check(cells, row, column, unit, target, :hydrologist)
}

// Fails if the cell and the next one together make a figure of no more than `limit`.
fn check(cells: Sheet, row: Row, column: Column, unit: Str, limit: Thousandths, author: Author) {
  joined = cells.joined_with_next(row, column) else return
  whole = figures.parse_storage(joined, "", unit) catch _ { return }
  if whole <= limit {
    fail unreadable("\"{joined}\" may be one number, so {author.advice}")
  }
}

// Fails if the cell looks like the second half of a figure, as the 050 of 12,050 does.
pub fn check_not_split_off(cells: Sheet, row: Row, column: Column) {
  cell = cells.numeric_cell(row, column)
  if cells.looks_split_off(cell) {
    fail unreadable("\"{cell}\" may be the end of a number, so put the whole in quotes")
  }
}
