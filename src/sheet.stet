// Reads a CSV or tab-separated sheet whose columns are found by their headings.
import csv
import unicode
import ./label { Kind }
import ./unreadable { unreadable }

pub data Column { index: Size, unit: Text }

// `number` is the one that a spreadsheet shows beside the row.
pub data Row { number: Size, cells: List<Text> }

pub type Sheet {
  pub readonly title_rows: List<Row>,
  headings: List<Text>,
  pub readonly rows: List<Row>,
  separator: csv.Separator,
}

const separators: [csv.Separator; 3] = [',', ';', '\t']

// The headings are the first row that has a date column and a `needed` column. Whatever is above
// them is a title.
pub fn parse(text: Str, needed: Kind) -> Sheet {
  parse_from(text, row => has_heading(row, :date) and has_heading(row, needed))
    else fail unreadable("no row has the headings \"date\" and \"{needed.name}\"")
}

// The headings are the first row that has `name` in a cell.
pub fn parse_with_heading(text: Str, name: Str) -> Sheet {
  parse_from(text, row => row.cells.any(cell => cell.equals_no_case_ascii(name)))
    else fail unreadable("no row has the heading \"{name}\"")
}

fn parse_from(text: Str, is_headings: fn(Row) -> Bool) -> Sheet? {
  guess = csv.guess_separator(text)

  // The guess goes by most of the rows, which may not be split as the headings are.
  for separator in [guess] + separators.filter(other => other != guess) {
    found = split_by(separator, text, is_headings) catch _ { none }
    if found is not none { return found }
  }

  // If none fits, what's wrong is told in terms of the guess.
  split_by(guess, text, is_headings)
}

fn split_by(separator: csv.Separator, text: Str, is_headings: fn(Row) -> Bool) -> Sheet? {
  rows = read_rows(text, separator) catch e { fail unreadable("it isn't valid CSV: {e}") }
  top = try rows.find_where(is_headings)
  Sheet { title_rows: rows[..top], headings: rows[top].cells, rows: rows[top + 1..], separator }
}

fn read_rows(text: Str, separator: csv.Separator) -> List<Row> {
  leniency = csv.Leniency { quotes: :allow_bare, trim_around_quotes: true, allow_lone_cr: true }
  repaired = csv.repair(text, separator, leniency)
  var reader = csv.reader(repaired, separator), rows = List<Row>()
  while reader.next() {
    cells = reader.row.map(cell => Text(unicode.trim(cell)))
    if cells.any(cell => cell != "") { rows.push(Row { number: reader.row_number, cells }) }
  }

  rows
}

// The rows that the first cell makes, if it's split at its commas, its semicolons or its tabs.
pub fn Row.splits_of_first_cell(self) -> List<Row> {
  first = @cells[0]
  separators.filter(mark => first.has(mark)).map(mark => {
    Row { number: @number, cells: first.split(mark).map(cell => Text(unicode.trim(cell))) }
  })
}

fn has_heading(row: Row, kind: Kind) -> Bool {
  row.cells.any(cell => label.parse(cell)?.kind == kind)
}

fn Sheet.column_where(self, name: Str, fits: fn(Str) -> Bool) -> Column? {
  var found: Column? = none
  for index, heading in @headings {
    if fits(heading) {
      if found is not none { fail unreadable("it has two \"{name}\" columns") }
      found = Column { index, unit: label.parse(heading)?.unit else "" }
    }
  }

  found
}

pub fn Sheet.named_column(self, name: Str) -> Column? {
  @column_where(name, heading => heading.equals_no_case_ascii(name))
}

pub fn Sheet.optional_column(self, kind: Kind) -> Column? {
  @column_where(kind.name, heading => label.parse(heading)?.kind == kind)
}

// Like `optional_column`, but it ignores another name for the kind, such as "Day" beside "Date".
pub fn Sheet.preferred_column(self, kind: Kind) -> Column? {
  @column_where(kind.name, heading => {
    label.parse(heading)?.kind == kind and label.first_word(heading) == kind.name
  }) else @optional_column(kind)
}

pub fn Sheet.column(self, kind: Kind) -> Column {
  @optional_column(kind) else fail unreadable("it has no \"{kind.name}\" column")
}

// Whether a heading is about rain, and none is a label for the day's rain.
pub fn Sheet.has_only_unlabeled_rain(self) -> Bool {
  @headings.any(heading => label.begins_with_rain(heading))
    and not @headings.any(heading => label.parse(heading)?.kind == :rain)
}

// Returns "" for a cell that the row leaves off its end.
pub fn Sheet.text_cell(self, row: Row, column: Column) -> Text {
  // Otherwise an unquoted 12,345 would be read as 12.
  if row.cells.size > @headings.size {
    fail unreadable("it has more cells than there are headings (is there a comma in a number?)")
  }

  row.cells.get(column.index) else ""
}

// Like `text_cell`, for a figure or a date. It refuses one whose point or comma could mean two
// things.
pub fn Sheet.numeric_cell(self, row: Row, column: Column) -> Text {
  cell = @text_cell(row, column)
  if @separator == ';' and has_unsure_mark(cell) {
    fail unreadable("in a sheet with semicolons, \"{cell}\" could have thousands or a fraction")
  }

  cell
}

const digits = ascii_set("0123456789")

// What the cell would be if the comma that ends it was meant to set off thousands.
pub fn Sheet.joined_with_next(self, row: Row, column: Column) -> Text? {
  if @separator != ',' { return none }

  next = try row.cells.get(column.index + 1)
  if next.bytes.skip(0, digits) == 3 { "{row.cells[column.index]},{next}" } else { none }
}

// Whether the cell begins as the 050 of 12,050 does, which a figure of its own wouldn't.
pub fn Sheet.looks_split_off(self, cell: Str) -> Bool {
  @separator == ',' and cell.starts_with("0") and cell.bytes.skip(0, digits) == 3
}

// Semicolons come from countries where 1.500 is fifteen hundred, and 1,500 is one and a half.
fn has_unsure_mark(cell: Str) -> Bool {
  mark = cell.bytes.skip(0, digits)
  1 <= mark <= 3
    and cell.get(mark) is some('.' | ',')
    and cell.bytes.skip(mark + 1, digits) == mark + 4
}
