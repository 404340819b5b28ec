// Reads the hydrologist's edits from a sheet.
import time { Date }
import ./amount { Amount }
import ./commas
import ./conventions { Conventions }
import ./dates
import ./edits { Action, Decision, Edits, SecondEntry }
import ./figures
import ./reading { Rain }
import ./sheet { Column, Row, Sheet }
import ./unreadable { Unreadable, unreadable }

type Verb = strike | enter | dismiss

data Columns {
  action: Column,
  date: Column?,
  storage: Column?,
  rain: Column?,
  sender: Column?,
  received: Column?,
  note: Column?,
}

type EditsSheet { cells: Sheet, columns: Columns, conventions: Conventions }

// Any mistake refuses the whole sheet, since a report without one of its edits would look right.
pub fn parse(text: Str, conventions: Conventions) -> Edits {
  cells = sheet.parse_with_heading(text, "action")
  columns = Columns {
    action: cells.named_column("action") else panic("the headings were found by this one"),
    date: cells.preferred_column(:date),
    storage: cells.preferred_column(:storage),
    rain: cells.preferred_column(:rain),
    sender: cells.named_column("sender"),
    received: cells.named_column("received"),
    note: cells.named_column("note"),
  }

  // A spreadsheet may sort the headings in among the rows.
  for row in cells.title_rows {
    if row.cells.get(columns.action.index) is some(word) and verb_named(word) is not none {
      fail unreadable("row {row.number}: it's above the headings")
    }
  }

  source = EditsSheet { cells, columns, conventions }
  var parsed = Edits.new(is_given: true)
  for row in source.cells.rows {
    {
      action = source.action(row)
      parsed.add(Decision { row: row.number, action, note: source.text_cell(row, columns.note) })
    } catch e {
      reason = match e {
        Unreadable(cause) => cause.reason
        SecondEntry(second) => "it's a second entry for {Date.from_day_number(second.day)}"
      }

      fail unreadable("row {row.number}: {reason}")
    }
  }

  parsed
}

fn verb_named(word: Str) -> Verb? { Verb.from_name(word.lower_ascii()) }

fn EditsSheet.action(self, row: Row) -> Action {
  word = @text_cell(row, @columns.action)
  if word == "" { fail unreadable("it has no action") }

  verb =
    verb_named(word) else fail unreadable("the action \"{word}\" isn't strike, enter or dismiss")
  match verb {
    :strike => :strike(@date(row).day_number(), @storage(row))
    :enter => :enter(@date(row).day_number(), @storage(row), @rain(row))
    :dismiss => :dismiss(@sender(row), @received(row))
  }
}

// A column that the sheet leaves out is empty in every row.
fn EditsSheet.text_cell(self, row: Row, column: Column?) -> Text {
  if column is some(given) { @cells.text_cell(row, given) } else { "" }
}

fn EditsSheet.date(self, row: Row) -> Date {
  if @columns.date is not some(column) or @text_cell(row, column) == "" {
    fail unreadable("it has no date")
  }

  date = dates.parse(@cells.numeric_cell(row, column), @conventions.date_order)
  dates.check_year(date)
  date
}

fn EditsSheet.storage(self, row: Row) -> Amount {
  if @columns.storage is not some(column) or @text_cell(row, column) == "" {
    fail unreadable("it has no storage")
  }

  storage = figures.parse_storage(@cells.numeric_cell(row, column), column.unit, @conventions.unit)
  commas.check_storage(@cells, row, column, @conventions, :hydrologist)
  storage
}

fn EditsSheet.rain(self, row: Row) -> Rain? {
  column = try @columns.rain
  figures.parse_rain(@cells.numeric_cell(row, column), column.unit)
}

fn EditsSheet.sender(self, row: Row) -> Text {
  sender = @text_cell(row, @columns.sender)
  if sender == "" { fail unreadable("it has no sender") }
  sender
}

// Returns none for a message that has no receipt time.
fn EditsSheet.received(self, row: Row) -> Moment? {
  text = @text_cell(row, @columns.received)
  if text == "" { return none }

  moment =
    time.parse(text) else fail unreadable("\"{text}\" isn't a time such as 2027-03-01T08:00:00Z")
  moment
}
