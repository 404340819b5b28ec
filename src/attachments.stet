// Reads the sheets that are attached to a message.
import extra/mime { Part }
import ./commas
import ./conventions { Conventions }
import ./dates
import ./names { shortened }
import ./outcome { Outcome }
import ./parts
import ./reading { is_believable }
import ./record { Field, Found, Origin, Record, rain_complaint, unlabeled_rain }
import ./sheet { Column, Row, Sheet }

// Adds the readings and the problems of each sheet to `outcome`.
pub fn read(edit outcome: Outcome, root: Part, origin: Origin, conventions: Conventions) {
  claim if (old outcome.readings).all(is_believable) { outcome.readings.all(is_believable) }

  for part in root.attachments() {
    name = shortened(part.headers.file_name() else "the attached sheet")
    match parts.file_kind(part.headers) {
      :sheet => read_sheet(
        edit outcome,
        parts.decoded_text(part),
        name,
        origin,
        conventions,
      ) catch e {
        outcome.problems.push("{name}: {e.reason}")
      }
      :workbook => outcome.problems.push("{name}: a workbook can't be read, so ask for it as CSV")
      :other => {}
    }
  }
}

data Columns { date: Column, storage: Column, rain: Column? }

type GaugeSheet { cells: Sheet, columns: Columns, origin: Origin, conventions: Conventions }

// A bad row doesn't spoil the others, since it may be resent in every later sheet of the month.
fn read_sheet(
  edit outcome: Outcome,
  text: Str,
  name: Str,
  origin: Origin,
  conventions: Conventions,
) {
  claim if (old outcome.readings).all(is_believable) { outcome.readings.all(is_believable) }

  cells = sheet.parse(text, :storage)
  (date, storage) = (cells.column(:date), cells.column(:storage))
  rain = cells.optional_column(:rain) catch e {
    outcome.problems.push("{name}: {rain_complaint(e.reason)}")
    none
  }

  gauges = GaugeSheet { cells, columns: Columns { date, storage, rain }, origin, conventions }
  earlier_readings = outcome.readings.size
  for row in gauges.cells.rows {
    var problem: Text? = none
    {
      if gauges.read_row(row) is some(found) {
        problem = found.rain_problem
        outcome.readings.push(found.reading)
      } else if gauges.hides_reading(row) {
        problem = "it isn't split into cells as the headings are"
      }
    } catch e {
      problem = e.reason
    }

    if problem is some(reason) { outcome.problems.push("{name}, row {row.number}: {reason}") }
  }

  if outcome.readings.size > earlier_readings and gauges.cells.has_only_unlabeled_rain() {
    outcome.problems.push("{name}: {rain_complaint(unlabeled_rain)}")
  }
}

// Returns none if the row has no storage. A form for the month has such rows, for days that were
// missed or are still to come.
fn GaugeSheet.read_row(self, row: Row) -> Found? {
  claim if succeeds and result is some(found) { found.reading.source == :sheet }

  storage = @field(row, @columns.storage)
  if storage.value == "" { return none }

  var record = Record { storage }
  if @columns.rain is some(column) {
    record.rain = @field(row, column) catch e {
      record.rain_doubt = e.reason
      none
    }
  }

  date = dates.parse(@cells.numeric_cell(row, @columns.date), @conventions.date_order)
  found = record.read_figures(date, :sheet, @origin, @conventions)
  commas.check_storage(@cells, row, @columns.storage, @conventions, :operator)
  found
}

fn GaugeSheet.field(self, row: Row, column: Column) -> Field {
  Field { value: @cells.numeric_cell(row, column), unit: column.unit }
}

// Whether the first cell holds a whole row with a reading, as 2027-03-02;9000 does among commas.
fn GaugeSheet.hides_reading(self, row: Row) -> Bool {
  row.splits_of_first_cell().any(split => {
    found = @read_row(split) catch _ { none }
    found is not none
  })
}
