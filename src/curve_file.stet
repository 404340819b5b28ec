// Reads the hydrologist's rule curve from a sheet.
import ./amount { Amount }
import ./curve { Band, Curve, Point }
import ./dates
import ./figures
import ./sheet { Column, Row, Sheet }
import ./unreadable { unreadable }

pub data CurveFile { curve: Curve, unit: Text }

data Columns { date: Column, target: Column, lower: Column }

// Any mistake refuses the whole curve, since a missing point would move the days around it.
pub fn parse(text: Str, order: dates.Order?) -> CurveFile {
  points_sheet = sheet.parse(text, :target)
  columns = Columns {
    date: points_sheet.column(:date),
    target: points_sheet.column(:target),
    lower: points_sheet.column(:lower),
  }

  if columns.target.unit == "" {
    fail unreadable("the target's heading has to name the unit of storage, as in \"target (af)\"")
  }

  points = points_sheet.rows.map(row => {
    parse_point(points_sheet, row, columns, order) catch e {
      fail unreadable("row {row.number}: {e.reason}")
    }
  })

  rule_curve = Curve(points) catch e {
    fail match e {
      :no_points => unreadable("it has no points")
      :repeated_day(day) => unreadable("it has two points for {day}")
    }
  }

  CurveFile { curve: rule_curve, unit: columns.target.unit }
}

fn parse_point(points_sheet: Sheet, row: Row, columns: Columns, order: dates.Order?) -> Point {
  unit = columns.target.unit
  on = dates.parse_month_day(points_sheet.cell(row, columns.date), order)
  target = figures.parse_storage(points_sheet.cell(row, columns.target), unit, unit)
  lower = figures.parse_storage(points_sheet.cell(row, columns.lower), columns.lower.unit, unit)
  if lower > target { fail unreadable("the lower band is above the target") }

  check_commas(points_sheet, row, columns, target)
  Point { on, band: Band { target, lower } }
}

// Under a spare column, a figure that's split at its comma doesn't give its row too many cells.
fn check_commas(points_sheet: Sheet, row: Row, columns: Columns, target: Amount) {
  if points_sheet.joined_with_next(row, columns.lower) is some(joined)
      and could_be_lower(joined, target, columns.target.unit) {
    fail unreadable("\"{joined}\" may be one number, so put it in quotes")
  }

  for cell in [points_sheet.cell(row, columns.target), points_sheet.cell(row, columns.lower)] {
    if points_sheet.looks_split_off(cell) {
      fail unreadable("\"{cell}\" may be the end of a number, so put the whole in quotes")
    }
  }
}

// Without the limit, a small reservoir's lower and upper bands would be refused, as in 800,990.
fn could_be_lower(text: Str, target: Amount, unit: Str) -> Bool {
  lower = figures.parse_storage(text, "", unit) catch _ { return false }
  lower <= target
}
