// Reads the hydrologist's rule curve from a sheet.
import ./commas
import ./curve { Band, Curve, Point }
import ./dates
import ./figures
import ./sheet { Column, Row, Sheet }
import ./unreadable { unreadable }

pub data CurveFile { curve: Curve, unit: Text }

data Columns { date: Column, target: Column, lower: Column }

// Any mistake refuses the whole curve, since a missing point would move the days around it.
pub fn parse(text: Str, order: dates.Order?) -> CurveFile {
  cells = sheet.parse(text, :target)
  columns = Columns {
    date: cells.column(:date),
    target: cells.column(:target),
    lower: cells.column(:lower),
  }

  if columns.target.unit == "" {
    fail unreadable("the target's heading has to name the unit of storage, as in \"target (af)\"")
  }

  points = cells.rows.map(row => {
    parse_point(cells, row, columns, order) catch e {
      fail unreadable("row {row.number}: {e.reason}")
    }
  })

  rule_curve = Curve(points) catch e {
    fail match e {
      :no_points => unreadable("it has no points")
      :repeated_day(day) => unreadable("it has two points for {day}")
    }
  }

  CurveFile { curve: rule_curve, unit: columns.target.unit }
}

fn parse_point(cells: Sheet, row: Row, columns: Columns, order: dates.Order?) -> Point {
  unit = columns.target.unit
  on = dates.parse_month_day(cells.numeric_cell(row, columns.date), order)
  target = figures.parse_storage(cells.numeric_cell(row, columns.target), unit, unit)
  lower = figures.parse_storage(cells.numeric_cell(row, columns.lower), columns.lower.unit, unit)
  if lower > target { fail unreadable("the lower band is above the target") }

  commas.check_lower_band(cells, row, columns.lower, unit, target)
  commas.check_not_split_off(cells, row, columns.target)
  commas.check_not_split_off(cells, row, columns.lower)
  Point { on, band: Band { target, lower } }
}
