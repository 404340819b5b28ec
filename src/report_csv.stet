// Lays out the table's days as a CSV sheet, for a spreadsheet to chart.
part of report

import csv
import ./names

// The arguments are as for `text`. A gap may last thousands of years, so rows aren't kept as cells.
pub fn csv_text(outcomes: [Outcome], file: CurveFile, given: Edits?) -> Text {
  settled = edits.or_empty(given).settle(outcomes.flat_map(outcome => outcome.readings))
  places = places_to_show(settled, file.curve)
  var sheet = csv_line(csv_headings(file.unit))
  for entry in series.fill(settled) {
    for day in entry.first_day()..entry.last_day() + 1 {
      sheet.add(csv_line(csv_row(day, entry, file.curve, places)))
    }
  }

  sheet
}

// The sheet has no place for a message or an edit, but neither may be dropped in silence. Returns
// none if there's nothing to show.
pub fn csv_notices(outcomes: [Outcome], given: Edits?) -> Text? {
  has_edits = given is some(sheet) and sheet.decisions.size > 0
  if has_edits or outcomes.any(outcome => outcome.problems.size > 0) {
    ending(outcomes, given)
  } else {
    none
  }
}

fn csv_headings(unit: Str) -> List<Text> {
  storage = names.as_printed("storage ({unit})")
  ["date", storage, "target", "lower", "vs target", "rain", "rain unit", "source", "below band"]
}

// `day` is one of the entry's days.
fn csv_row(day: DayNumber, entry: Entry, rule_curve: Curve, places: Int) -> List<Text> {
  date = Date.from_day_number(day)
  band = rule_curve.band_on(MonthDay.of_date(date))
  (target, lower) = (fixed_digits(band.target, places), fixed_digits(band.lower, places))
  storage =
    entry.storage() else return ["{date}", "", target, lower, "", "", "", source_name(entry), ""]

  (rain, rain_unit) = rain_cells(entry)
  [
    "{date}",
    fixed_digits(storage, places),
    target,
    lower,
    fixed_digits(vs_target(storage, band.target, places), places),
    rain,
    rain_unit,
    source_name(entry),
    if spells.is_low(entry, rule_curve) { "yes" } else { "no" },
  ]
}

fn rain_cells(entry: Entry) -> (Text, Text) {
  :measured(reading) = entry else return ("", "")
  match reading.rain {
    none => ("", "")
    some(:trace) => ("trace", "")

    // A label's unit may be spelled "in.", which the table shows as it is.
    some(:depth(depth, unit)) => (exact_digits(depth), unit.trim_suffix("."))
  }
}

fn source_name(entry: Entry) -> Text {
  match entry {
    :measured(reading) => if reading.source == :entered { "entered" } else { "mailed" }
    :interpolated(_, _) => "interpolated"
    :gap(_, _) => "missing"
  }
}

// No cell begins with words from a file, so none can run as a formula.
fn csv_line(cells: [Text]) -> Text {
  var printed = ""
  csv.add_exact_row(edit printed, cells, ',', :lf)
  printed
}
