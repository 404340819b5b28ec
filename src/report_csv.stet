// Lays out the table's days as a CSV sheet, for a spreadsheet to chart.
part of report

import csv
import ./names

// The arguments are as for `text`.
pub fn csv_text(outcomes: [Outcome], file: CurveFile, edits: Edits) -> Text {
  // The sheet is the headings, and then the days of the table's record, to the table's places.
  claim any csv_days(periods, rule_curve, places) returned days {
    any timeline_of(_, _, _) returned timeline {
      is_made_from(timeline, outcomes, file.curve, edits)
        and periods == timeline.periods
        and rule_curve == file.curve
        and places == timeline.places
        and result == csv_line(csv_headings(file.unit)).bytes + days.bytes
    }
  }

  timeline = timeline_of(outcomes, file.curve, edits)
  days = csv_days(timeline.periods, file.curve, timeline.places)
  csv_line(csv_headings(file.unit)) + days
}

// A gap may last thousands of years, so each row is written as soon as it's made.
fn csv_days(periods: [Period], rule_curve: Curve, places: Int) -> Text {
  proved require series.is_unbroken(periods)
  proved require every period in periods { period.first_day() <= period.last_day() }
  claim result == lines_made()
  claim csv_row.calls.size == days_spanned(periods) and are_consecutive_from(periods)
  claim before csv_row(_, period, given_curve, given_places) {
    periods.has(period) and given_curve == rule_curve and given_places == places
  }

  var printed = ""
  for done, period in periods {
    invariant printed == lines_made() and are_consecutive_from(periods)
    invariant csv_row.calls.size == days_spanned(periods[..done])

    for day in period.first_day()..period.last_day() + 1 {
      invariant printed == lines_made() and are_consecutive_from(periods)
      invariant csv_row.calls.size == day - periods[0].first_day()

      printed.add(csv_line(csv_row(day, period, rule_curve, places)))
    }
  }

  printed
}

spec fn lines_made() -> [u8] { csv_row.calls.flat_map(call => as_line(call.result else [])) }

// Whether the rows that were made are dated a day apart, from the first period's day on.
spec fn are_consecutive_from(periods: [Period]) -> Bool {
  every at, call in csv_row.calls {
    periods.size > 0
      and call.result is some(cells)
      and DayNumber.of(periods[0].first_day() + at) is some(day)
      and cells.size == 9
      and cells[0] == "{Date.from_day_number(day)}"
  }
}

spec fn days_spanned(periods: [Period]) -> Int {
  if periods.is_empty() {
    0
  } else {
    periods[periods.size - 1].last_day() - periods[0].first_day() + 1
  }
}

// The sheet has no place for a message or an edit, but neither may be dropped in silence. Returns
// none if there's nothing to show.
pub fn csv_notices(outcomes: [Outcome], edits: Edits) -> Text? {
  claim every outcome in outcomes {
    if outcome.problems.size > 0 { result is some(shown) and shown.contains(listing(outcome)) }
  }

  claim if edits.decisions.size > 0 {
    result is some(shown)
      and any Edits.matches(_, _) returned matches {
        every decision in edits.decisions { shown.contains(decision_line(decision, matches)) }
      }
  }

  if edits.decisions.size > 0 or outcomes.any(outcome => outcome.problems.size > 0) {
    ending(outcomes, edits)
  } else {
    none
  }
}

fn csv_headings(unit: Str) -> List<Text> {
  storage = names.as_printed("storage ({unit})")
  ["date", storage, "target", "lower", "vs target", "rain", "rain unit", "source", "below band"]
}

// Whether the sheet's `cells` say what the table's `row` does of a day that has figures.
spec fn agrees(cells: [Text], row: [Text]) -> Bool {
  cells.size == 9
    and row.size == 7
    and row[0] == cells[0]
    and row[1] == cells[1].with_commas()
    and row[2] == cells[2].with_commas()
    and row[3] == cells[3].with_commas()
    and (row[4] == cells[4].with_commas() or row[4] == "+{cells[4].with_commas()}")
    and agrees_on_rain(cells[5], cells[6], row[5])
    and cells[7]
      == if says_interpolated(row) {
        "interpolated"
      } else if says_entered(row) {
        "entered"
      } else {
        "mailed"
      }
    and cells[8] == if says_low(row) { "yes" } else { "no" }
}

spec fn agrees_on_rain(rain: Str, unit: Str, shown: Str) -> Bool {
  (rain is "" | "trace" and unit == "" and shown == rain)
    or shown == "{rain.with_commas()} {unit}".trim()
    or shown == "{rain.with_commas()} {unit}.".trim()
}

fn csv_row(day: DayNumber, period: Period, rule_curve: Curve, places: Int) -> List<Text> {
  proved require period.first_day() <= day <= period.last_day()
  claim result.size == 9 and result[0] == "{Date.from_day_number(day)}"
  claim if daily_row(period, rule_curve, places) returns row {
    says_gap(row) or agrees(result, row)
  }

  // Nothing is made up for a day in a long gap, and it's neither below the band nor above it.
  claim if period is :gap(_, _) {
    result[7] == "missing" and every at in [1, 4, 5, 6, 8] { result[at] == "" }
  }

  date = Date.from_day_number(day)
  band = rule_curve.band_on(MonthDay.of_date(date))
  (target, lower) = (fixed_digits(band.target, places), fixed_digits(band.lower, places))
  storage =
    period.storage() else return ["{date}", "", target, lower, "", "", "", source_name(period), ""]

  (rain, rain_unit) = rain_cells(period)
  [
    "{date}",
    fixed_digits(storage, places),
    target,
    lower,
    fixed_digits(vs_target(storage, band.target, places), places),
    rain,
    rain_unit,
    source_name(period),
    if spells.is_low(period, rule_curve) { "yes" } else { "no" },
  ]
}

fn rain_cells(period: Period) -> (Text, Text) {
  :measured(reading) = period else return ("", "")
  match reading.rain {
    none => ("", "")
    some(:trace) => ("trace", "")

    // A label's unit may be spelled "in.", which the table shows as it is.
    some(:depth(depth, unit)) => (exact_digits(depth), unit.trim_suffix("."))
  }
}

fn source_name(period: Period) -> Text {
  match period {
    :measured(reading) => if reading.source == :entered { "entered" } else { "mailed" }
    :interpolated(_, _) => "interpolated"
    :gap(_, _) => "missing"
  }
}

spec fn as_line(cells: [Text]) -> [u8] { csv.format_row(cells, cells.size, ',') + "\n".bytes }

// No cell begins with words from a file, so none can run as a formula.
fn csv_line(cells: [Text]) -> Text {
  claim result == as_line(cells)

  var printed = ""
  csv.add_exact_row(edit printed, cells, ',', :lf)
  printed
}
