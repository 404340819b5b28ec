// Lays out the report.
import time { Date, DayNumber }
import unicode
import ./amount { Amount, Thousandths }
import ./curve { Curve, MonthDay }
import ./curve_file { CurveFile }
import ./logbook { Duplicate }
import ./message { Outcome, has_something_to_show }
import ./reading { Rain, Reading }
import ./series { Entry, is_chronological }
import ./spells

// `outcomes` has one item for each message, in the mailbox's order.
pub fn text(outcomes: [Outcome], file: CurveFile) -> Text {
  proved require outcomes.all(outcome => has_something_to_show(outcome) and outcome.held is none)

  readings = outcomes.flat_map(outcome => outcome.readings)
  settled = logbook.settle(readings)
  entries = series.fill(settled)
  [
    daily_table(entries, file, places_to_show(settled, file.curve)),
    days_below(entries, file.curve),
    gaps(entries),
    duplicates(logbook.duplicates(readings, settled)),
    problems(outcomes),
  ].join("\n")
}

fn daily_table(entries: [Entry], file: CurveFile, places: Int) -> Text {
  if entries.is_empty() { return "No readings were found.\n" }

  var rows: List<List<Text>> = [
    ["Date", "Storage", "Target", "Lower", "Vs target", "Rain", "Notes"],
  ]
  for entry in entries { rows.push(daily_row(entry, file.curve, places)) }
  unicode.format_table([["Storage against the rule curve ({file.unit})"]], [])
    + unicode.format_table(rows, [:left, :right, :right, :right, :right, :right, :left])
}

fn daily_row(entry: Entry, rule_curve: Curve, places: Int) -> List<Text> {
  date = Date.from_day_number(entry.first_day())
  storage = entry.storage() else return [
    "{date}",
    "",
    "",
    "",
    "",
    "",
    "no readings through {Date.from_day_number(entry.last_day())}",
  ]

  var notes = List<Text>()
  if spells.is_low(entry, rule_curve) { notes.push("BELOW BAND") }
  if entry is :interpolated(_, _) { notes.push("interpolated") }

  band = rule_curve.band_on(MonthDay.of_date(date))
  difference = rounded(storage, places) - rounded(band.target, places)
  [
    "{date}",
    fixed(storage, places),
    fixed(band.target, places),
    fixed(band.lower, places),
    "{if difference > 0 { "+" } else { "" }}{fixed(difference, places)}",
    if entry is :measured(reading) and reading.rain is some(rain) { rain_text(rain) } else { "" },
    notes.join(", "),
  ]
}

fn days_below(entries: [Entry], rule_curve: Curve) -> Text {
  proved require is_chronological(entries)

  low = entries.filter(entry => spells.is_low(entry, rule_curve))
  known = entries.count(entry => entry.storage() is not none)
  interpolated = low.count(entry => entry is :interpolated(_, _))
  section(
    "Days below the lower band: {low.size} of {known}{if interpolated > 0 { " ({interpolated} interpolated)" } else { "" }}",
    spells.low_spells(entries, rule_curve).map(spell => span_row(spell.first, spell.last)),
  )
}

fn gaps(entries: [Entry]) -> Text {
  rows = entries.filter_map(entry => if entry is :gap(first, last) {
    span_row(first, last)
  } else {
    none
  })

  section("Gaps too long to fill: {rows.size}", rows)
}

fn span_row(first: DayNumber, last: DayNumber) -> List<Text> {
  (start, end) = (Date.from_day_number(first), Date.from_day_number(last))
  [
    if first == last { "{start}" } else { "{start} to {end}" },
    (last - first + 1).with_noun("day", "days"),
  ]
}

fn duplicates(found: [Duplicate]) -> Text {
  var rows = List<List<Text>>()
  for duplicate in found {
    is_tie = duplicate.dropped.received == duplicate.kept.received
    rows.push(
      ["{Date.from_day_number(duplicate.kept.day)}", "kept"] + reading_cells(duplicate.kept)
    )
    rows.push(
      ["", if is_tie { "not later" } else { "replaced" }] + reading_cells(duplicate.dropped)
    )
  }

  section("Conflicting readings: {found.size}", rows)
}

fn reading_cells(reading: Reading) -> List<Text> {
  rain = if reading.rain is some(figure) { ", rain {rain_text(figure)}" } else { "" }
  ["{exact(reading.storage)}{rain}", reading.sender, "received {timestamp(reading.received)}"]
}

// Senders' text is only printed through `format_table`, which replaces its control characters.
fn problems(outcomes: [Outcome]) -> Text {
  count = outcomes.count(outcome => outcome.problems.size > 0)
  var listing = "Messages that couldn't be read in full: {count} of {outcomes.size}\n"
  for outcome in outcomes {
    if outcome.problems.is_empty() { continue }

    received = if outcome.received is some(moment) { "  received {timestamp(moment)}" } else { "" }

    subject = if outcome.subject == "" { "" } else { "  \"{outcome.subject}\"" }
    listing.add(unicode.format_table([["  {outcome.sender}{received}{subject}"]], []))
    for problem in outcome.problems { listing.add(unicode.format_table([["    {problem}"]], [])) }
  }

  listing
}

fn section(title: Str, rows: [List<Text>]) -> Text {
  "{title}\n{unicode.format_table(rows.map(row => [Text("")] + row), [])}"
}

// One more place than any figure was given with, so that none of them is rounded.
fn places_to_show(readings: [Reading], rule_curve: Curve) -> Int {
  given = readings.map(reading => reading.storage)
    + rule_curve.points.flat_map(point => [point.band.target, point.band.lower])
  if given.all(figure => figure.units % 1000 == 0) { return 1 }
  if given.all(figure => figure.units % 100 == 0) { 2 } else { 3 }
}

fn rounded(figure: Thousandths, places: Int) -> Thousandths {
  figure.round(places, :half_up) else panic("amounts are far from a Decimal's limit")
}

fn fixed(figure: Thousandths, places: Int) -> Text {
  digits = rounded(figure, places).text().with_commas()
  digits[..digits.size - (3 - places)]
}

fn exact(figure: Amount) -> Text { figure.text().without_trailing_zeros().with_commas() }

fn rain_text(rain: Rain) -> Text {
  match rain {
    :trace => "trace"
    :depth(depth, unit) => "{exact(depth)} {unit}".trim()
  }
}

fn timestamp(moment: Moment) -> Text { time.Timestamp.of(moment).format_fixed(0) }
