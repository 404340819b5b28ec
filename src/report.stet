// Lays out the report.
import time { Date, DayNumber }
import unicode
import ./amount { Amount, Thousandths }
import ./curve { Curve, MonthDay }
import ./curve_file { CurveFile }
import ./logbook { Duplicate }
import ./message { Outcome, has_something_to_show }
import ./reading { Rain, Reading }
import ./series { Entry, is_chronological }
import ./spells

// `outcomes` has one item for each message, in the mailbox's order.
pub fn text(outcomes: [Outcome], file: CurveFile) -> Text {
  proved require outcomes.all(outcome => has_something_to_show(outcome) and outcome.held is none)
  claim every outcome in outcomes {
    if outcome.problems.size > 0 { result.contains(listing(outcome)) }
  }

  claim result.contains(unread_title(outcomes))

  readings = outcomes.flat_map(outcome => outcome.readings)
  settled = logbook.settle(readings)
  entries = series.fill(settled)
  [
    daily_table(entries, file, places_to_show(settled, file.curve)),
    days_below(entries, file.curve),
    gaps(entries),
    duplicates(logbook.duplicates(readings, settled)),
    problems(outcomes),
  ].join("\n")
}

fn daily_table(entries: [Entry], file: CurveFile, places: Int) -> Text {
  if entries.is_empty() { return "No readings were found.\n" }

  var rows: List<List<Text>> = [
    ["Date", "Storage", "Target", "Lower", "Vs target", "Rain", "Notes"],
  ]
  for entry in entries { rows.push(daily_row(entry, file.curve, places)) }
  unicode.format_table([["Storage against the rule curve ({file.unit})"]], [])
    + unicode.format_table(rows, [:left, :right, :right, :right, :right, :right, :left])
}

fn daily_row(entry: Entry, rule_curve: Curve, places: Int) -> List<Text> {
  date = Date.from_day_number(entry.first_day())
  storage = entry.storage() else return [
    "{date}",
    "",
    "",
    "",
    "",
    "",
    "no readings through {Date.from_day_number(entry.last_day())}",
  ]

  var notes = List<Text>()
  if spells.is_low(entry, rule_curve) { notes.push("BELOW BAND") }
  if entry is :interpolated(_, _) { notes.push("interpolated") }

  band = rule_curve.band_on(MonthDay.of_date(date))
  difference = rounded(storage, places) - rounded(band.target, places)
  [
    "{date}",
    fixed(storage, places),
    fixed(band.target, places),
    fixed(band.lower, places),
    "{if difference > 0 { "+" } else { "" }}{fixed(difference, places)}",
    if entry is :measured(reading) and reading.rain is some(rain) { rain_text(rain) } else { "" },
    notes.join(", "),
  ]
}

fn days_below(entries: [Entry], rule_curve: Curve) -> Text {
  proved require is_chronological(entries)

  low = entries.filter(entry => spells.is_low(entry, rule_curve))
  known = entries.count(entry => entry.storage() is not none)
  interpolated = low.count(entry => entry is :interpolated(_, _))
  section(
    "Days below the lower band: {low.size} of {known}{if interpolated > 0 { " ({interpolated} interpolated)" } else { "" }}",
    spells.low_spells(entries, rule_curve).map(spell => span_row(spell.first, spell.last)),
  )
}

fn gaps(entries: [Entry]) -> Text {
  rows = entries.filter_map(entry => if entry is :gap(first, last) {
    span_row(first, last)
  } else {
    none
  })

  section("Gaps too long to fill: {rows.size}", rows)
}

fn span_row(first: DayNumber, last: DayNumber) -> List<Text> {
  (start, end) = (Date.from_day_number(first), Date.from_day_number(last))
  [
    if first == last { "{start}" } else { "{start} to {end}" },
    (last - first + 1).with_noun("day", "days"),
  ]
}

fn duplicates(found: [Duplicate]) -> Text {
  var rows = List<List<Text>>()
  for duplicate in found {
    is_tie = duplicate.dropped.received == duplicate.kept.received
    rows.push(
      ["{Date.from_day_number(duplicate.kept.day)}", "kept"] + reading_cells(duplicate.kept)
    )
    rows.push(
      ["", if is_tie { "not later" } else { "replaced" }] + reading_cells(duplicate.dropped)
    )
  }

  section("Conflicting readings: {found.size}", rows)
}

fn reading_cells(reading: Reading) -> List<Text> {
  rain = if reading.rain is some(figure) { ", rain {rain_text(figure)}" } else { "" }
  ["{exact(reading.storage)}{rain}", reading.sender, "received {timestamp(reading.received)}"]
}

spec fn unread_title(outcomes: [Outcome]) -> [u8] {
  unread = outcomes.count(outcome => outcome.problems.size > 0)
  "Messages that couldn't be read in full: {unread} of {outcomes.size}\n"
}

fn problems(outcomes: [Outcome]) -> Text {
  claim every outcome in outcomes {
    if outcome.problems.size > 0 { result.contains(listing(outcome)) }
  }

  claim result.starts_with(unread_title(outcomes))

  count = outcomes.count(outcome => outcome.problems.size > 0)
  var printed = "Messages that couldn't be read in full: {count} of {outcomes.size}\n"
  for at, outcome in outcomes {
    invariant printed.starts_with(unread_title(outcomes))
    invariant every done in outcomes[..at] {
      if done.problems.size > 0 { printed.contains(listing(done)) }
    }

    if outcome.problems.size > 0 { printed.add(listing(outcome)) }
  }

  printed
}

fn listing(outcome: Outcome) -> Text {
  claim result.starts_with(line(heading(outcome)))
  claim every problem in outcome.problems { result.contains(line("    {problem}")) }

  var printed = line(heading(outcome))
  spec first = printed
  for at, problem in outcome.problems {
    invariant printed.starts_with(first)
    invariant every done in outcome.problems[..at] { printed.contains(line("    {done}")) }

    printed.add(line("    {problem}"))
  }

  printed
}

fn heading(outcome: Outcome) -> Text {
  claim result.starts_with("  {outcome.sender}")

  received = if outcome.received is some(moment) { "  received {timestamp(moment)}" } else { "" }
  subject = if outcome.subject == "" { "" } else { "  \"{outcome.subject}\"" }
  "  {outcome.sender}{received}{subject}"
}

// Senders' text is only printed through `format_table`, which replaces its control characters.
fn line(words: Str) -> Text { unicode.format_table([[words]], []) }

fn section(title: Str, rows: [List<Text>]) -> Text {
  "{title}\n{unicode.format_table(rows.map(row => [Text("")] + row), [])}"
}

// One more place than any figure was given with, so that none of them is rounded.
fn places_to_show(readings: [Reading], rule_curve: Curve) -> Int {
  given = readings.map(reading => reading.storage)
    + rule_curve.points.flat_map(point => [point.band.target, point.band.lower])
  if given.all(figure => figure.units % 1000 == 0) { return 1 }
  if given.all(figure => figure.units % 100 == 0) { 2 } else { 3 }
}

fn rounded(figure: Thousandths, places: Int) -> Thousandths {
  figure.round(places, :half_up) else panic("amounts are far from a Decimal's limit")
}

fn fixed(figure: Thousandths, places: Int) -> Text {
  digits = rounded(figure, places).text().with_commas()
  digits[..digits.size - (3 - places)]
}

fn exact(figure: Amount) -> Text { figure.text().without_trailing_zeros().with_commas() }

fn rain_text(rain: Rain) -> Text {
  match rain {
    :trace => "trace"
    :depth(depth, unit) => "{exact(depth)} {unit}".trim()
  }
}

fn timestamp(moment: Moment) -> Text { time.Timestamp.of(moment).format_fixed(0) }
