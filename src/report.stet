// Lays out the report.
part report_csv

import time { Date, DayNumber }
import unicode
import ./amount { Amount, Thousandths }
import ./curve { Curve, MonthDay }
import ./curve_file { CurveFile }
import ./edits { Action, Decision, Edits }
import ./logbook { Conflict }
import ./outcome { Outcome, has_something_to_show }
import ./reading { Rain, Reading }
import ./series { Period, is_chronological }
import ./spells

// The record that both the table and the --csv sheet lay out. `mailed` has all the messages'
// readings, and `settled` the one that counts for each day. Figures are shown to `places`.
data Timeline { mailed: List<Reading>, settled: List<Reading>, periods: List<Period>, places: Int }

// Whether `timeline` is the record that all the messages' readings make with the edits.
spec fn is_made_from(
  timeline: Timeline,
  outcomes: [Outcome],
  rule_curve: Curve,
  edits: Edits,
) -> Bool {
  timeline.mailed == outcomes.flat_map(outcome => outcome.readings)
    and timeline.settled == edits.settle(timeline.mailed)
    and timeline.periods == series.fill(timeline.settled)
    and timeline.places == places_to_show(timeline.settled, rule_curve)
}

fn timeline_of(outcomes: [Outcome], rule_curve: Curve, edits: Edits) -> Timeline {
  claim is_made_from(result, outcomes, rule_curve, edits)

  mailed = outcomes.flat_map(outcome => outcome.readings)
  settled = edits.settle(mailed)
  (periods, places) = (series.fill(settled), places_to_show(settled, rule_curve))
  Timeline { mailed, settled, periods, places }
}

// `outcomes` has one item for each message, in the mailbox's order.
pub fn text(outcomes: [Outcome], file: CurveFile, edits: Edits) -> Text {
  proved require outcomes.all(outcome => has_something_to_show(outcome) and outcome.held is none)
  claim every outcome in outcomes {
    if outcome.problems.size > 0 { result.contains(listing(outcome)) }
  }

  claim result.contains(unread_title(outcomes, edits))

  // Every edit is shown.
  claim if edits.is_given {
    any Edits.matches(_, _) returned matches {
      every decision in edits.decisions { result.contains(decision_line(decision, matches)) }
    }
  }

  // The table has a row for each day and gap of the record, with the figures that `csv_row` agrees
  // with.
  claim any daily_table(rows, _) returned _ {
    any timeline_of(_, _, _) returned timeline {
      is_made_from(timeline, outcomes, file.curve, edits)
        and shows_each(rows, timeline.periods, file.curve)
        and rows == timeline.periods.map(period => daily_row(period, file.curve, timeline.places))
    }
  }

  // The counts are those of the rows in the table that the report begins with.
  claim any daily_table(rows, _) returned table {
    result.starts_with(table)
      and result.contains(
        below_title(
          rows.count(row => says_low(row)),
          rows.count(row => not says_gap(row)),
          rows.count(row => says_low(row) and says_interpolated(row)),
        )
      )
      and result.contains(gaps_title(rows.count(row => says_gap(row))))
  }

  Timeline { mailed, settled, periods, places } = timeline_of(outcomes, file.curve, edits)
  rows = daily_rows(periods, file.curve, places)
  table = daily_table(rows, file.unit)
  below = days_below(periods, file.curve)
  long_gaps = gaps(periods)
  conflicting = conflicts(logbook.conflicts(edits.unstruck(mailed), settled))
  printed = "{table}\n{below}\n{long_gaps}\n{conflicting}\n{ending(outcomes, edits)}"

  // Each title is at the start of its section.
  prove appears_at(
    printed,
    below_title(
      rows.count(row => says_low(row)),
      rows.count(row => not says_gap(row)),
      rows.count(row => says_low(row) and says_interpolated(row)),
    ),
    table.size + 1,
  )

  // The gaps follow the table, the days below the band and a blank line after each.
  prove appears_at(
    printed,
    gaps_title(rows.count(row => says_gap(row))),
    table.size + below.size + 2,
  )
  printed
}

// The report's last sections, which show the messages that have a reason, and the edits.
fn ending(outcomes: [Outcome], edits: Edits) -> Text {
  unread = problems(outcomes, edits)
  if not edits.is_given { return unread }

  "{unread}\n{dismissals(outcomes, edits)}\n{decisions(edits, edits.matches(outcomes))}"
}

fn daily_table(rows: [List<Text>], unit: Str) -> Text {
  claim rows.is_empty() or any unicode.format_table(given, _) returned lined_up {
    given.size == rows.size + 1 and given[1..] == rows and result.ends_with(lined_up)
  }

  if rows.is_empty() { return "No readings were found.\n" }

  headings: List<List<Text>> = [
    ["Date", "Storage", "Target", "Lower", "Vs target", "Rain", "Notes"],
  ]
  line("Storage against the rule curve ({unit})")
    + unicode.format_table(headings + rows, [:left, :right, :right, :right, :right, :right, :left])
}

// What a reader sees in a row's Notes column.
spec fn says_low(row: [Text]) -> Bool { row.size == 7 and row[6].starts_with("BELOW BAND") }

spec fn says_interpolated(row: [Text]) -> Bool {
  row.size == 7 and row[6].ends_with("interpolated")
}

spec fn says_entered(row: [Text]) -> Bool { row.size == 7 and row[6].ends_with("entered") }

spec fn says_gap(row: [Text]) -> Bool { row.size == 7 and row[6].starts_with("no readings") }

spec fn shows(row: [Text], period: Period, rule_curve: Curve) -> Bool {
  row.size == 7
    and row[0] == "{Date.from_day_number(period.first_day())}"
    and (not says_gap(row) or row[1] == "")
    and says_low(row) == spells.is_low(period, rule_curve)
    and says_gap(row) == (period is :gap(_, _))
    and says_interpolated(row) == (period is :interpolated(_, _))
    and says_entered(row) == (period is :measured(reading) and reading.source == :entered)
}

spec fn shows_each(rows: [List<Text>], periods: [Period], rule_curve: Curve) -> Bool {
  rows.size == periods.size and every i, period in periods { shows(rows[i], period, rule_curve) }
}

fn daily_rows(periods: [Period], rule_curve: Curve, places: Int) -> List<List<Text>> {
  claim shows_each(result, periods, rule_curve)
  claim result.count(row => says_low(row))
    == periods.count(period => spells.is_low(period, rule_curve))
  claim result.count(row => says_gap(row)) == periods.count(period => period is :gap(_, _))
  claim result.count(row => not says_gap(row)) == periods.count(period => period is not :gap(_, _))
  claim result.count(row => says_low(row) and says_interpolated(row))
    == periods.count(period => spells.is_low(period, rule_curve) and period is :interpolated(_, _))

  periods.map(period => daily_row(period, rule_curve, places))
}

fn daily_row(period: Period, rule_curve: Curve, places: Int) -> List<Text> {
  claim shows(result, period, rule_curve)

  date = Date.from_day_number(period.first_day())
  storage = period.storage() else return [
    "{date}",
    "",
    "",
    "",
    "",
    "",
    "no readings through {Date.from_day_number(period.last_day())}",
  ]

  var notes = List<Text>()
  if spells.is_low(period, rule_curve) { notes.push("BELOW BAND") }
  if period is :interpolated(_, _) { notes.push("interpolated") }
  if period is :measured(reading) and reading.source == :entered { notes.push("entered") }

  band = rule_curve.band_on(MonthDay.of_date(date))
  difference = vs_target(storage, band.target, places)
  [
    "{date}",
    fixed(storage, places),
    fixed(band.target, places),
    fixed(band.lower, places),
    "{if difference > 0 { "+" } else { "" }}{fixed(difference, places)}",
    if period is :measured(reading) and reading.rain is some(rain) { rain_text(rain) } else { "" },
    notes.join(", "),
  ]
}

spec fn below_title(low: Int, known: Int, interpolated: Int) -> [u8] {
  opaque
  if interpolated > 0 {
    "Days below the lower band: {low} of {known} ({interpolated} interpolated)\n"
  } else {
    "Days below the lower band: {low} of {known}\n"
  }
}

fn days_below(periods: [Period], rule_curve: Curve) -> Text {
  proved require is_chronological(periods)
  claim result.starts_with(
    below_title(
      periods.count(period => spells.is_low(period, rule_curve)),
      periods.count(period => period is not :gap(_, _)),
      periods.count(period => spells.is_low(period, rule_curve) and period is :interpolated(_, _)),
    )
  )

  low = periods.filter(period => spells.is_low(period, rule_curve))
  known = periods.count(period => period.storage() is not none)
  interpolated = low.count(period => period is :interpolated(_, _))
  section(
    "Days below the lower band: {low.size} of {known}{if interpolated > 0 { " ({interpolated} interpolated)" } else { "" }}",
    spells.low_spells(periods, rule_curve).map(spell => span_row(spell.first, spell.last)),
  )
}

spec fn gaps_title(count: Int) -> [u8] { "Gaps too long to fill: {count}\n" }

fn gaps(periods: [Period]) -> Text {
  claim result.starts_with(gaps_title(periods.count(period => period is :gap(_, _))))

  rows = periods.filter_map(period => if period is :gap(first, last) {
    span_row(first, last)
  } else {
    none
  })

  section("Gaps too long to fill: {rows.size}", rows)
}

fn span_row(first: DayNumber, last: DayNumber) -> List<Text> {
  (start, end) = (Date.from_day_number(first), Date.from_day_number(last))
  [
    if first == last { "{start}" } else { "{start} to {end}" },
    (last - first + 1).with_noun("day", "days"),
  ]
}

fn conflicts(found: [Conflict]) -> Text {
  var rows = List<List<Text>>()
  for conflict in found {
    rows.push(["{Date.from_day_number(conflict.kept.day)}", "kept"] + reading_cells(conflict.kept))
    rows.push(["", verdict(conflict)] + reading_cells(conflict.dropped))
  }

  section("Conflicting readings: {found.size}", rows)
}

fn verdict(conflict: Conflict) -> Text {
  if conflict.kept.source == :entered { return "overruled" }
  if conflict.dropped.received == conflict.kept.received { "not later" } else { "replaced" }
}

fn reading_cells(reading: Reading) -> List<Text> {
  rain = if reading.rain is some(figure) { ", rain {rain_text(figure)}" } else { "" }
  figures = "{exact(reading.storage)}{rain}"
  if reading.source == :entered { return [figures, "entered"] }
  [figures, reading.sender, "received {timestamp(reading.received)}"]
}

spec fn unread_title(outcomes: [Outcome], edits: Edits) -> [u8] {
  unread = outcomes.count(outcome => edits.leaves_unread(outcome))
  "Messages that couldn't be read in full: {unread} of {outcomes.size}\n"
}

fn problems(outcomes: [Outcome], edits: Edits) -> Text {
  claim every outcome in outcomes {
    if edits.leaves_unread(outcome) { result.contains(listing(outcome)) }
  }

  claim result.starts_with(unread_title(outcomes, edits))

  unread = outcomes.filter(outcome => edits.leaves_unread(outcome))
  listings("Messages that couldn't be read in full: {unread.size} of {outcomes.size}\n", unread)
}

fn dismissals(outcomes: [Outcome], edits: Edits) -> Text {
  claim every outcome in outcomes {
    if edits.dismisses(outcome) { result.contains(listing(outcome)) }
  }

  dismissed = outcomes.filter(outcome => edits.dismisses(outcome))
  listings("Dismissed messages: {dismissed.size}\n", dismissed)
}

fn listings(title: Str, outcomes: [Outcome]) -> Text {
  claim result.starts_with(title)
  claim every outcome in outcomes { result.contains(listing(outcome)) }

  var printed = Text(title)
  for outcome in outcomes { printed.add(listing(outcome)) }

  printed
}

fn listing(outcome: Outcome) -> Text {
  claim result.starts_with(line(heading(outcome)))
  claim every problem in outcome.problems { result.contains(line("    {problem}")) }

  var printed = line(heading(outcome))
  for at, problem in outcome.problems {
    invariant every done in outcome.problems[..at] { printed.contains(line("    {done}")) }

    printed.add(line("    {problem}"))
  }

  printed
}

fn heading(outcome: Outcome) -> Text {
  claim result.starts_with("  {outcome.sender}")

  received = if outcome.received is some(moment) { "  received {timestamp(moment)}" } else { "" }
  subject = if outcome.subject == "" { "" } else { "  \"{outcome.subject}\"" }
  "  {outcome.sender}{received}{subject}"
}

fn decisions(edits: Edits, matches: Map<Action, Set<Text>>) -> Text {
  claim every decision in edits.decisions { result.contains(decision_line(decision, matches)) }

  var printed = "Edits: {edits.decisions.size}\n"
  for at, decision in edits.decisions {
    invariant every done in edits.decisions[..at] { printed.contains(decision_line(done, matches)) }

    printed.add(decision_line(decision, matches))
  }

  printed
}

fn decision_line(decision: Decision, matches: Map<Action, Set<Text>>) -> Text {
  note = if decision.note == "" { "" } else { " ({decision.note})" }
  line("  row {decision.row}: {effect(decision.action, matches) else "matches nothing"}{note}")
}

fn effect(action: Action, matches: Map<Action, Set<Text>>) -> Text? {
  claim (result is none) == (action is not :enter(_, _, _) and not matches.has(action))

  match action {
    :strike(day, storage) => {
      senders = (try matches.get(action)).keys().sorted().join(", ")
      "struck {exact(storage)} for {Date.from_day_number(day)} from {senders}"
    }
    :enter(day, storage, _) => "entered {exact(storage)} for {Date.from_day_number(day)}"
    :dismiss(_, _) if not matches.has(action) => none
    :dismiss(sender, some(received)) => "dismissed {sender} received {timestamp(received)}"
    :dismiss(sender, none) => "dismissed {sender}"
  }
}

// Senders' text is only printed through `format_table`, which replaces its control characters.
fn line(words: Str) -> Text { unicode.format_table([[words]], []) }

fn section(title: Str, rows: [List<Text>]) -> Text {
  "{title}\n{unicode.format_table(rows.map(row => [Text("")] + row), [])}"
}

// One more place than any figure was given with, so that none of them is rounded.
fn places_to_show(readings: [Reading], rule_curve: Curve) -> Int {
  given = readings.map(reading => reading.storage)
    + rule_curve.points.flat_map(point => [point.band.target, point.band.lower])
  if given.all(figure => figure.units % 1000 == 0) { return 1 }
  if given.all(figure => figure.units % 100 == 0) { 2 } else { 3 }
}

fn rounded(figure: Thousandths, places: Int) -> Thousandths {
  figure.round(places, :half_up) else panic("amounts are far from a Decimal's limit")
}

// This is the difference of the figures as they're shown.
fn vs_target(storage: Amount, target: Amount, places: Int) -> Thousandths {
  rounded(storage, places) - rounded(target, places)
}

fn fixed_digits(figure: Thousandths, places: Int) -> Text {
  digits = rounded(figure, places).text()
  digits[..digits.size - (3 - places)]
}

fn fixed(figure: Thousandths, places: Int) -> Text { fixed_digits(figure, places).with_commas() }

fn exact_digits(figure: Amount) -> Text { figure.text().without_trailing_zeros() }

fn exact(figure: Amount) -> Text { exact_digits(figure).with_commas() }

fn rain_text(rain: Rain) -> Text {
  match rain {
    :trace => "trace"
    :depth(depth, unit) => "{exact(depth)} {unit}".trim()
  }
}

fn timestamp(moment: Moment) -> Text { time.Timestamp.of(moment).format_fixed(0) }
