// A slow model that makes the --csv sheet out of the printed table.
import random
import time
import server/scenarios
import ../helpers { mail, rising_curve, run, sheet_headings }

// What the sheet should say of a row of the table. A gap's row has no figures, so "?" stands for
// its days' target and lower band.
fn model_sheet_rows(row: Str) -> List<Text> {
  words = row.replace(",", "").replace("+", "").words().list()
  if words[1] == "no" {
    (start, end) = (time.Date.parse(words[0]), time.Date.parse(words[4]))
    return (start else panic("no date")).through(end else panic("no date"))
      .map(date => "{date},,?,?,,,,missing,")
  }

  rest = words[5..]
  rain = rest.first_where(word => word == "trace" or word[0].is_digit()) else ""
  unit = if rest.has("mm") { "mm" } else if rest.has("in") or rest.has("in.") { "in" } else { "" }
  source = rest.first_where(word => word is "entered" | "interpolated") else "mailed"
  ["{words[..5].join(",")},{rain},{unit},{source},{if rest.has("BELOW") { "yes" } else { "no" }}"]
}

fn without_missing_figures(row: Str) -> Text {
  cells = row.split(',').list()
  if cells[7] == "missing" { "{cells[..2].join(",")},?,?,{cells[4..].join(",")}" } else { row }
}

test "for any mail and edits, the sheet says what the table does" (seed: u64) with scenarios {
  var rng = random.new(seed), mailbox = "", sheet = "action,date,storage,rain\n"
  storages = ["0", "899", "930", "1000", "1,040", "1,020.5", "940.004", "1,000,000,000,000"]
  rains = ["", "", "trace", "0", "0.25 in", "1,200 mm"]
  for date in ["02-24", "02-25", "02-27", "02-29", "03-01", "03-05", "03-06", "03-11"] {
    (storage, rain) = (storages[rng.below(storages.size)], rains[rng.below(rains.size)])
    if rng.below(2) == 0 {
      label = ["Rain", "Rain (in.)", "Rain (YTD)"][rng.below(3)]
      mailbox.add(
        mail("11 08:00", "Date: 2028-{date}\nStorage: {storage}\n{label}: {rain}", year: 2028)
      )
    }

    if rng.below(6) == 0 { sheet.add("enter,2028-{date},\"{storage}\",\"{rain}\"\n") }
    if rng.below(12) == 0 { sheet.add("strike,2028-{date},\"{storage}\"\n") }
  }

  usual = run(mailbox, rising_curve, edits: sheet)
  charted = run(mailbox, rising_curve, edits: sheet, options: "--csv")
  table = usual.stdout.cut_text("\n\n").0.lines().filter(row => row.starts_with("2028"))
  expect charted.stdout.lines().map(row => without_missing_figures(row))
    == [Text(sheet_headings.trim())] + table.flat_map(row => model_sheet_rows(row))
  expect usual.exit_code <= 1 and charted.exit_code == usual.exit_code
  expect usual.stdout.ends_with(charted.stderr)
  expect (charted.stderr == "")
    == (usual.stdout.contains("in full: 0 of") and usual.stdout.ends_with("Edits: 0\n"))
}
