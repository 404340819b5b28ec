import server/scenarios { CommandResult }
import ./curve { Band }
import ./curve_file
import ./helpers { found, mail, refused, run, summary, with_file }

fn found_in_row(cells: Str, separator: Str = ",") -> List<Text> {
  found(with_file("a.csv", "date,storage,rain\n2027-03-01,{cells}\n".replace(",", separator)))
}

test "two cells are only doubted if they make a storage of up to twice the highest target" {
  joined = each("1,000", "11,710.5", "11,710 af", "24,000")
  expect found_in_row(joined)
    == ["a.csv, row 2: \"{joined}\" may be one number, so ask for it in quotes"]
  expect found_in_row(joined, each(";", "\t"))[0] == "2027-03-01 {joined.cut(',').0}"
  for cells in ["24,000.001", "11,71", "11,0.5", "11,710 mm", "11.5,710", "0,710", "11,", "11"] {
    expect found_in_row(cells) == ["2027-03-01 {cells.cut(',').0}"]
  }
}

test "a row is only listed for its comma if nothing else refuses it" {
  csv = "date,storage,rain\n2027-03-01,11,710,0\nsoon,11,710\n2027-03-09,11,710\n"
  expect found(with_file("a.csv", csv)) == [
    "a.csv, row 2: it has more cells than there are headings (is there a comma in a number?)",
    `a.csv, row 3: "soon" isn't a date such as 2027-03-01`,
    "a.csv, row 4: 2027-03-09 hadn't begun when the message was received",
  ]

  expect found(with_file("a.csv", "date,storage (ML),rain\n2027-03-01,11,710\n"))
    == [`a.csv, row 2: the storage "11" is in "ML", but the curve is in "af"`]
}

test "a row whose storage may have been split at its comma is listed" with scenarios {
  rows = """
    2026-03-01,"11,720",120
    2026-03-02,11,710,0.2
    2026-03-03,11700,0
    2026-03-04,24,000
    2026-03-05,850,120
    """
  expect summary(mail("05 16:00", sheet: "date,storage,rain (mm),notes\n{rows}")) == [
    "2026-03-01 11,720.0",
    "2026-03-02 11,710.0",
    "2026-03-03 11,700.0",
    "2026-03-04 6,275.0",
    "2026-03-05 850.0",
    `g.csv, row 3: "11,710" may be one number, so ask for it in quotes`,
    `g.csv, row 5: "24,000" may be one number, so ask for it in quotes`,
  ]
}

// From a thousand to twice the highest target below.
type Grouped = Int where 1_000 <= it <= 24_000

test "a storage is read whole or listed, with or without its quotes" (storage: Grouped)
    with scenarios {
  curve = "date,target (af),lower\n01-01,500,400\n07-01,12000,11000\n10-01,900,800\n"
  (headings, row) = each(
    ("date,storage,rain", "2026-03-01,#"),
    ("date,storage,notes", "2026-03-01,#"),
    ("date,rain,storage (af),,", "2026-03-01,0.2,#,"),
    ("storage,rain,notes,date", "#,,2026-03-01"),
  )
  figure = storage.with_commas()
  as_sheet = "Content-Type: text/csv; name=g.csv"
  split = mail("01 16:00", "{headings}\n{row.replace("#", figure)}", as_sheet)
  quoted = mail("02 16:00", "date,storage,rain\n2026-03-02,\"{figure}\",100", as_sheet)
  expect summary(split + quoted, curve) == [
    "2026-03-02 {figure}.0",
    "g.csv, row 2: \"{figure}\" may be one number, so ask for it in quotes",
  ]
}

test "an entry that's split at its comma refuses the run" with scenarios {
  sheet = "action,date,storage,rain\nenter,2026-03-02,11700,\nenter,2026-03-03,11,690\n"
  expect run(mail("01 16:00", "Storage: 11,710"), edits: sheet)
    == refused(`"edits": row 3: "11,690" may be one number, so put it in quotes`)
}

// The band of a curve that has one point, or none if that point's row is refused.
fn only_band(text: Str) -> Band? {
  file = curve_file.parse(text, none) catch e {
    expect e.reason.starts_with("row 2: ")
    return none
  }

  file.curve.points[0].band
}

// From 100,100 on, the halves of a target can pass for a small reservoir's target and lower band.
type GroupedTarget = Int where 1_000 <= it < 100_100

test "a point is read whole or refused, with or without its quotes" (
  a: GroupedTarget,
  b: GroupedTarget,
) {
  (target, lower) = (max(a, b), min(a, b))
  for spare in ["", ",", ",note", ",upper,note"] {
    for ending in ["", ".5", " af"] {
      written = [target, lower].map(figure => "{figure.with_commas()}{ending}")
      fraction = if ending == ".5" { 500 } else { 0 }
      meant = Band {
        target: Thousandths.units(1000 * target + fraction),
        lower: Thousandths.units(1000 * lower + fraction),
      }

      for is_quoted in [[true, true], [true, false], [false, true], [false, false]] {
        cells = [0, 1].map(at => if is_quoted[at] { "\"{written[at]}\"" } else { written[at] })
        expect only_band("date,target (af),lower{spare}\n01-01,{cells.join(",")}")
          == if is_quoted.has(false) { none } else { some(meant) }
      }
    }
  }
}

test "a lower band is only doubted if the next cell makes a figure of up to the target" {
  top = "date,target (af),lower,note\n01-01,12500,"
  for cells in ["1,000", "12,500", "11,800.5", "11,800 af"] {
    expect curve_file.refusal(top + cells)
      == "row 2: \"{cells}\" may be one number, so put it in quotes"
  }

  for cells in [
    "12,500.001", "800,990", "11,80", "11,8000", "11,800 ML", "0,500", "9.5,800", "11,",
  ] {
    expect curve_file.refusal(top + cells) == "accepted"
  }
}

test "a leading 0 is only doubted in three digits, and nothing is doubted without commas" {
  top = "date,target (af),lower,note\n01-01,"
  expect curve_file.refusal(top + each("0,0", "0.25,0.1", "0950,05", "950,800,050")) == "accepted"

  row = each("050,40", "950,050", "12500,11,800")
  expect curve_file.refusal(top + row).starts_with("row 2: ")
  expect curve_file.refusal((top + row).replace(",", each(";", "\t"))) == "accepted"
}

test "a curve whose figure is split at its comma is refused" with scenarios {
  mailbox = mail("01 16:00", "Storage: 11,710")
  expect run(mailbox, "date,target (af),lower,note\n01-01,11000,9500,winter\n03-01,12500,11,800\n")
    == refused(`"curve": row 3: "11,800" may be one number, so put it in quotes`)
  expect run(mailbox, "date,target (af),lower,upper,notes\n01-01,12,000,11,000\n")
    == refused(`"curve": row 2: "000" may be the end of a number, so put the whole in quotes`)
}

test "a small reservoir's curve may have a figure after its lower band" with scenarios {
  curve = "date,target (af),lower,upper,notes\n01-01,950,800,990\n"
  result = run(mail("01 16:00", "Storage: 790"), curve)
  expect result.exit_code == 0
  expect result.stdout.contains(
    "\n2026-03-01    790.0   950.0  800.0     -160.0        BELOW BAND\n"
  )
}

test "in a small reservoir's files, only a comma that makes a likely figure is doubted"
    with scenarios {
  mailbox = mail("02 16:00", sheet: "date,storage,rain (mm)\n2026-03-01,850,120\n2026-03-02,1,100")
  curve = "date,target (af),lower,upper\n01-01,950,800,990\n"
  sheet = "action,date,storage,rain (mm)\nenter,2026-03-03,790,105\n"
  expected = """
    Storage against the rule curve (af)
    Date        Storage  Target  Lower  Vs target    Rain  Notes
    2026-03-01    850.0   950.0  800.0     -100.0  120 mm
    2026-03-02    820.0   950.0  800.0     -130.0          interpolated
    2026-03-03    790.0   950.0  800.0     -160.0  105 mm  BELOW BAND, entered

    Days below the lower band: 1 of 3
      2026-03-03  1 day

    Gaps too long to fill: 0

    Conflicting readings: 0

    Messages that couldn't be read in full: 1 of 1
      ann@dam.example  received 2026-03-02T16:00:00Z  "Gauge"
        g.csv, row 3: "1,100" may be one number, so ask for it in quotes

    Dismissed messages: 0

    Edits: 1
      row 2: entered 790 for 2026-03-03

    """
  expect run(mailbox, curve, edits: sheet) == CommandResult { exit_code: 1, stdout: expected }
}
