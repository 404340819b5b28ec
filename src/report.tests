import server/scenarios { CommandResult }
import ./helpers { mail, rising_curve, run }

test "a whole report" with scenarios {
  mailbox = mail("02 12:00", "Date: 2028-03-02\nStorage: 900", sender: "bob", year: 2028)
    + mail("01 08:00", "Date: 2028-02-27\nStorage: 1,020 af\nRain: 0.25 in", year: 2028)
    + mail("02 08:00", "Date: 2028-03-02\nStorage: 9000\nRain: trace", year: 2028)
    + mail("03 08:00", "The gauge is iced over.", year: 2028)
    + mail("07 08:00", "Date: 2028-03-07\nStorage: 950", year: 2028)
    + mail("07 08:00", "Date: 2028-03-07\nStorage: 951", year: 2028)
  expected = """
    Storage against the rule curve (af)
    Date        Storage   Target  Lower  Vs target     Rain  Notes
    2028-02-27  1,020.0  1,000.0  900.0      +20.0  0.25 in
    2028-02-28    990.0  1,010.0  910.0      -20.0           interpolated
    2028-02-29    960.0  1,020.0  920.0      -60.0           interpolated
    2028-03-01    930.0  1,030.0  930.0     -100.0           interpolated
    2028-03-02    900.0  1,040.0  940.0     -140.0           BELOW BAND
    2028-03-03                                               no readings through 2028-03-06
    2028-03-07    950.0  1,090.0  990.0     -140.0           BELOW BAND

    Days below the lower band: 2 of 6
      2028-03-02  1 day
      2028-03-07  1 day

    Gaps too long to fill: 1
      2028-03-03 to 2028-03-06  4 days

    Conflicting readings: 2
      2028-03-02  kept       900                bob@dam.example  received 2028-03-02T12:00:00Z
                  replaced   9,000, rain trace  ann@dam.example  received 2028-03-02T08:00:00Z
      2028-03-07  kept       950                ann@dam.example  received 2028-03-07T08:00:00Z
                  not later  951                ann@dam.example  received 2028-03-07T08:00:00Z

    Messages that couldn't be read in full: 1 of 6
      ann@dam.example  received 2028-03-03T08:00:00Z  "Gauge"
        no storage figure was found

    """
  expect run(mailbox, rising_curve) == CommandResult { exit_code: 1, stdout: expected }
}

test "a report may run across the new year" with scenarios {
  december = "From ann@dam.example Tue Dec 30 16:00:00 2025\nDate: 30 Dec 2025 16:00 +0000\n\n"
  mailbox = "{december}Storage: 11,300\n\n"
    + mail("02 16:00", "Date: 1/2/2026\nStorage: 11,210").replace("Mar", "Jan")
    + mail("02 16:00", "Storage: 11,410", sender: "bob").replace("Mar", "Jan")
  curve = "date,target (af),lower\n12-27,12000,11000\n01-06,13000,11500\n"
  expected = """
    Storage against the rule curve (af)
    Date         Storage    Target     Lower  Vs target  Rain  Notes
    2025-12-30  11,300.0  12,300.0  11,150.0   -1,000.0
    2025-12-31  11,270.0  12,400.0  11,200.0   -1,130.0        interpolated
    2026-01-01  11,240.0  12,500.0  11,250.0   -1,260.0        BELOW BAND, interpolated
    2026-01-02  11,210.0  12,600.0  11,300.0   -1,390.0        BELOW BAND

    Days below the lower band: 2 of 4 (1 interpolated)
      2026-01-01 to 2026-01-02  2 days

    Gaps too long to fill: 0

    Conflicting readings: 1
      2026-01-02  kept       11,210  ann@dam.example  received 2026-01-02T16:00:00Z
                  not later  11,410  bob@dam.example  received 2026-01-02T16:00:00Z

    Messages that couldn't be read in full: 0 of 3

    """
  expect run(mailbox, curve, options: "--dates month-first")
    == CommandResult { exit_code: 0, stdout: expected }
}

test "an empty mailbox" with scenarios {
  result = run("")
  expect result.exit_code == 1 and result.stdout.starts_with("No readings were found.\n")
}

// The words in the table's row for a reading on 1 March 2026.
fn row_for(storage: Str, points: Str) -> Text {
  result = run(mail("01 16:00", "Storage: {storage}"), "date,target (af),lower\n{points}\n")
  result.stdout.lines()[2].words().list()[1..].join(" ")
}

test "the table has one more place than any storage or curve figure" with scenarios {
  (storage, points, expected) = each(
    ("10", "01-01,10,8", "10.0 10.0 8.0 0.0"),
    ("10.5", "01-01,10,8", "10.50 10.00 8.00 +0.50"),
    ("10", "01-01,10.5,8", "10.00 10.50 8.00 -0.50"),
    ("10", "01-01,10,8.25", "10.000 10.000 8.250 0.000"),
  )
  expect row_for(storage, points) == expected
}

test "a half rounds up, and the difference is that of the figures shown" with scenarios {
  expect row_for("20", "02-29,10,0\n03-04,11,0") == "20.0 10.3 0.0 +9.7"
}

test "a day is judged before its figures are rounded" with scenarios {
  expect row_for("8", "02-29,10,8\n04-09,10,9") == "8.0 10.0 8.0 -2.0 BELOW BAND"
}

test "a message is listed with all its reasons, and without what it lacks" with scenarios {
  mailbox = "From bob@dam.example\n\nStorage: 5\n\n"
    + mail("02 16:00", "Storage: 5%", sheet: "date,storage\nsoon,5")
  expected = """
    No readings were found.

    Days below the lower band: 0 of 0

    Gaps too long to fill: 0

    Conflicting readings: 0

    Messages that couldn't be read in full: 2 of 2
      bob@dam.example
        the mailbox doesn't say when it was received
      ann@dam.example  received 2026-03-02T16:00:00Z  "Gauge"
        g.csv, row 2: "soon" isn't a date such as 2027-03-01
        the storage "5%" is in "%", but the curve is in "af"

    """
  expect run(mailbox) == CommandResult { exit_code: 1, stdout: expected }
}

test "each message is listed with its own reason" with scenarios {
  workbook =
    "Content-Type: application/octet-stream\nContent-Disposition: attachment; filename=g.xlsx"
  mixed = "Subject: Gauge\nContent-Type: multipart/mixed; boundary=p"
  mailbox = mail("01 16:00", "--p\n\nStorage: 11,710\n--p\n{workbook}\n\nPK\n--p--", mixed)
    + mail("02 16:00", "Storage: 14,444 ML")
    + mail("03 08:00", "Date: 2026-03-04\nStorage: 11,650")
    + mail("04 16:00", "Date: 3/4/2026\nStorage: 11,640")
    + mail("05 16:00", "Storage: 11,630", "Subject: Gauge\nX-Status: D")
  expected = """
    Storage against the rule curve (af)
    Date         Storage    Target     Lower  Vs target  Rain  Notes
    2026-03-01  11,710.0  12,000.0  11,000.0     -290.0

    Days below the lower band: 0 of 1

    Gaps too long to fill: 0

    Conflicting readings: 0

    Messages that couldn't be read in full: 5 of 5
      ann@dam.example  received 2026-03-01T16:00:00Z  "Gauge"
        g.xlsx: a workbook can't be read, so ask for it as CSV
      ann@dam.example  received 2026-03-02T16:00:00Z  "Gauge"
        the storage "14,444 ML" is in "ML", but the curve is in "af"
      ann@dam.example  received 2026-03-03T08:00:00Z  "Gauge"
        2026-03-04 hadn't begun when the message was received
      ann@dam.example  received 2026-03-04T16:00:00Z  "Gauge"
        "3/4/2026" could mean 2026-03-04 or 2026-04-03 (see --dates)
      ann@dam.example  received 2026-03-05T16:00:00Z  "Gauge"
        the message is marked as deleted

    """
  expect run(mailbox) == CommandResult { exit_code: 1, stdout: expected }
}

test "a sender can't write to the terminal" with scenarios {
  text = "Date: 2028-03-01\nStorage: 1\nRain (\u{1b}c): 1\nDate: \u{1b}[2J\nStorage: 2"
  mailbox = mail("07 08:00", text, sender: "a\u{1b}c", year: 2028)
  expect not run(mailbox).stdout.contains("\u{1b}")
}
