import extra/mbox
import server/scenarios
import ./helpers { first, found, mail, message_of, moment, outcome_of, summary, too_old, with_file }

test "a unit in a label or a heading has to be the curve's too" {
  refusal = `the storage "5" is in "ML", but the curve is in "af"`
  expect found(message_of("Storage (megalitres): 5")) == [refusal]
  expect found(with_file("a.csv", "date,storage ML\n2027-03-01,5\n")) == ["a.csv, row 2: {refusal}"]
}

test "a day in the future is refused, and the others are read" {
  expect found(
    message_of("Date: 2027-03-06\nStorage: 6\nDate: 2027-03-05\nStorage: 5\nDate: 2027-03-04")
  )
    == [
      "2027-03-05 5",
      "2027-03-06 hadn't begun when the message was received",
      "there's no storage figure for 2027-03-04",
    ]
}

test "a day begins when it does in the furthest time zone" {
  early = message_of("Date: 2027-03-06\nStorage: 5")
  expect found(mbox.Message { ..early, received_at: moment("2027-03-05T10:00:00Z") })
    == ["2027-03-06 5"]
  expect found(mbox.Message { ..early, received_at: moment("2027-03-05T09:59:59Z") })
    == ["2027-03-06 hadn't begun when the message was received"]
}

// The readings from a date that's typed, and from the same one in a sheet.
fn readings_dated(date: Str) -> List<Reading> {
  [
    message_of("Date: {date}\nStorage: 5"),
    with_file("a.csv", "date,storage\n\"{date}\",5"),
  ].flat_map(message => outcome_of(message).readings)
}

// From 19:00 on, four digits could really be a year, and a sheet may be that old.
type Hour = Int where 0 <= it <= 18

type Minute = Int where 0 <= it <= 59

test "a time of day doesn't make a date of what isn't one" (hour: Hour, minute: Minute) {
  for mark in ["", ":"] {
    clock = "{hour.zero_pad(2)}{mark}{minute.zero_pad(2)}"
    for date in ["March 2 #", "# 2 Mar", "# March 2", "2/14 #", "1 Mar 2027 # - 2 Mar 2027 #"] {
      expect readings_dated(date.replace("#", clock)).is_empty()
    }
  }
}

test "a whole date is read with any time after it" (hour: Hour, minute: Minute) {
  clock = "{hour}:{minute.zero_pad(2)}"
  for rest in ["", " am", ":30.25 -0800 (PST)", " to 23:59", " to 1 Mar 2027 23:59"] {
    expect readings_dated("1 Mar 2027 {clock}{rest}") == readings_dated("2027-03-01")
  }

  expect readings_dated("2027-03-01").size == 2
  expect readings_dated("1900-01-01").map(reading => reading.source) == [:sheet]
}

test "a time on the Date line doesn't put the reading on the wrong day" with scenarios {
  (date, reason) = each(
    ("March 2 0800", "0800-03-02 is before 1900, so its year may be a time of day"),
    (
      "2026-03-01 08:00 to 2026-03-02 08:00",
      `"2026-03-01 08:00 to 2026-03-02 08:00" isn't a date such as 2027-03-01`,
    ),
  )
  expect summary(mail("02 16:00", "Date: {date}\nStorage: 10,900", first("a"))) == [reason]
}

test "a typed reading's age runs to the day of its receipt in UTC, however it's dated" {
  received_at = moment(each("2027-03-05T00:00:00Z", "2027-03-05T23:59:59Z"))
  form = each(
    "\nDate: # May 2026\nStorage: 5",
    "Subject: Gauge # May 2026\n\nStorage: 5",
    "Date: # May 2026 23:00 -0800\n\nStorage: 5",
  )
  expect found(mbox.Message { bytes: concat([form.replace("#", "9")]), received_at })
    == ["2026-05-09 5"]
  expect found(mbox.Message { bytes: concat([form.replace("#", "8")]), received_at })
    == [too_old("2026-05-08")]
}

test "a reading is only listed for its age if nothing else refuses it" {
  expect found(message_of("Date: 2000-03-02\nStorage: 5%"))
    == [`the storage "5%" is in "%", but the curve is in "af"`]
  expect found(message_of("Date: 2000-03-02\nDate: 2000-03-03\nStorage: 5\nRain: wet"))
    == ["there's no storage figure for 2000-03-02", too_old("2000-03-03")]
}

test "a typed reading from over 300 days ago is listed, and one in a sheet is read" with scenarios {
  mailbox = mail("02 12:00", "Date: March 2 2000\nStorage: 11,710")
    + mail("02 13:00", "Date: 2025-05-06\nStorage: 11,500")
    + mail("02 14:00", sheet: "date,storage\n2025-05-05,11600")
    + mail("02 15:00", "Date: 2025-05-05\nStorage: 10,400")
  expect summary(mailbox)
    == ["2025-05-05 11,600.0", "2025-05-06 11,500.0", too_old("2000-03-02"), too_old("2025-05-05")]
}
