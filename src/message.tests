import time { Date }
import ./helpers { found, message_of, moment, outcome_of, too_old, with_file }
import ./outcome { UndatedReply }
import ./reading { Reading }

test "a typed reading" {
  expect outcome_of(message_of("Date: 2027-01-03\nStorage: 1,200\nRain: 2 mm")).readings == [
    Reading {
      day: 20_821,
      storage: 1200,
      rain: :depth(2, "mm"),
      sender: "ann@dam.example",
      received: moment("2027-03-05T02:00:30Z"),
    },
  ]
}

test "the day comes from the text, or else the subject, or else the sender's clock" {
  expect found(message_of("Date: 2027-03-01\nStorage: 5", "Subject: 2027-03-02\n"))
    == ["2027-03-01 5"]
  expect found(message_of("Storage: 5", "Subject: Re: Gauge 2027-03-02\n")) == ["2027-03-02 5"]
  expect found(message_of("Storage: 5")) == ["2027-03-04 5"]
}

test "an undated reading isn't put on a day that's in doubt" {
  message = each(
    message_of("Sorry, yesterday's was wrong.\nStorage: 5"),
    message_of("Storage: 5", "Subject: Gauge for March 3\n"),
    message_of("Storage: 5\nOn Wed, Mar 3, 2027 Ann wrote:\n> Storage: 4"),
  )
  expect found(message) == ["it has no Date line, and mentions a day other than 2027-03-04"]
}

type Short = Int where 0 <= it <= 99

test "three short numbers mean the same with dashes or points as with slashes" (
  a: Short,
  b: Short,
  c: Short,
  is_padded: Bool,
) {
  numbers = [a, b, c].map(number => number.zero_pad(if is_padded { 2 } else { 1 }))
  for place in ["#", "Gauge #.", "(#)", "#, am", "#am", "#...", "#-am", "for #_0800", "no.#"] {
    [slashes, dashes, points] = ["/", "-", "."].map(mark => {
      words = place.replace("#", numbers.join(mark))
      (
        found(message_of("Storage: 5", "Subject: {words}\n")),
        found(message_of("{words}\nStorage: 5")),
      )
    }) else panic("there are three marks")

    expect dashes == slashes
    expect points == slashes
  }
}

test "a short date only lets a reading through on the day that it could mean" (date: Date) {
  could_be_today = (date.month, date.day) is (3, 4) | (4, 3)
  numbers = each([date.month, date.day, 27], [date.day, date.month, 27])
  subject = "Subject: Gauge {numbers.map(number => "{number}").join(each("/", "-", "."))}\n"
  expect found(message_of("Storage: 5", subject))
    == if could_be_today {
      ["2027-03-04 5"]
    } else {
      ["it has no Date line, and mentions a day other than 2027-03-04"]
    }
}

test "a day in the future is refused, and the others are read" {
  expect found(
    message_of("Date: 2027-03-06\nStorage: 6\nDate: 2027-03-05\nStorage: 5\nDate: 2027-03-04")
  )
    == [
      "2027-03-05 5",
      "2027-03-06 hadn't begun when the message was received",
      "there's no storage figure for 2027-03-04",
    ]
}

test "a message that was cut short isn't read" {
  [problem] = found(message_of("--b\n\nStorage: 12", "Content-Type: multipart/mixed; boundary=b\n"))
    else panic("one line")
  expect problem.starts_with("the message is damaged")
}

test "without a time from the mailbox, the last server's is used" {
  unknown = each(none, some(Moment.epoch()))
  hops = "Received: by b; Fri, 5 Mar 2027 04:00:00 +0100\nReceived: by a; Fri, 5 Mar 2027 02:00:00 +0000\n"
  relayed = mbox.Message { ..message_of("Storage: 5", hops), received_at: unknown }
  expect outcome_of(relayed).received == moment("2027-03-05T03:00:00Z")
  expect found(mbox.Message { ..message_of("Storage: 5"), received_at: unknown })
    == ["the mailbox doesn't say when it was received"]
}

test "without a From header, the sender comes from the mailbox" {
  message = mbox.Message { bytes: concat(["\nHello"]), sender: "bob@dam.example" }
  expect outcome_of(message).sender == "bob@dam.example"
}

test "a deleted message doesn't count" {
  expect found(message_of("Storage: 5", each("X-Status: D\n", "X-Mozilla-Status: 0009\n")))
    == ["the message is marked as deleted"]
  expect found(message_of("Storage: 5", "X-Mozilla-Status: 0001\n")) == ["2027-03-04 5"]
}

test "a unit in a label or a heading has to be the curve's too" {
  refusal = `the storage "5" is in "ML", but the curve is in "af"`
  expect found(message_of("Storage (megalitres): 5")) == [refusal]
  expect found(with_file("a.csv", "date,storage ML\n2027-03-01,5\n")) == ["a.csv, row 2: {refusal}"]
}

test "a day begins when it does in the furthest time zone" {
  early = message_of("Date: 2027-03-06\nStorage: 5")
  expect found(mbox.Message { ..early, received_at: moment("2027-03-05T10:00:00Z") })
    == ["2027-03-06 5"]
  expect found(mbox.Message { ..early, received_at: moment("2027-03-05T09:59:59Z") })
    == ["2027-03-06 hadn't begun when the message was received"]
}

test "the receipt time doesn't stand in for the day that a message was sent" {
  bytes = concat(["{each("", "Date: soon\n")}\nStorage: 5"])
  expect found(mbox.Message { ..message_of(""), bytes })
    == ["it has no Date line, and doesn't say when it was sent"]
}

test "a message that names no sender anywhere" {
  message = mbox.Message { bytes: concat(["\nHello"]), sender: each("", "-") }
  expect outcome_of(message).sender == "(unknown)"
}

// The readings from a date that's typed, and from the same one in a sheet.
fn readings_dated(date: Str) -> List<Reading> {
  [
    message_of("Date: {date}\nStorage: 5"),
    with_file("a.csv", "date,storage\n\"{date}\",5"),
  ].flat_map(message => outcome_of(message).readings)
}

// From 19:00 on, four digits could really be a year, and a sheet may be that old.
type Hour = Int where 0 <= it <= 18
type Minute = Int where 0 <= it <= 59

test "a time of day doesn't make a date of what isn't one" (hour: Hour, minute: Minute) {
  for mark in ["", ":"] {
    clock = "{hour.zero_pad(2)}{mark}{minute.zero_pad(2)}"
    for date in ["March 2 #", "# 2 Mar", "# March 2", "2/14 #", "1 Mar 2027 # - 2 Mar 2027 #"] {
      expect readings_dated(date.replace("#", clock)).is_empty()
    }
  }
}

test "a whole date is read with any time after it" (hour: Hour, minute: Minute) {
  clock = "{hour}:{minute.zero_pad(2)}"
  for rest in ["", " am", ":30.25 -0800 (PST)", " to 23:59", " to 1 Mar 2027 23:59"] {
    expect readings_dated("1 Mar 2027 {clock}{rest}") == readings_dated("2027-03-01")
  }

  expect readings_dated("2027-03-01").size == 2
  expect readings_dated("1900-01-01").map(reading => reading.source) == [:sheet]
}

test "a typed reading's age runs to the day of its receipt in UTC, however it's dated" {
  received_at = moment(each("2027-03-05T00:00:00Z", "2027-03-05T23:59:59Z"))
  form = each(
    "\nDate: # May 2026\nStorage: 5",
    "Subject: Gauge # May 2026\n\nStorage: 5",
    "Date: # May 2026 23:00 -0800\n\nStorage: 5",
  )
  expect found(mbox.Message { bytes: concat([form.replace("#", "9")]), received_at })
    == ["2026-05-09 5"]
  expect found(mbox.Message { bytes: concat([form.replace("#", "8")]), received_at })
    == [too_old("2026-05-08")]
}

test "a reading is only listed for its age if nothing else refuses it" {
  expect found(message_of("Date: 2000-03-02\nStorage: 5%"))
    == [`the storage "5%" is in "%", but the curve is in "af"`]
  expect found(message_of("Date: 2000-03-02\nDate: 2000-03-03\nStorage: 5\nRain: wet"))
    == ["there's no storage figure for 2000-03-02", too_old("2000-03-03")]
}

// What a message with an undated storage gives under this subject.
fn under(subject: Str) -> (List<Text>, UndatedReply?) {
  message = message_of("Storage: 5", "Subject: {subject}\n")
  (found(message), outcome_of(message).held)
}

// Each has a number for the @, and a month and a year for the %.
const numbered_subjects: List<Text> = [
  "Dam @ - %",
  "Dam @\u{a0}– %",
  "Dam @ — %",
  "Dam @  --  %",
  "@, %",
  "Dam-@,%",
  "No.@: %",
  "Dam @:%",
  "Dam @ (%)",
  "Dam (@) %",
  "Gauge #@ %",
  "Gauge # @-%",
  "Dams 1, @ - %",
  "Dam @ - % (gauge #@ %)",
]

test "a subject says the same with a dam's number as without it" (number: Short, date: Date) {
  name = time.month_names[date.month - 1]
  for month in ["{name} 2027", "{name.first_bytes(3).upper_ascii()}.\u{a0} 2026"] {
    for form in numbered_subjects {
      subject = form.replace("@", "{number}").replace("%", month)
      numberless = form.replace("@", "").replace("%", month)
      expect under(subject) == (["2027-03-04 5"], none)
      for rest in ["Re: *", "2027-03-01 *", "* for 1 March 2027", "*, yesterday's", "* 3/1"] {
        expect under(rest.replace("*", subject)) == under(rest.replace("*", numberless))
      }
    }
  }
}

type FebruaryDay = Int where 1 <= it <= 28

test "any other number before a month is still the subject's day" (day: FebruaryDay) {
  for form in [
    "Dam @ February 2027",
    "Dam #2 @ Feb 2027",
    "Dam 2 - @ Feb 2027",
    "Dam 2 - Feb @, 2027",
    "@ - Feb - 2027",
    "@, February, 2027",
    "@-Feb 2027",
    "@—Feb 2027",
    "@. Feb 2027",
    "@th, February 2027",
    "2027-02-@ (February 2027)",
    "2027–02–@, February 2027",
    "2/@ - February 2027",
    "@ Feb 2027 - February 2027 log",
    "@ Feb 2027 8:30, February 2027 log",
  ] {
    expect found(message_of("Storage: 5", "Subject: {form.replace("@", "{day}")}\n"))
      == ["2027-02-{day.zero_pad(2)} 5"]
  }
}

test "only a subject has a dam's number, and only before a year" {
  expect found(
    each(
      message_of("Dam 2 - March 2027\nStorage: 5"),
      message_of("Storage: 5", "Subject: 2, March 0800\n"),
    )
  ) == ["it has no Date line, and mentions a day other than 2027-03-04"]
  expect found(message_of("Date: 2, March 2027\nStorage: 5")) == ["2027-03-02 5"]
}
