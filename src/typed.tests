import extra/mbox
import server/scenarios { CommandResult }
import ./helpers { first, found, mail, message_of, moment, outcome_of, rising_curve, run, summary }
import ./reading { Reading }

test "a typed reading" {
  expect outcome_of(message_of("Date: 2027-01-03\nStorage: 1,200\nRain: 2 mm")).readings == [
    Reading {
      day: 20_821,
      storage: 1200,
      rain: :depth(2, "mm"),
      sender: "ann@dam.example",
      received: moment("2027-03-05T02:00:30Z"),
    },
  ]
}

test "the day comes from the text, or else the subject, or else the sender's clock" {
  expect found(message_of("Date: 2027-03-01\nStorage: 5", "Subject: 2027-03-02\n"))
    == ["2027-03-01 5"]
  expect found(message_of("Storage: 5", "Subject: Re: Gauge 2027-03-02\n")) == ["2027-03-02 5"]
  expect found(message_of("Storage: 5")) == ["2027-03-04 5"]
}

test "the receipt time doesn't stand in for the day that a message was sent" {
  bytes = concat(["{each("", "Date: soon\n")}\nStorage: 5"])
  expect found(mbox.Message { ..message_of(""), bytes })
    == ["it has no Date line, and doesn't say when it was sent"]
}

test "--dates settles the order of day and month" with scenarios {
  mailbox = mail("07 08:00", "Date: 2/3/2028\nStorage: 1040.25", year: 2028)
  expect run(mailbox, rising_curve).stdout.contains("could mean 2028-02-03 or 2028-03-02")
  result = run(mailbox, rising_curve, options: "--dates day-first")
  expect result.exit_code == 0
  expect result.stdout.contains("2028-03-02  1,040.250  1,040.000  940.000     +0.250\n")
}

test "a Date line about something else doesn't date the reading" with scenarios {
  inspected = "Date (last inspection): 2026-02-01"
  mailbox = mail("02 14:00", "Date (yyyy-mm-dd): 2026-03-01\nStorage: 11,700")
    + mail("02 16:00", "Storage: 11,710\n{inspected}")
    + mail("03 16:00", "Date: 2026-03-03\nStorage: 11,720\n{inspected}")
  expect summary(mailbox) == [
    "2026-03-01 11,700.0",
    "2026-03-02 11,710.0",
    "2026-03-03 11,720.0",
    "it has no Date line, and mentions a day other than 2026-03-02",
  ]
}

test "an undated reading isn't put on a day that's in doubt" {
  message = each(
    message_of("Sorry, yesterday's was wrong.\nStorage: 5"),
    message_of("Storage: 5", "Subject: Gauge for March 3\n"),
    message_of("Storage: 5\nOn Wed, Mar 3, 2027 Ann wrote:\n> Storage: 4"),
  )
  expect found(message) == ["it has no Date line, and mentions a day other than 2027-03-04"]
}

test "a phone's punctuation doesn't hide the day that's meant" with scenarios {
  today = mail("02 08:00", "Storage: 10,900", first("a"))
  text = each("Yesterday’s was wrong.", "yesterdays was wrong", "Sunday’s", "Fixed:March 1")
  expect summary(today + mail("02 16:00", "{text}\nStorage: 11,710", first("b")))
    == ["2026-03-02 10,900.0", "it has no Date line, and mentions a day other than 2026-03-02"]

  subject = each("Gauge 2026-03-01—corrected", "Gauge:2026-03-01")
  expect summary(today + mail("02 16:00", "Storage: 11,710", "Subject: {subject}"))
    == ["2026-03-01 11,710.0", "2026-03-02 10,900.0"]
}

type Short = Int where 0 <= it <= 99

test "three short numbers mean the same with dashes or points as with slashes" (
  a: Short,
  b: Short,
  c: Short,
  is_padded: Bool,
) {
  numbers = [a, b, c].map(number => number.zero_pad(if is_padded { 2 } else { 1 }))
  for place in ["#", "Gauge #.", "(#)", "#, am", "#am", "#...", "#-am", "for #_0800", "no.#"] {
    [slashes, dashes, points] = ["/", "-", "."].map(mark => {
      words = place.replace("#", numbers.join(mark))
      (
        found(message_of("Storage: 5", "Subject: {words}\n")),
        found(message_of("{words}\nStorage: 5")),
      )
    }) else panic("there are three marks")

    expect dashes == slashes
    expect points == slashes
  }
}

test "a short date only lets a reading through on the day that it could mean" (date: Date) {
  could_be_today = (date.month, date.day) is (3, 4) | (4, 3)
  numbers = each([date.month, date.day, 27], [date.day, date.month, 27])
  subject = "Subject: Gauge {numbers.map(number => "{number}").join(each("/", "-", "."))}\n"
  expect found(message_of("Storage: 5", subject))
    == if could_be_today {
      ["2027-03-04 5"]
    } else {
      ["it has no Date line, and mentions a day other than 2027-03-04"]
    }
}

test "a short date with dashes or points is noticed, and other numbers aren't" with scenarios {
  mailbox = mail("02 16:00", "Storage: 11,710", "Subject: Gauge 3-1-26")
    + mail("03 16:00", "2.3.26\nStorage: 11,700")
    + mail("04 16:00", "Storage: 11,690", "Subject: Gauge 03-04-26")
    + mail("05 16:00", "Storage: 11,680\nGate 2.5 turns, pumps 1-2. Call 555-123-4567.")
    + mail("07 16:00", "Date: 2026-03-06\nStorage: 11,670\nThe gauge was cleaned 3-1-26.")
  expected = """
    Storage against the rule curve (af)
    Date         Storage    Target     Lower  Vs target  Rain  Notes
    2026-03-04  11,690.0  12,000.0  11,000.0     -310.0
    2026-03-05  11,680.0  12,000.0  11,000.0     -320.0
    2026-03-06  11,670.0  12,000.0  11,000.0     -330.0

    Days below the lower band: 0 of 3

    Gaps too long to fill: 0

    Conflicting readings: 0

    Messages that couldn't be read in full: 2 of 5
      ann@dam.example  received 2026-03-02T16:00:00Z  "Gauge 3-1-26"
        it has no Date line, and mentions a day other than 2026-03-02
      ann@dam.example  received 2026-03-03T16:00:00Z  "Gauge"
        it has no Date line, and mentions a day other than 2026-03-03

    """
  expect run(mailbox) == CommandResult { exit_code: 1, stdout: expected }
}

// What a message with an undated storage gives under this subject.
fn under(subject: Str) -> (List<Text>, UndatedReply?) {
  message = message_of("Storage: 5", "Subject: {subject}\n")
  (found(message), outcome_of(message).held)
}

// Each has a number for the @, and a month and a year for the %.
const numbered_subjects: List<Text> = [
  "Dam @ - %",
  "Dam @\u{a0}– %",
  "Dam @ — %",
  "Dam @  --  %",
  "@, %",
  "Dam-@,%",
  "No.@: %",
  "Dam @:%",
  "Dam @ (%)",
  "Dam (@) %",
  "Gauge #@ %",
  "Gauge # @-%",
  "Dams 1, @ - %",
  "Dam @ - % (gauge #@ %)",
]

test "a subject says the same with a dam's number as without it" (number: Short, date: Date) {
  name = time.month_names[date.month - 1]
  for month in ["{name} 2027", "{name.first_bytes(3).upper_ascii()}.\u{a0} 2026"] {
    for form in numbered_subjects {
      subject = form.replace("@", "{number}").replace("%", month)
      numberless = form.replace("@", "").replace("%", month)
      expect under(subject) == (["2027-03-04 5"], none)
      for rest in ["Re: *", "2027-03-01 *", "* for 1 March 2027", "*, yesterday's", "* 3/1"] {
        expect under(rest.replace("*", subject)) == under(rest.replace("*", numberless))
      }
    }
  }
}

type FebruaryDay = Int where 1 <= it <= 28

test "any other number before a month is still the subject's day" (day: FebruaryDay) {
  for form in [
    "Dam @ February 2027",
    "Dam #2 @ Feb 2027",
    "Dam 2 - @ Feb 2027",
    "Dam 2 - Feb @, 2027",
    "@ - Feb - 2027",
    "@, February, 2027",
    "@-Feb 2027",
    "@—Feb 2027",
    "@. Feb 2027",
    "@th, February 2027",
    "2027-02-@ (February 2027)",
    "2027–02–@, February 2027",
    "2/@ - February 2027",
    "@ Feb 2027 - February 2027 log",
    "@ Feb 2027 8:30, February 2027 log",
  ] {
    expect found(message_of("Storage: 5", "Subject: {form.replace("@", "{day}")}\n"))
      == ["2027-02-{day.zero_pad(2)} 5"]
  }
}

test "only a subject has a dam's number, and only before a year" {
  expect found(
    each(
      message_of("Dam 2 - March 2027\nStorage: 5"),
      message_of("Storage: 5", "Subject: 2, March 0800\n"),
    )
  ) == ["it has no Date line, and mentions a day other than 2027-03-04"]
  expect found(message_of("Date: 2, March 2027\nStorage: 5")) == ["2027-03-02 5"]
}

test "a dam's number in the subject isn't taken for the day" with scenarios {
  mailbox = mail("02 16:00", "Storage: 10,900", "Subject: Dam 2 - March 2026")
    + mail("03 16:00", "Storage: 11,050", "Subject: Dam 2 - March 2026")
    + mail("04 16:00", "Storage: 11,200", "Subject: Dam 2 - March 2026")
    + mail("05 16:00", "Storage: 11,300", "Subject: Gauge #2, March 2026")
    + mail("06 16:00", "Storage: 11,400", "Subject: Dam 2 (March 2026)")
    + mail("09 16:00", "Storage: 11,500", "Subject: Gauge 7 March 2026")
    + mail("10 16:00", "Storage: 11,600", "Subject: Gauge 8 - Mar - 2026")
  expect summary(mailbox) == [
    "2026-03-02 10,900.0",
    "2026-03-03 11,050.0",
    "2026-03-04 11,200.0",
    "2026-03-05 11,300.0",
    "2026-03-06 11,400.0",
    "2026-03-07 11,500.0",
    "2026-03-08 11,600.0",
  ]
}
