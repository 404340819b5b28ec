// These tests run the real main on a simulated machine.
import random
import server/scenarios { CommandResult, run_command, start_command }
import ./helpers {
  clean_sheet, first, mail, refused, rising_curve, run, summary, too_old, with_files,
}

// Only this file can name `main`, so the other tests reach it through this.
pub fn with_program(files: [(Str, [u8])], scene: fn()) {
  scenarios.run(main, autostart: false, files: files, scene)
}

test "--dates settles the order of day and month" with scenarios {
  mailbox = mail("07 08:00", "Date: 2/3/2028\nStorage: 1040.25", year: 2028)
  expect run(mailbox, rising_curve).stdout.contains("could mean 2028-02-03 or 2028-03-02")
  result = run(mailbox, rising_curve, options: "--dates day-first")
  expect result.exit_code == 0
  expect result.stdout.contains("2028-03-02  1,040.250  1,040.000  940.000     +0.250\n")
}

test "files that can't be used" with scenarios {
  with_files("", () => {
    expect run_command("x curve") == refused(`"x": no such file or folder`)
    expect run_command("mail x") == refused(`"x": no such file or folder`)
    expect run_command("mail mail")
      == refused(`"mail": no row has the headings "date" and "target"`)
    expect run_command("curve curve") == refused(
      `"curve": the file isn't an mbox, because it doesn't begin with a From line that ends in LF or CR LF`
    )
    expect run_command("mail").exit_code == 2
  })
}

test "options may come before the files" with scenarios {
  with_files(mail("04 16:00", "Date: 4/3/2026\nStorage: 11,710"), () => {
    expect run_command("--csv --dates day-first mail curve")
      == clean_sheet("2026-03-04,11710.0,12000.0,11000.0,-290.0,,,mailed,no")
  })
}

test "a reader that goes away ends the tool with 141" with scenarios {
  with_files("", () => {
    process = start_command("mail curve")
    process.close_output()
    expect process.wait_for_exit(1m) == 141
  })
}

const example_mailbox: Str = embed "../example/gauges.mbox"
const example_curve: [u8] = embed "../example/curve.csv"
const example_report: Str = embed "../example/report.txt"

test "the README's example" with scenarios {
  expect run(example_mailbox, example_curve)
    == CommandResult { exit_code: 1, stdout: example_report }
}

test "an operator's message isn't taken for a mail server's folder data" with scenarios {
  folder_data = mail(
    "01 00:00",
    "This text is part of the internal format of your mail folder.",
    "Subject: DON'T DELETE THIS MESSAGE -- FOLDER INTERNAL DATA\nX-IMAP: 1772323200 0000000002",
  )
  synced = mail("01 16:00", "Storage: 10,900", "Subject: Gauge\nX-IMAP: synced")
  expected = """
    Storage against the rule curve (af)
    Date         Storage    Target     Lower  Vs target  Rain  Notes
    2026-03-01  10,900.0  12,000.0  11,000.0   -1,100.0        BELOW BAND

    Days below the lower band: 1 of 1
      2026-03-01  1 day

    Gaps too long to fill: 0

    Conflicting readings: 0

    Messages that couldn't be read in full: 0 of 1

    """
  expect run(each(synced, folder_data + synced, synced + folder_data))
    == CommandResult { exit_code: 0, stdout: expected }
}

test "a short date with dashes or points is noticed, and other numbers aren't" with scenarios {
  mailbox = mail("02 16:00", "Storage: 11,710", "Subject: Gauge 3-1-26")
    + mail("03 16:00", "2.3.26\nStorage: 11,700")
    + mail("04 16:00", "Storage: 11,690", "Subject: Gauge 03-04-26")
    + mail("05 16:00", "Storage: 11,680\nGate 2.5 turns, pumps 1-2. Call 555-123-4567.")
    + mail("07 16:00", "Date: 2026-03-06\nStorage: 11,670\nThe gauge was cleaned 3-1-26.")
  expected = """
    Storage against the rule curve (af)
    Date         Storage    Target     Lower  Vs target  Rain  Notes
    2026-03-04  11,690.0  12,000.0  11,000.0     -310.0
    2026-03-05  11,680.0  12,000.0  11,000.0     -320.0
    2026-03-06  11,670.0  12,000.0  11,000.0     -330.0

    Days below the lower band: 0 of 3

    Gaps too long to fill: 0

    Conflicting readings: 0

    Messages that couldn't be read in full: 2 of 5
      ann@dam.example  received 2026-03-02T16:00:00Z  "Gauge 3-1-26"
        it has no Date line, and mentions a day other than 2026-03-02
      ann@dam.example  received 2026-03-03T16:00:00Z  "Gauge"
        it has no Date line, and mentions a day other than 2026-03-03

    """
  expect run(mailbox) == CommandResult { exit_code: 1, stdout: expected }
}

test "a figure may begin with a point" with scenarios {
  mailbox = mail("01 16:00", "Storage 11,710\nRain .25")
    + mail("02 16:00", "Storage 11,700; rain .5 in")
    + mail("03 16:00", "Storage 11,690\nRain: .25")
    + mail("04 16:00", "Storage 11,680\nRainfall (mm) .8")
  expected = """
    Storage against the rule curve (af)
    Date         Storage    Target     Lower  Vs target    Rain  Notes
    2026-03-01  11,710.0  12,000.0  11,000.0     -290.0    0.25
    2026-03-02  11,700.0  12,000.0  11,000.0     -300.0  0.5 in
    2026-03-03  11,690.0  12,000.0  11,000.0     -310.0    0.25
    2026-03-04  11,680.0  12,000.0  11,000.0     -320.0  0.8 mm

    Days below the lower band: 0 of 4

    Gaps too long to fill: 0

    Conflicting readings: 0

    Messages that couldn't be read in full: 0 of 4

    """
  expect run(mailbox) == CommandResult { exit_code: 0, stdout: expected }
}

test "a phone's punctuation doesn't hide the day that's meant" with scenarios {
  today = mail("02 08:00", "Storage: 10,900", first("a"))
  text = each("Yesterday’s was wrong.", "yesterdays was wrong", "Sunday’s", "Fixed:March 1")
  expect summary(today + mail("02 16:00", "{text}\nStorage: 11,710", first("b")))
    == ["2026-03-02 10,900.0", "it has no Date line, and mentions a day other than 2026-03-02"]

  subject = each("Gauge 2026-03-01—corrected", "Gauge:2026-03-01")
  expect summary(today + mail("02 16:00", "Storage: 11,710", "Subject: {subject}"))
    == ["2026-03-01 11,710.0", "2026-03-02 10,900.0"]
}

test "a Content-Length header can't make the next message vanish" with scenarios {
  bobs = "From bob@dam.example Sun Mar 01 17:00:00 2026\nFrom: bob@dam.example\n\n"
    + "Date: 2026-03-01\nStorage: 10,900\n"
  text = "Date: 2026-03-01\nStorage: 11,500"
  mailbox = mail("01 16:00", text, "Content-Length: {text.size + 2 + bobs.size}") + bobs + "\n"
  expect summary(mailbox) == [
    "its Content-Length takes in what may be a message from bob@dam.example, so neither was read",
  ]
}

test "whatever the Content-Length headers say, the report names each sender" (seed: u64)
    with scenarios {
  var rng = random.new(seed), mails = List<Text>()
  folder_data = "X-IMAP: 1 2\nSubject: DON'T DELETE THIS MESSAGE -- FOLDER INTERNAL DATA\n"
  var senders = List<Text>()

  // A length is right, or covers some of the messages that follow, or is a few bytes out.
  for number in reverse 1..=5 {
    text = "Date: 2026-03-01\nStorage: {number}\n"
    covered = mails.first_items(rng.below(3)).sum(mail => mail.size)
    length = ["", "Content-Length: {text.size + covered + [0, 0, 0, 3][rng.below(4)]}\n"]
    headers =
      ["", "", "X-Status: D\n", "damaged\n", folder_data][rng.below(5)] + length[rng.below(2)]
    if not headers.contains(folder_data) { senders.push("{number}@dam.example") }
    mails.insert(
      0,
      "From {number}@dam.example Sun Mar 01 0{number}:00:00 2026\n{headers}\n{text}\n",
    )
  }

  // This overrules the others, so that each one that's read is listed as a conflict.
  last = mail("02 08:00", "Date: 2026-03-01\nStorage: 9")
  printed = run(mails.join("") + last).stdout
  for sender in senders { expect printed.contains(sender) }
}

test "a message with an honest Content-Length is read" with scenarios {
  text = "From Ann at the dam\nDate: 2026-03-01\nStorage: 10,900"
  expect summary(mail("01 16:00", text, "Content-Length: {text.size + 1}"))
    == ["2026-03-01 10,900.0"]
}

test "a time on the Date line doesn't put the reading on the wrong day" with scenarios {
  (date, reason) = each(
    ("March 2 0800", "0800-03-02 is before 1900, so its year may be a time of day"),
    (
      "2026-03-01 08:00 to 2026-03-02 08:00",
      `"2026-03-01 08:00 to 2026-03-02 08:00" isn't a date such as 2027-03-01`,
    ),
  )
  expect summary(mail("02 16:00", "Date: {date}\nStorage: 10,900", first("a"))) == [reason]
}

test "a label in cubic meters needs no colon" with scenarios {
  curve = "date,target (m3),lower\n01-01,12000,11000\n"
  expect summary(mail("01 16:00", "Storage (m3) 10,900", first("a")), curve)
    == ["2026-03-01 10,900.0"]
}

test "a typed reading from over 300 days ago is listed, and one in a sheet is read" with scenarios {
  mailbox = mail("02 12:00", "Date: March 2 2000\nStorage: 11,710")
    + mail("02 13:00", "Date: 2025-05-06\nStorage: 11,500")
    + mail("02 14:00", sheet: "date,storage\n2025-05-05,11600")
    + mail("02 15:00", "Date: 2025-05-05\nStorage: 10,400")
  expect summary(mailbox)
    == ["2025-05-05 11,600.0", "2025-05-06 11,500.0", too_old("2000-03-02"), too_old("2025-05-05")]
}

test "a Date line about something else doesn't date the reading" with scenarios {
  inspected = "Date (last inspection): 2026-02-01"
  mailbox = mail("02 14:00", "Date (yyyy-mm-dd): 2026-03-01\nStorage: 11,700")
    + mail("02 16:00", "Storage: 11,710\n{inspected}")
    + mail("03 16:00", "Date: 2026-03-03\nStorage: 11,720\n{inspected}")
  expect summary(mailbox) == [
    "2026-03-01 11,700.0",
    "2026-03-02 11,710.0",
    "2026-03-03 11,720.0",
    "it has no Date line, and mentions a day other than 2026-03-02",
  ]
}

const cut_off = "the mailbox ends in the middle of a line, so it may be cut off"

test "a mailbox that stops in the middle of a figure doesn't give its first digits" with scenarios {
  mailbox = mail("01 16:00", "Storage: 11,700")
    + mail("02 16:00", "Storage: 11,710").trim_suffix(",710\n\n")
  expect summary(mailbox) == ["2026-03-01 11,700.0", cut_off]
}

test "wherever a mailbox is cut, its readings are true, and half a line is listed" with scenarios {
  text = "Storage: 11,702\n"
  whole = mail("01 16:00", "Storage: 11,701")
    + mail("02 16:00", text.trim(), "Content-Length: {text.size}")
    + mail("03 16:00", "date,storage\n2026-03-03,11703", "Content-Type: text/csv")
    + mail("04 16:00", "Storage: 11,704", "X-Status: D")
  mailbox = whole.replace("\n", each("\n", "\r\n"))
  part = mailbox[..each(mailbox.find_or_end('\n')..mailbox.size) + 1]
  lines = summary(part)
  rows = lines.filter(line => line.starts_with("2026"))
  for at, row in rows { expect row == "2026-03-0{at + 1} 11,70{at + 1}.0" }
  if part.ends_with("\n") {
    expect not lines.has(cut_off)
  } else {
    expect lines == rows + [cut_off]
  }

  // Only the last message is given up.
  expect rows.size >= part.count("16:00:00 2026") - 1
}

test "a message that's cut off still names a sender that its Content-Length hides" with scenarios {
  text = "Storage: 11,500\n\nFrom bob@dam.example Sun Mar 01 17:00:00 2026\n\nStorage: 10"
  expect summary(mail("01 16:00", text, "Content-Length: {text.size}").trim()) == [
    cut_off,
    "its Content-Length takes in what may be a message from bob@dam.example, so neither was read",
  ]
}

test "a dam's number in the subject isn't taken for the day" with scenarios {
  mailbox = mail("02 16:00", "Storage: 10,900", "Subject: Dam 2 - March 2026")
    + mail("03 16:00", "Storage: 11,050", "Subject: Dam 2 - March 2026")
    + mail("04 16:00", "Storage: 11,200", "Subject: Dam 2 - March 2026")
    + mail("05 16:00", "Storage: 11,300", "Subject: Gauge #2, March 2026")
    + mail("06 16:00", "Storage: 11,400", "Subject: Dam 2 (March 2026)")
    + mail("09 16:00", "Storage: 11,500", "Subject: Gauge 7 March 2026")
    + mail("10 16:00", "Storage: 11,600", "Subject: Gauge 8 - Mar - 2026")
  expect summary(mailbox) == [
    "2026-03-02 10,900.0",
    "2026-03-03 11,050.0",
    "2026-03-04 11,200.0",
    "2026-03-05 11,300.0",
    "2026-03-06 11,400.0",
    "2026-03-07 11,500.0",
    "2026-03-08 11,600.0",
  ]
}

test "a mailbox may mix encodings, HTML and a time from a Received header" with scenarios {
  printable =
    "Content-Type: text/plain; charset=iso-8859-1\nContent-Transfer-Encoding: quoted-printable"
  page =
    "<p><b>Storage:</b> <span hidden>9</span>10,950</p><blockquote>Storage: 11,680</blockquote>"
  relayed = "Received: by mail.dam.example; Tue, 03 Mar 2026 10:00:05 -0800"
  mailbox = mail(
    "01 16:00",
    "U3RvcmFnZTogMTEsNzEwClJhaW46IHRyYWNlCg==",
    "Content-Transfer-Encoding: base64",
  )
    + mail("02 16:00", "Storage:=A011,=\n680", printable)
    + mail("03 16:00", page, "Content-Type: text/html")
    + "From ann@dam.example\n{relayed}\n\nDate: 2026-03-02\nStorage: 11,670\n\n"
  expected = """
    Storage against the rule curve (af)
    Date         Storage    Target     Lower  Vs target   Rain  Notes
    2026-03-01  11,710.0  12,000.0  11,000.0     -290.0  trace
    2026-03-02  11,670.0  12,000.0  11,000.0     -330.0
    2026-03-03  10,950.0  12,000.0  11,000.0   -1,050.0         BELOW BAND

    Days below the lower band: 1 of 3
      2026-03-03  1 day

    Gaps too long to fill: 0

    Conflicting readings: 1
      2026-03-02  kept      11,670  ann@dam.example  received 2026-03-03T18:00:05Z
                  replaced  11,680  ann@dam.example  received 2026-03-02T16:00:00Z

    Messages that couldn't be read in full: 0 of 4

    """
  expect run(mailbox) == CommandResult { exit_code: 0, stdout: expected }
}
