// These tests run the real main on a simulated machine.
import random
import server/scenarios { CommandResult, run_command, start_command }
import ./helpers { clean_sheet, mail, refused, run, summary, with_files }

// Only this file can name `main`, so the other tests reach it through this.
pub fn with_program(files: [(Str, [u8])], scene: fn()) {
  scenarios.run(main, autostart: false, files: files, scene)
}

test "files that can't be used" with scenarios {
  with_files("", () => {
    expect run_command("x curve") == refused(`"x": no such file or folder`)
    expect run_command("mail x") == refused(`"x": no such file or folder`)
    expect run_command("mail mail")
      == refused(`"mail": no row has the headings "date" and "target"`)
    expect run_command("curve curve") == refused(
      `"curve": the file isn't an mbox, because it doesn't begin with a From line that ends in LF or CR LF`
    )
    expect run_command("mail").exit_code == 2
  })
}

test "options may come before the files" with scenarios {
  with_files(mail("04 16:00", "Date: 4/3/2026\nStorage: 11,710"), () => {
    expect run_command("--csv --dates day-first mail curve")
      == clean_sheet("2026-03-04,11710.0,12000.0,11000.0,-290.0,,,mailed,no")
  })
}

test "a reader that goes away ends the tool with 141" with scenarios {
  with_files("", () => {
    process = start_command("mail curve")
    process.close_output()
    expect process.wait_for_exit(1m) == 141
  })
}

const example_mailbox: Str = embed "../example/gauges.mbox"
const example_curve: [u8] = embed "../example/curve.csv"
const example_report: Str = embed "../example/report.txt"

test "the README's example" with scenarios {
  expect run(example_mailbox, example_curve)
    == CommandResult { exit_code: 1, stdout: example_report }
}

test "an operator's message isn't taken for a mail server's folder data" with scenarios {
  folder_data = mail(
    "01 00:00",
    "This text is part of the internal format of your mail folder.",
    "Subject: DON'T DELETE THIS MESSAGE -- FOLDER INTERNAL DATA\nX-IMAP: 1772323200 0000000002",
  )
  synced = mail("01 16:00", "Storage: 10,900", "Subject: Gauge\nX-IMAP: synced")
  expected = """
    Storage against the rule curve (af)
    Date         Storage    Target     Lower  Vs target  Rain  Notes
    2026-03-01  10,900.0  12,000.0  11,000.0   -1,100.0        BELOW BAND

    Days below the lower band: 1 of 1
      2026-03-01  1 day

    Gaps too long to fill: 0

    Conflicting readings: 0

    Messages that couldn't be read in full: 0 of 1

    """
  expect run(each(synced, folder_data + synced, synced + folder_data))
    == CommandResult { exit_code: 0, stdout: expected }
}

test "a Content-Length header can't make the next message vanish" with scenarios {
  bobs = "From bob@dam.example Sun Mar 01 17:00:00 2026\nFrom: bob@dam.example\n\n"
    + "Date: 2026-03-01\nStorage: 10,900\n"
  text = "Date: 2026-03-01\nStorage: 11,500"
  mailbox = mail("01 16:00", text, "Content-Length: {text.size + 2 + bobs.size}") + bobs + "\n"
  expect summary(mailbox) == [
    "its Content-Length takes in what may be a message from bob@dam.example, so neither was read",
  ]
}

test "whatever the Content-Length headers say, the report names each sender" (seed: u64)
    with scenarios {
  var rng = random.new(seed), mails = List<Text>()
  folder_data = "X-IMAP: 1 2\nSubject: DON'T DELETE THIS MESSAGE -- FOLDER INTERNAL DATA\n"
  var senders = List<Text>()

  // A length is right, or covers some of the messages that follow, or is a few bytes out.
  for number in reverse 1..=5 {
    text = "Date: 2026-03-01\nStorage: {number}\n"
    covered = mails.first_items(rng.below(3)).sum(mail => mail.size)
    length = ["", "Content-Length: {text.size + covered + [0, 0, 0, 3][rng.below(4)]}\n"]
    headers =
      ["", "", "X-Status: D\n", "damaged\n", folder_data][rng.below(5)] + length[rng.below(2)]
    if not headers.contains(folder_data) { senders.push("{number}@dam.example") }
    mails.insert(
      0,
      "From {number}@dam.example Sun Mar 01 0{number}:00:00 2026\n{headers}\n{text}\n",
    )
  }

  // This overrules the others, so that each one that's read is listed as a conflict.
  last = mail("02 08:00", "Date: 2026-03-01\nStorage: 9")
  printed = run(mails.join("") + last).stdout
  for sender in senders { expect printed.contains(sender) }
}

test "a message with an honest Content-Length is read" with scenarios {
  text = "From Ann at the dam\nDate: 2026-03-01\nStorage: 10,900"
  expect summary(mail("01 16:00", text, "Content-Length: {text.size + 1}"))
    == ["2026-03-01 10,900.0"]
}

const cut_off = "the mailbox ends in the middle of a line, so it may be cut off"

test "a mailbox that stops in the middle of a figure doesn't give its first digits" with scenarios {
  mailbox = mail("01 16:00", "Storage: 11,700")
    + mail("02 16:00", "Storage: 11,710").trim_suffix(",710\n\n")
  expect summary(mailbox) == ["2026-03-01 11,700.0", cut_off]
}

test "wherever a mailbox is cut, its readings are true, and half a line is listed" with scenarios {
  text = "Storage: 11,702\n"
  whole = mail("01 16:00", "Storage: 11,701")
    + mail("02 16:00", text.trim(), "Content-Length: {text.size}")
    + mail("03 16:00", "date,storage\n2026-03-03,11703", "Content-Type: text/csv")
    + mail("04 16:00", "Storage: 11,704", "X-Status: D")
  mailbox = whole.replace("\n", each("\n", "\r\n"))
  part = mailbox[..each(mailbox.find_or_end('\n')..mailbox.size) + 1]
  lines = summary(part)
  rows = lines.filter(line => line.starts_with("2026"))
  for at, row in rows { expect row == "2026-03-0{at + 1} 11,70{at + 1}.0" }
  if part.ends_with("\n") {
    expect not lines.has(cut_off)
  } else {
    expect lines == rows + [cut_off]
  }

  // Only the last message is given up.
  expect rows.size >= part.count("16:00:00 2026") - 1
}

test "a message that's cut off still names a sender that its Content-Length hides" with scenarios {
  text = "Storage: 11,500\n\nFrom bob@dam.example Sun Mar 01 17:00:00 2026\n\nStorage: 10"
  expect summary(mail("01 16:00", text, "Content-Length: {text.size}").trim()) == [
    cut_off,
    "its Content-Length takes in what may be a message from bob@dam.example, so neither was read",
  ]
}

test "a mailbox may mix encodings, HTML and a time from a Received header" with scenarios {
  printable =
    "Content-Type: text/plain; charset=iso-8859-1\nContent-Transfer-Encoding: quoted-printable"
  page =
    "<p><b>Storage:</b> <span hidden>9</span>10,950</p><blockquote>Storage: 11,680</blockquote>"
  relayed = "Received: by mail.dam.example; Tue, 03 Mar 2026 10:00:05 -0800"
  mailbox = mail(
    "01 16:00",
    "U3RvcmFnZTogMTEsNzEwClJhaW46IHRyYWNlCg==",
    "Content-Transfer-Encoding: base64",
  )
    + mail("02 16:00", "Storage:=A011,=\n680", printable)
    + mail("03 16:00", page, "Content-Type: text/html")
    + "From ann@dam.example\n{relayed}\n\nDate: 2026-03-02\nStorage: 11,670\n\n"
  expected = """
    Storage against the rule curve (af)
    Date         Storage    Target     Lower  Vs target   Rain  Notes
    2026-03-01  11,710.0  12,000.0  11,000.0     -290.0  trace
    2026-03-02  11,670.0  12,000.0  11,000.0     -330.0
    2026-03-03  10,950.0  12,000.0  11,000.0   -1,050.0         BELOW BAND

    Days below the lower band: 1 of 3
      2026-03-03  1 day

    Gaps too long to fill: 0

    Conflicting readings: 1
      2026-03-02  kept      11,670  ann@dam.example  received 2026-03-03T18:00:05Z
                  replaced  11,680  ann@dam.example  received 2026-03-02T16:00:00Z

    Messages that couldn't be read in full: 0 of 4

    """
  expect run(mailbox) == CommandResult { exit_code: 0, stdout: expected }
}
