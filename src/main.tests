// These tests run the real main on a simulated machine.
import server/scenarios { CommandResult, run_command, start_command, write_file }

const curve_csv = "date,target (af),lower\n02-27,1000,900\n03-08,1100,1000\n"

// `received` is a day and a time in March 2028.
fn mail(received: Str, text: Str, sender: Str = "ann@dam.example") -> Text {
  "From {sender} Wed Mar {received} 2028\nFrom: {sender}\nSubject: Gauge\n\n{text}\n\n"
}

fn with_mailbox(mailbox: Str, scene: fn()) {
  scenarios.run(main, autostart: false, files: [("curve", curve_csv)], () => {
    write_file("mail", mailbox)
    scene()
  })
}

test "a whole report" with scenarios {
  mailbox = mail("02 12:00:00", "Date: 2028-03-02\nStorage: 900", "bob@dam.example")
    + mail("01 08:00:00", "Date: 2028-02-27\nStorage: 1,020 af\nRain: 0.25 in")
    + mail("02 08:00:00", "Date: 2028-03-02\nStorage: 9000\nRain: trace")
    + mail("03 08:00:00", "The gauge is iced over.")
    + mail("07 08:00:00", "Date: 2028-03-07\nStorage: 950")
    + mail("07 08:00:00", "Date: 2028-03-07\nStorage: 951")
  expected = """
    Storage against the rule curve (af)
    Date        Storage   Target  Lower  Vs target     Rain  Notes
    2028-02-27  1,020.0  1,000.0  900.0      +20.0  0.25 in
    2028-02-28    990.0  1,010.0  910.0      -20.0           interpolated
    2028-02-29    960.0  1,020.0  920.0      -60.0           interpolated
    2028-03-01    930.0  1,030.0  930.0     -100.0           interpolated
    2028-03-02    900.0  1,040.0  940.0     -140.0           BELOW BAND
    2028-03-03                                               no readings through 2028-03-06
    2028-03-07    950.0  1,090.0  990.0     -140.0           BELOW BAND

    Days below the lower band: 2 of 6
      2028-03-02  1 day
      2028-03-07  1 day

    Gaps too long to fill: 1
      2028-03-03 to 2028-03-06  4 days

    Conflicting readings: 2
      2028-03-02  kept       900                bob@dam.example  received 2028-03-02T12:00:00Z
                  replaced   9,000, rain trace  ann@dam.example  received 2028-03-02T08:00:00Z
      2028-03-07  kept       950                ann@dam.example  received 2028-03-07T08:00:00Z
                  not later  951                ann@dam.example  received 2028-03-07T08:00:00Z

    Messages that couldn't be read in full: 1 of 6
      ann@dam.example  received 2028-03-03T08:00:00Z  "Gauge"
        no storage figure was found

    """
  with_mailbox(mailbox, () => {
    expect run_command("mail curve") == CommandResult { exit_code: 1, stdout: expected }
  })
}

test "--dates settles the order of day and month" with scenarios {
  with_mailbox(mail("07 08:00:00", "Date: 2/3/2028\nStorage: 1040.25"), () => {
    expect run_command("mail curve").stdout.contains("could mean 2028-02-03 or 2028-03-02")
    result = run_command("mail curve --dates day-first")
    expect result.exit_code == 0
    expect result.stdout.contains("2028-03-02  1,040.250  1,040.000  940.000     +0.250\n")
  })
}

test "a sender can't write to the terminal" with scenarios {
  text = "Date: 2028-03-01\nStorage: 1\nRain (\u{1b}c): 1\nDate: \u{1b}[2J\nStorage: 2"
  with_mailbox(mail("07 08:00:00", text, "a\u{1b}c@dam.example"), () => {
    expect not run_command("mail curve").stdout.contains("\u{1b}")
  })
}

test "an empty mailbox" with scenarios {
  with_mailbox("", () => {
    result = run_command("mail curve")
    expect result.exit_code == 1 and result.stdout.starts_with("No readings were found.\n")
  })
}

fn refused(reason: Str) -> CommandResult {
  CommandResult { exit_code: 2, stderr: "rulecurve: {reason}\n" }
}

test "files that can't be used" with scenarios {
  with_mailbox("", () => {
    expect run_command("x curve") == refused(`"x": no such file or folder`)
    expect run_command("mail x") == refused(`"x": no such file or folder`)
    expect run_command("mail mail")
      == refused(`"mail": no row has the headings "date" and "target"`)
    expect run_command("curve curve") == refused(
      `"curve": the file isn't an mbox, because it doesn't begin with a From line that ends in LF or CR LF`
    )
    expect run_command("mail").exit_code == 2
  })
}

test "a reader that goes away ends the tool with 141" with scenarios {
  with_mailbox("", () => {
    process = start_command("mail curve")
    process.close_output()
    expect process.wait_for_exit(1m) == 141
  })
}

const example_mailbox: [u8] = embed "../example/gauges.mbox"
const example_curve: [u8] = embed "../example/curve.csv"
const example_report: Str = embed "../example/report.txt"

test "the README's example" with scenarios {
  with_mailbox("", () => {
    write_file("mail", example_mailbox)
    write_file("curve", example_curve)
    expect run_command("mail curve") == CommandResult { exit_code: 1, stdout: example_report }
  })
}

// `received` is a day and a time in March 2026, in UTC. It was sent then too, unless `sent` is
// given.
fn gauge(received: Str, headers: Str, text: Str, sent: Str? = none) -> Text {
  date = sent else "{received[..2]} Mar 2026 {received[3..]} +0000"
  "From ann@dam.example Sun Mar {received}:00 2026\nFrom: ann@dam.example\nDate: {date}\n"
    + "{headers}\n\n{text}\n\n"
}

fn first(id: Str) -> Text { "Subject: Gauge\nMessage-ID: <{id}@dam.example>" }

fn reply(id: Str, answers: Str, subject: Str = "Re: Gauge") -> Text {
  "Subject: {subject}\nMessage-ID: <{id}@dam.example>\nIn-Reply-To: <{answers}@dam.example>"
}

const multipart = "\nContent-Type: multipart/mixed; boundary=p"

fn with_sheet(rows: Str, text: Str = "See attached.") -> Text {
  "--p\n\n{text}\n--p\nContent-Type: text/csv; name=g.csv\n\ndate,storage\n{rows}\n--p--"
}

fn expect_report(mailbox: Str, exit_code: u8, stdout: Str) {
  with_mailbox(mailbox, () => {
    write_file("curve", "date,target (af),lower\n01-01,12000,11000\n")
    expect run_command("mail curve") == CommandResult { exit_code, stdout }
  })
}

test "a correction that's sent the next day doesn't replace that day's reading" with scenarios {
  mailbox = gauge("01 16:00", first("a"), "Storage: 17,110")
    + gauge("02 08:00", first("b"), "Storage: 10,900")
    + gauge("02 16:00", reply("c", "a"), "Sorry, typo.\nStorage: 11,710\n\n> Storage: 17,110")
  expected = """
    Storage against the rule curve (af)
    Date         Storage    Target     Lower  Vs target  Rain  Notes
    2026-03-01  17,110.0  12,000.0  11,000.0   +5,110.0
    2026-03-02  10,900.0  12,000.0  11,000.0   -1,100.0        BELOW BAND

    Days below the lower band: 1 of 2
      2026-03-02  1 day

    Gaps too long to fill: 0

    Conflicting readings: 0

    Messages that couldn't be read in full: 1 of 3
      ann@dam.example  received 2026-03-02T16:00:00Z  "Re: Gauge"
        it's a reply that names no day, so ask for it with a Date line

    """
  expect_report(mailbox, 1, expected)
}

test "replies on the same day by the sender's clock count, even from last to first" with scenarios {
  mailbox = gauge(
    "02 07:00",
    reply("c", "b", "Re: Re: Gauge"),
    "Storage: 10,710",
    "1 Mar 2026 23:00 -0800",
  )
    + gauge("01 18:00", reply("b", "a"), "Storage: 11,710", "1 Mar 2026 10:00 -0800")
    + gauge("01 16:00", first("a"), "Storage: 17,110", "1 Mar 2026 08:00 -0800")
  expected = """
    Storage against the rule curve (af)
    Date         Storage    Target     Lower  Vs target  Rain  Notes
    2026-03-01  10,710.0  12,000.0  11,000.0   -1,290.0        BELOW BAND

    Days below the lower band: 1 of 1
      2026-03-01  1 day

    Gaps too long to fill: 0

    Conflicting readings: 2
      2026-03-01  kept      10,710  ann@dam.example  received 2026-03-02T07:00:00Z
                  replaced  17,110  ann@dam.example  received 2026-03-01T16:00:00Z
      2026-03-01  kept      10,710  ann@dam.example  received 2026-03-02T07:00:00Z
                  replaced  11,710  ann@dam.example  received 2026-03-01T18:00:00Z

    Messages that couldn't be read in full: 0 of 3

    """
  expect_report(mailbox, 0, expected)
}

test "a reply may name its day on a Date line, in its subject or in a sheet" with scenarios {
  mailbox = gauge("01 16:00", first("a"), "Storage: 17,110")
    + gauge("02 16:00", reply("b", "a"), "Date: 2026-03-01\nStorage: 11,710")
    + gauge("03 16:00", reply("c", "gone", "Re: Gauge 2026-03-02"), "Storage: 11,600")
    + gauge("04 16:00", reply("d", "a", "RE: Gauge") + multipart, with_sheet("2026-03-04,11400"))
  expected = """
    Storage against the rule curve (af)
    Date         Storage    Target     Lower  Vs target  Rain  Notes
    2026-03-01  11,710.0  12,000.0  11,000.0     -290.0
    2026-03-02  11,600.0  12,000.0  11,000.0     -400.0
    2026-03-03  11,500.0  12,000.0  11,000.0     -500.0        interpolated
    2026-03-04  11,400.0  12,000.0  11,000.0     -600.0

    Days below the lower band: 0 of 4

    Gaps too long to fill: 0

    Conflicting readings: 1
      2026-03-01  kept      11,710  ann@dam.example  received 2026-03-02T16:00:00Z
                  replaced  17,110  ann@dam.example  received 2026-03-01T16:00:00Z

    Messages that couldn't be read in full: 0 of 4

    """
  expect_report(mailbox, 0, expected)
}

test "an undated reply that doesn't lead back to a reading is listed" with scenarios {
  mailbox = gauge("01 08:00", "Subject: Reservoir\nMessage-ID: <a@dam.example>", "Storage: 11,700")
    + gauge("01 09:00", "Subject: RE: Reservoir\nMessage-ID: <b@dam.example>", "Storage: 11,710")
    + gauge("01 10:00", reply("c", "gone", "Gauge"), "Storage: 11,720")
    + gauge("01 11:00", reply("d", "c"), "Storage: 11,730")
    + gauge("01 12:00", reply("e", "e"), "Storage: 11,740")
  expected = """
    Storage against the rule curve (af)
    Date         Storage    Target     Lower  Vs target  Rain  Notes
    2026-03-01  11,700.0  12,000.0  11,000.0     -300.0

    Days below the lower band: 0 of 1

    Gaps too long to fill: 0

    Conflicting readings: 0

    Messages that couldn't be read in full: 4 of 5
      ann@dam.example  received 2026-03-01T09:00:00Z  "RE: Reservoir"
        it's a reply that names no day, so ask for it with a Date line
      ann@dam.example  received 2026-03-01T10:00:00Z  "Gauge"
        it's a reply that names no day, so ask for it with a Date line
      ann@dam.example  received 2026-03-01T11:00:00Z  "Re: Gauge"
        it's a reply that names no day, so ask for it with a Date line
      ann@dam.example  received 2026-03-01T12:00:00Z  "Re: Gauge"
        it's a reply that names no day, so ask for it with a Date line

    """
  expect_report(mailbox, 1, expected)
}

test "an undated reply to a reading for another day, or for several, is listed" with scenarios {
  mailbox = gauge("02 08:00", first("a"), "Date: 2026-03-01\nStorage: 11,700")
    + gauge("02 09:00", reply("b", "a"), "Storage: 11,770")
    + gauge("04 08:00", first("c") + multipart, with_sheet("2026-03-03,11500\n2026-03-04,11400"))
    + gauge("04 09:00", reply("d", "c"), "Storage: 11,550")
    + gauge("05 09:00", reply("e", "c"), "That was wrong yesterday.\nStorage: 11,440")
  expected = """
    Storage against the rule curve (af)
    Date         Storage    Target     Lower  Vs target  Rain  Notes
    2026-03-01  11,700.0  12,000.0  11,000.0     -300.0
    2026-03-02  11,600.0  12,000.0  11,000.0     -400.0        interpolated
    2026-03-03  11,500.0  12,000.0  11,000.0     -500.0
    2026-03-04  11,400.0  12,000.0  11,000.0     -600.0

    Days below the lower band: 0 of 4

    Gaps too long to fill: 0

    Conflicting readings: 0

    Messages that couldn't be read in full: 3 of 5
      ann@dam.example  received 2026-03-02T09:00:00Z  "Re: Gauge"
        it's a reply that names no day, so ask for it with a Date line
      ann@dam.example  received 2026-03-04T09:00:00Z  "Re: Gauge"
        it's a reply that names no day, so ask for it with a Date line
      ann@dam.example  received 2026-03-05T09:00:00Z  "Re: Gauge"
        it has no Date line, and mentions a day other than 2026-03-05

    """
  expect_report(mailbox, 1, expected)
}
