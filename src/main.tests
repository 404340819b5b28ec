// These tests run the real main on a simulated machine.
import server/scenarios { CommandResult, run_command, start_command, write_file }

const curve_csv = "date,target (af),lower\n02-27,1000,900\n03-08,1100,1000\n"

// `received` is a day and a time in March 2028.
fn mail(received: Str, text: Str, sender: Str = "ann@dam.example") -> Text {
  "From {sender} Wed Mar {received} 2028\nFrom: {sender}\nSubject: Gauge\n\n{text}\n\n"
}

fn with_mailbox(mailbox: Str, scene: fn()) {
  scenarios.run(main, autostart: false, files: [("curve", curve_csv)], () => {
    write_file("mail", mailbox)
    scene()
  })
}

test "a whole report" with scenarios {
  mailbox = mail("02 12:00:00", "Date: 2028-03-02\nStorage: 900", "bob@dam.example")
    + mail("01 08:00:00", "Date: 2028-02-27\nStorage: 1,020 af\nRain: 0.25 in")
    + mail("02 08:00:00", "Date: 2028-03-02\nStorage: 9000\nRain: trace")
    + mail("03 08:00:00", "The gauge is iced over.")
    + mail("07 08:00:00", "Date: 2028-03-07\nStorage: 950")
    + mail("07 08:00:00", "Date: 2028-03-07\nStorage: 951")
  expected = """
    Storage against the rule curve (af)
    Date        Storage   Target  Lower  Vs target     Rain  Notes
    2028-02-27  1,020.0  1,000.0  900.0      +20.0  0.25 in
    2028-02-28    990.0  1,010.0  910.0      -20.0           interpolated
    2028-02-29    960.0  1,020.0  920.0      -60.0           interpolated
    2028-03-01    930.0  1,030.0  930.0     -100.0           interpolated
    2028-03-02    900.0  1,040.0  940.0     -140.0           BELOW BAND
    2028-03-03                                               no readings through 2028-03-06
    2028-03-07    950.0  1,090.0  990.0     -140.0           BELOW BAND

    Days below the lower band: 2 of 6
      2028-03-02  1 day
      2028-03-07  1 day

    Gaps too long to fill: 1
      2028-03-03 to 2028-03-06  4 days

    Conflicting readings: 2
      2028-03-02  kept       900                bob@dam.example  received 2028-03-02T12:00:00Z
                  replaced   9,000, rain trace  ann@dam.example  received 2028-03-02T08:00:00Z
      2028-03-07  kept       950                ann@dam.example  received 2028-03-07T08:00:00Z
                  not later  951                ann@dam.example  received 2028-03-07T08:00:00Z

    Messages that couldn't be read in full: 1 of 6
      ann@dam.example  received 2028-03-03T08:00:00Z  "Gauge"
        no storage figure was found

    """
  with_mailbox(mailbox, () => {
    expect run_command("mail curve") == CommandResult { exit_code: 1, stdout: expected }
  })
}

test "--dates settles the order of day and month" with scenarios {
  with_mailbox(mail("07 08:00:00", "Date: 2/3/2028\nStorage: 1040.25"), () => {
    expect run_command("mail curve").stdout.contains("could mean 2028-02-03 or 2028-03-02")
    result = run_command("mail curve --dates day-first")
    expect result.exit_code == 0
    expect result.stdout.contains("2028-03-02  1,040.250  1,040.000  940.000     +0.250\n")
  })
}

test "a sender can't write to the terminal" with scenarios {
  text = "Date: 2028-03-01\nStorage: 1\nRain (\u{1b}c): 1\nDate: \u{1b}[2J\nStorage: 2"
  with_mailbox(mail("07 08:00:00", text, "a\u{1b}c@dam.example"), () => {
    expect not run_command("mail curve").stdout.contains("\u{1b}")
  })
}

test "an empty mailbox" with scenarios {
  with_mailbox("", () => {
    result = run_command("mail curve")
    expect result.exit_code == 1 and result.stdout.starts_with("No readings were found.\n")
  })
}

fn refused(reason: Str) -> CommandResult {
  CommandResult { exit_code: 2, stderr: "rulecurve: {reason}\n" }
}

test "files that can't be used" with scenarios {
  with_mailbox("", () => {
    expect run_command("x curve") == refused(`"x": no such file or folder`)
    expect run_command("mail x") == refused(`"x": no such file or folder`)
    expect run_command("mail mail")
      == refused(`"mail": no row has the headings "date" and "target"`)
    expect run_command("curve curve") == refused(
      `"curve": the file isn't an mbox, because it doesn't begin with a From line that ends in LF or CR LF`
    )
    expect run_command("mail").exit_code == 2
  })
}

test "a reader that goes away ends the tool with 141" with scenarios {
  with_mailbox("", () => {
    process = start_command("mail curve")
    process.close_output()
    expect process.wait_for_exit(1m) == 141
  })
}

const example_mailbox: [u8] = embed "../example/gauges.mbox"
const example_curve: [u8] = embed "../example/curve.csv"
const example_report: Str = embed "../example/report.txt"

test "the README's example" with scenarios {
  with_mailbox("", () => {
    write_file("mail", example_mailbox)
    write_file("curve", example_curve)
    expect run_command("mail curve") == CommandResult { exit_code: 1, stdout: example_report }
  })
}
