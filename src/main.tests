// These tests run the real main on a simulated machine.
import server/scenarios { CommandResult, run_command, start_command }
import ./helpers { clean_sheet, mail, refused, run, with_files }

// Only this file can name `main`, so the other tests reach it through this.
pub fn with_program(files: [(Str, [u8])], scene: fn()) {
  scenarios.run(main, autostart: false, files: files, scene)
}

test "files that can't be used" with scenarios {
  with_files("", () => {
    expect run_command("x curve") == refused(`"x": no such file or folder`)
    expect run_command("mail x") == refused(`"x": no such file or folder`)
    expect run_command("mail mail")
      == refused(`"mail": no row has the headings "date" and "target"`)
    expect run_command("curve curve") == refused(
      `"curve": the file isn't an mbox, because it doesn't begin with a From line that ends in LF or CR LF`
    )
    expect run_command("mail").exit_code == 2
  })
}

test "options may come before the files" with scenarios {
  with_files(mail("04 16:00", "Date: 4/3/2026\nStorage: 11,710"), () => {
    expect run_command("--csv --dates day-first mail curve")
      == clean_sheet("2026-03-04,11710.0,12000.0,11000.0,-290.0,,,mailed,no")
  })
}

test "a reader that goes away ends the tool with 141" with scenarios {
  with_files("", () => {
    process = start_command("mail curve")
    process.close_output()
    expect process.wait_for_exit(1m) == 141
  })
}

const example_mailbox: Str = embed "../example/gauges.mbox"
const example_curve: [u8] = embed "../example/curve.csv"
const example_report: Str = embed "../example/report.txt"

test "the README's example" with scenarios {
  expect run(example_mailbox, example_curve)
    == CommandResult { exit_code: 1, stdout: example_report }
}

test "a mailbox may mix encodings, HTML and a time from a Received header" with scenarios {
  printable =
    "Content-Type: text/plain; charset=iso-8859-1\nContent-Transfer-Encoding: quoted-printable"
  page =
    "<p><b>Storage:</b> <span hidden>9</span>10,950</p><blockquote>Storage: 11,680</blockquote>"
  relayed = "Received: by mail.dam.example; Tue, 03 Mar 2026 10:00:05 -0800"
  mailbox = mail(
    "01 16:00",
    "U3RvcmFnZTogMTEsNzEwClJhaW46IHRyYWNlCg==",
    "Content-Transfer-Encoding: base64",
  )
    + mail("02 16:00", "Storage:=A011,=\n680", printable)
    + mail("03 16:00", page, "Content-Type: text/html")
    + "From ann@dam.example\n{relayed}\n\nDate: 2026-03-02\nStorage: 11,670\n\n"
  expected = """
    Storage against the rule curve (af)
    Date         Storage    Target     Lower  Vs target   Rain  Notes
    2026-03-01  11,710.0  12,000.0  11,000.0     -290.0  trace
    2026-03-02  11,670.0  12,000.0  11,000.0     -330.0
    2026-03-03  10,950.0  12,000.0  11,000.0   -1,050.0         BELOW BAND

    Days below the lower band: 1 of 3
      2026-03-03  1 day

    Gaps too long to fill: 0

    Conflicting readings: 1
      2026-03-02  kept      11,670  ann@dam.example  received 2026-03-03T18:00:05Z
                  replaced  11,680  ann@dam.example  received 2026-03-02T16:00:00Z

    Messages that couldn't be read in full: 0 of 4

    """
  expect run(mailbox) == CommandResult { exit_code: 0, stdout: expected }
}
