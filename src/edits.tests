import server/scenarios { CommandResult }
import ./helpers { first, mail, reply, run }

test "a struck reading leaves its day to be interpolated" with scenarios {
  mailbox = mail("01 16:00", "Storage: 11,710")
    + mail("02 16:00", "Storage: 1,170")
    + mail("03 16:00", "Storage: 11,690")
  sheet = "action,date,storage,note\nstrike,2026-03-02,\"1,170\",slipped digit\n"
  expected = """
    Storage against the rule curve (af)
    Date         Storage    Target     Lower  Vs target  Rain  Notes
    2026-03-01  11,710.0  12,000.0  11,000.0     -290.0
    2026-03-02  11,700.0  12,000.0  11,000.0     -300.0        interpolated
    2026-03-03  11,690.0  12,000.0  11,000.0     -310.0

    Days below the lower band: 0 of 3

    Gaps too long to fill: 0

    Conflicting readings: 0

    Messages that couldn't be read in full: 0 of 3

    Dismissed messages: 0

    Edits: 1
      row 2: struck 1,170 for 2026-03-02 from ann@dam.example (slipped digit)

    """
  expect run(mailbox, edits: sheet) == CommandResult { exit_code: 0, stdout: expected }
}

test "a strike follows --dates, may open a gap, and may match nothing" with scenarios {
  mailbox = mail("01 16:00", "Storage: 11,710")
    + mail("04 16:00", "Storage: 1,170")
    + mail("07 16:00", "Storage: 11,690")
  sheet = "Date,Storage (af),Action\n4/3/2026,1170.0,Strike\n7/3/2026,11960,strike\n"
  expected = """
    Storage against the rule curve (af)
    Date         Storage    Target     Lower  Vs target  Rain  Notes
    2026-03-01  11,710.0  12,000.0  11,000.0     -290.0
    2026-03-02                                                 no readings through 2026-03-06
    2026-03-07  11,690.0  12,000.0  11,000.0     -310.0

    Days below the lower band: 0 of 2

    Gaps too long to fill: 1
      2026-03-02 to 2026-03-06  5 days

    Conflicting readings: 0

    Messages that couldn't be read in full: 0 of 3

    Dismissed messages: 0

    Edits: 2
      row 2: struck 1,170 for 2026-03-04 from ann@dam.example
      row 3: matches nothing

    """
  expect run(mailbox, edits: sheet, options: "--dates day-first")
    == CommandResult { exit_code: 1, stdout: expected }
}

test "a strike covers every sender, and lets an earlier reading come back" with scenarios {
  rows = "2026-03-01,17110\n2026-03-02,11700"
  mailbox = mail("01 16:00", "Storage: 17,110", sender: "bob")
    + mail("01 18:00", "Date: 2026-03-01\nStorage: 11,710\nRain: 0.4 in")
    + mail("02 16:00", sheet: "date,storage\n{rows}")
  expected = """
    Storage against the rule curve (af)
    Date         Storage    Target     Lower  Vs target    Rain  Notes
    2026-03-01  11,710.0  12,000.0  11,000.0     -290.0  0.4 in
    2026-03-02  11,700.0  12,000.0  11,000.0     -300.0

    Days below the lower band: 0 of 2

    Gaps too long to fill: 0

    Conflicting readings: 0

    Messages that couldn't be read in full: 0 of 3

    Dismissed messages: 0

    Edits: 1
      row 2: struck 17,110 for 2026-03-01 from ann@dam.example, bob@dam.example

    """
  expect run(mailbox, edits: "action,date,storage\nstrike,2026-03-01,17110\n")
    == CommandResult { exit_code: 0, stdout: expected }
}

test "an entry overrules the mail, counts as measured and may extend the report" with scenarios {
  mailbox = mail("01 16:00", "Storage: 11,300")
    + mail("07 16:00", "Storage: 11,100")
    + mail("09 16:00", "Date: 2026-03-07\nStorage: 11,150\nRain: 0.1 in", sender: "bob")
  sheet = """
    action,date,storage,rain,note
    enter,2026-03-07,10960,,staff gauge
    enter,2026-03-03,11200,0.2 in,by phone
    enter,2026-03-08,11000,,
    """
  expected = """
    Storage against the rule curve (af)
    Date         Storage    Target     Lower  Vs target    Rain  Notes
    2026-03-01  11,300.0  12,000.0  11,000.0     -700.0
    2026-03-02  11,250.0  12,000.0  11,000.0     -750.0          interpolated
    2026-03-03  11,200.0  12,000.0  11,000.0     -800.0  0.2 in  entered
    2026-03-04  11,140.0  12,000.0  11,000.0     -860.0          interpolated
    2026-03-05  11,080.0  12,000.0  11,000.0     -920.0          interpolated
    2026-03-06  11,020.0  12,000.0  11,000.0     -980.0          interpolated
    2026-03-07  10,960.0  12,000.0  11,000.0   -1,040.0          BELOW BAND, entered
    2026-03-08  11,000.0  12,000.0  11,000.0   -1,000.0          entered

    Days below the lower band: 1 of 8
      2026-03-07  1 day

    Gaps too long to fill: 0

    Conflicting readings: 2
      2026-03-07  kept       10,960               entered
                  overruled  11,100               ann@dam.example  received 2026-03-07T16:00:00Z
      2026-03-07  kept       10,960               entered
                  overruled  11,150, rain 0.1 in  bob@dam.example  received 2026-03-09T16:00:00Z

    Messages that couldn't be read in full: 0 of 3

    Dismissed messages: 0

    Edits: 3
      row 2: entered 10,960 for 2026-03-07 (staff gauge)
      row 3: entered 11,200 for 2026-03-03 (by phone)
      row 4: entered 11,000 for 2026-03-08

    """
  expect run(mailbox, edits: sheet) == CommandResult { exit_code: 0, stdout: expected }
}

test "entries may be for any day from 1900 on, and don't excuse an empty mailbox" with scenarios {
  result = run("", edits: "action,date,storage\nenter,9999-12-31,5.25\nenter,1900-01-01,11000")
  expect result.exit_code == 1
  expect result.stdout.lines()[2..5].map(row => row.words().list().join(" ")) == [
    "1900-01-01 11,000.000 12,000.000 11,000.000 -1,000.000 entered",
    "1900-01-02 no readings through 9999-12-30",
    "9999-12-31 5.250 12,000.000 11,000.000 -11,994.750 BELOW BAND, entered",
  ]
}

test "dismissed messages move to their own section, and their readings count" with scenarios {
  mailbox = mail("01 16:00", "Storage: 11,710\nRain today: 0.5")
    + mail("02 17:00", "Storage is 11,650", sender: "bob")
  sheet = """
    action,date,storage,sender,received,note
    enter,2026-03-02,11650,,,from the message
    dismiss,,,bob@dam.example,2026-03-02T17:00:00Z,entered above
    dismiss,,,ann@dam.example,2026-03-01T16:00:00Z,
    """
  expected = """
    Storage against the rule curve (af)
    Date         Storage    Target     Lower  Vs target  Rain  Notes
    2026-03-01  11,710.0  12,000.0  11,000.0     -290.0
    2026-03-02  11,650.0  12,000.0  11,000.0     -350.0        entered

    Days below the lower band: 0 of 2

    Gaps too long to fill: 0

    Conflicting readings: 0

    Messages that couldn't be read in full: 0 of 2

    Dismissed messages: 2
      ann@dam.example  received 2026-03-01T16:00:00Z  "Gauge"
        its rainfall isn't in a form that's read (the storage was read)
      bob@dam.example  received 2026-03-02T17:00:00Z  "Gauge"
        no storage figure was found

    Edits: 3
      row 2: entered 11,650 for 2026-03-02 (from the message)
      row 3: dismissed bob@dam.example received 2026-03-02T17:00:00Z (entered above)
      row 4: dismissed ann@dam.example received 2026-03-01T16:00:00Z

    """
  expect run(mailbox, edits: sheet) == CommandResult { exit_code: 0, stdout: expected }
}

test "any listed message can be dismissed by what the report prints" with scenarios {
  sender = each("", "Ann@Dam", "a\u{1b}\u{200e}b@dam", "\"a\tb, c\"@dam", "é".repeat(200) + "@dam")
  mailbox = "From -{each("", " Sun Mar 01 08:00:00 2026 -0800")}\nFrom: {sender}\n\nHello\n\n"
  listed = run(mailbox, edits: "action").stdout
  [.., heading, reason, "", "Dismissed messages: 0", "", "Edits: 0"] =
    listed.lines() else panic("the message is listed")
  (name, received) = heading.trim().cut_text("  received ")
  sheet = "action,sender,received\ndismiss,\"{name.replace("\"", "\"\"")}\",{received else ""}"

  result = run(mailbox + mailbox, edits: sheet)
  expect result.exit_code == 0
  expect result.stdout.ends_with(
    "0 of 2\n\nDismissed messages: 2\n{"{heading}\n{reason}\n".repeat(2)}\n"
      + "Edits: 1\n  row 2: dismissed {heading.trim().replace("  ", " ")}\n"
  )
}

test "edits don't change whether a reply counts, and only match what the mail gave" with scenarios {
  mailbox = mail("01 16:00", "Storage: 17,110", first("a"))
    + mail("01 18:00", "Storage: 11,710", reply("b", "a"))
    + mail("02 16:00", "Storage: 11,700", reply("c", "a"))
  sheet = """
    action,date,storage,sender,received
    strike,2026-03-01,17110,,
    enter,2026-03-02,11700,,
    strike,2026-03-02,11700,,
    dismiss,,,ann@dam.example,2026-03-01T18:00:00Z
    """
  expected = """
    Storage against the rule curve (af)
    Date         Storage    Target     Lower  Vs target  Rain  Notes
    2026-03-01  11,710.0  12,000.0  11,000.0     -290.0
    2026-03-02  11,700.0  12,000.0  11,000.0     -300.0        entered

    Days below the lower band: 0 of 2

    Gaps too long to fill: 0

    Conflicting readings: 0

    Messages that couldn't be read in full: 1 of 3
      ann@dam.example  received 2026-03-02T16:00:00Z  "Re: Gauge"
        it's a reply that names no day, so ask for it with a Date line

    Dismissed messages: 0

    Edits: 4
      row 2: struck 17,110 for 2026-03-01 from ann@dam.example
      row 3: entered 11,700 for 2026-03-02
      row 4: matches nothing
      row 5: matches nothing

    """
  expect run(mailbox, edits: sheet) == CommandResult { exit_code: 1, stdout: expected }
}
