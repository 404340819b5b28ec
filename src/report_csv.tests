import server/scenarios { CommandResult }
import ./helpers { clean_sheet, mail, refused, run, sheet_headings }

test "--csv gives the rain and its unit a cell each" with scenarios {
  mailbox = mail("01 16:00", "Storage: 11,710\nRain: 0.2 in")
    + mail("02 16:00", "Storage: 12,000\nRain: 12 mm")
    + mail("03 16:00", "Storage: 12,240\nRain: trace")
    + mail("04 16:00", "Storage: 12,100\nRain: 0")
    + mail("05 16:00", "Storage: 12,050")
  rows = """
    2026-03-01,11710.0,12000.0,11000.0,-290.0,0.2,in,mailed,no
    2026-03-02,12000.0,12000.0,11000.0,0.0,12,mm,mailed,no
    2026-03-03,12240.0,12000.0,11000.0,240.0,trace,,mailed,no
    2026-03-04,12100.0,12000.0,11000.0,100.0,0,,mailed,no
    2026-03-05,12050.0,12000.0,11000.0,50.0,,,mailed,no
    """
  expect run(mailbox, options: "--csv") == clean_sheet(rows)
}

test "--csv has just in or mm for a rain unit, and no comma in a rainfall" with scenarios {
  (rain, cells) = each(
    ("Rain (in.): 0.2", "0.2,in"),
    ("Rain (inches): none", "0,in"),
    ("Rain: 0.25\"", "0.25,in"),
    ("Rain (mm): trace", "trace,"),
    ("Rain (24h): 3", "3,"),
    ("Rain: 1,200.50 mm", "1200.5,mm"),
  )
  expect run(mail("01 16:00", "Storage: 14,000\n{rain}"), options: "--csv")
    == clean_sheet("2026-03-01,14000.0,12000.0,11000.0,2000.0,{cells},mailed,no")
}

test "--csv marks interpolated days, and those below the band" with scenarios {
  mailbox = mail("01 16:00", "Storage: 11,100\nRain: 0.5 in")
    + mail("05 16:00", "Storage: 10,700")
    + mail("08 16:00", "Storage: 11,200")
  rows = """
    2026-03-01,11100.0,12000.0,11000.0,-900.0,0.5,in,mailed,no
    2026-03-02,11000.0,12000.0,11000.0,-1000.0,,,interpolated,no
    2026-03-03,10900.0,12000.0,11000.0,-1100.0,,,interpolated,yes
    2026-03-04,10800.0,12000.0,11000.0,-1200.0,,,interpolated,yes
    2026-03-05,10700.0,12000.0,11000.0,-1300.0,,,mailed,yes
    2026-03-06,10866.7,12000.0,11000.0,-1133.3,,,interpolated,yes
    2026-03-07,11033.3,12000.0,11000.0,-966.7,,,interpolated,no
    2026-03-08,11200.0,12000.0,11000.0,-800.0,,,mailed,no
    """
  expect run(mailbox, options: "--csv") == clean_sheet(rows)
}

test "--csv has a row with the curve for each day of a long gap" with scenarios {
  mailbox = mail("03 16:00", "Date: 2028-02-26\nStorage: 11,900", year: 2028)
    + mail("03 16:00", "Date: 2028-03-02\nStorage: 11,500", year: 2028)
    + mail("03 16:00", "Date: 2028-03-03\nStorage: 11,820", year: 2028)
  rows = """
    2028-02-26,11900.0,12100.0,11100.0,-200.0,,,mailed,no
    2028-02-27,,12200.0,11200.0,,,,missing,
    2028-02-28,,12300.0,11300.0,,,,missing,
    2028-02-29,,12400.0,11400.0,,,,missing,
    2028-03-01,,12500.0,11500.0,,,,missing,
    2028-03-02,11500.0,12600.0,11600.0,-1100.0,,,mailed,yes
    2028-03-03,11820.0,12700.0,11700.0,-880.0,,,mailed,no
    """
  expect run(
    mailbox,
    "date,target (af),lower\n02-25,12000,11000\n03-06,13000,12000\n",
    options: "--csv",
  ) == clean_sheet(rows)
}

test "--csv has the reading that counts, to the table's places" with scenarios {
  mailbox = mail("02 09:00", "Date: 2026-03-01\nStorage: 11,710.5")
    + mail("01 16:00", "Storage: 17,110\nRain: 1 in")
    + mail("04 16:00", "Storage: 11,650")
  rows = """
    2026-03-01,11710.50,12000.00,11000.00,-289.50,,,mailed,no
    2026-03-02,11690.33,12000.00,11000.00,-309.67,,,interpolated,no
    2026-03-03,11670.17,12000.00,11000.00,-329.83,,,interpolated,no
    2026-03-04,11650.00,12000.00,11000.00,-350.00,,,mailed,no
    """
  expect run(mailbox, options: "--csv") == clean_sheet(rows)
}

test "--csv rounds as the table does, and judges a day before that" with scenarios {
  (storage, points, cells) = each(
    ("20", "02-29,10,0\n03-04,11,0", "20.0,10.3,0.0,9.7,,,mailed,no"),
    ("8", "02-29,10,8\n04-09,10,9", "8.0,10.0,8.0,-2.0,,,mailed,yes"),
    ("10", "02-29,10,0\n04-09,11,0", "10.0,10.0,0.0,0.0,,,mailed,no"),
  )
  mailbox = mail("01 16:00", "Storage: {storage}")
  expect run(mailbox, "date,target (af),lower\n{points}\n", options: "--csv")
    == clean_sheet("2026-03-01,{cells}")
}

test "--csv follows --dates, and quotes a unit that has a comma" with scenarios {
  mailbox = mail("04 16:00", "Date: 3/3/2026\nStorage: 1,204")
    + mail("04 17:00", "Date: 4/3/2026\nStorage: 1,099")
  expected = """
    date,"storage (1,000 m3)",target,lower,vs target,rain,rain unit,source,below band
    2026-03-03,1204.0,1200.0,1100.0,4.0,,,mailed,no
    2026-03-04,1099.0,1200.0,1100.0,-101.0,,,mailed,yes

    """
  expect run(
    mailbox,
    "date,\"target (1,000 m3)\",lower\n1 Jan,1200,1100\n",
    options: "--csv --dates day-first",
  ) == CommandResult { exit_code: 0, stdout: expected }
}

test "with no readings, --csv has only the headings, with the title's unit" with scenarios {
  (unit, heading) = each(
    ("af", "storage (af)"),
    ("Megalitres", "storage (ML)"),
    ("hm³; net", "storage (hm³; net)"),
    (`6"" steps`, `"storage (6"" steps)"`),
    ("a\u{1b}c\r\nb", "storage (a\u{fffd}c b)"),
  )
  expect run("", "date,\"target ({unit})\",lower\n01-01,12000,11000\n", options: "--csv")
    == CommandResult { exit_code: 1, stdout: sheet_headings.replace("storage (af)", heading) }
}

test "a run that's refused prints no sheet" with scenarios {
  mailbox = mail("01 16:00", "Storage: 11,710")
  expect run(mailbox, "date,target (af),lower\n01-01,11000,12000\n", options: "--csv")
    == refused(`"curve": row 2: the lower band is above the target`)
  expect run(mailbox, options: "--csv --edits x") == refused(`"x": no such file or folder`)
  not_mail = run("Hello\n", options: "--csv")
  expect not_mail.exit_code == 2 and not_mail.stdout == ""
}

test "with --csv, a message that couldn't be read is listed on standard error" with scenarios {
  mailbox = mail("01 16:00", "Storage: 11,710")
    + mail("02 16:00", "The gauge is iced over.", sender: "b\u{1b}[31mob")
  stderr = """
    Messages that couldn't be read in full: 1 of 2
      b\u{fffd}[31mob@dam.example  received 2026-03-02T16:00:00Z  "Gauge"
        no storage figure was found

    """
  stdout = "{sheet_headings}2026-03-01,11710.0,12000.0,11000.0,-290.0,,,mailed,no\n"
  expect run(mailbox, options: "--csv") == CommandResult { exit_code: 1, stdout, stderr }
}

test "with --csv, the day of a message that couldn't be read is interpolated" with scenarios {
  mailbox = mail("01 16:00", "Storage: 11,100")
    + mail("02 16:00", "The gauge is iced over.", sender: "bob")
    + mail("03 16:00", "Storage: 10,800")
  rows = """
    2026-03-01,11100.0,12000.0,11000.0,-900.0,,,mailed,no
    2026-03-02,10950.0,12000.0,11000.0,-1050.0,,,interpolated,yes
    2026-03-03,10800.0,12000.0,11000.0,-1200.0,,,mailed,yes
    """
  result = run(mailbox, options: "--csv")
  expect result.exit_code == 1 and result.stdout == clean_sheet(rows).stdout
  expect result.stderr.contains("bob@dam.example")
}

test "with --csv, edits count, and are shown on standard error" with scenarios {
  mailbox = mail("01 16:00", "Storage: 11,300")
    + mail("02 16:00", "Storage: 17,110")
    + mail("02 17:00", "The gauge is iced over.", sender: "bob")
  sheet = """
    action,date,storage,rain,sender,received
    strike,2026-03-02,17110
    enter,2026-03-03,10900,4 mm
    dismiss,,,,bob@dam.example,2026-03-02T17:00:00Z
    """
  rows = """
    2026-03-01,11300.0,12000.0,11000.0,-700.0,,,mailed,no
    2026-03-02,11100.0,12000.0,11000.0,-900.0,,,interpolated,no
    2026-03-03,10900.0,12000.0,11000.0,-1100.0,4,mm,entered,yes
    """
  stderr = """
    Messages that couldn't be read in full: 0 of 3

    Dismissed messages: 1
      bob@dam.example  received 2026-03-02T17:00:00Z  "Gauge"
        no storage figure was found

    Edits: 3
      row 2: struck 17,110 for 2026-03-02 from ann@dam.example
      row 3: entered 10,900 for 2026-03-03
      row 4: dismissed bob@dam.example received 2026-03-02T17:00:00Z

    """
  expect run(mailbox, edits: sheet, options: "--csv")
    == CommandResult { ..clean_sheet(rows), stderr }
}

test "with --csv, an entry may stand in for a message that's dismissed" with scenarios {
  mailbox = mail("01 16:00", "Storage: 11,300")
    + mail("02 16:00", "Storage: 1,120")
    + mail("04 17:00", "Down to 10,850, with 4 mm of rain.", sender: "bob")
  sheet = """
    action,date,storage,rain,sender,received
    strike,2026-03-02,1120
    enter,2026-03-04,10850,4 mm
    dismiss,,,,bob@dam.example,2026-03-04T17:00:00Z
    """
  rows = """
    2026-03-01,11300.0,12000.0,11000.0,-700.0,,,mailed,no
    2026-03-02,11150.0,12000.0,11000.0,-850.0,,,interpolated,no
    2026-03-03,11000.0,12000.0,11000.0,-1000.0,,,interpolated,no
    2026-03-04,10850.0,12000.0,11000.0,-1150.0,4,mm,entered,yes
    """
  result = run(mailbox, edits: sheet, options: "--csv")
  expect result.exit_code == 0 and result.stdout == clean_sheet(rows).stdout
  expect result.stderr.contains("dismissed")
}

test "with --csv, an edit that matches nothing says so" with scenarios {
  mailbox = mail("01 16:00", "Storage: 11,710")
  clean = clean_sheet("2026-03-01,11710.0,12000.0,11000.0,-290.0,,,mailed,no")
  expect run(mailbox, edits: "action,date,storage\n", options: "--csv") == clean

  result = run(mailbox, edits: "action,date,storage\nstrike,2026-03-01,5\n", options: "--csv")
  expect result.exit_code == 1 and result.stdout == clean.stdout
  expect result.stderr.ends_with("\nEdits: 1\n  row 2: matches nothing\n")
}
