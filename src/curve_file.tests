import server/scenarios
import ./curve { MonthDay }
import ./helpers { first, mail, refused, run, summary }

pub fn refusal(text: Str) -> Text {
  _ = parse(text, none) catch e { return e.reason }
  "accepted"
}

test "a curve as a spreadsheet saves it" {
  file = parse(
    each(
      "date,target (af),lower\n01-01,1000,800\n07-01,2000,1500\n",
      "\u{feff}Pine Lake,,,\r\n,,,\r\nLower band,Day,Note,Target_AF\r\n\"1,500\",1-Jul,dry,2000\r\n800,1-Jan,,1000\r\n",
      "date\ttarget (af)\tlower\nJan 1\t1,000\t800\nJul 1\t2,000\t1,500",
      "date;target (af);lower\n01-01;1000;800\n07-01;2000;1500\n",
    ),
    none,
  )
  expect file.unit == "af"
  expect file.curve.points == [
    Point { on: MonthDay { month: 1, day: 1 }, band: Band { target: 1000, lower: 800 } },
    Point { on: MonthDay { month: 7, day: 1 }, band: Band { target: 2000, lower: 1500 } },
  ]
}

test "mistakes in the headings" {
  expect refusal("") == `no row has the headings "date" and "target"`
  expect refusal("date,target (af)\n01-01,5") == `it has no "lower" column`
  expect refusal("date,target (af),lower,lower band") == `it has two "lower" columns`
  expect refusal("date,target,lower\n01-01,5,4").contains("name the unit")
  expect refusal("date,target (af),lower (%)\n01-01,5,4").contains(`is in "%"`)
  expect refusal("date;target (af);lower\n01-01;1.500;800").contains("thousands or a fraction")
}

test "mistakes in the rows" {
  top = "date,target (af),lower\n"
  expect refusal(top) == "it has no points"
  expect refusal(top + "01-01,5,4\n1 Jan,6,4") == "it has two points for 01-01"
  expect refusal(top + "01-01,5,4\n\n02-01,5,6") == "row 4: the lower band is above the target"
  expect refusal(top + "02-30,5,4").starts_with(`row 2: "02-30" isn't a day of the year`)
  expect refusal(top + "01-01,5").starts_with(`row 2: the storage "" isn't a number`)
  expect refusal(top + "01-01,1,000,800").starts_with("row 2: it has more cells")
  expect refusal(top + "01-01,\"5,4").starts_with("it isn't valid CSV")
}

test "the lower band may reach the target" {
  expect refusal("date,target (af),lower\n01-01,5,5") == "accepted"
  expect refusal("date,target (af),lower\n01-01,5,5.001")
    == "row 2: the lower band is above the target"
}

test "the curve's days follow --dates" {
  text = "date,target (af),lower\n3/4,5,4"
  expect parse(text, :month_first).curve.points[0].on == MonthDay { month: 3, day: 4 }
  expect parse(text, :day_first).curve.points[0].on == MonthDay { month: 4, day: 3 }
}

test "with --dates day-first, a curve's day that could be two days is refused" with scenarios {
  mailbox = mail("02 16:00", "Date: 01-03-2026\nStorage: 11,710")
  curve = "date,target (af),lower\n01-01,10000,9000\n#,13000,12000\n10-15,9000,8000\n"
  expect run(mailbox, curve.replace("#", "01-03"), options: "--dates day-first")
    == refused(`"curve": row 3: "01-03" could mean 3 Jan or 1 Mar, so use the month's name`)

  result = run(mailbox, curve.replace("#", "1 Mar"), options: "--dates day-first")
  expect result.exit_code == 0
  expect result.stdout.contains(
    "\n2026-03-01  11,710.0  13,000.0  12,000.0   -1,290.0        BELOW BAND\n"
  )
}

test "a curve is read in the character sets that Excel saves" with scenarios {
  text = "date\ttarget (m³)\tlower\r\n01-01\t12000\t11000\r\n"
  windows = text.char_list().map(c => u8(Int(c)))
  utf16 = concat([[0xff, 0xfe], windows.flat_map(byte => [byte, 0])])
  for curve in [copy text.bytes, windows, utf16] {
    expect summary(mail("01 16:00", "Storage: 10,900 m3", first("a")), curve)
      == ["2026-03-01 10,900.0"]
  }
}
