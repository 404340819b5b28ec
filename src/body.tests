import server/scenarios { CommandResult }
import ./helpers { first, mail, run, summary }
import ./unreadable { Unreadable }

fn field(value: Str) -> Field { Field { value } }

test "the ways to lay out a reading" {
  text = each(
    "Morning,\n\nDate: March 4, 2027\nStorage: 1,200 af\nRain: 0.2\n\nAnn",
    "RAINFALL = 0.2\r\n  storage level 1,200 af\r\ndate:March 4, 2027\r\n",
    "Date: March 4, 2027, storage 1,200 af; rain 0.2",
    "- *Date:* March 4, 2027\n• Storage:\u{a0}1,200 af\n* Rain: 0.2\nTarget: 5",
  )
  expect records(text)
    == [Record { date: field("March 4, 2027"), storage: field("1,200 af"), rain: field("0.2") }]
}

test "a label may have the unit" {
  expect records("Storage (m3) .7") == [Record { storage: Field { value: ".7", unit: "m3" } }]
  expect records("Storage (m3): 7") == [Record { storage: Field { value: "7", unit: "m3" } }]
}

test "any figure is read after a space as it is after a colon" (whole: u16?, fraction: u16) {
  figure = "{whole.map(number => Int(number).with_commas()) else ""}.{fraction}"
  for name in ["Storage", "storage level (af)", "Rain", "rain mm", "Precip (in.)", "*Rainfall*"] {
    for line in ["#", "# in", "#.", "- #", "Date: March 4, 2027; #", "#, date: March 4, 2027"] {
      expected = records(line.replace("#", "{name}: {figure}"))
      expect expected.any(
        record => (record.storage else record.rain) is some(found)
          and found.value.starts_with(figure)
      )
      for space in [" ", "  ", "\t", "\u{a0}"] {
        expect records(line.replace("#", "{name}{space}{figure}")) == expected
      }
    }
  }
}

test "a rainfall in words needs no colon" {
  expect records("Storage 11,650; rain none")
    == [Record { storage: field("11,650"), rain: field("none") }]
  expect records("Rain expected").is_empty()
}

test "prose isn't a reading" {
  text = each(
    "",
    "Storage is looking low",
    "Last year, storage 900",
    "Storage change: 5",
    "Storage -5",
    "Storage -.5",
    "Rain. 25 people came",
    "Rain ...25 people came",
    "Day 3 of the drawdown",
  )
  expect records(text).is_empty()
}

test "several days" {
  expect records("Date: a\nStorage: 1\nDate: b\nRain: 3\nStorage: 2") == [
    Record { date: field("a"), storage: field("1") },
    Record { date: field("b"), storage: field("2"), rain: field("3") },
  ]
}

test "a rainfall between two days goes with the later one if the text began with a rainfall" {
  text = "Rain: 3\nDate: a\nStorage: 1\nDate: b\nStorage: 2\nRain: 4\nStorage: 5\nDate: c"
  expect records(text) == [
    Record { date: field("a"), storage: field("1"), rain: field("3") },
    Record { date: field("b"), storage: field("2") },
    Record { date: field("c"), storage: field("5"), rain: field("4") },
  ]
}

test "figures that can't be paired with their days are refused" {
  text = each(
    "Storage: 1\nStorage: 2",
    "Date: a\nStorage: 1\nStorage: 2",
    "Storage: 1\nDate: a\nStorage: 2",
  )
  expect records(text) fails Unreadable { .. }
}

test "a label with any unit is read after a space as it is after a colon" (figure: u16) {
  for unit in ["af", "ML", "%", "ft", "m", "m3", "M3", "m³", "hm3", "dam3", "cubic meters"] {
    for name in ["Storage ({unit})", "Storage level({unit})", "Storage {unit}"] {
      expect records("{name} {figure}") == records("{name}: {figure}")
    }

    expect records("Storage ({unit}) {figure} {unit}").size == 1
  }
}

const pattern_pieces = ["d", "DD", "m", "mmm", "yyyy", "-", "–", "/", ".", ":", ", ", ";", " "]

test "a Date label is read if its parentheses hold a pattern, and is otherwise prose" (
  before: List<u8>,
  after: List<u8>,
) {
  [start, end] = [before, after].map(picks => {
    picks.map(pick => pattern_pieces[pick % pattern_pieces.size]).join("")
  }) else panic("there are two halves")

  for line in ["Date (#): 2027-03-01", "reading date(#) 2027-03-01"] {
    dates = records(line.replace("#", start + end)).filter_map(record => record.date?.value)
    expect dates == ["2027-03-01"]
    for other in ["last inspection", "due", "meters", "percent", "2", "é"] {
      expect records(line.replace("#", start + other + end)).is_empty()
    }
  }
}

test "a figure may begin with a point" with scenarios {
  mailbox = mail("01 16:00", "Storage 11,710\nRain .25")
    + mail("02 16:00", "Storage 11,700; rain .5 in")
    + mail("03 16:00", "Storage 11,690\nRain: .25")
    + mail("04 16:00", "Storage 11,680\nRainfall (mm) .8")
  expected = """
    Storage against the rule curve (af)
    Date         Storage    Target     Lower  Vs target    Rain  Notes
    2026-03-01  11,710.0  12,000.0  11,000.0     -290.0    0.25
    2026-03-02  11,700.0  12,000.0  11,000.0     -300.0  0.5 in
    2026-03-03  11,690.0  12,000.0  11,000.0     -310.0    0.25
    2026-03-04  11,680.0  12,000.0  11,000.0     -320.0  0.8 mm

    Days below the lower band: 0 of 4

    Gaps too long to fill: 0

    Conflicting readings: 0

    Messages that couldn't be read in full: 0 of 4

    """
  expect run(mailbox) == CommandResult { exit_code: 0, stdout: expected }
}

test "a label in cubic meters needs no colon" with scenarios {
  curve = "date,target (m3),lower\n01-01,12000,11000\n"
  expect summary(mail("01 16:00", "Storage (m3) 10,900", first("a")), curve)
    == ["2026-03-01 10,900.0"]
}
