// The rules for a mailed rainfall, which hold both for typed text and for a sheet.
import extra/mbox
import server/scenarios { CommandResult }
import ./figures
import ./helpers { first, found, mail, message_of, outcome_of, run, summary, too_old, with_file }

test "a bad rainfall leaves the storage" {
  expect found(message_of("Storage: 5\nRain: 2 days"))
    == ["2027-03-04 5", `the rainfall "2 days" isn't in inches or mm (the storage was read)`]
}

test "a bad rainfall in a sheet is listed with its row" {
  expect found(with_file("a.csv", "date,storage,rain\n2027-03-01,5,2 days\n")) == [
    "2027-03-01 5",
    `a.csv, row 2: the rainfall "2 days" isn't in inches or mm (the storage was read)`,
  ]
}

test "a rainfall that can't be read doesn't hide a low day" with scenarios {
  expect summary(mail("01 16:00", "Storage: 10,900\nRain: 0.2\nRain (mm): 3", first("a"))) == [
    "2026-03-01 10,900.0",
    `the text has two "rain" lines for one reading (the storage was read)`,
  ]

  csv = "date;storage;rain\n2026-03-01;10900;0.250"
  expect summary(mail("01 16:00", csv, "Content-Type: text/csv; name=g.csv")) == [
    "2026-03-01 10,900.0",
    `g.csv, row 2: in a sheet with semicolons, "0.250" could have thousands or a fraction (the storage was read)`,
  ]
}

type Rainfall = good | words | doubtful_mark | negative

// A heading for a rain column or line, and its figure.
fn Rainfall.field(self) -> (Str, Str) {
  match self {
    :good => ("Rain", "0.2")
    :words => ("Rain (in)", "heavy")
    :doubtful_mark => ("Precip", "0,250")
    :negative => ("Rain (24h)", "-1")
  }
}

test "the storage counts whatever rainfalls are beside it" (
  before: List<Rainfall>,
  after: List<Rainfall>,
) {
  fields = before.map(rain => rain.field())
    + [("Date", "2027-03-01"), ("Storage", "5")]
    + after.map(rain => rain.field())
  typed = fields.map(((name, value)) => "{name}: {value}").join("\n")
  csv = "{fields.map(field => field.0).join(";")}\n{fields.map(field => field.1).join(";")}"
  outcome = outcome_of(each(message_of(typed), with_file("a.csv", csv)))
  expect outcome.readings.map(reading => reading.storage) == [5]

  // A rainfall is only shown if there's no doubt about it, and it's never lost without a word.
  rainfalls = before + after
  is_shown = rainfalls == [:good]
  expect outcome.readings[0].rain == if is_shown { some(:depth(0.2, "")) } else { none }
  expect outcome.problems.size == if is_shown or rainfalls.is_empty() { 0 } else { 1 }
}

test "a rainfall above the first of several days doesn't cost them their storages" {
  expect found(message_of("Rain: 0.2\nDate: 2027-03-01\nStorage: 5\nDate: 2027-03-02\nStorage: 6"))
    == ["2027-03-01 5", "2027-03-02 6"]
}

test "several days' storages count wherever rainfalls stand among them" (
  rainfalls: [List<Rainfall>; 5],
) {
  lines = each(
    ["Date: 2027-03-01", "Storage: 5", "Date: 2027-03-02", "Storage: 6", ""],
    ["Storage: 5", "Date: 2027-03-01", "Storage: 6", "Date: 2027-03-02", ""],
  )
  end = each("\n", ", ")
  var text = ""
  for at, line in lines {
    for rain in rainfalls[at] { text.add("{rain.field().0}: {rain.field().1}{end}") }
    text.add(if at < 3 { "{line}{end}" } else { "{line}\n" })
  }

  expect found(message_of(text)).first_items(2) == ["2027-03-01 5", "2027-03-02 6"]
}

// Each label of the day's rain, and the unit that it gives.
const rain_labels: List<(Text, Text)> = [
  ("Rain", ""),
  ("rain_mm", "mm"),
  ("Rainfall (Inches)", "in"),
  ("Precip (in.)", "in."),
  ("Rain(24h)", ""),
  ("Precipitation (24 HR)", ""),
  ("Rain ( 24 hours )", ""),
]

const other_rain_labels: List<Text> = [
  "Rain (YTD)",
  "Rain (48h)",
  "Rain (24h) (YTD)",
  "Rain (24h total)",
  "Rainfall (cm)",
  "Rain %",
  "Rain today",
  "rain_ytd",
  "Precip.",
  "PRECIPITATION, this month",
]

const unread_rain = "its rainfall isn't in a form that's read (the storage was read)"

// The ways to send a storage of 5 on 1 March with some labeled figures.
fn layouts(fields: [(Text, Text)]) -> List<mbox.Message> {
  reading: List<(Text, Text)> = [("Date", "2027-03-01"), ("Storage", "5")]
  var messages = List<mbox.Message>()
  for all in [fields + reading, reading + fields] {
    for (mark, end) in [(": ", "\n"), (" ", "\n"), (" = ", ", "), (" ", "; ")] {
      messages.push(message_of(all.map(((name, value)) => "{name}{mark}{value}").join(end)))
    }

    rows = [all.map(field => field.0).join("\t"), all.map(field => field.1).join("\t")]
    messages.push(with_file("a.tsv", rows.join("\n")))
  }

  messages
}

test "the day's rain is shown in any layout, whatever other rain is beside it" {
  figure = each("0.5", ".25", "24", "none", "trace")
  (name, unit) = rain_labels[each(0..rain_labels.size)]
  others = other_rain_labels.map(other => (other, Text("12")))
  for message in layouts([(name, figure)]) + layouts(others + [(name, figure)]) {
    expect found(message) == ["2027-03-01 5"]
    expect outcome_of(message).readings[0].rain == figures.parse_rain(figure, unit)
  }
}

test "any other rain is listed once in any layout, and leaves the storage" {
  figure = each("12", ".5 in", "about 1,200 mm")
  others = other_rain_labels.map(other => (other, Text(figure)))
  for message in layouts(others) + others.flat_map(other => layouts([other])) {
    outcome = outcome_of(message)
    expect outcome.readings.map(reading => (reading.storage, reading.rain)) == [(5, none)]
    expect outcome.problems.map(problem => Text(problem.trim_prefix("a.tsv: "))) == [unread_rain]
  }
}

test "other rain is listed once for each sheet or text that gave a reading" {
  sheet = "date,storage,rain (YTD)\n2027-03-01,5,12\n2027-03-02,6,12\n"
  text = "Date: 2027-03-03\nStorage: 7\nRain today: 1\nDate: 2027-03-04\nStorage: 8\nRain today: 2"
  readings: List<Text> = ["2027-03-01 5", "2027-03-02 6", "2027-03-03 7", "2027-03-04 8"]
  expect found(with_file("a.csv", sheet, text)) == readings + ["a.csv: {unread_rain}", unread_rain]
  expect found(with_file("a.csv", sheet, "Rain today: 1"))
    == readings[..2] + ["a.csv: {unread_rain}"]
  expect found(with_file("a.csv", "date,storage,rain (YTD)\n2027-03-01,,12\n", "Storage: 8"))
    == ["2027-03-04 8"]
  expect found(message_of("Date: 2000-03-02\nStorage: 5\nRain today: 1")) == [too_old("2000-03-02")]
}

test "talk of rain leaves the storage, and is only listed if it has a digit" {
  for text in [
    "Storage: 5, rain expected, heavy at times",
    "Rain (YTD): n/a, storage 5",
    "Rain (week) none; storage 5",
    "Storage: 5\nRain is coming, storage 9 soon",
    "Storage: 5\nRainbow trout: 200\nNo rain for 20 days\nRain (24h)",
    "Storage: 5\n> Rain today: 1",
  ] {
    expect found(message_of(text)) == ["2027-03-04 5"]
  }

  for text in ["Rain overnight, about 0.5", "All well, rain today 0.5", "• Rain - 0.5"] {
    expect found(message_of("Storage: 5\n{text}")) == ["2027-03-04 5", unread_rain]
  }
}

test "only the day's rain is shown as rain, and any other isn't lost in silence" with scenarios {
  headings = "date,storage,rain (YTD)"
  mailbox = mail("01 16:00", "Storage: 11,710\nRain (24h) 0.5")
    + mail("02 16:00", "Storage: 11,720\nRain (24 hr): 0.2 in\nRain (YTD): 12 in")
    + mail("03 16:00", "Storage: 11,730, Rain (YTD): 12 in")
    + mail("04 16:00", "Storage: 11,740\nRain today: 0.5\nPrecip. 25")
    + mail("05 16:00", "Storage: 11,750\nRain is on its way.\nRainbow trout: 200 stocked")
    + mail("06 16:00", sheet: "{headings},rain (24h)\n2026-03-06,11760,12.7,0.1")
    + mail("07 16:00", sheet: "{headings}\n2026-03-07,11770,12.7")
  expected = """
    Storage against the rule curve (af)
    Date         Storage    Target     Lower  Vs target    Rain  Notes
    2026-03-01  11,710.0  12,000.0  11,000.0     -290.0     0.5
    2026-03-02  11,720.0  12,000.0  11,000.0     -280.0  0.2 in
    2026-03-03  11,730.0  12,000.0  11,000.0     -270.0
    2026-03-04  11,740.0  12,000.0  11,000.0     -260.0
    2026-03-05  11,750.0  12,000.0  11,000.0     -250.0
    2026-03-06  11,760.0  12,000.0  11,000.0     -240.0     0.1
    2026-03-07  11,770.0  12,000.0  11,000.0     -230.0

    Days below the lower band: 0 of 7

    Gaps too long to fill: 0

    Conflicting readings: 0

    Messages that couldn't be read in full: 3 of 7
      ann@dam.example  received 2026-03-03T16:00:00Z  "Gauge"
        its rainfall isn't in a form that's read (the storage was read)
      ann@dam.example  received 2026-03-04T16:00:00Z  "Gauge"
        its rainfall isn't in a form that's read (the storage was read)
      ann@dam.example  received 2026-03-07T16:00:00Z  "Gauge"
        g.csv: its rainfall isn't in a form that's read (the storage was read)

    """
  expect run(mailbox) == CommandResult { exit_code: 1, stdout: expected }
}

test "a fraction of an inch of rain is read as it is under a Date line" {
  rain = each(
    "Rain: 1/2 in",
    "rainfall 3/8 INCHES",
    "Rain (24h) = 5/4 in.",
    "Rain: 1/2\"",
    "Rain: 1/2”",
    "Rain: 1 1/2 inch",
    "Rain: 1-1/2\u{a0}in",
    "*Rain:* about 1/2 in overnight",
    "Rain: 1/2 in, gates closed",
  )
  text = each("Storage: 5\n#", "#\nStorage: 5", "Storage: 5, #", "Storage: 5;#").replace("#", rain)
  undated = found(message_of(text))
  expect undated == found(message_of("Date: 2027-03-04\n{text}"))
  expect undated.size == 2 and undated[0] == "2027-03-04 5"
  expect undated[1].ends_with("(the storage was read)")
}

test "any other fraction, and any day beside one, still mentions a day" {
  line = each(
    "Rain: 1/2",
    "Rain: 1/2 mm",
    "Rain (in): 1/2",
    "Rain today: 1/2 in",
    "Gate: 1/2 in",
    "Rain:\n1/2 in",
    "Rain: 1/2\ninches",
    "Rain: 3/1/27 in",
    "Rain 3/1: 0.5 in",
    "Rain 3/1 1/2 in",
    "Rain: 2/4 in the evening",
    "Rain: 3/1 in town",
    "Rain: 3/1 inspection",
    "Rain: none, read 2/4 in person",
    "Rain: 1/2 in on 3/1",
    "Rain: 1/2 in yesterday",
    "Rain: 1/2 in\nThis is for 1/2",
    "Rain yesterday: 0.5",
  )
  expect found(message_of("Storage: 5\n{line}"))
    == ["it has no Date line, and mentions a day other than 2027-03-04"]
}

test "a fraction of an inch doesn't cost the day its storage, but yesterday's rain does"
    with scenarios {
  mailbox = mail("02 16:00", "Storage: 11,710\nRain: 1/2 in")
    + mail("03 16:00", "Storage: 11,700\nRain yesterday: 0.5")
  expected = """
    Storage against the rule curve (af)
    Date         Storage    Target     Lower  Vs target  Rain  Notes
    2026-03-02  11,710.0  12,000.0  11,000.0     -290.0

    Days below the lower band: 0 of 1

    Gaps too long to fill: 0

    Conflicting readings: 0

    Messages that couldn't be read in full: 2 of 2
      ann@dam.example  received 2026-03-02T16:00:00Z  "Gauge"
        the rainfall "1/2 in" isn't in inches or mm (the storage was read)
      ann@dam.example  received 2026-03-03T16:00:00Z  "Gauge"
        it has no Date line, and mentions a day other than 2026-03-03

    """
  expect run(mailbox) == CommandResult { exit_code: 1, stdout: expected }
}
