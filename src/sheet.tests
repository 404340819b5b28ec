import server/scenarios { CommandResult }
import ./helpers { found, mail, outcome_of, run, summary, with_file }

test "a sheet with semicolons doesn't guess what a mark means" {
  figure = each("1.500", "1,500")
  expect found(with_file("a.csv", "date;storage\n2027-03-01;{figure}\n2027-03-02;1500\n")) == [
    "2027-03-02 1500",
    "a.csv, row 2: in a sheet with semicolons, \"{figure}\" could have thousands or a fraction",
  ]
}

fn unsplit(name: Str, row: Int) -> Text {
  "{name}, row {row}: it isn't split into cells as the headings are"
}

// The ways to get a row into the first cell of a sheet that has this separator.
fn unsplit_rows(cells: [Text], separator: Str) -> List<Text> {
  [",", ";", "\t", "; "].flat_map(mark => {
    row = cells.join(mark)
    ["\"{row}\"", "\"{row}\"{separator}", if row.contains(separator) { "\"{row}\"" } else { row }]
  })
}

test "a row that isn't split is listed just if it would have given a reading" (storage: u16) {
  separator = each(",", ";", "\t")
  rows: List<(List<Text>, List<Text>)> = [
    (["date", "storage"], ["2027-03-02", "{storage}"]),
    (["date", "storage (af)", "rain"], ["2 March 2027", "{storage}.5 af", "wet"]),
    (["site", "date", "rain", "storage", "note"], ["Pine Lake", "2027-03-02", "", "{storage}"]),
    (["date", "storage"], ["2027-03-02", ""]),
    (["date", "storage"], ["2027-03-02", "{storage}%"]),
    (["date", "storage"], ["2027-03-02", "{storage}", "checked"]),
    (["date", "storage"], ["2027-03-31", "{storage}"]),
    (["date", "storage"], ["Total", "{storage}"]),
    (["date", "rain", "storage"], ["2027-03-02", "{storage}"]),
  ]
  for (headings, cells) in rows {
    good = headings.map(name => match name {
      "date" => "2027-03-01"
      "storage" | "storage (af)" => "5"
      else => ""
    })

    top = "{headings.join(separator)}\n{good.join(separator)}\n"
    gives_reading = outcome_of(with_file("a.csv", top + cells.join(separator))).readings.size == 2
    for row in unsplit_rows(cells, separator) {
      expect found(with_file("a.csv", top + row))
        == if gives_reading { ["2027-03-01 5", unsplit("a.csv", 3)] } else { ["2027-03-01 5"] }
    }
  }
}

type Mark = comma | semicolon | tab

fn Mark.text(self) -> Str { [",", ";", "\t"][Int(self)] }

// The separator is guessed from 20 rows, and February has a day for each of these.
type Marks = List<Mark> where 1 <= it.size <= 28

test "each row counts or is listed by its own marks, whatever the others have" (
  heading_mark: Mark,
  marks: Marks,
  is_quoted: Bool,
) {
  quote = if is_quoted { "\"" } else { "" }
  var csv = "{quote}date{quote}{heading_mark.text()}storage\n"
  var readings = List<Text>(), problems = List<Text>()
  for at, mark in marks {
    date = "2027-02-{(at + 1).zero_pad(2)}"
    csv.add("{date}{mark.text()}9000\n")
    if mark == heading_mark {
      readings.push("{date} 9000")
    } else {
      problems.push(unsplit("a.csv", at + 2))
    }
  }

  expect found(with_file("a.csv", csv)) == readings + problems
}

test "a measured day in a row that isn't split into cells is listed" with scenarios {
  rows =
    "2026-03-01,11900\n2026-03-02;9000\n2026-03-03\t9100\n\"2026-03-04,9200\"\n2026-03-05,11940"
  expect summary(mail("05 16:00", sheet: "date,storage\n{rows}")) == [
    "2026-03-01 11,900.0",
    "2026-03-02 11,910.0",
    "2026-03-03 11,920.0",
    "2026-03-04 11,930.0",
    "2026-03-05 11,940.0",
    unsplit("g.csv", 3),
    unsplit("g.csv", 4),
    unsplit("g.csv", 5),
  ]
}

test "a sheet's blank days and footers aren't listed" with scenarios {
  rows = """
    2026-03-01,11900
    "March 2, 2026"
    2026-03-03,
    2026-03-04,11930
    2026-03-06
    Printed 2026-03-05 08:00; page 1
    """
  expect summary(mail("05 16:00", sheet: "date,storage\n{rows}"))
    == ["2026-03-01 11,900.0", "2026-03-02 11,910.0", "2026-03-03 11,920.0", "2026-03-04 11,930.0"]
}

test "a sheet's other rows count, even if most of them aren't split" with scenarios {
  rows = "2026-03-01;9000\n2026-03-02;9100\n2026-03-03,10950"
  expect summary(mail("05 16:00", sheet: "date,storage\n{rows}"))
    == ["2026-03-03 10,950.0", unsplit("g.csv", 2), unsplit("g.csv", 3)]
}

test "each sheet's rows are judged by its own separator" with scenarios {
  mailbox = mail(
    "03 16:00",
    sheet: "date,storage\n2026-03-01;9000\n2026-03-02;9100\n2026-03-03,10950",
  ) + mail("05 16:00", sheet: "date;storage\n2026-03-04;11.020\n2026-03-05;11090")
  expected = """
    Storage against the rule curve (af)
    Date         Storage    Target     Lower  Vs target  Rain  Notes
    2026-03-03  10,950.0  12,000.0  11,000.0   -1,050.0        BELOW BAND
    2026-03-04  11,020.0  12,000.0  11,000.0     -980.0        interpolated
    2026-03-05  11,090.0  12,000.0  11,000.0     -910.0

    Days below the lower band: 1 of 3
      2026-03-03  1 day

    Gaps too long to fill: 0

    Conflicting readings: 0

    Messages that couldn't be read in full: 2 of 2
      ann@dam.example  received 2026-03-03T16:00:00Z  "Gauge"
        g.csv, row 2: it isn't split into cells as the headings are
        g.csv, row 3: it isn't split into cells as the headings are
      ann@dam.example  received 2026-03-05T16:00:00Z  "Gauge"
        g.csv, row 2: in a sheet with semicolons, "11.020" could have thousands or a fraction

    """
  expect run(mailbox) == CommandResult { exit_code: 1, stdout: expected }
}
