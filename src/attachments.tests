import ./helpers { found, message_of, outcome_of, with_file }

test "an attached sheet" {
  rows = "2027-03-01,4,\"1,200\"\r\n2027-03-02,,1190\r\n2027-03-31,,\r\n"
  message = with_file("March.CSV", "Pine Lake\r\nDate,Rain (mm),Storage (af)\r\n{rows}")
  expect found(message) == ["2027-03-01 1200", "2027-03-02 1190"]
  expect outcome_of(message).readings.map(reading => reading.rain) == [some(:depth(4, "mm")), none]
}

test "a sheet in UTF-16, as Excel saves tab-separated text" {
  wide = "date\tstorage\r\n2027-03-01\t5\r\n".bytes.flat_map(byte => [byte, 0])
  expect found(with_file("a.tsv", concat([[0xff, 0xfe], wide]))) == ["2027-03-01 5"]
}

test "a sheet that's the whole message, and has no name" {
  expect found(message_of("date,storage\n2027-03-01,5\n", "Content-Type: text/csv\n"))
    == ["2027-03-01 5"]
}

test "bad rows are listed, and the rest are read" {
  expect found(with_file("a.csv", "date,storage\n2027-03-01,1,200\nsoon,5\n2027-03-03,7\n")) == [
    "2027-03-03 7",
    "a.csv, row 2: it has more cells than there are headings (is there a comma in a number?)",
    `a.csv, row 3: "soon" isn't a date such as 2027-03-01`,
  ]
}

test "the text and a sheet are both read" {
  csv = "date,storage\n2027-03-01,5\n"
  expect found(with_file("a.csv", csv, "Storage: 6")) == ["2027-03-01 5", "2027-03-04 6"]
  expect found(with_file("a.csv", csv, "Date: 2027-03-01")) == ["2027-03-01 5"]
}

test "a sheet isn't also read as typed text" {
  headers =
    each("Content-Type: text/tab-separated-values\n", "Content-Type: text/plain; name=a.tsv\n")
  expect found(message_of("Storage 2027\t\ndate\tstorage\n2027-03-01\t5\n", headers))
    == ["2027-03-01 5"]
}

test "files that aren't sheets of readings" {
  expect found(with_file("a.xlsx", "PK", "Storage: 6"))
    == ["2027-03-04 6", "a.xlsx: a workbook can't be read, so ask for it as CSV"]
  expect found(with_file("a.csv", "name,phone\n"))
    == [`a.csv: no row has the headings "date" and "storage"`]
  expect found(with_file("dam.jpg", "x", "Storage: 6")) == ["2027-03-04 6"]
}

test "each kind of workbook is listed, even beside a typed reading" {
  name = "a.{each("xlsx", "xlsm", "XLS", "ods", "numbers")}"
  expect found(with_file(name, "PK", "Storage: 6"))
    == ["2027-03-04 6", "{name}: a workbook can't be read, so ask for it as CSV"]
}
