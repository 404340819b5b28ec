import ./unreadable { Unreadable }

fn storage(text: Str) -> Amount { parse_storage(text, "", "af") }

test "a storage may have commas, a unit and a full stop" {
  expect storage(
    each("12345.6", "12,345.6", "12,345.60 AF", "12345.6ac-ft.", "12345.6\u{a0}Acre Feet")
  ) == 12_345.6
  expect storage(".5") == 0.5
  expect storage("0") == 0
  expect storage("1,000,000,000,000") == 1_000_000_000_000
}

test "extra places are rounded" {
  expect storage("1.23449") == 1.234
  expect storage("1.9995") == 2
}

test "what might be misread is refused" {
  text = each(
    "",
    ".",
    "-5",
    "12,5",
    "0,125",
    "1.234,5",
    "1.2.3",
    "12 345",
    "1e3",
    "12k",
    "12O0",
    "100-120",
    "1000000000000.001",
    "99999999999999999999",
    "1200 or so",
  )
  expect storage(text) fails Unreadable { .. }
}

test "a storage in another unit is refused" {
  expect storage("85%") fails Unreadable {
    reason: `the storage "85%" is in "%", but the curve is in "af"`,
  }

  expect parse_storage("85", "ML", "af") fails Unreadable { .. }
  expect parse_storage("85 Gallons", "", "gallons") == 85
}

test "any amount is read back" (amount: Amount) {
  expect storage(amount.text()) == amount
  expect storage(amount.text().with_commas()) == amount
}

test "rainfall" {
  expect parse_rain("0.25\"", "") == :depth(0.25, "in")
  expect parse_rain("4", "mm") == :depth(4, "mm")
  expect parse_rain("None.", "") == :depth(0, "")
  expect parse_rain("Trace", "") == :trace
  expect parse_rain(each("", "n/a"), "mm") is none
  expect parse_rain(each("heavy", "2 days ago"), "") fails Unreadable { .. }
}

test "a unit's spellings are taken for each other, and for no other unit" {
  spellings = each(
    "af,ac-ft,ac ft,acft,acre-ft,acre ft,acre-feet,acre feet",
    "ML,megalitres,megaliters",
    "m3,m³,cubic metres,cubic meters",
    "%,percent",
    "ft,feet",
    "m,metres,meters",
    "in,inch,inches,\"",
    "mm",
  )
  for spelling in spellings.split(',') { expect unit_name(spelling) == spellings.cut(',').0 }
}
