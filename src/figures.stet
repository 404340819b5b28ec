// Reads storage and rainfall figures as operators type them, such as "12,345.6 ac-ft".
import unicode
import ./amount { Amount, Thousandths }
import ./reading { Rain }
import ./unreadable { unreadable }

// Units are never converted. This only says which spellings mean the same one.
pub table known_unit(lowercase: Str) -> Str? {
  "af" or "ac-ft" or "ac ft" or "acft" or "acre-ft" or "acre ft" or "acre-feet" or "acre feet" => "af"
  "ml" or "megalitres" or "megaliters" => "ML"
  "m3" or "m³" or "cubic metres" or "cubic meters" => "m3"
  "%" or "percent"                     => "%"
  "ft" or "feet"                       => "ft"
  "m" or "metres" or "meters"          => "m"
  "in" or "inch" or "inches" or "\""   => "in"
  "mm"                                 => "mm"
  else                                 => none
}

pub fn unit_name(text: Str) -> Text {
  lowercase = unicode.trim(text).lower_ascii()
  known_unit(lowercase) else lowercase
}

// `label_unit` is the unit in the figure's label or column heading, or "" if that has none.
pub fn parse_storage(text: Str, label_unit: Str, curve_unit: Str) -> Amount {
  (amount, own_unit) = parse_figure(text, "storage")
  for unit in [own_unit[..], label_unit] {
    if unit != "" and unit != curve_unit {
      fail unreadable(
        "the storage \"{text}\" is in \"{unit}\", but the curve is in \"{curve_unit}\""
      )
    }
  }

  amount
}

// Returns none if the operator left the figure out.
pub fn parse_rain(text: Str, label_unit: Str) -> Rain? {
  match text.lower_ascii().trim_suffix(".") {
    "" | "-" | "n/a" => none
    "none" | "nil" => :depth(0, label_unit)
    "trace" | "t" => :trace
    else => {
      (amount, unit) = parse_figure(text, "rainfall")
      if unit is not "" | "in" | "mm" {
        fail unreadable("the rainfall \"{text}\" isn't in inches or mm")
      }

      :depth(amount, if unit == "" { label_unit } else { unit })
    }
  }
}

const number_bytes = ascii_set("0123456789,.")

// Reads a number and the unit after it, which is "" if there's none. A full stop may follow.
fn parse_figure(text: Str, what: Str) -> (Amount, Text) {
  figure = unicode.trim(text).trim_suffix(".")
  end = figure.bytes.skip(0, number_bytes)
  unit = unit_name(figure[end..])
  if parse_number(figure[..end]) is some(number) and (unit == "" or not unit[0].is_digit()) {
    return (number, unit)
  }

  fail unreadable("the {what} \"{text}\" isn't a number such as 1,234.5, from 0 to a trillion")
}

// Rounds to the nearest thousandth, since a spreadsheet's formula may give many more places.
fn parse_number(text: Str) -> Amount? {
  (grouped, after_point) = text.cut('.')
  fraction = after_point else ""
  if (grouped == "" and fraction == "") or not fraction.bytes.all(byte => byte.is_digit()) {
    return none
  }

  whole = try without_commas(grouped)
  ten_thousandths = try "{whole}{fraction.first_bytes(4).pad_end(4, '0')}".to_int()
  Amount.of(Thousandths.units((try ten_thousandths.checked_add(5)) / 10))
}

// A comma may only set off thousands, so that the decimal comma in 12,5 isn't read as 125.
fn without_commas(digits: Str) -> Text? {
  groups = digits.split(',').list()
  if groups.size > 1 {
    if not (1 <= groups[0].size <= 3) or groups[0].starts_with("0") { return none }
    if groups[1..].any(group => group.size != 3) { return none }
  }

  groups.join("")
}
