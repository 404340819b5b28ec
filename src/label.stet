// Recognizes the name of a figure, in a column's heading or at the start of a typed line.
import unicode
import ./figures
import ./names { shortened }

pub type Kind = date | storage | rain | target | lower

// `unit` is "" if the label has none.
pub data Label { kind: Kind, unit: Text }

// "Level" alone is left out, since it's as often the height of the water.
table kind_named(name: Str) -> Kind? {
  "date" or "day" or "reading date" => :date
  "storage" or "storage level" or "corrected storage" => :storage
  "rain" or "rainfall" or "precip" or "precipitation" => :rain
  "target" or "target storage"      => :target
  "lower" or "lower band"           => :lower
  else                              => none
}

// A unit may follow the name. One that isn't known has to be in parentheses, so that
// "Storage change" isn't taken for a storage.
pub fn parse(text: Str) -> Label? {
  spaced = text.replace("\u{a0}", " ").replace("_", " ").lower_ascii()
  plain = unicode.trim(spaced).words().list().join(" ")
  if kind_named(plain) is some(kind) { return Label { kind, unit: "" } }

  if plain.cut('(') is (name, some(rest)) {
    unit = try rest.strip_suffix(")")
    return with_unit(try kind_named(name.trim()), figures.unit_name(unit))
  }

  (name, last_word) = plain.cut_last(' ')
  with_unit(try kind_named(name), try figures.known_unit(try last_word))
}

// A storage's unit is checked against the curve's. A rainfall's is only shown, so it's checked
// here, or "Rain (YTD)" would be the day's rain.
fn with_unit(kind: Kind, unit: Str) -> Label? {
  if kind is not :rain { return Label { kind, unit: shortened(unit) } }

  match unit {
    "in" | "in." | "mm" => Label { kind, unit }
    "" | "24h" | "24 hr" | "24 hours" => Label { kind, unit: "" }
    else => none
  }
}

// Whether `note`, in parentheses after `name`, is allowed there and says nothing that's needed.
pub fn ignores_note(name: Str, note: Str) -> Bool {
  named = parse("{name}({note})") else return false
  match named.kind {
    :date => note.lower_ascii().chars.all(is_in_date_pattern)
    :rain => named.unit == ""
    :storage | :target | :lower => false
  }
}

fn is_in_date_pattern(c: Char) -> Bool {
  c is 'd' | 'm' | 'y' or c.is_space() or unicode.is_punctuation_or_symbol(c)
}

// Whether the first word is a name for rain, whether or not the whole is a label.
pub fn begins_with_rain(text: Str) -> Bool { kind_named(first_word(text)) == :rain }

// It's returned in lowercase.
pub fn first_word(text: Str) -> Text {
  (word, _) = unicode.split_prefix_where(text.trim_chars(ascii_set(" \t_")), unicode.is_letter)
  word.lower_ascii()
}

// A quick test that any text with a name for rain in it passes.
pub fn may_mention_rain(text: Str) -> Bool {
  lowercase = text.lower_ascii()
  lowercase.contains("rain") or lowercase.contains("precip")
}

expect parse(" Storage  Level ") == Label { kind: :storage, unit: "" }
expect parse("Storage (Acre-Feet)") == Label { kind: :storage, unit: "af" }
expect parse("rain_mm") == Label { kind: :rain, unit: "mm" }
expect parse("Storage change") is none
expect parse("Level") is none
