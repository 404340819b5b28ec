// Recognizes the name of a figure, in a column's heading or at the start of a typed line.
import unicode
import ./figures
import ./names { shortened }

pub type Kind = date | storage | rain | target | lower

// `unit` is "" if the label has none.
pub data Label { kind: Kind, unit: Text }

// "Level" alone is left out, since it's as often the height of the water.
table kind_named(name: Str) -> Kind? {
  "date" or "day" or "reading date" => :date
  "storage" or "storage level" or "corrected storage" => :storage
  "rain" or "rainfall" or "precip" or "precipitation" => :rain
  "target" or "target storage"      => :target
  "lower" or "lower band"           => :lower
  else                              => none
}

// A unit may follow the name. One that isn't known has to be in parentheses, so that
// "Storage change" isn't taken for a storage.
pub fn parse(text: Str) -> Label? {
  spaced = text.replace("\u{a0}", " ").replace("_", " ").lower_ascii()
  plain = unicode.trim(spaced).words().list().join(" ")
  if kind_named(plain) is some(kind) { return Label { kind, unit: "" } }

  if plain.cut('(') is (name, some(rest)) {
    unit = try rest.strip_suffix(")")
    return Label { kind: try kind_named(name.trim()), unit: shortened(figures.unit_name(unit)) }
  }

  (name, last_word) = plain.cut_last(' ')
  Label { kind: try kind_named(name), unit: try figures.known_unit(try last_word) }
}

expect parse(" Storage  Level ") == Label { kind: :storage, unit: "" }
expect parse("Storage (Acre-Feet)") == Label { kind: :storage, unit: "af" }
expect parse("rain_mm") == Label { kind: :rain, unit: "mm" }
expect parse("Storage change") is none
expect parse("Level") is none
