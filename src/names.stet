// Bounds the names that a sender chooses, since the report may repeat one for each row of a sheet.
import unicode

// No mail address or file name is longer.
const max_bytes = 255

pub fn shortened(name: Str) -> Text {
  if name.size <= max_bytes { name } else { "{name.first_bytes(max_bytes)}…" }
}

// What the report makes of a name's control characters and invisible marks.
pub fn as_printed(name: Str) -> Text {
  if name.bytes.all(byte => byte is '!'..='~') { return name }
  unicode.format_table([[name]], []).trim_suffix("\n")
}

expect as_printed("a\u{1b}\u{200e}b") == "a\u{fffd}b"
expect shortened("a".repeat(255)) == "a".repeat(255)
expect shortened("é".repeat(128)) == "é".repeat(127) + "…"
