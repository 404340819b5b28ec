// Bounds the names that a sender chooses, since the report may repeat one for each row of a sheet.

// No mail address or file name is longer.
const max_bytes = 255

pub fn shortened(name: Str) -> Text {
  if name.size <= max_bytes { name } else { "{name.first_bytes(max_bytes)}…" }
}

expect shortened("a".repeat(255)) == "a".repeat(255)
expect shortened("é".repeat(128)) == "é".repeat(127) + "…"
