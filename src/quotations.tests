test "quoted and forwarded figures aren't the sender's own" {
  start = each(
    "> ",
    " >> ",
    "-----Original Message-----\n",
    "---------- Forwarded message ---------\n",
    "Begin forwarded message:\n",
    "*From:* Ann\n\u{a0}*Sent:* Monday\n",
    "-- \n",
  )
  is_reply = each(false, true)
  expect own_text("Storage: 2\n{start}Storage: 1\n", is_reply) == "Storage: 2\n"
  expect own_text("> Storage: 1\nStorage: 2\n", is_reply) == "Storage: 2\n"
}

type Dashes = Int where 0 <= it <= 5

// The storages that are the sender's own, with `line` above a text that may be marked as quoted.
fn storages_around(line: Str) -> List<List<Text>> {
  ["Storage: 1", "\nStorage: 1", "> Storage: 1\nStorage: 3"].map(rest => {
    own_text("Storage: 2\n{line}\n{rest}", false)
      .lines()
      .filter_map(own => own.strip_prefix("Storage: ").map(figure => Text(figure)))
  })
}

test "a line marks a quotation as \"Ann wrote:\" does, or else hides nothing" (
  before: Dashes,
  after: Dashes,
  number: u16,
) {
  (quotation, prose) = (storages_around("Ann wrote:"), storages_around("Hello"))
  expect quotation != prose
  for name in ["Ann", "On 1 March, Ann Lee-Smith <ann@dam.example>", "Zoë {number}"] {
    for space in ["", " ", "\u{a0} "] {
      dashed = " {"-".repeat(before)}{space}{name} wrote{space}{"-".repeat(after)} "
      expect storages_around(dashed) == if before >= 2 and after >= 2 { quotation } else { prose }
      expect storages_around("{name} wrote on {space}Sun {number} at noon{space}: ") == quotation
    }

    for line in [
      "{name} wrote on the log:",
      "{name} wrote on page {number}",
      "{name} wrote on {number}: all well",
      "{name} wrote only {number}:",
      "-- {name} wrote it --",
    ] {
      expect storages_around(line) == prose
    }
  }
}
