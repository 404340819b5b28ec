import server/scenarios
import ./helpers { first, found, mail, message_of, reply, summary }

test "quoted and forwarded figures aren't the sender's own" {
  start = each(
    "> ",
    " >> ",
    "-----Original Message-----\n",
    "---------- Forwarded message ---------\n",
    "Begin forwarded message:\n",
    "*From:* Ann\n\u{a0}*Sent:* Monday\n",
    "-- \n",
  )
  is_reply = each(false, true)
  expect own_text("Storage: 2\n{start}Storage: 1\n", is_reply) == "Storage: 2\n"
  expect own_text("> Storage: 1\nStorage: 2\n", is_reply) == "Storage: 2\n"
}

type Dashes = Int where 0 <= it <= 5

// The storages that are the sender's own, with `line` above a text that may be marked as quoted.
fn storages_around(line: Str) -> List<List<Text>> {
  ["Storage: 1", "\nStorage: 1", "> Storage: 1\nStorage: 3"].map(rest => {
    own_text("Storage: 2\n{line}\n{rest}", false)
      .lines()
      .filter_map(own => own.strip_prefix("Storage: ").map(figure => Text(figure)))
  })
}

test "a line marks a quotation as \"Ann wrote:\" does, or else hides nothing" (
  before: Dashes,
  after: Dashes,
  number: u16,
) {
  (quotation, prose) = (storages_around("Ann wrote:"), storages_around("Hello"))
  expect quotation != prose
  for name in ["Ann", "On 1 March, Ann Lee-Smith <ann@dam.example>", "Zoë {number}"] {
    for space in ["", " ", "\u{a0} "] {
      dashed = " {"-".repeat(before)}{space}{name} wrote{space}{"-".repeat(after)} "
      expect storages_around(dashed) == if before >= 2 and after >= 2 { quotation } else { prose }
      expect storages_around("{name} wrote on {space}Sun {number} at noon{space}: ") == quotation
    }

    for line in [
      "{name} wrote on the log:",
      "{name} wrote on page {number}",
      "{name} wrote on {number}: all well",
      "{name} wrote only {number}:",
      "-- {name} wrote it --",
    ] {
      expect storages_around(line) == prose
    }
  }
}

test "a reply that only quotes a reading has none" {
  expect found(message_of("Thanks\n> Date: 2027-03-01\n> Storage: 5"))
    == ["no storage figure was found"]
}

// How mail programs set off text that isn't the sender's own. Each line of it is put for the #.
const plain_quotations: List<(Text, Text)> = [
  ("On Mon, Mar 1, 2027 at 8:00 AM Bob wrote:\n", "> #\n"),
  ("  On Monday, March 1, 2027, Bob <bob@dam.example> wrote:  \n \n", " #\n"),
  ("In a message dated 3/1/2027, bob@dam.example\nwrites:\n\n", "#\n"),
  (">>> Bob <bob@dam.example> 3/1/2027 8:00 AM >>>\n", "#\n"),
  ("---- Bob wrote ----\n\n", "#\n"),
  ("---- On Mon, 01 Mar 2027 08:00:00 -0800 Bob wrote ----\n", "> #\n"),
  ("Bob <bob@dam.example> wrote on 03/01/2027 08:00:00 AM:\n\n", "#\n"),
  ("Bob wrote on 1 March:\n", "> #\n"),
  ("________________________________\nFrom: Bob\nSent: Monday\n\n", "#\n"),
  ("-------- Original message --------From: Bob\n", "#\n"),
  ("----- Forwarded message from Bob -----\n\n", "#\n"),
  ("-- \n", "#\n"),
]

const html_quotations: List<(Text, Text)> = [
  ("<div>On Mon, Mar 1, 2027 Bob wrote:<br></div>", "<blockquote>#</blockquote>"),
  ("<div class=yahoo_quoted><div>\n On Monday, Bob wrote:\n</div><div><br></div>", "<div>#</div>"),
  ("<br>&gt;&gt;&gt; Bob 3/1/2027 8:00 AM &gt;&gt;&gt;<br>", "#<br>"),
  ("<div>---- <b>Bob</b> wrote&nbsp;----</div>", "<div>#</div>"),
  ("<tt>Bob wrote\n on&nbsp;03/01/2027:</tt><br>", "<blockquote>#</blockquote>"),
  ("<tt>Bob wrote\n on&nbsp;03/01/2027:</tt><br>", "#<br>"),
  ("<div>--&nbsp;</div>", "<div>#</div>"),
]

test "only the sender's own figure is read, however the rest is set off" (own: u16, quoted: u16) {
  (quotations, headers, end) =
    each((plain_quotations, "", "\n"), (html_quotations, "Content-Type: text/html\n", "<br>"))
  reading = "Date: 2027-03-02{end}Storage: {own}{end}"
  for (introduction, line) in quotations {
    quotation = introduction
      + ["Date: 2027-03-01", "Storage: {quoted}"].map(text => line.replace("#", text)).join("")
    expect found(message_of(quotation, headers)) == ["no storage figure was found"]
    expect found(message_of(reading + quotation, headers)) == ["2027-03-02 {own}"]

    // Where each line is marked, it's clear where the sender takes over again.
    if line.starts_with(">") or line.starts_with("<blockquote>") {
      expect found(message_of(quotation + reading, headers)) == ["2027-03-02 {own}"]
    }
  }
}

test "a From line hides what's under it just in a reply or a forward, or above Sent or Subject" {
  (headers, is_answer_or_forward) = each(
    ("", false),
    ("Subject: Re: Gauge\n", true),
    ("In-Reply-To: <a@dam.example>\n", true),
    ("Subject: Fwd: Gauge\n", true),
    ("Subject:  FW:Gauge\n", true),
    ("Subject: Fwd gauge\n", false),
    ("Subject: Gauge, fwd: Bob\n", false),
  )
  (other, is_header) = each(
    ("Sent: Monday", true),
    (" *SUBJECT:* Gauge", true),
    ("Subject:", true),
    ("Sent from my phone", false),
    ("Subject to change: yes", false),
    ("> Subject: Gauge", false),
  )
  source = each("From: staff gauge", "*FROM:* Bob")
  lines: List<Text> = ["Date: 2027-03-01", "Storage: 5", "Date: 2027-03-02", "Storage: 6", "--"]
  for other_at in 0..=lines.size {
    var text = copy lines
    text.insert(other_at, other)
    text.insert(if other_at < 2 { 3 } else { 2 }, source)
    is_hidden = is_answer_or_forward or (is_header and other_at >= 2)
    expect found(message_of(text.join("\n"), headers))
      == if is_hidden { ["2027-03-01 5"] } else { ["2027-03-01 5", "2027-03-02 6"] }
  }
}

test "thanks for a reading doesn't undo its correction" with scenarios {
  wrong = "Date: 2026-03-01\nStorage: 17,110"
  introduction = each(
    "    On Sunday, March 1, 2026 at 08:00:00 AM PST, Ann <ann@dam.example> wrote:\n",
    ">>> Ann <ann@dam.example> 3/1/2026 8:00 AM >>>",
  )
  mailbox = mail("01 16:00", wrong, first("a"))
    + mail("01 17:00", "Date: 2026-03-01\nStorage: 10,900", first("b"))
    + mail("02 08:00", "Thanks\n{introduction}\n{wrong}", reply("c", "a"))
  expect summary(mailbox) == ["2026-03-01 10,900.0", "no storage figure was found"]
}

test "a forwarded message's Date header isn't the reading's date" with scenarios {
  forward = "----- Forwarded message from Bob -----\n\nDate: Sun, 1 Mar 2026 08:00 -0800\nFrom: Bob"
  expect summary(mail("02 16:00", "Storage: 10,900\n\n{forward}", first("a")))
    == ["2026-03-02 10,900.0"]
}

test "a From line only ends the text of a reply, or above a forward's headers" with scenarios {
  wrong = "Date: 2026-03-01\nStorage: 17,110"
  mailbox = mail("02 14:00", "Storage: 10,900")
    + mail("02 16:00", "Storage: 11,710\nFrom: staff gauge\nDate: 2026-03-01")
    + mail(
      "02 17:00",
      "For your files.\n\nFrom: Bob\nTo: Ann\nSubject: Gauge\n\n{wrong}",
      "Subject: FW: Gauge",
    )
    + mail("02 18:00", "Thanks.\n\nFrom: Bob\n{wrong}", "Subject: Re: Gauge")
  expect summary(mailbox) == [
    "2026-03-01 11,710.0",
    "2026-03-02 10,900.0",
    "no storage figure was found",
    "no storage figure was found",
  ]
}

test "a quotation under dashes, a dated line or a forward's From doesn't undo a correction"
    with scenarios {
  wrong = "Date: March 1, 2026\nStorage: 17,110"
  zoho = "---- On Sun, 01 Mar 2026 08:00:00 -0800 Ann <ann@dam.example> wrote ----"
  forward = "From: Ann\nDate: March 1, 2026\nTo: Bob\n\nStorage: 17,110"
  mailbox = mail("01 16:00", wrong, first("a"))
    + mail("02 16:00", "Date: March 1, 2026\nStorage: 11,710", first("b"))
    + mail("03 10:00", "Thanks\n\n---- Ann wrote ----\n\n{wrong}", reply("c", "a"))
    + mail("03 11:00", "Thanks\n\nAnn wrote on 03/01/2026 08:00 AM:\n\n{wrong}", reply("d", "a"))
    + mail("03 12:00", "Thanks\n\n{zoho}\n\n{wrong}", reply("e", "a"))
    + mail("03 13:00", forward, "Subject: Fwd: Gauge")
    + mail("03 16:00", "Here is what I wrote on the log:\nStorage: 11,650")
  expect summary(mailbox)
    == ["2026-03-01 11,710.0", "2026-03-02 11,680.0", "2026-03-03 11,650.0"]
      + List.filled(4, Text("no storage figure was found"))
}
