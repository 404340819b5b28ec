// What the tests share. `mail` builds a mailbox for `run`, which runs the whole program. For a rule
// that needs no other mail, `message_of` builds one message for `found`.
import codec
import time { Date }
import extra/mbox
import server/scenarios { CommandResult, run_command, write_file }
import ./conventions { Conventions }
import ./main { with_program }
import ./message
import ./outcome { Outcome }

// One message of a mailbox. `received` is a day and a time in March, in UTC, and it was sent then
// too unless `sent` is given. `sheet` is attached as g.csv.
pub fn mail(
  received: Str,
  text: Str = "See attached.",
  headers: Str = "Subject: Gauge",
  sender: Str = "ann",
  sent: Str? = none,
  sheet: Str? = none,
  year: Int = 2026,
) -> Text {
  date = sent else "{received[..2]} Mar {year} {received[3..]} +0000"
  top = "From {sender}@dam.example Sun Mar {received}:00 {year}\n"
    + "From: {sender}@dam.example\nDate: {date}\n{headers}\n"
  attached = sheet else return "{top}\n{text}\n\n"
  "{top}Content-Type: multipart/mixed; boundary=p\n\n--p\n\n{text}\n"
    + "--p\nContent-Type: text/csv; name=g.csv\n\n{attached}\n--p--\n\n"
}

// The headers of a message that begins a thread.
pub fn first(id: Str) -> Text { "Subject: Gauge\nMessage-ID: <{id}@dam.example>" }

// The headers of a reply to the message whose ID is `answers`.
pub fn reply(id: Str, answers: Str, subject: Str = "Re: Gauge") -> Text {
  "Subject: {subject}\nMessage-ID: <{id}@dam.example>\nIn-Reply-To: <{answers}@dam.example>"
}

pub const flat_curve = "date,target (af),lower\n01-01,12000,11000\n"

pub const rising_curve = "date,target (af),lower\n02-27,1000,900\n8 Mar,1100,1000\n"

// Runs `scene` on a machine that has the program, and the files mail, curve and edits.
pub fn with_files(mailbox: Str, curve: [u8] = flat_curve, edits: [u8] = "", scene: fn()) {
  with_program([("curve", curve), ("edits", edits)], () => {
    write_file("mail", mailbox)
    scene()
  })
}

// Runs the program once. It's only given --edits if there are `edits`.
pub fn run(
  mailbox: Str,
  curve: [u8] = flat_curve,
  edits: [u8]? = none,
  options: Str = "",
) -> CommandResult {
  var result: CommandResult? = none
  with_files(mailbox, curve, edits else "", () => {
    result = run_command("mail curve {if edits is none { "" } else { "--edits edits" }} {options}")
  })

  result else panic("the command was run")
}

// The day and the storage in each row of the table, and then each reason in the listing.
pub fn summary(mailbox: Str, curve: [u8] = flat_curve) -> List<Text> {
  printed = run(mailbox, curve).stdout
  rows = printed.lines().filter(line => line.get(0) is some('0'..='9'))
  listing = printed.cut_text("couldn't be read in full").1 else panic("a report was printed")
  rows.map(row => row.words().list()[..2].join(" "))
    + listing.lines().filter_map(line => line.strip_prefix("    ").map(reason => Text(reason)))
}

pub fn refused(reason: Str) -> CommandResult {
  CommandResult { exit_code: 2, stderr: "rulecurve: {reason}\n" }
}

pub const sheet_headings =
  "date,storage (af),target,lower,vs target,rain,rain unit,source,below band\n"

// What --csv gives for these rows, if nothing is listed.
pub fn clean_sheet(rows: Str) -> CommandResult {
  CommandResult { exit_code: 0, stdout: "{sheet_headings}{rows}\n" }
}

pub const acre_feet = Conventions { unit: "af", highest_target: 12_000 }

pub fn moment(timestamp: Str) -> Moment { time.parse(timestamp) else panic("that's a timestamp") }

// A message for `found`. It was sent on the evening of 4 March, when it was already 5 March in UTC.
pub fn message_of(text: Str, headers: Str = "") -> mbox.Message {
  mbox.Message {
    bytes: concat([
      "From: Ann <ann@dam.example>\nDate: Thu, 4 Mar 2027 18:00:00 -0800\n{headers}\n{text}",
    ]),
    received_at: moment("2027-03-05T02:00:30Z"),
  }
}

// The same, with a file attached.
pub fn with_file(name: Str, contents: [u8], text: Str = "See attached.") -> mbox.Message {
  headers = "Content-Type: application/vnd.ms-excel; name={name}\nContent-Transfer-Encoding: base64"
  parts = "--b\n\n{text}\n--b\n{headers}\n\n{codec.base64(contents)}\n--b--\n"
  message_of(parts, "Content-Type: multipart/mixed; boundary=b\n")
}

pub fn outcome_of(email: mbox.Message, conventions: Conventions = acre_feet) -> Outcome {
  message.read(email, conventions)
}

// Each reading as its day and storage, and then each problem.
pub fn found(email: mbox.Message) -> List<Text> {
  outcome = outcome_of(email)
  outcome.readings.map(reading => {
    "{Date.from_day_number(reading.day)} {reading.storage.text().without_trailing_zeros()}"
  }) + outcome.problems
}

pub fn too_old(date: Str) -> Text {
  "{date} is over 300 days before the message was received, so ask for it in a sheet"
}
