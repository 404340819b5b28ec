// Turns one email into readings, and into reasons for whatever in it can't be read.
import system
import time { Date, DayNumber }
import zone
import extra/mbox
import extra/mime { Headers, Part }
import ./body { Field, Record }
import ./commas
import ./conventions { Conventions }
import ./dates
import ./figures
import ./html_text
import ./names { as_printed, shortened }
import ./reading { Rain, Reading, is_believable, max_typed_age_days }
import ./sheet { Column, Row, Sheet }
import ./unreadable { unreadable }

// A problem with the rainfall doesn't cost the day its storage.
pub data Found { reading: Reading, rain_problem: Text? = none }

// The typed reading of a reply that names no day. It's dated the day that the reply was sent, and
// `replies.settle` decides whether it counts. `answers` has the IDs in the In-Reply-To header.
pub data UndatedReply { found: Found, answers: List<Text> }

// `sender` is as the report prints it, since that's how an edit names it.
// `too_old` has the day of each typed reading that was listed for its age.
pub data Outcome {
  sender: Text,
  subject: Text,
  received: Moment?,
  id: Text? = none,
  readings: List<Reading> = [],
  problems: List<Text> = [],
  too_old: List<DayNumber> = [],
  held: UndatedReply? = none,
}

pub spec fn has_something_to_show(outcome: Outcome) -> Bool {
  outcome.readings.size > 0 or outcome.problems.size > 0
}

// The age is judged last, so that a reading with another fault is listed for that.
pub fn Outcome.add(edit self, found: Found) {
  if found.reading.is_too_old() {
    @too_old.push(found.reading.day)
    @problems.push(age_complaint(found.reading.day))
  } else {
    @readings.push(found.reading)
    if found.rain_problem is some(problem) { @problems.push(problem) }
  }
}

pub fn age_complaint(day: DayNumber) -> Text {
  "{Date.from_day_number(day)} is over {max_typed_age_days} days before the message was received"
    + ", so ask for it in a sheet"
}

// Whether this is the record in which Dovecot and Alpine keep a folder's own data. The library only
// looks for an X-IMAP header, which an operator's message could have too.
pub fn is_folder_data(message: mbox.Message) -> Bool {
  if not message.is_folder_data() { return false }

  (root, _) = mime.parse(message.bytes, mime.Limits {})
  root.headers.get_text("subject") == "DON'T DELETE THIS MESSAGE -- FOLDER INTERNAL DATA"
    and enclosed_senders(message).is_empty()
}

// The library takes all that a Content-Length header covers for one message, as Mutt and Dovecot
// need. But in another program's export, that's the sender's header, and it may cover other mail.
fn enclosed_senders(message: mbox.Message) -> List<Text> {
  // This doesn't parse the header, since the two libraries may end a damaged one differently.
  if not message.bytes.lower_ascii().contains("content-length") { return [] }

  var reader = mbox.Reader.new(), senders = List<Text>()
  reader.max_message_bytes = system.no_limit
  reader.trusts_content_length = false
  var file: List<u8>? = concat(["From -\n", message.bytes])
  {
    while reader.next(() => file.take()) is some(piece) {
      senders.push(sender_of(Headers.parse(piece.bytes), piece))
    }
  } catch _ {
    panic("the file begins with a From line, and the reader has no limit")
  }

  senders[1..]
}

// No time zone is further ahead of UTC than this.
const max_zone_offset = 14h

// `is_cut_off` means that the mailbox ends with this message, in the middle of a line.
pub fn read(
  take message: mbox.Message,
  conventions: Conventions,
  is_cut_off: Bool = false,
) -> Outcome {
  claim has_something_to_show(result) or result.held is not none
  claim result.readings.all(is_believable)
  claim if is_cut_off { result.readings.is_empty() and result.held is none }

  enclosed = enclosed_senders(message)

  // Some mail programs leave a deleted message in the file until it's compacted.
  is_deleted = message.take_flags().standard.has(:deleted)
  (root, flaws) = mime.parse(message.bytes, mime.Limits {})
  var outcome = Outcome {
    sender: as_printed(shortened(sender_of(root.headers, message))),
    subject: root.headers.get_text("subject") else "",
    received: receipt_time(root.headers, message),

    // A deleted copy mustn't cast doubt on a reply to the copy that was kept.
    id: if is_deleted { none } else { message_ids(root.headers, "message-id").first() },
  }

  if is_cut_off or enclosed.size > 0 {
    if is_cut_off {
      outcome.problems.push("the mailbox ends in the middle of a line, so it may be cut off")
    }

    // These are given even then, or those senders' messages would be dropped silently.
    outcome.problems.append(enclosed.map(sender => {
      "its Content-Length takes in what may be a message from {sender}, so neither was read"
    }))
  } else if is_deleted {
    outcome.problems.push("the message is marked as deleted")
  } else if flaws.first() is some(flaw) {
    outcome.problems.push("the message is damaged: {flaw}")
  } else if outcome.received is none {
    outcome.problems.push("the mailbox doesn't say when it was received")
  } else {
    outcome.read_attachments(root, conventions)
    outcome.read_body(root, conventions) catch e { outcome.problems.push(e.reason) }
  }

  if outcome.readings.is_empty() and outcome.problems.is_empty() and outcome.held is none {
    outcome.problems.push("no storage figure was found")
  }

  outcome
}

fn sender_of(headers: Headers, message: mbox.Message) -> Text {
  if mime.parse_mailboxes_lossy(headers.get("from") else []).first() is some(mailbox)
      and mailbox.address != "" {
    return mailbox.address
  }

  if message.sender is "" | "-" { "(unknown)" } else { message.sender }
}

fn message_ids(headers: Headers, name: Str) -> List<Text> {
  headers.get_all(name).flat_map(value => mime.parse_message_ids(value))
}

fn is_reply(headers: Headers, subject: Str) -> Bool {
  headers.get("in-reply-to") is not none or subject.trim().lower_ascii().starts_with("re:")
}

fn is_forward(subject: Str) -> Bool {
  lowercase = subject.trim().lower_ascii()
  lowercase.starts_with("fwd:") or lowercase.starts_with("fw:")
}

// The Date header is never used for this, since it's only as good as the sender's clock.
fn receipt_time(headers: Headers, message: mbox.Message) -> Moment? {
  // Some exporters write the start of 1970 for a time that they don't know.
  if message.received_at is some(moment) and moment != Moment.epoch() { return moment }

  last_hop = try headers.get_text("received")
  (try zone.parse_email_date((try last_hop.cut_last(';').1).trim())).moment()
}

fn Outcome.read_body(edit self, root: Part, conventions: Conventions) {
  claim if (old @readings).all(is_believable) { @readings.all(is_believable) }

  var text = ""
  for part in text_parts(root) {
    if file_kind(part.headers) is not :other { continue }

    content = decoded_text(part)
    text.add(if is_html(part) { html_text.lines(content) } else { content })
    text.push('\n')
  }

  is_answer = is_reply(root.headers, @subject)
  own = body.own_text(text, is_answer or is_forward(@subject))
  records = body.records(own)
  earlier_readings = @readings.size
  for record in records {
    // A lone date or rainfall may only be introducing a sheet.
    if records.size == 1 and record.storage is none { return }

    {
      (date, is_named) = if record.date is some(field) {
        (dates.parse(field.value, conventions.date_order), true)
      } else {
        implied_date(root.headers, own, conventions.date_order)
      }

      found = @read_figures(date, record, "", conventions)
      if not is_named and is_answer {
        @held = UndatedReply { found, answers: message_ids(root.headers, "in-reply-to") }
      } else {
        @add(found)
      }
    } catch e {
      @problems.push(e.reason)
    }
  }

  has_reading = @readings.size > earlier_readings or @held is not none
  if has_reading and records.all(record => record.rain is none) and body.has_unlabeled_rain(own) {
    complaint = rain_complaint("", unlabeled_rain)
    if edit @held is some(reply) {
      reply.found.rain_problem = complaint
    } else {
      @problems.push(complaint)
    }
  }
}

// A plain version has whatever is struck out in the HTML version, with nothing to mark it.
fn text_parts(root: Part) -> List<Part> {
  (plain, rich) = (root.body_parts("text/plain"), root.body_parts("text/html"))
  struck = rich.filter(part => is_html(part) and html_text.has_struck_text(part.text_lossy()))
  if struck.is_empty() { return plain }

  // A message may have several texts, each with versions of its own.
  texts = alternatives(root).filter(text => struck.any(part => is_inside(part, text)))
  from_plain = plain.filter(part => not texts.any(text => is_inside(part, text)))
  from_rich = rich.filter(part => texts.any(text => is_inside(part, text)))
  (from_plain + from_rich).sorted_by(part => part.start)
}

fn alternatives(whole: Part) -> List<Part> {
  if whole.headers.content_type() == "multipart/alternative" { return [whole] }

  whole.parts.flat_map(alternatives)
}

fn is_inside(part: Part, whole: Part) -> Bool { whole.start <= part.start < whole.end }

fn is_html(part: Part) -> Bool { part.headers.content_type() == "text/html" }

type FileKind = sheet | workbook | other

// The name comes first, because Windows labels a CSV file as an Excel workbook.
fn file_kind(headers: Headers) -> FileKind {
  name = (headers.file_name() else "").lower_ascii()
  match name.cut_last('.').1 else "" {
    "csv" | "tsv" => :sheet
    "xlsx" | "xlsm" | "xls" | "ods" | "numbers" => :workbook
    else => if headers.content_type() is "text/csv" | "text/tab-separated-values" {
      :sheet
    } else {
      :other
    }
  }
}

fn Outcome.read_attachments(edit self, root: Part, conventions: Conventions) {
  claim if (old @readings).all(is_believable) { @readings.all(is_believable) }

  for part in root.attachments() {
    name = shortened(part.headers.file_name() else "the attached sheet")
    match file_kind(part.headers) {
      :sheet => @read_sheet(decoded_text(part), name, conventions) catch e {
        @problems.push("{name}: {e.reason}")
      }
      :workbook => @problems.push("{name}: a workbook can't be read, so ask for it as CSV")
      :other => {}
    }
  }
}

data Columns { date: Column, storage: Column, rain: Column? }

// A bad row doesn't spoil the others, since it may be resent in every later sheet of the month.
fn Outcome.read_sheet(edit self, text: Str, name: Str, conventions: Conventions) {
  claim if (old @readings).all(is_believable) { @readings.all(is_believable) }

  gauges = sheet.parse(text, :storage)
  (date, storage) = (gauges.column(:date), gauges.column(:storage))
  rain = gauges.optional_column(:rain) catch e {
    @problems.push(rain_complaint("{name}: ", e.reason))
    none
  }

  columns = Columns { date, storage, rain }
  earlier_readings = @readings.size
  for row in gauges.rows {
    place = "{name}, row {row.number}: "
    {
      if @read_row(gauges, columns, row, place, conventions) is some(found) {
        @add(found)
      } else if @hides_reading(gauges, columns, row, conventions) {
        fail unreadable("it isn't split into cells as the headings are")
      }
    } catch e {
      @problems.push("{place}{e.reason}")
    }
  }

  if @readings.size > earlier_readings and gauges.has_only_unlabeled_rain() {
    @problems.push(rain_complaint("{name}: ", unlabeled_rain))
  }
}

// Returns none if the row has no storage. A form for the month has such rows, for days that were
// missed or are still to come.
fn Outcome.read_row(
  self,
  gauges: Sheet,
  columns: Columns,
  row: Row,
  place: Str,
  conventions: Conventions,
) -> Found? {
  storage = Field { value: gauges.numeric_cell(row, columns.storage), unit: columns.storage.unit }
  if storage.value == "" { return none }

  var record = Record { storage }
  if columns.rain is some(column) {
    record.rain = Field { value: gauges.numeric_cell(row, column), unit: column.unit } catch e {
      record.rain_doubt = e.reason
      none
    }
  }

  date = dates.parse(gauges.numeric_cell(row, columns.date), conventions.date_order)
  var found = @read_figures(date, record, place, conventions)
  commas.check_storage(gauges, row, columns.storage, conventions, :operator)
  found.reading.source = :sheet
  found
}

// Whether the first cell holds a whole row with a reading, as 2027-03-02;9000 does among commas.
fn Outcome.hides_reading(
  self,
  gauges: Sheet,
  columns: Columns,
  row: Row,
  conventions: Conventions,
) -> Bool {
  row.splits_of_first_cell().any(split => {
    found = @read_row(gauges, columns, split, "", conventions) catch _ { none }
    found is not none
  })
}

// A wrong character set can't change a digit, but a damaged transfer encoding can.
fn decoded_text(part: Part) -> Text {
  _ = part.decoded_body_strict() catch e { fail unreadable("{e}") }
  part.text_lossy()
}

// The day of a reading that has no Date line, and whether the subject names it.
fn implied_date(headers: Headers, text: Str, order: dates.Order?) -> (Date, Bool) {
  subject = dates.without_dam_numbers(headers.get_text("subject") else "")
  named = dates.find(subject, order)
  date = named
    else day_sent(headers)
    else fail unreadable("it has no Date line, and doesn't say when it was sent")
  if dates.mentions_another_day(body.without_rain_fractions("{subject}\n{text}"), date) {
    fail unreadable("it has no Date line, and mentions a day other than {date}")
  }

  (date, named is not none)
}

fn day_sent(headers: Headers) -> Date? {
  (try zone.parse_email_date(try headers.get_text("date"))).local_time().date
}

// `place` begins any problem with the rainfall.
fn Outcome.read_figures(
  self,
  date: Date,
  record: Record,
  place: Str,
  conventions: Conventions,
) -> Found {
  received = @received else panic("a message with no receipt time isn't read")
  if date > time.date(received + max_zone_offset) {
    fail unreadable("{date} hadn't begun when the message was received")
  }

  dates.check_year(date)
  figure = record.storage else fail unreadable("there's no storage figure for {date}")
  storage = figures.parse_storage(figure.value, figure.unit, conventions.unit)
  var rain: Rain? = none, rain_problem: Text? = none
  if record.rain_doubt is some(reason) {
    rain_problem = rain_complaint(place, reason)
  } else if record.rain is some(field) {
    rain = figures.parse_rain(field.value, field.unit) catch e {
      rain_problem = rain_complaint(place, e.reason)
      none
    }
  }

  reading = Reading { day: date.day_number(), storage, rain, sender: @sender, received }
  Found { reading, rain_problem }
}

const unlabeled_rain = "its rainfall isn't in a form that's read"

fn rain_complaint(place: Str, reason: Str) -> Text { "{place}{reason} (the storage was read)" }
