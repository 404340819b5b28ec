// Turns one email into readings, and into reasons for whatever in it can't be read.
import time { Date }
import zone
import extra/mbox
import extra/mime { Headers, Part }
import ./body { Field, Record }
import ./dates
import ./figures
import ./html_text
import ./reading { Rain, Reading }
import ./sheet
import ./unreadable { unreadable }

// `unit` is the curve's.
pub data Conventions { unit: Text, date_order: dates.Order? = none }

pub data Outcome {
  sender: Text,
  subject: Text,
  received: Moment?,
  readings: List<Reading> = [],
  problems: List<Text> = [],
}

// No time zone is further ahead of UTC than this.
const max_zone_offset = 14h

pub fn read(take message: mbox.Message, conventions: Conventions) -> Outcome {
  claim result.readings.size > 0 or result.problems.size > 0

  // Some mail programs leave a deleted message in the file until it's compacted.
  is_deleted = message.take_flags().standard.has(:deleted)
  (root, flaws) = mime.parse(message.bytes, mime.Limits {})
  var outcome = Outcome {
    sender: sender_of(root.headers, message),
    subject: root.headers.get_text("subject") else "",
    received: receipt_time(root.headers, message),
  }

  if is_deleted {
    outcome.problems.push("the message is marked as deleted")
  } else if flaws.first() is some(flaw) {
    outcome.problems.push("the message is damaged: {flaw}")
  } else if outcome.received is none {
    outcome.problems.push("the mailbox doesn't say when it was received")
  } else {
    outcome.read_attachments(root, conventions)
    outcome.read_body(root, conventions) catch e { outcome.problems.push(e.reason) }
  }

  if outcome.readings.is_empty() and outcome.problems.is_empty() {
    outcome.problems.push("no storage figure was found")
  }

  outcome
}

fn sender_of(headers: Headers, message: mbox.Message) -> Text {
  if mime.parse_mailboxes_lossy(headers.get("from") else []).first() is some(mailbox)
      and mailbox.address != "" {
    return mailbox.address
  }

  if message.sender is "" | "-" { "(unknown)" } else { message.sender }
}

// The Date header is never used for this, since it's only as good as the sender's clock.
fn receipt_time(headers: Headers, message: mbox.Message) -> Moment? {
  // Some exporters write the start of 1970 for a time that they don't know.
  if message.received_at is some(moment) and moment != Moment.epoch() { return moment }

  last_hop = try headers.get_text("received")
  (try zone.parse_email_date((try last_hop.cut_last(';').1).trim())).moment()
}

fn Outcome.read_body(edit self, root: Part, conventions: Conventions) {
  var text = ""
  for part in root.body_parts("text/plain") {
    if file_kind(part.headers) is not :other { continue }

    content = decoded_text(part)
    text.add(
      if part.headers.content_type() == "text/html" { html_text.lines(content) } else { content }
    )
    text.push('\n')
  }

  own = body.own_text(text)
  records = body.records(own)
  for record in records {
    // A lone date or rainfall may only be introducing a sheet.
    if records.size == 1 and record.storage is none { return }

    {
      date = if record.date is some(field) {
        dates.parse(field.value, conventions.date_order)
      } else {
        implied_date(root.headers, own, conventions.date_order)
      }

      @add(date, record, "", conventions)
    } catch e {
      @problems.push(e.reason)
    }
  }
}

type FileKind = sheet | workbook | other

// The name comes first, because Windows labels a CSV file as an Excel workbook.
fn file_kind(headers: Headers) -> FileKind {
  name = (headers.file_name() else "").lower_ascii()
  match name.cut_last('.').1 else "" {
    "csv" | "tsv" => :sheet
    "xlsx" | "xlsm" | "xls" | "ods" | "numbers" => :workbook
    else => if headers.content_type() is "text/csv" | "text/tab-separated-values" {
      :sheet
    } else {
      :other
    }
  }
}

fn Outcome.read_attachments(edit self, root: Part, conventions: Conventions) {
  for part in root.attachments() {
    name = part.headers.file_name() else "the attached sheet"
    match file_kind(part.headers) {
      :sheet => @read_sheet(decoded_text(part), name, conventions) catch e {
        @problems.push("{name}: {e.reason}")
      }
      :workbook => @problems.push("{name}: a workbook can't be read, so ask for it as CSV")
      :other => {}
    }
  }
}

// A bad row doesn't spoil the others, since it may be resent in every later sheet of the month.
fn Outcome.read_sheet(edit self, text: Str, name: Str, conventions: Conventions) {
  gauges = sheet.parse(text, :storage)
  (date_column, storage_column) = (gauges.column(:date), gauges.column(:storage))
  rain_column = gauges.optional_column(:rain)
  for row in gauges.rows {
    place = "{name}, row {row.number}: "
    {
      storage = Field { value: gauges.cell(row, storage_column), unit: storage_column.unit }

      // A form for the month has rows for days that were missed, or are still to come.
      if storage.value == "" { continue }

      rain = rain_column.map(column => Field { value: gauges.cell(row, column), unit: column.unit })
      date = dates.parse(gauges.cell(row, date_column), conventions.date_order)
      @add(date, Record { storage, rain }, place, conventions)
    } catch e {
      @problems.push("{place}{e.reason}")
    }
  }
}

// A wrong character set can't change a digit, but a damaged transfer encoding can.
fn decoded_text(part: Part) -> Text {
  _ = part.decoded_body_strict() catch e { fail unreadable("{e}") }
  part.text_lossy()
}

// The day of a reading that has no Date line.
fn implied_date(headers: Headers, text: Str, order: dates.Order?) -> Date {
  subject = headers.get_text("subject") else ""
  date = dates.find(subject, order)
    else day_sent(headers)
    else fail unreadable("it has no Date line, and doesn't say when it was sent")
  if dates.mentions_another_day("{subject}\n{text}", date) {
    fail unreadable("it has no Date line, and mentions a day other than {date}")
  }

  date
}

fn day_sent(headers: Headers) -> Date? {
  (try zone.parse_email_date(try headers.get_text("date"))).local_time().date
}

// `place` begins any problem with the rainfall, which doesn't cost the day its storage.
fn Outcome.add(edit self, date: Date, record: Record, place: Str, conventions: Conventions) {
  received = @received else panic("a message with no receipt time isn't read")
  if date > time.date(received + max_zone_offset) {
    fail unreadable("{date} hadn't begun when the message was received")
  }

  figure = record.storage else fail unreadable("there's no storage figure for {date}")
  storage = figures.parse_storage(figure.value, figure.unit, conventions.unit)
  var rain: Rain? = none
  if record.rain is some(field) {
    rain = figures.parse_rain(field.value, field.unit) catch e {
      @problems.push("{place}{e.reason} (the storage was read)")
      none
    }
  }

  @readings.push(Reading { day: date.day_number(), storage, rain, sender: @sender, received })
}
