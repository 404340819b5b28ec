// Dates the readings that are typed into a message, and holds back a reply's if it names no day.
import time { Date }
import extra/mime { Headers, Part }
import ./body
import ./conventions { Conventions }
import ./dates
import ./envelope
import ./outcome { Outcome, UndatedReply }
import ./parts
import ./quotations
import ./reading { is_believable }
import ./record { Origin, rain_complaint, unlabeled_rain }
import ./unreadable { unreadable }

// Adds the readings and the problems of the sender's own text to `outcome`. It fails if the text as
// a whole can't be read.
pub fn read(edit outcome: Outcome, root: Part, origin: Origin, conventions: Conventions) {
  claim if (old outcome.readings).all(is_believable) { outcome.readings.all(is_believable) }

  is_reply = envelope.is_reply(root.headers, outcome.subject)
  is_forward = envelope.is_forward(outcome.subject)
  own = quotations.own_text(parts.typed_text(root), is_reply or is_forward)
  records = body.records(own)
  earlier_readings = outcome.readings.size
  for record in records {
    // A lone date or rainfall may only be introducing a sheet.
    if records.size == 1 and record.storage is none { return }

    {
      (date, is_named) = if record.date is some(field) {
        (dates.parse(field.value, conventions.date_order), true)
      } else {
        implied_date(root.headers, own, conventions.date_order)
      }

      found = record.read_figures(date, :typed, origin, conventions)
      if is_reply and not is_named {
        answers = envelope.message_ids(root.headers, "in-reply-to")
        outcome.held = UndatedReply { found, answers }
      } else {
        outcome.add(found)
      }
    } catch e {
      outcome.problems.push(e.reason)
    }
  }

  has_reading = outcome.readings.size > earlier_readings or outcome.held is not none
  if has_reading and records.all(record => record.rain is none) and body.has_unlabeled_rain(own) {
    complaint = rain_complaint(unlabeled_rain)
    if edit outcome.held is some(reply) {
      reply.found.rain_problem = complaint
    } else {
      outcome.problems.push(complaint)
    }
  }
}

// The day of a reading that has no Date line, and whether the subject names it.
fn implied_date(headers: Headers, text: Str, order: dates.Order?) -> (Date, Bool) {
  subject = dates.without_dam_numbers(headers.get_text("subject") else "")
  named = dates.find(subject, order)
  date = named
    else envelope.day_sent(headers)
    else fail unreadable("it has no Date line, and doesn't say when it was sent")
  if dates.mentions_another_day(body.without_rain_fractions("{subject}\n{text}"), date) {
    fail unreadable("it has no Date line, and mentions a day other than {date}")
  }

  (date, named is not none)
}
