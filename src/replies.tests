import time { DayNumber }
import extra/mbox
import server/scenarios { CommandResult }
import ./conventions { Conventions }
import ./helpers { first, found, mail, message_of, reply, run, summary, too_old }
import ./message
import ./reading { Reading }
import ./record { Found }

const original = "Message-ID: <a@dam.example>\n\nStorage: 4"
const answering = "In-Reply-To: <a@dam.example>\n"

// The storages and then the problems of `reply`. All the messages were sent on the same day.
fn found_in_reply(reply: Str, others: [Str]) -> List<Text> {
  outcomes = ([reply] + others).map(text => {
    mail = mbox.Message {
      bytes: concat(["Date: Thu, 4 Mar 2027 08:00:00 +0000\n{text}"]),
      received_at: time.parse("2027-03-04T08:00:30Z"),
    }

    message.read(mail, Conventions { unit: "af", highest_target: 10 })
  })

  outcome = settle(outcomes)[0]
  outcome.readings.map(reading => reading.storage.text().without_trailing_zeros())
    + outcome.problems
}

test "what makes a message a reply" {
  header =
    each("In-Reply-To:", "In-Reply-To: <>", "Subject: re:Gauge", "Subject: =?utf-8?q?_RE=3A?=")
  expect found_in_reply("{header}\n\nStorage: 5", [original]) == [reason]
  expect found_in_reply("Subject: {each("Reading: Gauge", "Gauge re: dam")}\n\nStorage: 5", [])
    == ["5"]
}

test "a date in the subject needs its year" {
  expect found_in_reply("Subject: Re: Gauge 4 March 2027\n\nStorage: 5", []) == ["5"]
  expect found_in_reply("Subject: Re: Gauge {each("4 March", "3/4/27")}\n\nStorage: 5", [])
    == [reason]
}

test "IDs may be folded, and have comments" {
  expect found_in_reply("in-reply-to: (Ann's)\n <a@dam.example>\n\nStorage: 5", [original]) == ["5"]
}

test "a reply that's refused for another reason gives only that one" {
  expect found_in_reply("{answering}\nStorage: 5%", [])
    == [`the storage "5%" is in "%", but the curve is in "af"`]
}

test "a reply's storage is only said to be read if it counts" {
  (rain, problem) = each(
    ("Rain: 2 days", `the rainfall "2 days" isn't in inches or mm`),
    ("Rain today: 2", "its rainfall isn't in a form that's read"),
  )
  reply = "{answering}\nStorage: 5\n{rain}"
  expect found_in_reply(reply, []) == [reason]
  expect found_in_reply(reply, [original]) == ["5", "{problem} (the storage was read)"]
}

test "a deleted message isn't one that a reply can answer" {
  (reply, deleted) = ("{answering}\nStorage: 5", "X-Status: D\n{original}")
  expect found_in_reply(reply, [deleted]) == [reason]
  expect found_in_reply(reply, [deleted, original]) == ["5"]
}

// An undated reply that was sent on day 1, with a sheet that has a row for each of `sheet_days`.
fn held_reply(id: Str, answered: Str, sheet_days: [DayNumber]) -> Outcome {
  Outcome {
    sender: "",
    subject: "",
    received: none,
    id,
    readings: sheet_days.map(day => Reading { day, storage: 4 }),
    held: UndatedReply {
      found: Found { reading: Reading { day: 1, storage: 5 } },
      answers: [answered],
    },
  }
}

test "replies in a loop are listed even if their sheets agree, but a reply to one counts" {
  outcomes = [held_reply("a", "b", [1]), held_reply("b", "a", [1]), held_reply("c", "a", [])]
  expect settle(outcomes).map(outcome => outcome.problems.has(reason)) == [true, true, false]
}

// The proof leaves out loops, and every reply here leads to one.
test "the order of three replies that only answer each other doesn't matter" {
  sheets: List<List<DayNumber>> = [[], [1], [2]]
  outcomes = [
    held_reply("a", each("a", "b", "c"), sheets[each(0..3)]),
    held_reply("b", each("a", "b", "c"), sheets[each(0..3)]),
    held_reply("c", each("a", "b", "c"), sheets[each(0..3)]),
  ]
  settled = settle(outcomes)
  for order in [[0, 2, 1], [1, 0, 2], [1, 2, 0], [2, 0, 1], [2, 1, 0]] {
    expect settle(order.map(at => outcomes[at])) == order.map(at => settled[at])
  }
}

test "a correction that's sent the next day doesn't replace that day's reading" with scenarios {
  mailbox = mail("01 16:00", "Storage: 17,110", first("a"))
    + mail("02 08:00", "Storage: 10,900", first("b"))
    + mail("02 16:00", "Sorry, typo.\nStorage: 11,710\n\n> Storage: 17,110", reply("c", "a"))
  expected = """
    Storage against the rule curve (af)
    Date         Storage    Target     Lower  Vs target  Rain  Notes
    2026-03-01  17,110.0  12,000.0  11,000.0   +5,110.0
    2026-03-02  10,900.0  12,000.0  11,000.0   -1,100.0        BELOW BAND

    Days below the lower band: 1 of 2
      2026-03-02  1 day

    Gaps too long to fill: 0

    Conflicting readings: 0

    Messages that couldn't be read in full: 1 of 3
      ann@dam.example  received 2026-03-02T16:00:00Z  "Re: Gauge"
        it's a reply that names no day, so ask for it with a Date line

    """
  expect run(mailbox) == CommandResult { exit_code: 1, stdout: expected }
}

test "replies on the same day by the sender's clock count, even from last to first" with scenarios {
  mailbox = mail(
    "02 07:00",
    "Storage: 10,710",
    reply("c", "b", "Re: Re: Gauge"),
    sent: "1 Mar 2026 23:00 -0800",
  )
    + mail("01 18:00", "Storage: 11,710", reply("b", "a"), sent: "1 Mar 2026 10:00 -0800")
    + mail("01 16:00", "Storage: 17,110", first("a"), sent: "1 Mar 2026 08:00 -0800")
  expected = """
    Storage against the rule curve (af)
    Date         Storage    Target     Lower  Vs target  Rain  Notes
    2026-03-01  10,710.0  12,000.0  11,000.0   -1,290.0        BELOW BAND

    Days below the lower band: 1 of 1
      2026-03-01  1 day

    Gaps too long to fill: 0

    Conflicting readings: 2
      2026-03-01  kept      10,710  ann@dam.example  received 2026-03-02T07:00:00Z
                  replaced  17,110  ann@dam.example  received 2026-03-01T16:00:00Z
      2026-03-01  kept      10,710  ann@dam.example  received 2026-03-02T07:00:00Z
                  replaced  11,710  ann@dam.example  received 2026-03-01T18:00:00Z

    Messages that couldn't be read in full: 0 of 3

    """
  expect run(mailbox) == CommandResult { exit_code: 0, stdout: expected }
}

test "a reply may name its day on a Date line, in its subject or in a sheet" with scenarios {
  mailbox = mail("01 16:00", "Storage: 17,110", first("a"))
    + mail("02 16:00", "Date: 2026-03-01\nStorage: 11,710", reply("b", "a"))
    + mail("03 16:00", "Storage: 11,600", reply("c", "gone", "Re: Gauge 2026-03-02"))
    + mail(
      "04 16:00",
      headers: reply("d", "a", "RE: Gauge"),
      sheet: "date,storage\n2026-03-04,11400",
    )
  expected = """
    Storage against the rule curve (af)
    Date         Storage    Target     Lower  Vs target  Rain  Notes
    2026-03-01  11,710.0  12,000.0  11,000.0     -290.0
    2026-03-02  11,600.0  12,000.0  11,000.0     -400.0
    2026-03-03  11,500.0  12,000.0  11,000.0     -500.0        interpolated
    2026-03-04  11,400.0  12,000.0  11,000.0     -600.0

    Days below the lower band: 0 of 4

    Gaps too long to fill: 0

    Conflicting readings: 1
      2026-03-01  kept      11,710  ann@dam.example  received 2026-03-02T16:00:00Z
                  replaced  17,110  ann@dam.example  received 2026-03-01T16:00:00Z

    Messages that couldn't be read in full: 0 of 4

    """
  expect run(mailbox) == CommandResult { exit_code: 0, stdout: expected }
}

test "an undated reply that doesn't lead back to a reading is listed" with scenarios {
  mailbox = mail("01 08:00", "Storage: 11,700", "Subject: Reservoir\nMessage-ID: <a@dam.example>")
    + mail("01 09:00", "Storage: 11,710", "Subject: RE: Reservoir\nMessage-ID: <b@dam.example>")
    + mail("01 10:00", "Storage: 11,720", reply("c", "gone", "Gauge"))
    + mail("01 11:00", "Storage: 11,730", reply("d", "c"))
    + mail("01 12:00", "Storage: 11,740", reply("e", "e"))
  expected = """
    Storage against the rule curve (af)
    Date         Storage    Target     Lower  Vs target  Rain  Notes
    2026-03-01  11,700.0  12,000.0  11,000.0     -300.0

    Days below the lower band: 0 of 1

    Gaps too long to fill: 0

    Conflicting readings: 0

    Messages that couldn't be read in full: 4 of 5
      ann@dam.example  received 2026-03-01T09:00:00Z  "RE: Reservoir"
        it's a reply that names no day, so ask for it with a Date line
      ann@dam.example  received 2026-03-01T10:00:00Z  "Gauge"
        it's a reply that names no day, so ask for it with a Date line
      ann@dam.example  received 2026-03-01T11:00:00Z  "Re: Gauge"
        it's a reply that names no day, so ask for it with a Date line
      ann@dam.example  received 2026-03-01T12:00:00Z  "Re: Gauge"
        it's a reply that names no day, so ask for it with a Date line

    """
  expect run(mailbox) == CommandResult { exit_code: 1, stdout: expected }
}

test "an undated reply to a reading for another day, or for several, is listed" with scenarios {
  mailbox = mail("02 08:00", "Date: 2026-03-01\nStorage: 11,700", first("a"))
    + mail("02 09:00", "Storage: 11,770", reply("b", "a"))
    + mail(
      "04 08:00",
      headers: first("c"),
      sheet: "date,storage\n2026-03-03,11500\n2026-03-04,11400",
    )
    + mail("04 09:00", "Storage: 11,550", reply("d", "c"))
    + mail("05 09:00", "That was wrong yesterday.\nStorage: 11,440", reply("e", "c"))
  expected = """
    Storage against the rule curve (af)
    Date         Storage    Target     Lower  Vs target  Rain  Notes
    2026-03-01  11,700.0  12,000.0  11,000.0     -300.0
    2026-03-02  11,600.0  12,000.0  11,000.0     -400.0        interpolated
    2026-03-03  11,500.0  12,000.0  11,000.0     -500.0
    2026-03-04  11,400.0  12,000.0  11,000.0     -600.0

    Days below the lower band: 0 of 4

    Gaps too long to fill: 0

    Conflicting readings: 0

    Messages that couldn't be read in full: 3 of 5
      ann@dam.example  received 2026-03-02T09:00:00Z  "Re: Gauge"
        it's a reply that names no day, so ask for it with a Date line
      ann@dam.example  received 2026-03-04T09:00:00Z  "Re: Gauge"
        it's a reply that names no day, so ask for it with a Date line
      ann@dam.example  received 2026-03-05T09:00:00Z  "Re: Gauge"
        it has no Date line, and mentions a day other than 2026-03-05

    """
  expect run(mailbox) == CommandResult { exit_code: 1, stdout: expected }
}

test "a reply from a wrong clock is listed for its age, if it would have counted" with scenarios {
  sent = "2 Mar 2000 08:00 +0000"
  mailbox = mail("02 08:00", "Storage: 11,700", first("a"), sent: sent)
    + mail("02 09:00", "Storage: 11,710", reply("b", "a"), sent: sent)
    + mail("02 10:00", "Storage: 11,720\nRain: wet", reply("c", "b"), sent: sent)
    + mail("02 11:00", headers: first("d"), sheet: "date,storage\n2000-03-02,11730")
    + mail("02 12:00", "Storage: 11,740", reply("e", "d"), sent: sent)
    + mail("02 13:00", "Storage: 11,750", reply("f", "gone"), sent: sent)
    + mail("02 14:00", "Storage: 11,760", reply("g", "a"), sent: "3 Mar 2000 08:00 +0000")
    + mail("02 15:00", "Storage: 11,770", reply("h", "a"))
  expect summary(mailbox)
    == ["2000-03-02 11,730.0"]
      + List.filled(4, too_old("2000-03-02"))
      + List.filled(3, Text("it's a reply that names no day, so ask for it with a Date line"))
}

test "a forward isn't a reply, so its own undated reading counts" {
  subject = "Subject: {each("Fwd:", "fw:", "FWD: Re:")} Gauge\n"
  expect found(message_of("Storage: 5\nFrom: Bob\nDate: 2027-03-01\nStorage: 9", subject))
    == ["2027-03-04 5"]
}
