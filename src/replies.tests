import time { DayNumber }
import extra/mbox
import ./conventions { Conventions }
import ./message
import ./reading { Reading }
import ./record { Found }

const original = "Message-ID: <a@dam.example>\n\nStorage: 4"
const answering = "In-Reply-To: <a@dam.example>\n"

// The storages and then the problems of `reply`. All the messages were sent on the same day.
fn found(reply: Str, others: [Str]) -> List<Text> {
  outcomes = ([reply] + others).map(text => {
    mail = mbox.Message {
      bytes: concat(["Date: Thu, 4 Mar 2027 08:00:00 +0000\n{text}"]),
      received_at: time.parse("2027-03-04T08:00:30Z"),
    }

    message.read(mail, Conventions { unit: "af", highest_target: 10 })
  })

  outcome = settle(outcomes)[0]
  outcome.readings.map(reading => reading.storage.text().without_trailing_zeros())
    + outcome.problems
}

test "what makes a message a reply" {
  header =
    each("In-Reply-To:", "In-Reply-To: <>", "Subject: re:Gauge", "Subject: =?utf-8?q?_RE=3A?=")
  expect found("{header}\n\nStorage: 5", [original]) == [reason]
  expect found("Subject: {each("Reading: Gauge", "Gauge re: dam")}\n\nStorage: 5", []) == ["5"]
}

test "a date in the subject needs its year" {
  expect found("Subject: Re: Gauge 4 March 2027\n\nStorage: 5", []) == ["5"]
  expect found("Subject: Re: Gauge {each("4 March", "3/4/27")}\n\nStorage: 5", []) == [reason]
}

test "IDs may be folded, and have comments" {
  expect found("in-reply-to: (Ann's)\n <a@dam.example>\n\nStorage: 5", [original]) == ["5"]
}

test "a reply that's refused for another reason gives only that one" {
  expect found("{answering}\nStorage: 5%", [])
    == [`the storage "5%" is in "%", but the curve is in "af"`]
}

test "a reply's storage is only said to be read if it counts" {
  (rain, problem) = each(
    ("Rain: 2 days", `the rainfall "2 days" isn't in inches or mm`),
    ("Rain today: 2", "its rainfall isn't in a form that's read"),
  )
  reply = "{answering}\nStorage: 5\n{rain}"
  expect found(reply, []) == [reason]
  expect found(reply, [original]) == ["5", "{problem} (the storage was read)"]
}

test "a deleted message isn't one that a reply can answer" {
  (reply, deleted) = ("{answering}\nStorage: 5", "X-Status: D\n{original}")
  expect found(reply, [deleted]) == [reason]
  expect found(reply, [deleted, original]) == ["5"]
}

// An undated reply that was sent on day 1, with a sheet that has a row for each of `sheet_days`.
fn held_reply(id: Str, answered: Str, sheet_days: [DayNumber]) -> Outcome {
  Outcome {
    sender: "",
    subject: "",
    received: none,
    id,
    readings: sheet_days.map(day => Reading { day, storage: 4 }),
    held: UndatedReply {
      found: Found { reading: Reading { day: 1, storage: 5 } },
      answers: [answered],
    },
  }
}

test "replies in a loop are listed even if their sheets agree, but a reply to one counts" {
  outcomes = [held_reply("a", "b", [1]), held_reply("b", "a", [1]), held_reply("c", "a", [])]
  expect settle(outcomes).map(outcome => outcome.problems.has(reason)) == [true, true, false]
}

// The proof leaves out loops, and every reply here leads to one.
test "the order of three replies that only answer each other doesn't matter" {
  sheets: List<List<DayNumber>> = [[], [1], [2]]
  outcomes = [
    held_reply("a", each("a", "b", "c"), sheets[each(0..3)]),
    held_reply("b", each("a", "b", "c"), sheets[each(0..3)]),
    held_reply("c", each("a", "b", "c"), sheets[each(0..3)]),
  ]
  settled = settle(outcomes)
  for order in [[0, 2, 1], [1, 0, 2], [1, 2, 0], [2, 0, 1], [2, 1, 0]] {
    expect settle(order.map(at => outcomes[at])) == order.map(at => settled[at])
  }
}
