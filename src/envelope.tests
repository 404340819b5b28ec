import random
import server/scenarios { CommandResult }
import ./helpers { found, mail, message_of, moment, outcome_of, run, summary }

test "without a From header, the sender comes from the mailbox" {
  message = mbox.Message { bytes: concat(["\nHello"]), sender: "bob@dam.example" }
  expect outcome_of(message).sender == "bob@dam.example"
}

test "a message that names no sender anywhere" {
  message = mbox.Message { bytes: concat(["\nHello"]), sender: each("", "-") }
  expect outcome_of(message).sender == "(unknown)"
}

test "without a time from the mailbox, the last server's is used" {
  unknown = each(none, some(Moment.epoch()))
  hops = "Received: by b; Fri, 5 Mar 2027 04:00:00 +0100\nReceived: by a; Fri, 5 Mar 2027 02:00:00 +0000\n"
  relayed = mbox.Message { ..message_of("Storage: 5", hops), received_at: unknown }
  expect outcome_of(relayed).received == moment("2027-03-05T03:00:00Z")
  expect found(mbox.Message { ..message_of("Storage: 5"), received_at: unknown })
    == ["the mailbox doesn't say when it was received"]
}

test "an operator's message isn't taken for a mail server's folder data" with scenarios {
  folder_data = mail(
    "01 00:00",
    "This text is part of the internal format of your mail folder.",
    "Subject: DON'T DELETE THIS MESSAGE -- FOLDER INTERNAL DATA\nX-IMAP: 1772323200 0000000002",
  )
  synced = mail("01 16:00", "Storage: 10,900", "Subject: Gauge\nX-IMAP: synced")
  expected = """
    Storage against the rule curve (af)
    Date         Storage    Target     Lower  Vs target  Rain  Notes
    2026-03-01  10,900.0  12,000.0  11,000.0   -1,100.0        BELOW BAND

    Days below the lower band: 1 of 1
      2026-03-01  1 day

    Gaps too long to fill: 0

    Conflicting readings: 0

    Messages that couldn't be read in full: 0 of 1

    """
  expect run(each(synced, folder_data + synced, synced + folder_data))
    == CommandResult { exit_code: 0, stdout: expected }
}

test "a message with an honest Content-Length is read" with scenarios {
  text = "From Ann at the dam\nDate: 2026-03-01\nStorage: 10,900"
  expect summary(mail("01 16:00", text, "Content-Length: {text.size + 1}"))
    == ["2026-03-01 10,900.0"]
}

test "a Content-Length header can't make the next message vanish" with scenarios {
  bobs = "From bob@dam.example Sun Mar 01 17:00:00 2026\nFrom: bob@dam.example\n\n"
    + "Date: 2026-03-01\nStorage: 10,900\n"
  text = "Date: 2026-03-01\nStorage: 11,500"
  mailbox = mail("01 16:00", text, "Content-Length: {text.size + 2 + bobs.size}") + bobs + "\n"
  expect summary(mailbox) == [
    "its Content-Length takes in what may be a message from bob@dam.example, so neither was read",
  ]
}

test "whatever the Content-Length headers say, the report names each sender" (seed: u64)
    with scenarios {
  var rng = random.new(seed), mails = List<Text>()
  folder_data = "X-IMAP: 1 2\nSubject: DON'T DELETE THIS MESSAGE -- FOLDER INTERNAL DATA\n"
  var senders = List<Text>()

  // A length is right, or covers some of the messages that follow, or is a few bytes out.
  for number in reverse 1..=5 {
    text = "Date: 2026-03-01\nStorage: {number}\n"
    covered = mails.first_items(rng.below(3)).sum(mail => mail.size)
    length = ["", "Content-Length: {text.size + covered + [0, 0, 0, 3][rng.below(4)]}\n"]
    headers =
      ["", "", "X-Status: D\n", "damaged\n", folder_data][rng.below(5)] + length[rng.below(2)]
    if not headers.contains(folder_data) { senders.push("{number}@dam.example") }
    mails.insert(
      0,
      "From {number}@dam.example Sun Mar 01 0{number}:00:00 2026\n{headers}\n{text}\n",
    )
  }

  // This overrules the others, so that each one that's read is listed as a conflict.
  last = mail("02 08:00", "Date: 2026-03-01\nStorage: 9")
  printed = run(mails.join("") + last).stdout
  for sender in senders { expect printed.contains(sender) }
}
