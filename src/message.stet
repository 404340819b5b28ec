// Turns one email into readings, and into reasons for whatever in it can't be read.
import extra/mbox
import extra/mime
import ./attachments
import ./conventions { Conventions }
import ./envelope
import ./names { as_printed, shortened }
import ./outcome { Outcome, has_something_to_show }
import ./reading { is_believable }
import ./record { Origin }
import ./typed

// `is_cut_off` means that the mailbox ends with this message, in the middle of a line.
pub fn read(
  take message: mbox.Message,
  conventions: Conventions,
  is_cut_off: Bool = false,
) -> Outcome {
  claim has_something_to_show(result) or result.held is not none
  claim result.readings.all(is_believable)
  claim if is_cut_off { result.readings.is_empty() and result.held is none }

  enclosed = envelope.enclosed_senders(message)

  // Some mail programs leave a deleted message in the file until it's compacted.
  is_deleted = message.take_flags().standard.has(:deleted)
  (root, flaws) = mime.parse(message.bytes, mime.Limits {})
  var outcome = Outcome {
    sender: as_printed(shortened(envelope.sender_of(root.headers, message))),
    subject: root.headers.get_text("subject") else "",
    received: envelope.receipt_time(root.headers, message),

    // A deleted copy mustn't cast doubt on a reply to the copy that was kept.
    id: if is_deleted { none } else { envelope.message_ids(root.headers, "message-id").first() },
  }

  if is_cut_off {
    outcome.problems.push("the mailbox ends in the middle of a line, so it may be cut off")
  }

  // These are given even then, or those senders' messages would be dropped silently.
  outcome.problems.append(enclosed.map(sender => {
    "its Content-Length takes in what may be a message from {sender}, so neither was read"
  }))

  if outcome.problems.size > 0 { return outcome }

  if is_deleted {
    outcome.problems.push("the message is marked as deleted")
  } else if flaws.first() is some(flaw) {
    outcome.problems.push("the message is damaged: {flaw}")
  } else if outcome.received is some(received) {
    origin = Origin { sender: outcome.sender, received }
    attachments.read(edit outcome, root, origin, conventions)
    typed.read(edit outcome, root, origin, conventions) catch e { outcome.problems.push(e.reason) }
  } else {
    outcome.problems.push("the mailbox doesn't say when it was received")
  }

  if outcome.readings.is_empty() and outcome.problems.is_empty() and outcome.held is none {
    outcome.problems.push("no storage figure was found")
  }

  outcome
}
