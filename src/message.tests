import ./helpers { found, message_of, moment, outcome_of }

test "a message that was cut short isn't read" {
  [problem] = found(message_of("--b\n\nStorage: 12", "Content-Type: multipart/mixed; boundary=b\n"))
    else panic("one line")
  expect problem.starts_with("the message is damaged")
}

test "without a time from the mailbox, the last server's is used" {
  unknown = each(none, some(Moment.epoch()))
  hops = "Received: by b; Fri, 5 Mar 2027 04:00:00 +0100\nReceived: by a; Fri, 5 Mar 2027 02:00:00 +0000\n"
  relayed = mbox.Message { ..message_of("Storage: 5", hops), received_at: unknown }
  expect outcome_of(relayed).received == moment("2027-03-05T03:00:00Z")
  expect found(mbox.Message { ..message_of("Storage: 5"), received_at: unknown })
    == ["the mailbox doesn't say when it was received"]
}

test "without a From header, the sender comes from the mailbox" {
  message = mbox.Message { bytes: concat(["\nHello"]), sender: "bob@dam.example" }
  expect outcome_of(message).sender == "bob@dam.example"
}

test "a deleted message doesn't count" {
  expect found(message_of("Storage: 5", each("X-Status: D\n", "X-Mozilla-Status: 0009\n")))
    == ["the message is marked as deleted"]
  expect found(message_of("Storage: 5", "X-Mozilla-Status: 0001\n")) == ["2027-03-04 5"]
}

test "a message that names no sender anywhere" {
  message = mbox.Message { bytes: concat(["\nHello"]), sender: each("", "-") }
  expect outcome_of(message).sender == "(unknown)"
}
