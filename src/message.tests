import server/scenarios
import ./helpers { found, mail, message_of, summary }

test "a message that was cut short isn't read" {
  [problem] = found(message_of("--b\n\nStorage: 12", "Content-Type: multipart/mixed; boundary=b\n"))
    else panic("one line")
  expect problem.starts_with("the message is damaged")
}

test "a deleted message doesn't count" {
  expect found(message_of("Storage: 5", each("X-Status: D\n", "X-Mozilla-Status: 0009\n")))
    == ["the message is marked as deleted"]
  expect found(message_of("Storage: 5", "X-Mozilla-Status: 0001\n")) == ["2027-03-04 5"]
}

const cut_off = "the mailbox ends in the middle of a line, so it may be cut off"

test "a mailbox that stops in the middle of a figure doesn't give its first digits" with scenarios {
  mailbox = mail("01 16:00", "Storage: 11,700")
    + mail("02 16:00", "Storage: 11,710").trim_suffix(",710\n\n")
  expect summary(mailbox) == ["2026-03-01 11,700.0", cut_off]
}

test "wherever a mailbox is cut, its readings are true, and half a line is listed" with scenarios {
  text = "Storage: 11,702\n"
  whole = mail("01 16:00", "Storage: 11,701")
    + mail("02 16:00", text.trim(), "Content-Length: {text.size}")
    + mail("03 16:00", "date,storage\n2026-03-03,11703", "Content-Type: text/csv")
    + mail("04 16:00", "Storage: 11,704", "X-Status: D")
  mailbox = whole.replace("\n", each("\n", "\r\n"))
  part = mailbox[..each(mailbox.find_or_end('\n')..mailbox.size) + 1]
  lines = summary(part)
  rows = lines.filter(line => line.starts_with("2026"))
  for at, row in rows { expect row == "2026-03-0{at + 1} 11,70{at + 1}.0" }
  if part.ends_with("\n") {
    expect not lines.has(cut_off)
  } else {
    expect lines == rows + [cut_off]
  }

  // Only the last message is given up.
  expect rows.size >= part.count("16:00:00 2026") - 1
}

test "a message that's cut off still names a sender that its Content-Length hides" with scenarios {
  text = "Storage: 11,500\n\nFrom bob@dam.example Sun Mar 01 17:00:00 2026\n\nStorage: 10"
  expect summary(mail("01 16:00", text, "Content-Length: {text.size}").trim()) == [
    cut_off,
    "its Content-Length takes in what may be a message from bob@dam.example, so neither was read",
  ]
}
