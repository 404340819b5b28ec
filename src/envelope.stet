// Finds who sent a message, when, and in answer to what, from its headers and its "From " line.
import system
import time { Date }
import zone
import extra/mbox
import extra/mime { Headers }

pub fn sender_of(headers: Headers, message: mbox.Message) -> Text {
  if mime.parse_mailboxes_lossy(headers.get("from") else []).first() is some(mailbox)
      and mailbox.address != "" {
    return mailbox.address
  }

  if message.sender is "" | "-" { "(unknown)" } else { message.sender }
}

// The Date header is never used for this, since it's only as good as the sender's clock.
pub fn receipt_time(headers: Headers, message: mbox.Message) -> Moment? {
  // Some exporters write the start of 1970 for a time that they don't know.
  if message.received_at is some(moment) and moment != Moment.epoch() { return moment }

  last_hop = try headers.get_text("received")
  (try zone.parse_email_date((try last_hop.cut_last(';').1).trim())).moment()
}

pub fn day_sent(headers: Headers) -> Date? {
  (try zone.parse_email_date(try headers.get_text("date"))).local_time().date
}

pub fn message_ids(headers: Headers, name: Str) -> List<Text> {
  headers.get_all(name).flat_map(value => mime.parse_message_ids(value))
}

pub fn is_reply(headers: Headers, subject: Str) -> Bool {
  headers.get("in-reply-to") is not none or subject.trim().lower_ascii().starts_with("re:")
}

pub fn is_forward(subject: Str) -> Bool {
  lowercase = subject.trim().lower_ascii()
  lowercase.starts_with("fwd:") or lowercase.starts_with("fw:")
}

// Whether this is the record in which Dovecot and Alpine keep a folder's own data. The library only
// looks for an X-IMAP header, which an operator's message could have too.
pub fn is_folder_data(message: mbox.Message) -> Bool {
  if not message.is_folder_data() { return false }

  (root, _) = mime.parse(message.bytes, mime.Limits {})
  root.headers.get_text("subject") == "DON'T DELETE THIS MESSAGE -- FOLDER INTERNAL DATA"
    and enclosed_senders(message).is_empty()
}

// The library takes all that a Content-Length header covers for one message, as Mutt and Dovecot
// need. But in another program's export, that's the sender's header, and it may cover other mail.
pub fn enclosed_senders(message: mbox.Message) -> List<Text> {
  // This doesn't parse the header, since the two libraries may end a damaged one differently.
  if not message.bytes.lower_ascii().contains("content-length") { return [] }

  var reader = mbox.Reader.new(), senders = List<Text>()
  reader.max_message_bytes = system.no_limit
  reader.trusts_content_length = false
  var file: List<u8>? = concat(["From -\n", message.bytes])
  {
    while reader.next(() => file.take()) is some(piece) {
      senders.push(sender_of(Headers.parse(piece.bytes), piece))
    }
  } catch _ {
    panic("the file begins with a From line, and the reader has no limit")
  }

  senders[1..]
}
