// Tells a sender's own text from the mail that it quotes.
import unicode

// Leaves out quoted and forwarded mail, and the signature. A reply is received later than what it
// quotes, so reading the quotation would bring back a figure that had been corrected.
pub fn own_text(text: Str, is_reply_or_forward: Bool) -> Text {
  lines = text.lines()
  last_header = lines.find_last_where(is_sent_or_subject)
  var own = "", expects_quotation = false
  for at, line in lines {
    may_quote_headers = is_reply_or_forward or (last_header is some(header) and header > at)
    if ends_own_text(line, may_quote_headers) { break }

    content = unicode.trim(line)
    if content == "" { continue }
    if not content.starts_with(">") {
      // Some mail programs don't mark the lines that they quote, so all the rest may be quoted.
      if expects_quotation { break }
      own.add("{line}\n")
    }

    expects_quotation = introduces_quotation(content)
  }

  own
}

fn is_sent_or_subject(line: Str) -> Bool {
  (name, some(_)) = line.cut(':') else return false
  word = unicode.trim_where(name, c => c.is_space() or c is '-' | '*')
  word.equals_no_case_ascii("sent") or word.equals_no_case_ascii("subject")
}

// Where no mail's headers may be quoted, a line such as "From: staff gauge" is the sender's own.
fn ends_own_text(line: Str, may_quote_headers: Bool) -> Bool {
  lowercase = line.replace("\u{a0}", " ").lower_ascii()
  content = unicode.trim(lowercase)
  words = content.trim_chars(ascii_set("-*: "))
  lowercase.trim_end() == "--"
    or (may_quote_headers and words.starts_with("from:"))
    or ["original message", "forwarded message", "begin forwarded message"].any(
      title => words == title or (content.starts_with("--") and words.starts_with(title))
    )
}

// Most mail programs write "On Monday, Ann wrote:", and GroupWise ">>> Ann 3/1/2027 8:00 AM >>>".
fn introduces_quotation(line: Str) -> Bool {
  if line.starts_with(">") { return line.starts_with(">>> ") and line.ends_with(" >>>") }

  line.ends_with("wrote:")
    or line.ends_with("writes:")
    or is_dashed_introduction(line)
    or is_dated_introduction(line)
}

// As in "---- Ann wrote ----".
fn is_dashed_introduction(line: Str) -> Bool {
  line.starts_with("--")
    and line.ends_with("--")
    and unicode.trim(line.trim_chars("-")).ends_with("wrote")
}

// As in "Ann wrote on 3/1/2027:". Without a digit, it may be "Here is what I wrote on the log:".
fn is_dated_introduction(line: Str) -> Bool {
  if not line.ends_with(":") { return false }

  // A letter may not come next, as it does in "wrote only".
  pieces = unicode.words(line).join(" ").split_text("wrote on")
  at = pieces[1..].find_where(piece => piece.get(0) is not some('a'..='z')) else return false
  pieces[at + 1..].any(piece => piece.bytes.any(byte => byte.is_digit()))
}
