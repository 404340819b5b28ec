// Sorts a message's MIME parts into sheets and text, and chooses between a text's versions.
import extra/mime { Headers, Part }
import ./html_text
import ./unreadable { unreadable }

pub type FileKind = sheet | workbook | other

// The name comes first, because Windows labels a CSV file as an Excel workbook.
pub fn file_kind(headers: Headers) -> FileKind {
  name = (headers.file_name() else "").lower_ascii()
  match name.cut_last('.').1 else "" {
    "csv" | "tsv" => :sheet
    "xlsx" | "xlsm" | "xls" | "ods" | "numbers" => :workbook
    else => if headers.content_type() is "text/csv" | "text/tab-separated-values" {
      :sheet
    } else {
      :other
    }
  }
}

// A wrong character set can't change a digit, but a damaged transfer encoding can.
pub fn decoded_text(part: Part) -> Text {
  _ = part.decoded_body_strict() catch e { fail unreadable("{e}") }
  part.text_lossy()
}

// All that was typed into the message, as plain text.
pub fn typed_text(root: Part) -> Text {
  var text = ""
  for part in text_parts(root) {
    if file_kind(part.headers) is not :other { continue }

    content = decoded_text(part)
    text.add(if is_html(part) { html_text.lines(content) } else { content })
    text.push('\n')
  }

  text
}

// A plain version has whatever is struck out in the HTML version, with nothing to mark it.
fn text_parts(root: Part) -> List<Part> {
  (plain, rich) = (root.body_parts("text/plain"), root.body_parts("text/html"))
  struck = rich.filter(part => is_html(part) and html_text.has_struck_text(part.text_lossy()))
  if struck.is_empty() { return plain }

  // A message may have several texts, each with versions of its own.
  texts = alternatives(root).filter(text => struck.any(part => is_inside(part, text)))
  from_plain = plain.filter(part => not texts.any(text => is_inside(part, text)))
  from_rich = rich.filter(part => texts.any(text => is_inside(part, text)))
  (from_plain + from_rich).sorted_by(part => part.start)
}

fn alternatives(whole: Part) -> List<Part> {
  if whole.headers.content_type() == "multipart/alternative" { return [whole] }

  whole.parts.flat_map(alternatives)
}

fn is_inside(part: Part, whole: Part) -> Bool { whole.start <= part.start < whole.end }

fn is_html(part: Part) -> Bool { part.headers.content_type() == "text/html" }
