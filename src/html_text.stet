// Gets the lines of text out of a message that was only sent as HTML.
import html { Tag }

// Leaves out whatever is struck out or hidden, and puts a line with just ">" for each quotation.
pub fn lines(source: Str) -> Text {
  var text = "", is_preformatted = false

  // While `depth` is above 0, we're inside that many elements with the name `skipped`.
  var skipped = "", depth = 0
  for token in html.tokenizer(source) {
    match token {
      :start(tag) if depth > 0 => if tag.name == skipped { depth += 1 }
      :end(name) if depth > 0 => if name == skipped { depth -= 1 }
      :start(tag) => {
        text.add(separator_for(tag.name))
        if tag.name == "blockquote" { text.add(">\n") }
        if tag.name == "pre" { is_preformatted = true }
        if is_left_out(tag) {
          skipped = tag.name
          depth = 1
        }
      }
      :end(name) => {
        text.add(separator_for(name))
        if name == "pre" { is_preformatted = false }
      }
      :text(run) if depth == 0 =>
        text.add(if is_preformatted { run } else { run.replace("\r", "").replace("\n", " ") })
      :text(_) | :comment(_) => {}
    }
  }

  text
}

fn is_left_out(tag: Tag) -> Bool {
  if html.is_void(tag.name) { return false }

  style = (tag.get("style") else "").lower_ascii().replace(" ", "")
  tag.name is "blockquote" | "s" | "strike" | "del" | "style" | "script" | "title"
    or style.contains("line-through")
    or style.contains("display:none")
}

table separator_for(tag_name: Str) -> Str {
  "br" or "p" or "div" or "li" or "tr" or "hr" or "pre" or "blockquote" or "table" => "\n"
  "h1" or "h2" or "h3" or "h4" or "h5" or "h6" => "\n"
  "td" or "th"                                 => " "
  else                                         => ""
}
