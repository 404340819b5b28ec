// Gets the lines of text out of a message's HTML.
import html { Tag, Token }
import unicode

// Follows an element to its own end tag. `depth` counts it and those of its name that are open in
// it.
type Element { name: Text = "", depth: Int = 0 }

fn Element.opened_by(tag: Tag) -> Element { Element { name: tag.name, depth: 1 } }

fn Element.is_open(self) -> Bool { @depth > 0 }

fn Element.follow(edit self, token: Token) {
  match token {
    :start(tag) => if tag.name == @name { @depth += 1 }
    :end(name) => if name == @name { @depth -= 1 }
    :text(_) | :comment(_) => {}
  }
}

// Leaves out whatever is struck out or hidden, and puts a line with just ">" for each quotation.
pub fn lines(source: Str) -> Text {
  var text = "", is_preformatted = false, is_off_the_line = false, skipped = Element {}
  for token in html.tokenizer(source) {
    if skipped.is_open() {
      skipped.follow(token)
      continue
    }

    match token {
      :start(tag) => {
        text.add(separator_for(tag.name))
        if tag.name == "blockquote" { text.add(">\n") }
        if tag.name == "pre" { is_preformatted = true }
        if tag.name is "sup" | "sub" { is_off_the_line = true }
        if is_left_out(tag) { skipped = Element.opened_by(tag) }
      }
      :end(name) => {
        text.add(separator_for(name))
        if name == "pre" { is_preformatted = false }
        if name is "sup" | "sub" { is_off_the_line = false }
      }
      :text(run) => {
        // A footnote's number or a power isn't one more digit of the figure before it.
        if is_off_the_line
            and (text.bytes.last(), run.get(0)) is (some('0'..='9'), some('0'..='9')) {
          text.push('^')
        }

        text.add(if is_preformatted { run } else { run.replace("\r", "").replace("\n", " ") })
      }
      :comment(_) => {}
    }
  }

  text
}

// Whether anything but spaces is struck out, even in what's quoted or hidden.
pub fn has_struck_text(source: Str) -> Bool {
  var struck = Element {}
  for token in html.tokenizer(source) {
    if struck.is_open() {
      if token is :text(run) and unicode.trim(run) != "" { return true }
      struck.follow(token)
    } else if token is :start(tag) and strikes_out(tag) {
      struck = Element.opened_by(tag)
    }
  }

  false
}

fn strikes_out(tag: Tag) -> Bool {
  tag.name is "s" | "strike" | "del"
    or ((tag.get("style") else "").lower_ascii().contains("line-through")
      and not html.is_void(tag.name))
}

fn is_left_out(tag: Tag) -> Bool {
  if html.is_void(tag.name) { return false }

  style = (tag.get("style") else "").lower_ascii().words().list().join("")
  strikes_out(tag)
    or tag.name is "blockquote" | "style" | "script" | "title" | "template"
    or tag.get("hidden") is not none
    or style.contains("display:none")
    or style.contains("visibility:hidden")
}

table separator_for(tag_name: Str) -> Str {
  "br" or "p" or "div" or "hr" or "pre" or "blockquote" or "center" or "address" => "\n"
  "ul" or "ol" or "menu" or "dir" or "li" or "dl" or "dt" or "dd" => "\n"
  "table" or "caption" or "thead" or "tbody" or "tfoot" or "tr" => "\n"
  "main" or "article" or "section" or "aside" or "nav" or "header" or "footer" or "hgroup" => "\n"
  "figure" or "figcaption" or "details" or "summary" or "dialog" => "\n"
  "form" or "fieldset" or "legend" or "search" => "\n"
  "h1" or "h2" or "h3" or "h4" or "h5" or "h6" => "\n"
  "td" or "th"                                 => " "
  else                                         => ""
}
