import server/scenarios
import ./conventions { Conventions }
import ./helpers { acre_feet, found, mail, message_of, outcome_of, summary }

fn found_in_html(page: Str) -> List<Text> { found(message_of(page, "Content-Type: text/html\n")) }

test "a message that's only HTML" {
  page = each(
    "<title>Storage: 1</title><div>Date: 2027-03-01<br><b>Storage:</b>&nbsp;1,2<i>00</i></div>",
    "<table><tr><td>Date</td><td>2027-03-01</td></tr><tr><td>Storage</td><td>1200</td></tr></table>",
    "<pre>Date: 2027-03-01\nStorage: 1200</pre>",
    "<p>Date:\r\n2027-03-01</p><p>Storage: <s>9</s>1200</p>",
    "<p>Date: 2027-03-01<p>Storage: <span style='text-decoration: line-through'><span>9</span>9</span>1200",
    "<blockquote><blockquote>Hi</blockquote>Storage: 9</blockquote>Storage: 1200<br>Date: 2027-03-01",
    "Date: 2027-03-01<br>Storage: 1200<hr><b>From:</b> Ann<br><b>Sent:</b> Monday<br>Storage: 9",
  )
  expect found_in_html(page) == ["2027-03-01 1200"]
}

test "a figure that's struck out or hidden isn't read" {
  tag = each("s", "strike", "del", "style", "script", "span style='Display: none'")
  page = "<p>Storage: <{tag}>9</{tag.cut(' ').0}>1200</p>"
  expect found_in_html(page) == ["2027-03-04 1200"]
}

test "the figures in two HTML blocks don't run together" {
  tag = each("p", "div", "li", "tr", "pre", "table", "h1", "h2", "h3", "h4", "h5", "h6")
  expect found_in_html("<{tag}>Storage: 12</{tag}>34") == ["2027-03-04 12"]
}

// The elements that the HTML standard shows as blocks, or as parts of a table or a list.
const html_blocks = """
  address article aside caption center dd details dialog dir div dl dt fieldset figcaption figure
  footer form h1 h2 h3 h4 h5 h6 header hgroup legend li main menu nav ol p pre search section
  summary table tbody tfoot thead tr ul
  """

test "a figure in HTML has just the digits that a reader sees in it" (figure: u16, other: u8) {
  for tag in html_blocks.words() {
    expect found_in_html("Storage: {figure}<{tag}>{other}</{tag}>") == ["2027-03-04 {figure}"]
  }

  for tag in [
    "span hidden",
    "template",
    "b style='visibility: hidden'",
    "b style='color:red;display:\r\n\tnone'",
  ] {
    expect found_in_html("Storage: {figure}<{tag}>{other}</{tag.cut(' ').0}>")
      == ["2027-03-04 {figure}"]
  }

  for tag in ["sup", "sub"] {
    [problem] =
      found_in_html("Storage: {figure}<{tag}><b>{other}</b></{tag}>") else panic("one line")
    expect problem.starts_with("the storage")
  }
}

test "raised letters, and the 3 of m3, stay with their word" {
  page = "Date: March 1<sup>st</sup>, 2027<br>Storage: 5 m<sup>3</sup>"
  outcome = outcome_of(message_of(page, "Content-Type: text/html\n"), Conventions {
    ..acre_feet,
    unit: "m3",
  })

  expect outcome.problems.is_empty() and outcome.readings.size == 1
}

test "digits that a reader doesn't see in a figure aren't added to it" with scenarios {
  page = each(
    "Storage: <span hidden>9</span>10900",
    "Storage: <span style='display:\n none'>9</span>10900",
    "<section>Storage: 10900</section><section>2 gates open</section>",
  )
  expect summary(mail("01 16:00", page, "Content-Type: text/html")) == ["2026-03-01 10,900.0"]
  expect summary(mail("01 16:00", "Storage: 10900<sup>1</sup>", "Content-Type: text/html"))
    == [`the storage "10900^1" is in "^1", but the curve is in "af"`]
}
