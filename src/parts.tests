import codec
import server/scenarios
import ./helpers { found, mail, message_of, summary }

test "transfer encodings" {
  base64 = "Content-Transfer-Encoding: base64\n"
  printable =
    "Content-Type: text/plain; charset=iso-8859-1\nContent-Transfer-Encoding: quoted-printable\n"
  expect found(message_of("U3RvcmFnZTogMTIzNA==\n", base64)) == ["2027-03-04 1234"]
  expect found(message_of("Storage=3A=A012=\n34\n", printable)) == ["2027-03-04 1234"]
  expect found(message_of("U3RvcmFnZTogMTIzN\n", base64))
    == ["a part's Base64, quoted-printable or uuencode is damaged"]
}

// These make a part's headers and body.
fn plain_part(text: Str) -> Text { "Content-Type: text/plain\n\n{text}" }

fn html_part(page: Str) -> Text {
  "Content-Type: text/html\nContent-Transfer-Encoding: base64\n\n{codec.base64(page)}"
}

fn multipart(kind: Str, parts: [Text]) -> Text {
  boundary = "{kind}{parts.sum(part => part.size)}"
  "Content-Type: multipart/{kind}; boundary={boundary}\n\n"
    + parts.map(part => "--{boundary}\n{part}\n").join("")
    + "--{boundary}--"
}

fn found_in_part(part: Str) -> List<Text> {
  (headers, some(text)) = part.cut_text("\n\n") else panic("a part has headers")
  found(message_of("{text}\n", "{headers}\n"))
}

// The ways that mail programs pack the two versions of a text.
fn packings(text: Str, page: Str) -> List<Text> {
  (plain, rich) = (plain_part(text), html_part(page))
  picture: Text = "Content-Type: image/png\n\nx"
  both = multipart("alternative", [plain, rich])
  [
    both,
    multipart("alternative", [rich, plain]),
    multipart("alternative", [plain, multipart("related", [rich, picture])]),
    multipart("alternative", [plain, multipart("mixed", [html_part("Hello"), picture, rich])]),
    multipart("related", [both, picture]),
    multipart("mixed", [both, picture]),
  ]
}

test "a message in both plain text and HTML is read once" {
  parts = "--b\n\nStorage: 5\n--b\nContent-Type: text/html\n\n<p>Storage: 5</p>\n--b--\n"
  expect found(message_of(parts, "Content-Type: multipart/alternative; boundary=b\n"))
    == ["2027-03-04 5"]
}

test "a struck-out figure is never read, however the versions are packed" (wrong: u16, right: u16) {
  tag = each("s", "STRIKE", "del", "font style='text-decoration: Line-Through'")
  for (page, expected) in [
    ("Storage: [{wrong}] {right}", "2027-03-04 {right}"),
    ("[<b>Storage:</b> {wrong}]<br>Storage: {right}", "2027-03-04 {right}"),
    ("[Storage: {wrong}]<br>It is {right}", "no storage figure was found"),
    ("Storage: {right}<blockquote>[Storage: {wrong}]</blockquote>", "2027-03-04 {right}"),
  ] {
    struck = page.replace("[", "<{tag}>").replace("]", "</{tag.cut(' ').0}>")
    for part in packings("Storage: {wrong}", struck) { expect found_in_part(part) == [expected] }
  }
}

test "the plain version is read if no text is struck out" {
  other = each(
    "",
    "<s></s>Hello",
    "<del><s> &nbsp;</s><br></del>Hello",
    "<img style='text-decoration:line-through'>Hello",
    "<span hidden>Hello</span><blockquote>Hello</blockquote>",
    "<style>.old \{ text-decoration: line-through }</style><!-- <s>Hello</s> -->",
  )
  for part in packings("Storage: 5", "Storage: 6<br>{other}") {
    expect found_in_part(part) == ["2027-03-04 5"]
  }
}

test "struck-out text elsewhere in a message doesn't displace a plain version" {
  struck = html_part("<s>Hello</s>")
  other = each(
    struck,
    multipart("alternative", [plain_part("Hello"), struck]),
    "Content-Type: message/rfc822\n\n{multipart("alternative", [plain_part("Storage: 7"), struck])}",
    "Content-Disposition: attachment\n{html_part("<s>Hello</s><br>Storage: 7")}",
  )
  own = multipart("alternative", [plain_part("Storage: 5"), html_part("Storage: 6")])
  expect found_in_part(multipart("mixed", each([own, other], [other, own]))) == ["2027-03-04 5"]
}

test "a text file beside the versions isn't read, whichever of them is" {
  own = multipart("alternative", [
    plain_part("Storage: 5"),
    html_part(each("Storage: <s>4</s>5", "Storage: 5")),
  ])
  file: Text = "Content-Type: text/plain; name=log.txt\n\nStorage: 7"
  expect found_in_part(multipart("mixed", [own, file])) == ["2027-03-04 5"]
}

test "a damaged HTML version only matters if it's the one that's read" {
  damaged = "Content-Type: text/html\nContent-Transfer-Encoding: base64\n\n#N"
  [struck, unstruck] = ["<s>9</s> ", "<b>9</b> "].map(page => {
    rich = damaged.replace("#", codec.base64(page))
    found_in_part(multipart("alternative", [plain_part("Storage: 9"), rich]))
  }) else panic("there are two pages")

  expect struck == ["a part's Base64, quoted-printable or uuencode is damaged"]
  expect unstruck == ["2027-03-04 9"]
}

fn mail_in_two_versions(received: Str, plain: Str, page: Str) -> Text {
  both = multipart("alternative", [plain_part(plain), "Content-Type: text/html\n\n{page}"])
  (headers, some(text)) = both.cut_text("\n\n") else panic("a part has headers")
  mail(received, text, "Subject: Gauge\n{headers}")
}

test "a figure that's struck out in the HTML doesn't count from the plain version" with scenarios {
  retyped = mail_in_two_versions(
    "01 16:00",
    "Date: March 1, 2026\nStorage: 17,110\nDate: March 1, 2026\nStorage: 11,710",
    "<s>Date: March 1, 2026<br>Storage: 17,110</s><br>Date: March 1, 2026<br>Storage: 11,710",
  )
  misread = mail_in_two_versions(
    "02 16:00",
    "Date: March 2, 2026\nStorage: 16,180\nMisread, it is 11,680",
    "Date: March 2, 2026<br><s>Storage: 16,180</s><br>Misread, it is 11,680",
  )
  styled = mail_in_two_versions(
    "03 16:00",
    "Storage: 16,150 11,650",
    `Storage: <span style="text-decoration:line-through">16,150</span> 11,650`,
  )
  unstruck = mail_in_two_versions("04 16:00", "Storage: 11,600", "<p>See the plain version.</p>")
  mailbox = retyped + misread + styled + unstruck
  expect summary(mailbox) == [
    "2026-03-01 11,710.0",
    "2026-03-02 11,680.0",
    "2026-03-03 11,650.0",
    "2026-03-04 11,600.0",
    "no storage figure was found",
  ]
}
