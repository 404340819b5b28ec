# Reviews

Bugs 1 to 4 and 11 have been fixed since, within the limits that README.md gives. The rest are open.

## 2027-01-07, of a83e779

Tried on the built program: the given cases; sheets in many MIME layouts, encodings and separators;
quotation styles; HTML; subjects; time zones; cut, doubled and piped mailboxes; edits; 29 February;
and the largest figures. 600 generated mailboxes, most with damaged bytes, gave no panic, and `--csv`
always agreed with the table. No fault was found in interpolation, in settling by receipt time, or
in `--csv` itself. Nothing took minutes. The slowest was ten years of daily sheets that each repeat
the whole record (181 MB), at 13 s and 2.4 GB.

### Bugs, worst first

Each run exits with 0 and lists no message. The curve is example/curve.csv unless one is given.

**1. A comma in the curve's lower band turns 11,800 into 11, and hides the days below the band.**
The mailbox has "Storage: 11,710" for 2026-03-01, and the curve is:

    date,target (af),lower,note
    01-01,11000,9500,winter
    03-01,12500,11,800

- Right: the curve is refused, since any mistake in it refuses it (NOTES.md). It is refused without
  the `note` column, and an attached sheet's row such as `2026-03-01,11,710` is listed.
- Seen: Lower is 11.0, and the day isn't below the band. A comma at the end of the headings, in
  place of `,note`, does the same.

**2. A struck-out figure counts if the message has both HTML and plain text,** as most mail programs
send. The message is multipart/alternative, with these parts:

    text/plain:  Date: March 1, 2026
                 Storage: 17,110
                 Misread, it is 11,710

    text/html:   Date: March 1, 2026<br><s>Storage: 17,110</s><br>Misread, it is 11,710

- Right: struck-out text is ignored (NOTES.md), so the message is listed. With the HTML alone, it is.
- Seen: 1 March has 17,110, and there's no conflict or warning. If both lines are struck out and
  typed again with 11,710, the struck 17,110 is kept, and 11,710 is shown as "not later".

**3. A dam's number in the subject is taken for the day of the month.** Three messages that aren't
replies are sent on 2, 3 and 4 March 2026, each with the subject "Dam 2 - March 2026". Their texts
are just "Storage: 11,680", "Storage: 11,900" and "Storage: 12,100".

- Right: the subject names a month and no day. So each reading is for the day it was sent, as under
  "Dam - March 2026", or else is listed.
- Seen: the record has one day, 2 March, with 4 March's 12,100. So 2 March is no longer below the
  band, and the other two days are lost. The report shows two conflicts, and `--csv` shows nothing.
  A lone message sent on 20 March under "Gauge #2, March 2026" is filed under 2 March with no sign.

**4. A quotation under "---- Ann wrote ----" is read as new, and undoes a correction.** Ann sends
"Date: March 1, 2026" and "Storage: 17,110", and corrects it to 11,710 on 2 March. On 3 March comes
"Re: Gauge":

    Thanks

    ---- Ann wrote ----

    Date: March 1, 2026
    Storage: 17,110

- Right: 11,710 stands, as it does under "Ann wrote:". Quoted text is ignored (NOTES.md), and
  README.md's limit is only about marks that aren't English.
- Seen: 17,110 is kept, and 1 March is no longer below the band. The report shows the conflict, and
  `--csv` shows nothing. The same happens under "Ann wrote on 03/01/2026 08:00 AM:", and under
  "---- On Sun, 01 Mar 2026 08:00:00 -0800 Ann <ann@dam.example> wrote ----".

**5. A struck-out HTML paragraph with no end tag hides the readings after it.** HTML lets `</p>` be
left out. This message is sent on 2 March as text/html:

    <div><p>Date: March 1, 2026<p>Storage: 11,710
    <p style="text-decoration:line-through">gate open
    <p>Date: March 2, 2026<p>Storage: 11,680</div>

- Right: both days are read, as they are with the end tags. Only "gate open" is struck out.
- Seen: only 1 March is in the report.

**6. Small: the same rainfall is a conflict if it's spelled "in." once.** Two messages for one day
have "Storage: 11,710". One has "Rain (in.): 0.2", and the other "Rain: 0.2 in".

- Right: a resent reading with the same figures isn't a conflict (NOTES.md).
- Seen: "rain 0.2 in" is kept and "rain 0.2 in." is replaced.

**7. Small: the curve's unit loses its capitals.** The curve's heading is `target (Mm³)`.

- Right: the unit is shown as Mm³, which districts use for a million cubic metres.
- Seen: the table's title and the sheet's heading say mm³, which is cubic millimetres.

### For the owner to decide

These look deliberate, or follow from a stated rule or limit. Each was tried, and gave a wrong or
incomplete record with exit code 0.

- **`--csv` shows no conflicts.** They're the only sign of bugs 3 and 4, and of the next three cases.
- A reply under "Re: Gauge March 1, 2026", sent on 5 March with "Today's reading:" and a storage,
  replaces 1 March's reading. "Today" isn't taken for another day.
- A colleague's "Fwd:" that still has the old sheet attached undoes a later correction.
- So does a quotation under "Von:" or "schrieb Ann:".
- "Last night's reading was wrong" with a storage is filed under the day it was sent. A wrong month
  in a Date line, and a wrong year in a sheet, are believed.
- A message that gives one reading can lose more without being listed: a second day under a "--"
  line, "Today: storage 11,680", "Inflow: 20 cfs, Rain: 0.5", or a figure on the line under "Rain:".
- A message after a "From root" line is lost.
- A mailbox that's cut at the end of a line can change a figure. If the last message is just a
  base64 sheet and loses its last line, 11650 can be read as 116.
- In a sheet with a spare last column, `2026-03-02,117,100` gives 117. Under
  `date,elevation,storage,note`, the row `2026-03-01,1,204.5,11710` gives 204.5.
- A lone `"` as a ditto mark in two rows of a sheet's notes makes one cell of them, so the second
  row is lost, and its day is interpolated.
- Without `--dates`, a curve that was written day first, with 01-03 and 01-10, is read as January's.
- An entry under "Rain (cm)" has no rainfall, which the owner has accepted. An entry for 2062 in
  place of 2026 is believed, and adds 36 years of rows to the sheet.

## 2027-01-07, a second review, of d3bb343

The code is the same, so the seven bugs above are still open, and the numbers go on from them.

Tried on the built program: wrapped text; numbers beside a month's name; units given apart from the
figure; sorted and mixed-up sheets; attachments' names; HTML styles; 17 forms of the "From " line;
the years 0 and 9999; mail flags; repeated options; a full disk; and the `--csv` sheet mailed back.
There was no panic. A logger's sheet of 350,000 rows, 400 MB of photographs, and 10,000 replies to
10,000 messages with one ID each took under 2 s.

### Bugs, worst first

Each run exits with 0 and lists no message. The curve is example/curve.csv unless one is given.

**8. A wrapped sentence is read as the day's storage.** This is sent on 2 March as
`text/plain; format=flowed`, as Thunderbird sends it. The first line ends in a space, which in that
format means that the line goes on:

    The gauge is iced over, so there is no reading today. Last year's peak
    storage: 12,400.

- Right: it's one line of prose, so the message is listed. It is when it isn't wrapped.
- Seen: 2 March has 12,400, and isn't below the band. It replaces a true 11,680 that came earlier
  that day, and only then is there a sign, as a conflict. Wrapping also loses the rainfall, if a line
  of figures breaks after "Rain:".

**9. A named day isn't noticed if the number on the month's other side is the day it was sent.**
This is sent on 7 March, with the subject "Gauge":

    Reading for 6 March, 7 am
    Storage: 12,100

- Right: it mentions another day, so it's listed (README.md). It is with "8 am" or "7:00".
- Seen: 12,100 is filed under 7 March, and replaces any earlier reading of that day. On 2 March, the
  same happens with the subject "Dam 2 - March 1", and with "Rain: 0.2" on the line above "March 1
  reading, sorry it is late".

**10. A curve's points above its headings are dropped, which hides days below the band.** This curve
was sorted along with its headings, by `sort -f`. The mailbox has 11,710 for 2026-04-01.

    Apr 1,13000,12500
    Aug 1,12000,11000
    date,target (af),lower
    Dec 1,11000,9500
    Feb 1,11500,10500

- Right: the curve is refused, since any mistake refuses it (NOTES.md), as edits sorted so are.
  With the headings first, 1 April is below a band of 12,500.
- Seen: Lower is 10,302.6, and the day isn't below the band. An attached sheet loses such rows too.

**11. A sheet's row that isn't split into cells is skipped, and its day is made up.** This sheet is
attached on 3 March:

    date,storage
    2026-03-01,11900
    2026-03-02;9000
    2026-03-03,11950

- Right: a bad row is listed (NOTES.md), as `2026-03-02,x` is. This isn't a day left blank.
- Seen: 2 March is interpolated as 11,925, and isn't below the band. The same happens with a tab in
  place of the semicolon, and with `"2026-03-02,9000"`, which a spreadsheet saves when a line was
  pasted into one cell.

**12. A storage in another unit counts if the unit has its own column or line.** The sheet has the
headings `date,storage,unit`, and the row `2026-03-01,14444,ML`. That's 11,710 af, below the band.

- Right: a storage in another unit is refused (README.md), as `14444 ML` is.
- Seen: 1 March has 14,444 af, and is 1,944 over the target. The same happens under a sheet's title
  "Storage in ML", and with a typed "Unit: ML" under the storage.

**13. A year before a short date in the subject overrides `--dates day-first`.** A message of
2 March has the subject "Water year 2026, 2/3" and the text "Storage: 11,680". The curve's rows are
`1 Jan,11000,9500` and `1 Mar,12500,11800`.

- Right: 2/3 is 2 March, and the day is below the band, as it is under "Water year, 2/3".
- Seen: it's filed under 3 February, and isn't below the band. Without `--dates` it's the same.

**14. A footnote's digit joins the figure if it's raised by a style.** The message is text/html:

    Storage: 11710<span style="vertical-align:super">1</span>

- Right: a raised digit right after a figure refuses it (NOTES.md), as it does in `<sup>`.
- Seen: the storage is 117,101. It's the same if the digit is hidden by `font-size:0` or
  `opacity:0`. And `Storage: <sup>1</sup>9500` gives 19,500.

**15. Small: a line break inside struck-out HTML is dropped, which loses the next line.** The message
is `Storage: 11,710<br>Gate <s>open<br></s>Rain: 0.5`.

- Right: the rain is 0.5, as it is with the `<br>` after the `</s>`. Both look the same to a reader.
- Seen: the day has no rainfall.

### For the owner to decide

These look deliberate, or follow from a stated rule. Each was tried, and gave a wrong or incomplete
record, with exit code 0 unless it says otherwise.

- **If the `--csv` sheet is mailed into the mailbox, its interpolated days become `mailed`.** They
  replace true readings that came in between: 12,105 replaced a measured 11,000, and three days were
  no longer below the band. They also stay when the reading that they came from is struck.
- **With `--edits a.csv --edits b.csv`, a.csv is ignored,** and nothing says so.
- If an exporter puts its own time on every "From " line, the first reading in the file stands, and
  its correction is "not later", though the Received headers have the true times. A second copy of a
  message, with the same Message-ID and a later time, undoes a correction too.
- A "Corrected storage" loses to the wrong figure above it in the same message, if each has its own
  Date line.
- A lone `"` as a ditto mark in two rows' notes loses the second row in the curve too, and in the
  edits, where that row only shows inside the first one's note.
- "Date March 2, 2026" with no colon isn't a Date line. Under a day that had a Date line and no
  reading, its storage is filed under that day. The subject "Gauge 20260301" names no day.
- Under a letter's own Date line, lines such as "Storage: 11,710, date: March 1, 2026" each take the
  date from the line above. Only the last date is listed, with exit code 1.
- A typed reading is lost without being listed if the message has a sheet and says "Storage - 11,680",
  or has the storage after the time on its Date line. Beside a reading that counts, so is a second
  day that's indented by `<blockquote>`, and a sheet that's named .txt or .xlsb.
- A draft counts as mail. So does a message that's only deleted by Gmail's "Trash" label, or by
  Thunderbird's X-Mozilla-Status2.
- A curve's "Jan-26", which is how a spreadsheet shows January 2026, is read as 26 January.
- In the edits, `storage` is entered even if there's a `corrected storage` column beside it.
- A rainfall with a decimal comma, `0,5`, is read as 0 if the sheet has a spare last column. With no
  spare column the row is listed, storage and all, with exit code 1.
- A month is seen where there's none, which lists an undated message with exit code 1. It happens
  with "Rain: 0.5, may be low", and when an operator signs "Jan" under "Rain: 0".
