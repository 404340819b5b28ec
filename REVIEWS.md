# Reviews

## 2027-01-07, of a83e779

Tried on the built program: the given cases; sheets in many MIME layouts, encodings and separators;
quotation styles; HTML; subjects; time zones; cut, doubled and piped mailboxes; edits; 29 February;
and the largest figures. 600 generated mailboxes, most with damaged bytes, gave no panic, and `--csv`
always agreed with the table. No fault was found in interpolation, in settling by receipt time, or
in `--csv` itself. Nothing took minutes. The slowest was ten years of daily sheets that each repeat
the whole record (181 MB), at 13 s and 2.4 GB.

### Bugs, worst first

Each run exits with 0 and lists no message. The curve is example/curve.csv unless one is given.

**1. A comma in the curve's lower band turns 11,800 into 11, and hides the days below the band.**
The mailbox has "Storage: 11,710" for 2026-03-01, and the curve is:

    date,target (af),lower,note
    01-01,11000,9500,winter
    03-01,12500,11,800

- Right: the curve is refused, since any mistake in it refuses it (NOTES.md). It is refused without
  the `note` column, and an attached sheet's row such as `2026-03-01,11,710` is listed.
- Seen: Lower is 11.0, and the day isn't below the band. A comma at the end of the headings, in
  place of `,note`, does the same.

**2. A struck-out figure counts if the message has both HTML and plain text,** as most mail programs
send. The message is multipart/alternative, with these parts:

    text/plain:  Date: March 1, 2026
                 Storage: 17,110
                 Misread, it is 11,710

    text/html:   Date: March 1, 2026<br><s>Storage: 17,110</s><br>Misread, it is 11,710

- Right: struck-out text is ignored (NOTES.md), so the message is listed. With the HTML alone, it is.
- Seen: 1 March has 17,110, and there's no conflict or warning. If both lines are struck out and
  typed again with 11,710, the struck 17,110 is kept, and 11,710 is shown as "not later".

**3. A dam's number in the subject is taken for the day of the month.** Three messages that aren't
replies are sent on 2, 3 and 4 March 2026, each with the subject "Dam 2 - March 2026". Their texts
are just "Storage: 11,680", "Storage: 11,900" and "Storage: 12,100".

- Right: the subject names a month and no day. So each reading is for the day it was sent, as under
  "Dam - March 2026", or else is listed.
- Seen: the record has one day, 2 March, with 4 March's 12,100. So 2 March is no longer below the
  band, and the other two days are lost. The report shows two conflicts, and `--csv` shows nothing.
  A lone message sent on 20 March under "Gauge #2, March 2026" is filed under 2 March with no sign.

**4. A quotation under "---- Ann wrote ----" is read as new, and undoes a correction.** Ann sends
"Date: March 1, 2026" and "Storage: 17,110", and corrects it to 11,710 on 2 March. On 3 March comes
"Re: Gauge":

    Thanks

    ---- Ann wrote ----

    Date: March 1, 2026
    Storage: 17,110

- Right: 11,710 stands, as it does under "Ann wrote:". Quoted text is ignored (NOTES.md), and
  README.md's limit is only about marks that aren't English.
- Seen: 17,110 is kept, and 1 March is no longer below the band. The report shows the conflict, and
  `--csv` shows nothing. The same happens under "Ann wrote on 03/01/2026 08:00 AM:", and under
  "---- On Sun, 01 Mar 2026 08:00:00 -0800 Ann <ann@dam.example> wrote ----".

**5. A struck-out HTML paragraph with no end tag hides the readings after it.** HTML lets `</p>` be
left out. This message is sent on 2 March as text/html:

    <div><p>Date: March 1, 2026<p>Storage: 11,710
    <p style="text-decoration:line-through">gate open
    <p>Date: March 2, 2026<p>Storage: 11,680</div>

- Right: both days are read, as they are with the end tags. Only "gate open" is struck out.
- Seen: only 1 March is in the report.

**6. Small: the same rainfall is a conflict if it's spelled "in." once.** Two messages for one day
have "Storage: 11,710". One has "Rain (in.): 0.2", and the other "Rain: 0.2 in".

- Right: a resent reading with the same figures isn't a conflict (NOTES.md).
- Seen: "rain 0.2 in" is kept and "rain 0.2 in." is replaced.

**7. Small: the curve's unit loses its capitals.** The curve's heading is `target (Mm³)`.

- Right: the unit is shown as Mm³, which districts use for a million cubic metres.
- Seen: the table's title and the sheet's heading say mm³, which is cubic millimetres.

### For the owner to decide

These look deliberate, or follow from a stated rule or limit. Each was tried, and gave a wrong or
incomplete record with exit code 0.

- **`--csv` shows no conflicts.** They're the only sign of bugs 3 and 4, and of the next three cases.
- A reply under "Re: Gauge March 1, 2026", sent on 5 March with "Today's reading:" and a storage,
  replaces 1 March's reading. "Today" isn't taken for another day.
- A colleague's "Fwd:" that still has the old sheet attached undoes a later correction.
- So does a quotation under "Von:" or "schrieb Ann:".
- "Last night's reading was wrong" with a storage is filed under the day it was sent. A wrong month
  in a Date line, and a wrong year in a sheet, are believed.
- A message that gives one reading can lose more without being listed: a second day under a "--"
  line, "Today: storage 11,680", "Inflow: 20 cfs, Rain: 0.5", or a figure on the line under "Rain:".
- A message after a "From root" line is lost.
- A mailbox that's cut at the end of a line can change a figure. If the last message is just a
  base64 sheet and loses its last line, 11650 can be read as 116.
- In a sheet with a spare last column, `2026-03-02,117,100` gives 117. Under
  `date,elevation,storage,note`, the row `2026-03-01,1,204.5,11710` gives 204.5.
- A lone `"` as a ditto mark in two rows of a sheet's notes makes one cell of them, so the second
  row is lost, and its day is interpolated.
- Without `--dates`, a curve that was written day first, with 01-03 and 01-10, is read as January's.
- An entry under "Rain (cm)" has no rainfall, which the owner has accepted. An entry for 2062 in
  place of 2026 is believed, and adds 36 years of rows to the sheet.
