# rulecurve

Reads dam operators' gauge emails from an exported mailbox, settles corrections, fills gaps of up to
three days, and prints storage against a seasonal rule curve.

    stet build -o tmp/rulecurve
    tmp/rulecurve example/gauges.mbox example/curve.csv

That prints:

    Storage against the rule curve (af)
    Date         Storage    Target     Lower  Vs target    Rain  Notes
    2026-02-26  11,900.0  12,400.0  11,646.7     -500.0  0.2 in
    2026-02-27  11,836.7  12,425.0  11,685.0     -588.3          interpolated
    2026-02-28  11,773.3  12,450.0  11,723.3     -676.7          interpolated
    2026-03-01  11,710.0  12,500.0  11,800.0     -790.0          BELOW BAND
    2026-03-02  11,680.0  12,533.3  11,822.7     -853.3          BELOW BAND, interpolated
    2026-03-03  11,650.0  12,566.7  11,845.3     -916.7       0  BELOW BAND
    2026-03-04                                                   no readings through 2026-03-07
    2026-03-08  11,960.0  12,733.3  11,958.7     -773.3  1.1 in
    2026-03-09  12,240.0  12,766.7  11,981.3     -526.7   trace

    Days below the lower band: 3 of 8 (1 interpolated)
      2026-03-01 to 2026-03-03  3 days

    Gaps too long to fill: 1
      2026-03-04 to 2026-03-07  4 days

    Conflicting readings: 1
      2026-03-01  kept      11,710  ann@dam.example  received 2026-03-02T15:40:03Z
                  replaced  17,110  ann@dam.example  received 2026-03-01T16:05:41Z

    Messages that couldn't be read in full: 1 of 6
      bob@dam.example  received 2026-03-05T17:12:55Z  "Gauge"
        the storage "78%" is in "%", but the curve is in "af"

It exits with 0 if every message was read or dismissed, and with 1 if some weren't, there were none,
or an edit matches nothing. It exits with 2 if the options or a file can't be used, and 3 if the
report couldn't be written. A closed pipe ends it with 141.

## The curve

A CSV file with a row for each point, in UTF-8, UTF-16 or Windows-1252. The target's heading names
the unit of storage. Between points, and across the new year, the target and the lower band follow
straight lines. A day with a dash, such as 03-01, has its month first. With `--dates day-first`, one
that could mean two different days refuses the curve. "1 Mar" always works.

    date,target (af),lower
    01-01,11000,9500
    03-01,12500,11800

Among commas, a figure with a comma of its own needs quotes. The curve is refused if a lower band
and the next cell together make a figure of no more than the row's target, as in
`03-01,12500,11,800`. So it is if a target or a lower band is three digits that begin with 0, as in
`01-01,12,000,11,000`.

## The mail

The mailbox is an mbox file about one reservoir. A message may have lines like these, for one day or
for several. Only the storage is needed.

    Date: March 1, 2026
    Storage: 11,710 af
    Rain: 0.2 in

A Date label may have a pattern of d, m, y and punctuation in parentheses, such as (yyyy-mm-dd),
which is ignored. With anything else there, it isn't a Date line.

Without a Date line, the day is the date in the subject, or else the day that the message was sent.
Such a message is listed if it seems to mention another day, as with "yesterday", 3/1, 3-1-26 or
3.1.26. The fraction in "Rain: 1/2 in" isn't a day. That rainfall is listed, and the storage counts.

In a subject, a bare number before a month's name, a space and a year isn't a day if it follows "#",
or if a comma, a colon, a parenthesis or a spaced dash parts it from the month. So "Dam 2 - March
2026" is read as "Dam - March 2026". "Dam 2 March 2026" and "2 - Mar - 2026" are dates.

A typed reading for a day more than 300 days before its receipt is listed and not used, since its
year may be wrong. Older records have to come in a sheet.

A reply could be a correction or a new reading, so one that names no day counts only if the message
that it answers gave a reading for the day the reply was sent, and for no other. That message may be
such a reply too, and may stand anywhere in the mailbox. Otherwise the reply is listed, and its
typed reading isn't used. A reply is a message with an In-Reply-To header, or whose subject begins
with "Re:" in any case.

Quoted text isn't read. A line that ends in "wrote:" marks a quotation. So does one that begins with
two or more dashes and ends with "wrote" and two or more dashes, and one that has "wrote on" and a
later digit and ends in a colon. A "From:" line ends the sender's text in a reply, and under a
subject that begins with "Fwd:" or "Fw:" in any case. Such a subject doesn't make a message a reply.

Struck-out text isn't read either. If a message has both a plain and an HTML version, the HTML is
read if it has any struck-out text, and otherwise the plain one is.

A message may also have attached .csv or .tsv sheets, with the columns `date`, `storage` and,
optionally, `rain`. Excel workbooks aren't read. In a sheet with commas, a row such as
`2026-03-01,11,710` is listed if the storage and the next cell together make a storage of no more
than twice the curve's highest target.

A row with no storage is skipped, as a blank day or a footer. But it's listed if its first cell,
split at its commas, its semicolons or its tabs, makes a row that would have given a reading, as
`2026-03-02;9000` does among commas. It isn't used, and the other rows count.

A rain label may have inches or mm in parentheses, or else `24h`, `24 hr` or `24 hours`. Any other
heading that begins with rain, rainfall, precip or precipitation, such as "Rain (YTD)", isn't the
day's rain. Nor is a typed line or clause that begins so and has a digit, such as "Rain today: 0.5".
It's listed if that sheet or text gave a reading and has no proper rain label. The storage counts.

If the mailbox's last line has no line end, its last message is listed and not read, since the
export may have been cut off.

A date such as 3/4/2026 is refused unless you pass `--dates month-first` or `--dates day-first`. A
storage with no unit is taken to be in the curve's, and one in another unit is refused.
[NOTES.md](NOTES.md) has the finer rules.

## Correcting the record

`--edits FILE` names a sheet with a row for each decision. Its headings are `action` and any of
`date`, `storage`, `rain`, `sender`, `received` and `note`, in any order. Case doesn't matter in
headings or actions. Other columns, and cells that an action doesn't use, are ignored.

    action,date,storage,sender,received,note
    strike,2026-03-01,"17,110"
    enter,2026-03-05,11650,,,by phone
    dismiss,,,bob@dam.example,2026-03-05T17:12:55Z

- **strike** needs a date and a storage. It sets aside every mailed reading of that storage for that
  day, whoever sent it. The day's other readings are settled as usual, and if none is left, the day
  is missing. Struck readings aren't conflicts, and a strike never touches an entry.
- **enter** needs a date, from 1900 on, and a storage, and may have a rainfall. It's that day's
  whole reading, whatever was mailed and whenever. It counts as measured, and its Notes say
  `entered`. Mailed readings that differ from it are conflicts, marked `overruled`.
- **dismiss** needs a sender and a receipt time, as the report prints them. The time is empty for a
  message that has none. Each listed message that matches moves to "Dismissed messages", and no
  longer makes the exit code 1. Any readings that it gave still count.

Edits never change how the mail is read, or whether a reply counts. With the sheet above, the
example's report ends:

    Messages that couldn't be read in full: 0 of 6

    Dismissed messages: 1
      bob@dam.example  received 2026-03-05T17:12:55Z  "Gauge"
        the storage "78%" is in "%", but the curve is in "af"

    Edits: 3
      row 2: struck 17,110 for 2026-03-01 from ann@dam.example
      row 3: entered 11,650 for 2026-03-05 (by phone)
      row 4: dismissed bob@dam.example received 2026-03-05T17:12:55Z

A strike or a dismissal that finds no mail says `matches nothing`, and makes the exit code 1.

Encodings, separators, dates, figures and units are as in an attached sheet, and follow `--dates`.
Any mistake refuses the run, with exit code 2 and an error that names the row. That means an unknown
action, a needed cell that's empty, a time that can't be read, a second entry for one day, or
whatever would get an attached sheet's row listed.

## Charting the days

With `--csv`, standard output is just a sheet, with a row for every day from the table's first to
its last. It works with the other options, and the exit codes are the same.

    tmp/rulecurve example/gauges.mbox example/curve.csv --csv > days.csv

That sheet begins:

    date,storage (af),target,lower,vs target,rain,rain unit,source,below band
    2026-02-26,11900.0,12400.0,11646.7,-500.0,0.2,in,mailed,no
    2026-02-27,11836.7,12425.0,11685.0,-588.3,,,interpolated,no

- Figures are the table's, to the same places, with no thousands commas and no plus sign.
- `rain` is a figure, `trace` or empty. `rain unit` is `in` or `mm` where the table shows one.
- `source` is `mailed`, `entered`, `interpolated` or `missing`. `below band` is `yes` or `no`.
- Each day of a long gap is `missing`, and has only its date, target and lower band besides.
- With no readings, there are only the headings. A run that's refused prints no sheet.
- It's UTF-8 with no byte order mark, and lines end in LF. A cell is quoted only if it has a comma
  or a double quote.

Any unreadable or dismissed messages, and any edits, are listed on standard error, as the report
lists them. To see the conflicting readings, run it without `--csv`.

## Limits

- A message that isn't a reply, and names no day in a form that's noticed, is taken for the day it
  was sent.
- A dam's number is still taken for the day in "Dam 2 March 2026", "Dam 2-March 2026" and "Dam 2 -
  March, 2026". A true day is lost in "2, March 2026" and "March 2 (March 2026)", so that reading
  is taken for the day it was sent.
- Only English marks of a quotation are known. Under Outlook's "Von:" or "De :", a quoted figure is
  read as new, and can undo a correction. The report shows the conflict.
- So is a figure under "Ann wrote on Monday:", under a line with dashes or "wrote on" that's wrapped
  in two, or under a lone "From:" line if the subject begins "[Dam] Fwd:". A sheet that's attached
  to a forward is read as new too.
- An operator's own "Here is what I wrote on page 2:" hides what's under it, and so does "From:
  staff gauge" in a forward. The message is only listed if that leaves it with no reading.
- Text is only seen to be struck out by an HTML tag or its own style, so not by a style sheet's
  class, nor by ~~ in plain text. Once the HTML version is chosen, nothing in the plain one is read,
  and only the HTML's own marks of a quotation count. A struck-out paragraph with no end tag hides
  all that follows it, and a struck-out line break joins two lines.
- "From root" isn't a separator, since it has neither a time nor an address. What follows it is
  taken for part of the message before, and isn't listed on its own.
- The rules about 300 days and about commas won't catch every slip. A wrong date within the 300
  days is believed, as is a wrong year in a sheet. So is the first half of a split storage, if the
  whole is over twice the highest target.
- A curve's split figure is missed if the row still looks like a small reservoir's. Under spare
  columns, `01-01,500,100,400,000` is a target of 500 and a lower band of 100. A split lower band is
  also missed if the whole is above its target, as in `01-01,12500,13,800`.
- A curve that's right may be refused. A lower band of 9 is, under a target of 12500 and before a
  cell of 800. Putting another column between them settles it.
- In an attached sheet, a comma in a column before the storage can shift the storage unnoticed.
  Under `date,elevation,storage,note`, the row `2026-03-01,1,204,11710` gives a storage of 204.
- A row that isn't split into cells is skipped in silence if it wouldn't have given a reading, as
  with `2026-03-02;78%` or `"2026-03-02,9,000"`. So is one with another mark, as in
  `2026-03-02 9000`. Only a row's first cell is tried.
- An export that's cut off exactly at the end of a line may not be noticed.
- In the edits, a column such as "Rain (cm)" or "Rain (YTD)" is ignored like any other. An entry
  under it has no rainfall, and nothing says so.

## What's proved, and what's tested

The proofs begin once the files have been read. **Getting the right dates, figures, senders and
receipt times out of the mail, the curve and the edits is only tested.** So is telling a sender's
own text from what's quoted or struck out, and choosing between the plain and HTML versions. A
message that gives one reading may have another that's missed, with no warning.
[REVIEWS.md](REVIEWS.md) has the known cases.

The rules below are proved for any readings, curve and edits, except where they say "only tested".

Each day's storage:

- Gaps of up to three missing days are filled. A longer one gets no values, and is marked as a gap.
- An interpolated value lies between the measured values on either side, on the straight line that
  joins them, to the nearest thousandth.
- An entered reading always counts for its day. On any other day, the reading that was received last
  counts, leaving out struck ones. Of two that tie, the first in the mailbox counts.
- A struck reading has no effect on any day's value.
- The order of the edits doesn't change any day's value, or what's struck or dismissed. That the
  rest of the report stays the same is only tested.
- A day's readings that differ from the one that counts are found as its conflicts, with no repeats.
  Nothing else is. Leaving struck readings out of them is only tested.

The curve:

- The target and the lower band for any day, including 29 February, lie between the curve points on
  either side. They're on the straight line that joins those points, to the nearest thousandth, with
  every year counted as a leap year. On a point's own day they equal that point.
- A day is below the band exactly when its measured or interpolated storage is less than that day's
  lower band. That's judged before the figures are rounded for the table, where they may look equal.
- The runs of days below the band cover just those days, in order, and no run is split in two.

The messages:

- Each message gives at least one reading or one reason, and nothing that was read from it is lost
  on the way to the report. Splitting the mailbox into messages, and skipping a mail server's own
  record, are only tested.
- No typed reading counts for a day more than 300 days before its receipt, even in a reply. Telling
  a typed reading from a sheet's is only tested.
- A reply that names no day is listed, unless the message that it answers gave a reading for the day
  the reply was sent, and for no other. If the reply counts, any problem with its rainfall is still
  listed. Recognizing such a reply, and reading which message it answers, are only tested.
- Such a reply does count if that message gave such a reading and the 300 days allow it, whatever
  the mailbox's order. One step of this, putting the replies in order, is checked on every run
  instead, and the program would stop with an error if it were wrong. For replies that answer each
  other in a loop, or lead back to one, this rule is only tested.

The report:

- The table has a dated row for each day or long gap. It says "BELOW BAND", "interpolated" or "no
  readings" exactly where that's so. An entered day says "entered". That a mailed day never does is
  only tested.
- The counts of days below the band and of gaps agree with the table.
- Each message that has a reason is shown with its sender and all its reasons, even if it's
  dismissed. It's counted as unreadable unless it's dismissed. Matching a dismissal by sender and
  time, and which section shows the message, are only tested.
- There's a line for each edit.
- The rest of the printing is only tested: **the figures in the table**, the lists of runs, gaps and
  conflicts, what an edit's line says, lining up the columns and replacing control characters.

With `--csv`:

- The sheet has each day from the table's first to its last, once and in order.
- Where the table has a day's figures, the sheet has the same ones. It agrees on the source, and on
  whether the day is below the band. The headings, and leaving out commas, plus signs and the point
  in "in.", are only tested.
- A day in a long gap is `missing`, and its storage, vs target, rain and below band are empty. Its
  target and lower band are only tested.
- If the exit code is 0 or 1, each message that has a reason, and a line for each edit, was sent to
  standard error. A failure to write there isn't noticed.

Exit codes, apart from `--help` and wrong options:

- The report or the sheet is made unless a file can't be read or is refused.
- With 0 or 1, all of it was printed, and nothing else is on standard output.
- Of those two, it's 0 exactly when there were messages, each that had a reason was dismissed, and
  each strike and dismissal matched some mail.
- The other exit codes are only tested, and so is that no input makes the program crash.

test/century.py compares the report and the `--csv` sheet for a century of shuffled mail with a
plain model, without edits and with 30,000. Its 41,000 messages take the program about a second
either way. So does the thread of 40,000 replies in test/long_thread.py, and the longest sheet, from
1900 to 9999, in test/long_gap.py. test/long_names.py checks that very long names don't swell the
report.
