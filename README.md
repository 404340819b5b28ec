# rulecurve

rulecurve is a command for a water district's hydrologist, whose dam operators send their daily
gauge readings by email. It reads an exported mailbox, and compares each day's storage with the
reservoir's rule curve.

A *rule curve* is the plan for how much water a reservoir should hold through the year. For each day
it gives a target storage, and a *lower band* that the storage shouldn't fall below.

If a day was sent more than once, the reading that was received last counts. A gap of up to three
days is filled along a straight line, and a longer one stays empty and is reported. Any message that
can't be read is listed with its sender and the reason. Some mistakes go unnoticed, so read the
[limits](#limits) before you rely on a report.

## Running it

Build the program, and give it a mailbox and a curve. These commands run from the project's top
folder:

    stet build -o tmp/rulecurve
    tmp/rulecurve example/gauges.mbox example/curve.csv

That prints:

    Storage against the rule curve (af)
    Date         Storage    Target     Lower  Vs target    Rain  Notes
    2026-02-26  11,900.0  12,400.0  11,646.7     -500.0  0.2 in
    2026-02-27  11,836.7  12,425.0  11,685.0     -588.3          interpolated
    2026-02-28  11,773.3  12,450.0  11,723.3     -676.7          interpolated
    2026-03-01  11,710.0  12,500.0  11,800.0     -790.0          BELOW BAND
    2026-03-02  11,680.0  12,533.3  11,822.7     -853.3          BELOW BAND, interpolated
    2026-03-03  11,650.0  12,566.7  11,845.3     -916.7       0  BELOW BAND
    2026-03-04                                                   no readings through 2026-03-07
    2026-03-08  11,960.0  12,733.3  11,958.7     -773.3  1.1 in
    2026-03-09  12,240.0  12,766.7  11,981.3     -526.7   trace

    Days below the lower band: 3 of 8 (1 interpolated)
      2026-03-01 to 2026-03-03  3 days

    Gaps too long to fill: 1
      2026-03-04 to 2026-03-07  4 days

    Conflicting readings: 1
      2026-03-01  kept      11,710  ann@dam.example  received 2026-03-02T15:40:03Z
                  replaced  17,110  ann@dam.example  received 2026-03-01T16:05:41Z

    Messages that couldn't be read in full: 1 of 6
      bob@dam.example  received 2026-03-05T17:12:55Z  "Gauge"
        the storage "78%" is in "%", but the curve is in "af"

Here Ann's correction for 1 March replaced her first figure, and the storage was below the band for
three days. Bob sent a percentage on 5 March, so his message is listed and the exit code is 1.

There are three options:

- `--dates month-first` or `--dates day-first` says how to read a date such as 3/4/2026.
- `--edits FILE` applies your own [corrections](#correcting-the-record).
- `--csv` prints a [sheet for charting](#charting-the-days) in place of the report.

It exits with 0 if every message was read or dismissed, and with 1 if some weren't, there were none,
or an edit matches nothing. It exits with 2 if the options or a file can't be used, and 3 if the
report couldn't be written. A closed pipe ends it with 141.

## The curve

The curve is a CSV file with a row for each point. The target's heading names the unit of storage.

    date,target (af),lower
    01-01,11000,9500
    03-01,12500,11800

Between points, and across the new year, the target and the lower band follow straight lines. A day
with a dash, such as 03-01, has its month first. With `--dates day-first`, one that could mean two
different days refuses the curve. "1 Mar" always works.

The file may be in UTF-8, UTF-16 or Windows-1252. Among commas, a figure with a comma of its own
needs quotes, as in `"11,800"`. A mistake in any row, such as a lower band above the target, refuses
the whole curve.

## The mail

The mailbox is an mbox file about one reservoir. An operator may type a reading, or attach a sheet.

**A typed reading** has lines like these, for one day or for several. Only the storage is needed.

    Date: March 1, 2026
    Storage: 11,710 af
    Rain: 0.2 in

Without a Date line, the day is the date in the subject, or else the day that the message was sent.

**An attached sheet** is a .csv or .tsv file with the columns `date`, `storage` and, optionally,
`rain`. A row with no storage is skipped, as a blank day or a footer. A bad row is listed, and the
other rows count. A workbook (.xlsx, .xls or .ods) is listed, with a request for CSV.

**A correction** is just the day's reading sent again, best with a Date line. Quoted, forwarded and
struck-out text isn't read, so the old figure may stay in the message.

A storage with no unit is taken to be in the curve's. Rainfall is in inches or mm, and is only
shown. If it can't be read, the message is listed and its storage still counts.

These are the usual reasons for a reading to be listed and not used:

- Its storage is in another unit than the curve's.
- Its date could mean two days, as 3/4/2026 does without `--dates`.
- It has no Date line, and seems to mention another day, as with "yesterday" or 3/1.
- It's in a reply that names no day, which could be a correction or a new reading. That only counts
  if the message that it answers gave a reading for the day the reply was sent, and for no other.
- It's typed, and its day is more than 300 days before its receipt, so its year may be wrong. Older
  records have to come in a sheet.
- Its storage may have been split at its comma, as in the row `2026-03-01,11,710`.

[NOTES.md](NOTES.md) has the finer rules.

## Correcting the record

`--edits FILE` names a sheet with a row for each decision. Its headings are `action` and any of
`date`, `storage`, `rain`, `sender`, `received` and `note`, in any order. Case doesn't matter in
headings or actions. Other columns, and cells that an action doesn't use, are ignored.

    action,date,storage,sender,received,note
    strike,2026-03-01,"17,110"
    enter,2026-03-05,11650,,,by phone
    dismiss,,,bob@dam.example,2026-03-05T17:12:55Z

- **strike** needs a date and a storage. It sets aside every mailed reading of that storage for that
  day, whoever sent it. The day's other readings are settled as usual, and if none is left, the day
  is missing. Struck readings aren't conflicts, and a strike never touches an entry.
- **enter** needs a date, from 1900 on, and a storage, and may have a rainfall. It's that day's
  whole reading, whatever was mailed and whenever. It counts as measured, and its Notes say
  `entered`. Mailed readings that differ from it are conflicts, marked `overruled`.
- **dismiss** needs a sender and a receipt time, as the report prints them. The time is empty for a
  message that has none. Each listed message that matches moves to "Dismissed messages", and no
  longer makes the exit code 1. Any readings that it gave still count.

Edits never change how the mail is read, or whether a reply counts. With the sheet above, the
example's report ends:

    Messages that couldn't be read in full: 0 of 6

    Dismissed messages: 1
      bob@dam.example  received 2026-03-05T17:12:55Z  "Gauge"
        the storage "78%" is in "%", but the curve is in "af"

    Edits: 3
      row 2: struck 17,110 for 2026-03-01 from ann@dam.example
      row 3: entered 11,650 for 2026-03-05 (by phone)
      row 4: dismissed bob@dam.example received 2026-03-05T17:12:55Z

A strike or a dismissal that finds no mail says `matches nothing`, and makes the exit code 1.

Encodings, separators, dates, figures and units are as in an attached sheet, and follow `--dates`.
Any mistake refuses the run, with exit code 2 and an error that names the row. That means an unknown
action, a needed cell that's empty, a time that can't be read, a second entry for one day, or
whatever would get an attached sheet's row listed.

## Charting the days

With `--csv`, standard output is just a sheet, with a row for every day from the table's first to
its last. It works with the other options, and the exit codes are the same.

    tmp/rulecurve example/gauges.mbox example/curve.csv --csv > days.csv

That sheet begins:

    date,storage (af),target,lower,vs target,rain,rain unit,source,below band
    2026-02-26,11900.0,12400.0,11646.7,-500.0,0.2,in,mailed,no
    2026-02-27,11836.7,12425.0,11685.0,-588.3,,,interpolated,no

- Figures are the table's, to the same places, with no thousands commas and no plus sign.
- `rain` is a figure, `trace` or empty. `rain unit` is `in` or `mm` where the table shows one.
- `source` is `mailed`, `entered`, `interpolated` or `missing`. `below band` is `yes` or `no`.
- Each day of a long gap is `missing`, and has only its date, target and lower band besides.
- With no readings, there are only the headings. A run that's refused prints no sheet.
- It's UTF-8 with no byte order mark, and lines end in LF. A cell is quoted only if it has a comma
  or a double quote.

Any unreadable or dismissed messages, and any edits, are listed on standard error, as the report
lists them. To see the conflicting readings, run it without `--csv`.

## Limits

Unless it says otherwise, each of these goes wrong with no warning. Where a wrong reading replaces a
right one, the report shows a conflict, but `--csv` doesn't.

**In the options**

- If `--edits` is given twice, the first file is ignored.

**In the mailbox**

- An exporter may put its own times on the "From " lines. They're believed, so a correction can lose
  to the reading that it corrects.
- "From root" has neither a time nor an address, so what follows it is taken for part of the message
  before.
- An export that's cut off exactly at the end of a line may not be noticed.

**In a typed reading**

- A wrapped sentence is read as a reading if one of its lines begins like one, as "storage: 12,400."
  does under "Last year's peak". A line that's wrapped after "Rain:" loses its rainfall.
- A unit on a line of its own, as in "Unit: ML", is ignored, so the storage is taken to be in the
  curve's unit.
- A wrong date within the 300 days is believed.
- The same rainfall is shown as a conflict if one message has "Rain (in.)" and the other "in".

**In a message with no Date line**

- Unless it's a reply, it's taken for the day it was sent if its day isn't noticed. That's so of
  "01MAR2026", "Gauge-3/1", "Weds" and "last night". It's also so of "6 March, 7 am" in a message of
  7 March, where the number on the month's other side is the day it was sent.
- In a subject, a dam's number is taken for the day in "Dam 2 March 2026", "Dam 2-March 2026" and
  "Dam 2 - March, 2026". A true day is lost in "2, March 2026" and "March 2 (March 2026)", so that
  reading is taken for the day it was sent.
- The subject "Water year 2026, 2/3" means 3 February, even with `--dates day-first`.

**In a reply or a forward**

- Only English marks of a quotation are known. Under Outlook's "Von:" or "De :", a quoted figure is
  read as new, and can undo a correction.
- So is a figure under "Ann wrote on Monday:", under a line with dashes or "wrote on" that's wrapped
  in two, or under a lone "From:" line if the subject begins "[Dam] Fwd:". A sheet that's attached
  to a forward is read as new too.
- An operator's own "Here is what I wrote on page 2:" hides what's under it, and so does "From:
  staff gauge" in a forward. The message is only listed if that leaves it with no reading.

**In HTML mail**

- Text is only seen to be struck out or hidden by its own tag or attributes, so not by a style
  sheet's class, nor by ~~ in plain text.
- Struck-out text has the HTML version read in place of the plain one. Nothing in the plain one is
  then read, and only the HTML's own marks of a quotation count.
- A struck-out paragraph with no end tag hides the readings after it. A struck-out line break joins
  two lines, which can lose the second.
- A footnote's digit joins the figure if a style raises it, or hides it by `font-size:0` or
  `opacity:0`, so 11710 can become 117,101. So does a raised digit just before the figure.

**In any sheet, including the curve and the edits**

- A lone `"` as a ditto mark in two rows makes one cell of all that's between them, so the second
  row is lost.
- In the curve or an attached sheet, rows above the headings are dropped, as they may be once the
  sheet is sorted. In the curve, that can hide days below the band.

**In an attached sheet**

- If a `--csv` sheet is mailed in, its interpolated days count as measured, and can replace true
  readings.
- A unit in its own column, or in the sheet's title, is ignored, so the storage is taken to be in
  the curve's unit.
- A wrong year is believed.
- The first half of a storage that's split at its comma is believed if the whole is over twice the
  highest target. A comma in an earlier column can shift the storage too. Under
  `date,elevation,storage,note`, the row `2026-03-01,1,204,11710` gives a storage of 204.
- A row that isn't split into cells is skipped if it wouldn't have given a reading, as with
  `2026-03-02;78%` or `"2026-03-02,9,000"`. So is one with another mark, as in `2026-03-02 9000`.

**In the curve**

- A figure that's split at its comma is missed if the row still looks like a small reservoir's.
  Under spare columns, `01-01,500,100,400,000` is a target of 500 and a lower band of 100. A split
  lower band is also missed if the whole is above its target, as in `01-01,12500,13,800`.
- A curve that's right may be refused for a comma. A lower band of 9 is, under a target of 12500 and
  before a cell of 800. Putting another column between them settles it.
- A unit that the program doesn't know loses its capitals, so Mm³ is shown as mm³.

**In the edits**

- A column such as "Rain (cm)" or "Rain (YTD)" is ignored like any other, so an entry under it has
  no rainfall.

## What's proved, and what's tested

The proofs begin once the files have been read. **Getting the right dates, figures, senders and
receipt times out of the mail, the curve and the edits is only tested.** So is telling a sender's
own text from what's quoted or struck out, and choosing between the plain and HTML versions. A
message that gives one reading may have another that's missed, with no warning.

The rules below are proved for any readings, curve and edits, except where they say "only tested".

Each day's storage:

- Gaps of up to three missing days are filled. A longer one gets no values, and is marked as a gap.
- An interpolated value lies between the measured values on either side, on the straight line that
  joins them, to the nearest thousandth.
- An entered reading always counts for its day. On any other day, the reading that was received last
  counts, leaving out struck ones. Of two that tie, the first in the mailbox counts.
- A struck reading has no effect on any day's value.
- The order of the edits doesn't change any day's value, or what's struck or dismissed. That the
  rest of the report stays the same is only tested.
- A day's readings that differ from the one that counts are found as its conflicts, with no repeats.
  Nothing else is. Leaving struck readings out of them is only tested.

The curve:

- The target and the lower band for any day, including 29 February, lie between the curve points on
  either side. They're on the straight line that joins those points, to the nearest thousandth, with
  every year counted as a leap year. On a point's own day they equal that point.
- A day is below the band exactly when its measured or interpolated storage is less than that day's
  lower band. That's judged before the figures are rounded for the table, where they may look equal.
- The runs of days below the band cover just those days, in order, and no run is split in two.

The messages:

- Each message gives at least one reading or one reason, and nothing that was read from it is lost
  on the way to the report. Splitting the mailbox into messages, and skipping a mail server's own
  record, are only tested.
- No typed reading counts for a day more than 300 days before its receipt, even in a reply. Telling
  a typed reading from a sheet's is only tested.
- A reply that names no day is listed, unless the message that it answers gave a reading for the day
  the reply was sent, and for no other. If the reply counts, any problem with its rainfall is still
  listed. Recognizing such a reply, and reading which message it answers, are only tested.
- Such a reply does count if that message gave such a reading and the 300 days allow it, whatever
  the mailbox's order. One step of this, putting the replies in order, is checked on every run
  instead, and the program would stop with an error if it were wrong. For replies that answer each
  other in a loop, or lead back to one, this rule is only tested.

The report:

- The table has a dated row for each day or long gap. It says "BELOW BAND", "interpolated" or "no
  readings" exactly where that's so. An entered day says "entered". That a mailed day never does is
  only tested.
- The counts of days below the band and of gaps agree with the table.
- Each message that has a reason is shown with its sender and all its reasons, even if it's
  dismissed. It's counted as unreadable unless it's dismissed. Matching a dismissal by sender and
  time, and which section shows the message, are only tested.
- There's a line for each edit.
- The rest of the printing is only tested: **the figures in the table**, the lists of runs, gaps and
  conflicts, what an edit's line says, lining up the columns and replacing control characters.

With `--csv`:

- The sheet has each day from the table's first to its last, once and in order.
- Where the table has a day's figures, the sheet has the same ones. It agrees on the source, and on
  whether the day is below the band. The headings, and leaving out commas, plus signs and the point
  in "in.", are only tested.
- A day in a long gap is `missing`, and its storage, vs target, rain and below band are empty. Its
  target and lower band are only tested.
- If the exit code is 0 or 1, each message that has a reason, and a line for each edit, was sent to
  standard error. A failure to write there isn't noticed.

Exit codes, apart from `--help` and wrong options:

- The report or the sheet is made unless a file can't be read or is refused.
- With 0 or 1, all of it was printed, and nothing else is on standard output.
- Of those two, it's 0 exactly when there were messages, each that had a reason was dismissed, and
  each strike and dismissal matched some mail.
- The other exit codes are only tested, and so is that no input makes the program crash.

test/century.py compares the report and the `--csv` sheet for a century of shuffled mail with a
plain model, without edits and with 30,000. Its 41,000 messages take the program about a second
either way. So does the thread of 40,000 replies in test/long_thread.py, and the longest sheet, from
1900 to 9999, in test/long_gap.py. test/long_names.py checks that very long names don't swell the
report.

## Working on it

`stet test` runs the tests, `stet test --scripts` also runs those in test/, and `stet prove` proves
the claims. The code is in src/, where each module's first comment says what it's for:

- `main` reads the files and prints. `curve_file` and `edits_file` read their sheets.
- `message` turns one email into an `Outcome`, by way of `envelope`, `attachments` and `typed`.
- `replies` settles which replies count, and `edits` and `logbook` which reading counts for a day.
- `series` fills the gaps, `spells` finds the days below the band, and `report` lays it all out.

A rule's tests are beside its module, as `commas.tests` is beside `commas.stet`. Those of rainfall
are in `rain.tests`, the slow models are in src/models/, and the shared helpers are in
`helpers.tests`.
