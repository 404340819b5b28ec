# Notes

## Rules that must always hold

1. No value is made up for a gap of more than three missing days in a row. Such a gap stays empty
   and is reported.
2. Every interpolated value lies between the two measured values that it comes from.
3. A resent reading replaces the earlier one only if it was received later.
4. The target for any day of the year, including 29 February, falls between the curve points on
   either side of it.
5. Every day whose storage is under the lower band is reported, and no other day is.
6. No message is dropped silently. It gives a reading, or is listed with its sender and the reason.
7. A reply that names no day never gives or replaces a reading for any day but the one that it
   answers.
8. Whether a reply counts doesn't depend on the order of the mailbox.
9. No typed reading counts for a day more than 300 days before its receipt.
10. A doubt about a mailed rainfall never costs the day its storage.
11. An entered reading always counts for its day, and a struck one never affects any day's value.
12. Every edit is shown in the report, and the order of the rows changes nothing but those lines.
13. A dismissed message is still shown, with its sender and its reasons.
14. Edits never change how the mail is read, or whether a reply counts.
15. The `--csv` sheet has each day once, in order, with none skipped.
16. Wherever the table has a day's figures, the sheet agrees with them, and on whether that day is
    below the band.
17. Text that's recognized as quoted or struck out never gives a reading.

## Which mail is read

- The receipt time is the one on the mailbox's "From " line, read as UTC if it has no zone. Failing
  that it's the newest Received header's. A message with neither is listed.
- A message is listed and not read if it's marked as deleted, if its MIME structure is damaged, or
  if it's the last and the mailbox doesn't end in LF, since the export may have been cut off.
- A Content-Length header is trusted if it ends exactly where a message does. But if it covers what
  could be another message, neither is read, and the listing names both senders, even if it's cut
  off too.
- A mail server's own record isn't a message, and is never listed or counted. It has both an X-IMAP
  header and the subject "DON'T DELETE THIS MESSAGE -- FOLDER INTERNAL DATA".
- Attached messages are ignored, and so are attachments that aren't sheets or workbooks.
- A sender, a file's name or a label's unit is cut off after 255 bytes.

## The sender's own text

- Quoted, forwarded, struck-out and hidden text is ignored, and so is a signature. The sender's own
  text ends at any of these lines:
  - One such as "--" or "--- Original message ---".
  - A "From:" line in a reply, under a subject that begins "Fwd:" or "Fw:", or above any line that
    begins "Sent:" or "Subject:", all in any case.
  - One that introduces a quotation, unless what follows is marked as quoted. That's one such as
    "Ann wrote:", ">>> Ann >>>" or "---- Ann wrote ----", with two or more plain hyphens at each
    end. It's also one that has "wrote on" and a later digit, and ends in a colon. "Wrote" is in
    lowercase, and "Ann wrote only 2:" isn't such a line.
- Of a text's two versions, the plain one is read unless the HTML has struck-out text, even in a
  quotation or a hidden element. Struck-out spaces don't count, and nor does anything in an
  attachment or in another text.
- In HTML, a raised or lowered digit right after a figure is shown as in "950^1", and refuses it.

## Labels and figures

- The labels are date or reading date (or day, in a sheet); storage, storage level or corrected
  storage; rain, rainfall, precip or precipitation; target or target storage; and lower or lower
  band. Case doesn't matter, and a unit may follow, as in "Storage (af)".
- A typed label needs no colon before a figure, even one that begins with a point, as in "Rain .25".
- A typed Date label may have a pattern of d, m, y, spaces and punctuation in parentheses, such as
  (yyyy-mm-dd), which doesn't settle the order of day and month. With anything else there, it isn't
  a Date line. A sheet's date heading may have anything in parentheses.
- A clause follows a comma and a space, or a semicolon. One that begins with a word for rain is
  never part of the figure before it.
- Figures run from 0 to a trillion, and are rounded to thousandths. A comma in one may only set off
  thousands. In a sheet with semicolons, 1.500 and 1,500 are both refused.

## A reading's day

- A date needs a four-digit year, and one in a subject has to be from 1970 on. Whatever follows a
  time on a Date line is ignored, unless it has another date.
- A reading is refused if its day hadn't begun anywhere when it was received, if it's before 1900,
  or if its weekday doesn't fit its date.
- The day that a message was sent goes by the sender's clock. A typed reading's age is counted in
  whole days, to the day of its receipt in UTC. It's only listed for its age if it would have
  counted with no limit on any reading's age.
- With no Date line, another day is noticed in the subject or the text, even on a rain line, in
  forms such as "yesterday", "Monday", "the 3rd", "3/1", "3-1-26" and "3.1.26". A short date has to
  start a word, and only its first two numbers are compared, in either order. With dashes or points
  it takes exactly three numbers and one kind of mark, unlike "1-2", "2.5-3" and "10.0.0.1".
- The fraction in "Rain: 1/2 in" isn't a day. It has to have the first slash in a clause that begins
  with a rain label, and in, inch, inches or a double quote has to come next. "In" isn't a unit
  before "the", nor before any word if the fraction is 1 or more ("3/1 in town").
- Around or in a date, an en dash counts as a dash. A curly quote, a long dash or a colon that isn't
  in a time counts as a space.
- In a subject, a dam's number isn't a day, so "Dam 2 - March 2026" is read as "Dam - March 2026".
  It's one or two digits before a month's name, a space and a year, with any point after the month.
  It follows "#" and any space, or else a comma, a colon, a parenthesis or a dash of any length with
  a space on each side parts it from the month. "2nd" isn't one, and nor is a number that's joined
  to a digit by a dash, slash, point or colon. "2 - Mar - 2026" is a date.

## Replies

- A reply has an In-Reply-To header, or a subject that begins with "Re:" in any case. "Fwd:" doesn't
  make one. "Re: Gauge 3/2" names no day, since it has no year.
- The message that an undated reply answers may be such a reply too. Only an ID in angle brackets
  names it. If the reply names several IDs, or several messages have one, each has to have given a
  reading for its day and no other. A copy that's marked as deleted is left out, and a reading
  that's listed counts neither way. Undated replies that answer each other in a loop are all listed.
- An undated reply whose reading is refused for another reason is listed with that reason alone.

## Rainfall

- A label for the day's rain may have in, in., inch, inches, " or mm, with or without parentheses,
  or else (24h), (24 hr) or (24 hours). It's ignored in the middle of prose, as in "Last year, rain
  30".
- A rainfall is listed and not shown, and the storage counts, in each of these cases:
  - Its figure can't be read, as in "Rain: 1/2 in" or "Rain 24h: 0.5".
  - There are two for one reading.
  - A sheet or a text gave a reading, and only has other rain. That's any other heading that begins
    with a word for rain, such as "Rain (YTD)" or "Rain %", or a typed clause that begins so and has
    a digit, such as "Rain today: 0.5".
- A line that begins with other rain is still read for a storage, unless that rain has no figure or
  colon, as in "Rain is due, storage 9 soon".
- A rainfall that's typed between two days is the earlier one's, unless the first label that's read
  in the text is a rainfall's.
- Rainfall is shown as it was given, and is never interpolated.

## Sheets

- A sheet's separator is one that splits its headings, even if most of its rows have another.
- A row with no storage is listed if its first cell, split at its commas, its semicolons or its
  tabs, would have given a reading, as `2026-03-02;9000` does among commas. That cell is trimmed,
  and then split with no regard to any quotes in it.
- Among commas, a figure is doubted if it and the next cell together make one of no more than a
  limit. For a storage, that's twice the curve's highest target, and for a lower band it's the row's
  target. So is a target or a lower band of three digits that begin with 0, even with a fraction or
  a unit, as in `01-01,12,000,11,000`. A row is only doubted so if it has no other mistake.
- A typed date or rainfall with no storage is ignored if the message has a sheet with readings.
- The curve lays out every year as a leap year, so a day has the same target in all years.

## The report

- Any sender's reading can replace any other's, and the report names both senders. It replaces the
  whole reading, so one without a rainfall removes the earlier rainfall.
- Readings that were received in the same second tie. Within a message, sheets come before the text,
  and the first reading for a day stands.
- A reading is a conflict if its storage or its rainfall differs from the one that counts, or from
  the entry. Readings with the same figures are one conflict.
- The report runs from the first reading that counts to the last. Days outside that aren't a gap.
- The table shows one more place than any storage or curve figure has, up to three.
- With `--csv`, standard error gets the report's last sections, from the unreadable messages on, if
  any message has a reason or there's any edit. They're printed after the sheet.
- In the `--csv` sheet, "0.2 in." has the unit `in`. Control characters in the curve's unit are
  replaced in the heading, as in the table's title.

## Edits

- The headings are the first row with an `action` cell. What's above them is a title, but a row
  there that has an action in that column refuses the run, since it would be lost.
- Another label, such as `day` or `rainfall`, stands in for `date`, `storage` or `rain` if no
  heading has that name. Two columns with one name refuse the run. A missing column is empty cells.
- Blank rows are skipped, but are numbered. Any other row needs an action, and may not have more
  cells than there are headings.
- A strike or an entry for a day before 1900 is a mistake. One for a day that's still to come isn't.
- A strike matches a storage to the thousandth, whatever the rainfall. It matches readings that were
  replaced or overruled too, but none that was listed and not used.
- A dismissal's sender has to be in the same case as the report prints it. Its time may be in any
  RFC 3339 form, and an empty one only matches messages that have none.
- Dismissed messages stay in the total, which is the 6 in "1 of 6".
- A note is shown after "matches nothing" too. Its control characters and line breaks are replaced.
