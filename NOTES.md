# Notes

## Rules that must always hold

1. No value is made up for a gap of more than three missing days in a row. Such a gap stays empty
   and is reported.
2. Every interpolated value lies between the two measured values that it comes from.
3. A resent reading replaces the earlier one only if it was received later.
4. The target for any day of the year, including 29 February, falls between the curve points on
   either side of it.
5. Every day whose storage is under the lower band is reported, and no other day is.
6. No message is dropped silently. It gives a reading, or is listed with its sender and the reason.
7. A reply that names no day never gives or replaces a reading for any day but the one that it
   answers.
8. Whether a reply counts doesn't depend on the order of the mailbox.
9. No typed reading counts for a day more than 300 days before its receipt.
10. A doubt about a mailed rainfall never costs the day its storage.
11. An entered reading always counts for its day, and a struck one never affects any day's value.
12. Every edit is shown in the report, and the order of the rows changes nothing but those lines.
13. A dismissed message is still shown, with its sender and its reasons.
14. Edits never change how the mail is read, or whether a reply counts.
15. The `--csv` sheet has each day once, in order, with none skipped.
16. Wherever the table has a day's figures, the sheet agrees with them, and on whether that day is
    below the band.
17. Text that's recognized as quoted or struck out never gives a reading.

## Other rules

- Any sender's reading can replace any other's, and the report names both senders. Of two that were
  received in the same second, the first in the mailbox stands, and the report shows both.
- A typed reading with no Date line is for the date in the subject, or else the day it was sent, by
  the sender's clock. It's refused if the subject or the text seems to mention another day
  ("yesterday", "Monday", "the 3rd", "3/1", "3-1-26", "3.1.26").
- A day that's named on a rain line, as in "Rain yesterday: 0.5", refuses an undated storage too.
  A fraction doesn't, if it has the first slash in a clause that begins with a rain label, and in,
  inch, inches or a double quote comes next. So "Rain (in): 1/2" and "Rain today: 1/2 in" still do.
  "In" isn't a unit before "the", nor before any word if the fraction is 1 or more ("3/1 in town").
- A short date is noticed at the start of a word, and only its first two numbers are compared, in
  either order. With dashes or points it takes exactly three numbers and one kind of mark, so "1-2",
  "2.5-3" and "10.0.0.1" aren't dates.
- Around or in a date, an en dash counts as a dash. A curly quote, a long dash or a colon that isn't
  in a time counts as a space.
- A dam's number in a subject has one or two digits. "2nd" isn't one, and nor is a number that's
  joined to a digit by a dash, slash, point or colon, as in 2026-03-02. A space may follow the "#",
  and a point the month. A spaced dash has a space on each side, and may be a long one.
- "01MAR2026", "Gauge-3/1", "Weds" and "last night" aren't noticed as days. "Re: Gauge 3/2" names no
  day either, since it has no year, so that reply has to be borne out by what it answers.
- If a reply names several Message-IDs, or several messages have the one that it names, each has to
  have given a reading for its day and no other. A copy that's marked as deleted is left out.
  Undated replies that answer each other in a loop are all listed.
- A reading that's listed gives nothing, so it neither bears out a reply nor counts against one.
- An undated reply whose reading is refused for another reason is listed with that reason alone.
  Only an ID in angle brackets names a message.
- A typed reading's age is counted in whole days, to the day of its receipt in UTC. It's only listed
  for its age if it would have counted with no limit on any reading's age.
- The report runs from the first reading that counts to the last. Days outside that aren't a gap.
- Interpolated days count toward the days below the band, and days in a long gap don't. Storage
  that's exactly on the band isn't below it.
- Figures run from 0 to a trillion, and are rounded to thousandths. The table shows one more place
  than any storage or curve figure has, up to three. A day is judged before that rounding.
- A comma in a figure may only set off thousands. In a sheet with semicolons, 1.500 and 1,500 are
  both refused.
- The curve lays out every year as a leap year, so a day has the same target in all years. Any
  mistake in it, such as a lower band above the target, refuses the whole curve.
- In a curve with commas, three digits that begin with 0 are refused with a fraction or a unit after
  them too, as in 000.5. A row is only refused for a comma if it has no other mistake.
- The receipt time is the one on the mailbox's "From " line, read as UTC if it has no zone. Failing
  that it's the newest Received header's. A message with neither is listed as unreadable.
- A correction replaces the whole reading, so one without a rainfall removes the earlier rainfall.
- A resent reading with the same figures isn't listed as a conflict.
- Within a message, sheets come before the text, and the first reading for a day stands.
- Rainfall is shown as it was given, and is never interpolated. If it can't be read, or there are
  two for one reading, the message is listed and its storage still counts.
- A rainfall that's typed between two days is the earlier one's, unless the first label that's read
  in the text is a rainfall's.
- A typed date or rainfall with no storage is ignored if the message has a sheet with readings.
- A date needs a four-digit year. A reading is refused if its day hadn't begun anywhere when it was
  received, if it's before 1900, or if its weekday doesn't fit its date. A date in a subject has to
  be from 1970 on. Whatever follows a time on a Date line is ignored, unless it has another date.
- Quoted, forwarded, struck-out and hidden text is ignored, and so is a signature. So are attached
  messages, and attachments that aren't sheets or workbooks.
- Struck-out text in a quotation or a hidden element also has the HTML version read in place of the
  plain one. Struck-out spaces don't, and nor does anything in an attachment or in another text.
- HTML is hidden or struck out by its own tag or attributes. Style sheets aren't applied. A raised
  or lowered digit right after a figure is shown as in "950^1", and refuses the figure.
- The sender's own text ends at a line such as "--" or "--- Original message ---". It also ends at
  one such as "Ann wrote:" or ">>> Ann >>>", unless what follows is marked as quoted.
- In such a line, "wrote" is in lowercase, and the dashes are plain hyphens. "Ann wrote only 2:"
  isn't one.
- A "From:" line ends it in a reply or a forward, or if any later line begins "Sent:" or "Subject:",
  in any case.
- A workbook (.xlsx, .xls, .ods) is listed as unreadable, with a request for CSV.
- A sender, a file's name or a label's unit is cut off after 255 bytes.
- A sheet's separator is one that splits its headings, even if most of its rows have another.
- A sheet's row with no storage is a missing day, unless its first cell holds a row with a reading.
  That cell is trimmed, and then split with no regard to any quotes in it.
- A bad row is listed, and the other rows count. It's only listed for a storage that may be split at
  its comma if it would otherwise have counted.
- A message that's marked as deleted, or whose MIME structure is damaged, is listed and not read.
- A mailbox's last line has to end in LF. If it doesn't, and the last message's Content-Length takes
  in another, that's listed too, so that both senders are named. A server's own record still isn't.
- A Content-Length header is trusted if it ends exactly where a message does. But if it covers what
  could be another message, neither is read, and the listing names both senders.
- A mail server's own record isn't a message, and is neither listed nor counted. It has both an
  X-IMAP header and the subject "DON'T DELETE THIS MESSAGE -- FOLDER INTERNAL DATA".
- The labels are date or reading date (or day, in a sheet); storage, storage level or corrected
  storage; rain, rainfall, precip or precipitation; target or target storage; and lower or lower
  band. Case doesn't matter, and a unit may follow, as in "Storage (af)".
- A typed label needs no colon before a figure, even one that begins with a point, as in "Rain .25".
- A rain label's unit is in, in., inch, inches, " or mm, with or without parentheses, so "Rain %"
  isn't one. "Rain 24h: 0.5" is the label "Rain" with a figure that can't be read.
- A clause follows a comma and a space, or a semicolon. One that begins with a word for rain is
  never part of the figure before it. A line that begins with rain that isn't the day's is still
  read for a storage, unless that rain has no figure or colon, as in "Rain is due, storage 9 soon".
- A proper rain label in the middle of prose, as in "Last year, rain 30", is ignored and not listed.
- The pattern in a typed Date label may have spaces, and doesn't settle the order of day and month.
  A sheet's date heading may have anything in parentheses.

## Other rules for edits

- The headings are the first row with an `action` cell. What's above them is a title, but a row
  there that has an action in that column refuses the run, since it would be lost.
- Another label, such as `day` or `rainfall`, stands in for `date`, `storage` or `rain` if no
  heading has that name. Two columns with one name refuse the run. A missing column is empty cells.
- Blank rows are skipped, but are numbered. Any other row needs an action, and may not have more
  cells than there are headings.
- A strike or an entry for a day before 1900 is a mistake. One for a day that's still to come isn't.
- A strike matches a storage to the thousandth, whatever the rainfall. It matches readings that were
  replaced or overruled too, but none that was listed and not used.
- A mailed reading differs from an entry if its storage or its rainfall does. Mailed readings with
  the same figures are one conflict, as they are without an entry.
- A dismissal's sender has to be spelled as the report prints it, in the same case. Its time may be
  in any RFC 3339 form. An empty time only matches messages that have none.
- Dismissed messages stay in the total, which is the 6 in "1 of 6".
- A note is shown after "matches nothing" too. Its control characters and line breaks are replaced.

## Other rules for `--csv`

- Standard error gets the report's last sections, from the unreadable messages on, if any message
  has a reason or there's any edit. Otherwise it gets nothing. They're printed after the sheet.
- A rainfall that the table shows as "0.2 in." has the unit `in`.
- Control characters in the curve's unit are replaced in the heading, as in the table's title.
