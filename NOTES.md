# Notes

## Open questions about the spec

- **Can a mailbox hold several reservoirs?** There's one curve, so a mailbox is taken to be about
  one. Any sender's reading can replace any other's, and the report names both senders.
- **Which day is a reading for, if it doesn't say?** The day it was sent, by the sender's clock.
- **Where does the lower band come from?** From a column of the curve, beside the target.
- **What is a sheet?** A CSV or tab-separated file. A workbook (.xlsx, .xls, .ods) is listed as
  unreadable, with a request for CSV.
- **Which of two readings stands if they were received in the same second?** Neither is later, so
  the first in the mailbox stands. The report shows both.

## Rules that must always hold

1. No value is made up for a gap of more than three missing days in a row. Such a gap stays empty
   and is reported.
2. Every interpolated value lies between the two measured values that it comes from.
3. A resent reading replaces the earlier one only if it was received later.
4. The target for any day of the year, including 29 February, falls between the curve points on
   either side of it.
5. Every day whose storage is under the lower band is reported, and no other day is.
6. No message is dropped silently. It gives a reading, or is listed with its sender and the reason.
