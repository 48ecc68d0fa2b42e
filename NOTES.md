# Notes

## Open questions
- **What about a day that can't last 23, 24 or 25 hours?** Lord Howe Island moves its clocks by 30
  minutes and Troll by two hours, and a few places have jumped once, as Samoa did in 2011. The spec
  allows no such day. So a zone that will have one in the coming year is refused for a new station,
  and a tip on such a day is refused, as is an export that covers one.
- **Is a day without tips dry, or missing?** A logger only reports tips, so a broken gauge, or a file
  that hasn't been uploaded yet, looks like no rain. Both are exported as 0.
- **Can a station's bucket or zone change?** Either would rewrite totals that the climate office
  already has, so for now neither can. A new gauge is a new station.

## Rules that must always hold
1. Every tip falls in exactly one clock hour and one observation day, and a tip exactly at 9:00
   opens the new day.
2. An observation day runs from 9 a.m. local time to 9 a.m. the next day, carries the date on which
   it ends, and lasts 23, 24 or 25 hours.
3. A day's total equals the sum of its hours.
4. A total is a whole number of tenths of a millimetre: the tip count times the bucket size.
5. A tip is never counted twice, however often and by whichever route it's sent.
6. A tip that was acknowledged is never lost.
7. Only a station's own logger adds its tips, and only coordinators see the totals.
