# Reviews

## 2027-01-07, at 1e9a9b7

**No bug found.** This was all tried on the built program:
- 1,438 racing posts and uploads around the changes of the clocks in 12 zones, each batch sent twice by
  different routes or clocks, with periods and outages. After a kill and a restart, all 109,800 daily
  and hourly rows had the times, totals and statuses that Python's zoneinfo and plain lists gave.
- Six stops and kills during uploads. No acknowledged tip was lost, and no file was half saved. With
  each data file cut in half in turn, the server refused to start or gave the same sheet. A second
  server on the same data didn't start, and data behind a link opened.
- The storm page and the daily sheet across a real 9 a.m., with tips on both sides of it.
- Strangers, a logger's key on coordinators' routes, another site's request, ended sessions, markup in
  a name, and a station that's replaced during an upload.
- Odd files, forms and JSON: other line endings, forms cut short, repeated or misspelt fields, the years
  0 and 9999 by the furthest clocks, and 2 MB of commas, of one cell or of one fraction.
- 2,000 stations with 4 million tips in the last two days. The page took 1 s, the largest sheets 1 to
  2 s, and a post 0.01 s while 20 pages were loading.

Not tried: the page's script, a real browser, and a rebuild with other zone rules.

### For the owner to decide
None of these breaks a written rule, and the second to the seventh follow from NOTES.md. But each could
hurt a user. The worst come first. kew is in Europe/London, with a bucket of 2.

1. **With a `clock`, a decimal comma ends a timestamp, with no warning.** What follows is taken for
   another column. Without a `clock` such a row is refused, and the message suggests adding one.
   Should it be refused, or read in full?
   - With `local`, the rows `2026-07-12 10:30:00,250` and `2026-07-12 10:30:00,750` give 1 added and 1
     duplicate, so a tip is lost.
   - After a post of 2026-07-14T10:30:00.250+01:00, the row `2026-07-14 10:30:00,250` is added as a
     second tip.
   - With `Z`, `2026-07-10T08:30:00,250000000+01:00`, which is how `date -Ins` writes a time, loses its
     own offset. It counts in the day 2026-07-11, and not 2026-07-10.
2. **A tip that's saved at the wrong time can't be removed.** `2026-07-20 08:30:00`, sent with `Z` by
   mistake and then with `local`, leaves 0.2 mm in both 2026-07-20 and 2026-07-21. An outage can mark
   the false day, but its total stays. Should a coordinator be able to undo an upload?
3. **A damaged file can give a wrong total that's called `complete`.** Each of these got 200 with a
   `date`. Should files have stricter rules, such as a fixed number of columns?
   - `timestamp,volts` and then `2026-07-10T10:00:00Z,3.2026-07-10T10:01:00Z,3.1` gives 1 tip of 2. Five
     timestamps on one line, with commas between them, give 1 of 5.
   - With `local`, three rows that are cut off in the second, at `2026-08-01 11:30:00.2` of `.250`, give
     2 tips. Sending the whole file afterwards makes that 4, for good.
4. **A false period can't be withdrawn.** One post with no tips, from 2026-01-01T00:00:00Z to
   2027-01-01T00:00:00Z, makes that year's empty days dry and `complete`. So does an empty file for its
   `date`. An outage hides it, but then those days can't be complete even once their real tips arrive.
5. **A removed coordinator's keys still add tips and periods,** which then stay. The list of keys gives
   its maker only as an id, which `GET /coordinators` no longer has once they're removed.
6. **One station's irregular day refuses the whole network's sheet.** With a station in America/Caracas,
   the sheet for 2016 gets 422, because of 2016-05-01. It has to be fetched in parts.
7. **With `local`, one tip in the repeated hour refuses its file.** `2026-10-25 01:59:59.9999` gets 400
   until it's given an offset by hand. This is the open question in NOTES.md.
8. **A leap second counts as the second after it.** In Asia/Tokyo, 2017-01-01T08:59:60+09:00 is in the
   day that opens at 9:00, and a tip at 9:00 exactly is then a duplicate.

## 2027-01-07, a second review, at 9d59f70

**No bug found.** This one looked where the first didn't, again on the built program:
- The storm page's script at its real speed, in the stand-in tab of test/tab.mjs. It showed a tip at
  once and a silence within 30 s, and gave no false warning in 95 s of dry weather. It warned 45 s after
  the server froze, recovered from that and from a restart, and left for sign-in after a new password.
- The page's figures, marks, times, order and each chart's sum, for 300 stations in 10 zones, with tips
  ahead of the clock, periods, outages and records that start today. All agreed with a model in Python.
- The 18,298 days from 1900 to 2019 on which the clocks changed, in 310 zones, against Python's
  zoneinfo. Both found the same days irregular. Hours were labelled differently on 52 old days whose
  offsets have seconds, which the program doesn't print, and on 35 in Brazil, Bogotá and Tehran. Those
  look like changes in the zone rules (2026f here, 2025b in Python), but that wasn't confirmed.
- 2,000 stations with 6.8 million tips, on four cores and on one, under 30 to about 1,500 posts a
  second, while pages, sheets of 244,000 rows and files of 20,000 tips were under way. Nothing was
  refused, and no post took over 0.3 s. Nor was any of 60 files of nearly 2 MB, sent at once.
- 1,020 loggers' requests that hung up without waiting, and all were saved. Also HTTP/1.0, pipelined
  posts, a form sent a byte to a chunk, and unusual spellings of times, zones and ids.
- Data files that couldn't grow. Uploads then got 507, and after a kill just the acknowledged ones were
  there, each with its period.
- An upgrade from a killed build of 143ed76, with 500,000 tips and some as early as the year 0. Its
  hourly sheet for 2026, keys and session were kept. The old build then didn't start, and did no harm.
- A browser's headers and stale cookies, restarts with other admin settings, and outages from the year
  0 to 9999.

Not tried: a real browser, a TLS proxy, the page during a change of the clocks, and a rebuild with other
zone rules.

### For the owner to decide
None of these breaks a written rule, or is in the list above. The worst come first, and kew is as above.

1. **Every row is one tip, even if the file says otherwise.** Some loggers write a count for each
   interval. With the `date` 2026-07-21, the header `timestamp,tips` and the rows
   `2026-07-20T10:00:00Z,0`, `2026-07-20T11:00:00Z,0` and `2026-07-20T12:00:00Z,7` give a `complete` day
   of 0.6 mm, where 1.4 fell. README.md says that other columns are ignored. Should this be refused?
2. **A tip counts twice if its post and its file differ in precision.** A post of
   2026-07-22T10:00:00.250Z, and then the one row `2026-07-22T10:00:00Z` with the `date` 2026-07-23, give
   a `complete` day of 2 tips, for good. The file said that it had all the day's tips. Should the reply
   warn when a period has saved tips that its request lacks?
3. **An admin can never be shut out.** The way back from a lost or stolen admin account is to restart
   with a new `ADMIN_NAME`, which README.md doesn't say. The new admin then gets 403 `outranked` for
   `DELETE /coordinators/:id` on the old one, who can still log in and add coordinators.
4. **A dry station's record can be removed by one request.** A station with 31 `complete` days and no
   tips gets 204 for `DELETE /stations/:code`. NOTES.md says that its periods go with it, but they're
   observations too. Should they keep a station from being removed, as tips do?
5. **An upload under a used `Idempotency-Key` always gets 409 `already_done`.** That's so for a repeat,
   and also for another day's file, which isn't saved. So a logger that uses its file's name as the key
   may drop a file that was never taken. A post gets its first reply, or else 409 `key_reused`.
6. **A logger that posts tips without periods is always "silent",** even beside a "Last tip" of this
   minute, and all its figures have question marks. That follows NOTES.md, but may mislead in a storm.
7. **A `date` in an upload's URL is ignored, with no warning.** `POST /uploads?date=2026-08-11` saves the
   file's tips and gets 200, but the day stays `partial`.
8. **"Sign out" shows bare JSON if the session has already ended,** as it may have in another tab. The
   reply is 401 `bad_key`, with no way back to the sign-in form.
