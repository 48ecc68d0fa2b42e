# Notes

## Rules that must always hold
1. An observation day runs from 9 a.m. local time to 9 a.m. the next day, carries the date on which
   it ends, and lasts 23, 24 or 25 hours.
2. Every tip falls in exactly one clock hour and one observation day, and a tip exactly at 9:00
   opens the new day.
3. A total is a whole number of tenths of a millimetre: the tip count times the bucket size. A day's
   equals the sum of its hours, and no period or outage changes one.
4. A tip is never counted twice, however often and by whichever route its timestamp is sent.
5. A request's tips and period are saved together or not at all, even in a crash. It's never answered
   as done unless they're saved, and then they're never lost.
6. Only a station's own logger adds its tips, and only coordinators see the totals.
7. No sheet, reply or page gives a total for a day outside its station's record.
8. No logger can move a first date, and nobody can move one before 1900. A move loses no tip, and
   changes no total of a day that's in the record both before and after.
9. An hour or a day is complete only if its own station's logger reported all of it and no outage
   touches it. A day is complete exactly when all its hours are.
10. A time that has its own offset means what it says, whatever `clock` is. One that lacks an offset is
    never accepted without a `clock`.
11. If a good file is cut off at any byte, it's refused, or gives only tips that the whole file gives.
12. No admin can remove themselves or a later admin.

## Other rules

### Days and hours
- An hour lasts 60 minutes and starts on the station's own clock's hour. One that the clocks repeat is
  two rows, told apart by their offsets. Where they change partway through an hour, as on the Chatham
  Islands, that hour runs on through the change.
- A day is also irregular if the clocks skip or repeat its 9 a.m., or change twice in it. A tip on an
  irregular day, its `date` as a period, its JSON and a sheet that has it all get 422 `irregular_day`.
  A new station can't have a zone with such a day in the coming year, as Lord Howe Island has.
- A rebuild that corrects a zone's past can move saved tips to another day, or make their day irregular.

### Stations and first dates
- A station's bucket size and zone stay fixed, so a new gauge is a new station. When a station is
  removed, its periods, outages and keys go with it.
- A first date is from 1900-01-01 to the day under way, which is the default, and can move either way.
  Tips, periods and outages that a move leaves outside the record stay saved. Those tips show nowhere
  until it's moved back, but they still keep their station from being removed.
- Before the record, a tip or a period gets 422 `before_record`, even if it's already saved or its day
  is irregular. Outside the record, a day's JSON gets 404 `no_record`. Within it, a day without tips is 0.
- A station that was saved before there were first dates gets the day on which it was added, or the
  day of its first tip if that's earlier, even before 1900.

### Tips, periods and outages
- Two timestamps are the same if they name the same instant, to the microsecond. A leap second counts
  as the second after it.
- A tip, or the end of a period, may be at most 15 minutes ahead of the server's clock. Beyond that it
  gets 422 `future_tip` or `future_period`.
- A period runs from `from` until just before `to`, and a `date` stands for that observation day.
  Periods may repeat, overlap and come in any order, and a pair may span an irregular day. A late tip
  still counts, even in a day that's complete.
- Half a pair, a `to` that isn't after `from`, or a `date` with either gets 400. A period that leaves out
  one of its request's tips gets 422 `outside_period`. A null, or a form's empty field, counts as left out.
- An upload always needs its file. If it has several faults, it's refused for its `clock` first, then
  for how its period is written, then for its file, then for its period, and last for a tip.
- An upload ignores any `Idempotency-Key`. A post under a used key gets its first reply, or 409
  `key_reused` if it differs.
- An outage runs from `from` until just before a later `to`. Outages may overlap, and reach outside the
  record or into the future. They're listed by their start, each with the name of whoever marked it as
  `marked_by`, and any coordinator can withdraw one.

### Files
- A `clock` is exactly `local`, `Z`, or an offset like `-03:30`, up to 23:59 either way. Any other gets
  400, as does one in a post. It reads the times without offsets in its own upload's file, `from` and
  `to`, and not its `date`. It's taken on trust, so a file that's sent again with another gives other
  tips. A time that's refused only for want of an offset gets a message that mentions `clock`.
- A row's comma may be a decimal one if its timestamp has neither fraction nor offset, and its next
  cell starts with a run of digits that no point follows. A space or a sign before them rules that out.
  It can't be seen in a row that's cut off just after that comma.
- The headings `tips` and `count` ignore case, and they and their cells ignore surrounding spaces. An
  empty or absent count is refused, as are `1.0` and `01`. A row whose cells are all blank is skipped.
- A tip seems to be hidden in another column if the header has a date and time in it, if a quoted cell
  runs on into a line that has one, or if a row has both more columns and more of them than other
  rows. One can still be missed if its own row is cut off, or if the file's whole rows differ in
  length, or there are none.
- A torn timestamp that still looks whole is read as it stands if anything follows it, even a space or
  a closing quote. A file that has lost rows still has its period taken as reported.
- A file with several faults is refused for its first bad row, then for rows that have run together,
  and last for being cut off. Within a row, a stray quote comes first, then the timestamp, the comma
  and the count.

### Sheets
- A sheet has its stations in order of code, each with the days asked for that are in its record. Its
  name is like `kew-daily-2026-10-01-to-2026-10-31.csv`, with `network` for all the stations.
- If a request for a sheet names `text/html` in its `Accept`, and not with `q=0`, a refusal keeps its
  status but is a page with the reason and a link to the storm page. Someone who's signed out is sent
  to sign in. Other callers get a refusal as JSON, even for `*/*`.

### The storm page
- It shows millimetres, with the station that's had the most rain in its current day first. A figure
  whose day is irregular or outside the record is a dash. A chart has a bar for each wet hour, and is
  as tall as 10 mm, or as its wettest hour if that's more.
- "Reported to" is the latest end of a station's periods, or a dash if that isn't after the record's
  start. With a dash, or once it's over 30 minutes ago, the row says "silent". During an outage it says
  "out of order", and it may say both. A figure other than a dash gets a question mark if any of its
  time so far isn't covered. For that alone, a logger that isn't silent has reported up to now.
- An open page catches up with each tip, period and outage as it's saved. Within about a minute it
  catches up with a silence or an outage that begins or ends, and recovers or warns if it loses touch
  with the server.

### Accounts
- Every coordinator manages every station. The keys that a removed coordinator made work until they're
  revoked.
- An account's `role` is its rank. A coordinator's is 0, and a new admin's is one more than the highest
  that there is. Removing an admin of the same rank or higher gets 403. A removed admin's name can be
  given to a coordinator, who doesn't become an admin by it.

### Size limits
- A station's code is 1 to 40 lower-case letters, digits or hyphens, and doesn't start with a hyphen.
  Its bucket holds 1 to 1,000 tenths of a millimetre. Its name, and an outage's reason, have 1 to 200
  bytes.
- There can be 2,000 stations, each with 10 keys, 1,000 outages, 20,000 tips in a day and 10 million in
  all. A logger's request can have 20,000 tips and 2 MB.
- A station can have 20,000 separate stretches of reported time. Periods that meet or overlap are one
  stretch, so one that joins a stretch is never refused for this, and one that fills a gap makes room.
  One that would start a stretch too many gets 409 `too_many_stretches`, and its tips can be sent
  without it.
- A sheet can cover 10,000 station-days by the hour, or 250,000 by the day. A larger one is refused.
