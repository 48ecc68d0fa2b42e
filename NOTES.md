# Notes

## Rules that must always hold
1. Every tip falls in exactly one clock hour and one observation day, and a tip exactly at 9:00
   opens the new day.
2. An observation day runs from 9 a.m. local time to 9 a.m. the next day, carries the date on which
   it ends, and lasts 23, 24 or 25 hours.
3. A day's total equals the sum of its hours.
4. A total is a whole number of tenths of a millimetre: the tip count times the bucket size.
5. A tip is never counted twice, however often and by whichever route it's sent.
6. A tip that was acknowledged is never lost.
7. Only a station's own logger adds its tips, and only coordinators see the totals.
8. No sheet, reply or page gives a total for a day outside its station's record.
9. No logger can change where a record starts.
10. Moving a first date loses no tip, and changes no total of a day that's in the record both before
    and after.
11. A first date can't be moved before 1900.
12. An hour or a day is complete only if its own station's logger reported all of it and no outage
    touches it. A day is complete exactly when all its hours are.
13. A request's tips and period are saved together or not at all, even in a crash, and survive once
    acknowledged.
14. No period or outage changes a total.
15. A time that has its own offset means what it says, whatever `clock` is.
16. Without `clock`, no time that lacks an offset is ever accepted.
17. If a good file is cut off at any byte, it's refused, or gives only tips that the whole file gives.
18. An upload is never answered as done unless its tips and period are saved.
19. No admin can remove themselves or a later admin.

## Other rules
- An upload's `clock` says how to read the times that have no offset, in its file and in its `from` and
  `to`. It's exactly `local`, `Z`, or an offset like `+10:00` or `-03:30`, up to 23:59 either way. An
  empty one counts as left out, and any other gets 400. It's for that upload alone, it doesn't change
  what a `date` means, and a post can't have one.
- A time that's refused only for want of an offset or a `clock` gets a message that mentions `clock`.
- With `local`, a time that the station's clocks show twice or skip needs its own offset. Without one
  it gets 400, naming its line (`bad_file`) or its field.
- A `clock` is taken on trust. A file that's sent again with another one gives other instants, which
  are other tips.
- Two timestamps are the same if they name the same instant, to the microsecond.
- A station's record runs from its first date to its day under way. The first date is from 1900-01-01
  to the day under way, and is the day under way unless a coordinator gives one.
- A coordinator can move a first date either way, within those bounds. Tips that are left outside the
  record stay saved, so their station can't be removed. They show nowhere, not even as its last tip,
  until the date is moved back.
- A station that was saved before there were first dates gets the day on which it was added, or the
  day of its first tip if that's earlier, even before 1900. Once moved, it can't go back that far.
- A tip in a day before the first date gets 422 `before_record`, even if it's already saved or its
  day is irregular. A tip may be at most 15 minutes ahead of the server's clock.
- One bad tip or row refuses its whole request or file, and the error names it. It's always safe to
  send either again.
- A file needs no fixed columns. It's refused if a tip seems to be hidden in another column: if its
  header has a date and time in it, if a quoted cell runs on into a line that has one, or if a row has
  both more columns and more of them than other rows. A hidden tip can still be missed if its own row
  is cut off, or if the file's whole rows differ in length, or there are none.
- A torn timestamp that still looks whole is read as it stands, if anything follows it, even a space or
  a closing quote. That's likelier with a `clock`, where one that has lost its offset or some of its
  fraction looks whole.
- A cell that starts with a space or a sign is never taken for a fraction after a decimal comma.
- A row whose cells are all blank is skipped, even under a `tips` or a `count` heading. Any other row's
  count has to be written as `1`, so `1.0` and `01` are refused.
- An hour lasts 60 minutes and starts on the station's own clock's hour. One that the clocks repeat is
  two rows, told apart by their offsets. Where they change partway through an hour, as on the Chatham
  Islands, that hour runs on through the change.
- A day is irregular if it can't last 23, 24 or 25 hours, as on Lord Howe Island, whose clocks move by
  30 minutes, or in Samoa in 2011. So is one in which the clocks skip or repeat its 9 a.m., or change
  twice. A tip on such a day is refused, as are its JSON and an export that has it, and the storm page
  shows a dash. A zone that will have one in the coming year is refused for a new station.
- Days follow the zone rules of the build. A rebuild that corrects a zone's past can move saved tips
  to another day, or make their day irregular.
- A logger's period says "these are all my tips from `from` until just before `to`", and a `date`
  stands for that observation day's start and end. Periods may repeat, overlap and come in any order.
  A late tip still counts, and so does one without a period.
- Half a pair, a `to` that isn't after `from`, or a `date` with either gets 400. A null, or a form's
  empty field, counts as left out. With a period, a post needs no `tips`, but an upload needs its file.
- A period gets 422 if it ends over 15 minutes ahead (`future_period`), starts before the record
  (`before_record`), leaves out one of its request's tips (`outside_period`), or is an irregular `date`
  (`irregular_day`). A pair may span an irregular day. A period's refusal comes before a tip's.
- A coordinator's outage runs from `from` until just before a later `to`, and has a reason of 1 to 200
  bytes. Outages may overlap, and reach outside the record or into the future. Tips in one still count.
  Each has the name of whoever marked it, and any coordinator can withdraw it.
- A moment is covered if it's in one of its station's periods and none of its outages, whichever came
  first. An hour or a day is `complete` if it has ended and is all covered, `missing` if none of it is
  covered and it has no tips, and otherwise `partial`. `complete_hours` counts its complete hours.
- Periods and outages stay when a first date moves, and go when their station is removed. A station
  that was saved before there were any starts with none.
- Within a record, a day without tips is 0, and only its status says whether it was dry. Outside it, a
  day's JSON gets 404 `no_record`, and the storm page has a dash for a day or an hour.
- An export has the days asked for that are in each station's record, wherever its first tip is. A
  late tip changes a day that has already ended.
- If a request for an export names `text/html` in its `Accept`, and not with `q=0`, a refusal keeps
  its status but is a page with the reason and a link to the storm page. Someone who's signed out is
  sent to sign in. Others get JSON, even for `*/*`, and a sheet is CSV for everyone.
- The storm page shows millimetres, with the station that's had the most rain in its current day first.
- Its "Reported to" is the latest end of a station's periods, or a dash if that isn't after the
  record's start. With a dash, or once it's over 30 minutes ago, the row says "silent". During an
  outage it says "out of order", and it may say both.
- On that page alone, a logger that isn't silent is taken to have reported from that end up to now. A
  figure gets a question mark if any of its time before now isn't covered. A dash gets none.
- An open page catches up with periods and outages as with tips. It catches up within a minute with a
  silence, or with an outage that begins or ends.
- If the storm page loses touch with the server, it catches up or warns within about a minute.
- Every coordinator manages every station. The keys that a removed coordinator made work until they're
  revoked, and a station's list of keys says who made each.
- An account's `role` is its rank. A coordinator's is 0, and a new admin's is one more than the highest
  that there is. Admins from before there were ranks all have 1, so they can't remove each other.
  README.md's steps are the way out.
- A removed admin's name can be given to a coordinator, who doesn't become an admin by it.
- A station's bucket size and zone stay fixed, so a new gauge is a new station. A saved tip stays,
  even a false one.
- A station's code is 1 to 40 lower-case letters, digits or hyphens, and doesn't start with a hyphen.
  Its name has up to 200 bytes, and its bucket holds 1 to 1,000 tenths of a millimetre.
- There can be 2,000 stations, each with 10 keys, 20,000 tips in a day and 10 million in all.
- A station can have 1,000 outages, and 20,000 separate stretches of reported time. Periods that meet
  or overlap are one stretch, so one that joins a stretch is never refused for this. One that would
  start a stretch too many gets 409 `too_many_stretches`, and its tips can be sent without it. A
  period that fills a gap makes room again.
- A logger's request can have 20,000 tips and 2 MB.
- An export can cover 10,000 station-days by the hour, or 250,000 by the day. A larger one is refused.
