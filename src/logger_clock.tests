import sim
import tasks
import tzdata
import server/scenarios { wait }
import ./network {
  add_station, clock_field, counts, day_ending, file_of, log_in, pair, post_period, post_tips,
  refusal_in, set_clock, set_up_station, tenths_on, upload_by, upload_files, whole_day, with_server,
}
import ./times { at, zone_named }

fn local(name: Str) -> LoggerClock { :local(zone_named(name)) }

fn some_clocks() -> List<LoggerClock?> {
  [none, LoggerClock.fixed(0s), LoggerClock.fixed(10h), local("Europe/London")]
}

test "an offset is Z, or a sign, hours and minutes up to 23:59" {
  expect parse_offset("Z") == 0s
  for hours in 0..100 {
    for minutes in 0..100 {
      digits = "{hours.zero_pad(2)}:{minutes.zero_pad(2)}"
      size = if hours <= 23 and minutes <= 59 { some(1h * hours + 1m * minutes) } else { none }
      expect parse_offset("+{digits}") == size
      expect parse_offset("-{digits}") == size.map(it => 0s - it)
    }
  }

  for text in [
    "", "z", "UTC", "10:00", " 10:00", "+10", "+1000", "+1:00", "+10:00 ", "+10:00:00", "+10.00",
    ".5+10", ".55+10", ".0000Z", "+-1:00", "−1:00", "+é:00",
  ] {
    expect parse_offset(text) is none
  }
}

test "a time without an offset is read by its clock, to the microsecond" {
  london = local("Europe/London")
  expect read("2026-07-10 08:59:59.9999999", london) == at("2026-07-10T07:59:59.999999Z")
  expect read("2026-12-10T09:00:00.25", london) == at("2026-12-10T09:00:00.250Z")
  expect read("2026-07-10 03:00:00", :fixed(-210m)) == at("2026-07-10T06:30:00Z")

  // Dublin's offset then had seconds, which no timestamp can write.
  expect read("1910-01-01 00:00:00.000001", local("Europe/Dublin"))
    == at("1910-01-01T00:25:21.000001Z")
}

test "a time with an offset means what it says, even where the clocks repeat or skip it" {
  for clock in some_clocks() {
    for text in [
      "2026-10-25T01:30:00+01:00",
      "2026-10-25 01:30:00Z",
      "2026-03-29T01:30:00.5z",
      "2026-07-10 09:00:00-05",
      "2026-07-10 09:00:00+0530",
      "2016-12-31T23:59:60Z",
    ] {
      expect read(text, clock) == at(text)
    }
  }
}

test "only the offset may be left out, and only with a clock" {
  expect read("2026-08-05 10:30:00", none) fails :no_offset
  for clock in some_clocks() {
    for text in [
      "",
      "2026-08-05",
      "2026-08-05 10:31",
      "05/08/2026 10:31:00",
      "20260805T103100",
      "2026-02-30 10:31:00",
      "2026-08-05 24:00:00",
      "2026-08-05 10:31:00.",
      "2026-08-05 10:31:00,5",
      "2026-08-05 10:31:00 PM",
      "2026-08-05 10:31:00 +01:00",
      "2026-08-05 10:31:00+01:",
      "2026-08-05 10:31:00+24:00",
      "2026-08-05 10:31:6é",
      "2026-08-05 10:31é0",
    ] {
      expect read(text, clock) fails :malformed
    }
  }
}

test "a leap second is read where it would be with its offset written out" {
  new_year = at("2017-01-01T00:00:00.5Z")
  expect read("2017-01-01 09:59:60.5", :fixed(10h)) == new_year
  expect read("2017-01-01 10:59:60.5", local("Australia/Hobart")) == new_year
  expect read("2016-12-31 23:59:60", :fixed(10h)) fails :malformed
  expect read("2016-12-31 23:59:60", none) fails :no_offset
}

type Micros = Int where -2_200_000_000_000_000 <= it <= 4_000_000_000_000_000

test "a fixed clock reads a time as if its offset were written out" (
  micros: Micros,
  minutes: time.Offset,
) {
  text = time.format(Moment.epoch() + 1us * micros).trim_suffix("Z")
  sign = if minutes < 0 { "-" } else { "+" }
  offset = "{sign}{(minutes.abs() / 60).zero_pad(2)}:{(minutes.abs() % 60).zero_pad(2)}"
  expect read(text, :fixed(parse_offset(offset) else panic("not an offset"))) == at(text + offset)
}

// What a logger writes at `moment` if its clock is `offset` ahead of UTC.
fn written(moment: Moment, offset: Duration) -> Text {
  time.format(moment + offset).trim_suffix("Z")
}

test "in every zone, just the times that a change from 2025 to 2027 repeats or skips are refused" {
  set_time_limit(120s)
  var checked = 0
  for name in tzdata.names() {
    (zone, clock) = (zone_named(name), local(name))
    var after = at("2025-01-01T00:00:00Z")
    while zone.next_change(after) is some(change) and change < at("2028-01-01T00:00:00Z") {
      after = change
      (was, now) = (1s * zone.offset_at(change - 1s).seconds, 1s * zone.offset_at(change).seconds)
      (low, high) = (min(was, now), max(was, now))
      expect read(written(change - 1us, low), clock) == change - 1us + (low - was)
      expect read(written(change, high), clock) == change + (high - now)
      if was == now { continue }
      for text in [written(change, low), written(change - 1us, high)] {
        if now < was {
          expect read(text, clock) fails :repeated
        } else {
          expect read(text, clock) fails :skipped
        }
      }

      checked += 1
    }
  }

  expect checked > 1_000
}

test "no text causes a panic" (start: Text, end: Text) {
  _ = parse_offset(start)
  for clock in some_clocks() {
    for text in [start, "{start}60{end}", "0000-01-01 00:00:60{end}", "9999-12-31 23:59:60{end}"] {
      _ = read(text, clock) catch _ {}
    }
  }
}

// The rest send uploads to the server, with a `clock` in their forms.

test "a local clock follows summer time, and a time's own offset beats any clock" with scenarios {
  with_server(() => {
    admin = log_in("admin")
    kew = set_up_station(admin, "kew", "Europe/London", 2, "2026-07-01")
    rows: List<Text> = ["2026-07-10 08:59:59", "2026-07-10T09:00:00", "2026-12-10 09:00:00.25"]
    expect counts(upload_by(kew, "local", file_of(rows))) == (3, 0)
    for date in ["2026-07-10", "2026-07-11", "2026-12-11"] {
      expect day_ending(admin, "kew", date) == "24,1,2,true,partial,0"
    }

    same: List<Text> = ["2026-07-10T07:59:59Z", "2026-07-10T08:00:00Z", "2026-12-10T09:00:00.250Z"]
    expect counts(post_tips(kew, same)) == (0, 3)

    mixed = "2026-07-10T09:00:00+01:00\n2026-07-10 03:00:00\n"
    expect counts(upload_by(kew, "-05:00", mixed)) == (0, 2)
  })
}

test "a fixed clock stays on its offset through the station's summer time" with scenarios {
  with_server(() => {
    admin = log_in("admin")
    hobart = set_up_station(admin, "hobart", "Australia/Hobart", 5, "2026-07-01")
    expect counts(upload_by(hobart, "+10:00", "2026-12-10 07:59:59\n2026-12-10 08:00:00\n"))
      == (2, 0)
    for date in ["2026-12-10", "2026-12-11"] {
      expect day_ending(admin, "hobart", date) == "24,1,5,true,partial,0"
    }

    expect counts(upload_by(hobart, "Z", "2026-12-09 22:00:00\n")) == (0, 1)
  })
}

test "a file that's sent again with another clock gives other tips" with scenarios {
  with_server(() => {
    set_clock("2027-01-07T09:30:00Z")
    admin = log_in("admin")
    kew = set_up_station(admin, "kew", "Europe/London", 2, "2026-06-01")
    for clock in ["Z", "local"] {
      expect counts(upload_by(kew, clock, "2026-07-20 08:30:00\n")) == (1, 0)
    }

    for date in ["2026-07-20", "2026-07-21"] {
      expect day_ending(admin, "kew", date) == "24,1,2,true,partial,0"
    }
  })
}

test "a clock reads an upload's period too" with scenarios {
  with_server(() => {
    admin = log_in("admin")
    kew = set_up_station(admin, "kew", "Europe/London", 2, "2026-07-01")
    period = pair("2026-08-01 09:00:00", "2026-08-02 09:00:00")
    expect counts(upload_by(kew, "local", "2026-08-01 10:30:00\n", period)) == (1, 0)
    expect day_ending(admin, "kew", "2026-08-02") == "24,1,2,true,complete,24"
    stray = upload_by(kew, "local", "2026-08-03 09:00:00\n", whole_day("2026-08-03"))
    expect refusal_in(stray) == "422 outside_period"
  })
}

test "a time that's read by a clock still has to be in the record" with scenarios {
  with_server(() => {
    set_clock("2027-01-07T09:30:00Z")
    admin = log_in("admin")
    kew = set_up_station(admin, "kew", "Europe/London", 2, "2026-07-01")
    expect refusal_in(upload_by(kew, "local", "2026-06-30 08:59:59\n")) == "422 before_record"
    expect refusal_in(upload_by(kew, "local", "2027-01-07 09:46:00\n")) == "422 future_tip"
    expect counts(upload_by(kew, "local", "2026-06-30 09:00:00\n")) == (1, 0)
    expect day_ending(admin, "kew", "2026-07-01") == "24,1,2,true,partial,0"
  })
}

test "a missing clock, a bad clock or a bad time refuses the upload" with scenarios {
  with_server(() => {
    admin = log_in("admin")
    kew = set_up_station(admin, "kew", "Europe/London", 2, "2026-07-01")
    row = "2026-08-05 10:30:00"
    for reply in [upload_files(kew, [file_of([row])]), upload_by(kew, "", file_of([row]))] {
      expect refusal_in(reply) == "400 bad_file at line 1"
      expect reply.text_at("message").contains("clock")
    }

    for clock in ["BST", "Europe/London", "10:00", "+24:00"] {
      reply = upload_by(kew, clock, "2026-08-05T10:30:00+01:00\n")
      expect refusal_in(reply) == "400 bad_request for clock"
    }

    for bad in ["2026-08-05 10:31", "2026-08-05", "05/08/2026 10:31:00"] {
      reply = upload_by(kew, "local", file_of([row, bad]))
      expect refusal_in(reply) == "400 bad_file at line 2"
    }

    expect post_tips(kew, [row]).status() == 400
    expect day_ending(admin, "kew", "2026-08-06") == "24,0,0,true,missing,0"
  })
}

test "a local time that the clocks repeat or skip refuses its upload, until it has an offset"
    with scenarios {
  (unclear, reason, date, ending) = each(
    ("2026-10-25 01:30:00", "show this time twice", "2026-10-25", "25,3,6,true,complete,25"),
    ("2026-03-29 01:30:00", "skip this time", "2026-03-29", "23,3,6,true,complete,23"),
  )

  with_server(() => {
    admin = log_in("admin")
    logger = set_up_station(admin, "kew", "Europe/London")
    (early, late) = ("{date} 00:59:59.999999", "{date} 02:00:00")
    by_row = upload_by(logger, "local", "{early}\n{unclear}\n{late}\n", whole_day(date))
    expect refusal_in(by_row) == "400 bad_file at line 2" and by_row.contains(reason)
    for (field, period) in [("from", pair(unclear, late)), ("to", pair(early, unclear))] {
      by_field = upload_by(logger, "local", "", period)
      expect by_field.status() == 400 and by_field.text_at("field") == field
      expect by_field.contains(reason)
    }

    expect day_ending(admin, "kew", date).ends_with(",0,0,true,missing,0")
    _ = upload_by(logger, "local", "{early}\n{unclear}Z\n{late}\n", whole_day(date))
    expect day_ending(admin, "kew", date) == ending
  })
}

test "a clock is given once, is for its own upload alone, and doesn't move a date" with scenarios {
  with_server(() => {
    admin = log_in("admin")
    logger = set_up_station(admin, "kew")
    (row, clock) = ("2027-02-01 04:00:00", clock_field("-05:00"))
    expect upload_files(logger, ["{row}\n"], clock + clock).text_at("field") == "clock"
    expect upload_by(logger, "Local", "{row}\n").text_at("field") == "clock"
    expect upload_files(logger, ["{row}\n"], clock + whole_day("2027-02-02")).int_at("added") == 1
    expect day_ending(admin, "kew", "2027-02-02") == "24,1,2,true,complete,24"
    expect upload_files(logger, ["{row}\n"]).status() == 400
    expect post_period(logger, clock, ["{row}Z"]).status() == 400
  })
}

test "a refusal suggests a clock only if one would help" with scenarios {
  with_server(() => {
    logger = set_up_station(log_in("admin"), "kew")
    (from, to) = ("2027-02-01 12:00:00", "2027-02-01 13:00:00")
    for (field, period) in [("from", pair(from, "{to}Z")), ("to", pair("{from}Z", to))] {
      refusal = upload_files(logger, [""], period)
      expect refusal.status() == 400 and refusal.text_at("field") == field
      expect refusal.text_at("message").contains("clock")
    }

    for refusal in [
      upload_files(logger, ["2027-02-01 12:00"]),
      upload_files(logger, [""], pair("noon", "{to}Z")),
      post_tips(logger, [from]),
    ] {
      expect refusal.status() == 400 and not refusal.text_at("message").contains("clock")
    }
  })
}

test "a clock can't take a time from the ends of the calendar into a record" with scenarios {
  with_server(() => {
    logger = set_up_station(log_in("admin"), "kew", "Europe/London")
    (first, noon, last) = ("0000-01-01 00:00:00", "2027-02-01 12:00:00", "9999-12-31 23:59:59")
    for clock in ["local", "+23:59", "-23:59"] {
      expect upload_by(logger, clock, "{first}\n").text_at("error") == "before_record"
      expect upload_by(logger, clock, "{last}\n").text_at("error") == "future_tip"
      expect upload_by(logger, clock, "", pair(first, noon)).text_at("error") == "before_record"
      expect upload_by(logger, clock, "", pair(noon, last)).text_at("error") == "future_period"
    }
  })
}

test "a local file is refused if its station is replaced while it's arriving" with scenarios {
  // The library checks the key again after a long wait, but a short one reaches the handler.
  delay = each(100ms, 10s)
  with_server(() => {
    admin = log_in("admin")
    logger = set_up_station(admin, "kew", "Europe/London").with_slow_body(delay)
    sim.set_max_delay(1ms)  // A coordinator who's resumed later could come after the whole upload.
    statuses = simulate(only: [], () => tasks.map_index(2, task => {
      if task == 0 {
        return upload_by(logger, "local", "2027-02-01 20:00:00\n").status()
      }

      wait(delay / 2)
      expect admin.delete("/stations/kew").status() == 204
      add_station(admin, "kew", "America/New_York").status()
    }))

    expect statuses == [401, 201] and tenths_on(admin, "kew", "2027-02-02") == 0
  })
}
