import tzdata
import ./times { at, zone_named }

fn local(name: Str) -> LoggerClock { :local(zone_named(name)) }

fn some_clocks() -> List<LoggerClock?> {
  [none, LoggerClock.fixed(0s), LoggerClock.fixed(10h), local("Europe/London")]
}

test "an offset is Z, or a sign, hours and minutes up to 23:59" {
  expect parse_offset("Z") == 0s
  for hours in 0..100 {
    for minutes in 0..100 {
      digits = "{hours.zero_pad(2)}:{minutes.zero_pad(2)}"
      size = if hours <= 23 and minutes <= 59 { some(1h * hours + 1m * minutes) } else { none }
      expect parse_offset("+{digits}") == size
      expect parse_offset("-{digits}") == size.map(it => 0s - it)
    }
  }

  for text in [
    "", "z", "UTC", "10:00", " 10:00", "+10", "+1000", "+1:00", "+10:00 ", "+10:00:00", "+10.00",
    ".5+10", ".55+10", ".0000Z", "+-1:00", "−1:00", "+é:00",
  ] {
    expect parse_offset(text) is none
  }
}

test "a time without an offset is read by its clock, to the microsecond" {
  london = local("Europe/London")
  expect read("2026-07-10 08:59:59.9999999", london) == at("2026-07-10T07:59:59.999999Z")
  expect read("2026-12-10T09:00:00.25", london) == at("2026-12-10T09:00:00.250Z")
  expect read("2026-07-10 03:00:00", :fixed(-210m)) == at("2026-07-10T06:30:00Z")

  // Dublin's offset then had seconds, which no timestamp can write.
  expect read("1910-01-01 00:00:00.000001", local("Europe/Dublin"))
    == at("1910-01-01T00:25:21.000001Z")
}

test "a time with an offset means what it says, even where the clocks repeat or skip it" {
  for clock in some_clocks() {
    for text in [
      "2026-10-25T01:30:00+01:00",
      "2026-10-25 01:30:00Z",
      "2026-03-29T01:30:00.5z",
      "2026-07-10 09:00:00-05",
      "2026-07-10 09:00:00+0530",
      "2016-12-31T23:59:60Z",
    ] {
      expect read(text, clock) == at(text)
    }
  }
}

test "only the offset may be left out, and only with a clock" {
  expect read("2026-08-05 10:30:00", none) fails :no_offset
  for clock in some_clocks() {
    for text in [
      "",
      "2026-08-05",
      "2026-08-05 10:31",
      "05/08/2026 10:31:00",
      "20260805T103100",
      "2026-02-30 10:31:00",
      "2026-08-05 24:00:00",
      "2026-08-05 10:31:00.",
      "2026-08-05 10:31:00,5",
      "2026-08-05 10:31:00 PM",
      "2026-08-05 10:31:00 +01:00",
      "2026-08-05 10:31:00+01:",
      "2026-08-05 10:31:00+24:00",
      "2026-08-05 10:31:6é",
      "2026-08-05 10:31é0",
    ] {
      expect read(text, clock) fails :malformed
    }
  }
}

test "a leap second is read where it would be with its offset written out" {
  new_year = at("2017-01-01T00:00:00.5Z")
  expect read("2017-01-01 09:59:60.5", :fixed(10h)) == new_year
  expect read("2017-01-01 10:59:60.5", local("Australia/Hobart")) == new_year
  expect read("2016-12-31 23:59:60", :fixed(10h)) fails :malformed
  expect read("2016-12-31 23:59:60", none) fails :no_offset
}

type Micros = Int where -2_200_000_000_000_000 <= it <= 4_000_000_000_000_000

test "a fixed clock reads a time as if its offset were written out" (
  micros: Micros,
  minutes: time.Offset,
) {
  text = time.format(Moment.epoch() + 1us * micros).trim_suffix("Z")
  sign = if minutes < 0 { "-" } else { "+" }
  offset = "{sign}{(minutes.abs() / 60).zero_pad(2)}:{(minutes.abs() % 60).zero_pad(2)}"
  expect read(text, :fixed(parse_offset(offset) else panic("not an offset"))) == at(text + offset)
}

// What a logger writes at `moment` if its clock is `offset` ahead of UTC.
fn written(moment: Moment, offset: Duration) -> Text {
  time.format(moment + offset).trim_suffix("Z")
}

test "in every zone, just the times that a change from 2025 to 2027 repeats or skips are refused" {
  set_time_limit(120s)
  var checked = 0
  for name in tzdata.names() {
    (zone, clock) = (zone_named(name), local(name))
    var after = at("2025-01-01T00:00:00Z")
    while zone.next_change(after) is some(change) and change < at("2028-01-01T00:00:00Z") {
      after = change
      (was, now) = (1s * zone.offset_at(change - 1s).seconds, 1s * zone.offset_at(change).seconds)
      (low, high) = (min(was, now), max(was, now))
      expect read(written(change - 1us, low), clock) == change - 1us + (low - was)
      expect read(written(change, high), clock) == change + (high - now)
      if was == now { continue }
      for text in [written(change, low), written(change - 1us, high)] {
        if now < was {
          expect read(text, clock) fails :repeated
        } else {
          expect read(text, clock) fails :skipped
        }
      }

      checked += 1
    }
  }

  expect checked > 1_000
}

test "no text causes a panic" (start: Text, end: Text) {
  _ = parse_offset(start)
  for clock in some_clocks() {
    for text in [start, "{start}60{end}", "0000-01-01 00:00:60{end}", "9999-12-31 23:59:60{end}"] {
      _ = read(text, clock) catch _ {}
    }
  }
}
