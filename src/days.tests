import tzdata
import ./times { at, zone_named }

// The date and the length of the day that has this moment, and which of its hours has it.
fn place(zone_name: Str, timestamp: Str) -> Text {
  day = containing(zone_named(zone_name), at(timestamp)) else return "no day"
  "{day.date} hour {day.hour_of(at(timestamp))} of {day.hour_count}"
}

test "a tip exactly at 9:00 opens the new day, which carries the date on which it ends" {
  expect place("Europe/London", "2026-07-01T08:59:59.999999+01:00") == "2026-07-01 hour 23 of 24"
  expect place("Europe/London", "2026-07-01T09:00:00+01:00") == "2026-07-02 hour 0 of 24"
  expect place("Europe/London", "2026-07-02T00:00:00+01:00") == "2026-07-02 hour 15 of 24"
  expect place("Pacific/Kiritimati", "2026-12-31T09:00:00+14:00") == "2027-01-01 hour 0 of 24"
  expect place("Pacific/Pago_Pago", "2024-02-28T09:00:00-11:00") == "2024-02-29 hour 0 of 24"
  expect place("UTC", "1969-12-31T23:59:59.5Z") == "1970-01-01 hour 14 of 24"
}

test "a day lasts 23 hours when the clocks go forward" {
  expect place("Europe/London", "2026-03-29T00:59:59Z") == "2026-03-29 hour 15 of 23"
  expect place("Europe/London", "2026-03-29T02:00:00+01:00") == "2026-03-29 hour 16 of 23"
  expect place("Europe/London", "2026-03-29T08:59:59+01:00") == "2026-03-29 hour 22 of 23"
  expect place("Europe/London", "2026-03-29T09:00:00+01:00") == "2026-03-30 hour 0 of 24"
}

test "a day lasts 25 hours when the clocks go back, and the repeated hour is two hours" {
  expect place("Australia/Adelaide", "2026-04-05T02:30:00+10:30") == "2026-04-05 hour 17 of 25"
  expect place("Australia/Adelaide", "2026-04-05T02:30:00+09:30") == "2026-04-05 hour 18 of 25"
  expect place("Australia/Adelaide", "2026-04-05T08:59:59+09:30") == "2026-04-05 hour 24 of 25"
}

test "hours are the local clock's, and not UTC's" {
  expect place("Asia/Kathmandu", "2026-07-01T09:59:59+05:45") == "2026-07-02 hour 0 of 24"
  expect place("Asia/Kathmandu", "2026-07-01T10:00:00+05:45") == "2026-07-02 hour 1 of 24"
}

test "there's no day where it wouldn't last 23, 24 or 25 hours" {
  expect place("Australia/Lord_Howe", "2026-04-04T12:00:00+11:00") == "no day"
  expect place("Antarctica/Troll", "2026-03-28T12:00:00Z") == "no day"
  expect place("Pacific/Apia", "2011-12-29T12:00:00-10:00") == "no day"
  expect place("Pacific/Apia", "2011-12-31T09:00:00+14:00") == "2012-01-01 hour 0 of 24"
  expect place("UTC", "0000-01-01T00:00:00Z") == "no day"
  expect place("UTC", "9999-12-31T23:59:59Z") == "no day"
}

test "only Lord Howe Island and Troll have irregular days in 2027" {
  now = at("2027-01-01T00:00:00Z")
  irregular = tzdata.names().filter(name => not has_regular_year(zone_named(name), now))
  expect irregular == ["Antarctica/Troll", "Australia/LHI", "Australia/Lord_Howe"]
}

// Checks each hour of a day against the wall clock, which `ending_on` never reads.
fn check_day(zone: Zone, day: Day) {
  expect zone.format("%F %T", day.period.to) == "{day.date} 09:00:00"
  expect zone.format("%F %T", day.period.from) == "{day.date.plus_days(-1) else day.date} 09:00:00"
  for hour in 0..day.hour_count {
    expect zone.format("%M:%S", day.hour_start(hour)) == "00:00"
    for moment in [day.hour_start(hour), day.hour_start(hour + 1) - 1us] {
      expect containing(zone, moment) == day and day.hour_of(moment) == hour
    }
  }
}

test "in every zone, the days around each change of the clocks from 2020 to 2030 fit the clock" {
  set_time_limit(120s)
  var checked = 0
  for name in tzdata.names() {
    zone = zone_named(name)
    var after = at("2020-01-01T00:00:00Z")
    while zone.next_change(after) is some(change) and change < at("2031-01-01T00:00:00Z") {
      shift = zone.offset_at(change).seconds - zone.offset_at(change - 1s).seconds
      if shift.abs() is 0 | 3_600 {
        for moment in [change - 24h, change, change + 24h] {
          check_day(zone, containing(zone, moment) else panic("{name} has no day at {moment}"))
          checked += 1
        }

        expect containing(zone, change)?.hour_count == 24 - shift / 3_600
      } else {
        expect containing(zone, change) is none
      }

      after = change
    }
  }

  expect checked > 10_000
}

test "there's no day where the clocks show another date partway through it" {
  utc = zones.Offset { seconds: 0, name: "UTC" }
  day_ahead = zones.Offset { seconds: 86_400, name: "+24" }
  zone = Zone.from_changes(utc, [
    (at("2026-07-01T12:00:00Z"), day_ahead),
    (at("2026-07-01T13:00:00Z"), utc),
  ])

  expect ending_on(zone, time.date(at("2026-07-02T00:00:00Z"))) is none
  expect containing(zone, at("2026-07-02T09:00:00Z"))?.hour_count == 24
}

// From 2100 on, every zone just repeats its yearly rule.
test "no real zone changes its clocks twice in 25 hours" {
  set_time_limit(120s)
  last = at("2110-01-01T00:00:00Z")
  for name in tzdata.names() {
    zone = zone_named(name)
    var previous = at("0001-01-01T00:00:00Z")
    while zone.next_change(previous) is some(change) and change < last {
      expect change - previous > 25h
      previous = change
    }
  }
}
