import time
import ./times { at, zone_named }

fn london_day(date: Str) -> Day {
  days.ending_on(zone_named("Europe/London"), time.date(at("{date}T00:00:00Z")))
    else panic("no such day")
}

test "each tip adds a bucket to its own hour, and to the day" {
  day = london_day("2026-10-25")
  tips = [day.period.to - 1us, day.period.from, day.period.from + 1h, day.period.from + 1h - 1us]
  totals = add_up(day, tips, 2)
  expect totals.hours.map(total => total.tenths_mm) == [4, 2] + List.filled(22, 0) + [2]
  expect totals.whole == Total { period: day.period, tips: 4, tenths_mm: 8 }
}

test "a dry day still has all its hours" {
  totals = add_up(london_day("2026-03-29"), [], 5)
  expect totals.hours.map(total => total.tenths_mm) == List.filled(23, 0)
  expect totals.whole.tenths_mm == 0
}
