// Observation days and their hours. Nothing else in the program knows when one begins.
import error
import time { Date, TimeOfDay }
import zone as zones { LocalTime, Zone }
import ./period { Period }

const nine_am = TimeOfDay { hour: 9, minute: 0, second: 0, ms: 0 }

pub type HourCount = Int where 23 <= it <= 25

// An observation day. `date` is the one on which it ends.
pub type Day {
  pub readonly date: Date,
  pub readonly period: Period,
  pub readonly hour_count: HourCount,
}
  claim @period.to - @period.from == 1h * @hour_count

pub fn Day.has(self, moment: Moment) -> Bool { @period.has(moment) }

// When an hour begins, where the one at 9 a.m. is 0. Hours are counted in elapsed time, so one that
// the clocks repeat is two hours, and one that they skip is none.
pub fn Day.hour_start(self, hour: Int) -> Moment { @period.from + 1h * hour }

// Returns the hour that `moment` falls in.
pub fn Day.hour_of(self, moment: Moment) -> Int {
  require @has(moment)
  claim 0 <= result < @hour_count

  // It's in that hour, and in no other.
  claim every hour in 0..@hour_count {
    (@period.from + 1h * hour <= moment < @period.from + 1h * (hour + 1)) == (hour == result)
  }

  (moment - @period.from) / 1h
}

// Whether the zone's clocks show exactly 9:00:00 on `date` at `moment`.
spec fn is_nine_am(zone: Zone, moment: Moment, date: Date) -> Bool {
  zone.shows(moment, LocalTime { date, time: TimeOfDay { hour: 9, minute: 0, second: 0, ms: 0 } })
}

// The same, and they show it at no other moment.
spec fn is_only_nine_am(zone: Zone, moment: Moment, date: Date) -> Bool {
  every other: Moment { is_nine_am(zone, other, date) == (other == moment) }
}

// Whether the clocks are left alone from `from` to `to`, except perhaps at `change`.
spec fn changes_only_at(zone: Zone, from: Moment, to: Moment, change: Moment) -> Bool {
  every moment: Moment {
    if from <= moment <= to {
      zone.offset_at(moment) == zone.offset_at(if moment < change { from } else { to })
    }
  }
}

// The zone library promises nothing about the first and last years that it supports.
pub spec fn is_in_proved_years(date: Date) -> Bool { 1 < date.year < 9999 }

// Returns none if the clocks skip 9 a.m. on that date, or show it twice.
fn nine_am_on(zone: Zone, date: Date) -> Moment? {
  :unique(moment) = zone.to_moment(LocalTime { date, time: nine_am }) else return none
  moment
}

// Clocks that changed twice could show another date in between, and then two days would overlap.
fn changes_twice(zone: Zone, from: Moment, to: Moment) -> Bool {
  first = zone.next_change(from) else return false
  first < to and zone.next_change(first) is some(second) and second <= to
}

// Returns the observation day that carries `date`. Returns none if a change of the clocks keeps it
// from lasting 23, 24 or 25 hours, if they change twice in it, or if it would begin before the
// year 0.
pub fn ending_on(zone: Zone, date: Date) -> Day? {
  claim if result is some(day) { day.date == date }
  claim if result is some(day) and is_in_proved_years(date) {
    date.plus_days(-1) is some(eve)
      and is_nine_am(zone, day.period.from, eve)
      and is_nine_am(zone, day.period.to, date)
  }

  from = try nine_am_on(zone, try date.plus_days(-1))
  to = try nine_am_on(zone, date)
  hour_count = try HourCount.of((to - from) / 1h)
  if to - from != 1h * hour_count or changes_twice(zone, from, to) { return none }
  Day { date, period: Period { from, to }, hour_count }
}

// The same for a request about the station with this code. Fails with 422 if there's no such day.
pub fn regular_day(code: Str, zone: Zone, date: Date) -> Day {
  ending_on(zone, date) else {
    refusal = error.new(422, "doesn't last 23, 24 or 25 hours", code: "irregular_day")
    fail error.with_sentence(
      error.with_field(refusal, "{code}/days/{date}"),
      `The day {date} at {station} doesn't last 23, 24 or 25 hours, so choose dates that leave it out.`,
      [("date", "{date}"), ("station", code)],
    )
  }
}

// A regular day is never refused.
pub proof fn regular_day_exists(
  zone: Zone,
  eve: Date,
  date: Date,
  from: Moment,
  to: Moment,
  change: Moment,
) {
  require is_in_proved_years(date), date.plus_days(-1) == eve
  require is_only_nine_am(zone, from, eve), is_only_nine_am(zone, to, date)
  require to - from == 23h or to - from == 24h or to - from == 25h
  require changes_only_at(zone, from, to, change)
  claim ending_on(zone, date) is some(day) and day.period.from == from and day.period.to == to
}

// No tip can fall between one day and the next, or in both. One at exactly 9:00 is in the later.
pub proof fn days_meet(zone: Zone, date: Date) {
  claim if ending_on(zone, date) is some(day)
      and date.plus_days(-1) is some(eve)
      and ending_on(zone, eve) is some(earlier) {
    earlier.period.to == day.period.from
      and day.has(day.period.from)
      and not earlier.has(day.period.from)
  }
}

// No tip is in two days, however far apart their dates are.
pub proof fn days_never_overlap(zone: Zone, a: Date, b: Date, moment: Moment) {
  require is_in_proved_years(a), is_in_proved_years(b)
  claim if ending_on(zone, a) is some(one)
      and ending_on(zone, b) is some(other)
      and one.has(moment)
      and other.has(moment) {
    a == b
  }

  day_is_found(zone, a, moment)
  day_is_found(zone, b, moment)
}

// Returns the date of the observation day in which `moment` falls, or none after the year 9999.
pub fn date_at(zone: Zone, moment: Moment) -> Date? {
  local = zone.to_local(moment)
  if local.time.hour < nine_am.hour { local.date } else { local.date.plus_days(1) }
}

// Returns the observation day in which `moment` falls, or none if `ending_on` has no such day.
pub fn containing(zone: Zone, moment: Moment) -> Day? {
  claim if result is some(day) {
    day.period.from <= moment < day.period.to and ending_on(zone, day.date) == day
  }

  day = try ending_on(zone, try date_at(zone, moment))
  if day.has(moment) { day } else { none }
}

// If any day has a moment, that's the day that is found for it.
pub proof fn day_is_found(zone: Zone, date: Date, moment: Moment) {
  require is_in_proved_years(date)
  claim if ending_on(zone, date) is some(day) and day.period.from <= moment < day.period.to {
    date_at(zone, moment) == date and containing(zone, moment) == day
  }

  if ending_on(zone, date) is some(day) and day.has(moment) and date.plus_days(-1) is some(eve) {
    clock_stays_in_day(zone, eve, date, day.period.from, day.period.to, moment)
    date_follows_clock(zone, date, moment)
  }
}

spec fn wall_micros(zone: Zone, moment: Moment) -> Int {
  moment.micros() + 1_000_000 * zone.offset_at(moment).seconds
}

// Whether the clocks show a time from 9:00 on the day before `date` until just before 9:00 on it.
spec fn shows_day(zone: Zone, moment: Moment, date: Date) -> Bool {
  0 < date.at(nine_am).micros() - wall_micros(zone, moment) <= 86_400_000_000
}

proof fn clock_stays_in_day(
  zone: Zone,
  eve: Date,
  date: Date,
  from: Moment,
  to: Moment,
  moment: Moment,
) {
  require time.epoch_day(date) == time.epoch_day(eve) + 1
  require is_only_nine_am(zone, from, eve), is_only_nine_am(zone, to, date)
  require from <= moment < to, not changes_twice(zone, from, to)
  claim shows_day(zone, moment, date)

  // Clocks that ran past either 9 a.m. would have to show it a second time.
  if zone.next_change(from) is some(change) and change <= moment {
    if to - moment > 24h { prove is_nine_am(zone, to - 24h, eve) }
  } else {
    if moment - from >= 24h { prove is_nine_am(zone, from + 24h, date) }
  }
}

proof fn date_follows_clock(zone: Zone, date: Date, moment: Moment) {
  require is_in_proved_years(date), shows_day(zone, moment, date)
  claim date_at(zone, moment) == date
}

// Whether every day of the year from `now` lasts 23, 24 or 25 hours.
pub fn has_regular_year(zone: Zone, now: Moment) -> Bool {
  today = date_at(zone, now) else return false
  last = today.plus_days(366) else return false
  today.through(last).all(date => ending_on(zone, date) is not none)
}

// A date for an error's message, which can hold numbers but no text or Date.
pub fn spelled(date: Date) -> error.Sentence {
  Date { year, month, day } = date
  "{year}-{month / 10}{month % 10}-{day / 10}{day % 10}"
}
