// Observation days and their hours. Nothing else in the program knows when one begins.
import time { Date, TimeOfDay }
import zone as zones { LocalTime, Zone }

const nine_am = TimeOfDay { hour: 9, minute: 0, second: 0, ms: 0 }

pub type HourCount = Int where 23 <= it <= 25

// An observation day, which includes `start` and not `end`. `date` is the one on which it ends.
pub type Day {
  pub readonly date: Date,
  pub readonly start: Moment,
  pub readonly end: Moment,
  pub readonly hour_count: HourCount,
}
  claim @end - @start == 1h * @hour_count

pub fn Day.has(self, moment: Moment) -> Bool { @start <= moment < @end }

// When an hour begins, where the one at 9 a.m. is 0. Hours are counted in elapsed time, so one that
// the clocks repeat is two hours, and one that they skip is none.
pub fn Day.hour_start(self, hour: Int) -> Moment { @start + 1h * hour }

// Returns the hour that `moment` falls in.
pub fn Day.hour_of(self, moment: Moment) -> Int {
  require @has(moment)
  claim 0 <= result < @hour_count

  // It's in that hour, and in no other.
  claim every hour in 0..@hour_count {
    (@start + 1h * hour <= moment < @start + 1h * (hour + 1)) == (hour == result)
  }

  (moment - @start) / 1h
}

// Whether the zone's clocks show exactly 9:00:00 on `date` at `moment`.
spec fn is_nine_am(zone: Zone, moment: Moment, date: Date) -> Bool {
  zone.shows(moment, LocalTime { date, time: TimeOfDay { hour: 9, minute: 0, second: 0, ms: 0 } })
}

// Returns none if the clocks skip 9 a.m. on that date, or show it twice.
fn nine_am_on(zone: Zone, date: Date) -> Moment? {
  :unique(moment) = zone.to_moment(LocalTime { date, time: nine_am }) else return none
  moment
}

// Returns the observation day that carries `date`. Returns none if a change of the clocks keeps it
// from lasting 23, 24 or 25 hours, or if it would begin before the year 0.
pub fn ending_on(zone: Zone, date: Date) -> Day? {
  claim if result is some(day) { day.date == date }
  claim if result is some(day) and 1 < date.year < 9999 {
    date.plus_days(-1) is some(eve)
      and is_nine_am(zone, day.start, eve)
      and is_nine_am(zone, day.end, date)
  }

  start = try nine_am_on(zone, try date.plus_days(-1))
  end = try nine_am_on(zone, date)
  hour_count = try HourCount.of((end - start) / 1h)
  if end - start != 1h * hour_count { return none }
  Day { date, start, end, hour_count }
}

// No tip can fall between one day and the next, or in both. One at exactly 9:00 is in the later.
pub proof fn days_meet(zone: Zone, date: Date) {
  claim if ending_on(zone, date) is some(day)
      and date.plus_days(-1) is some(eve)
      and ending_on(zone, eve) is some(earlier) {
    earlier.end == day.start and day.has(day.start) and not earlier.has(day.start)
  }
}

// Returns the date of the observation day in which `moment` falls, or none after the year 9999.
pub fn date_at(zone: Zone, moment: Moment) -> Date? {
  local = zone.to_local(moment)
  if local.time.hour < nine_am.hour { local.date } else { local.date.plus_days(1) }
}

// Returns the observation day in which `moment` falls, or none if `ending_on` has no such day.
pub fn containing(zone: Zone, moment: Moment) -> Day? {
  claim if result is some(day) {
    day.start <= moment < day.end and ending_on(zone, day.date) == day
  }

  day = try ending_on(zone, try date_at(zone, moment))
  if day.has(moment) { day } else { none }
}

// Whether every day of the year from `now` lasts 23, 24 or 25 hours.
pub fn has_regular_year(zone: Zone, now: Moment) -> Bool {
  today = date_at(zone, now) else return false
  last = today.plus_days(366) else return false
  today.through(last).all(date => ending_on(zone, date) is not none)
}
