// Saves a station's tips, and finds its first and its last. saved_totals.stet adds them up.
import error
import zone as zones { Zone }
import ./days { Day }
import ./period { Period }
import ./state { State, Tip }
import ./station { Station }

part proofs/tips

// With the smallest bucket this is 2,000 mm, and the wettest day on record had 1,825. It's also the
// limit for one request, so that any day's file fits.
pub const max_per_day = 20_000

const max_per_station = 10_000_000

// How far a logger's clock may be ahead of the server's.
pub const max_clock_lead = 15m

pub spec fn has_tip(state: State, code: Str, moment: Moment) -> Bool {
  state.tips.row((code, moment)) is not none
}

// How many of the saved tips are this station's, and in this period.
pub spec fn saved_count(state: State, code: Str, period: Period) -> Int {
  state.tips.entries().count(row => row.0.0 == code and period.from <= row.0.1 < period.to)
}

spec fn is_good(state: State, code: Str, moment: Moment, now: Moment) -> Bool {
  moment <= now + 15m and state.is_from_first_date(code, moment)
}

spec fn is_in_overfull_day(state: State, code: Str, moment: Moment) -> Bool {
  state.zone_of(code) is some(zone)
    and days.containing(zone, moment) is some(day)
    and saved_count(state, code, day.period) > 20_000
}

// Saves the tips that the station doesn't have yet, and returns how many those were. Call it in a
// change, which saves none of them if it fails. Only tests pass `max_in_all`.
pub fn save(
  edit state: State,
  code: Str,
  moments: [Moment],
  now: Moment,
  max_in_all: Int = max_per_station,
) -> Int {
  // The station then has each of these tips, and no other tip has come or gone.
  claim if succeeds {
    every owner: Text, moment: Moment {
      has_tip(state, owner, moment)
        == (has_tip(old state, owner, moment) or (owner == code and moments.has(moment)))
    }
  }

  // No tip moves the start of a record.
  claim identical(state.stations, (old state).stations)

  claim if succeeds {
    state.tips.count_in(:all) == (old state).tips.count_in(:all) + result
  }

  claim if succeeds {
    (every moment in moments { is_good(state, code, moment, now) })
      and state.tips.count_in(:under(code)) <= max_in_all
  }

  // Good tips are only refused if there's no room for them.
  claim if state.station_row(code) is not none
      and every moment in moments { is_good(state, code, moment, now) } {
    succeeds
      or state.tips.count_in(:under(code)) > max_in_all
      or any moment in moments { is_in_overfull_day(state, code, moment) }
  }

  found = state.station(code)
  touched = days_of(found, found.zone(), moments, now)
  added = add_new(edit state, code, moments)
  for day in touched {
    if count_on(state, code, day) > max_per_day {
      fail error.conflict(
        "the day from {day.period.from} would have over {max_per_day} tips",
        code: "too_many_tips",
      )
    }
  }

  if state.tips.count_under(code) > max_in_all {
    fail error.conflict("the station would have over {max_in_all} tips", code: "too_many_tips")
  }

  added
}

// Returns the days that these tips are in. Fails if one is in the future, is before the record or
// has no day.
fn days_of(station: Station, zone: Zone, moments: [Moment], now: Moment) -> Set<Day> {
  claim succeeds == every moment in moments {
    moment <= now + 15m
      and days.containing(zone, moment) is some(day)
      and station.first_date is some(first_date)
      and first_date <= day.date
  }

  claim if succeeds {
    every moment in moments { days.containing(zone, moment) returns _ }
  }

  claim if succeeds {
    every day in result {
      any moment in moments { days.containing(zone, moment) == day }
    }
  }

  var found = Set<Day>()
  for moment in moments {
    if moment > now + max_clock_lead {
      fail error.new(422, "the tip at {moment} is in the future", code: "future_tip")
    }

    if station.is_before_record(moment, zone) {
      fail error.new(
        422,
        "the tip at {moment} is before the station's first date, {days.spelled(station.record_start())}",
        code: "before_record",
      )
    }

    day = days.containing(zone, moment) else fail error.new(
      422,
      "the tip at {moment} isn't in a day of 23, 24 or 25 hours",
      code: "irregular_day",
    )
    found.add(day)
  }

  found
}

fn count_on(state: State, code: Str, day: Day) -> Int {
  claim result <= saved_count(state, code, day.period)

  walk = state.tips.all().from((code, day.period.from)).before((code, day.period.to))
  proof keys_are_counted(state, code, day, walk.rows_left().keys())
  walk.count()
}

fn add_new(edit state: State, code: Str, moments: [Moment]) -> Int {
  var added = 0
  for moment in moments {
    if state.tips.has((code, moment)) { continue }
    state.tips.insert((code, moment), Tip {})
    added += 1
  }

  added
}

pub fn first(state: State, code: Str) -> Moment? {
  claim if result is some(tip) { has_tip(state, code, tip) }
  claim every other: Moment {
    if has_tip(state, code, other) { result is some(tip) and tip <= other }
  }

  state.tips.all().under(code).limit(1).keys().first()?.1
}

// Returns none if the station has no tips, or its first date has been moved past them all.
pub fn last(state: State, code: Str, station: Station, zone: Zone) -> Moment? {
  (_, tip) = try state.tips.all().under(code).reversed().limit(1).keys().first()
  if station.is_before_record(tip, zone) { none } else { tip }
}
