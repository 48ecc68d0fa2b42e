// Sets the date on which a station's record starts.
import error
import time { Date }
import ./days
import ./saved_totals
import ./state { State }
import ./station { Station }
import ./tips
import ./totals { DayTotals }

const earliest = Date { year: 1900, month: 1, day: 1 }

spec fn is_allowed(station: Station, date: Date, now: Moment) -> Bool {
  date.year >= 1900 and station.today(now) returns _ and date <= station.today(now)
}

// Returns the station with its record starting on `date`. Fails with 400 if that's too early, or
// after its day under way.
pub fn starting_on(station: Station, date: Date, now: Moment) -> Station {
  claim succeeds == is_allowed(station, date, now)
  claim if succeeds { result == Station { ..station, first_date: date } }

  today = station.today(now)
  if not earliest <= date <= today {
    refusal = error.bad_request("must be from {days.spelled(earliest)} to {days.spelled(today)}")
    fail error.with_field(refusal, "first_date")
  }

  Station { ..station, first_date: date }
}

// Returns the station as it now is. Its tips stay, even those that are left outside its record.
pub fn move(edit state: State, code: Str, date: Date, now: Moment) -> Station {
  claim succeeds == ((old state).station_row(code) is some(was) and is_allowed(was, date, now))
  claim if succeeds {
    state.station_row(code) == result and result.first_date == date
  }

  claim state.stations.differs_only_at((old state).stations, code)

  // No tip is lost, and the right totals for each day and hour are what they were.
  claim identical(state.tips, (old state).tips)
  claim every owner: Text, rain: DayTotals {
    saved_totals.is_saved_day(state, owner, rain)
      == saved_totals.is_saved_day(old state, owner, rain)
  }

  moved = starting_on(state.station(code), date, now)
  state.stations.put(code, moved)
  moved
}

// Whether any station was saved before there were first dates, and hasn't been given one.
pub fn are_missing(state: State) -> Bool {
  state.stations.all().values().any(station => station.first_date is none)
}

// Starts each such station's record where its exports used to start.
pub fn fill_in(edit state: State) {
  for code in state.stations.all().keys() {
    found = state.station(code)
    if found.first_date is not none { continue }
    date = days.date_at(found.zone(), began(state, code, found))
      else panic("the clock is before the year 10000")
    state.stations.put(code, Station { ..found, first_date: date })
  }
}

// When the station was added or first tipped, whichever is earlier.
fn began(state: State, code: Str, station: Station) -> Moment {
  claim result <= station.added_at
  claim result == station.added_at or tips.has_tip(state, code, result)
  claim every tip: Moment {
    if tips.has_tip(state, code, tip) { result <= tip }
  }

  min(station.added_at, tips.first(state, code) else station.added_at)
}
