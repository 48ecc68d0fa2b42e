// Saves a station's tips, and reads them back as totals.
import error
import ./days { Day }
import ./state { State, Tip }
import ./station { Bucket }
import ./totals { DayTotals }

// With the smallest bucket this is 2,000 mm, and the wettest day on record had 1,825. It's also the
// limit for one request, so that any day's file fits.
pub const max_per_day = 20_000

const max_per_station = 10_000_000

// How far a logger's clock may be ahead of the server's.
const max_clock_lead = 15m

spec fn has_tip(state: State, code: Str, moment: Moment) -> Bool {
  state.tips.row((code, moment)) is not none
}

// Saves the tips that the station doesn't have yet, and returns how many those were. Call it in a
// change, which saves none of them if it fails.
pub fn record(edit state: State, code: Str, moments: [Moment], now: Moment) -> Int {
  // The station then has each of these tips, and no other tip has come or gone.
  claim if succeeds {
    every owner: Text, moment: Moment {
      has_tip(state, owner, moment)
        == (has_tip(old state, owner, moment) or (owner == code and moments.has(moment)))
    }
  }

  claim if succeeds {
    state.tips.count_in(:all) == (old state).tips.count_in(:all) + result
  }

  claim if succeeds {
    every moment in moments { state.has_day_for(code, moment) }
  }

  zone = state.station(code).zone()
  var touched = Set<Day>()
  for moment in moments {
    if moment > now + max_clock_lead {
      fail error.new(422, "the tip at {moment} is in the future", code: "future_tip")
    }

    day = days.containing(zone, moment) else fail error.new(
      422,
      "the tip at {moment} isn't in a day of 23, 24 or 25 hours",
      code: "irregular_day",
    )
    touched.add(day)
  }

  added = add_new(edit state, code, moments)
  for day in touched {
    if state.tips.all().from((code, day.start)).before((code, day.end)).count() > max_per_day {
      fail error.conflict(
        "the day from {day.start} would have over {max_per_day} tips",
        code: "too_many_tips",
      )
    }
  }

  if state.tips.count_under(code) > max_per_station {
    fail error.conflict("the station would have over {max_per_station} tips", code: "too_many_tips")
  }

  added
}

fn add_new(edit state: State, code: Str, moments: [Moment]) -> Int {
  var added = 0
  for moment in moments {
    if state.tips.has((code, moment)) { continue }
    state.tips.insert((code, moment), Tip {})
    added += 1
  }

  added
}

pub fn first(state: State, code: Str) -> Moment? {
  state.tips.all().under(code).limit(1).keys().first()?.1
}

pub fn last(state: State, code: Str) -> Moment? {
  state.tips.all().under(code).reversed().limit(1).keys().first()?.1
}

// Totals are worked out from the tips each time, so none can be stale.
pub fn totals_for(state: State, code: Str, bucket: Bucket, day: Day) -> DayTotals {
  totals.add_up(day, saved_in(state, code, day), bucket)
}

fn saved_in(state: State, code: Str, day: Day) -> List<Moment> {
  // It has all of the station's tips in that day, no others, and none twice.
  claim every moment: Moment {
    result.has(moment) == (has_tip(state, code, moment) and day.start <= moment < day.end)
  }

  claim every i in 1..result.size { result[i - 1] < result[i] }

  keys = state.tips.all().from((code, day.start)).before((code, day.end)).keys()
  keys.map(((_, moment)) => moment)
}
