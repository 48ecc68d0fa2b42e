// Saves the periods for which a station's logger has sent all its tips.
import error
import time { Date }
import ./days
import ./period { Period }
import ./state { State, Stretch }
import ./station { Station }
import ./tips

// One change may have to join or remove them all.
const max_stretches = 20_000

// The two ways in which a logger can give a period.
pub type Given = pair(Period) | day(Date)

// Returns the period that a logger means. Fails with 422 if it can't have reported that period, or
// if one of the tips that came with it is outside it.
pub fn checked(
  code: Str,
  station: Station,
  given: Given,
  moments: [Moment],
  now: Moment,
) -> Period {
  zone = station.zone()
  first_date = station.record_start()
  period = match given {
    :pair(pair) => pair
    :day(date) => {
      if date < first_date { fail before_record(first_date) }
      day = tips.regular_day(code, zone, date)
      Period { from: day.start, to: day.end }
    }
  }

  if period.to > now + tips.max_clock_lead {
    fail error.new(422, "the period ends in the future", code: "future_period")
  }

  if days.date_at(zone, period.from) is some(date) and date < first_date {
    fail before_record(first_date)
  }

  for moment in moments {
    if not period.has(moment) {
      fail error.new(422, "the tip at {moment} is outside the period", code: "outside_period")
    }
  }

  period
}

fn before_record(first_date: Date) -> error.Error {
  error.new(
    422,
    "the period starts before the station's first date, {days.spelled(first_date)}",
    code: "before_record",
  )
}

// Adds the period to the station's reported time, as one stretch with all those that it meets. Call
// it in a change, which saves nothing if it fails. Only tests pass `limit`.
pub fn record(edit state: State, code: Str, period: Period, limit: Int = max_stretches) {
  met = meeting(state, code, period)
  if met.is_empty() and state.stretches.count_under(code) >= limit {
    fail error.conflict(
      "the station would have over {limit} separate stretches of time, so fill in some gaps",
      code: "too_many_stretches",
    )
  }

  var from = period.from, to = period.to
  for stretch in met {
    state.stretches.remove((code, stretch.from))
    from = min(from, stretch.from)
    to = max(to, stretch.to)
  }

  state.stretches.put((code, from), Stretch { to })
}

// Returns the station's stretches that overlap the period, or meet it at either end.
pub fn meeting(state: State, code: Str, period: Period) -> List<Period> {
  // Stretches are apart, so only the last that starts before the period can reach it.
  earlier = state.stretches.all().under(code).before((code, period.from)).reversed().limit(1).keys()
  start = earlier.first()?.1 else period.from
  rows = state.stretches.all().from((code, start)).through((code, period.to)).to_list()
  rows
    .map(row => Period { from: row.0.1, to: row.1.to })
    .filter(stretch => period.from <= stretch.to)
}

// Returns the latest end of the station's periods, or none if that doesn't reach into its record.
pub fn reported_to(state: State, code: Str, station: Station) -> Moment? {
  last = try state.stretches.all().under(code).reversed().limit(1).values().first()
  date = try days.date_at(station.zone(), last.to - 1us)
  if date < station.record_start() { none } else { last.to }
}

pub fn remove_all(edit state: State, code: Str) {
  for key in state.stretches.all().under(code).keys() { state.stretches.remove(key) }
}
