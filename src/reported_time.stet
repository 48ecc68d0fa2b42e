// A station's reported time, which is all the periods for which its logger has sent every tip. It's
// saved as stretches, each of which is some periods that meet or overlap.
import error
import time { Date }
import ./days
import ./period { Period }
import ./state { State, Stretch }
import ./station { Station }
import ./tips

part proofs/reported_time

// One change may have to join or remove them all.
const max_stretches = 20_000

// The two ways in which a logger can give a period.
pub type Given = pair(Period) | day(Date)

// Returns the period that a logger means. Fails with 422 if it can't have reported that period, or
// if one of the tips that came with it is outside it.
pub fn checked_period(
  code: Str,
  station: Station,
  given: Given,
  moments: [Moment],
  now: Moment,
) -> Period {
  // A logger is only believed about time that it could have seen, and never beyond what it said.
  claim if succeeds {
    result.to <= now + 15m
      and (if days.date_at(station.zone(), result.from) is some(date) {
        station.record_start() <= date
      })
      and (every moment in moments { result.from <= moment < result.to })
      and match given {
        :pair(pair) => result == pair
        :day(date) => days.ending_on(station.zone(), date) is some(day) and result == day.period
      }
  }

  zone = station.zone()
  first_date = station.record_start()
  period = match given {
    :pair(pair) => pair
    :day(date) => {
      if date < first_date { fail before_record(first_date) }
      days.regular_day(code, zone, date).period
    }
  }

  if period.to > now + tips.max_clock_lead {
    fail error.new(422, "the period ends in the future", code: "future_period")
  }

  if station.is_before_record(period.from, zone) { fail before_record(first_date) }

  for moment in moments {
    if not period.has(moment) {
      fail error.new(422, "the tip at {moment} is outside the period", code: "outside_period")
    }
  }

  period
}

fn before_record(first_date: Date) -> error.Error {
  error.new(
    422,
    "the period starts before the station's first date, {days.spelled(first_date)}",
    code: "before_record",
  )
}

// Adds the period to the station's reported time, as one stretch with all those that it meets. Call
// it in a change, which saves nothing if it fails. Only tests pass `limit`.
pub fn save(edit state: State, code: Str, period: Period, limit: Int = max_stretches) {
  // Just this period is added, at just this station, and nothing that was reported is lost.
  claim if succeeds and (old state).has_stretches_apart() {
    every owner: Text, moment: Moment {
      state.is_reported(owner, moment)
        == ((old state).is_reported(owner, moment) or (owner == code and period.has(moment)))
    }
  }

  claim if (old state).has_stretches_apart() { state.has_stretches_apart() }

  // Totals come from the tips and the stations alone, so no period changes one.
  claim identical(state, State { ..old state, stretches: state.stretches })

  // A period that carries on from reported time is never refused, and nor is any under the limit.
  claim if (old state).has_stretches_apart() and (old state).is_reported(code, period.from - 1us) {
    succeeds
  }

  claim if (old state).stretches.count_in(:under(code)) < limit { succeeds }

  met = meeting(state, code, period)
  if met.is_empty() and state.stretches.count_under(code) >= limit {
    fail error.conflict(
      "the station would have over {limit} separate stretches of time, so fill in some gaps",
      code: "too_many_stretches",
    )
  }

  joined = hull(period, met)
  remove_each(edit state, code, met)
  state.stretches.put((code, joined.from), Stretch { to: joined.to })
}

// Returns the shortest period that has all of these.
fn hull(period: Period, met: [Period]) -> Period {
  claim is_hull(result, period, met)

  var joined = period
  for stretch in met {
    joined = Period { from: min(joined.from, stretch.from), to: max(joined.to, stretch.to) }
  }

  joined
}

fn remove_each(edit state: State, code: Str, met: [Period]) {
  claim identical(state, State { ..old state, stretches: state.stretches })
  claim every owner: Text, from: Moment {
    state.stretches.row((owner, from)) == row_without(old state, code, met, owner, from)
  }

  for stretch in met { state.stretches.remove((code, stretch.from)) }
}

// Returns the station's stretches that overlap the period, or meet it at either end.
pub fn meeting(state: State, code: Str, period: Period) -> List<Period> {
  claim are_met(state, code, period, result)

  // Stretches are apart, so only the last that starts before the period can reach it.
  start = last_start_before(state, code, period.from) else period.from
  starting_in(state, code, start, period.to).filter(stretch => period.from <= stretch.to)
}

fn last_start_before(state: State, code: Str, moment: Moment) -> Moment? {
  claim if result is some(start) {
    start < moment and state.stretches.row((code, start)) is not none
  }

  claim every from: Moment {
    if from < moment and state.stretches.row((code, from)) is not none {
      result is some(start) and from <= start
    }
  }

  state.stretches.all().under(code).before((code, moment)).reversed().limit(1).keys().first()?.1
}

fn starting_in(state: State, code: Str, first: Moment, last: Moment) -> List<Period> {
  claim every stretch in result {
    state.stretches.row((code, stretch.from))?.to == stretch.to and stretch.from <= last
  }

  claim every from: Moment {
    if first <= from <= last and state.stretches.row((code, from)) is not none {
      any stretch in result { stretch.from == from }
    }
  }

  rows = state.stretches.all().from((code, first)).through((code, last)).to_list()
  prove every row in rows { row.0.0 == code and first <= row.0.1 <= last }
  prove every row in rows { state.stretches.row((code, row.0.1)) == row.1 }
  rows.map(row => Period { from: row.0.1, to: row.1.to })
}

pub spec fn is_latest_end(state: State, code: Str, end: Moment) -> Bool {
  state.is_reported(code, end - 1us) and every moment: Moment {
    if state.is_reported(code, moment) { moment < end }
  }
}

// Returns the latest end of the station's periods, or none if that doesn't reach into its record.
pub fn latest_end(state: State, code: Str, station: Station) -> Moment? {
  claim if state.has_stretches_apart() and result is some(end) { is_latest_end(state, code, end) }

  last = try state.stretches.get((code, try last_start(state, code)))
  if station.is_before_record(last.to - 1us, station.zone()) { none } else { last.to }
}

fn last_start(state: State, code: Str) -> Moment? {
  claim if result is some(start) { state.stretches.row((code, start)) is not none }
  claim every from: Moment {
    if state.stretches.row((code, from)) is not none { result is some(start) and from <= start }
  }

  state.stretches.all().under(code).reversed().limit(1).keys().first()?.1
}

pub fn remove_all(edit state: State, code: Str) {
  claim identical(state, State { ..old state, stretches: state.stretches })
  claim every owner: Text, from: Moment {
    state.stretches.row((owner, from))
      == if owner == code { none } else { (old state).stretches.row((owner, from)) }
  }

  _ = state.stretches.remove_range(:under(code))
}
