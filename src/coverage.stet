// Which of a station's time is covered, and so whether a total is all the rain that fell.
import json { Json }
import ./outages
import ./period { Period, Stretches }
import ./periods
import ./state { State }
import ./station { Station }
import ./totals { Total }

pub type Status = complete | partial | missing
pub Status is Json

// How far the total of an hour or a day can be relied on.
pub data Quality { status: Status, complete_hours: Int }

// A moment is covered if it's reported and not faulty.
data Coverage { reported: Stretches, faulty: Stretches }

// What's returned is only right for the time in `window`.
fn load(state: State, code: Str, window: Period) -> Coverage {
  var reported = Stretches(), faulty = Stretches()
  for stretch in periods.meeting(state, code, window) { reported.add(stretch) }
  for outage in outages.periods_of(state, code) {
    if outage.overlap(window) is not none { faulty.add(outage) }
  }

  Coverage { reported, faulty }
}

fn Coverage.has_all(self, period: Period) -> Bool {
  @reported.has_all(period) and not @faulty.has_any(period)
}

fn Coverage.has_any(self, period: Period) -> Bool {
  @reported.overlapping(period).any(stretch => {
    stretch.overlap(period) is some(both) and not @faulty.has_all(both)
  })
}

fn Coverage.is_complete(self, period: Period, now: Moment) -> Bool {
  period.to <= now and @has_all(period)
}

fn Coverage.quality_of(self, total: Total, now: Moment) -> Quality {
  period = Period { from: total.start, to: total.end }
  hours = (total.end - total.start) / 1h
  if @is_complete(period, now) { return Quality { status: :complete, complete_hours: hours } }
  if not @has_any(period) {
    return Quality { status: if total.tips == 0 { :missing } else { :partial }, complete_hours: 0 }
  }

  var complete_hours = 0
  for hour in 0..hours {
    from = total.start + 1h * hour
    if @is_complete(Period { from, to: from + 1h }, now) { complete_hours += 1 }
  }

  Quality { status: :partial, complete_hours }
}

// Returns the quality of each of a station's totals. They're passed together so that a long sheet
// reads the station's periods and outages only once.
pub fn qualities(state: State, code: Str, totals: [Total], now: Moment) -> List<Quality> {
  from = totals.map(total => total.start).min() else return []
  to = totals.map(total => total.end).max() else return []
  coverage = load(state, code, Period { from, to })
  totals.map(total => coverage.quality_of(total, now))
}

// How a station stands at one moment, for the storm page alone.
pub type Standing {
  pub readonly reported_to: Moment?,
  pub readonly is_silent: Bool,
  pub readonly is_out_of_order: Bool,
  coverage: Coverage,
  now: Moment,
}

const max_silence = 30m

// The page goes back to the start of the day before, and two days last 50 hours at most.
const page_reach = 50h

pub fn standing_of(state: State, code: Str, station: Station, now: Moment) -> Standing {
  instant = Period { from: now, to: now + 1us }
  var coverage = load(state, code, Period { from: now - page_reach, to: instant.to })
  reported_to = periods.reported_to(state, code, station)
  var is_silent = true
  if reported_to is some(end) and now - end <= max_silence {
    is_silent = false

    // Otherwise the hour under way would always be in doubt, between one report and the next.
    if end < now { coverage.reported.add(Period { from: end, to: now }) }
  }

  is_out_of_order = coverage.faulty.has_any(instant)
  Standing { reported_to, is_silent, is_out_of_order, coverage, now }
}

// Whether any of the total's time so far isn't covered.
pub fn Standing.doubts(self, total: Total) -> Bool {
  require @now - page_reach <= total.start

  to = min(total.end, @now)
  total.start < to and not @coverage.has_all(Period { from: total.start, to })
}
