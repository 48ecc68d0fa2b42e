// Which of a station's time is covered, and so whether a total is all the rain that fell.
import json { Json }
import ./outages
import ./period { Period }
import ./period_set { PeriodSet }
import ./reported_time
import ./state { State }
import ./totals { Total }

pub type Status = complete | partial | missing
pub Status is Json

// How far the total of an hour or a day can be relied on.
pub data Quality { status: Status, complete_hours: Int }

pub spec fn is_covered(state: State, code: Str, moment: Moment) -> Bool {
  state.is_reported(code, moment) and not state.is_faulty(code, moment)
}

spec fn is_complete(state: State, code: Str, from: Moment, to: Moment, now: Moment) -> Bool {
  to <= now and every moment: Moment {
    if from <= moment < to { is_covered(state, code, moment) }
  }
}

spec fn is_uncovered(state: State, code: Str, period: Period) -> Bool {
  every moment: Moment {
    if period.from <= moment < period.to { not is_covered(state, code, moment) }
  }
}

// How many of the first `hours` hours from `start` are complete.
spec fn complete_count(state: State, code: Str, start: Moment, hours: Int, now: Moment) -> Int {
  claim 0 <= result <= max(hours, 0)

  if hours <= 0 { return 0 }
  is_last_complete = is_complete(state, code, start + 1h * (hours - 1), start + 1h * hours, now)
  complete_count(state, code, start, hours - 1, now) + if is_last_complete { 1 } else { 0 }
}

spec fn is_right(state: State, code: Str, total: Total, quality: Quality, now: Moment) -> Bool {
  Period { from, to } = total.period
  (quality.status == :complete) == is_complete(state, code, from, to, now)
    and (quality.status == :missing)
      == (total.tips == 0 and is_uncovered(state, code, total.period))
    and quality.complete_hours == complete_count(state, code, from, (to - from) / 1h, now)
}

// A day is complete exactly when all its hours are.
pub proof fn complete_by_the_hour(state: State, code: Str, start: Moment, hours: Int, now: Moment) {
  require 1 <= hours <= 25
  claim is_complete(state, code, start, start + 1h * hours, now)
    == (complete_count(state, code, start, hours, now) == hours)

  if hours > 1 { complete_by_the_hour(state, code, start, hours - 1, now) }
}

// A station's reported and faulty time, as far as it's been loaded.
pub data Coverage { reported: PeriodSet, faulty: PeriodSet }

pub spec fn Coverage.has(self, moment: Moment) -> Bool {
  @reported.has(moment) and not @faulty.has(moment)
}

spec fn Coverage.is_loaded(self, state: State, code: Str, period: Period) -> Bool {
  every moment: Moment {
    if period.from <= moment < period.to { @has(moment) == is_covered(state, code, moment) }
  }
}

pub fn load(state: State, code: Str, window: Period) -> Coverage {
  claim if state.has_stretches_apart() {
    every moment: Moment {
      if window.has(moment) {
        result.reported.has(moment) == state.is_reported(code, moment)
          and result.faulty.has(moment) == state.is_faulty(code, moment)
      }
    }
  }

  Coverage {
    reported: PeriodSet.within(window, reported_time.meeting(state, code, window)),
    faulty: PeriodSet.within(window, outages.periods_of(state, code)),
  }
}

pub fn Coverage.has_all(self, period: Period) -> Bool {
  claim result == every moment: Moment {
    if period.has(moment) { @has(moment) }
  }

  @reported.has_all(period) and not @faulty.has_any(period)
}

fn Coverage.has_any(self, period: Period) -> Bool {
  claim result == any moment: Moment { period.has(moment) and @has(moment) }

  @reported.overlapping(period).any(piece => {
    piece.overlap(period) is some(both) and not @faulty.has_all(both)
  })
}

fn Coverage.is_complete(self, period: Period, now: Moment) -> Bool {
  period.to <= now and @has_all(period)
}

// `state` and `code` are only for the claim.
fn Coverage.quality_of(self, state: State, code: Str, total: Total, now: Moment) -> Quality {
  claim if @is_loaded(state, code, total.period) { is_right(state, code, total, result, now) }

  period = total.period
  hours = period.whole_hours()
  proof count_of_uniform_hours(state, code, period, hours, now)
  if @is_complete(period, now) { return Quality { status: :complete, complete_hours: hours } }
  if not @has_any(period) {
    return Quality { status: if total.tips == 0 { :missing } else { :partial }, complete_hours: 0 }
  }

  var complete_hours = 0
  for hour in 0..hours {
    invariant if @is_loaded(state, code, period) {
      complete_hours == complete_count(state, code, period.from, hour, now)
    }

    from = period.from + 1h * hour
    if @is_complete(Period { from, to: from + 1h }, now) { complete_hours += 1 }
  }

  Quality { status: :partial, complete_hours }
}

// If all of a period is complete, or none of it is covered, so it is with each of its hours.
proof fn count_of_uniform_hours(state: State, code: Str, period: Period, hours: Int, now: Moment) {
  require 0 <= hours <= (period.to - period.from) / 1h
  claim if is_complete(state, code, period.from, period.to, now) {
    complete_count(state, code, period.from, hours, now) == hours
  }

  claim if is_uncovered(state, code, period) {
    complete_count(state, code, period.from, hours, now) == 0
  }

  if hours > 0 {
    count_of_uniform_hours(state, code, period, hours - 1, now)
    prove if is_uncovered(state, code, period) {
      not is_covered(state, code, period.from + 1h * (hours - 1))
    }
  }
}

// Returns the quality of each of a station's totals. They're passed together so that a long sheet
// reads the station's periods and outages only once.
pub fn qualities(state: State, code: Str, totals: [Total], now: Moment) -> List<Quality> {
  claim result.size == totals.size
  claim if state.has_stretches_apart() {
    every i, total in totals { is_right(state, code, total, result[i], now) }
  }

  from = totals.map(total => total.period.from).min() else return []
  to = totals.map(total => total.period.to).max() else return []
  coverage = load(state, code, Period { from, to })
  totals.map(total => coverage.quality_of(state, code, total, now))
}
