// How a station stands at one moment, for the storm page alone. Its rule is looser than the one for
// a status in coverage.stet, since a logger that isn't silent is taken to be up to date.
import ./coverage { Coverage }
import ./period { Period }
import ./reported_time
import ./state { State }
import ./station { Station }
import ./totals { Total }

pub type Standing {
  pub readonly reported_to: Moment?,
  pub readonly is_silent: Bool,
  pub readonly is_out_of_order: Bool,
  covered: Coverage,
  now: Moment,
}

const max_silence = 30m

// The page goes back to the start of the day before, and two days last 50 hours at most.
const page_reach = 50h

pub fn Standing.of(state: State, code: Str, station: Station, now: Moment) -> Standing {
  claim result.now == now
  claim if state.has_stretches_apart() { result.is_out_of_order == state.is_faulty(code, now) }

  claim result.is_silent == not (result.reported_to is some(end) and now <= end + 30m)
  claim if state.has_stretches_apart() and result.reported_to is some(end) {
    reported_time.is_latest_end(state, code, end)
  }

  // Only a logger that isn't silent is trusted beyond its periods, and never during an outage.
  claim if state.has_stretches_apart() {
    every moment: Moment {
      if now - 50h <= moment < now {
        result.covered.has(moment)
          == (coverage.is_covered(state, code, moment)
            or (not result.is_silent
              and result.reported_to is some(end)
              and end <= moment
              and not state.is_faulty(code, moment)))
      }
    }
  }

  instant = Period { from: now, to: now + 1us }
  var covered = coverage.load(state, code, Period { from: now - page_reach, to: instant.to })
  reported_to = reported_time.latest_end(state, code, station)
  var is_silent = true
  if reported_to is some(end) and now - end <= max_silence {
    is_silent = false

    // Otherwise the hour under way would always be in doubt, between one report and the next.
    if end < now { covered.reported.add(Period { from: end, to: now }) }
  }

  is_out_of_order = covered.faulty.has_any(instant)
  Standing { reported_to, is_silent, is_out_of_order, covered, now }
}

// Whether any of the total's time so far isn't covered.
pub fn Standing.doubts(self, total: Total) -> Bool {
  require @now - page_reach <= total.period.from
  claim result == any moment: Moment {
    total.period.from <= moment < min(total.period.to, @now) and not @covered.has(moment)
  }

  (from, to) = (total.period.from, min(total.period.to, @now))
  from < to and not @covered.has_all(Period { from, to })
}
