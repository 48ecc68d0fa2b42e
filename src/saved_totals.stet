// Reads a station's saved tips back as the totals of a day and its hours.
import ./days { Day }
import ./period { Period }
import ./state { State }
import ./station { Bucket }
import ./tips
import ./totals { DayTotals, Total }

part proofs/saved_totals

// Whether `total` has just the station's saved tips in its period, and its own bucket for each.
pub spec fn is_saved_rain(state: State, code: Str, total: Total) -> Bool {
  state.station_row(code) is some(found)
    and total.tips == tips.saved_count(state, code, total.period)
    and total.tenths_mm == total.tips * found.bucket
}

// Whether `rain` is the station's own observation day, with the right totals for it and its hours.
pub spec fn is_saved_day(state: State, code: Str, rain: DayTotals) -> Bool {
  state.day_of(code, rain.day.date) == rain.day
    and rain.whole.period == rain.day.period
    and is_saved_rain(state, code, rain.whole)
    and rain.hours.size == rain.day.hour_count
    and rain.hours.sum(total => total.tenths_mm) == rain.whole.tenths_mm
    and every hour, total in rain.hours {
      total.period.from == rain.day.period.from + 1h * hour
        and total.period.to == rain.day.period.from + 1h * (hour + 1)
        and is_saved_rain(state, code, total)
    }
}

// Totals are worked out from the tips each time, so none can be stale. The caller passes the bucket
// and the day, so that a sheet looks up its station only once.
pub fn totals_for(state: State, code: Str, bucket: Bucket, day: Day, now: Moment) -> DayTotals {
  proved require state.station_row(code)?.bucket == bucket and state.day_of(code, day.date) == day

  // Every total comes from here, and one for a day outside the record would say that it was dry.
  proved require state.has_in_record(code, day.date, now)
  claim result.day == day and is_saved_day(state, code, result)

  moments = saved_in(state, code, day)
  rain = totals.add_up(day, moments, bucket)
  proof counts_agree(state, code, day, moments, day.period)
  prove every total in rain.hours { is_saved_rain(state, code, total) } by {
    counts_agree(state, code, day, moments, total.period)
  }

  rain
}

fn saved_in(state: State, code: Str, day: Day) -> List<Moment> {
  // It has all of the station's tips in that day, no others, and none twice.
  claim every moment: Moment {
    result.has(moment)
      == (tips.has_tip(state, code, moment) and day.period.from <= moment < day.period.to)
  }

  claim every i in 1..result.size { result[i - 1] < result[i] }

  keys = state.tips.all().from((code, day.period.from)).before((code, day.period.to)).keys()
  keys.map(((_, moment)) => moment)
}
