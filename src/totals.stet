// Adds up tips into the totals of an observation day and of its hours.
import ./days { Day }
import ./period { Period }
import ./station { Bucket }

// The rain in an observation day, or in one of its hours.
pub data Total { period: Period, tips: Int, tenths_mm: Int }

pub data DayTotals { day: Day, whole: Total, hours: List<Total> }

// Whether `total` has just the tips in its own period, and a bucket of rain for each.
pub spec fn is_right(total: Total, tips: [Moment], bucket: Int) -> Bool {
  total.tips == tips.count(tip => total.period.from <= tip < total.period.to)
    and total.tenths_mm == total.tips * bucket
}

// `tips` are the day's, in any order.
pub fn add_up(day: Day, tips: [Moment], bucket: Bucket) -> DayTotals {
  require tips.all(tip => day.has(tip))
  claim result.day == day and result.whole.period == day.period
  claim result.hours.size == day.hour_count
  claim every hour, total in result.hours {
    total.period.from == day.period.from + 1h * hour
      and total.period.to == day.period.from + 1h * (hour + 1)
  }

  claim is_right(result.whole, tips, bucket)
  claim every total in result.hours { is_right(total, tips, bucket) }

  // No rain goes missing between the hours and the day, and none is added.
  claim result.hours.sum(total => total.tenths_mm) == result.whole.tenths_mm

  var hours = List.filled_by(day.hour_count, hour => {
    period = Period { from: day.hour_start(hour), to: day.hour_start(hour + 1) }
    Total { period, tips: 0, tenths_mm: 0 }
  })

  for tip in tips {
    edit total = hours[day.hour_of(tip)]
    total.tips += 1
    total.tenths_mm += bucket
  }

  whole = Total { period: day.period, tips: tips.size, tenths_mm: tips.size * bucket }
  DayTotals { day, whole, hours }
}
