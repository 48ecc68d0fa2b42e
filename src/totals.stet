// Adds up tips into the totals of an observation day and of its hours.
import ./days { Day }
import ./station { Bucket }

// The rain from `start` until just before `end`.
pub data Total { start: Moment, end: Moment, tips: Int, tenths_mm: Int }

pub data DayTotals { day: Day, whole: Total, hours: List<Total> }

// Whether `total` has just the tips in its own period, and a bucket of rain for each.
pub spec fn is_right(total: Total, tips: [Moment], bucket: Int) -> Bool {
  total.tips == tips.count(tip => total.start <= tip < total.end)
    and total.tenths_mm == total.tips * bucket
}

// `tips` are the day's, in any order.
pub fn add_up(day: Day, tips: [Moment], bucket: Bucket) -> DayTotals {
  require tips.all(tip => day.has(tip))
  claim result.day == day and result.whole.start == day.start and result.whole.end == day.end
  claim result.hours.size == day.hour_count
  claim every hour, total in result.hours {
    total.start == day.start + 1h * hour and total.end == day.start + 1h * (hour + 1)
  }

  claim is_right(result.whole, tips, bucket)
  claim every total in result.hours { is_right(total, tips, bucket) }

  // No rain goes missing between the hours and the day, and none is added.
  claim result.hours.sum(total => total.tenths_mm) == result.whole.tenths_mm

  var hours = List.filled_by(day.hour_count, hour => {
    Total { start: day.hour_start(hour), end: day.hour_start(hour + 1), tips: 0, tenths_mm: 0 }
  })

  for tip in tips {
    edit total = hours[day.hour_of(tip)]
    total.tips += 1
    total.tenths_mm += bucket
  }

  whole = Total { start: day.start, end: day.end, tips: tips.size, tenths_mm: tips.size * bucket }
  DayTotals { day, whole, hours }
}
