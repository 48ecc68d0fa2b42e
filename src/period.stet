// Periods of time, and sets of them.
import error

// The time from `from` until just before `to`.
pub data Period { from: Moment, to: Moment } where from < to

// Fails with 400 unless `to` is after `from`.
pub fn Period.between(from: Moment, to: Moment) -> Period {
  if to <= from {
    fail error.with_field(error.bad_request("must be after from"), "to")
  }

  Period { from, to }
}

pub fn Period.has(self, moment: Moment) -> Bool { @from <= moment < @to }

// Returns the time that's in both, if there is any.
pub fn Period.overlap(self, other: Period) -> Period? {
  (from, to) = (max(@from, other.from), min(@to, other.to))
  if from < to { Period { from, to } } else { none }
}

// The time that's in any of some periods. Those that meet or overlap are joined in one stretch.
pub type Stretches { list: List<Period> = [] }

pub fn Stretches.new() -> Stretches { Stretches {} }

pub fn Stretches.add(edit self, period: Period) {
  first = @list.partition_point(stretch => stretch.to < period.from)
  after = @list.partition_point(stretch => stretch.from <= period.to)
  joined = if first == after {
    period
  } else {
    Period { from: min(period.from, @list[first].from), to: max(period.to, @list[after - 1].to) }
  }

  @list.remove_range(first, after)
  @list.insert(first, joined)
}

// Returns the stretches that have some of the period, in order.
pub fn Stretches.overlapping(self, period: Period) -> [Period] {
  first = @list.partition_point(stretch => stretch.to <= period.from)
  after = @list.partition_point(stretch => stretch.from < period.to)
  @list[first..after]
}

pub fn Stretches.has_any(self, period: Period) -> Bool { not @overlapping(period).is_empty() }

pub fn Stretches.has_all(self, period: Period) -> Bool {
  stretch = @overlapping(period).first() else return false
  stretch.from <= period.from and period.to <= stretch.to
}
