// Periods of time, and sets of them.
import error

// The time from `from` until just before `to`.
pub data Period { from: Moment, to: Moment } where from < to

// Fails with 400 unless `to` is after `from`.
pub fn Period.between(from: Moment, to: Moment) -> Period {
  if to <= from {
    fail error.with_field(error.bad_request("must be after from"), "to")
  }

  Period { from, to }
}

pub fn Period.has(self, moment: Moment) -> Bool { @from <= moment < @to }

// Returns the time that's in both, if there is any.
pub fn Period.overlap(self, other: Period) -> Period? {
  (from, to) = (max(@from, other.from), min(@to, other.to))
  if from < to { Period { from, to } } else { none }
}

// The time that's in any of some periods. Those that meet or overlap are joined in one stretch.
pub type Stretches { list: List<Period> = [] }
  claim every j in 0..@list.size {
    every i in 0..j { @list[i].to < @list[j].from }
  }

pub spec fn Stretches.has(self, moment: Moment) -> Bool {
  any stretch in @list { stretch.from <= moment < stretch.to }
}

pub fn Stretches.new() -> Stretches {
  claim every moment: Moment { not result.has(moment) }

  Stretches {}
}

// Joins the periods that have any of `window`, and leaves out the others.
pub fn Stretches.within(window: Period, periods: [Period]) -> Stretches {
  claim every moment: Moment {
    if window.has(moment) {
      result.has(moment) == any period in periods { period.has(moment) }
    }
  }

  var stretches = Stretches()
  for period in periods {
    if period.overlap(window) is not none { stretches.add(period) }
  }

  stretches
}

pub fn Stretches.add(edit self, period: Period) {
  claim every moment: Moment {
    @has(moment) == ((old self).has(moment) or period.from <= moment < period.to)
  }

  first = @list.partition_point(stretch => stretch.to < period.from)
  after = @list.partition_point(stretch => stretch.from <= period.to)
  joined = if first == after {
    period
  } else {
    Period { from: min(period.from, @list[first].from), to: max(period.to, @list[after - 1].to) }
  }

  @list.remove_range(first, after)
  @list.insert(first, joined)
}

// Returns the stretches that have some of the period, in order.
pub fn Stretches.overlapping(self, period: Period) -> [Period] {
  claim every moment: Moment {
    if period.has(moment) {
      @has(moment) == any stretch in result { stretch.has(moment) }
    }
  }

  claim every stretch in result { stretch.from < period.to and period.from < stretch.to }
  claim every i in 1..result.size { result[0].to < result[i].from }

  first = @list.partition_point(stretch => stretch.to <= period.from)
  after = @list.partition_point(stretch => stretch.from < period.to)
  @list[first..after]
}

pub fn Stretches.has_any(self, period: Period) -> Bool {
  claim result == any moment: Moment { period.has(moment) and @has(moment) }

  not @overlapping(period).is_empty()
}

pub fn Stretches.has_all(self, period: Period) -> Bool {
  claim result == every moment: Moment {
    if period.has(moment) { @has(moment) }
  }

  stretch = @overlapping(period).first() else return false
  stretch.from <= period.from and period.to <= stretch.to
}
