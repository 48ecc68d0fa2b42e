// A set of moments, which is built from periods. It's only ever in memory.
import ./period { Period }

// The time that's in any of some periods. Those that meet or overlap are joined in one piece.
pub type PeriodSet { pieces: List<Period> = [] }
  claim every j in 0..@pieces.size {
    every i in 0..j { @pieces[i].to < @pieces[j].from }
  }

pub spec fn PeriodSet.has(self, moment: Moment) -> Bool {
  any piece in @pieces { piece.from <= moment < piece.to }
}

pub fn PeriodSet.new() -> PeriodSet {
  claim every moment: Moment { not result.has(moment) }

  PeriodSet {}
}

// Joins the periods that have any of `window`, and leaves out the others.
pub fn PeriodSet.within(window: Period, periods: [Period]) -> PeriodSet {
  claim every moment: Moment {
    if window.has(moment) {
      result.has(moment) == any period in periods { period.has(moment) }
    }
  }

  var set = PeriodSet()
  for period in periods {
    if period.overlap(window) is not none { set.add(period) }
  }

  set
}

pub fn PeriodSet.add(edit self, period: Period) {
  claim every moment: Moment {
    @has(moment) == ((old self).has(moment) or period.from <= moment < period.to)
  }

  first = @pieces.partition_point(piece => piece.to < period.from)
  after = @pieces.partition_point(piece => piece.from <= period.to)
  joined = if first == after {
    period
  } else {
    Period {
      from: min(period.from, @pieces[first].from),
      to: max(period.to, @pieces[after - 1].to),
    }
  }

  @pieces.remove_range(first, after)
  @pieces.insert(first, joined)
}

// Returns the pieces that have some of the period, in order.
pub fn PeriodSet.overlapping(self, period: Period) -> [Period] {
  claim every moment: Moment {
    if period.has(moment) {
      @has(moment) == any piece in result { piece.has(moment) }
    }
  }

  claim every piece in result { piece.from < period.to and period.from < piece.to }
  claim every i in 1..result.size { result[0].to < result[i].from }

  first = @pieces.partition_point(piece => piece.to <= period.from)
  after = @pieces.partition_point(piece => piece.from < period.to)
  @pieces[first..after]
}

pub fn PeriodSet.has_any(self, period: Period) -> Bool {
  claim result == any moment: Moment { period.has(moment) and @has(moment) }

  not @overlapping(period).is_empty()
}

pub fn PeriodSet.has_all(self, period: Period) -> Bool {
  claim result == every moment: Moment {
    if period.has(moment) { @has(moment) }
  }

  piece = @overlapping(period).first() else return false
  piece.from <= period.from and period.to <= piece.to
}
