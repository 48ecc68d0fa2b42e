// A period of time.
import error

// The time from `from` until just before `to`.
pub data Period { from: Moment, to: Moment } where from < to

// Fails with 400 unless `to` is after `from`.
pub fn Period.between(from: Moment, to: Moment) -> Period {
  if to <= from {
    fail error.with_field(error.bad_request("must be after from"), "to")
  }

  Period { from, to }
}

pub fn Period.has(self, moment: Moment) -> Bool { @from <= moment < @to }

// Returns the time that's in both, if there is any.
pub fn Period.overlap(self, other: Period) -> Period? {
  (from, to) = (max(@from, other.from), min(@to, other.to))
  if from < to { Period { from, to } } else { none }
}

pub fn Period.whole_hours(self) -> Int { (@to - @from) / 1h }
