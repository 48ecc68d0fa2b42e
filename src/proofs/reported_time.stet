// The terms in which `save`'s helpers say what they do.
part of reported_time

// Whether `met` has just the station's stretches that overlap or meet the period.
pub spec fn are_met(state: State, code: Str, period: Period, met: [Period]) -> Bool {
  (every stretch in met {
    state.stretches.row((code, stretch.from))?.to == stretch.to
      and stretch.from <= period.to
      and period.from <= stretch.to
  })
    and every from: Moment {
      if state.stretches.row((code, from)) is some(row)
          and from <= period.to
          and period.from <= row.to
          and state.has_stretches_apart() {
        any stretch in met { stretch.from == from }
      }
    }
}

spec fn is_hull(joined: Period, period: Period, met: [Period]) -> Bool {
  joined.from <= period.from
    and period.to <= joined.to
    and (every stretch in met { joined.from <= stretch.from and stretch.to <= joined.to })
    and (joined.from == period.from or any stretch in met { stretch.from == joined.from })
    and (joined.to == period.to or any stretch in met { stretch.to == joined.to })
}

spec fn row_without(state: State, code: Str, met: [Period], owner: Str, from: Moment) -> Stretch? {
  if owner == code and any stretch in met { stretch.from == from } {
    none
  } else {
    state.stretches.row((owner, from))
  }
}
