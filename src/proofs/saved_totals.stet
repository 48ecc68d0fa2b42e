// The step by which `totals_for` is proved.
part of saved_totals

// For any part of a day, counting what `saved_in` returns is the same as counting the table's rows.
proof fn counts_agree(state: State, code: Str, day: Day, moments: [Moment], period: Period) {
  require day.period.from <= period.from and period.to <= day.period.to
  require every moment: Moment {
    moments.has(moment)
      == (tips.has_tip(state, code, moment) and day.period.from <= moment < day.period.to)
  }

  require every i in 1..moments.size { moments[i - 1] < moments[i] }
  claim moments.count(tip => period.from <= tip < period.to)
    == tips.saved_count(state, code, period)

  rows = state.tips.entries().filter(row => row.0.0 == code and period.from <= row.0.1 < period.to)
  listed = rows.map(row => row.0.1)
  part = moments.filter(tip => period.from <= tip < period.to)
  same_members_sorted(part, listed, (a, b) => a < b)
}
