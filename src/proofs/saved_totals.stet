// The step by which `totals_for` is proved.
part of saved_totals

// For any part of a day, counting what `saved_in` returns is the same as counting the table's rows.
proof fn counts_agree(
  state: State,
  code: Str,
  day: Day,
  moments: [Moment],
  start: Moment,
  end: Moment,
) {
  require day.start <= start and end <= day.end
  require every moment: Moment {
    moments.has(moment) == (tips.has_tip(state, code, moment) and day.start <= moment < day.end)
  }

  require every i in 1..moments.size { moments[i - 1] < moments[i] }
  claim moments.count(tip => start <= tip < end) == tips.saved_count(state, code, start, end)

  rows = state.tips.entries().filter(row => row.0.0 == code and start <= row.0.1 < end)
  listed = rows.map(row => row.0.1)
  part = moments.filter(tip => start <= tip < end)
  same_members_sorted(part, listed, (a, b) => a < b)
}
