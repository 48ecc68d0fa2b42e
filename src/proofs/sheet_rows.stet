// The steps by which `rows_of` is proved, a day at a time.
part of sheet_rows

import ../saved_totals

spec fn are_rows_of(kind: Sheet, rain: DayTotals, rows: [Row]) -> Bool {
  (every row in rows { row.date == rain.day.date }) and match kind {
    :daily => rows.size == 1 and rows[0].total == rain.whole
    :hourly => rows.size == rain.hours.size and every i, row in rows { row.total == rain.hours[i] }
  }
}

proof fn one_day_is_right(state: State, kind: Sheet, code: Str, rain: DayTotals, rows: [Row]) {
  require saved_totals.is_saved_day(state, code, rain), are_rows_of(kind, rain, rows)
  claim are_right_rows(
    state,
    kind,
    code,
    rows,
    time.epoch_day(rain.day.date),
    time.epoch_day(rain.day.date),
  )

  number = time.epoch_day(rain.day.date)
  prove is_unbroken(state, code, rows, number, number)
  prove every row in rows { is_right_row(state, kind, code, row) }
  prove rain_on(rows, rain.day.date) == rain.whole.tenths_mm
  prove saved_rain_on(state, code, rain.day.date) == rain.whole.tenths_mm
  prove every date: Date {
    if time.epoch_day(date) == number { date == rain.day.date }
  }
}

// Right rows stay right when the next day's are added, since that day begins as theirs end.
proof fn next_day_joins(
  state: State,
  kind: Sheet,
  code: Str,
  rows: [Row],
  more: [Row],
  first: Int,
  next: Int,
) {
  require first <= next
  require are_right_rows(state, kind, code, rows, first, next - 1)
  require are_right_rows(state, kind, code, more, next, next)
  claim are_right_rows(state, kind, code, rows + more, first, next)

  if rows.size > 0 {
    if state.zone_of(code) is some(zone) { days.days_meet(zone, more[0].date) }
  }

  prove every date: Date {
    rain_on(rows + more, date)
      == if time.epoch_day(date) < next { rain_on(rows, date) } else { rain_on(more, date) }
  }
}
