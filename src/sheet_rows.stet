// Chooses the rows of the daily and hourly sheets. reports.stet writes them as CSV.
import error
import time { Date }
import ./days { Day }
import ./period { Period }
import ./saved_totals
import ./state { State }
import ./station { Code, Station }
import ./tips
import ./totals { DayTotals, Total }

part proofs/sheet_rows

// A sheet is built in memory, so each kind is limited to about 250,000 rows.
pub table Sheet | max_station_days: Int {
  daily         | 250_000
  hourly        | 10_000
}

// The rain in the observation day that carries `date`, or in one of its hours.
pub data Row { date: Date, total: Total }

// The days that a sheet has for one station. It's empty if `last` is before `first`.
pub data Span { code: Text, station: Station, first: Date, last: Date }

fn Span.day_count(self) -> Int { max(0, time.days_between(@first, @last) + 1) }

// One station's part of a sheet.
pub data Part { span: Span, rows: List<Row> }

// Returns a part for the `only` station, or else for each of them. Both dates are included.
pub fn parts_of(
  state: State,
  kind: Sheet,
  only: Code?,
  from: Date,
  to: Date,
  now: Moment,
) -> List<Part> {
  // Each station that was asked for is there once, in the order of their codes.
  claim if succeeds {
    (every code: Text {
      result.any(part => part.span.code == code)
        == if only is some(wanted) { code == wanted } else { state.station_row(code) is not none }
    }) and every i in 1..result.size { result[i - 1].span.code < result[i].span.code }
  }

  claim if succeeds {
    every part in result {
      is_right_span(state, part.span, from, to, now) and is_right_part(state, kind, part)
    }
  }

  codes: List<Text> = if only is some(code) { [code] } else { state.stations.all().keys() }
  var spans = List<Span>()
  for done, code in codes {
    invariant spans.size == done and every i, span in spans {
      span.code == codes[i] and is_right_span(state, span, from, to, now)
    }

    spans.push(span_of(state, code, from, to, now))
  }

  if spans.sum(span => span.day_count()) > kind.max_station_days {
    refusal = error.new(
      422,
      "ask for at most {kind.max_station_days} days, added up over the stations",
      code: "too_many_rows",
    )
    fail error.with_sentence(
      refusal,
      `That's too many rows, so ask for at most {limit} days, added up over the stations.`,
      [("limit", kind.max_station_days.with_commas())],
    )
  }

  var parts = List<Part>()
  for done, span in spans {
    invariant parts.size == done
      and every i, part in parts { part.span == spans[i] and is_right_part(state, kind, part) }

    parts.push(Part { span, rows: rows_of(state, kind, span, now) })
  }

  parts
}

// Leaves out the days before the station's record began, and those still to come, since a 0 would
// say that they were dry.
fn span_of(state: State, code: Str, from: Date, to: Date, now: Moment) -> Span {
  claim if succeeds {
    result.code == code and is_right_span(state, result, from, to, now)
  }

  found = state.station(code)
  first = max(from, found.record_start())
  Span { code, station: found, first, last: min(to, found.today(now)) }
}

fn rows_of(state: State, kind: Sheet, span: Span, now: Moment) -> List<Row> {
  proved require state.station_row(span.code) == span.station
  proved require every date: Date {
    if span.first <= date <= span.last { state.has_in_record(span.code, date, now) }
  }

  claim succeeds
    == every date in span.first.through(span.last) { state.day_of(span.code, date) is not none }
  claim if succeeds {
    are_right_rows(
      state,
      kind,
      span.code,
      result,
      time.epoch_day(span.first),
      time.epoch_day(span.last),
    )
  }

  zone = span.station.zone()
  spec first = time.epoch_day(span.first)
  var rows = List<Row>()
  for done, date in span.first.through(span.last) {
    invariant are_right_rows(state, kind, span.code, rows, first, first + done - 1)

    day = days.regular_day(span.code, zone, date)
    rain = saved_totals.totals_for(state, span.code, span.station.bucket, day, now)
    more = rows_of_day(kind, rain)
    proof one_day_is_right(state, kind, span.code, rain, more)
    proof next_day_joins(state, kind, span.code, rows, more, first, first + done)
    rows.append(more)
  }

  rows
}

fn rows_of_day(kind: Sheet, rain: DayTotals) -> List<Row> {
  claim are_rows_of(kind, rain, result)

  match kind {
    :daily => [Row { date: rain.day.date, total: rain.whole }]
    :hourly => rain.hours.map(total => Row { date: rain.day.date, total })
  }
}

// Whether `row` has the station's rain for the whole of its day, or for 60 minutes of it.
spec fn is_right_row(state: State, kind: Sheet, code: Str, row: Row) -> Bool {
  Period { from, to } = row.total.period
  state.day_of(code, row.date) is some(day)
    and saved_totals.is_saved_rain(state, code, row.total)
    and match kind {
      :daily => row.total.period == day.period
      :hourly => to - from == 1h and day.period.from <= from and to <= day.period.to
    }
}

// Whether the rows run from the start of day number `first` to the end of day number `last`, and
// each begins just as the one before it ends.
spec fn is_unbroken(state: State, code: Str, rows: [Row], first: Int, last: Int) -> Bool {
  if last < first { return rows.size == 0 }
  if rows.size == 0 { return false }
  (top, bottom) = (rows[0], rows[rows.size - 1])
  time.epoch_day(top.date) == first
    and state.day_of(code, top.date)?.period.from == top.total.period.from
    and time.epoch_day(bottom.date) == last
    and state.day_of(code, bottom.date)?.period.to == bottom.total.period.to
    and every i in 1..rows.size { rows[i - 1].total.period.to == rows[i].total.period.from }
}

// What a reader gets by adding up the rows that have this date.
spec fn rain_on(rows: [Row], date: Date) -> Int {
  rows.sum(row => if row.date == date { row.total.tenths_mm } else { 0 })
}

// What they should get.
spec fn saved_rain_on(state: State, code: Str, date: Date) -> Int? {
  day = try state.day_of(code, date)
  tips.saved_count(state, code, day.period) * (try state.station_row(code)).bucket
}

// Whether these are the station's rows for the days numbered from `first` to `last`.
spec fn are_right_rows(
  state: State,
  kind: Sheet,
  code: Str,
  rows: [Row],
  first: Int,
  last: Int,
) -> Bool {
  is_unbroken(state, code, rows, first, last)
    and (every row in rows {
      is_right_row(state, kind, code, row) and first <= time.epoch_day(row.date) <= last
    })
    and (if kind == :daily {
      rows.size == max(0, last - first + 1)
        and every i, row in rows { time.epoch_day(row.date) == first + i }
    })
    and every date: Date {
      if first <= time.epoch_day(date) <= last {
        saved_rain_on(state, code, date) == rain_on(rows, date)
      }
    }
}

spec fn is_right_part(state: State, kind: Sheet, part: Part) -> Bool {
  opaque
  Span { code, first, last, .. } = part.span
  are_right_rows(state, kind, code, part.rows, time.epoch_day(first), time.epoch_day(last))
}

// Whether the span has the days that were asked for, as far as the station's record goes.
spec fn is_right_span(state: State, span: Span, from: Date, to: Date, now: Moment) -> Bool {
  state.station_row(span.code) == span.station
    and state.zone_of(span.code) is some(zone)
    and days.date_at(zone, now) is some(today)
    and span.last == min(to, today)
    and span.station.first_date is some(first_date)
    and span.first == max(from, first_date)
}

// The hourly rows that have a date add up to the daily row that has it.
pub proof fn hourly_adds_up_to_daily(state: State, daily: Part, hourly: Part) {
  require is_right_part(state, :daily, daily), is_right_part(state, :hourly, hourly)
  require daily.span == hourly.span
  claim every row in daily.rows { rain_on(hourly.rows, row.date) == row.total.tenths_mm }
}

// Two sheets that were asked for alike have the same days.
pub proof fn spans_agree(state: State, a: Span, b: Span, from: Date, to: Date, now: Moment) {
  require is_right_span(state, a, from, to, now), is_right_span(state, b, from, to, now)
  require a.code == b.code
  claim a == b
}
