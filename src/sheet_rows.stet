// Chooses the rows of the daily and hourly sheets. reports.stet writes them as CSV.
import error
import time { Date }
import ./days { Day }
import ./state { State }
import ./station { Code, Station }
import ./tips
import ./totals { DayTotals, Total }

// A sheet is built in memory, so each kind is limited to about 250,000 rows.
pub table Sheet | max_station_days: Int {
  daily         | 250_000
  hourly        | 10_000
}

// The rain in the observation day that carries `date`, or in one of its hours.
pub data Row { date: Date, total: Total }

// The days that a sheet has for one station. It's empty if `last` is before `first`.
pub data Span { code: Text, station: Station, first: Date, last: Date }

fn Span.day_count(self) -> Int { max(0, time.days_between(@first, @last) + 1) }

// One station's part of a sheet.
pub data Part { span: Span, rows: List<Row> }

// Returns a part for the `only` station, or else for each of them. Both dates are included.
pub fn parts_of(
  state: State,
  kind: Sheet,
  only: Code?,
  from: Date,
  to: Date,
  now: Moment,
) -> List<Part> {
  codes: List<Text> = if only is some(code) { [code] } else { state.stations.all().keys() }
  spans = codes.map(code => span_of(state, code, from, to, now))
  if spans.sum(span => span.day_count()) > kind.max_station_days {
    fail error.new(
      422,
      "ask for at most {kind.max_station_days} days, added up over the stations",
      code: "too_many_rows",
    )
  }

  spans.map(span => Part { span, rows: rows_of(state, kind, span) })
}

// Leaves out the days before the station's record began, and those still to come, since a 0 would
// say that they were dry.
fn span_of(state: State, code: Str, from: Date, to: Date, now: Moment) -> Span {
  claim if succeeds {
    result.code == code and state.station_row(code) == result.station
  }

  found = state.station(code)
  zone = found.zone()
  began = min(found.added_at, tips.first(state, code) else found.added_at)
  first_date = days.date_at(zone, began) else panic("the clock is before the year 10000")
  today = days.date_at(zone, now) else panic("the clock is before the year 10000")
  Span { code, station: found, first: max(from, first_date), last: min(to, today) }
}

fn rows_of(state: State, kind: Sheet, span: Span) -> List<Row> {
  proved require state.station_row(span.code) == span.station

  zone = span.station.zone()
  var rows = List<Row>()
  for date in span.first.through(span.last) {
    day = tips.regular_day(span.code, zone, date)
    rows.append(rows_of_day(kind, tips.totals_for(state, span.code, span.station.bucket, day)))
  }

  rows
}

fn rows_of_day(kind: Sheet, rain: DayTotals) -> List<Row> {
  match kind {
    :daily => [Row { date: rain.day.date, total: rain.whole }]
    :hourly => rain.hours.map(total => Row { date: rain.day.date, total })
  }
}
