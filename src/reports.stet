// The routes by which coordinators read totals.
import csv
import error
import json { Json }
import time { Date }
import zone as zones { Zone }
import server/http { Request, Response, SignedIn }
import server/sheets
import server/verbs { Verbs }
import ./days { Day }
import ./state { State, database }
import ./station { Code, Station }
import ./tips
import ./totals { DayTotals, Total }

pub fn add_routes(edit router: http.Router<Text>) {
  router.read("GET /stations/:code/days/:date", show_day)

  // When the server is busy, the loggers come first.
  router.with(http.Options { priority: :low, time_limit: 2m }, group => {
    group.read("GET /exports/daily.csv", export_daily)
    group.read("GET /exports/hourly.csv", export_hourly)
  })
}

// A total as it's shown, in the station's local time.
data Period is Json { start: Text, end: Text, tips: Int, tenths_mm: Int }

fn period_of(zone: Zone, total: Total) -> Period {
  // The offset tells apart the two hours that the clocks repeat.
  pattern = "%FT%T%:z"
  Period {
    start: zone.format(pattern, total.start),
    end: zone.format(pattern, total.end),
    tips: total.tips,
    tenths_mm: total.tenths_mm,
  }
}

fn regular_day(code: Str, zone: Zone, date: Date) -> Day {
  days.ending_on(zone, date) else {
    refusal = error.new(422, "doesn't last 23, 24 or 25 hours", code: "irregular_day")
    fail error.with_field(refusal, "{code}/days/{date}")
  }
}

data DayReport is Json { station: Text, date: Date, total: Period, hours: List<Period> }

fn show_day(_: SignedIn<Text>, request: Request, code: Code, date: Date) -> DayReport {
  database.read(request, state => {
    found = state.station(code)
    zone = found.zone()
    rain = tips.totals_for(state, code, found.bucket, regular_day(code, zone, date))
    hours = rain.hours.map(total => period_of(zone, total))
    DayReport { station: code, date, total: period_of(zone, rain.whole), hours }
  })
}

// Both dates are included. Without a station, it's for the whole network.
data Wanted is http.Query { from: Date, to: Date, station: Code? }

// A sheet is built in memory, so each kind is limited to about 250,000 rows.
table Sheet | max_station_days: Int {
  daily     | 250_000
  hourly    | 10_000
}

fn export_daily(_: SignedIn<Text>, request: Request, wanted: Wanted) -> Response {
  download(request, :daily, wanted)
}

fn export_hourly(_: SignedIn<Text>, request: Request, wanted: Wanted) -> Response {
  download(request, :hourly, wanted)
}

fn download(request: Request, kind: Sheet, wanted: Wanted) -> Response {
  if wanted.to < wanted.from {
    fail error.with_field(error.bad_request("is before from"), "to")
  }

  now = Clock.now()
  name = "{wanted.station else "network"}-{kind.name}-{wanted.from}-to-{wanted.to}.csv"
  database.read(request, state => sheets.download(name, sheet_of(state, kind, wanted, now)))
}

// One station's part of a sheet. It's empty if `last` is before `first`.
data Span { code: Text, station: Station, first: Date, last: Date }

fn Span.day_count(self) -> Int { max(0, time.days_between(@first, @last) + 1) }

// Leaves out the days before the station's record began, and those still to come, since a 0 would
// say that they were dry.
fn span_of(state: State, code: Str, wanted: Wanted, now: Moment) -> Span {
  claim if succeeds {
    result.code == code and state.station_row(code) == result.station
  }

  found = state.station(code)
  zone = found.zone()
  began = min(found.added_at, tips.first(state, code) else found.added_at)
  first_date = days.date_at(zone, began) else panic("the clock is before the year 10000")
  today = days.date_at(zone, now) else panic("the clock is before the year 10000")
  Span { code, station: found, first: max(wanted.from, first_date), last: min(wanted.to, today) }
}

fn sheet_of(state: State, kind: Sheet, wanted: Wanted, now: Moment) -> csv.Writer {
  codes: List<Text> = if wanted.station is some(code) {
    [code]
  } else {
    state.stations.all().keys()
  }

  spans = codes.map(code => span_of(state, code, wanted, now))
  if spans.sum(span => span.day_count()) > kind.max_station_days {
    fail error.new(
      422,
      "ask for at most {kind.max_station_days} days, added up over the stations",
      code: "too_many_rows",
    )
  }

  // No cell has free text, so none can run as a spreadsheet's formula.
  var sheet = csv.Writer.for_programs(',')
  sheet.write_row(["station", "date", "start", "end", "hours", "tips", "tenths_mm", "ended"])
  for span in spans {
    zone = span.station.zone()
    prove state.station_row(span.code) == span.station
    prove identical(state.zone_of(span.code), some(zone))
    for date in span.first.through(span.last) {
      day = regular_day(span.code, zone, date)
      rain = tips.totals_for(state, span.code, span.station.bucket, day)
      match kind {
        :daily => sheet.write_row(row_of(span.code, zone, date, rain.whole, now))
        :hourly => for total in rain.hours {
          sheet.write_row(row_of(span.code, zone, date, total, now))
        }
      }
    }
  }

  sheet
}

fn row_of(code: Str, zone: Zone, date: Date, total: Total, now: Moment) -> List<Text> {
  Period { start, end, tips: tip_count, tenths_mm } = period_of(zone, total)
  hours = (total.end - total.start) / 1h
  [code, "{date}", start, end, "{hours}", "{tip_count}", "{tenths_mm}", "{total.end <= now}"]
}
