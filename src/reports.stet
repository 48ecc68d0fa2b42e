// The routes by which coordinators read totals.
import csv
import error
import json { Json }
import time { Date }
import zone as zones { Zone }
import server/http { Request, Response, SignedIn }
import server/sheets
import server/verbs { Verbs }
import ./coverage { Quality, Status }
import ./days
import ./saved_totals
import ./sheet_rows { Sheet }
import ./state { State, database }
import ./station { Code }
import ./tips
import ./totals { Total }

pub fn add_routes(edit router: http.Router<Text>) {
  router.read("GET /stations/:code/days/:date", show_day)

  // When the server is busy, the loggers come first.
  router.with(http.Options { priority: :low, time_limit: 2m }, group => {
    group.read("GET /exports/daily.csv", export_daily)
    group.read("GET /exports/hourly.csv", export_hourly)
  })
}

// A total as it's shown, in the station's local time.
data Figure is Json {
  start: Text,
  end: Text,
  tips: Int,
  tenths_mm: Int,
  ended: Bool,
  status: Status,
  complete_hours: Int,
}

fn figure_of(zone: Zone, total: Total, quality: Quality, now: Moment) -> Figure {
  // The offset tells apart the two hours that the clocks repeat.
  pattern = "%FT%T%:z"
  Figure {
    start: zone.format(pattern, total.period.from),
    end: zone.format(pattern, total.period.to),
    tips: total.tips,
    tenths_mm: total.tenths_mm,
    ended: total.period.to <= now,
    status: quality.status,
    complete_hours: quality.complete_hours,
  }
}

data DayReport is Json { station: Text, date: Date, total: Figure, hours: List<Figure> }

fn show_day(_: SignedIn<Text>, request: Request, code: Code, date: Date) -> DayReport {
  now = Clock.now()
  database.read(request, state => {
    found = state.station(code)
    if not found.has_in_record(date, now) {
      fail error.new(404, "that day isn't in the station's record", code: "no_record")
    }

    zone = found.zone()
    rain =
      saved_totals.totals_for(state, code, found.bucket, days.regular_day(code, zone, date), now)
    totals = [rain.whole] + rain.hours
    qualities = coverage.qualities(state, code, totals, now)
    figures = List.filled_by(totals.size, i => figure_of(zone, totals[i], qualities[i], now))
    DayReport { station: code, date, total: figures[0], hours: figures[1..] }
  })
}

// Both dates are included. Without a station, it's for the whole network.
data Wanted is http.Query { from: Date, to: Date, station: Code? }

fn export_daily(_: SignedIn<Text>, request: Request, wanted: Wanted) -> Response {
  download(request, :daily, wanted)
}

fn export_hourly(_: SignedIn<Text>, request: Request, wanted: Wanted) -> Response {
  download(request, :hourly, wanted)
}

fn download(request: Request, kind: Sheet, wanted: Wanted) -> Response {
  if wanted.to < wanted.from {
    refusal = error.with_field(error.bad_request("is before from"), "to")
    fail error.with_sentence(refusal, "The last day is before the first.")
  }

  now = Clock.now()
  name = "{wanted.station else "network"}-{kind.name}-{wanted.from}-to-{wanted.to}.csv"
  database.read(request, state => sheets.download(name, sheet_of(state, kind, wanted, now)))
}

fn sheet_of(state: State, kind: Sheet, wanted: Wanted, now: Moment) -> csv.Writer {
  parts = sheet_rows.parts_of(state, kind, wanted.station, wanted.from, wanted.to, now)

  // No cell has free text, so none can run as a spreadsheet's formula.
  var sheet = csv.Writer.for_programs(',')
  sheet.write_row([
    "station", "date", "start", "end", "hours", "tips", "tenths_mm", "ended", "status",
    "complete_hours",
  ])
  for part in parts {
    zone = part.span.station.zone()
    qualities = coverage.qualities(state, part.span.code, part.rows.map(row => row.total), now)
    for i, row in part.rows {
      sheet.write_row(cells_of(part.span.code, zone, row, qualities[i], now))
    }
  }

  sheet
}

fn cells_of(
  code: Str,
  zone: Zone,
  row: sheet_rows.Row,
  quality: Quality,
  now: Moment,
) -> List<Text> {
  Figure { start, end, tips: tip_count, tenths_mm, ended, status, complete_hours } =
    figure_of(zone, row.total, quality, now)
  [
    code,
    "{row.date}",
    start,
    end,
    "{row.total.period.whole_hours()}",
    "{tip_count}",
    "{tenths_mm}",
    "{ended}",
    status.name,
    "{complete_hours}",
  ]
}
