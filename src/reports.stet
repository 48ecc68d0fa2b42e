// The routes by which coordinators read totals.
import csv
import error
import json { Json }
import time { Date }
import zone as zones { Zone }
import server/http { Request, Response, SignedIn }
import server/sheets
import server/verbs { Verbs }
import ./sheet_rows { Sheet }
import ./state { State, database }
import ./station { Code }
import ./tips
import ./totals { Total }

pub fn add_routes(edit router: http.Router<Text>) {
  router.read("GET /stations/:code/days/:date", show_day)

  // When the server is busy, the loggers come first.
  router.with(http.Options { priority: :low, time_limit: 2m }, group => {
    group.read("GET /exports/daily.csv", export_daily)
    group.read("GET /exports/hourly.csv", export_hourly)
  })
}

// A total as it's shown, in the station's local time.
data Period is Json { start: Text, end: Text, tips: Int, tenths_mm: Int, ended: Bool }

fn period_of(zone: Zone, total: Total, now: Moment) -> Period {
  // The offset tells apart the two hours that the clocks repeat.
  pattern = "%FT%T%:z"
  Period {
    start: zone.format(pattern, total.start),
    end: zone.format(pattern, total.end),
    tips: total.tips,
    tenths_mm: total.tenths_mm,
    ended: total.end <= now,
  }
}

data DayReport is Json { station: Text, date: Date, total: Period, hours: List<Period> }

fn show_day(_: SignedIn<Text>, request: Request, code: Code, date: Date) -> DayReport {
  now = Clock.now()
  database.read(request, state => {
    found = state.station(code)
    if not found.has_in_record(date, now) {
      fail error.new(404, "that day isn't in the station's record", code: "no_record")
    }

    zone = found.zone()
    rain = tips.totals_for(state, code, found.bucket, tips.regular_day(code, zone, date), now)
    hours = rain.hours.map(total => period_of(zone, total, now))
    DayReport { station: code, date, total: period_of(zone, rain.whole, now), hours }
  })
}

// Both dates are included. Without a station, it's for the whole network.
data Wanted is http.Query { from: Date, to: Date, station: Code? }

fn export_daily(_: SignedIn<Text>, request: Request, wanted: Wanted) -> Response {
  download(request, :daily, wanted)
}

fn export_hourly(_: SignedIn<Text>, request: Request, wanted: Wanted) -> Response {
  download(request, :hourly, wanted)
}

fn download(request: Request, kind: Sheet, wanted: Wanted) -> Response {
  if wanted.to < wanted.from {
    refusal = error.with_field(error.bad_request("is before from"), "to")
    fail error.with_sentence(refusal, "The last day is before the first.")
  }

  now = Clock.now()
  name = "{wanted.station else "network"}-{kind.name}-{wanted.from}-to-{wanted.to}.csv"
  database.read(request, state => sheets.download(name, sheet_of(state, kind, wanted, now)))
}

fn sheet_of(state: State, kind: Sheet, wanted: Wanted, now: Moment) -> csv.Writer {
  parts = sheet_rows.parts_of(state, kind, wanted.station, wanted.from, wanted.to, now)

  // No cell has free text, so none can run as a spreadsheet's formula.
  var sheet = csv.Writer.for_programs(',')
  sheet.write_row(["station", "date", "start", "end", "hours", "tips", "tenths_mm", "ended"])
  for part in parts {
    zone = part.span.station.zone()
    for row in part.rows {
      sheet.write_row(cells_of(part.span.code, zone, row.date, row.total, now))
    }
  }

  sheet
}

fn cells_of(code: Str, zone: Zone, date: Date, total: Total, now: Moment) -> List<Text> {
  Period { start, end, tips: tip_count, tenths_mm, ended } = period_of(zone, total, now)
  hours = (total.end - total.start) / 1h
  [code, "{date}", start, end, "{hours}", "{tip_count}", "{tenths_mm}", "{ended}"]
}
