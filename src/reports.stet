// The routes by which coordinators read totals.
import error
import json { Json }
import time { Date }
import zone as zones { Zone }
import server/http { Request, SignedIn }
import server/verbs { Verbs }
import ./days { Day }
import ./state { database }
import ./station { Code }
import ./tips
import ./totals { Total }

pub fn add_routes(edit router: http.Router<Text>) {
  router.read("GET /stations/:code/days/:date", show_day)
}

// A total as it's shown, in the station's local time.
data Period is Json { start: Text, end: Text, tips: Int, tenths_mm: Int }

fn period_of(zone: Zone, total: Total) -> Period {
  // The offset tells apart the two hours that the clocks repeat.
  pattern = "%FT%T%:z"
  Period {
    start: zone.format(pattern, total.start),
    end: zone.format(pattern, total.end),
    tips: total.tips,
    tenths_mm: total.tenths_mm,
  }
}

fn regular_day(code: Str, zone: Zone, date: Date) -> Day {
  days.ending_on(zone, date) else {
    refusal = error.new(422, "doesn't last 23, 24 or 25 hours", code: "irregular_day")
    fail error.with_field(refusal, "{code}/days/{date}")
  }
}

data DayReport is Json { station: Text, date: Date, total: Period, hours: List<Period> }

fn show_day(_: SignedIn<Text>, request: Request, code: Code, date: Date) -> DayReport {
  database.read(request, state => {
    found = state.station(code)
    zone = found.zone()
    rain = tips.totals_for(state, code, found.bucket, regular_day(code, zone, date))
    hours = rain.hours.map(total => period_of(zone, total))
    DayReport { station: code, date, total: period_of(zone, rain.whole), hours }
  })
}
