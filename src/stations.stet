// The routes by which coordinators manage stations.
import error
import json { Json }
import time { Date }
import tzdata
import server/api_keys
import server/http { Created, Reply, Request, Response, SignedIn }
import server/verbs { Verbs }
import ./days
import ./first_dates
import ./outages
import ./reported_time
import ./state { database }
import ./station { Bucket, Code, Name, Station }

const max_stations = 2_000

pub fn add_routes(edit router: http.Router<Text>) {
  router.read("GET /stations", list)
  router.write("POST /stations", add)
  router.write("PATCH /stations/:code", move_first_date)
  router.write("DELETE /stations/:code", remove)
}

data StationJson is Json {
  code: Code,
  name: Name,
  time_zone: Text,
  bucket_tenths_mm: Bucket,
  first_date: Date?,  // A request may leave it out, and a reply never does.
}

fn json_for(code: Code, station: Station) -> StationJson {
  StationJson {
    code,
    name: station.name,
    time_zone: station.zone_name,
    bucket_tenths_mm: station.bucket,
    first_date: station.record_start(),
  }
}

data StationList is Json { stations: List<StationJson> }

fn list(_: SignedIn<Text>, request: Request) -> StationList {
  database.read(request, state => {
    // allow(slow-guard): a code has at most 40 bytes
    StationList { stations: state.stations.all().map(row => json_for(row.key(), row.value())) }
  })
}

fn check_zone(name: Str, now: Moment) {
  zone = tzdata.load(name) else fail bad_zone("must be an IANA name, such as Europe/London")
  if not days.has_regular_year(zone, now) {
    fail bad_zone("has days that don't last 23, 24 or 25 hours")
  }
}

fn bad_zone(take reason: error.Sentence) -> error.Error {
  error.with_field(error.bad_request(reason), "time_zone")
}

fn add(caller: SignedIn<Text>, request: Request, new: StationJson) -> Response {
  check_zone(new.time_zone, Clock.now())
  database.write(request, caller, (state, tx) => {
    undated = Station {
      name: new.name,
      zone_name: new.time_zone,
      bucket: new.bucket_tenths_mm,
      added_at: tx.now,
    }

    added = first_dates.starting_on(undated, new.first_date else undated.today(tx.now), tx.now)
    if state.stations.has(new.code) { fail error.conflict("that code is in use", code: "taken") }
    if state.stations.size() >= max_stations {
      fail error.conflict("there are already {max_stations} stations", code: "too_many_stations")
    }

    state.stations.insert(new.code, added)
    Created(json_for(new.code, added)).respond()
  })
}

data Move is Json { first_date: Date }

fn move_first_date(caller: SignedIn<Text>, request: Request, code: Code, move: Move) -> Response {
  database.write(request, caller, (state, tx) => {
    http.json_of(200, json_for(code, first_dates.move(edit state, code, move.first_date, tx.now)))
  })
}

// This is how a mistyped zone or bucket size is put right, before any total depends on it.
fn remove(caller: SignedIn<Text>, request: Request, code: Code) -> Response {
  database.write(request, caller, (state, tx) => {
    _ = state.station(code)
    if state.tips.count_under(code) > 0 { fail error.conflict("it has tips", code: "has_tips") }
    state.stations.remove(code)
    reported_time.remove_all(edit state, code)
    outages.remove_all(edit state, code)

    // Otherwise they'd work for the next station that has this code.
    api_keys.revoke_team_keys(edit tx, code)
    http.empty(204)
  })
}
