// The routes by which coordinators manage stations.
import error
import json { Json }
import tzdata
import server/http { Created, Reply, Request, Response, SignedIn }
import server/verbs { Verbs }
import ./state { database }
import ./station { Bucket, Code, Name, Station }

const max_stations = 2_000

pub fn add_routes(edit router: http.Router<Text>) { router.write("POST /stations", add) }

data StationJson is Json { code: Code, name: Name, time_zone: Text, bucket_tenths_mm: Bucket }

fn add(caller: SignedIn<Text>, request: Request, new: StationJson) -> Response {
  if tzdata.load(new.time_zone) is none {
    fail error.with_field(
      error.bad_request("must be an IANA name, such as Europe/London"),
      "time_zone",
    )
  }

  database.write(request, caller, (state, tx) => {
    if state.stations.has(new.code) { fail error.conflict("that code is in use", code: "taken") }
    if state.stations.size() >= max_stations {
      fail error.conflict("there are already {max_stations} stations", code: "too_many_stations")
    }

    state.stations.insert(new.code, Station {
      name: new.name,
      zone_name: new.time_zone,
      bucket: new.bucket_tenths_mm,
      added_at: tx.now,
    })

    Created(new).respond()
  })
}
