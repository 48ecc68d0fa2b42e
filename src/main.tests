// These tests find each route by themselves, including any that's added later. If one can't
// make a request work, send that route one in `set_up`.
import json
import server/access_test { Customer }
import server/request_search
import server/scenarios { anonymous }
import server/two_worlds
import ./network {
  add_coordinator, add_station, log_in, logger_for, mark_outage, move_first_date, pair, post_period,
  post_tips, set_up_station, upload_files, whole_day, with_server,
}

// What the server keeps apart is stations. Coordinators look after all of them.
fn set_up(name: Str) -> Customer {
  admin = log_in("admin")
  _ = add_coordinator(admin, name)
  coordinator = log_in(name)
  logger = set_up_station(coordinator, name, "Europe/London")
  _ = post_tips(logger, ["2027-02-01T12:00:00Z"])
  _ = upload_files(logger, ["2027-02-01T12:05:00Z\n"])
  _ = post_period(logger, pair("2027-02-01T09:00:00Z", "2027-02-01T13:00:00Z"))
  _ = upload_files(logger, [""], whole_day("2027-02-03"))
  _ = mark_outage(coordinator, name, "2027-02-01T11:00:00Z", "2027-02-01T12:30:00Z")
  _ = coordinator.get("/stations/{name}/days/2027-02-02")
  _ = move_first_date(coordinator, name, "2027-01-01")
  _ = add_station(coordinator, "{name}-spare")

  _ = add_coordinator(admin, "{name}2")
  change = json.object().put("old_password", "{name}2 password").put("password", "another password")
  _ = log_in("{name}2").post("/password", change.finish())

  spare = logger_for(coordinator, name)
  spare_id = coordinator.get("/stations/{name}/keys").text_at("keys.1.id")
  Customer {
    people: [logger],
    staff: [admin, coordinator],
    staff_only: [
      "/", "/stations/*", "/exports/*", "/live/*", "/coordinators/*", "/password", "/logout",
      "/sign-out",
    ],
    refused: [(coordinator, "/coordinators/*")],
    leavers: [(spare, admin.new_request("DELETE", "/stations/{name}/keys/{spare_id}", ""))],
  }
}

// The search can't write a file, so it repeats the set-up's. A second station's logger doesn't have
// those tips yet.
fn set_up_for_search(name: Str) -> Customer {
  var customer = set_up(name)
  customer.people.push(set_up_station(log_in(name), "{name}-dry", "America/New_York"))
  customer
}

test "no route lets a logger read totals, or reach another station" with scenarios {
  set_time_limit(5m)
  access_test.run(with_server, set_up, [:shared("GET /sign-in")])
}

test "no sequence of requests breaks a rule, panics or gets a 500" (seed: request_search.Seed)
    with scenarios {
  set_time_limit(120s)
  request_search.run(with_server, seed, set_up_for_search, requests: 300)
}

// A receipt counts duplicates, so it's the likeliest reply to give another station's rain away.
test "neither a stranger nor another station's logger can tell that it has rained" with scenarios {
  set_time_limit(120s)
  two_worlds.run(with_server, worlds => {
    admin = log_in("admin")
    (logger, neighbour) = (set_up_station(admin, "kew-2"), set_up_station(admin, "kew"))
    _ = worlds.secretly(owner: admin, outsiders: [neighbour, anonymous()], () => post_tips(logger, [
      "2027-03-01T08:00:00Z", "2027-03-01T09:00:00Z",
    ]))

    _ = post_tips(neighbour, ["2027-03-01T08:00:00Z", "2027-03-01T08:30:00Z"])
    _ = upload_files(neighbour, ["2027-03-01T09:00:00Z\n"])
    _ = post_tips(neighbour, ["2030-01-01T00:00:00Z"])
    worlds.also_get([
      "/stations/kew-2/days/2027-03-01",
      "/exports/daily.csv?from=2027-03-01&to=2027-03-02",
      "/exports/hourly.csv?from=2027-03-01&to=2027-03-02",
    ])
  })
}
