// The owner's cases for periods and outages, in order on one server. upgrade.tests has the one on
// old data.
import random
import time
import server/scenarios { TestClient, start }
import ./network {
  add_station, day_ending, hour_statuses, log_in, mark_outage, move_first_date, pair, post_period,
  post_tips, rows_in, set_clock, set_up_station, upload_files, whole_day, with_server,
}
import ./times { at }

const kews_file = "timestamp\n2026-10-25T01:45:00Z\n"

test "a network's dry days are told from its days with no data" with scenarios {
  set_time_limit(120s)
  with_server(() => {
    set_clock("2027-01-07T09:30:00Z")
    admin = log_in("admin")
    kew = set_up_station(admin, "kew", "Europe/London", first_date: "2026-10-24")
    wick = set_up_station(admin, "wick", "Europe/London", first_date: "2026-10-24")
    check_dry_day(admin, kew)
    check_gaps(admin, kew)
    check_refusals(admin, wick)
    check_outage(admin, kew)
    check_moves(admin)
    check_storm_page(admin, kew)
    check_shuffled_minutes(log_in("admin"))
  })
}

fn check_dry_day(admin: TestClient, kew: TestClient) {
  expect upload_files(kew, ["timestamp\n"], whole_day("2026-10-24")).int_at("added") == 0
  expect day_ending(admin, "kew", "2026-10-24") == "24,0,0,true,complete,24"
  expect day_ending(admin, "wick", "2026-10-24") == "24,0,0,true,missing,0"
}

fn check_gaps(admin: TestClient, kew: TestClient) {
  _ = post_period(kew, pair("2026-10-25T01:30:00Z", "2026-10-25T09:00:00Z"), [
    "2026-10-25T01:45:00Z",
  ])
  _ = post_period(kew, pair("2026-10-24T09:00:00+01:00", "2026-10-25T00:30:00Z"))
  expect day_ending(admin, "kew", "2026-10-25") == "25,1,2,true,partial,23"
  expect hour_statuses(admin, "kew", "2026-10-25") == "c".repeat(16) + "pp" + "c".repeat(7)
  _ = post_period(kew, pair("2026-10-25T00:30:00Z", "2026-10-25T01:29:59.999999Z"))
  expect day_ending(admin, "kew", "2026-10-25") == "25,1,2,true,partial,24"
  expect upload_files(kew, [kews_file], whole_day("2026-10-25")).body
    == `{"station":"kew","added":0,"duplicates":1}`
  expect day_ending(admin, "kew", "2026-10-25") == "25,1,2,true,complete,25"
}

fn check_refusals(admin: TestClient, wick: TestClient) {
  (noon, nine_am, date) = ("2026-10-26T12:00:00Z", "2026-10-27T09:00:00Z", whole_day("2026-10-27"))
  outside = post_period(wick, date, [noon, nine_am])
  expect outside.status() == 422 and outside.text_at("error") == "outside_period"
  expect outside.contains("2026-10-27T09:00:00")
  for (fields, status, code) in [
    (pair("1970-01-01T00:00:00Z", nine_am), 422, "before_record"),
    (pair("2027-01-07T09:00:00Z", "2027-01-07T09:46:00Z"), 422, "future_period"),
    (whole_day("2027-01-08"), 422, "future_period"),
    (copy pair(noon, nine_am)[..1], 400, "bad_request"),
    (pair(noon, noon), 400, "bad_request"),
    (pair(noon, nine_am) + date, 400, "bad_request"),
  ] {
    refusal = post_period(wick, fields)
    expect refusal.status() == status and refusal.text_at("error") == code
  }

  bad_file = upload_files(wick, ["{noon}\nnoon\n"], date)
  expect bad_file.status() == 400 and bad_file.text_at("error") == "bad_file"
  rows =
    admin.get("/exports/daily.csv?station=wick&from=2026-10-24&to=2027-01-08").body.lines()[1..]
  expect rows.size == 77 and rows.all(row => row.ends_with(",missing,0"))

  _ = post_tips(wick, [noon])
  expect day_ending(admin, "wick", "2026-10-27") == "24,1,2,true,partial,0"
  expect hour_statuses(admin, "wick", "2026-10-27") == "mmmp" + "m".repeat(20)
}

fn check_outage(admin: TestClient, kew: TestClient) {
  (from, to) = ("2026-10-25T01:00:00Z", "2026-10-25T03:30:00Z")
  path = "/stations/kew/outages/{mark_outage(admin, "kew", from, to).text_at("id")}"
  check_blocked_day(admin)
  expect upload_files(kew, [kews_file], whole_day("2026-10-25")).status() == 200
  check_blocked_day(admin)
  start([])
  check_blocked_day(admin)

  expect mark_outage(kew, "kew", from, to).status() == 401
  expect kew.get("/stations/kew/outages").status() == 401 and kew.delete(path).status() == 401
  expect admin.delete(path).status() == 204
  expect day_ending(admin, "kew", "2026-10-25") == "25,1,2,true,complete,25"
  expect admin.delete(path).status() == 404
}

fn check_blocked_day(admin: TestClient) {
  expect day_ending(admin, "kew", "2026-10-25") == "25,1,2,true,partial,22"
  expect hour_statuses(admin, "kew", "2026-10-25") == "c".repeat(17) + "pmp" + "c".repeat(5)
}

// A station's four figures, and what follows its last tip.
fn on_page(admin: TestClient, code: Str) -> Text {
  row = rows_in(admin.get("/live/table").body)
      .first_where(row => row.starts_with("Gauge at {code}"))
    else panic("no such row")
  words = row.words().list()[5..]
  (words[..4] + words[if words[4] == "–" { 5 } else { 7 }..]).join(" ")
}

fn check_moves(admin: TestClient) {
  _ = move_first_date(admin, "kew", "2026-10-27")
  expect on_page(admin, "kew") == "0.0? 0.0? 0.0? 0.0? – silent"
  _ = move_first_date(admin, "kew", "2026-10-24")
  expect day_ending(admin, "kew", "2026-10-24") == "24,0,0,true,complete,24"
  expect day_ending(admin, "kew", "2026-10-25") == "25,1,2,true,complete,25"
  expect on_page(admin, "kew") == "0.0? 0.0? 0.0? 0.0? 2026-10-25 09:00 GMT silent"
}

fn check_storm_page(admin: TestClient, kew: TestClient) {
  _ = post_period(kew, pair("2027-01-06T09:00:00Z", "2027-01-07T09:20:00Z"))
  expect on_page(admin, "kew") == "0.0 0.0 0.0 0.0 2027-01-07 09:20 GMT"
  expect on_page(admin, "wick") == "0.0? 0.0? 0.0? 0.0? – silent"
  expect day_ending(admin, "kew", "2027-01-08") == "24,0,0,false,partial,0"

  events = admin.stream("/live/events")
  _ = events.read_for(3s)
  set_clock("2027-01-07T09:52:00Z")
  expect events.read_for(3s).any(event => event.contains("changed"))
  expect on_page(admin, "kew") == "0.0? 0.0 0.0? 0.0 2027-01-07 09:20 GMT silent"
  _ = post_period(kew, pair("2027-01-07T09:20:00Z", "2027-01-07T09:52:00Z"))
  expect on_page(admin, "kew") == "0.0 0.0 0.0 0.0 2027-01-07 09:52 GMT"
  _ = mark_outage(admin, "kew", "2027-01-07T08:30:00Z", "2027-01-07T12:00:00Z")
  expect on_page(admin, "kew") == "0.0? 0.0? 0.0? 0.0? 2027-01-07 09:52 GMT out of order"
}

fn check_shuffled_minutes(admin: TestClient) {
  spare = set_up_station(admin, "spare", first_date: "2027-01-01")
  var minutes = List.filled_by(1_440, i => at("2027-01-01T09:00:00Z") + 1m * i), rng = random.new(7)
  rng.shuffle(edit minutes)
  for minute in minutes {
    expect admin.get("/stations/spare/days/2027-01-02").text_at("total.status") != "complete"
    expect post_period(spare, pair(time.format(minute), time.format(minute + 1m))).status() == 200
  }

  expect day_ending(admin, "spare", "2027-01-02") == "24,0,0,true,complete,24"
  expect mark_outage(admin, "spare", "2027-01-01T10:00:00Z", "2027-01-01T11:00:00Z").status() == 201
  expect admin.delete("/stations/spare").status() == 204
  _ = add_station(admin, "spare", first_date: "2027-01-01")
  expect day_ending(admin, "spare", "2027-01-02") == "24,0,0,true,missing,0"
  expect admin.get("/stations/spare/outages").int_at("outages.size") == 0
}
