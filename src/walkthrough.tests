// The owner's cases for first dates, in order on one server. upgrade.tests has the one on old data.
import server/scenarios { TestClient, anonymous, start }
import ./network {
  daily_tips, log_in, move_first_date, post_tips, rows_in, set_clock, set_up_station, upload_files,
  with_server,
}

const kews_tips: List<Text> = ["2026-10-24T09:00:00+01:00", "2026-10-26T12:00:00Z"]
const kews_october = "station=kew&from=2026-10-01&to=2026-10-31"

test "a network's records are started, moved and read" with scenarios {
  with_server(() => {
    set_clock("2027-01-07T09:30:00Z")
    admin = log_in("admin")
    changi = set_up_station(admin, "changi", "Asia/Singapore", first_date: "2026-12-01")
    kew = set_up_station(admin, "kew", "Europe/London", first_date: "2026-10-25")
    _ = set_up_station(admin, "new", "Europe/London", first_date: none)
    for i, date in ["2026-12-01", "2026-10-25", "2027-01-08"] {
      expect admin.get("/stations").text_at("stations.{i}.first_date") == date
    }

    check_reset_clock(admin, changi)
    check_first_day(admin, kew)
    check_moves(admin, kew)
    check_bad_moves(admin, kew)
    check_new_station(admin)
    check_refused_download(admin)
  })
}

fn check_reset_clock(admin: TestClient, changi: TestClient) {
  refusal = upload_files(changi, ["1970-01-01T00:00:05Z\n2026-12-01T10:00:00+08:00\n"])
  expect refusal.status() == 422 and refusal.text_at("error") == "before_record"
  rows = daily_tips(admin, "from=1981-01-01&to=2026-12-31")
  expect rows.size == 99 and rows.all(row => row.2 == 0)
  expect rows.count(row => row.0 == "changi") == 31 and rows.count(row => row.0 == "kew") == 68
}

fn check_first_day(admin: TestClient, kew: TestClient) {
  refusal = post_tips(kew, ["2026-10-24T08:59:59.999999+01:00"])
  expect refusal.status() == 422 and refusal.text_at("error") == "before_record"
  expect refusal.text_at("message")
    == "the tip at 2026-10-24T07:59:59.999999Z is before the station's first date, 2026-10-25"
  expect post_tips(kew, kews_tips).int_at("added") == 2
  day = admin.get("/stations/kew/days/2026-10-25")
  expect day.int_at("hours.size") == 25 and day.json_at("total.ended") == "true"
  expect day.int_at("total.tips") == 1 and day.int_at("total.tenths_mm") == 2
}

fn check_moves(admin: TestClient, kew: TestClient) {
  expect move_first_date(admin, "kew", "2026-10-27").status() == 200
  shorter = daily_tips(admin, kews_october)
  expect shorter.size == 5 and shorter.filter(row => row.2 > 0) == [("kew", "2026-10-27", 1)]
  refusal = admin.get("/stations/kew/days/2026-10-25")
  expect refusal.status() == 404 and refusal.text_at("error") == "no_record"

  expect move_first_date(admin, "kew", "2026-10-28").status() == 200
  expect rows_in(admin.get("/").body)
    .has("Gauge at kew kew 2027-01-08 0.0? 0.0? 0.0? 0.0? – – silent")

  start([])
  expect move_first_date(admin, "kew", "2026-10-20").status() == 200
  longer = daily_tips(admin, kews_october)
  expect longer.size == 12
  expect longer.filter(row => row.2 > 0) == [("kew", "2026-10-25", 1), ("kew", "2026-10-27", 1)]
  expect post_tips(kew, kews_tips).body == `{"station":"kew","added":0,"duplicates":2}`
}

fn check_bad_moves(admin: TestClient, kew: TestClient) {
  for date in ["2027-01-09", "1899-12-31", "2026-02-30"] {
    expect move_first_date(admin, "kew", date).status() == 400
  }

  with_bucket = `{"first_date":"2026-10-21","bucket_tenths_mm":2}`
  expect admin.patch("/stations/kew", with_bucket).status() == 400
  expect move_first_date(kew, "kew", "2026-10-21").status() == 401
  expect admin.get("/stations").text_at("stations.1.first_date") == "2026-10-20"
}

fn check_new_station(admin: TestClient) {
  for date in ["2027-01-07", "2027-01-09"] {
    refusal = admin.get("/stations/new/days/{date}")
    expect refusal.status() == 404 and refusal.text_at("error") == "no_record"
  }

  day = admin.get("/stations/new/days/2027-01-08")
  expect day.status() == 200 and day.int_at("hours.size") == 24
  expect day.json_at("total.ended") == "false"
  for hour in 0..24 { expect day.json_at("hours.{hour}.ended") == "false" }
  expect rows_in(admin.get("/").body).has("Gauge at new new 2027-01-08 0.0? – 0.0? – – – silent")
}

fn check_refused_download(admin: TestClient) {
  backwards = "/exports/hourly.csv?from=2026-10-26&to=2026-10-25"
  page = admin.with_header("accept", "text/html").get(backwards)
  expect page.status() == 400 and page.contains("The last day is before the first.")
  expect page.body.contains(`<a href="/">`)
  expect admin.get(backwards).body
    == `{"error":"bad_request","message":"to: is before from","field":"to"}`
  signed_out = anonymous().with_header("accept", "text/html").get(backwards)
  expect signed_out.status() == 303 and signed_out.header("location") == "/sign-in"
}
