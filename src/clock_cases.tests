// The owner's cases for an upload's clock, in order on one server.
import server/scenarios { TestClient }
import ./network {
  counts, day_ending, file_of, log_in, pair, post_tips, refusal_in, set_clock, set_up_station,
  upload_by, upload_files, whole_day, with_server,
}

test "files without offsets are read by their loggers' clocks" with scenarios {
  with_server(() => {
    set_clock("2027-01-07T09:30:00Z")
    admin = log_in("admin")
    kew = set_up_station(admin, "kew", "Europe/London", 2, "2026-07-01")
    hobart = set_up_station(admin, "hobart", "Australia/Hobart", 5, "2026-07-01")
    check_local_time(admin, kew)
    check_standard_time(admin, hobart)
    check_own_offset(kew)
    check_periods(admin, kew)
    check_record(admin, kew)
    check_refusals(admin, kew)
  })
}

fn check_local_time(admin: TestClient, kew: TestClient) {
  rows: List<Text> = ["2026-07-10 08:59:59", "2026-07-10T09:00:00", "2026-12-10 09:00:00.25"]
  expect counts(upload_by(kew, "local", file_of(rows))) == (3, 0)
  for date in ["2026-07-10", "2026-07-11", "2026-12-11"] {
    expect day_ending(admin, "kew", date) == "24,1,2,true,partial,0"
  }

  same: List<Text> = ["2026-07-10T07:59:59Z", "2026-07-10T08:00:00Z", "2026-12-10T09:00:00.250Z"]
  expect counts(post_tips(kew, same)) == (0, 3)
}

fn check_standard_time(admin: TestClient, hobart: TestClient) {
  expect counts(upload_by(hobart, "+10:00", file_of([
    "2026-12-10 07:59:59",
    "2026-12-10 08:00:00",
  ]))) == (2, 0)
  for date in ["2026-12-10", "2026-12-11"] {
    expect day_ending(admin, "hobart", date) == "24,1,5,true,partial,0"
  }

  expect counts(upload_by(hobart, "Z", file_of(["2026-12-09 22:00:00"]))) == (0, 1)
}

fn check_own_offset(kew: TestClient) {
  rows: List<Text> = ["2026-07-10T09:00:00+01:00", "2026-07-10 03:00:00"]
  expect counts(upload_by(kew, "-05:00", file_of(rows))) == (0, 2)
}

fn check_periods(admin: TestClient, kew: TestClient) {
  period = pair("2026-08-01 09:00:00", "2026-08-02 09:00:00")
  expect counts(upload_by(kew, "local", file_of(["2026-08-01 10:30:00"]), period)) == (1, 0)
  expect day_ending(admin, "kew", "2026-08-02") == "24,1,2,true,complete,24"
  expect refusal_in(
    upload_by(kew, "local", file_of(["2026-08-03 09:00:00"]), whole_day("2026-08-03"))
  ) == "422 outside_period"
}

fn check_record(admin: TestClient, kew: TestClient) {
  expect refusal_in(upload_by(kew, "local", file_of(["2026-06-30 08:59:59"])))
    == "422 before_record"
  expect refusal_in(upload_by(kew, "local", file_of(["2027-01-07 09:46:00"]))) == "422 future_tip"
  expect counts(upload_by(kew, "local", file_of(["2026-06-30 09:00:00"]))) == (1, 0)
  expect day_ending(admin, "kew", "2026-07-01") == "24,1,2,true,partial,0"
}

fn check_refusals(admin: TestClient, kew: TestClient) {
  row = "2026-08-05 10:30:00"
  for reply in [upload_files(kew, [file_of([row])]), upload_by(kew, "", file_of([row]))] {
    expect refusal_in(reply) == "400 bad_file at line 1"
    expect reply.text_at("message").contains("clock")
  }

  for clock in ["BST", "Europe/London", "10:00", "+24:00"] {
    reply = upload_by(kew, clock, file_of(["2026-08-05T10:30:00+01:00"]))
    expect refusal_in(reply) == "400 bad_request for clock"
  }

  for bad in ["2026-08-05 10:31", "2026-08-05", "05/08/2026 10:31:00"] {
    reply = upload_by(kew, "local", file_of([row, bad]))
    expect refusal_in(reply) == "400 bad_file at line 2"
  }

  expect post_tips(kew, [row]).status() == 400
  expect day_ending(admin, "kew", "2026-08-06") == "24,0,0,true,missing,0"
}
