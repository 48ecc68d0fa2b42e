// The owner's cases for misread files, reused keys and lost admins, in order on one server.
import server/scenarios { TestClient }
import ./network {
  counts, day_ending, id_of, log_in, log_in_reply, post_tips, refusal_in, set_clock, set_up_station,
  start_as, upload_by, upload_files, whole_day, with_server,
}

test "no file gives false rain, no upload is dropped, and an admin can be removed" with scenarios {
  with_server(() => {
    set_clock("2027-01-07T09:30:00Z")
    admin = log_in("admin")
    kew = set_up_station(admin, "kew", "Europe/London", 2, "2026-06-01")
    adelaide = set_up_station(admin, "adelaide", "Australia/Adelaide", 5, "2026-06-01")
    check_cut_fraction(admin, kew)
    check_cut_offsets(admin, kew, adelaide)
    check_whole_endings(admin, kew)
    check_decimal_commas(admin, kew)
    check_other_commas(admin, kew)
    check_counts(admin, kew)
    check_reused_key(admin, kew)
    check_new_admins(kew)
  })
}

const missing = "24,0,0,true,missing,0"

fn check_cut_fraction(admin: TestClient, kew: TestClient) {
  date = whole_day("2026-08-02")
  cut = "2026-08-01 10:30:00.250\n2026-08-01 11:30:00.2"
  expect refusal_in(upload_by(kew, "local", cut, date)) == "400 bad_file at line 2"
  expect day_ending(admin, "kew", "2026-08-02") == missing
  expect upload_by(kew, "local", "{cut}50\n2026-08-01 12:30:00.250\n", date).int_at("added") == 3
  expect day_ending(admin, "kew", "2026-08-02") == "24,3,6,true,complete,24"
}

fn check_cut_offsets(admin: TestClient, kew: TestClient, adelaide: TestClient) {
  cut = "2026-06-01T08:10:00Z\n2026-06-01T08:30:00"
  expect refusal_in(upload_by(kew, "local", cut)) == "400 bad_file at line 2"
  expect upload_by(kew, "local", "{cut}Z").int_at("added") == 2
  expect day_ending(admin, "kew", "2026-06-01") == missing
  expect day_ending(admin, "kew", "2026-06-02") == "24,2,4,true,partial,0"

  expect refusal_in(upload_files(adelaide, ["2026-07-13T08:45:00+09"])) == "400 bad_file at line 1"
  expect upload_files(adelaide, ["2026-07-13T08:45:00+09:30"]).int_at("added") == 1
  expect day_ending(admin, "adelaide", "2026-07-13") == "24,1,5,true,partial,0"
  expect day_ending(admin, "adelaide", "2026-07-14") == missing
}

fn check_whole_endings(admin: TestClient, kew: TestClient) {
  for file in [
    "2026-06-03T10:00:00+01\n",
    "2026-06-03T10:01:00+0100",
    "2026-06-03 10:02:00,3.1",
    "\"2026-06-03 10:03:00\"",
    "2026-06-03 10:04:00\r\n",
  ] {
    expect upload_by(kew, "local", file).int_at("added") == 1
  }

  expect day_ending(admin, "kew", "2026-06-04") == "24,5,10,true,partial,0"
}

fn check_decimal_commas(admin: TestClient, kew: TestClient) {
  rows = "2026-07-12 10:30:00,250\n2026-07-12 10:30:00,750\n"
  expect refusal_in(upload_by(kew, "local", rows)) == "400 bad_file at line 1"
  expect refusal_in(upload_by(kew, "local", "timestamp\n{rows}")) == "400 bad_file at line 2"
  expect refusal_in(upload_by(kew, "local", "timestamp,volts\n2026-07-12 10:30:00,250,3.1\n"))
    == "400 bad_file at line 2"
  expect refusal_in(upload_by(kew, "local", "2026-07-12 10:30:00,250;3,1\n"))
    == "400 bad_file at line 1"

  with_offset = "2026-07-10T08:30:00,250000000+01:00\n"
  expect refusal_in(upload_by(kew, "Z", with_offset)) == "400 bad_file at line 1"
  for day in 10..=13 { expect day_ending(admin, "kew", "2026-07-{day}") == missing }
}

fn check_other_commas(admin: TestClient, kew: TestClient) {
  for file in [
    "timestamp,record\n2026-07-14 10:30:00,250\n",
    "2026-07-14 10:31:00.5,250\n",
    "2026-07-14T10:32:00+01:00,250\n",
    "2026-07-14 10:33:00,hail\n",
  ] {
    expect upload_by(kew, "local", file).int_at("added") == 1
  }

  expect post_tips(kew, ["2026-07-14T09:30:00Z"]).int_at("duplicates") == 1
  expect day_ending(admin, "kew", "2026-07-15") == "24,4,8,true,partial,0"
}

fn check_counts(admin: TestClient, kew: TestClient) {
  (ten, eleven, noon) = ("2026-07-20T10:00:00Z", "2026-07-20T11:00:00Z", "2026-07-20T12:00:00Z")
  date = whole_day("2026-07-21")
  for (file, line) in [
    ("timestamp,tips\n{ten},0\n{eleven},0\n{noon},7\n", 2),
    ("timestamp,volts, Count\n{ten},3.1, 1\n{eleven},3.1,2\n", 3),
    ("timestamp,tips\n{ten},1\n{eleven}\n", 3),
  ] {
    expect refusal_in(upload_files(kew, [file], date)) == "400 bad_file at line {line}"
  }

  expect day_ending(admin, "kew", "2026-07-21") == missing
  ones = "timestamp,tips,record\n{ten},1,41\n{eleven},1,42\n"
  expect upload_files(kew, [ones], date).int_at("added") == 2
  expect day_ending(admin, "kew", "2026-07-21") == "24,2,4,true,complete,24"
}

fn check_reused_key(admin: TestClient, kew: TestClient) {
  keyed = kew.with_header("idempotency-key", "tips.csv")
  for (file, date, added) in [
    ("2026-07-22T10:00:00Z\n", "2026-07-23", 1),
    ("2026-07-22T10:00:00Z\n", "2026-07-23", 0),
    ("2026-07-23T10:00:00Z\n", "2026-07-24", 1),
  ] {
    receipt = upload_files(keyed, [file], whole_day(date))
    expect receipt.status() == 200 and counts(receipt) == (added, 1 - added)
    expect day_ending(admin, "kew", date) == "24,1,2,true,complete,24"
  }
}

fn check_new_admins(kew: TestClient) {
  start_as("second")
  (admin, second) = (log_in("admin"), log_in("second"))
  second_path = "/coordinators/{id_of(second, "second")}"
  expect admin.delete(second_path).status() == 403 and second.delete(second_path).status() == 403
  expect second.delete("/coordinators/{id_of(second, "admin")}").status() == 204
  expect admin.get("/stations").status() == 401 and log_in_reply("admin").status() == 401
  expect post_tips(kew, ["2027-01-07T09:00:00Z"]).int_at("added") == 1

  start_as("admin")
  expect log_in_reply("admin").status() == 401

  start_as("third")
  third = log_in("third")
  expect second.delete("/coordinators/{id_of(third, "third")}").status() == 403
  expect third.delete(second_path).status() == 204
}
