import random
import time
import server/scenarios { move_clock }
import ./network {
  add_station, day_ending, hour_statuses, log_in, mark_outage, pair, post_period, post_tips,
  set_up_station, upload_files, whole_day, with_server,
}
import ./times { at }

test "a dry day is told from one with no data, and a late tip still counts" with scenarios {
  with_server(() => {
    admin = log_in("admin")
    kew = set_up_station(admin, "kew", "Europe/London")
    _ = set_up_station(admin, "kew-2", "Europe/London")
    _ = post_period(kew, whole_day("2026-03-29"))
    expect day_ending(admin, "kew", "2026-03-29") == "23,0,0,true,complete,23"
    expect day_ending(admin, "kew-2", "2026-03-29") == "23,0,0,true,missing,0"
    for date in ["2026-03-28", "2026-03-30"] {
      expect day_ending(admin, "kew", date) == "24,0,0,true,missing,0"
    }

    _ = post_tips(kew, ["2026-03-29T07:59:59Z", "2026-03-29T08:00:00Z"])
    expect day_ending(admin, "kew", "2026-03-29") == "23,1,2,true,complete,23"
    expect day_ending(admin, "kew", "2026-03-30") == "24,1,2,true,partial,0"
    expect hour_statuses(admin, "kew", "2026-03-30") == "p" + "m".repeat(23)
  })
}

test "a file with no tips makes its date a dry day, at its own station alone" with scenarios {
  with_server(() => {
    admin = log_in("admin")
    kew = set_up_station(admin, "kew", "Europe/London", first_date: "2026-10-24")
    _ = set_up_station(admin, "wick", "Europe/London", first_date: "2026-10-24")
    expect upload_files(kew, ["timestamp\n"], whole_day("2026-10-24")).int_at("added") == 0
    expect day_ending(admin, "kew", "2026-10-24") == "24,0,0,true,complete,24"
    expect day_ending(admin, "wick", "2026-10-24") == "24,0,0,true,missing,0"
  })
}

test "a day is only complete once every gap between its periods is filled" with scenarios {
  with_server(() => {
    admin = log_in("admin")
    kew = set_up_station(admin, "kew", "Europe/London", first_date: "2026-10-24")
    file = "timestamp\n2026-10-25T01:45:00Z\n"
    _ = post_period(kew, pair("2026-10-25T01:30:00Z", "2026-10-25T09:00:00Z"), [
      "2026-10-25T01:45:00Z",
    ])
    _ = post_period(kew, pair("2026-10-24T09:00:00+01:00", "2026-10-25T00:30:00Z"))
    expect day_ending(admin, "kew", "2026-10-25") == "25,1,2,true,partial,23"
    expect hour_statuses(admin, "kew", "2026-10-25") == "c".repeat(16) + "pp" + "c".repeat(7)
    _ = post_period(kew, pair("2026-10-25T00:30:00Z", "2026-10-25T01:29:59.999999Z"))
    expect day_ending(admin, "kew", "2026-10-25") == "25,1,2,true,partial,24"
    expect upload_files(kew, [file], whole_day("2026-10-25")).body
      == `{"station":"kew","added":0,"duplicates":1}`
    expect day_ending(admin, "kew", "2026-10-25") == "25,1,2,true,complete,25"
  })
}

test "a day's minutes complete it in any order, and go when their station is removed"
    with scenarios {
  set_time_limit(120s)
  with_server(() => {
    admin = log_in("admin")
    spare = set_up_station(admin, "spare", first_date: "2027-01-01")
    var minutes = List.filled_by(1_440, i => at("2027-01-01T09:00:00Z") + 1m * i)
    var rng = random.new(7)
    rng.shuffle(edit minutes)
    for minute in minutes {
      expect admin.get("/stations/spare/days/2027-01-02").text_at("total.status") != "complete"
      expect post_period(spare, pair(time.format(minute), time.format(minute + 1m))).status() == 200
    }

    expect day_ending(admin, "spare", "2027-01-02") == "24,0,0,true,complete,24"
    expect mark_outage(admin, "spare", "2027-01-01T10:00:00Z", "2027-01-01T11:00:00Z").status()
      == 201
    expect admin.delete("/stations/spare").status() == 204
    _ = add_station(admin, "spare", first_date: "2027-01-01")
    expect day_ending(admin, "spare", "2027-01-02") == "24,0,0,true,missing,0"
    expect admin.get("/stations/spare/outages").int_at("outages.size") == 0
  })
}

test "an hour that's reported ahead of the clock isn't complete until it ends" with scenarios {
  with_server(() => {
    move_clock(50m)
    admin = log_in("admin")
    _ = post_period(
      set_up_station(admin, "kew"),
      pair("2027-03-01T09:00:00Z", "2027-03-01T10:01:00Z"),
    )
    expect hour_statuses(admin, "kew", "2027-03-02") == "pp" + "m".repeat(22)
    move_clock(10m)
    expect hour_statuses(admin, "kew", "2027-03-02") == "cp" + "m".repeat(22)
    expect day_ending(admin, "kew", "2027-03-02") == "24,0,0,false,partial,1"
  })
}
