import tasks
import time
import server/scenarios { Reply, TestClient, move_clock, power_loss, start }
import ./network {
  day_ending, hour_statuses, log_in, pair, post_or_upload, post_period, post_tips, set_up_station,
  whole_day, with_server,
}
import ./state { Outage }

test "a dry day is told from one with no data, and a late tip still counts" with scenarios {
  with_server(() => {
    admin = log_in("admin")
    kew = set_up_station(admin, "kew", "Europe/London")
    _ = set_up_station(admin, "kew-2", "Europe/London")
    _ = post_period(kew, whole_day("2026-03-29"))
    expect day_ending(admin, "kew", "2026-03-29") == "23,0,0,true,complete,23"
    expect day_ending(admin, "kew-2", "2026-03-29") == "23,0,0,true,missing,0"
    for date in ["2026-03-28", "2026-03-30"] {
      expect day_ending(admin, "kew", date) == "24,0,0,true,missing,0"
    }

    _ = post_tips(kew, ["2026-03-29T07:59:59Z", "2026-03-29T08:00:00Z"])
    expect day_ending(admin, "kew", "2026-03-29") == "23,1,2,true,complete,23"
    expect day_ending(admin, "kew", "2026-03-30") == "24,1,2,true,partial,0"
    expect hour_statuses(admin, "kew", "2026-03-30") == "p" + "m".repeat(23)
  })
}

test "an hour that's reported ahead of the clock isn't complete until it ends" with scenarios {
  with_server(() => {
    move_clock(50m)
    admin = log_in("admin")
    _ = post_period(
      set_up_station(admin, "kew"),
      pair("2027-03-01T09:00:00Z", "2027-03-01T10:01:00Z"),
    )
    expect hour_statuses(admin, "kew", "2027-03-02") == "pp" + "m".repeat(22)
    move_clock(10m)
    expect hour_statuses(admin, "kew", "2027-03-02") == "cp" + "m".repeat(22)
    expect day_ending(admin, "kew", "2027-03-02") == "24,0,0,false,partial,1"
  })
}

test "a period isn't saved if one of its tips is refused" with scenarios {
  with_server(() => {
    admin = log_in("admin")
    logger = set_up_station(admin, "apia", "Pacific/Apia", first_date: "2011-12-01")
    weeks = pair("2011-12-20T00:00:00Z", "2012-01-10T00:00:00Z")
    refusal = post_period(logger, weeks, ["2012-01-05T00:00:00Z", "2011-12-29T12:00:00-10:00"])
    expect refusal.text_at("error") == "irregular_day"
    expect day_ending(admin, "apia", "2012-01-06") == "24,0,0,true,missing,0"
    _ = post_period(logger, weeks)
    for date in ["2011-12-29", "2012-01-06"] {
      expect day_ending(admin, "apia", date) == "24,0,0,true,complete,24"
    }
  })
}

// Three hours in a row, each with one tip. The middle one is a file.
fn send_hour(logger: TestClient, hour: Int) -> Reply {
  fields = pair("2027-02-01T1{hour}:00:00Z", "2027-02-01T1{hour + 1}:00:00Z")
  post_or_upload(logger, hour == 1, fields, ["2027-02-01T1{hour}:30:00Z"])
}

test "periods that arrive together are all kept" with scenarios {
  with_server(() => {
    admin = log_in("admin")
    logger = set_up_station(admin, "kew")
    _ = simulate(only: [], () => tasks.map_index(3, hour => send_hour(logger, hour)))
    expect hour_statuses(admin, "kew", "2027-02-02") == "mccc" + "m".repeat(20)
  })
}

test "whatever fails, tips and their period are saved together, and kept once acknowledged"
    with scenarios {
  with_server(() => {
    admin = log_in("admin")
    logger = set_up_station(admin, "kew")
    replies = simulate(() => tasks.map_index(3, hour => send_hour(logger, hour)))
    power_loss()
    start([])
    day = admin.get("/stations/kew/days/2027-02-02")
    for hour, reply in replies {
      saved = (day.text_at("hours.{hour + 1}.status"), day.int_at("hours.{hour + 1}.tips"))
      expect saved == ("complete", 1) or (saved == ("missing", 0) and reply.end is not :status(200))
    }
  })
}

test "a logger is silent after more than 30 minutes, and an outage includes only its start" {
  first_date = time.date(Moment.epoch())
  kew = Station { name: "Kew", zone_name: "UTC", bucket: 1, added_at: Moment.epoch(), first_date }
  period = Period { from: Moment.epoch(), to: Moment.epoch() + 1h }
  var state = State {}
  periods.record(edit state, "kew", period)
  state.outages.put(("kew", "1"), Outage { period, reason: "frozen", marked_by: "ann" })
  expect not standing_of(state, "kew", kew, period.to + 30m).is_silent
  expect standing_of(state, "kew", kew, period.to + 30m + 1us).is_silent
  edges = [period.from - 1us, period.from, period.to - 1us, period.to]
  expect edges.map(now => standing_of(state, "kew", kew, now).is_out_of_order)
    == [false, true, true, false]
}
